# The First Breath Party

Two to five friends play mats of cyanobacteria, planning a surprise party for a planet. Each bay
holds iron that swallows oxygen until it's used up. You see everyone's iron except your own, and you
win if every bay bubbles over on the same day. Your only way to speak is to send a friend one, two
or three bubbles, and those rust the very iron that you were hinting at. Wild mats, which the
server plays, let you play alone, and stand in for friends who go.

## Running it

    stet build
    tmp/main --listen 127.0.0.1:7411

Each player connects with any line-by-line client, such as `nc 127.0.0.1 7411`. For friends on other
machines, listen on an address that they can reach. One server holds many parties, and saves nothing.

Choose a party name that's hard to guess. Anyone who knows it can join between seas, and a stranger
can't be removed.

| Type | To |
|-|-|
| `join tidepool ann` | join the party "tidepool" as ann. Your friends name the same party |
| `join tidepool ann KEY` | get your seat back, with the line that you were told on joining |
| `invite moss`, `dismiss moss` | seat a wild mat between seas, or send it away |
| `custom` | learn how wild mats play |
| `start`, or `start 3` | begin the next sea, or the one with that number |
| `make 4` | make 4 oxygen today |
| `make 4 send bob 2` | do the same, and send 2 of those bubbles to bob |
| `look` | see the bays again, or between games the list of seas |
| `story` | read each day so far of this sea, or between seas all of the latest one |
| `dismiss bob` | have a wild mat stand in for bob, if he hasn't chosen two minutes into a morning |
| `stop` | call off the sea for everyone |
| `help`, `quit` | read the rules, or leave |

## The rules

- Each morning you secretly make 0 to 5 oxygen, and may send 1 to 3 bubbles of it to one friend. The
  rest lands in your own bay. Once everyone has chosen, it all happens at once.
- You may change your plan until dusk. A change of mind that arrives after dusk is the next day's plan.
- One bubble rusts one iron. A bay fizzes when it gets more oxygen than it has iron left.
- Fizz without the others, and the volcano gulps your oxygen and belches fresh iron into your bay.
- Fizz together before the days run out, and there's a festival. Win or lose, everyone then sees the
  game retold as banded rock.
- There are five seas. From the third on, a current carries one or two bubbles of each hint on to
  the next bay, though one always stays. In the fifth, it turns around each day.

A morning looks like this to ann:

    --- Day 2 of 7 ---
      ann        ?? (your bay began with 10 to 27, and has swallowed 4 since)
      bob        15 ###############
      cy         10 ##########
    The current runs ann > bob > cy > ann.

`story` tells each day whose dusk has fallen, in the rock's words:

    The story of The Warm Shallows:
      Day 1: ann made 3 and sent bob 1; bob made 5 and sent ann 3.

If you fizzed without the others, it leaves out how much the volcano gulped from you and belched,
until the sea is over. Those numbers would tell you your iron.

## Wild mats

- Wild mats are marked `(wild)`. They choose as each morning begins, by one fixed custom in which
  only hints carry meaning. If every person follows it too, you win. Don't type `custom` if you'd
  rather find a way of your own. Its numbers depend on the sea, so ask again as each one begins.
- If you quit, are disconnected or are dismissed at sea, a wild mat stands in until the rock. It
  knows only what you were shown, and a plan that you had chosen stands.
- **A stand-in reads all hints by the custom, whatever you and your friends had agreed.** If you were
  using another code, it will misread you, and you may misread it.
- Your key gives you your seat back, and shows you the sea so far. Anyone who has it can do the same,
  and it isn't encrypted on its way.
- When you come back, a plan that you chose for today still stands. One that your stand-in chose is
  discarded unseen, and dusk waits for you.
- A key lasts as long as its seat, which goes if you drop between seas, and it can't be changed.
  You're told when one doesn't fit. If you're then seated as a newcomer, keep the new key.
- If you type your key where a name belongs, it's refused, so that your friends aren't shown it. Only
  an exact key of that party is refused. A mistyped key, or one from another party, is taken as a name.
- A party ends when its last person goes, even at sea.

## What's proved

The proofs are about a party, its sea, and the text that it queues for each player. Three things are
only tested, in every rule below:

- **Connections:** reading your line as the right command, tying your connection to your seat and no
  other, and delivering your text.
- **Wording:** that the screen, the story and the rock say what their facts say.
- **The moment that a sea ends:** that the choice which ends it is played as chosen, what you're sent
  then, and that the rock and the later story are given that sea's record.

With those left out, these rules are proved:

- **Your own iron is hidden.** You see everyone's iron but yours. Two games that differ only in your
  iron, and get the same plans, show you the same bays and story each day, until your bay fizzes in
  just one of them (src/secrecy.stet). Each bay's deal and each belch is a separate random draw over
  its whole range.
- **At sea, you're sent only what you may know.** Your text is worked out from what your seat has
  seen, your own plan and story, and news that everyone gets: the names, who is wild, who has chosen,
  and who came or went. A refusal of `make` or `start` depends only on the command, the names and who
  is wild (src/party/secrecy.stet). Other refusals, and what you're told on losing your seat, are only
  tested. Nothing is proved or tested about how long a reply takes.
- **At sea, the party hands over your seat only for your key.** Nobody new joins, nobody changes
  seats, and your key stays the same. Using it discards a plan that your stand-in chose, and changes
  no other plan, no other seat and not the morning's age. That a connection can't use your seat
  without being handed it, that your old one is closed, and that your key is random and told only to
  you, are only tested.
- **No mat is given a name that's the key of a seat at its party.** `join` and `invite` refuse it,
  always in the same words. That no other line shows your key to a friend is only tested. A mistyped
  key, or one from another party, counts as a name.
- **Plans are secret until dusk.** Until the last mat has chosen, a choice changes nothing but that
  mat's plan. The others are told once that you've chosen, and nothing when you look, change your mind
  or are refused. A plan with legal amounts is accepted, unless its hint is for yourself or for someone
  who isn't there. Dusk plays each mat's latest plan.
- **A wild mat goes only by what its seat was shown** on each morning so far. Whatever anyone does,
  its plan is legal, and makes 5 on the last day.
- **A sea waits for people, and never for a wild mat.** Each morning begins with a plan for every
  wild mat, and none for any person. A stand-in keeps the plan that it finds, or else chooses at once.
  While you hold your seat, it never has a wild mat's plan, so dusk can't fall until you've chosen.
- **At sea, you can be dismissed exactly when** someone else asks, you have no plan, and the morning
  is at least two minutes old. Timing the morning is only tested.
- **Every bubble is accounted for.** Each day, and over a whole sea, all that's made rusts iron, is
  gulped or reaches the sky. Iron only goes by rusting, and only comes by a belch.
- **A sea keeps a true record,** with each day's plans, iron, rust and belches as they were played.
  That the rock is written from that record, and that everyone gets the same rock, are only tested.
- **The story agrees with that record.** At sea it has every past day's plans, fizzes, gulps and
  belches, except your own gulps and belches. No later day makes any of that untrue. That between seas
  it tells the latest sea is only tested.
- **Anyone at the party may ask for the story.** Asking changes nothing, and nobody else is told.
- **Every sea can be won in its days, by the custom,** for two to five mats and every deal. It's
  never lost if every plan is the custom's for the day on which it's played, whichever seats are wild
  and whenever people go or return (src/convention.stet). A line that arrives just after dusk is
  played on the next day, and so can lose. That the text of `custom` gives the same rules, and that
  the screen shows enough to follow them, are only tested.
- **You win exactly when every bay fizzes on the same day.** Only three things end a sea: `stop`, the
  last person leaving, and a dusk. The game's rules make a dusk the last only if you've won or the
  days have run out. That the party ends the sea at that dusk, and throws a festival just for a win,
  is only tested.
- **No line, command or departure crashes a party,** short of running out of memory. A refused
  command changes nothing. When someone leaves, the rest stay as long as one of them is a person,
  though stand-ins go when the sea ends. Between seas, any person may start one if there are two or
  more mats. That whoever acts or leaves is a person at the party is checked at run time.

## What's only tested

- **What players read.** Scripted seas, for two to five mats, are played at a real party. Every
  seat's mornings, looks, stories, dusks and rock are compared with a plain version that follows each
  bubble. That also covers the turning of the tide.
- **The secrets, byte for byte.** The same seas are played twice, changing one mat's iron, its
  belches or its friends' plans, and that mat has to be sent the same text.
- **The custom in words.** A plain player reads `custom` and the screen. It chooses as a wild mat
  does in any game, and wins at real parties where people leave, are dismissed and come back.
- **Connections.** src/scenes/ runs the server with players who act at once, vanish, stop reading,
  flood it, type nonsense or share a key, and with parties that share names. test/run.stet plays
  thirty full parties at once on real sockets, and thirty in which a person comes back.
- **Warnings:** that you're told when your key doesn't fit, that each sea's opening points to `custom`,
  and that `help` and your own dismissal say how a stand-in reads hints.
- **The rest:** what each line means, the limits and timeouts, the `(wild)` marks, which sea comes
  next, and the toasts.
