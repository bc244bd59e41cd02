# The First Breath Party

Two to five friends play mats of cyanobacteria, planning a surprise party for a planet. Each bay
holds iron that swallows oxygen until it's used up. You see everyone's iron except your own, and you
win if every bay bubbles over on the same day. Your only way to speak is to send a friend one, two
or three bubbles, and those rust the very iron that you were hinting at. Wild mats, which the
server plays, let you play alone, and stand in for friends who go.

## Running it

    stet build
    tmp/main --listen 127.0.0.1:7411

Each player connects with any line-by-line client, such as `nc 127.0.0.1 7411`. For friends on other
machines, listen on an address that they can reach. One server holds many parties, and saves nothing.

| Type | To |
|-|-|
| `join tidepool ann` | join the party "tidepool" as ann. Your friends name the same party |
| `join tidepool ann KEY` | get your seat back, with the line that you were told on joining |
| `invite moss`, `dismiss moss` | seat a wild mat between seas, or send it away |
| `custom` | learn how wild mats play |
| `start`, or `start 3` | begin the next sea, or the one with that number |
| `make 4` | make 4 oxygen today |
| `make 4 send bob 2` | do the same, and send 2 of those bubbles to bob |
| `look` | see the bays again, or between games the list of seas |
| `story` | read each day so far of this sea, or between seas all of the latest one |
| `dismiss bob` | have a wild mat stand in for bob, if he hasn't chosen two minutes into a morning |
| `stop` | call off the sea for everyone |
| `help`, `quit` | read the rules, or leave |

## The rules

- Each morning you secretly make 0 to 5 oxygen, and may send 1 to 3 bubbles of it to one friend. The
  rest lands in your own bay. Once everyone has chosen, it all happens at once.
- One bubble rusts one iron. A bay fizzes when it gets more oxygen than it has iron left.
- Fizz without the others, and the volcano gulps your oxygen and belches fresh iron into your bay.
- Fizz together before the days run out, and there's a festival. Win or lose, everyone then sees the
  game retold as banded rock.
- There are five seas. From the third on, a current carries one or two bubbles of each hint on to
  the next bay, though one always stays. In the fifth, it turns around each day.

A morning looks like this to ann:

    --- Day 2 of 7 ---
      ann        ?? (your bay began with 10 to 27, and has swallowed 4 since)
      bob        15 ###############
      cy         10 ##########
    The current runs ann > bob > cy > ann.

`story` tells each day whose dusk has fallen, in the rock's words:

    The story of The Warm Shallows:
      Day 1: ann made 3 and sent bob 1; bob made 5 and sent ann 3.

If you fizzed without the others, it leaves out how much the volcano gulped from you and belched,
until the sea is over. Those numbers would tell you your iron.

## Wild mats

- Wild mats are marked `(wild)`. They choose as each morning begins, by one fixed custom in which
  only hints carry meaning. If every person follows it too, you win. Don't type `custom` if you'd
  rather find a way of your own.
- If you quit, are disconnected or are dismissed at sea, a wild mat stands in until the rock. It
  knows only what you were shown, and a plan that you had chosen stands.
- **A stand-in reads all hints by the custom, whatever you and your friends had agreed.** If you were
  using another code, it will misread you, and you may misread it.
- Your key gives you your seat back, and shows you the sea so far. Anyone who has it can do the same,
  and it isn't encrypted on its way.
- A party ends when its last person goes, even at sea.

## What's proved

- **Your own iron is hidden.** Your view has everyone's iron but yours. Two games that differ only
  in your iron, and get the same plans, give you the same view and story each day, until your bay
  fizzes in just one of them (src/secrecy.stet). Each bay's deal and each belch is a random draw of
  its own, over its whole range. Nobody new joins, and nobody changes seats, during a sea.
- **At sea, only your key gives anyone your seat,** and it stays the same through the sea. Using it
  changes no plan and no other seat. That a key is random and told only to you, and that your old
  connection is closed and can do nothing more, are only tested.
- **You're sent nothing else at sea.** All that a command, a departure or a return queues for you is
  worked out from your own views, your own plan, the names, who is wild and who has chosen, and your
  own story if you ask for it. Whether `make` or `start` is refused, and in what words, depends only
  on the command, the names and who is wild (src/party_secrecy.stet). This stops at whatever ends the
  sea, so its last dusk is only tested. So are the words of other refusals, those to a connection
  that loses its seat, and the way from your queue to your connection. Nothing is proved or tested
  about how long a reply takes.
- **Plans are secret until dusk.** Until the last mat has chosen, a choice changes nothing but that
  mat's plan. The others are told once that a person has chosen, and are sent nothing when they look,
  change their mind or are refused. A plan is accepted unless its hint is for its sender, or for
  someone who isn't there. Dusk plays each mat's latest plan. Reading the typed line is only tested.
- **A wild mat goes only by what its seat was shown.** Its plan is worked out from that seat's view
  of each morning so far, and nothing else. Whatever anyone does, the plan is legal, and makes 5 on
  the last day.
- **A sea waits for people, and never for a wild mat.** Each morning begins with a plan for every
  wild mat, and none for any person. A stand-in keeps the plan that it finds, or else chooses at once.
- **At sea, you can be dismissed exactly when** someone else asks, you have no plan, and the morning
  is two minutes old. Noting when a morning began is only tested.
- **Every bubble is accounted for.** Each day, and over a whole sea, all that's made rusts iron, is
  gulped or reaches the sky. Iron only goes by rusting, and only comes by a belch.
- **The rock is written from a true record,** which has each day's plans, iron, rust and belches as
  they were played. Drawing and wording the rock and its account, and sending everyone the same one,
  are only tested.
- **The story's facts are the rock's.** At sea it has every past day's plans, fizzes, gulps and
  belches, except your own gulps and belches. No later day makes any of that untrue, and the rock's
  record has it all. Wording it, and that between seas it tells the latest sea, are only tested.
- **Asking for the story changes nothing** at the party but your own queue, and is never refused.
- **Every sea can be won in its days, by the custom,** for two to five mats and every deal. It's
  never lost if each person follows the custom, whichever seats are wild on each morning, and
  whenever stand-ins take over (src/convention.stet). That the text of `custom` gives the same
  rules, and that the screen shows enough to follow them, are only tested.
- **You win exactly when every bay fizzes on the same day,** and otherwise play goes on until the
  days run out, unless it's called off. Nothing ends a sea but `stop`, a day's last choice, which may
  be a stand-in's, and the last person leaving. That the festival follows a win, and nothing else, is
  only tested.
- **No line, command or departure makes a party panic.** A refused command changes nothing. When
  someone leaves, the rest stay as long as one of them is a person, except that stand-ins go when the
  sea ends. Any person may start a party of two or more mats. That whoever acts or leaves is a person
  at the party is checked at run time. This doesn't cover running out of memory, or the connections
  themselves.

## What's only tested

- **What players read.** Scripted seas, for two to five mats, are played at a real party. Every
  seat's mornings, looks, stories, dusks and rock are compared with a plain version that follows each
  bubble. That also covers the turning of the tide.
- **The secrets, byte for byte.** The same seas are played twice, changing one mat's iron, its
  belches or its friends' plans, and that mat has to be sent the same text.
- **The custom in words.** A plain player reads `custom` and the screen. It chooses as a wild mat
  does in any game, and wins at real parties where people leave, are dismissed and come back.
- **Connections.** src/main.tests runs the server with players who act at once, vanish, stop reading,
  flood it, type nonsense or share a key, and with parties that share names. test/run.stet plays
  thirty full parties at once on real sockets, and thirty in which a person comes back.
- **The rest:** what each line means, the limits and timeouts, the `(wild)` marks, which sea comes
  next, and the toasts.
