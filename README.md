# The First Breath Party

This is a cooperative game for two to five friends, played by typing lines to a small server. You are
mats of cyanobacteria, planning a surprise party for a planet: its first breath of oxygen.

Each mat's bay holds iron, which swallows oxygen until it's used up. You see everyone's iron except
your own, and you all win if every bay bubbles over on the same day. Your only way to speak is to
send a friend one, two or three bubbles, and those rust the very iron that you were hinting at. You
can also play alone, with wild mats, which the server plays.

## Your first game

Build the server, and start it:

    stet build
    tmp/main --listen 127.0.0.1:7411

In another terminal, connect with any line-by-line client:

    nc 127.0.0.1 7411

After the welcome, type the four lines that are marked with `>` here, without the mark.

```
> join tidepool ann
ann drifts in. Here: ann.
To get your seat back, connect again and type this line. Keep it to yourself.
join tidepool ann tfihzuckpl
When everyone is here, type start. Type look to see the seas.
> invite moss
moss drifts in. Here: ann, moss (wild).
Type custom to learn how wild mats play.
> start

=== Sea 1: The Warm Shallows ===
Each bay holds 10 to 18 iron. You have 5 days to bubble over together.
If you play by the custom, type custom for this sea's numbers.

--- Day 1 of 5 ---
  ann         ?? (your bay began with 10 to 18, and has swallowed 0 since)
  moss (wild) 14 ##############
Make 0 to 5 oxygen, as in: make 4, or with a hint: make 4 send moss 2
> make 4 send moss 2
You will make 4 oxygen, and send 2 of it to moss.

Dusk falls on day 1.
  oo  You send moss 2 bubbles.
  ooo moss sends YOU 3 bubbles.

--- Day 2 of 5 ---
  ann         ?? (your bay began with 10 to 18, and has swallowed 5 since)
  moss (wild) 10 ##########
Make 0 to 5 oxygen, as in: make 4, or with a hint: make 4 send moss 2
```

Your key won't be `tfihzuckpl`, and these numbers depend on the deal:

- moss begins with 10 to 18 iron, which is 14 here. On day 2 it has 4 less, since it kept 2 bubbles
  of its own and you sent it 2.
- moss sends you 1, 2 or 3 bubbles, according to your iron. Its 3 means that you began with 16 to 18.
- By day 2 your bay has swallowed those and the 2 that you kept, which makes 5 here.

Now type `custom` to learn what moss's hints mean, and how to play the other days. Your hint of 2 told
moss that it began with 13 to 15. If its iron was anything else, you've misled it, so type `stop` and
then `start` for a fresh deal.

## Playing with friends

Friends join the same party, each under their own name, and then anyone types `start`. If they're on
other machines, have the server listen on an address that they can reach. One server holds many
parties, has no accounts, and saves nothing.

Choose a party name that's hard to guess. Anyone who knows it can join between seas, and a stranger
can't be removed.

## Commands

| Type | To |
|-|-|
| `join tidepool ann` | join the party "tidepool" as ann. Your friends name the same party |
| `join tidepool ann KEY` | get your seat back, with the line that you were told on joining |
| `invite moss`, `dismiss moss` | seat a wild mat between seas, or send it away |
| `custom` | learn how wild mats play |
| `start`, or `start 3` | begin the next sea, or the one with that number |
| `make 4` | make 4 oxygen today |
| `make 4 send bob 2` | do the same, and send 2 of those bubbles to bob |
| `look` | see the bays again, or between games the list of seas |
| `story` | read each day so far of this sea, or between seas all of the latest one |
| `dismiss bob` | have a wild mat stand in for bob, if he hasn't chosen two minutes into a morning |
| `stop` | call off the sea for everyone |
| `help`, `quit` | read the rules, or leave |

## The rules

One game is called a sea, and allows you five to eight days.

- Each morning you secretly choose a plan. You make 0 to 5 oxygen, and may send 1 to 3 bubbles of it
  to one friend as a hint. The rest lands in your own bay. Once everyone has chosen, dusk falls, and
  it all happens at once.
- You may change your plan until dusk. A change of mind that arrives after dusk is the next day's plan.
- One bubble rusts one iron. A bay fizzes when it gets more oxygen than it has iron left.
- If you fizz without the others, the volcano gulps your oxygen and belches fresh iron into your bay,
  and the game goes on.
- If you all fizz together before the days run out, there's a festival. Win or lose, everyone then
  sees the game retold as banded rock.
- There are five seas. From the third on, a current carries one or two bubbles of each hint on to
  the next bay, though one always stays. In the fifth, it turns around each day.

`story` tells each day whose dusk has fallen, in the rock's words:

    The story of The Warm Shallows:
      Day 1: ann made 3 and sent bob 1; bob made 5 and sent ann 3.

If you fizzed without the others, it leaves out how much the volcano gulped from you and belched,
until the sea is over. Those numbers would tell you your iron.

## Wild mats

- Wild mats are marked `(wild)`. They choose as each morning begins, by one fixed custom in which
  only hints carry meaning. If every person follows it too, you win. Don't type `custom` if you'd
  rather find a way of your own. Its numbers depend on the sea, so ask again as each one begins.
- If you quit, are disconnected or are dismissed at sea, a wild mat stands in until the rock. It
  knows only what you were shown, and a plan that you had chosen stands.
- **A stand-in reads all hints by the custom, whatever you and your friends had agreed.** If you were
  using another code, it will misread you, and you may misread it.

## Keys and coming back

- You're told a key when you join. It gives you your seat back, and shows you the sea so far. Anyone
  who has it can do the same, and it isn't encrypted on its way.
- When you come back, a plan that you chose for today still stands. One that your stand-in chose is
  discarded unseen, and dusk waits for you.
- A key lasts as long as its seat, which goes if you drop between seas, and it can't be changed.
  You're told when one doesn't fit. If you're then seated as a newcomer, keep the new key.
- If you type your key where a name belongs, it's refused, so that your friends aren't shown it. Only
  an exact key of that party is refused. A mistyped key, or one from another party, is taken as a name.
- A party ends when its last person goes, even at sea, and no key brings it back.

## What is proved

`stet prove` shows that these rules hold in every game:

- **Your own iron is hidden.** The bays and the story that you're shown at sea don't depend on it,
  except through whether your bay fizzed.
- **Plans are secret until dusk.** Until then, your friends are told only that you have chosen.
- **Every bubble is accounted for.** It rusts iron, is gulped by the volcano, or reaches the sky.
- **A sea is won exactly when every bay fizzes on the same day.**
- **Every sea can be won within its days.** Two to five mats who follow the custom win every deal.
  Leaving and coming back can't lose a sea, so long as each day's plans are the custom's.
- **A wild mat doesn't peek.** It goes only by what a person in its seat would have been shown.
- **Dusk waits for every person who holds a seat,** and never for a wild mat.
- **At sea, a party hands over your seat only for your key.** It never lets one of its keys be taken
  as a name.
- **The story at sea agrees with what was played,** and asking for it changes nothing.

## What is only tested

The proofs are about what happens inside a party. `stet test --scripts` checks the parts around that
on many games, but not on all, and the rules above rely on those parts too.

- **Connections are only tested.** That includes reading your line correctly, tying you to your own
  seat, telling your key to nobody else, and coping with players who vanish or flood the server.
- **The wording is only tested.** Tests compare the screen, the story and the rock with a simpler
  version of the game, and have a player win by reading nothing but `custom` and the screen.
- **The end of a sea is only tested.** That includes playing the last choice as it was typed, throwing
  a festival just for a win, and giving everyone the same true rock and story afterward.
- **So are the smaller things:** the limits and timeouts, the toasts, and the words of warnings,
  farewells and most refusals.

NOTES.md has the game's finer rules, and AGENTS.md is a guide to the code.
