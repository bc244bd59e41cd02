# The First Breath Party

Two to five friends play mats of cyanobacteria, planning a surprise party for a planet. Each bay
holds iron that swallows oxygen until it's used up. You see everyone's iron except your own, and you
win if every bay bubbles over on the same day. Your only way to speak is to send a friend one, two
or three bubbles, and those rust the very iron that you were hinting at.

## Running it

    stet build
    tmp/main --listen 127.0.0.1:7411

Each player connects with any line-by-line client, such as `nc 127.0.0.1 7411`. For friends on other
machines, listen on an address that they can reach. One server holds many parties, and saves nothing.

| Type | To |
|-|-|
| `join tidepool ann` | join the party "tidepool" as ann. Your friends name the same party |
| `start`, or `start 3` | begin the next sea, or the one with that number |
| `make 4` | make 4 oxygen today |
| `make 4 send bob 2` | do the same, and send 2 of those bubbles to bob |
| `look` | see the bays again, or between games the list of seas |
| `stop` | call off the sea for everyone |
| `help`, `quit` | read the rules, or leave |

## The rules

- Each morning you secretly make 0 to 5 oxygen, and may send 1 to 3 bubbles of it to one friend. The
  rest lands in your own bay. Once everyone has chosen, it all happens at once.
- One bubble rusts one iron. A bay fizzes when it gets more oxygen than it has iron left.
- Fizz without the others, and the volcano gulps your oxygen and belches fresh iron into your bay.
- Fizz together before the days run out, and there's a festival. Win or lose, everyone then sees the
  game retold as banded rock.
- There are five seas. From the third on, a current carries one or two bubbles of each hint on to
  the next bay, though one always stays. In the fifth, it turns around each day.

A morning looks like this to ann:

    --- Day 2 of 7 ---
      ann        ?? (your bay began with 10 to 27, and has swallowed 4 since)
      bob        15 ###############
      cy         10 ##########
    The current runs ann > bob > cy > ann.

## What's proved

- **Your own iron is hidden.** Your view has everyone's iron but yours. Two games that differ only
  in your iron, and get the same plans, give you the same view each day, until your bay fizzes in
  just one of them (src/secrecy.stet). Each bay's deal and each belch is a random draw of its own,
  over its whole range. Nobody joins or changes seats during a sea.
- **You're sent nothing else at sea.** All that a command queues for you is worked out from your own
  view, your own plan, the names, and who has chosen. Whether it's refused, and in what words,
  depends only on the command and the names (src/party_secrecy.stet). This stops at the command that
  ends the sea, so its last dusk is only tested. So is the way from your queue to your connection.
  Nothing is proved or tested about how long a reply takes.
- **Plans are secret until dusk.** Until the last mat has chosen, a choice changes nothing but that
  mat's plan. The others are told once that it has chosen, and are sent nothing when it looks, changes
  its mind or is refused. A plan is accepted unless its hint is for its sender, or for someone who
  isn't there. Dusk plays each mat's latest plan. Reading the typed line is only tested.
- **Every bubble is accounted for.** Each day, and over a whole sea, all that's made rusts iron, is
  gulped or reaches the sky. Iron only goes by rusting, and only comes by a belch.
- **The rock is written from a true record,** which has each day's plans, iron, rust and belches as
  they were played. Drawing and wording the rock and its account, and sending everyone the same one,
  are only tested.
- **Every sea can be won in its days,** for two to five mats and every deal. src/convention.stet has
  the way to do it, so don't read that if you'd rather find your own. Its mats are handed only their
  own view and what they remember of it, but no claim says so. That they win without peeking, by the
  screen's text alone, is only tested.
- **You win exactly when every bay fizzes on the same day,** and otherwise play goes on until the
  days run out, unless it's called off. No command ends a sea but `stop` and a day's last choice.
  That the festival follows a win, and nothing else, is only tested.
- **No line, command or departure makes a party panic.** A refused command changes nothing. When
  someone leaves, the rest stay, and any two or more may start again. That whoever acts or leaves is
  at the party is checked at run time. This doesn't cover running out of memory, or the connections
  themselves.

## What's only tested

- **What players read.** Scripted seas, for two to five mats, are played at a real party. Every
  seat's mornings, looks, dusks and rock are compared with a plain version that follows each bubble.
  That also covers the turning of the tide.
- **The secrets, byte for byte.** The same seas are played twice, changing one mat's iron, its
  belches or its friends' plans, and that mat has to be sent the same text.
- **Connections.** src/main.tests runs the server with players who act at once, vanish, stop reading,
  flood it or type nonsense, and with parties that share names. test/run.stet plays thirty full
  parties at once on real sockets.
- **The rest:** what each line means, the limits and timeouts, which sea comes next, and the toasts.
