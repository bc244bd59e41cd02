# The First Breath Party

Two to five friends play mats of cyanobacteria, planning a surprise party for a planet. Each bay
holds iron that swallows oxygen until it's used up. You see everyone's iron except your own, and you
win if every bay bubbles over on the same day. Your only way to speak is to send a friend one, two
or three bubbles, and those rust the very iron that you were hinting at.

## Running it

    stet build
    tmp/main --listen 127.0.0.1:7411

Each player connects with any line-by-line client, such as `nc 127.0.0.1 7411`. For friends on other
machines, listen on an address that they can reach. One server holds many parties, and saves nothing.

| Type | To |
|-|-|
| `join tidepool ann` | join the party "tidepool" as ann. Your friends name the same party |
| `start`, or `start 3` | begin the next sea, or the one with that number |
| `make 4` | make 4 oxygen today |
| `make 4 send bob 2` | do the same, and send 2 of those bubbles to bob |
| `look` | see the bays again, or between games the list of seas |
| `stop` | call off the sea for everyone |
| `help`, `quit` | read the rules, or leave |

## The rules

- Each morning you secretly make 0 to 5 oxygen, and may send 1 to 3 bubbles of it to one friend. The
  rest lands in your own bay. Once everyone has chosen, it all happens at once.
- One bubble rusts one iron. A bay fizzes when it gets more oxygen than it has iron left.
- Fizz without the others, and the volcano gulps your oxygen and belches fresh iron into your bay.
- Fizz together before the days run out, and there's a festival. Win or lose, everyone then sees the
  game retold as banded rock.
- There are five seas. From the third on, a current carries one or two bubbles of each hint on to
  the next bay, though one always stays. In the fifth, it turns around each day.

A morning looks like this to ann:

    --- Day 2 of 7 ---
      ann        ?? (your bay began with 10 to 27, and has swallowed 4 since)
      bob        15 ###############
      cy         10 ##########
    The current runs ann > bob > cy > ann.

## What's proved

- **Your own iron is hidden.** The view that your screen is written from has everyone's iron but
  yours. Two games that differ only in your iron give you the same view each day, until your bay
  fizzes in just one of them (src/secrecy.stet). Turning views into text, and sending each to the
  right player, is only tested.
- **Every bubble is accounted for.** Each day, and over a whole sea, all that's made rusts iron, is
  gulped or reaches the sky. Iron only goes by rusting, and only comes by a belch. Printing that
  account is only tested.
- **Every sea can be won in its days,** for two to five mats and every deal, by mats who go only by
  their own view and what they remember of it. src/convention.stet has the way to do it, so don't
  read that if you'd rather find your own.
- **You win exactly when every bay fizzes on the same day,** and otherwise play goes on until the
  days run out, unless it's called off.

## What's only tested

Commands, joining and leaving, keeping plans secret until dusk, the turning of the tide, the luck of
the deal, the rock, the festival, and players who act at once, vanish or stop reading. Whole games
are also compared with a plain version that follows each bubble, and test/run.stet plays thirty full
parties at once on real sockets.
