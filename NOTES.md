# Notes

## Rules that must always hold
1. I'm never shown my own iron while a sea is being played.
2. Every bubble is accounted for: it rusts iron, is gulped by the volcano, or reaches the sky.
3. Every sea can be won in the days allowed, whatever the deal, without peeking or luck. If every
   person follows the custom, we win, whichever seats are wild, and whenever friends leave or return.
4. We win exactly when all our bays bubble over on the same day.
5. What I choose in the morning is secret until dusk, and bubbles are my only way to speak.
6. While I'm connected, dusk never falls until I've chosen that day's plan myself.
7. Afterward, we all see the same rock. It tells what really happened, and the story never says
   anything that it contradicts.
8. Asking for the story changes nothing, and nobody else is told that I asked.
9. A friend who vanishes, stops reading or types nonsense can't break the party for the rest of us.
10. A wild mat goes only by what a person in its seat would have been shown: never its own iron, or
    anyone's plan for today.
11. During a sea, no other person can take my seat without my key.
12. Wherever I put my exact key in a line, it isn't shown to anyone else at my party.
13. When my key doesn't fit, I'm told so.

## Other rules

### Lines and connections
- A name is 1 to 10 letters from a to z, and can't be "you". A party's name is 1 to 32 letters,
  digits or dashes. Capitals are ignored. A line is at most 256 bytes, and a bad one gets advice.
- A connection that's silent for 10 minutes before joining is closed, and so is one that falls 64 KB
  behind, or whose link is full and takes nothing for a minute.
- `join`, `start`, `invite` and `dismiss` each take a twentieth of a second, so that a flood of them
  doesn't make a friend fall behind. One mat can still cause up to 20 KB of news a second.

### Joining and keys
- During a sea, nobody may watch, and only a key lets anyone in. Nothing keeps one person from
  playing two mats.
- A key is ten random letters. It gives its seat back at sea or between seas, and closes any older
  connection. Any other word in its place gets `That key doesn't fit. It may be mistyped, or its seat
  may have gone.`, whatever the reason. The `join` then goes on as if it had no key, to a new seat or
  a refusal, which on a connection that has a seat is `You are already at a party.`
- A `join` or `invite` that gives a key of that party as a name gets just `That's a key, not a name.
  Type: join PARTY NAME KEY`, in place of any other refusal.
- The bays form a ring in the order of joining or being invited. With two mats, a current carries
  bubbles back to their sender.

### Playing a sea
- Any player may start any sea, or stop it. After a win, `start` moves on to the next sea, and after
  the last goes back to the first. After a loss it deals the same sea again.
- Every sea's opening, also for a person who comes back, ends with `If you play by the custom, type
  custom for this sea's numbers.`
- A morning has no time limit. The others are told once that a person has chosen, and never that
  they changed their mind. A hint may also be typed as `make 4 send 2 to bob`.
- Codes by timing, by how much a mat makes, or by coming and going, are left to the friends' honour.
- At dusk everyone sees every hint, and who fizzed. How much was made or gulped is told only in the
  story and the rock.
- The volcano belches from 3 iron up to the most that the sea deals, so that fizzing on purpose tells
  a mat little.

### The story and the rock
- Between seas, `story` tells anyone at the party all of its latest sea, however that ended, with the
  names that it was played under. If there's been no sea, or that sea has had no dusk, the answer is
  `There is no story yet.`
- The rock goes to everyone who is still connected, and marks each plan that a wild mat chose. A
  player who has left gets none, and nobody does when the server shuts down.

### Wild mats, dismissal and coming back
- Anyone at the party may invite or dismiss a wild mat, under the usual rules for names and the limit
  of five.
- A wild mat's choice isn't announced. Whatever people do, it's legal, and it's 5 on the last day.
  `custom` fits 24 lines of 80 columns, and is for the sea being played, or else the next one.
- A stand-in who finds no plan chooses at once. It leaves after the rock, even if the sea was stopped.
- Everyone is told of a stand-in. That news, even to a person who is dismissed, is followed by `A
  stand-in reads all hints by the custom, whatever you had agreed.` `help` says so too.
- Anyone else at the party may dismiss an idle person, who is told who did it and how to come back,
  and is disconnected.
- A person who comes back at sea is shown every morning and dusk so far, each with the `(wild)` marks
  that it had then, and then any plan that they chose for today. Without one, they haven't chosen, so
  their first choice is announced, and they can be dismissed. Coming back doesn't restart the two
  minutes. Two idle friends who keep coming back can hold up a day, but `stop` still works.
