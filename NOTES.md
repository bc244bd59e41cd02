# Notes

## Open questions
- Should rule 14 cover a word that isn't exactly a key of that party? A player who leaves out their
  name and also mistypes their key by a letter is seated under that word, which shows most of the key.
  A key that's typed as a name at another party is shown there. Both are taken as names today.

## Rules that must always hold
1. I'm never shown my own iron while a sea is being played.
2. Every bubble is accounted for: it rusts iron, is gulped by the volcano, or reaches the sky.
3. Every sea can be won in the days allowed, whatever the deal, without peeking or luck.
4. We win exactly when all our bays bubble over on the same day.
5. What I choose in the morning is secret until dusk, and bubbles are my only way to speak.
6. Afterward, we all see the same rock, and it tells what really happened.
7. A friend who vanishes, stops reading or types nonsense can't break the party for the rest of us.
8. A wild mat goes only by what a person in its seat would have been shown: never its own iron, or
   anyone's plan for today.
9. If every person follows the custom, we win, whichever seats are wild, and whenever friends leave
   or return.
10. During a sea, no other person can take my seat without my key.
11. Asking for the story changes nothing, and nobody else is told that I asked.
12. The story never says anything that the rock contradicts.
13. While I'm connected, dusk never falls until I've chosen that day's plan myself.
14. No slip in a line that I type shows my key to anyone else at my party.
15. When my key doesn't fit, I'm told so.

## Other rules
- A name is 1 to 10 letters from a to z, and can't be "you". A party's name is 1 to 32 letters,
  digits or dashes. Capitals are ignored. A line is at most 256 bytes, and a bad one gets advice.
- There are no accounts. Anyone who knows a party's name may join it between seas. During a sea,
  nobody may watch, and only a key lets anyone in. Nothing keeps one person from playing two mats.
- Any player may start any sea, or stop it. After a win, `start` moves on to the next sea, and after
  the last goes back to the first. After a loss it deals the same sea again.
- Fizzing alone doesn't end the game. The volcano belches from 3 iron up to the most that the sea
  deals, so that fizzing on purpose tells a mat little.
- A hint comes out of what its sender makes. It may also be typed as `make 4 send 2 to bob`.
- A plan may be changed until the last mat has chosen, and a change that arrives just after dusk is
  the next day's plan. The others are told once that a person has chosen, and never that they
  changed their mind.
- Codes by timing, by how much a mat makes, or by coming and going, are left to the friends' honour.
- At dusk everyone sees every hint, and who fizzed. How much was made or gulped is told only in the
  story and the rock.
- `story` gets a heading, and the rock's paragraph for each day whose dusk has fallen, oldest first.
  At sea it tells that sea, without how much was gulped from its reader's bay or belched into it.
- Between seas, `story` tells anyone at the party all of its latest sea, however that ended, with the
  names that it was played under. If there's been no sea, or that sea has had no dusk, the answer is
  `There is no story yet.`
- The rock goes to everyone who is still connected, and marks each plan that a wild mat chose. A
  player who has left gets none, and nobody does when the server shuts down.
- The bays form a ring in the order of joining or being invited. With two mats, a current carries
  bubbles back to their sender.
- Wild mats are invited and dismissed between seas, by anyone at the party, under the usual rules
  for names and the limit of five. One person and one wild mat may start. A party ends as soon as its
  last person goes, even at sea, so their key can't bring it back.
- A wild mat chooses as each morning begins, unannounced. It follows the custom, in which only hints
  carry meaning. Whatever people do, its choice is legal, and it makes 5 on the last day. `custom`
  explains it in 24 lines of 80 columns, for the sea being played, or else the next one.
- Every sea's opening, also for a person who comes back, ends with `If you play by the custom, type
  custom for this sea's numbers.`
- A wild mat stands in for a person who quits or is disconnected at sea, and the rest are told. A
  plan that the person had chosen stands, and otherwise it chooses at once. It's marked `(wild)` like
  an invited mat, and leaves after the rock, even if the sea was stopped.
- The news of a stand-in, even to a person who is dismissed, is followed by `A stand-in reads all
  hints by the custom, whatever you had agreed.` `help` says so too.
- Once a morning is two minutes old, anyone else at the party may dismiss a person who hasn't chosen.
  That person is told who did it and how to come back, and is disconnected. A wild mat stands in.
  Coming back doesn't restart the two minutes.
- Each person is told a key of ten random letters on joining. It lasts as long as their seat, and
  gives that back at sea or between seas, closing any older connection. Any other word in its place
  gets `That key doesn't fit. It may be mistyped, or its seat may have gone.`, whatever the reason.
  The `join` then goes on as if it had no key, to a new seat or a refusal.
- A `join` or `invite` whose name is the key of any seat at that party gets just `That's a key, not a
  name. Type: join PARTY NAME KEY`, in place of any other refusal.
 is shown every morning and dusk so far, each with the `(wild)` marks
  that it had then, and then any plan that they chose for today. A stand-in's plan is discarded unseen.
  They then haven't chosen, so their first choice is announced, and they can be dismissed.
- A morning has no time limit. A connection that's silent for 10 minutes before joining is closed,
  and so is one that falls 64 KB behind, or whose link is full and takes nothing for a minute.
- `join`, `start`, `invite` and `dismiss` each take a twentieth of a second, so that a flood of them
  doesn't make a friend fall behind. One mat can still cause up to 20 KB of news a second.
