# Notes

## Open questions
- Does fizzing alone end the game? The spec only says that volcanic gases gulp it down. Here play
  goes on, and the volcano belches fresh iron into that bay. Without the fresh iron, its mat would
  know that it had none, and everyone could win by making all that they can. The amount is from 3 to
  the most that the sea deals, so that fizzing on purpose tells a mat little.
- Does "every sea can be won" allow a lucky guess? Here it doesn't: every deal has to be winnable by
  mats who go only by what they're shown.
- Is a hint extra oxygen? Here it comes out of what its sender makes that day.
- Does "your only way to speak" rule out timing? Here it doesn't. Players are told when a friend
  first chooses, so friends who agreed on a code could signal by the order or the delay.
  Without that notice, the time of dusk would still be a signal, unless mornings had a fixed length.
- Does it rule out speaking by how much you make? Here it doesn't. Friends see your iron fall, so
  with a code they can win without a single hint. Only hiding or blurring their iron would stop that.
- Should one person be kept from playing two mats, and so seeing their own iron? Here they aren't.
  One mat for each address would also shut out friends who share a network.
- May a party remove a mat who never chooses? Here it can't. The rest can stop the sea, but to play
  without that mat they have to reconnect and name another party.
- Should a change of mind that arrives just after dusk be refused? Here it's the next day's plan, and
  its player is told what they'll make. To refuse it, `make` would have to name its day.
- Does "everyone sees the game retold" cover a player who quits at sea, or a server that's shut
  down? Here neither gets a rock, though a player can type `stop` first.

## Rules that must always hold
1. I'm never shown my own iron while a sea is being played.
2. Every bubble is accounted for: it rusts iron, is gulped by the volcano, or reaches the sky.
3. Every sea can be won in the days allowed, whatever the deal, without peeking or luck.
4. We win exactly when all our bays bubble over on the same day.
5. What I choose in the morning is secret until dusk, and bubbles are the only message I can send.
6. Afterward, we all see the same rock, and it tells what really happened.
7. A friend who vanishes, stops reading or types nonsense can't break the party for the rest of us.

## Other rules
- A name is 1 to 10 letters from a to z, and can't be "you". A party's name is 1 to 32 letters,
  digits or dashes. Capitals are ignored. A line is at most 256 bytes, and a bad one gets advice.
- There are no accounts. Anyone who knows a party's name may join it between seas. Nobody may join
  or watch during a sea.
- Any player may start any sea, or stop it. After a win, `start` moves on to the next sea, and after
  the last goes back to the first. After a loss it deals the same sea again.
- A player who leaves or is disconnected calls off the sea. The rest see its rock, and may start again.
- A plan may be changed until the last mat has chosen. The others are told once that a mat has
  chosen, and never that it changed its mind. A hint may also be typed as `make 4 send 2 to bob`.
- At dusk everyone sees every hint, and who fizzed. How much was made or gulped is told only in the
  rock, though what a friend made can usually be worked out from their iron.
- The bays form a ring in the order of joining. With two mats, a current carries bubbles back to
  their sender.
- A morning has no time limit. A connection that's silent for 10 minutes before joining is closed,
  and so is one that falls 64 KB behind, or whose link is full and takes nothing for a minute.
- `join` and `start` each take a twentieth of a second, so that a flood of them doesn't make a friend
  fall behind. One mat can still cause up to 20 KB of news a second.
