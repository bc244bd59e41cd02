# Notes

## Open questions
- Does fizzing alone end the game? The spec only says that volcanic gases gulp it down. Here play
  goes on, and the volcano belches fresh iron into that bay. Without the fresh iron, its mat would
  know that it had none, and everyone could win by making all that they can. The amount is from 3 to
  the most that the sea deals, so that fizzing on purpose tells a mat little.
- Does "every sea can be won" allow a lucky guess? Here it doesn't: every deal has to be winnable by
  mats who go only by what they're shown.
- Is a hint extra oxygen? Here it comes out of what its sender makes that day.

## Rules that must always hold
1. I'm never shown my own iron while a sea is being played.
2. Every bubble is accounted for: it rusts iron, is gulped by the volcano, or reaches the sky.
3. Every sea can be won in the days allowed, whatever the deal, without peeking or luck.
4. We win exactly when all our bays bubble over on the same day.
5. What I choose in the morning is secret until dusk, and bubbles are my only way to speak.
6. Afterward, we all see the same rock, and it tells what really happened.
7. A friend who vanishes, stops reading or types nonsense can't break the party for the rest of us.
