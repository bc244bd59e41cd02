# Reviews

## 2027-01-06, at b64778d
**No bug found.** All of this was tried on the built server, over real sockets.

- 3,000 random seas, thirty at a time, with two to five mats, wild mats, changes of mind, drops, quits,
  returns, stops and names like `to` and `wild`. Each seat's bays and story on each morning, the rock,
  its totals and a newcomer's story agreed with a separate model. All 1,185 played by the custom won.
- Lines of 255 to 100,000 bytes, CRLF, bad UTF-8, odd numbers, a half-closed connection, and half a
  line left for two minutes.
- Four connections with one key as dusk falls, dismissal just before and after two minutes, a player
  who floods `story` without reading, and a shutdown at sea.
- 3,000 seas on one connection (memory stayed at 3 MB), and 12,000 parties at once (about 600 MB).

### For the owner to decide
Each of these follows README.md and NOTES.md, but could hurt a player.

1. **A late line can lose a sea for friends who mean to follow the custom** (rule 9). bob drops on
   day 2 of sea 1, and comes back to his stand-in's plan. While he types the custom's line for day 2,
   ann chooses for days 2 and 3. His line is played at once as day 3, and he can't take it back. They
   lost 7 of 12 such seas. Should a `make` that arrives just after dusk be confirmed first?
2. **A stranger who guesses a party's name can't be removed.** eve joined between seas, read the
   story, dismissed the wild mat, and typed `start` and `stop`, which wiped the story. `dismiss eve`
   was refused. She can stop every sea, so the friends have to move to another party.
3. **Friends can win without a hint** (rule 5). Two mats spelled out each other's iron by making 3, 4
   or 5 on days 1 and 2, and read it in `story`. They won sea 1 in 40 tries of 40. That's left to
   their honour, but `story` now prints the code for them.
4. **A lone player loses everything to one dropped connection.** ann, at sea with a wild mat, drops
   and types her key's line at once. She's in a new party with no sea and no story, and isn't told
   that the old one ended. The ending is settled. Should she be told?

NOTES.md's open question still needs an answer. The belch that the story hides from its reader was
always their exact iron the next morning, so the ticket's wording would break rule 1.

### What's called proved
In a scratch copy, `stet prove` still passed with all three of these slips. The real program has none
of them, but README.md read as if the proofs ruled them out.

- `join` with a connected person's name and no key shares their seat, even at sea.
- On the last day of a sea for two, the last plan to be chosen is played as `make 0`.
- A stopped sea's rock and story are written from a record with no days in it.
