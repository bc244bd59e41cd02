# Reviews
The owner has since decided points 1 to 10 and the question about the story. NOTES.md has the rules.

## 2027-01-06, at b64778d
**No bug found.** All of this was tried on the built server, over real sockets.

- 3,000 random seas, thirty at a time, with two to five mats, wild mats, changes of mind, drops, quits,
  returns, stops and names like `to` and `wild`. Each seat's bays and story on each morning, the rock,
  its totals and a newcomer's story agreed with a separate model. All 1,185 played by the custom won.
- Lines of 255 to 100,000 bytes, CRLF, bad UTF-8, odd numbers, a half-closed connection, and half a
  line left for two minutes.
- Four connections with one key as dusk falls, dismissal just before and after two minutes, a player
  who floods `story` without reading, and a shutdown at sea.
- 3,000 seas on one connection (memory stayed at 3 MB), and 12,000 parties at once (about 600 MB).

### For the owner to decide
Each of these follows README.md and NOTES.md, but could hurt a player.

1. **A late line can lose a sea for friends who mean to follow the custom** (rule 9). bob drops on
   day 2 of sea 1, and comes back to his stand-in's plan. While he types the custom's line for day 2,
   ann chooses for days 2 and 3. His line is played at once as day 3, and he can't take it back. They
   lost 7 of 12 such seas. Should a `make` that arrives just after dusk be confirmed first?
2. **A stranger who guesses a party's name can't be removed.** eve joined between seas, read the
   story, dismissed the wild mat, and typed `start` and `stop`, which wiped the story. `dismiss eve`
   was refused. She can stop every sea, so the friends have to move to another party.
3. **Friends can win without a hint** (rule 5). Two mats spelled out each other's iron by making 3, 4
   or 5 on days 1 and 2, and read it in `story`. They won sea 1 in 40 tries of 40. That's left to
   their honour, but `story` now prints the code for them.
4. **A lone player loses everything to one dropped connection.** ann, at sea with a wild mat, drops
   and types her key's line at once. She's in a new party with no sea and no story, and isn't told
   that the old one ended. The ending is settled. Should she be told?

NOTES.md's open question still needs an answer. The belch that the story hides from its reader was
always their exact iron the next morning, so the ticket's wording would break rule 1.

### What's called proved
In a scratch copy, `stet prove` still passed with all three of these slips. The real program has none
of them, but README.md read as if the proofs ruled them out.

- `join` with a connected person's name and no key shares their seat, even at sea.
- On the last day of a sea for two, the last plan to be chosen is played as `make 0`.
- A stopped sea's rock and story are written from a record with no days in it.

## 2027-01-06, again, at 864cce3
**No bug found.** This review looked where the one above didn't, on the built server, over real sockets.

- 48 players in 12 parties, with nobody waiting their turn: 432,000 lines split at random bytes, 28,000
  connections, 7,000 of them closed by a key, and names shared with wild mats. Nobody was shown their
  own iron on a morning or another seat's key, or was cut off without a reason. No seat was left behind.
- Floods of blank lines, endless lines, `help`, `story` and wrong keys, from 1 and from 50 connections.
  Another player's `look` took at most 25 ms.
- Eleven minutes of silence, of half a line and of an unfinished long line, and a byte every 50 seconds.
  Silence before joining was closed at ten minutes, and seated players stayed.
- 25,000 dealt bays were spread evenly, and unrelated to the first seat's. Keys and deals differed after
  each restart. In 400 seas, the time that `look` and `story` took didn't follow the reader's iron.
- First lines in capitals, with tabs, a byte-order mark, telnet's greeting or HTTP. Two `start`s at
  once, a full server, IPv6, a bad or busy address, and restarts at sea by four signals.

### For the owner to decide
Each of these follows README.md and NOTES.md, but could hurt a player. The four above still stand.

5. **`custom` and then `start 3` leaves a player with the wrong table.** A newcomer is told to read
   `custom` on inviting a wild mat, and gets sea 1's numbers, as its heading says. Playing seas 2 to 5
   by those lost 351 of 400. Asking again at sea won all 400. Should `start` say that the table changed?
6. **A moment's drop between seas costs a seat and its key.** bob drops, ann starts with a wild mat, and
   his key's line gets "That party is out at sea". If he's back before she starts, that line seems to
   work, but he's given a new key, with no word that the old one is dead. When he next dropped at sea,
   the old line got the same refusal. Should he be told that a key didn't fit?
7. **One mat can disconnect a friend on a slow link** (rule 7). Repeating `start 5` and `stop` made 17 KB
   of news a second. With a small receive buffer, a friend who read 4 KB a second was dropped after 54
   seconds. One who read 25 KB a second stayed. Should repeated starts be slower still?
8. **Coming back is a way to speak** (rule 5). Each use of a key announces "bob is back". Two friends
   each came back once for every iron over 10 in the other's bay, and so knew their exact iron before
   the first dusk. They won 40 of 40 with no hint. Is that left to their honour too?
9. **A leaked key can't be changed without leaving.** A second connection with bob's key read his plan
   for today and ann's iron. He took the seat back, and the same key took it again. It's easy to leak:
   between seas, `join tidepool KEY`, with the name forgotten, announces the key as a new mat's name.
10. **A stand-in can lose a sea for friends with a code of their own,** as README.md warns. With hints
    1 and 3 swapped, two friends won 100 of 100, but only 40 of 100 when one dropped on day 3 and stayed
    away. Neither `help` nor the news of a stand-in gives that warning. Should it?
