# Reviews

## 2027-01-09, at 808c29f

### Bugs
1. **The → pedal key ends the round if its bytes arrive apart.** It's rare: I saw it only by delaying the bytes myself, as a slow or congested link might.
   - Input: run tmp/main on an 80 by 24 terminal. Press Enter and F to start Morning stroll. Then send → in two pieces: the byte `\x1b`, and 100 ms later `[C` (or `OC`). It happened on every try with a gap of 55 ms or more, and on none with 45 ms or less.
   - Right answer: the round isn't lost. At worst the game pauses, as it does when ← is split in the same way, and as it did for → before closing early was added (3c22488). The player pressed neither P nor C. The ticket wants a slip in mid-stroke to be harmless, and rule 13 of NOTES.md says that being able to close early changes nothing in a round that I don't close early.
   - What it did: it opened the report, "Morning stroll: closed with 2:00 left". The round can't be resumed, only retried from the start or counted as it stands.

### For the owner to decide
- **Should the coach suggest closing while one more cup is within reach?** It follows the ticket, which doesn't look at the jug. In Morning stroll on a plain mill (the tests' `Player { fineness: 20, dregs: 450 }`, seed 1), it says "Only a few drops are left. P, then C, closes early." with 0:55 left, 14 cups served, 202 ml in the jug and 49 ml still to give. Closing wins a white ribbon, and playing on wins the 15th cup and a red. Of 966 scripted rounds that reached the hint, closing at once cost cups in 171 and a ribbon in 41.
- **Should Alt-C and Alt-R act during play?** NOTES.md says that they do, and I saw both. One chord ends the round or throws it away, with no pause shown and no way back.

### Tried, with nothing found
- The built program on a terminal, played by a script that reads the screen: a whole day with Tab, buying, returning, a retry and NO_COLOR; a second day, for the best total; and closing at the coach's hint. Cups, juice, coins and the time left all added up, and a full round took 120 s.
- Keys typed ahead, a paste, arrows with Shift, Ctrl or Alt, function keys, non-ASCII text, and C while the window is too small. The clock keeps time at up to 1,000 keys a second. It stalls at 8,000, which no player can type.
- Following the coach, in 15,552 rounds across every set of upgrades, with reactions of 0.2 to 1.5 s. Each won a ribbon and burst no cloth.
- Mashing for a blue ribbon with nothing bought. A search of belt, gear and loading times, on my own copy of the physics, pressed at most 4,796 ml in the morning (blue needs 5,000) and 4,076 ml in the evening (4,250).
- 4,032 scripted rounds across grinds and upgrades. The report's juice added up at every tick. The jug never held more than 952 ml, so I didn't see it overflow.
