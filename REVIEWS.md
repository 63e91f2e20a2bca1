# Reviews

## 2027-01-09, at 808c29f

### Bugs
1. **The → pedal key ends the round if its bytes arrive apart.** It's rare: I saw it only by delaying the bytes myself, as a slow or congested link might.
   - Input: run tmp/main on an 80 by 24 terminal. Press Enter and F to start Morning stroll. Then send → in two pieces: the byte `\x1b`, and 100 ms later `[C` (or `OC`). It happened on every try with a gap of 55 ms or more, and on none with 45 ms or less.
   - Right answer: the round isn't lost. At worst the game pauses, as it does when ← is split in the same way, and as it did for → before closing early was added (3c22488). The player pressed neither P nor C. The ticket wants a slip in mid-stroke to be harmless, and rule 13 of NOTES.md says that being able to close early changes nothing in a round that I don't close early.
   - What it did: it opened the report, "Morning stroll: closed with 2:00 left". The round can't be resumed, only retried from the start or counted as it stands.

### For the owner to decide
- **Should the coach suggest closing while one more cup is within reach?** It follows the ticket, which doesn't look at the jug. In Morning stroll on a plain mill (the tests' `Player { fineness: 20, dregs: 450 }`, seed 1), it says "Only a few drops are left. P, then C, closes early." with 0:55 left, 14 cups served, 202 ml in the jug and 49 ml still to give. Closing wins a white ribbon, and playing on wins the 15th cup and a red. Of 966 scripted rounds that reached the hint, closing at once cost cups in 171 and a ribbon in 41.
- **Should Alt-C and Alt-R act during play?** NOTES.md says that they do, and I saw both. One chord ends the round or throws it away, with no pause shown and no way back.

### Tried, with nothing found
- The built program on a terminal, played by a script that reads the screen: a whole day with Tab, buying, returning, a retry and NO_COLOR; a second day, for the best total; and closing at the coach's hint. Cups, juice, coins and the time left all added up, and a full round took 120 s.
- Keys typed ahead, a paste, arrows with Shift, Ctrl or Alt, function keys, non-ASCII text, and C while the window is too small. The clock keeps time at up to 1,000 keys a second. It stalls at 8,000, which no player can type.
- Following the coach, in 15,552 rounds across every set of upgrades, with reactions of 0.2 to 1.5 s. Each won a ribbon and burst no cloth.
- Mashing for a blue ribbon with nothing bought. A search of belt, gear and loading times, on my own copy of the physics, pressed at most 4,796 ml in the morning (blue needs 5,000) and 4,076 ml in the evening (4,250).
- 4,032 scripted rounds across grinds and upgrades. The report's juice added up at every tick. The jug never held more than 952 ml, so I didn't see it overflow.

## 2027-01-09, at 8e1af2a
This second review looked where the first didn't. The code is the same, so the first one's bug and questions are still open.

### Bugs
1. **Mashing wins a blue ribbon with nothing bought, if it's uneven.**
   - Input: run tmp/main, start Morning stroll and stay in low gear. Ignore the marker, and alternate F and J at 10 keys a second, with gaps of 50, 50, 50 and 250 ms, over and over. Load a batch when it's ground to 50% and the press is empty or can give 200 ml or less. Throw the belt to the press below 150 kPa. Throw it to the grinder at 285 kPa, or when the press is due a batch and there are apples left.
   - Right answer: a red ribbon at best. NOTES.md says "With nothing bought, mashing may win a red ribbon in the slow rounds, but never a blue", which the owner settled in the ticket at 4c1d443. README.md lists it as tested. The same 10 keys a second, evenly spaced, won a red with 18 cups (at a 30% grind).
   - What it did: "★ blue ribbon", with 20 cups and 68% of the effort wasted, on 3 tries of 3.
   - It needs no exact pattern. With grinds of 45% or 50%, these won the blue too: bursts of six keys, at 10 a second; F and J struck together, four times a second; and random gaps, at 6 or 8 keys a second, on 2 tries of 6. The other four tries served 19 cups. Steady tapping at 4 keys a second also won the blue, though that may not count as mashing. Gaps that all lay between 80 and 170 ms won only a red.
   - In scripted rounds, such mashing also won a red in Noon rush, which isn't a slow round, with up to 27 cups. It won no blue there or in Last apples.

### For the owner to decide
- **Should Q quit at once during play?** It's next to Tab, which is pressed in mid-stroke. One slip ends the program without asking, and the day, the purse and the best total are gone. README.md does say that Q quits and that nothing is saved.
- **Should the game keep time over a slow link?** During play it writes about 150 KB a second, at 80 by 24 with 256 colors. If the terminal takes less, the whole game slows down, clock and all. In 20 s, the clock ran 20 s at 2 Mbit/s, 16 s at 1 Mbit/s and 7 s at 400 kbit/s.

### Tried, with nothing found
All of these were on the built program.
- Ctrl-Z and `fg`, with a resize between them, and SIGSTOP. The round stands still and then goes on. Q puts the terminal back, and closing the terminal ends the program.
- 39 odd key sequences, in play and in a pause: Esc together with an arrow, the Linux console's and rxvt's own keys, the keypad, control keys, a byte that isn't UTF-8, and a terminal's replies. None closed, restarted or quit a round, or left P unheard.
- TERM unset, and as xterm, xterm-16color, linux, screen, rxvt, vt100 and dumb. No text in play has its background's color.
- Large windows. The clock keeps time at 500 by 150, and runs about a fifth slow at 1,000 by 400, which no player has.
- `--help`, a stray argument, and input or output that isn't a terminal. Each gets a message.
