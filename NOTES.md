# Notes

## Open questions about the spec
- Is it all right that F and J struck together three times a second can still win Morning stroll's blue? In low gear, with a 50% grind and the press taken to 315 kPa, it serves 21 cups. It wins none if the belt comes off at 285 kPa. Only 2% of its effort is off the beat, so it's taken to count as pedaling.
- Should F2 or F3 be harmless when its bytes arrive apart? They then read as Esc, O and Q or R, which pauses and then quits or restarts. That can't be told from typing those keys, and the game uses neither function key, so rule 15 is taken to cover only arrows in pieces.

## Rules that must always hold
1. The machines use only energy that I pedaled into the wheel, and only the one with the belt gets any.
2. Juice served, stored, spilled and left in the pulp always equals what the apples held.
3. Juice flows only under pressure, and more pressure never slows it. Finer pulp has more juice to give, but drains more slowly.
4. The cloth bursts if I squeeze too fast, and never while I keep the pressure out of the red.
5. Only alternating the two keys turns the wheel, and mashing them is worse than keeping the rhythm: it puts less into the wheel and wastes more. The owner has settled that it may tie on cups when the apples run out first, and that keys which happen to fall on the beat count as pedaling.
6. The report says what really happened: every cup it counts is a full one that a customer got, and its juice and effort add up.
7. The press gains pressure only from energy that it took from the wheel, whether or not its pulp is spent.
8. No round ends with a full cup in the jug while someone in line wants one.
9. My purse always equals the takings of today's rounds that I've moved on from, less the price of what I own, and is never below zero.
10. Tab never adds, drops or changes a customer.
11. Whatever I buy, rules 1 to 8 still hold.
12. Closing early never gives me energy or juice that I hadn't made by then.
13. Being able to close early changes nothing in a round that I don't close early.
14. Closing when the coach suggests it never costs me a cup or a coin.
15. During play, no key pressed by itself ends the round or the program, and nor does an arrow that arrives in pieces.
16. With nothing bought, keeping the rhythm can win every blue ribbon.

## Other rules
- A batch is one crate, which holds 3,000 ml. Grinding frees from 40% to 90% of that. It can't be loaded until it's crushed, and loading it starts the next crate.
- A stroke within 30% of the beat counts in full. An earlier one delivers 40%, and a later one 70%. A stroke before the beat is also smaller, in proportion.
- Above 80 turns of the pedals a minute, a growing part of each stroke is wasted, and at 110 all of it. A stroke is judged in the lowest gear that the pedals turned in since the last stroke or rest, so shifting up saves only the next one.
- Pressure also falls slowly as the pulp settles, and the cloth recovers once it's out of the red.
- The pressure gauge rounds up, so its bar enters the red zone as soon as the cloth is being strained.
- A burst spills half of the juice that the batch could still give. The batch stays in the press, which is out of use for five seconds.
- The jug holds eight cups, and overflows. Cups are poured automatically, one every 0.4 seconds, for the customer at the front. When time runs out or I close early, every full cup in the jug is poured at once for those still in line, from the front, and counts like any other. Nothing else happens after closing.
- Customers order one to three cups, and leave when their patience runs out. Cups from an unfinished order still count.
- A round starts at the first stroke, and runs its full time unless I pause and press X. Only my purse and what I own carry over. A try that's restarted or retried doesn't count and earns nothing. I keep what I bought, and the market doesn't reopen.
- Closing early takes no time: the machines don't run on, a strained cloth doesn't burst, and nobody arrives or gives up. "Orders filled" is out of those who had come. There's no fee or bonus, and the round counts like any other.
- The report of a round that I closed early is headed with the time that the clock showed, which is rounded up, so it's never 0:00. Any other says "time's up!".
- A batch is spent when it can give less than 50 ml, going by the press's "Can give" figure at the moment that the screw is driven. The press works on it as on any other, but the report puts that energy under "Spent pulp". An empty press, or one whose cloth is being replaced, counts as "Idle machine".
- With no apples left, the coach says to coax out the final drops only until the batch is spent. Then, if the jug holds 250 ml or more, it says that there's still a cup to serve, whether or not anyone is in line. Otherwise, if the jug and what the batch can give come to 250 ml, it says to coax out the last drops, though squeezing them still counts as spent pulp. Otherwise, from 49 ml down to 1 it says that the pulp is spent, and at 0 that there's no more juice. Only those two lines add "P, then X, closes early.", which it never says while there are apples. Warnings and a burst come first.
- Wasted effort is what goes into mistimed strokes, pedals that spin too fast to push, friction, a machine with nothing to do, and spent pulp. Pressure that's lost in a burst counts as work. Energy that's still in the wheel at closing is listed apart.
- The report gives uncrushed apples a line of their own, so that its juice covers every apple delivered for the round.
- Morning stroll's ribbons need 9, 15 and 21 cups. Ribbons keep their goals whatever I buy.
- The report rounds each figure for effort to 0.1 kJ, so its lines may miss the total by a little.
- The game stands still while the window is too small.
- An arrow whose bytes arrive apart is read as Esc and then its letters. So it pauses the game or resumes it, and a ← that resumes it also shifts down, as D does.
- On every terminal, the beat's marker is `!` just when a stroke with the other foot would be too late, and otherwise a solid block. It also turns amber, but only with 256 colors.
- Tab sends the front customer to the back, with their patience and remaining order unchanged. It does nothing with fewer than two in line, or while the game is paused.
- While anyone waits, the screen says what the front customer wants and when they'll leave, with the seconds rounded up.
- Cups poured at closing pay and earn tips like any other. The cap on the cost of cloths is on the round as a whole, so later cups pay for an early burst, and the takings that show during play stay at 0 until they have.
- A round's takings go into the purse when I leave its report with N. Each day starts with an empty purse and a plain mill.
- At the market, an item that I bought in this visit is marked "Bought", and its key returns it for its full price. One from the earlier visit is marked "Owned", and its key does nothing. The first market doesn't list the crate.
- If I can't afford an item, nothing is bought, and the market says how many more coins I need. That stays up until I buy or return something, ask for another that I can't afford, or leave.
- Sharp blades draw on the wheel at the usual rate, and so finish sooner. The rack changes how fast a batch drains, and not how much it can give.
- With the strong cloth, strain counts from 400 kPa, and the gauge and the coach's pressure thresholds grow in proportion. It bursts at the same strain as a plain one, and its replacement is strong too.
- Spending doesn't reduce the day's total. The best total counts each day that reached its results since the program started, today included.
