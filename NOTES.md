# Notes

## Rules that must always hold
All but the last hold whatever I've bought.

1. The machines use only energy that I pedaled into the wheel, and only the one with the belt gets any. That includes all the pressure that the press gains, even on spent pulp.
2. Juice served, stored, spilled and left in the pulp always equals what the apples held.
3. Juice flows only under pressure, and more pressure never slows it. Finer pulp has more juice to give, but drains more slowly.
4. The cloth bursts if I squeeze too fast, and never while I keep the pressure out of the red.
5. Only alternating the two keys turns the wheel, and mashing them is worse than keeping the rhythm: it puts less into the wheel and wastes more. It may tie on cups when the apples run out first, and keys that happen to fall on the beat count as pedaling.
6. The report says what really happened: every cup it counts is a full one that a customer got, and its juice and effort add up.
7. No round ends with a full cup in the jug while someone in line wants one.
8. My purse always equals the takings of today's rounds that I've moved on from, less the price of what I own, and is never below zero.
9. Tab never adds, drops or changes a customer.
10. Closing early never gives me energy or juice that I hadn't made by then, and closing when the coach suggests it never costs me a cup or a coin.
11. During play, no key pressed by itself ends the round or the program, and nor does an arrow that arrives in pieces.
12. With nothing bought, keeping the rhythm can win every blue ribbon.

## Other rules

### Keys and pedaling
- A capital counts as its small letter. An arrow with Shift or Ctrl does nothing, so long as it arrives whole.
- A stroke within 30% of the beat counts in full. An earlier one delivers 40%, and a later one 70%. A stroke before the beat is also smaller, in proportion.
- Above 80 turns of the pedals a minute, a growing part of each stroke is wasted, and at 110 all of it. A stroke is judged in the lowest gear that the pedals turned in since the last stroke or rest, so shifting up saves only the next one.
- The beat's marker is a solid block until it turns to `!`, on every terminal. It turns amber at the same moment, but only with 256 colors.

### The grinder and the press
- A batch is one crate, which holds 3,000 ml. Grinding frees from 40% to 90% of that. It can't be loaded until it's crushed, and loading it starts the next crate.
- Pressure also falls slowly as the pulp settles, and the cloth recovers once it's out of the red.
- The pressure gauge rounds up, so its bar enters the red zone as soon as the cloth is being strained.
- A burst spills half of the juice that the batch could still give. The batch stays in the press, which is out of use for five seconds.
- Whether a batch is spent goes by the press's "Can give" figure at the moment that the screw is driven. The press works on a spent batch as on any other.

### Customers and the clock
- The jug holds eight cups, and overflows. Cups are poured automatically, one every 0.4 seconds, for the customer at the front. When a round ends, every full cup in the jug is poured at once, from the front of the line, and counts, pays and earns tips like any other.
- Customers order one to three cups, and leave when their patience runs out. Cups from an unfinished order still count.
- While anyone waits, the screen says what the front customer wants and when they'll leave, with the seconds rounded up. The cups above a customer turn red with less than 8 seconds left.
- Tab does nothing with fewer than two in line, or while the game is paused.
- The clock rounds up to the second, and is red from 0:15.
- The game stands still while the window is too small.
- A cloth that's strained when I close early doesn't burst.

### The coach
- With no apples left, the coach says to coax out the final drops only until the batch is spent. Then, if the jug holds 250 ml or more, it says that there's still a cup to serve, whether or not anyone is in line. Otherwise, if the jug and what the batch can give come to 250 ml, it says to coax out the last drops, though squeezing them still counts as spent pulp. Otherwise, from 49 ml down to 1 it says that the pulp is spent, and at 0 that there's no more juice. Only those two lines add "P, then X, closes early.", which it never says while there are apples. Warnings and a burst come first.

### The report
- The report of a round that I closed early is headed with the time that the clock showed, so it's never 0:00. Any other says "time's up!". "Orders filled" is out of those who had come.
- Wasted effort is what goes into mistimed strokes, pedals that spin too fast to push, friction, a machine with nothing to do, and spent pulp. An empty press, or one whose cloth is being replaced, counts as "Idle machine". Pressure that's lost in a burst counts as work. Energy that's still in the wheel at closing is listed apart.
- Each figure for effort is rounded to 0.1 kJ, so the lines may miss the total by a little.
- Uncrushed apples have a line of their own, so that the juice covers every apple delivered for the round.
- Morning stroll's ribbons need 9, 15 and 21 cups. Ribbons keep their goals whatever I buy.

### Coins and the market
- The cap on the cost of cloths is on the round as a whole, so later cups pay for an early burst, and the takings that show during play stay at 0 until they have.
- Only my purse and what I own carry over to the next round. A try that's restarted or retried doesn't count. I keep what I bought, and the market doesn't reopen.
- At the market, an item that I bought in this visit is marked "Bought", and is returned for its full price. One from the earlier visit is marked "Owned", and its key does nothing. The first market doesn't list the crate, and its key does nothing there.
- If I can't afford an item, nothing is bought, and the market says how many more coins I need. That stays up until I buy or return something, ask for another that I can't afford, or leave.
- Sharp blades draw on the wheel at the usual rate, and so finish sooner. The rack changes how fast a batch drains, and not how much it can give.
- With the strong cloth, the gauge and the coach's pressure thresholds grow in proportion. It bursts at the same strain as a plain one, and its replacement is strong too.
- The best total counts each day that reached its results since the program started, today included.
