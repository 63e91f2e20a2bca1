# Pedal Power Cider

A game for the terminal. You run a bicycle-driven cider mill at a harvest fair, and one heavy wheel has to drive both the grinder and the press. Serve as many cups as you can in three rounds of up to two minutes. Each round reports the cups served, the juice left in the pulp and the effort wasted.

    stet build
    tmp/main

It needs a terminal of at least 80 by 24, and looks best with 256 colors. It saves nothing.

| Key | What it does |
|-|-|
| ← and →, or F and J | Pedal, with each foot in turn, as the marker reaches the green. It turns to `!` once you're late |
| ↓ and ↑, or D and K | Change gear |
| Space | Throw the belt between the grinder and the press |
| Enter | Load the press with the ground batch, and throw out the old one |
| Tab | Send the front customer to the back of the line, with their patience and order unchanged |
| 1 to 4 | At the market, buy an item, or return one that you've just bought. Enter goes on |
| P or Esc | Pause. R then restarts the round, and X closes the stall early |
| Q | Quit, except during play, when you have to pause first. It always quits while the window is too small |
| Ctrl-C | Quit, on any screen |

The beat quickens with the wheel, so shift up before it outruns your legs. Fine pulp has more juice to give, but drains slowly, and a screw that outruns the draining takes the pressure into the red, where the cloth soon bursts. A tight press keeps dripping by itself, so grind the next batch while you wait. Once a batch can give less than 50 ml it's spent, and squeezing it is wasted effort.

You needn't wait for the clock. Pause and press X, and the round ends there, with a report that says how much time was left. No more time passes, so the machines don't run on and nobody arrives or gives up. As at any closing, the full cups in the jug go to those in line. There's no fee and no bonus, and the round counts like any other. X does nothing unless the game is paused. The coach suggests it once the apples are gone, the last batch is spent, and its last drops and the jug together can't make a cup.

## Coins
Each cup pays 2 coins, and each filled order tips 3, whatever its size. So Tab can bring a small order, or a customer who's about to leave, to the front. Each burst costs 5, but never takes a round below zero. A round's takings go into your purse when you leave its report with N, and a try that you restart or retry earns nothing.

The market follows the first and second reports. What you buy lasts the day, and each day starts with an empty purse and a plain mill.

| Key | Item | Coins | Effect |
|-|-|-|-|
| 1 | Sharp blades | 40 | Crushing and grinding take half the energy |
| 2 | Strong cloth | 70 | The red begins above 400 kPa, and not 300 |
| 3 | Slatted rack | 70 | Pulp drains a quarter faster at the same pressure |
| 4 | Extra crate | 60 | Last apples has three crates. Only the second market offers it |

Spending doesn't reduce the day's total takings, and 310 or more makes you grand champion.

## Limits
- **Mashing.** Keys that happen to fall on the beat count as pedaling, however you struck them. F and J struck together three times a second fall on the beat in low gear, and may win Morning stroll's blue ribbon. Other mashing may win a red ribbon in any round.
- **Alt.** Alt with a key counts as Esc and then that key, so Alt-X, Alt-R and Alt-Q close the stall, restart the round and quit, even during play.
- **Split keys.** A slow link can deliver a key's bytes apart, and the game then reads Esc and the keys that the rest spell. Only arrows are safe in pieces. A split arrow pauses the game or resumes it, and a ← that resumes it also shifts down, as D does. During play, a split F2 quits and a split F3 restarts the round.
- **Slow links.** A link slower than about 1.3 Mbit/s slows the whole game, clock and all.

## What's proved
The game moves in steps called ticks, 25 to the second. The proofs cover the mill, the line, the report's figures and the purse, whatever you've bought. They don't cover reading the keyboard, keeping real time or drawing the screen. They limit what a key can do, but apart from X, it's only tested that each key does its job.

**Energy**
- The effort that you've pedaled always equals what's in the wheel, put to work and wasted.
- Only a pedal's key adds energy to the wheel: one stroke, with its own foot. The same foot twice adds none. No other key, tick, pause or change of screen adds any, and a round starts with none.
- The wheel pays for all grinding. It also pays at least half a joule for each kPa that the press gains, even on spent pulp. The machine without the belt gets nothing.
- While the press has the belt, all that the wheel loses apart from friction counts as work if the batch can give 50 ml or more, as spent pulp if it can give less, and as idling if the press is empty or its cloth is being replaced.
- However fast you press the keys, the wheel gets at most one full stroke for each beat. Strokes that are too early give at most 40% of that.
- Alternating on the beat puts all of your effort into the wheel, at up to 80 turns of the pedals a minute. From 110, the wheel gets nothing. Shifting up in mid-stroke doesn't save that stroke. How fast the beat comes is only tested.

**Juice**
- Juice served, in the jug, spilled, in pulp and in uncrushed apples always equals what the round's apples held, to the milliliter.
- The press is loaded with a batch as fine as it was ground. In each tick without a burst it drains at that batch's rate of flow, into the jug, and only what doesn't fit is spilled.
- With no pressure nothing drains, and more pressure never lowers the rate. From 155 kPa, any pulp with juice to give has some flow.
- Finer pulp has more juice to give, and never flows faster than coarser pulp that has as much left. From 10 kPa, a fresh batch flows more slowly the finer it was ground.

**The cloth**
- The cloth never bursts unless the pressure is in the red. Each tick in the red strains it by the excess, and it bursts as soon as the strain reaches its limit.
- The gauge's bar turns red and enters the red zone exactly when the pressure is in the red. Until it's full, its length is the true pressure, rounded up.

**The advice**
- The coach gives a line of advice only when it's true of the mill, and always a warning while the pressure is in the red. The proof covers what each line means, and can't read its words.
- It suggests closing exactly when no apples are left, the batch can give less than 50 ml, that and the jug come to less than a cup, and there's no warning or burst to tell of.
- Closing when it suggests that never costs you a cup or a coin. From then on, no way of playing serves another cup or raises your takings.

**The report**
- A report's cups are 250 ml each, and each went to a customer in the line. An order counts as filled only with its last cup.
- No round ends with a full cup in the jug while someone in line wants one. The last pouring serves as many cups as the jug holds or the line wants, from the front, and does nothing else to the mill.
- Each of its figures is the round's own, and its juice and its effort add up to their totals, before effort is rounded for the screen. The day's results keep those same reports.

**Closing early**
- During play, no one key closes or restarts the round. At worst it pauses. That none quits the program is only tested.
- X during a pause ends the round and opens its report. No other key or tick closes a round early, and X changes nothing on any other screen. C changes nothing anywhere. Alt-X is read as two keys, so it pauses and closes in mid-play.
- No time passes, and nobody arrives or gives up. The line gets its last cups from the jug, and nothing else in the mill changes, so you gain no energy or juice and no cloth bursts. Closing never lowers your takings.
- The report of a round that you closed early gives the time left, rounded up to the second. No other report does.
- A round that you don't close early reaches its report exactly when the game's clock has run two minutes.

**The line**
- Unless it ends or restarts the round, no key adds, drops or changes a customer, and only Tab moves one. Sending back puts the front customer last and leaves the rest in order. It does nothing with fewer than two in line, or outside play.

**The coins**
- A round takes 2 coins for each cup and 3 for each filled order, less 5 for each burst, and never less than nothing. Its report gives the same takings as the round had at closing.
- The purse always equals the takings of today's rounds that you've moved on from, less the price of what you own, and is never below zero. Each round is counted once, and retrying changes neither the purse nor what you own.
- The market opens after the first two reports, and at no other time. It sells you an item on offer if you can afford it, and otherwise works out how many coins you lack. It takes back only what you bought in that visit. A new day starts with no coins and nothing bought.
- A round's mill has exactly the blades, cloth, rack and crates that you own, even after a burst. Sharp blades reach each fineness with half the work, and the rack's rate of flow is a quarter higher.
- The best total changes only when a day's results open, and then rises to that day's takings if they're higher.

## What's only tested
- That each key does what the table says, on every screen, and that the view passes on each key and tick just once. One test plays a whole round by keys.
- That no key by itself ends the program during play, and that an arrow that arrives in pieces ends neither the round nor the program.
- That the gauges, the beat's marker and the report show their figures, that the marker is `!` just when a stroke would be too late, and all else that's drawn.
- That evenly spaced mashing does less work over a minute, and serves fewer cups at noon whatever you've bought.
- That with nothing bought, these kinds of mashing win no blue ribbon: striking steadily ahead of the beat; gaps of 50, 50, 50 and 250 ms; F and J struck together three or four times a second; and random gaps that average 6, 8 or 10 keys a second. The uneven kinds are tried in each round, with each gear held throughout and grinds from 20% to 80%, throwing the belt off the press at 285 kPa.
- That changing gear pays, and that flicking between gears gives no more power than the best of them.
- That the machine with the belt does take the wheel's energy, and how fine a grind or how tight a press that buys.
- Which speeds burst the cloth, how much a burst spills, which grind suits each round, and that keeping the rhythm can win every blue ribbon with nothing bought.
- Which kind of waste each other loss of effort counts as, when customers come and go, and which ribbon is won.
- That following the advice wins a ribbon and bursts no cloth.
- That each cloth is strained from just the pressure that's given for it, and that sharp blades draw at the usual rate.
- Which total makes a grand champion, and that it can be reached.

Overflow and indexes that the compiler can't rule out are checked at run time, and the proofs say nothing of a call that fails such a check.

## The code
src/mill.stet joins the bike, wheel, grinder and press, each of which has its own module. src/round.stet adds the customers and the clock, and src/game.stet makes a day of three rounds, with its purse and its market. src/takings.stet has what a round pays, and src/upgrades.stet what the market sells. src/view.stet maps the keys and chooses what to draw.
