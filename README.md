# Pedal Power Cider

Pedal Power Cider is a game for the terminal. You run a bicycle-driven cider mill at a harvest fair, where one heavy wheel has to drive both the grinder and the press. A day has three rounds of two minutes each, and you try to serve as many cups as you can. Enough cups win a white, red or blue ribbon, and each round ends with a report of the cups served, the juice left in the pulp and the effort wasted.

## Running it
You need Stet, and a terminal of at least 80 columns by 24 rows. The game looks best with 256 colors, and it saves nothing. In this folder, build it and then start it:

    stet build
    tmp/main

## Your first cup
1. Press Enter at the title screen. You'll see the briefing for the first round, Morning stroll.
2. Press F. That's your first stroke on the pedals, and it starts the clock.
3. Watch the marker in the Pedals panel. Press J when it's in the green, then F when it has swung to the green on the other side, and keep alternating. That's about two strokes a second.
4. After about ten seconds, the Grinder panel changes from "Crushing apples" to "Ready: coarse". Press Enter to load the pulp into the press.
5. Press Space to throw the belt to the press, whose panel now says "BELT". Keep pedaling.
6. About four seconds later the jug holds 250 ml, and a cup is poured for the first customer. The top line says "Cups 1".

From there, follow the coach, whose advice is just below the panels. To leave, press P and then Q.

## How to play

| Key | What it does |
|-|-|
| ← and →, or F and J | Pedal with each foot in turn, as the marker reaches the green. It turns to `!` once you're late. |
| ↓ and ↑, or D and K | Shift down and up. |
| Space | Throw the belt between the grinder and the press. |
| Enter | Load the press with the ground batch, and throw out the old one. |
| Tab | Send the front customer to the back of the line, with their patience and order unchanged. |
| P or Esc | Pause, or resume. During a pause, R restarts the round and X closes the stall early. |
| N or R | At a report, N goes on and R retries the round. |
| 1 to 4 | At the market, buy an item, or return one that you've just bought. Enter goes on. |
| Q | Quit. During play you have to pause first, unless the window is too small for the game. |
| Ctrl-C | Quit, on any screen. |

The beat quickens with the wheel, so shift up before it outruns your legs.

The longer you grind a batch, the finer it gets. Fine pulp has more juice to give, but it drains slowly, so grind coarse when time is short and fine when apples are. If you squeeze faster than the pulp drains, the pressure climbs into the red, where the cloth soon bursts. A tight press keeps dripping by itself, so you can grind the next batch while you wait. Once a batch can give less than 50 ml it's spent, and squeezing it is wasted effort.

A round runs its full time unless you close the stall early, with P and then X. No more time passes, the full cups in the jug go to those in line, and the round counts like any other, with no fee and no bonus. The coach suggests closing once the apples are gone, the last batch is spent, and what's left can't make a cup.

### Coins and the market
Each cup pays 2 coins, and each filled order tips 3, whatever its size. So it can pay to use Tab to reach a small order, or a customer who's about to leave. Each burst cloth costs 5 coins, but a round never takes less than nothing. The takings go into your purse when you leave the report with N, so a try that you restart or retry earns nothing.

A market opens after the first and second rounds. What you buy lasts the day, and each day starts with an empty purse and a plain mill.

| Key | Item | Coins | Effect |
|-|-|-|-|
| 1 | Sharp blades | 40 | Crushing and grinding take half the energy |
| 2 | Strong cloth | 70 | The red begins above 400 kPa, and not 300 |
| 3 | Slatted rack | 70 | Pulp drains a quarter faster at the same pressure |
| 4 | Extra crate | 60 | Last apples has three crates. Only the second market offers it |

Sharp blades need watching in Noon rush. While the press drips, they can grind the next batch too fine to drain in time, which costs you cups.

A day whose takings reach 310 coins makes you grand champion, however many of them you've spent.

## Limits
- **Mashing.** Keys that happen to fall on the beat count as pedaling, however you struck them. F and J struck together three times a second fall on the beat in low gear, and may win Morning stroll's blue ribbon. Other mashing may win a red ribbon in any round.
- **Alt.** Alt with a key counts as Esc and then that key, so Alt-X, Alt-R and Alt-Q close the stall, restart the round and quit, even during play.
- **Split keys.** A slow link can deliver a key's bytes apart, and the game then reads Esc and the keys that the rest spell. Only arrows are safe in pieces. A split arrow pauses the game or resumes it, and a ← that resumes it also shifts down, as D does. During play, a split F2 quits and a split F3 restarts the round.
- **Slow links.** A link slower than about 1.3 Mbit/s slows the whole game, clock and all.

## What's proved
`stet prove` proves these rules for any way of playing, whatever you've bought.

- **Energy.** The effort that you've pedaled always equals what's in the wheel, put to work and wasted. The wheel pays for all grinding and all pressure, and the machine without the belt gets nothing.
- **Pedaling.** Only a pedal's key adds energy, and the same foot twice adds none. However fast you press the keys, the wheel gets at most one full stroke for each beat, and strokes that are too early give at most 40% of that.
- **Juice.** The juice served, in the jug, spilled, in pulp and in uncrushed apples always equals what the round's apples held. It drains only under pressure, and more pressure never slows it. Finer pulp has more to give, and never drains faster than coarser pulp that has as much left.
- **The cloth.** It's strained only while the pressure is in the red, and it bursts just when the strain reaches its limit.
- **The coach.** Its advice is true of the mill, and is always a warning in the red. Closing when it suggests that never costs a cup or a coin. The proof covers what each piece of advice means, and not its wording.
- **The report.** Each cup that it counts is a full one that went to a customer, and its juice and effort add up before they're rounded. No round ends with a full cup in the jug while someone in line wants one.
- **Closing early.** Only X during a pause closes the stall. That gains no energy or juice, and never lowers your takings. During play, no one key closes or restarts the round.
- **The line.** Tab never adds, drops or changes a customer.
- **Coins.** A round pays for its cups, orders and bursts at the rates above. Your purse always equals the takings of today's rounds that you've moved on from, less the price of what you own, and is never below zero. A round's mill has just the items that you own.

The proofs don't cover reading the keyboard, keeping real time or drawing the screen. Overflows and indexes that the compiler can't rule out are checked as the game runs, and the proofs say nothing of a call that fails such a check.

## What's only tested
`stet test --scripts` runs the tests, which check these things on examples.

- Each key does its job on every screen, and the steps above lead to a first cup. During play, no key but Ctrl-C ends the program by itself, and an arrow in pieces ends neither the round nor the program.
- The gauges, the marker, the market and the reports show the right figures.
- The machines work at the intended rates, squeezing too fast bursts the cloth, and customers come and go on time.
- Keeping the rhythm can win every blue ribbon with nothing bought, and grand champion can be reached. Changing gear pays, and following the coach wins a ribbon without a burst.
- Steady mashing does less work than keeping the rhythm. With nothing bought, the kinds of mashing in src/mashing.tests win no blue ribbon, apart from the one under Limits.

## The code
src/mill.stet joins the bike, the wheel, the grinder and the press, each of which has its own module, and src/mill_rules.stet defines the terms that its claims use. src/round.stet adds the customers and the clock, and src/game.stet makes a day of three rounds, with its purse and its market. src/view.stet maps the keys and chooses what to draw, and src/coach.stet chooses the advice.

A module's tests are beside it, and those that span several modules are named for their subject, such as src/market.tests. They share a scripted player, in src/player.tests, and a way to press keys and read the screen, in src/tester.tests. NOTES.md has the rules that must always hold, and the finer rules that this page leaves out.
