# Pedal Power Cider

A game for the terminal. You run a bicycle-driven cider mill at a harvest fair, and one heavy wheel has to drive both the grinder and the press. Serve as many cups as you can in three rounds of two minutes. Each round reports the cups served, the juice left in the pulp and the effort wasted.

    stet build
    tmp/main

It needs a terminal of at least 80 by 24, and looks best with 256 colors. It saves nothing.

| Key | What it does |
|-|-|
| ← and →, or F and J | Pedal, with each foot in turn, as the marker reaches the green |
| ↓ and ↑, or D and K | Change gear |
| Space | Throw the belt between the grinder and the press |
| Enter | Load the press with the ground batch, and throw out the old one |
| P or Esc | Pause. R then restarts the round |
| Q | Quit |

The beat quickens with the wheel, so shift up before it outruns your legs. Fine pulp has more juice to give, but drains slowly, and a screw that outruns the draining takes the pressure into the red, where the cloth soon bursts. A tight press keeps dripping by itself, so grind the next batch while you wait.

## What's proved
- The effort that you've pedaled always equals what's in the wheel, put to work and wasted. The wheel pays for all grinding and every rise in pressure, and the machine without the belt gets neither.
- Only pedaling adds energy to the wheel, and the same foot twice adds none.
- Juice served, in the jug, spilled, in pulp and in uncrushed apples always equals what the round's apples held, to the milliliter.
- The press drains at its own batch's rate of flow. With no pressure nothing drains, and more pressure never lowers the rate. Finer pulp has more juice to give, and never flows faster than coarser pulp that has as much left.
- The cloth never bursts unless the pressure is in the red, and every moment in the red strains it further or bursts it.
- A report's cups are 250 ml each, and its juice and its effort add up to their totals, before effort is rounded for the screen.

## What's only tested
- That the rhythm beats mashing the keys, that changing gear pays, and that a fresh fine batch is slower than a fresh coarse one.
- Which speeds burst the cloth, which grind suits each round, and that every blue ribbon can be won.
- Which line of the report each loss goes on, and how customers come and go.
- The keys, the clock, the advice and everything that's drawn.

Overflow and indexes that the compiler can't rule out are checked at run time.

## The code
src/mill.stet joins the bike, wheel, grinder and press, each of which has its own module. src/round.stet adds the customers and the clock, and src/game.stet makes a day of three rounds. src/view.stet maps the keys and chooses what to draw.
