# Notes

## Open questions about the spec
- The spec's juice sum has no place for apples that haven't been ground. The report gives them a line of their own, so that the sum covers every apple delivered for the round.
- The spec doesn't say what effort is "wasted". Here it's what goes into mistimed strokes, pedals that spin too fast to push, friction, and a machine with nothing to do. Energy that's still in the wheel at closing is listed apart.

## Rules that must always hold
1. The machines use only energy that I pedaled into the wheel, and only the one with the belt gets any.
2. Juice served, stored, spilled and left in the pulp always equals what the apples held.
3. Juice flows only under pressure, and more pressure never slows it. Finer pulp has more juice to give, but drains more slowly.
4. The cloth bursts if I squeeze too fast, and never while I keep the pressure out of the red.
5. Only alternating the two keys turns the wheel, and mashing them is worse than keeping the rhythm.
6. The report says what really happened: every cup it counts is a full one that a customer got, and its juice and effort add up.
