// The grinder and its stack of crates. It first crushes the top crate, and then grinds it finer.
import ./pulp { Fineness, Pulp }
import ./wheel { Energy }

pub const crushing_work = 500_000
const work_per_fineness = 12_000
pub const max_work = crushing_work + pulp.finest * work_per_fineness

type Work = Int where 0 <= it <= max_work

// `crates` includes the one that's being ground, and `work` is what has been done on that one.
pub type Grinder { pub readonly crates: Size, pub readonly work: Work = 0 }

pub fn Grinder.new(crates: Size) -> Grinder { Grinder { crates } }

// This is none until there's a crushed batch.
pub fn Grinder.fineness(self) -> Fineness? {
  if @crates == 0 or @work < crushing_work { return none }
  (@work - crushing_work) / work_per_fineness
}

// What the grinder draws in a tick. An empty one runs light.
pub fn Grinder.demand(self, rpm: Size) -> Energy {
  if @crates == 0 { 2 * rpm } else { 4 * rpm + rpm * rpm / 24 }
}

// Returns how much of the energy did any good.
pub fn Grinder.grind(edit self, energy: Energy) -> Energy {
  claim result <= energy and @work == old @work + result

  if @crates == 0 { return 0 }
  useful = min(energy, max_work - @work)
  @work += useful
  useful
}

// Takes out the batch, if it's crushed, and starts on the next crate.
pub fn Grinder.take_batch(edit self) -> Pulp? {
  fineness = try @fineness()
  @crates -= 1
  @work = 0
  Pulp.of_crate(fineness)
}
