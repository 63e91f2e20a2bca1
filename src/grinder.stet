// The grinder and its stack of crates. It first crushes the top crate, and then grinds it finer.
import ./pulp { Fineness, Pulp }
import ./wheel { Energy }

pub table Blades | crushing_work: Energy | work_per_fineness: Energy {
  plain          | 500_000               | 12_000
  sharp          | 250_000               | 6_000
}

fn Blades.max_work(self) -> Energy { @crushing_work + pulp.finest * @work_per_fineness }

// `crates` includes the one that's being ground, and `work` is what has been done on that one.
pub type Grinder {
  pub readonly crates: Size,
  pub readonly blades: Blades,
  pub readonly work: Energy = 0,
} where work <= blades.max_work()

pub fn Grinder.new(crates: Size, blades: Blades = :plain) -> Grinder { Grinder { crates, blades } }

// This is none until there's a crushed batch.
pub fn Grinder.fineness(self) -> Fineness? {
  // Sharp blades get as far as plain ones would with twice the work.
  spec plain_work = if @blades is :sharp { 2 * @work } else { @work }
  claim (result is none) == (@crates == 0 or plain_work < 500_000)
  claim if result is some(reached) { reached == (plain_work - 500_000) / 12_000 }

  if @crates == 0 or @work < @blades.crushing_work { return none }
  (@work - @blades.crushing_work) / @blades.work_per_fineness
}

// What the grinder draws in a tick. An empty one runs light.
pub fn Grinder.demand(self, rpm: Size) -> Energy {
  if @crates == 0 { 2 * rpm } else { 4 * rpm + rpm * rpm / 24 }
}

// Returns how much of the energy did any good.
pub fn Grinder.grind(edit self, energy: Energy) -> Energy {
  claim result <= energy and @work == old @work + result

  if @crates == 0 { return 0 }
  useful = min(energy, @blades.max_work() - @work)
  @work += useful
  useful
}

// Takes out the batch, if it's crushed, and starts on the next crate.
pub fn Grinder.take_batch(edit self) -> Pulp? {
  fineness = try @fineness()
  @crates -= 1
  @work = 0
  Pulp.of_crate(fineness)
}
