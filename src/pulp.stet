// Ground apples: how much juice they can give, and how fast.

// In milliliters.
pub type Juice = Int where it >= 0

// In pascals.
pub type Pressure = Int where it >= 0

// From barely crushed, at 0, to a smooth purée.
pub type Fineness = Int where 0 <= it <= finest

pub const finest = 100

// A batch is one crate of apples.
pub const crate_juice = 3000

pub type BatchJuice = Int where 0 <= it <= crate_juice

// A press can get at the `free` juice. The `bound` juice is in cells that grinding didn't break.
pub data Pulp { fineness: Fineness, free: BatchJuice, bound: BatchJuice }

pub fn available_juice(fineness: Fineness) -> Juice { crate_juice * (400 + 5 * fineness) / 1000 }

pub fn Pulp.of_crate(fineness: Fineness) -> Pulp {
  claim result.fineness == fineness and result.free == available_juice(fineness)
  claim result.free + result.bound == crate_juice

  free = available_juice(fineness)
  Pulp { fineness, free, bound: crate_juice - free }
}

pub fn Pulp.juice(self) -> Juice { @free + @bound }

// Squeezing it any more is wasted effort.
pub fn Pulp.is_spent(self) -> Bool { @free < 50 }

fn resistance(fineness: Fineness) -> Int { 30_000 + 450 * fineness + 8 * fineness * fineness }

// What the pulp lies on in the press. `speed` is how fast it drains there, in quarters.
pub table Rack | speed: Size {
  plain        | 4
  slatted      | 5
}

// In microliters a tick.
pub fn Pulp.flow(self, pressure: Pressure, rack: Rack) -> Int {
  claim result >= 0
  claim if pressure == 0 { result == 0 }

  // Even the finest pulp runs under a real squeeze.
  claim if @free > 0 and pressure >= 155_000 { result >= @free }

  @free * pressure * rack.speed / 4 / resistance(@fineness)
}

pub proof fn finer_pulp_has_more_to_give(coarser: Fineness, finer: Fineness) {
  require coarser < finer

  claim Pulp.of_crate(coarser).free < Pulp.of_crate(finer).free
}

pub proof fn finer_pulp_drains_no_faster(
  coarser: Pulp,
  finer: Pulp,
  pressure: Pressure,
  rack: Rack,
) {
  require coarser.fineness <= finer.fineness and coarser.free == finer.free

  claim finer.flow(pressure, rack) <= coarser.flow(pressure, rack)

  a_larger_divisor_gives_no_more(
    finer.free * pressure * rack.speed / 4,
    resistance(coarser.fineness),
    resistance(finer.fineness),
  )
}

proof fn a_larger_divisor_gives_no_more(amount: Int, smaller: Int, larger: Int) {
  require amount >= 0 and 0 < smaller <= larger

  claim amount / larger <= amount / smaller
}

// From a pressure that barely shows on the gauge, each step of grinding slows a fresh batch.
pub proof fn a_finer_batch_starts_slower(coarser: Fineness, pressure: Pressure, rack: Rack) {
  require coarser < finest and pressure >= 10_000

  claim Pulp.of_crate(coarser + 1).flow(pressure, rack)
    < Pulp.of_crate(coarser).flow(pressure, rack)
}

pub proof fn more_pressure_drains_no_slower(
  pulp: Pulp,
  lower: Pressure,
  higher: Pressure,
  rack: Rack,
) {
  require lower <= higher

  claim pulp.flow(lower, rack) <= pulp.flow(higher, rack)
}

// Each rate is rounded down to the microliter, so they can miss by one.
pub proof fn slats_drain_a_quarter_faster(pulp: Pulp, pressure: Pressure) {
  claim 0 <= pulp.flow(pressure, :slatted) - pulp.flow(pressure, :plain) * 5 / 4 <= 1

  a_quarter_more_survives_division(pulp.free * pressure, resistance(pulp.fineness))
}

proof fn a_quarter_more_survives_division(amount: Int, divisor: Int) {
  require amount >= 0 and divisor > 0

  claim 0 <= amount * 5 / 4 / divisor - amount / divisor * 5 / 4 <= 1
}
