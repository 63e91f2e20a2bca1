// The press. Its screw raises the pressure, and draining lowers it. A ratchet holds the screw, so
// juice goes on running while the belt is away.
import ./pulp { Juice, Pressure, Pulp, Rack }
import ./ticks
import ./wheel { Energy }

// A cloth can stand `safe_pressure` for ever. Any more strains it.
pub table Cloth | safe_pressure: Pressure {
  plain         | 300_000
  strong        | 400_000
}

// Each tick in the red adds the excess pressure to the strain.
pub const bursting_strain = 1_200_000
const strain_recovery = 10_000
pub const mending_ticks = 5 * ticks.per_second

// Pascals gained in a tick for each rpm, and lost for each milliliter that drains.
const rise_per_rpm = 12
const relief_per_milliliter = 300

// The pulp also settles, which takes one part in this many off the pressure in each tick.
const settling = 600

// A pascal costs (pressure + screw_drag) / leverage millijoules, so a tight press is harder to
// turn.
const screw_drag = 100_000
const leverage = 200_000

// Progress toward the next whole milliliter, in microliters.
type Seepage = Int where 0 <= it < 1000

pub type Press {
  pub readonly cloth: Cloth,
  pub readonly rack: Rack,
  pub readonly pulp: Pulp? = none,
  pub readonly pressure: Pressure = 0,
  pub readonly strain: Size = 0,
  // The ticks until a burst cloth has been replaced.
  pub readonly mending: Size = 0,
  pub readonly bursts: Size = 0,
  seepage: Seepage = 0,
}
  // A cloth that has taken all it can has burst.
  claim @strain < bursting_strain
  // Neither a new batch nor a burst changes the kind of cloth or rack.
  claim every method { @cloth == old @cloth and @rack == old @rack }
  claim every pub method except [tick] { @bursts == old @bursts and @mending == old @mending }

// The batch gave its own flow at the pressure that the tick began with, to the milliliter, or else
// all that it had left.
spec fn has_drained(was: Press, now: Press) -> Bool {
  before = was.pulp else return now.pulp is none
  after = now.pulp else return false
  after.fineness == before.fineness
    and after.bound == before.bound
    and (
      1000 * (before.free - after.free)
        - min(before.flow(was.pressure, was.rack), 1000 * before.free)
    ).abs() < 1000
}

// The cloth was strained by any pressure in the red, and burst just if that was too much. So it
// never bursts out of the red.
spec fn is_strained_fairly(was: Press, now: Press) -> Bool {
  excess = was.pressure - was.cloth.safe_pressure
  if excess <= 0 { return now.bursts == was.bursts and now.strain <= was.strain }
  if was.strain + excess >= bursting_strain { return now.bursts == was.bursts + 1 }
  now.bursts == was.bursts and now.strain == was.strain + excess
}

// One tick passed for the cloth and the batch. The mill, the round and the game claim this too.
pub spec fn has_ticked(was: Press, now: Press) -> Bool {
  now.cloth == was.cloth
    and is_strained_fairly(was, now)
    and (now.bursts > was.bursts or has_drained(was, now))
}

pub data Outflow { drained: Juice = 0, sprayed: Juice = 0 }

pub fn Press.new(cloth: Cloth = :plain, rack: Rack = :plain) -> Press { Press { cloth, rack } }

pub fn Press.juice(self) -> Juice {
  if @pulp is some(batch) { batch.juice() } else { 0 }
}

// In milliliters a second.
pub fn Press.flow(self) -> Int {
  batch = @pulp else return 0
  batch.flow(@pressure, @rack) * ticks.per_second / 1000
}

pub fn Press.is_in_the_red(self) -> Bool { @pressure > @cloth.safe_pressure }

// In the red, or close to it.
pub fn Press.is_tight(self) -> Bool { @pressure > @cloth.safe_pressure * 4 / 5 }

pub fn Press.has_spent_pulp(self) -> Bool { @pulp is some(batch) and batch.is_spent() }

fn Press.can_squeeze(self) -> Bool { @pulp is not none and @mending == 0 }

// Replaces the pulp, and returns the juice that was left in the old batch.
pub fn Press.load(edit self, batch: Pulp) -> Juice {
  left = @juice()
  self = Press { cloth: @cloth, rack: @rack, pulp: batch, mending: @mending, bursts: @bursts }
  left
}

// What the screw draws in a tick. With nothing to squeeze, it runs light.
pub fn Press.demand(self, rpm: Size) -> Energy {
  if @can_squeeze() { rpm * rise_per_rpm * (@pressure + screw_drag) / leverage } else { 2 * rpm }
}

// Returns how much of the energy went into the batch.
pub fn Press.squeeze(edit self, energy: Energy) -> Energy {
  claim result <= energy
  claim old @pressure <= @pressure <= old @pressure + 2 * result

  if not @can_squeeze() { return 0 }
  @pressure += energy * leverage / (@pressure + screw_drag)
  energy
}

pub fn Press.tick(edit self) -> Outflow {
  claim has_ticked(old self, self)

  // The result is just what left the batch, and none of it sprays unless the cloth bursts.
  claim @juice() + result.drained + result.sprayed == (old self).juice()
  claim if @bursts == old @bursts { result.sprayed == 0 }

  // Juice runs only under pressure, and only the screw can raise that.
  claim if old @pressure == 0 { result.drained == 0 }
  claim @pressure <= old @pressure

  // Even a burst leaves the batch as fine as it was.
  claim @pulp?.fineness == (old @pulp)?.fineness

  // Parts of a milliliter are carried over, so a slow drip isn't rounded away.
  claim if old @pulp is some(batch) and @bursts == old @bursts and result.drained < batch.free {
    1000 * result.drained + @seepage == old @seepage + batch.flow(old @pressure, @rack)
  }

  if @mending > 0 { @mending -= 1 }
  if @is_in_the_red() {
    strain = @strain + @pressure - @cloth.safe_pressure
    if strain >= bursting_strain { return Outflow { sprayed: @burst() } }
    @strain = strain
  } else {
    @strain = max(@strain - strain_recovery, 0)
  }

  Outflow { drained: @drain() }
}

// Returns the juice that sprays out, which is half of what could still have been pressed.
fn Press.burst(edit self) -> Juice {
  self = Press {
    cloth: @cloth,
    rack: @rack,
    pulp: @pulp,
    mending: mending_ticks,
    bursts: @bursts + 1,
  }

  edit batch = @pulp else return 0
  sprayed = batch.free / 2
  batch.free -= sprayed
  sprayed
}

fn Press.drain(edit self) -> Juice {
  edit batch = @pulp else return 0
  microliters = @seepage + batch.flow(@pressure, @rack)
  drained = min(microliters / 1000, batch.free)
  @seepage = microliters % 1000
  batch.free -= drained
  @pressure = max(@pressure - drained * relief_per_milliliter - @pressure.ceil_div(settling), 0)
  drained
}
