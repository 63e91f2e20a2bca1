// The flywheel, and the account of where the rider's effort has gone.

// In millijoules.
pub type Energy = Int where it >= 0

// The wheel holds this many millijoules, times the square of its speed in rpm.
const inertia = 16

// One push on a pedal, split into what reaches the wheel and what's lost on the way.
pub data Stroke { delivered: Energy, off_beat: Energy = 0, spun_out: Energy = 0 }

pub fn Stroke.effort(self) -> Energy { @delivered + @off_beat + @spun_out }

pub data Waste {
  off_beat: Energy = 0,
  spun_out: Energy = 0,
  friction: Energy = 0,
  idling: Energy = 0,
  spent_pulp: Energy = 0,
}

pub fn Waste.total(self) -> Energy { @off_beat + @spun_out + @friction + @idling + @spent_pulp }

pub type Wheel {
  pub readonly pedaled: Energy = 0,
  pub readonly stored: Energy = 0,
  pub readonly worked: Energy = 0,
  pub readonly waste: Waste = Waste {},
  // How far it has turned: the sum of its rpm at each tick.
  pub readonly travel: Size = 0,
}
  // Energy is never made or lost.
  claim @pedaled
    == @stored
      + @worked
      + @waste.off_beat
      + @waste.spun_out
      + @waste.friction
      + @waste.idling
      + @waste.spent_pulp

pub fn Wheel.new() -> Wheel {
  claim result.pedaled == 0

  Wheel {}
}

pub fn Wheel.rpm(self) -> Size { (@stored / inertia).isqrt() }

pub fn Wheel.push(edit self, stroke: Stroke) {
  claim @pedaled == old @pedaled + stroke.effort()
  claim @stored == old @stored + stroke.delivered

  @pedaled += stroke.effort()
  @stored += stroke.delivered
  @waste.off_beat += stroke.off_beat
  @waste.spun_out += stroke.spun_out
}

// How much of a demand the wheel can meet.
pub fn Wheel.supply(self, demand: Energy) -> Energy { min(demand, @stored) }

// Pays for what a machine drew. Whatever wasn't put to use, or into spent pulp, went on idling.
pub fn Wheel.spend(edit self, drawn: Energy, useful: Energy, spent_pulp: Energy = 0) {
  proved require useful + spent_pulp <= drawn <= @stored

  claim @stored == old @stored - drawn and @worked == old @worked + useful

  @stored -= drawn
  @worked += useful
  @waste.spent_pulp += spent_pulp
  @waste.idling += drawn - useful - spent_pulp
}

// Turns for one tick. The constant part of friction brings the wheel to a full stop.
pub fn Wheel.coast(edit self) {
  claim @stored == 0 or @stored < old @stored

  @travel += @rpm()
  lost = @supply(40 + 2 * @rpm())
  @stored -= lost
  @waste.friction += lost
}
