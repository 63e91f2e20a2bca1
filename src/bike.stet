// The pedals and the gears. The wheel's speed and the gear set the beat, and a stroke is judged by
// how near to the beat it falls.
import ./ticks
import ./wheel { Energy, Stroke }

pub type Foot = left | right
pub type Shift = up | down

// `ratio` is how many times the wheel turns for each turn of the pedals.
pub table Gear | ratio: Int {
  low          | 2
  middle       | 3
  high         | 4
}

// `percent` is the share of a stroke that its timing lets through.
pub table Timing | percent: Size {
  on_beat        | 100
  early          | 40
  late           | 70
  wrong_foot     | 0
}

// How far the pedals have come round since the last stroke. The next one is due at `beat`.
pub type Phase = Int where 0 <= it <= max_phase

pub const beat = 1000
pub const leeway = 300
pub const max_phase = 2 * beat

const full_effort = 70_000

// Cadences, in turns of the pedals a minute. Between these two, the legs fall behind the pedals.
pub const best_cadence = 80
const spun_out_cadence = 110

// Below this speed of the wheel the beat slows no further, or a stopped wheel would have none.
const starting_rpm = 100

pub type Bike {
  pub readonly gear: Gear = :low,
  pub readonly last_foot: Foot? = none,
  pub readonly last_timing: Timing? = none,
  pub readonly phase: Phase = max_phase,
  // The lowest gear that the pedals have turned in for this stroke, which the legs had to follow.
  pub readonly stroke_gear: Gear = :low,
}
  // Changing gear can't pass for a stroke, or move the pedals.
  claim every method except [pedal] { @last_foot == old @last_foot }
  claim every method except [pedal, tick] { @phase == old @phase }
  claim every method except [tick] { @stroke_gear == old @stroke_gear }

pub fn Bike.new() -> Bike { Bike {} }

pub fn Bike.shift_up(edit self) {
  @gear = if @gear is :low { :middle } else { :high }
}

pub fn Bike.shift_down(edit self) {
  @gear = if @gear is :high { :middle } else { :low }
}

fn Gear.cadence(self, rpm: Size) -> Size { max(rpm, starting_rpm) / @ratio }

pub fn Bike.cadence(self, rpm: Size) -> Size { @gear.cadence(rpm) }

pub fn Bike.is_spinning_out(self, rpm: Size) -> Bool { @cadence(rpm) > best_cadence + 10 }

// The change of gear that would put clearly more power into the wheel, if there is one.
pub fn Bike.suggested_shift(self, rpm: Size) -> Shift? {
  if @gear is not :high and @is_spinning_out(rpm) { return :up }
  if @gear is not :low and @cadence(rpm) < best_cadence - 30 { return :down }
  none
}

pub fn Bike.next_foot(self) -> Foot {
  if @last_foot == :left { :right } else { :left }
}

fn Bike.is_overdue(self) -> Bool { @phase > beat + leeway }

pub fn Bike.is_resting(self) -> Bool { @phase == max_phase }

pub fn Bike.tick(edit self, rpm: Size) {
  // A stroke is judged in a gear that it turned in, and in none higher than any that it turned in.
  claim @stroke_gear == @gear or (0 < old @phase < max_phase and @stroke_gear == old @stroke_gear)
  claim @stroke_gear.ratio <= @gear.ratio
  claim if 0 < old @phase < max_phase { @stroke_gear.ratio <= old @stroke_gear.ratio }

  is_new_stroke = @phase == 0 or @is_resting()
  if is_new_stroke or @gear.ratio < @stroke_gear.ratio { @stroke_gear = @gear }

  beats_per_minute = 2 * @cadence(rpm)
  @phase = min(@phase + beat * beats_per_minute / (60 * ticks.per_second), max_phase)
}

pub fn Bike.timing(self, foot: Foot) -> Timing {
  if @last_foot is none { return :on_beat }
  if @last_foot == some(foot) { return :wrong_foot }
  if @phase < beat - leeway { :early } else if @is_overdue() { :late } else { :on_beat }
}

// The part of an effort that's left when the legs have kept up with the pedals.
fn grip(effort: Energy, cadence: Size) -> Energy {
  claim result <= effort

  span = spun_out_cadence - best_cadence
  effort * (spun_out_cadence - cadence).clamp(0, span) / span
}

// What a push with this foot would come to now.
pub fn Bike.stroke(self, foot: Foot, rpm: Size) -> Stroke {
  claim if @last_foot == some(foot) { result.delivered == 0 }
  claim if @stroke_gear.cadence(rpm) >= spun_out_cadence { result.delivered == 0 }

  // No pace gives more than a full stroke for each beat, and a hurried one gives 40% at most.
  claim result.effort() <= full_effort and result.delivered * beat <= full_effort * @phase
  claim if @last_foot is not none and @phase < beat - leeway {
    100 * result.delivered * beat <= 40 * full_effort * @phase
  }

  // Keeping the rhythm gives all of that and wastes nothing, while the legs can keep up.
  claim if @last_foot != some(foot)
      and (@phase - beat).abs() <= leeway
      and @stroke_gear.cadence(rpm) <= best_cadence {
    result.delivered * beat == full_effort * min(@phase, beat)
      and result.effort() == result.delivered
  }

  // A stroke that's cut short is a smaller one, so pressing keys faster can't add effort.
  effort = full_effort * min(@phase, beat) / beat
  timed = effort * @timing(foot).percent / 100
  delivered = grip(timed, @stroke_gear.cadence(rpm))
  Stroke { delivered, off_beat: effort - timed, spun_out: timed - delivered }
}

pub fn Bike.pedal(edit self, foot: Foot, rpm: Size) -> Stroke {
  claim @last_foot == some(foot) and @phase == 0
  claim result == (old self).stroke(foot, rpm)
  claim if old @last_foot == some(foot) { result.delivered == 0 }

  stroke = @stroke(foot, rpm)
  @last_timing = @timing(foot)
  @last_foot = foot
  @phase = 0
  stroke
}
