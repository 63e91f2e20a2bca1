// In low gear at this speed, a beat lasts ten ticks.
const steady_rpm = 150

fn stroke_after(wait: Int, foot: Foot = :right, rpm: Size = steady_rpm) -> Stroke {
  var bike = Bike.new()
  _ = bike.pedal(:left, rpm)
  for _ in 0..wait { bike.tick(rpm) }
  bike.pedal(foot, rpm)
}

// The energy that reaches the wheel in 600 ticks, with a stroke every `interval` ticks.
fn delivered_at(interval: Int) -> Energy { stroke_after(interval).delivered * 600 / interval }

test "either foot can start, with a full stroke" {
  var bike = Bike.new()
  expect bike.pedal(each(Foot.all), 0) == Stroke { delivered: 70_000 }
}

test "a stroke near the beat loses nothing" {
  expect stroke_after(7) == Stroke { delivered: 49_000 }
  expect stroke_after(each(10..=13)) == Stroke { delivered: 70_000 }
}

test "an early or a late stroke wastes effort" {
  expect stroke_after(6) == Stroke { delivered: 16_800, off_beat: 25_200 }
  expect stroke_after(14) == Stroke { delivered: 49_000, off_beat: 21_000 }
}

test "the same foot twice wastes the whole stroke" {
  expect stroke_after(10, :left) == Stroke { delivered: 0, off_beat: 70_000 }
}

test "no pace delivers more than the beat, and mashing delivers under half" {
  expect delivered_at(each(1..40)) <= delivered_at(10)
  for interval in 1..=6 { expect delivered_at(interval) < delivered_at(10) / 2 }
}

test "the legs fall behind pedals that spin too fast" {
  expect stroke_after(8, rpm: 190) == Stroke { delivered: 35_000, spun_out: 35_000 }
  expect stroke_after(7, rpm: 220) == Stroke { delivered: 0, spun_out: 70_000 }
}

test "a higher gear slows the beat, and the gears stop at each end" {
  var bike = Bike.new()
  for cadence in [80, 60, 60] {
    bike.shift_up()
    expect bike.cadence(240) == cadence
  }

  for cadence in [80, 120, 120] {
    bike.shift_down()
    expect bike.cadence(240) == cadence
  }
}

test "mashing delivers under half of the beat's power, in every gear and at every speed" {
  var start = Bike { gear: each(Gear.all) }
  _ = start.pedal(:left, 0)
  for rpm in 0..=100 * start.gear.ratio {
    var bike = copy start, powers = List<Int>(), hurried = 0
    while not bike.is_overdue() {
      bike.tick(rpm)
      powers.push(bike.stroke(:right, rpm).delivered / (powers.size + 1))
      if bike.phase < 700 { hurried = powers.size }
    }

    best = powers.max() else 0
    expect hurried > 0 and powers[..hurried].all(power => 2 * power < best)
  }
}

test "the beat is two strokes to each turn of the pedals, and never slower than at 100 rpm" {
  (gear, rpm, ticks_in_a_beat) =
    each((Gear.low, 150, 10), (Gear.middle, 225, 10), (Gear.high, 120, 25), (Gear.low, 0, 16))
  var bike = Bike { gear, phase: 0 }
  for _ in 1..ticks_in_a_beat { bike.tick(rpm) }
  expect bike.phase < beat

  bike.tick(rpm)
  expect bike.phase >= beat
}

pub fn bike_at(phase: Phase, last_foot: Foot?) -> Bike { Bike { last_foot, phase } }

fn timing_at(phase: Phase) -> Timing { bike_at(phase, :left).timing(:right) }

test timing_at {
  699  => :early
  700  => :on_beat
  1300 => :on_beat
  1301 => :late
}

fn hint(gear: Gear, rpm: Size) -> Shift? { Bike { gear }.suggested_shift(rpm) }

test hint {
  :low, 0      => none
  :low, 180    => none
  :low, 182    => :up
  :middle, 147 => :down
  :middle, 150 => none
  :middle, 273 => :up
  :high, 196   => :down
  :high, 440   => none
}

test "pedals that spun too fast aren't made good by a flick of the gears" {
  // In low gear the pedals turn 150 times a minute, and in high gear 75.
  rpm = 300
  var bike = Bike.new()
  _ = bike.pedal(:left, rpm)
  for _ in 0..5 { bike.tick(rpm) }
  bike.shift_up()
  bike.shift_up()
  expect bike.pedal(:right, rpm) == Stroke { delivered: 0, spun_out: 70_000 }
}

// The most that any pace delivers for each tick without a change of gear, rounded up.
fn best_steady_power(rpm: Size) -> Int {
  var best = 0
  for gear in Gear.all {
    var bike = Bike { gear }
    _ = bike.pedal(:left, rpm)
    for wait in 1..=60 {
      bike.tick(rpm)
      best = max(best, bike.stroke(:right, rpm).delivered / wait + 1)
    }
  }

  best
}

fn Bike.shift_to(edit self, gear: Gear) {
  while @gear.ratio < gear.ratio { @shift_up() }
  while @gear.ratio > gear.ratio { @shift_down() }
}

// No stroke adds anything above 440 rpm.
type WheelSpeed = Int where 0 <= it <= 500

// A number of ticks that are spent in one gear.
data Spell { gear: Gear, ticks: SpellLength }
type SpellLength = Int where 1 <= it <= 20

test "no way of changing gear gives more power than the best gear does" (
  rpm: WheelSpeed,
  spells: List<Spell>,
) {
  best = best_steady_power(rpm)
  var bike = Bike.new(), waited = 0
  _ = bike.pedal(:left, rpm)
  for spell in spells {
    for _ in 0..spell.ticks {
      bike.shift_to(spell.gear)
      bike.tick(rpm)
      waited += 1
      for gear in Gear.all {
        bike.shift_to(gear)
        expect bike.stroke(:right, rpm).delivered <= best * waited
      }
    }
  }
}

test "shifting up saves the next stroke, or this one if the pedals come to rest" {
  rpm = 240
  var bike = Bike.new()
  _ = bike.pedal(:left, rpm)
  bike.tick(rpm)
  bike.shift_up()
  while bike.phase < beat { bike.tick(rpm) }
  expect bike.stroke(:right, rpm) == Stroke { delivered: 0, spun_out: 70_000 }

  var rested = copy bike
  for _ in 0..ticks.per_second { rested.tick(rpm) }
  expect rested.stroke(:right, rpm) == Stroke { delivered: 49_000, off_beat: 21_000 }

  _ = bike.pedal(:right, rpm)
  while bike.phase < beat { bike.tick(rpm) }
  expect bike.stroke(:left, rpm) == Stroke { delivered: 70_000 }
}
