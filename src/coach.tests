import ./bike
import ./mill { Action }
import ./player { Player }
import ./report { Report }
import ./round { Round, Stage }

table response(given: Advice, belt: mill.Machine) -> Action? {
  :load_first or :load_next | _                        => :load_press
  :relieve_press or :start_grinder or :start_press | _ => :throw_belt
  :let_drip                 | :press                   => :throw_belt
  _                         | _                        => none
}

test "a beginner who does as they're told, once a second, wins a ribbon and bursts no cloth" {
  var current = Round.new(each(Stage.all), 1)
  while not current.is_over() {
    pedals = current.mill.bike
    if pedals.phase >= bike.beat { current.act(:pedal(pedals.next_foot())) }
    if current.elapsed % 25 == 0 {
      if response(advice(current.mill), current.mill.belt) is some(action) { current.act(action) }
      if pedals.suggested_shift(current.mill.wheel.rpm()) is some(shift) {
        current.act(if shift is :up { :shift_up } else { :shift_down })
      }
    }

    current.tick()
  }

  expect Report.new(current).ribbon() is not none and current.mill.press.bursts == 0
}

test "a rash player is warned for most of a second before each burst" {
  rash = Player { fineness: each(30, 100), watches_pressure: false }
  var machines = Mill.new(8), warned_for = 0
  for _ in 0..round.length {
    for action in rash.actions(machines) { machines.act(action) }
    warned_for = if advice(machines) is :relieve_press { warned_for + 1 } else { 0 }
    bursts = machines.press.bursts
    machines.tick()
    if machines.press.bursts > bursts { expect warned_for >= 20 }
  }

  expect machines.press.bursts > 0
}

// Whether what the advice says about the mill is so.
fn is_true(given: Advice, machines: Mill) -> Bool {
  is_pressing = machines.belt is :press
  fineness = machines.grinder.fineness()
  free = machines.press.pulp?.free else 0
  pressure = machines.press.pressure
  match given {
    :relieve_press => is_pressing and pressure > 240_000
    :mind_jug => is_pressing and machines.jug == 2000
    :await_cloth => machines.press.mending > 0
    :finished => machines.grinder.crates == 0 and free < 500
    :load_first => machines.press.pulp is none and fineness is not none
    :load_next => machines.press.pulp is not none and free < 500 and fineness is not none
    :start_grinder => is_pressing and free < 500 and machines.grinder.crates > 0
    :start_press => not is_pressing and free >= 500 and pressure < 150_000
    :grind_finer => not is_pressing and machines.grinder.crates <= 2 and (fineness else 100) < 50
    :stop_grinding => not is_pressing and fineness == 100
    :coast => machines.bike.gear is :high and machines.wheel.rpm() > 360
    :let_drip => not is_pressing and pressure > 240_000
    :keep_rhythm => pressure <= 240_000 and machines.press.mending == 0
  }
}

test "each piece of advice is given, and only when it's true" {
  var given = Set<Advice>()
  for player in [Player { fineness: 60 }, Player { fineness: 30, watches_pressure: false }] {
    for crates in [1, 3, 8] {
      var machines = Mill.new(crates)
      for _ in 0..round.length {
        for action in player.actions(machines) { machines.act(action) }
        machines.tick()
        expect is_true(advice(machines), machines)
        given.add(advice(machines))
      }
    }
  }

  expect Advice.all.filter(kind => not given.has(kind)) == []
}

// Pedals on the beat, and leaves the gear and the belt where they are.
fn ride_until(edit machines: Mill, is_done: fn(Mill) -> Bool) {
  for _ in 0..round.length {
    if is_done(machines) { return }
    if machines.bike.phase >= bike.beat { machines.act(:pedal(machines.bike.next_foot())) }
    machines.tick()
  }

  panic("that didn't happen within a round")
}

test "more grinding is offered only while it would give more juice" {
  var machines = Mill.new(3)
  ride_until(edit machines, now => now.grinder.fineness() == 99)
  expect advice(machines).words.contains("keep grinding")

  if each(false, true) {
    machines.act(:throw_belt)
  } else {
    ride_until(edit machines, now => now.grinder.fineness() == 100)
  }

  expect advice(machines).words.contains("Enter loads")
  expect not advice(machines).words.contains("keep grinding")
}

test "nobody is told to coax drops out of dry pulp" {
  played = Player { fineness: 10 }.play(:evening)
  expect played.mill.press.pulp?.free == 0 and played.mill.grinder.crates == 0
  expect not advice(played.mill).words.contains("final drops")
}

test "a cloth that's about to burst isn't said to keep dripping" {
  var machines = Mill.new(8)
  ride_until(edit machines, now => now.grinder.fineness() == 100)
  machines.act(:load_press)
  machines.act(:throw_belt)
  ride_until(edit machines, now => now.press.strain > press.bursting_strain * 3 / 4)
  machines.act(:throw_belt)
  given = advice(machines)

  ride_until(edit machines, now => now.press.bursts == 1)
  expect not given.words.contains("keep dripping") and given.is_urgent
}
