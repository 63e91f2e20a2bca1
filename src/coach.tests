import ./bike
import ./mill { Action }
import ./player { Player }
import ./report { Report }
import ./round { Round, Stage }

table response(given: Advice, belt: mill.Machine) -> Action? {
  :load_first or :load_next | _                        => :load_press
  :relieve_press or :start_grinder or :start_press | _ => :throw_belt
  :let_drip                 | :press                   => :throw_belt
  _                         | _                        => none
}

test "a beginner who does as they're told, once a second, wins a ribbon and bursts no cloth" {
  var current = Round.new(each(Stage.all), 1)
  while not current.is_over() {
    pedals = current.mill.bike
    if pedals.phase >= bike.beat { current.act(:pedal(pedals.next_foot())) }
    if current.elapsed % 25 == 0 {
      if response(advice(current.mill), current.mill.belt) is some(action) { current.act(action) }
      if pedals.suggested_shift(current.mill.wheel.rpm()) is some(shift) {
        current.act(if shift is :up { :shift_up } else { :shift_down })
      }
    }

    current.tick()
  }

  expect Report.new(current).ribbon() is not none and current.mill.press.bursts == 0
}

test "a rash player is warned for most of a second before each burst" {
  rash = Player { fineness: each(30, 100), watches_pressure: false }
  var machines = Mill.new(8), warned_for = 0
  for _ in 0..round.length {
    for action in rash.actions(machines) { machines.act(action) }
    warned_for = if advice(machines) is :relieve_press { warned_for + 1 } else { 0 }
    bursts = machines.press.bursts
    machines.tick()
    if machines.press.bursts > bursts { expect warned_for >= 20 }
  }

  expect machines.press.bursts > 0
}
