import ./bike
import ./mill { Action, mill_on_last_batch, mill_with_slack_press }
import ./player { Player }
import ./press
import ./report { Report }
import ./round { Round, Stage }
import ./upgrades { Upgrades, all_upgrades }
import ./paint

table response(given: Advice, belt: mill.Machine) -> Action? {
  :load_or_grind or :load_first or :load_next | _      => :load_press
  :relieve_press or :start_grinder or :start_press | _ => :throw_belt
  :let_drip | :press                                   => :throw_belt
  _         | _                                        => none
}

test "a beginner who does as they're told, once a second, wins a ribbon and bursts no cloth" {
  var current = Round.new(each(Stage.all), 1, each(all_upgrades()))
  while not current.is_over() {
    pedals = current.mill.bike
    if pedals.phase >= bike.beat { current.act(:pedal(pedals.next_foot())) }
    if current.elapsed % 25 == 0 {
      if response(advice(current.mill), current.mill.belt) is some(action) { current.act(action) }
      if pedals.suggested_shift(current.mill.wheel.rpm()) is some(shift) {
        current.act(if shift is :up { :shift_up } else { :shift_down })
      }
    }

    current.tick()
  }

  expect Report.new(current).ribbon() is not none and current.mill.press.bursts == 0
}

test "a rash player is warned for most of a second before each burst" {
  rash = Player { fineness: each(30, 100), watches_pressure: false }
  var machines = Mill.new(8), warned_for = 0
  for _ in 0..round.length {
    rash.work(edit machines)
    warned_for = if advice(machines) is :relieve_press { warned_for + 1 } else { 0 }
    bursts = machines.press.bursts
    machines.tick()
    if machines.press.bursts > bursts { expect warned_for >= 20 }
  }

  expect machines.press.bursts > 0
}

test "each piece of advice is given" {
  var given = Set<Advice>()
  players = [
    Player { fineness: 10 },
    Player { fineness: 60 },
    Player { fineness: 100, eases_at: 105 },
    Player { fineness: 30, watches_pressure: false },
  ]
  for player in players {
    for crates in [1, 3, 8] {
      var machines = Mill.new(crates)
      for _ in 0..round.length {
        player.work(edit machines)
        machines.tick()
        given.add(advice(machines))
      }
    }
  }

  // Nobody drinks from those mills' jugs, so closing is only suggested in a round with customers.
  early_finisher = Player { fineness: 20, dregs: 450 }
  var played = Round.new(:morning, 1)
  while not played.is_over() {
    early_finisher.play_tick(edit played)
    given.add(advice(played.mill))
  }

  // These players have all crushed the next crate by the time that a batch is dry.
  given.add(advice(mill_with_tight_dry_press()))

  expect Advice.all.filter(kind => not given.has(kind)) == []
}

// Pedals on the beat, and leaves the gear and the belt where they are.
fn ride_until(edit machines: Mill, is_done: fn(Mill) -> Bool) {
  for _ in 0..round.length {
    if is_done(machines) { return }
    if machines.bike.phase >= bike.beat { machines.act(:pedal(machines.bike.next_foot())) }
    machines.tick()
  }

  panic("that didn't happen within a round")
}

test "more grinding is offered only while it would give more juice" {
  var machines = Mill.new(3)
  ride_until(edit machines, now => now.grinder.fineness() == 99)
  expect advice(machines).words.contains("keep grinding")

  if each(false, true) {
    machines.act(:throw_belt)
  } else {
    ride_until(edit machines, now => now.grinder.fineness() == 100)
  }

  expect advice(machines).words.contains("Enter loads")
  expect not advice(machines).words.contains("keep grinding")
}

test "nobody is told to coax drops out of dry pulp" {
  played = Player { fineness: 10 }.play(:evening)
  expect played.mill.press.pulp?.free == 0 and played.mill.grinder.crates == 0
  expect not advice(played.mill).words.contains("final drops")
}

test "a cloth that's about to burst isn't said to keep dripping" {
  var machines = Mill.new(8)
  ride_until(edit machines, now => now.grinder.fineness() == 100)
  machines.act(:load_press)
  machines.act(:throw_belt)
  ride_until(edit machines, now => now.press.strain > press.bursting_strain * 3 / 4)
  machines.act(:throw_belt)
  given = advice(machines)

  ride_until(edit machines, now => now.press.bursts == 1)
  expect not given.words.contains("keep dripping") and given.is_urgent
}

fn advice_at_100_kpa(free: pulp.BatchJuice) -> Text {
  var machines = mill_on_last_batch(free, 100_000)
  if each(false, true) { machines.act(:throw_belt) }
  advice(machines).words
}

test advice_at_100_kpa {
  50 => "That's the last of the apples. Coax out the final drops."
  49 => "The pulp is spent. Only a few drops are left. P, then X, closes early."
  1  => "The pulp is spent. Only a few drops are left. P, then X, closes early."
  0  => "There's no more juice to be had from the press. P, then X, closes early."
}

fn advice_with_no_apples(jug: pulp.Juice, free: pulp.BatchJuice) -> Text {
  advice(mill_with_slack_press(free, jug)).words
}

test advice_with_no_apples {
  240, 49 => "The last drops could still fill a cup. Coax them out."
  201, 49 => "The last drops could still fill a cup. Coax them out."
  200, 49 => "The pulp is spent. Only a few drops are left. P, then X, closes early."
  201, 50 => "That's the last of the apples. Coax out the final drops."
  200, 50 => "That's the last of the apples. Coax out the final drops."
  250, 50 => "That's the last of the apples. Coax out the final drops."
  250, 49 => "There's still a cup in the jug to serve."
  250, 0  => "There's still a cup in the jug to serve."
  249, 1  => "The last drops could still fill a cup. Coax them out."
  249, 0  => "There's no more juice to be had from the press. P, then X, closes early."
}

test "closing when the coach suggests it serves and earns as much as playing on" (
  owns: Upgrades,
  fineness: pulp.Fineness,
  seed: u64,
) {
  player = Player { fineness, dregs: 450, owns }
  var played = Round.new(each(Stage.all), seed, owns), on_advice = List<Report>()
  while not played.is_over() {
    if advice(played.mill).words.contains("closes early") {
      var closed = copy played
      closed.close_early()
      on_advice.push(Report.new(closed))
    }

    player.play_tick(edit played)
  }

  for closed in on_advice {
    expect closed.cups >= played.line.cups_served
    expect closed.takings().total() >= played.takings().total()
  }
}

// The first batch has been squeezed dry, and the belt has just gone to the uncrushed second crate.
fn mill_with_tight_dry_press() -> Mill {
  var machines = Mill.new(2)
  ride_until(edit machines, now => now.grinder.fineness() is not none)
  machines.act(:load_press)
  machines.act(:throw_belt)
  ride_until(edit machines, now => now.press.pulp?.free == 0)
  ride_until(edit machines, now => now.press.is_tight() and not now.press.is_in_the_red())
  machines.act(:throw_belt)
  machines
}

test "a tight, dry press is no reason to close while there are apples" {
  expect advice(mill_with_tight_dry_press()).words
    == "There's no more juice to be had from the press."
}

test "warnings come before the news that the pulp is spent" {
  expect advice(mill_on_last_batch(each(0, 20), 250_000)) is :relieve_press

  var machines = mill_on_last_batch(40, 1_500_000)
  machines.act(:throw_belt)
  expect advice(machines) is :spare_cloth

  machines.tick()
  expect machines.press.pulp?.free == 20 and advice(machines) is :await_cloth
}

fn advice_with_strong_cloth(belt: mill.Machine, pressure: pulp.Pressure) -> Advice {
  var machines = mill_on_last_batch(1000, pressure, :strong)
  if belt is :grinder { machines.act(:throw_belt) }
  advice(machines)
}

test advice_with_strong_cloth {
  :press, 320_000   => :keep_rhythm
  :press, 320_002   => :relieve_press
  :grinder, 199_998 => :start_press
  :grinder, 200_000 => :keep_rhythm
  :grinder, 320_000 => :keep_rhythm
  :grinder, 320_002 => :let_drip
  :grinder, 400_000 => :let_drip
  :grinder, 400_002 => :spare_cloth
}

test "each line of advice fits the screen" {
  expect each(Advice.all).words.char_count() <= paint.columns
}
