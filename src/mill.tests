import ./grinder { Blades }
import ./press { Cloth, press_after_bursts, press_at }
import ./ticks
import ./wheel { Energy, Stroke }

// Mill claims that its wheel has paid for each crushed crate, and half a millijoule for each pascal
// in the press. So a mill that's built by hand needs a wheel whose account shows that work.
fn wheel_that_paid_for(
  crushed: Size,
  blades: Blades = :plain,
  pressure: pulp.Pressure = 0,
  stored: Energy = 0,
) -> Wheel {
  work = crushed * blades.crushing_work + pressure.ceil_div(2)
  var wheel = Wheel.new()
  wheel.push(Stroke { delivered: work + stored })
  wheel.spend(work, work)
  wheel
}

// Its jug holds this much, which came from its first crate. Nothing is moving.
pub fn mill_with_juice(crates: Size, jug: Juice) -> Mill {
  Mill {
    ..Mill.new(crates),
    wheel: wheel_that_paid_for(crushed: 1),
    grinder: Grinder.new(crates - 1),
    jug,
    discarded: crate_juice - jug,
  }
}

// Every crate has been crushed and thrown out, and this much of their juice was served.
pub fn mill_used_up(fresh: Mill, served: Juice, bursts: Size) -> Mill {
  Mill {
    ..fresh,
    wheel: wheel_that_paid_for(fresh.crates_delivered, fresh.grinder.blades),
    grinder: Grinder.new(0, fresh.grinder.blades),
    press: press_after_bursts(fresh.press, bursts),
    served,
    discarded: fresh.crates_delivered * crate_juice - served,
  }
}

// Its last batch is in the press, at this pressure, and has the belt. The wheel is at 200 rpm.
pub fn mill_on_last_batch(
  free: pulp.BatchJuice,
  pressure: pulp.Pressure,
  cloth: Cloth = :plain,
) -> Mill {
  Mill {
    ..Mill.new(1),
    wheel: wheel_that_paid_for(crushed: 1, pressure: pressure, stored: 640_000),
    belt: :press,
    grinder: Grinder.new(0),
    press: press_at(pressure, cloth, batch: Pulp { fineness: 0, free, bound: crate_juice - free }),
  }
}

// It was given two crates, as in Last apples. The batch in its press can give `free`, and whatever
// juice isn't accounted for was thrown out with the pulp.
pub fn mill_with_slack_press(
  free: pulp.BatchJuice,
  jug: Juice = 0,
  cups_served: Size = 0,
  crates_left: Size = 0,
) -> Mill {
  crushed = 2 - crates_left
  press = press_at(0, batch: Pulp { ..Pulp.of_crate(60), free })
  served = cups_served * cup
  Mill {
    ..Mill.new(2),
    wheel: wheel_that_paid_for(crushed),
    grinder: Grinder.new(crates_left),
    press,
    jug,
    served,
    discarded: crushed * crate_juice - served - jug - press.juice(),
  }
}

// Pedals on the beat.
fn Mill.ride(edit self, seconds: Int) {
  for _ in 0..seconds * ticks.per_second {
    if @bike.phase >= bike.beat { @act(:pedal(@bike.next_foot())) }

    @tick()
  }
}

fn Mill.rest(edit self, seconds: Int) {
  for _ in 0..seconds * ticks.per_second { @tick() }
}

test "nothing happens without pedaling" (actions: List<Action>) {
  var mill = Mill.new(2)
  for action in actions {
    if action is not :pedal(_) { mill.act(action) }
    mill.tick()
  }

  expect mill.grinder == Grinder.new(2) and mill.jug == 0 and mill.wheel.stored == 0
}

test "the wheel goes on grinding after the rider stops, until it's empty" {
  var mill = Mill.new(1)
  mill.ride(3)
  work = mill.grinder.work
  stored = mill.wheel.stored
  mill.rest(60)
  expect mill.wheel.stored == 0
  expect work + stored / 2 < mill.grinder.work < work + stored
}

test "shifting up as the wheel speeds up grinds more than staying in any one gear" {
  var shifting = Mill.new(9), fixed = Mill.new(9)
  for _ in 0..each(0..3) { fixed.act(:shift_up) }
  for second in 1..=60 {
    shifting.ride(1)
    fixed.ride(1)
    if shifting.bike.cadence(shifting.wheel.rpm()) > bike.best_cadence { shifting.act(:shift_up) }
    if second % 10 == 0 {
      shifting.act(:load_press)
      fixed.act(:load_press)
    }
  }

  expect shifting.wheel.worked > fixed.wheel.worked * 11 / 10
}

test "whole apples can't be loaded, so a second Enter doesn't throw out the batch" {
  var mill = Mill.new(2)
  mill.ride(12)
  mill.act(:load_press)
  mill.act(:load_press)
  expect mill.grinder.crates == 1 and mill.press.juice() == 3000 and mill.discarded == 0
}

test "one batch drains, at its own fineness, while the next is ground" {
  var mill = Mill.new(2)
  mill.ride(20)
  fineness = mill.grinder.fineness()
  mill.act(:load_press)
  mill.act(:throw_belt)
  mill.ride(5)
  mill.act(:throw_belt)
  jug = mill.jug
  mill.ride(10)
  expect mill.jug > jug + cup and mill.grinder.work > 0
  expect mill.press.pulp?.fineness == fineness
}

test "a full jug overflows, and pours only full cups" {
  var mill = Mill.new(3)
  for _ in 0..3 {
    mill.ride(14)
    mill.act(:load_press)
    mill.act(:throw_belt)
    mill.ride(7)
    mill.act(:throw_belt)
  }

  expect mill.jug == 2000 and mill.spilled > 0 and mill.press.bursts == 0
  for _ in 0..8 { expect mill.pour_cup() }
  mill.tick()
  expect mill.jug > 0 and not mill.pour_cup() and mill.served == 2000
}

test "the beat moves on once in a tick, at the wheel's speed" {
  var mill = Mill.new(1)
  mill.ride(each(1, 5, 20))
  mill.act(:pedal(mill.bike.next_foot()))
  var pedals = copy mill.bike
  pedals.tick(mill.wheel.rpm())
  mill.tick()
  expect mill.bike == pedals
}

// Shifts up whenever the pedals spin too fast, and loads each batch before it's ground out.
fn work_in_a_minute(owned: Upgrades, is_due: fn(Mill, Int) -> Bool) -> Int {
  var mill = Mill.new(18, owned)
  ticks_to_grind = if owned.has_blades { 100 } else { 200 }
  for tick in 1..=60 * ticks.per_second {
    if is_due(mill, tick) { mill.act(:pedal(mill.bike.next_foot())) }
    if mill.bike.cadence(mill.wheel.rpm()) > bike.best_cadence { mill.act(:shift_up) }
    if tick % ticks_to_grind == 0 { mill.act(:load_press) }
    mill.tick()
  }

  mill.wheel.worked
}

test "mashing at any steady rate from 5 keys a second does under half the work of the rhythm" {
  interval = each(1..=5)
  owned = Upgrades { has_blades: each(false, true) }
  mashing = work_in_a_minute(owned, (_, tick) => tick % interval == 0)
  expect 0 < 2 * mashing < work_in_a_minute(owned, (mill, _) => mill.bike.phase >= bike.beat - 100)
}

// How much has been put to work, put into spent pulp and lost to idling since `start`.
fn Mill.effort_since(self, start: Mill) -> (Int, Int, Int) {
  (
    @wheel.worked - start.wheel.worked,
    @wheel.waste.spent_pulp - start.wheel.waste.spent_pulp,
    @wheel.waste.idling - start.wheel.waste.idling,
  )
}

test "the screw's energy is work from 50 ml and spent pulp below that, and squeezes just as hard" {
  (free, effort) = each((50, (1200, 0, 0)), (49, (0, 1200, 0)), (0, (0, 1200, 0)))
  start = mill_on_last_batch(free, 0)
  var mill = copy start
  mill.tick()
  expect mill.effort_since(start) == effort
  expect mill.press.pressure == 2400 and mill.wheel.stored == 638_362
}

test "a batch that drains below 50 ml is spent by the time that tick drives the screw" {
  start = mill_on_last_batch(50, 600_000)
  var mill = copy start
  mill.tick()
  (worked, spent_pulp, idling) = mill.effort_since(start)
  expect mill.press.pulp?.free == 49 and worked == 0 and spent_pulp > 0 and idling == 0
}

test "the screw idles for the five seconds after a burst, even on a spent batch" {
  start = mill_on_last_batch(40, 1_500_000)
  var mill = copy start
  mill.rest(5)
  (worked, spent_pulp, idling) = mill.effort_since(start)
  expect mill.press.bursts == 1 and mill.press.pulp?.free == 20
  expect worked == 0 and spent_pulp == 0 and idling > 0

  mill.tick()
  expect mill.wheel.waste.spent_pulp > 0 and mill.wheel.waste.idling == idling
}

test "an empty press idles" {
  var mill = Mill.new(1)
  mill.act(:throw_belt)
  mill.ride(5)
  expect mill.wheel.worked == 0 and mill.wheel.waste.spent_pulp == 0 and mill.wheel.waste.idling > 0
}
