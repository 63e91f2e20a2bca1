// A line of advice, about whatever most needs the player's attention.
import ./grinder { Grinder }
import ./mill { Mill }
import ./press { Press }
import ./pulp { Fineness, Juice }

pub table Advice      | is_urgent: Bool | words: Str {
  relieve_press       | true            | "Mind the cloth! Space throws the belt off the press."
  spare_cloth         | true            | "The cloth is still straining! Keep the belt off the press."
  mind_jug            | true            | "The jug is full! Stop squeezing until more customers come."
  await_cloth         | false           | "Too fast! Half of the juice it could give is on the grass."
  press_last_batch    | false           | "That's the last of the apples. Coax out the final drops."
  cup_in_jug          | false           | "There's still a cup in the jug to serve."
  cup_in_reach        | false           | "The last drops could still fill a cup. Coax them out."
  close_when_spent    | false           | "The pulp is spent. Only a few drops are left. P, then X, closes early."
  close_when_dry      | false           | "There's no more juice to be had from the press. P, then X, closes early."
  dry_but_apples_left | false           | "There's no more juice to be had from the press."
  load_or_grind       | false           | "Enter loads the press. Or keep grinding, for more juice."
  load_first          | false           | "The pulp is ready. Enter loads the press."
  load_next           | false           | "That batch is down to its dregs. Enter loads the next one."
  start_grinder       | false           | "There's little to squeeze. Space throws the belt to the grinder."
  start_press         | false           | "The press is slack. Space throws the belt to it."
  grind_finer         | false           | "Apples are running short. Grind finer, to get more from them."
  stop_grinding       | false           | "That pulp won't get any finer."
  coast               | false           | "The wheel is outrunning your legs. Coast for a moment."
  let_drip            | false           | "The press is tight, and will keep dripping without the belt."
  keep_rhythm         | false           | "Left, right, left, right, as the marker reaches the green."
}

const dregs = 2 * mill.cup

// With this few crates, as in Last apples, the apples are likely to run out before the time does.
const scarce_crates = 2

// Two crates that are barely crushed can give 9 cups, which wins no ribbon in Last apples. Ground
// this fine they can give 15, and still drain fast enough to be pressed in time.
const thrifty_fineness = 50

// While apples are plentiful, time is what's short, so a batch is worth loading once it's crushed.
fn worthwhile_fineness(crates: Size) -> Fineness {
  if crates <= scarce_crates { thrifty_fineness } else { 0 }
}

// All that the advice's words say or promise about the mill is so.
spec fn is_true(given: Advice, machines: Mill) -> Bool {
  is_pressing = machines.belt is :press
  crates = machines.grinder.crates
  fineness = machines.grinder.fineness()
  is_gaining_juice = not is_pressing and fineness is some(reached) and reached < pulp.finest
  free = machines.press.pulp?.free else 0
  pressure = machines.press.pressure
  (slack, tight, safe) = match machines.press.cloth {
    :plain => (150_000, 240_000, 300_000)
    :strong => (200_000, 320_000, 400_000)
  }

  match given {
    :relieve_press => is_pressing and pressure > tight
    :spare_cloth => not is_pressing and pressure > safe
    :mind_jug => is_pressing and machines.jug == 2000
    :await_cloth => machines.press.mending > 0
    :press_last_batch => crates == 0 and 50 <= free < 500
    :cup_in_jug => crates == 0 and free < 50 and machines.jug >= 250
    :cup_in_reach => crates == 0 and free < 50 and machines.jug < 250 <= machines.jug + free
    :close_when_spent => crates == 0 and 0 < free < 50
    :close_when_dry => crates == 0 and free == 0
    :dry_but_apples_left => crates > 0 and free == 0
    :load_or_grind => machines.press.pulp is none and is_gaining_juice
    :load_first => machines.press.pulp is none and fineness is not none
    :load_next => machines.press.pulp is not none and free < 500 and fineness is not none
    :start_grinder => is_pressing and free < 500 and crates > 0
    :start_press => not is_pressing and free >= 500 and pressure < slack
    :grind_finer => is_gaining_juice and crates <= 2 and (fineness else 100) < 50
    :stop_grinding => not is_pressing and fineness == 100
    :coast => machines.bike.gear is :high and machines.wheel.rpm() > 360
    :let_drip => not is_pressing and free > 0 and tight < pressure <= safe
    :keep_rhythm => pressure <= tight and machines.press.mending == 0
  }
}

pub fn advice(machines: Mill) -> Advice {
  claim is_true(result, machines)
  claim if machines.press.pressure > machines.press.cloth.safe_pressure { result.is_urgent }

  // Closing on its advice costs nothing, by the round's claim about the juice in reach.
  claim if result is :close_when_spent | :close_when_dry { machines.juice_in_reach() < mill.cup }

  // It speaks of the last cup or of closing just when there's nothing left worth pressing, and no
  // warning to give.
  claim (result is :cup_in_jug | :cup_in_reach | :close_when_spent | :close_when_dry)
    == (machines.grinder.crates == 0
      and (machines.press.pulp?.free else 0) < 50
      and not result.is_urgent
      and machines.press.mending == 0)

  // Each of these can assume that those before it had nothing to say.
  about_trouble(machines)
    else about_last_dregs(machines)
    else about_loading(machines)
    else about_belt(machines)
    else about_grinding(machines)
    else about_waiting(machines)
}

fn about_trouble(machines: Mill) -> Advice? {
  is_pressing = machines.belt is :press
  if is_pressing and machines.press.is_tight() { return :relieve_press }
  if machines.press.is_in_the_red() { return :spare_cloth }
  if is_pressing and machines.jug == mill.jug_capacity { return :mind_jug }
  if machines.press.mending > 0 { return :await_cloth }
  none
}

fn about_last_dregs(machines: Mill) -> Advice? {
  if machines.grinder.crates > 0 or not is_down_to_dregs(machines.press) { return none }

  free = juice_to_give(machines.press)
  if free > 0 and not machines.press.has_spent_pulp() { return :press_last_batch }
  if machines.jug >= mill.cup { return :cup_in_jug }
  if machines.jug + free >= mill.cup { return :cup_in_reach }
  if free > 0 { :close_when_spent } else { :close_when_dry }
}

fn about_loading(machines: Mill) -> Advice? {
  fineness = try machines.grinder.fineness()
  if needs_grinding(machines.grinder) or not is_down_to_dregs(machines.press) { return none }
  if machines.press.pulp is not none { return :load_next }
  if machines.belt is :press or fineness == pulp.finest { :load_first } else { :load_or_grind }
}

fn about_belt(machines: Mill) -> Advice? {
  is_worth_pressing = not is_down_to_dregs(machines.press)
  is_slack = machines.press.pressure < machines.press.cloth.safe_pressure / 2
  match machines.belt {
    :press if not is_worth_pressing => :start_grinder
    :grinder if is_worth_pressing and is_slack => :start_press
    else => none
  }
}

fn about_grinding(machines: Mill) -> Advice? {
  if machines.belt is not :grinder { return none }
  if needs_grinding(machines.grinder) { return :grind_finer }
  if machines.grinder.fineness() == pulp.finest { return :stop_grinding }
  none
}

fn about_waiting(machines: Mill) -> Advice {
  is_tight = machines.press.is_tight()
  is_dry = juice_to_give(machines.press) == 0
  if is_tight and not is_dry { return :let_drip }

  // It won't drip, but with apples still to crush that's no reason to close.
  if is_tight and is_dry { return :dry_but_apples_left }

  // In a lower gear, the dashboard says to shift up.
  if machines.bike.gear is :high and machines.bike.is_spinning_out(machines.wheel.rpm()) {
    return :coast
  }

  :keep_rhythm
}

fn juice_to_give(machine: Press) -> Juice { machine.pulp?.free else 0 }

// This is true of an empty press too.
fn is_down_to_dregs(machine: Press) -> Bool { juice_to_give(machine) < dregs }

fn needs_grinding(machine: Grinder) -> Bool {
  machine.fineness() is some(reached) and reached < worthwhile_fineness(machine.crates)
}
