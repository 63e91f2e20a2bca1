// A line of advice, about whatever most needs the player's attention.
import ./mill { Mill }
import ./pulp

pub table Advice | is_urgent: Bool | words: Str {
  relieve_press  | true            | "Mind the cloth! Space throws the belt off the press."
  spare_cloth    | true            | "The cloth is still straining! Keep the belt off the press."
  mind_jug       | true            | "The jug is full! Stop squeezing until more customers come."
  await_cloth    | false           | "Too fast! Half of the juice it could give is on the grass."
  finished       | false           | "That's the last of the apples. Coax out the final drops."
  cup_in_jug     | false           | "There's still a cup in the jug to serve."
  cup_in_reach   | false           | "The last drops could still fill a cup. Coax them out."
  pulp_spent     | false           | "The pulp is spent. Only a few drops are left. P, then X, closes early."
  all_dry        | false           | "There's no more juice to be had from the press. P, then X, closes early."
  pressed_dry    | false           | "There's no more juice to be had from the press."
  load_or_grind  | false           | "Enter loads the press. Or keep grinding, for more juice."
  load_first     | false           | "The pulp is ready. Enter loads the press."
  load_next      | false           | "That batch is down to its dregs. Enter loads the next one."
  start_grinder  | false           | "There's little to squeeze. Space throws the belt to the grinder."
  start_press    | false           | "The press is slack. Space throws the belt to it."
  grind_finer    | false           | "Apples are running short. Grind finer, to get more from them."
  stop_grinding  | false           | "That pulp won't get any finer."
  coast          | false           | "The wheel is outrunning your legs. Coast for a moment."
  let_drip       | false           | "The press is tight, and will keep dripping without the belt."
  keep_rhythm    | false           | "Left, right, left, right, as the marker reaches the green."
}

const dregs = 2 * mill.cup

fn worthwhile_fineness(crates: Size) -> pulp.Fineness {
  if crates <= 2 { 50 } else { 0 }
}

// All that the advice's words say or promise about the mill is so.
spec fn is_true(given: Advice, machines: Mill) -> Bool {
  is_pressing = machines.belt is :press
  crates = machines.grinder.crates
  fineness = machines.grinder.fineness()
  is_gaining_juice = not is_pressing and fineness is some(reached) and reached < pulp.finest
  free = machines.press.pulp?.free else 0
  pressure = machines.press.pressure
  (slack, tight, safe) = match machines.press.cloth {
    :plain => (150_000, 240_000, 300_000)
    :strong => (200_000, 320_000, 400_000)
  }

  match given {
    :relieve_press => is_pressing and pressure > tight
    :spare_cloth => not is_pressing and pressure > safe
    :mind_jug => is_pressing and machines.jug == 2000
    :await_cloth => machines.press.mending > 0
    :finished => crates == 0 and 50 <= free < 500
    :cup_in_jug => crates == 0 and free < 50 and machines.jug >= 250
    :cup_in_reach => crates == 0 and free < 50 and machines.jug < 250 <= machines.jug + free
    :pulp_spent => crates == 0 and 0 < free < 50
    :all_dry => crates == 0 and free == 0
    :pressed_dry => crates > 0 and free == 0
    :load_or_grind => machines.press.pulp is none and is_gaining_juice
    :load_first => machines.press.pulp is none and fineness is not none
    :load_next => machines.press.pulp is not none and free < 500 and fineness is not none
    :start_grinder => is_pressing and free < 500 and crates > 0
    :start_press => not is_pressing and free >= 500 and pressure < slack
    :grind_finer => is_gaining_juice and crates <= 2 and (fineness else 100) < 50
    :stop_grinding => not is_pressing and fineness == 100
    :coast => machines.bike.gear is :high and machines.wheel.rpm() > 360
    :let_drip => not is_pressing and free > 0 and tight < pressure <= safe
    :keep_rhythm => pressure <= tight and machines.press.mending == 0
  }
}

pub fn advice(machines: Mill) -> Advice {
  claim is_true(result, machines)
  claim if machines.press.pressure > machines.press.cloth.safe_pressure { result.is_urgent }

  // Closing on its advice costs nothing, by the round's claim about the juice in reach.
  claim if result is :pulp_spent | :all_dry { machines.juice_in_reach() < mill.cup }

  // It speaks of the last cup or of closing just when there's nothing left worth pressing, and no
  // warning to give.
  claim (result is :cup_in_jug | :cup_in_reach | :pulp_spent | :all_dry)
    == (machines.grinder.crates == 0
      and (machines.press.pulp?.free else 0) < 50
      and not result.is_urgent
      and machines.press.mending == 0)

  pressure = machines.press.pressure
  free = machines.press.pulp?.free else 0
  is_down_to_dregs = free < dregs
  fineness = machines.grinder.fineness()
  needs_grinding =
    fineness is some(reached) and reached < worthwhile_fineness(machines.grinder.crates)
  is_ready = fineness is not none and not needs_grinding
  is_pressing = machines.belt is :press

  if is_pressing and machines.press.is_tight() { return :relieve_press }
  if machines.press.is_in_the_red() { return :spare_cloth }
  if is_pressing and machines.jug == mill.jug_capacity { return :mind_jug }
  if machines.press.mending > 0 { return :await_cloth }
  if is_down_to_dregs and machines.grinder.crates == 0 {
    if free > 0 and not machines.press.has_spent_pulp() { return :finished }
    if machines.jug >= mill.cup { return :cup_in_jug }
    if machines.jug + free >= mill.cup { return :cup_in_reach }
    return if free == 0 { :all_dry } else { :pulp_spent }
  }

  if machines.press.pulp is none and is_ready {
    return if is_pressing or fineness == pulp.finest { :load_first } else { :load_or_grind }
  }

  if is_down_to_dregs and is_ready { return :load_next }
  if is_down_to_dregs and is_pressing { return :start_grinder }
  if not is_down_to_dregs
      and not is_pressing
      and pressure < machines.press.cloth.safe_pressure / 2 {
    return :start_press
  }

  if not is_pressing and needs_grinding { return :grind_finer }
  if not is_pressing and fineness == pulp.finest { return :stop_grinding }
  if machines.press.is_tight() {
    return if free == 0 { :pressed_dry } else { :let_drip }
  }

  if machines.bike.gear is :high and machines.bike.is_spinning_out(machines.wheel.rpm()) {
    return :coast
  }

  :keep_rhythm
}
