// The terms that claims about the mill are written in.
part of mill

// No way of playing on could serve more than this.
pub spec fn Mill.juice_in_reach(self) -> Int {
  @jug + (@press.pulp?.free else 0) + @grinder.crates * crate_juice
}

pub spec fn Mill.is_fitted_with(self, owned: Upgrades) -> Bool {
  (@grinder.blades is :sharp) == owned.has_blades
    and (@press.cloth is :strong) == owned.has_cloth
    and (@press.rack is :slatted) == owned.has_rack
}

// The rest compare a mill before and after a change.

// No energy was added, and the same foot is next.
pub spec fn is_unpedaled(was: Mill, now: Mill) -> Bool {
  now.wheel.pedaled == was.wheel.pedaled
    and now.wheel.stored <= was.wheel.stored
    and now.bike.last_foot == was.bike.last_foot
}

// The wheel got the action's one stroke, just as the pedals judged it, or else nothing.
pub spec fn is_pedaled_by(was: Mill, now: Mill, action: Action) -> Bool {
  :pedal(foot) = action else return is_unpedaled(was, now)
  stroke = was.bike.stroke(foot, was.wheel.rpm())
  now.wheel.pedaled == was.wheel.pedaled + stroke.delivered + stroke.off_beat + stroke.spun_out
    and now.wheel.stored == was.wheel.stored + stroke.delivered
    and now.bike.last_foot == some(foot)
    and now.bike.phase == 0
}

// Neither machine was driven, and the next stroke has come no nearer.
pub spec fn is_unworked(was: Mill, now: Mill) -> Bool {
  now.wheel.worked == was.wheel.worked
    and now.wheel.waste.spent_pulp == was.wheel.waste.spent_pulp
    and now.wheel.waste.idling == was.wheel.waste.idling
    and now.grinder.work <= was.grinder.work
    and now.press.pressure <= was.press.pressure
    and now.bike.phase <= was.bike.phase
}

// What's counted as work or as spent pulp came out of the wheel, and only the machine with the belt
// got it. Each pascal that the press gained cost at least half a millijoule.
pub spec fn is_paid_for(was: Mill, now: Mill) -> Bool {
  worked = now.wheel.worked - was.wheel.worked
  spent_pulp = now.wheel.waste.spent_pulp - was.wheel.waste.spent_pulp
  paid = worked + spent_pulp
  rise = now.press.pressure - was.press.pressure
  worked >= 0
    and spent_pulp >= 0
    and paid <= was.wheel.stored - now.wheel.stored
    and now.grinder.crates == was.grinder.crates
    and match was.belt {
      :grinder => now.grinder.work == was.grinder.work + worked and spent_pulp == 0 and rise <= 0
      :press => now.grinder == was.grinder and rise <= 2 * paid
    }
}

// All that the wheel lost, apart from friction, went on the one line of the report that fits the
// press. A tick drains it before it drives the screw, so `now` has the batch that the screw met.
spec fn is_screw_counted_fairly(was: Mill, now: Mill) -> Bool {
  friction = now.wheel.waste.friction - was.wheel.waste.friction
  drawn = was.wheel.stored - now.wheel.stored - friction
  match now.press.pulp {
    some(batch) if now.press.mending == 0 and batch.free >= 50 =>
      now.wheel.worked == was.wheel.worked + drawn
    some(_) if now.press.mending == 0 =>
      now.wheel.waste.spent_pulp == was.wheel.waste.spent_pulp + drawn
    else => now.wheel.waste.idling == was.wheel.waste.idling + drawn
  }
}

// No juice left the pulp, and the cloth came to no harm.
pub spec fn is_unpressed(was: Mill, now: Mill) -> Bool {
  now.jug + now.served == was.jug + was.served
    and now.spilled == was.spilled
    and now.press.bursts == was.press.bursts
    and now.press.strain <= was.press.strain
}

// The press ran for one tick. What left it went to the jug, unless the cloth burst or the jug
// overflowed.
pub spec fn is_pressed_once(was: Mill, now: Mill) -> Bool {
  outflow = was.press.juice() - now.press.juice()
  caught = if now.press.bursts > was.press.bursts {
    0
  } else {
    min(outflow, jug_capacity - was.jug)
  }

  press.has_ticked(was.press, now.press)
    and now.jug + now.served == was.jug + was.served + caught
    and now.spilled == was.spilled + outflow - caught
}

// Nothing changed but the juice in the jug and the juice served.
pub spec fn is_only_poured(was: Mill, now: Mill) -> Bool {
  now == Mill { ..was, jug: now.jug, served: now.served }
}
