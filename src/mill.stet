// The whole mill: a bike, its wheel, the two machines that share it, and the jug under the press.
import ./bike { Bike, Foot }
import ./grinder { Grinder }
import ./press { Press }
import ./pulp { Juice, Pulp, crate_juice }
import ./upgrades { Upgrades }
import ./wheel { Wheel }

pub const cup = 250
pub const jug_capacity = 8 * cup

pub type Machine = grinder | press

// All that the player can do to the mill.
pub type Action = pedal(Foot) | shift_up | shift_down | throw_belt | load_press

pub type Mill {
  pub readonly bike: Bike,
  pub readonly wheel: Wheel,
  pub readonly belt: Machine = :grinder,
  pub readonly grinder: Grinder,
  pub readonly press: Press,
  pub readonly crates_delivered: Size,
  pub readonly jug: Juice = 0,
  pub readonly served: Juice = 0,
  pub readonly spilled: Juice = 0,
  // The juice in pulp that has been thrown out.
  pub readonly discarded: Juice = 0,
}
  // All of the apples' juice is accounted for.
  claim @served + @jug + @spilled + @discarded + @press.juice() + @grinder.crates * crate_juice
    == @crates_delivered * crate_juice
  claim @jug <= jug_capacity
  // The wheel has paid for every batch that was crushed, the one in the grinder and the pressure.
  // Only the pressure can have come from energy that went into spent pulp.
  claim 2 * ((@crates_delivered - @grinder.crates) * @grinder.blades.crushing_work + @grinder.work)
      + max(@press.pressure - 2 * @wheel.waste.spent_pulp, 0)
    <= 2 * @wheel.worked
  claim every pub method except [act] { is_unpedaled(old self, self) }
  claim every pub method except [tick] { is_unworked(old self, self) }
  claim every pub method except [tick] { is_unpressed(old self, self) }
  // Nothing that the player does brings more juice within reach.
  claim every pub method {
    @served + @juice_in_reach() <= old @served + (old self).juice_in_reach()
  }

// No way of playing on could serve more than this.
pub spec fn Mill.juice_in_reach(self) -> Int {
  @jug + (@press.pulp?.free else 0) + @grinder.crates * crate_juice
}

pub spec fn Mill.is_fitted_with(self, owned: Upgrades) -> Bool {
  (@grinder.blades is :sharp) == owned.has_blades
    and (@press.cloth is :strong) == owned.has_cloth
    and (@press.rack is :slatted) == owned.has_rack
}

// These compare a mill before and after a change. The round and the game claim them too.

// No energy was added, and the same foot is next.
pub spec fn is_unpedaled(was: Mill, now: Mill) -> Bool {
  now.wheel.pedaled == was.wheel.pedaled
    and now.wheel.stored <= was.wheel.stored
    and now.bike.last_foot == was.bike.last_foot
}

// The wheel got the action's one stroke, just as the pedals judged it, or else nothing.
pub spec fn is_pedaled_by(was: Mill, now: Mill, action: Action) -> Bool {
  :pedal(foot) = action else return is_unpedaled(was, now)
  stroke = was.bike.stroke(foot, was.wheel.rpm())
  now.wheel.pedaled == was.wheel.pedaled + stroke.delivered + stroke.off_beat + stroke.spun_out
    and now.wheel.stored == was.wheel.stored + stroke.delivered
    and now.bike.last_foot == some(foot)
    and now.bike.phase == 0
}

// Neither machine was driven, and the next stroke has come no nearer.
pub spec fn is_unworked(was: Mill, now: Mill) -> Bool {
  now.wheel.worked == was.wheel.worked
    and now.wheel.waste.spent_pulp == was.wheel.waste.spent_pulp
    and now.wheel.waste.idling == was.wheel.waste.idling
    and now.grinder.work <= was.grinder.work
    and now.press.pressure <= was.press.pressure
    and now.bike.phase <= was.bike.phase
}

// What's counted as work or as spent pulp came out of the wheel, and only the machine with the belt
// got it. Each pascal that the press gained cost at least half a millijoule.
pub spec fn is_paid_for(was: Mill, now: Mill) -> Bool {
  worked = now.wheel.worked - was.wheel.worked
  spent_pulp = now.wheel.waste.spent_pulp - was.wheel.waste.spent_pulp
  paid = worked + spent_pulp
  rise = now.press.pressure - was.press.pressure
  worked >= 0
    and spent_pulp >= 0
    and paid <= was.wheel.stored - now.wheel.stored
    and now.grinder.crates == was.grinder.crates
    and match was.belt {
      :grinder => now.grinder.work == was.grinder.work + worked and spent_pulp == 0 and rise <= 0
      :press => now.grinder == was.grinder and rise <= 2 * paid
    }
}

// All that the wheel lost, apart from friction, went on the one line of the report that fits the
// press. A tick drains it before it drives the screw, so `now` has the batch that the screw met.
spec fn is_screw_counted_fairly(was: Mill, now: Mill) -> Bool {
  friction = now.wheel.waste.friction - was.wheel.waste.friction
  drawn = was.wheel.stored - now.wheel.stored - friction
  match now.press.pulp {
    some(batch) if now.press.mending == 0 and batch.free >= 50 =>
      now.wheel.worked == was.wheel.worked + drawn
    some(_) if now.press.mending == 0 =>
      now.wheel.waste.spent_pulp == was.wheel.waste.spent_pulp + drawn
    else => now.wheel.waste.idling == was.wheel.waste.idling + drawn
  }
}

// No juice left the pulp, and the cloth came to no harm.
pub spec fn is_unpressed(was: Mill, now: Mill) -> Bool {
  now.jug + now.served == was.jug + was.served
    and now.spilled == was.spilled
    and now.press.bursts == was.press.bursts
    and now.press.strain <= was.press.strain
}

// The press ran for one tick. What left it went to the jug, unless the cloth burst or the jug
// overflowed.
pub spec fn is_pressed_once(was: Mill, now: Mill) -> Bool {
  outflow = was.press.juice() - now.press.juice()
  caught = if now.press.bursts > was.press.bursts {
    0
  } else {
    min(outflow, jug_capacity - was.jug)
  }

  press.has_ticked(was.press, now.press)
    and now.jug + now.served == was.jug + was.served + caught
    and now.spilled == was.spilled + outflow - caught
}

// Nothing changed but the juice in the jug and the juice served.
pub spec fn is_only_poured(was: Mill, now: Mill) -> Bool {
  now == Mill { ..was, jug: now.jug, served: now.served }
}

pub fn Mill.new(crates: Size, owned: Upgrades = Upgrades {}) -> Mill {
  claim result.crates_delivered == crates and result.wheel.pedaled == 0
  claim result.is_fitted_with(owned)

  Mill {
    bike: Bike.new(),
    wheel: Wheel.new(),
    grinder: Grinder.new(crates, if owned.has_blades { :sharp } else { :plain }),
    press: Press.new(
      if owned.has_cloth { :strong } else { :plain },
      if owned.has_rack { :slatted } else { :plain },
    ),
    crates_delivered: crates,
  }
}

pub fn Mill.act(edit self, action: Action) {
  claim @crates_delivered == old @crates_delivered and @served == old @served
  claim is_pedaled_by(old self, self, action)

  // Only a stroke with the other foot changes what the wheel holds, so no action drains it either.
  claim @wheel.stored == old @wheel.stored
    or (action is :pedal(foot) and old @bike.last_foot != some(foot))

  // The press gets a batch as fine as it was ground, and nothing else disturbs either machine.
  claim if action is :load_press and (old @grinder).fineness() is some(fineness) {
    @press.pulp == Pulp.of_crate(fineness)
      and @grinder == Grinder.new(old @grinder.crates - 1, old @grinder.blades)
  } else {
    @press == old @press and @grinder == old @grinder
  }

  claim (@belt != old @belt) == (action is :throw_belt)

  match action {
    :pedal(foot) => @wheel.push(@bike.pedal(foot, @wheel.rpm()))
    :shift_up => @bike.shift_up()
    :shift_down => @bike.shift_down()
    :throw_belt => @belt = if @belt is :grinder { :press } else { :grinder }
    :load_press => if @grinder.take_batch() is some(batch) { @discarded += @press.load(batch) }
  }
}

pub fn Mill.tick(edit self) {
  claim @crates_delivered == old @crates_delivered and @served == old @served
  claim is_paid_for(old self, self)
  claim if old @belt is :press { is_screw_counted_fairly(old self, self) }
  claim is_pressed_once(old self, self)

  @bike.tick(@wheel.rpm())
  @collect_juice()
  @drive_machine()
  @wheel.coast()
}

fn Mill.collect_juice(edit self) {
  outflow = @press.tick()
  caught = min(outflow.drained, jug_capacity - @jug)
  @jug += caught
  @spilled += outflow.sprayed + outflow.drained - caught
}

fn Mill.drive_machine(edit self) {
  rpm = @wheel.rpm()
  match @belt {
    :grinder => {
      drawn = @wheel.supply(@grinder.demand(rpm))
      @wheel.spend(drawn, @grinder.grind(drawn))
    }
    :press => {
      drawn = @wheel.supply(@press.demand(rpm))
      squeezed = @press.squeeze(drawn)
      if @press.has_spent_pulp() {
        @wheel.spend(drawn, useful: 0, spent_pulp: squeezed)
      } else {
        @wheel.spend(drawn, useful: squeezed)
      }
    }
  }
}

// Returns false if the jug doesn't hold a full cup.
pub fn Mill.pour_cup(edit self) -> Bool {
  claim result == (old @jug >= cup)
  claim @served == old @served + (if result { cup } else { 0 })
  claim is_only_poured(old self, self)

  if @jug < cup { return false }
  @jug -= cup
  @served += cup
  true
}
