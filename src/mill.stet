// The whole mill: a bike, its wheel, the two machines that share it, and the jug under the press.
part mill_rules

import ./bike { Bike, Foot }
import ./grinder { Grinder }
import ./press { Press }
import ./pulp { Juice, Pulp, crate_juice }
import ./upgrades { Upgrades }
import ./wheel { Wheel }

pub const cup = 250
pub const jug_capacity = 8 * cup

pub type Machine = grinder | press

// All that the player can do to the mill.
pub type Action = pedal(Foot) | shift_up | shift_down | throw_belt | load_press

pub type Mill {
  pub readonly bike: Bike,
  pub readonly wheel: Wheel,
  pub readonly belt: Machine = :grinder,
  pub readonly grinder: Grinder,
  pub readonly press: Press,
  pub readonly crates_delivered: Size,
  pub readonly jug: Juice = 0,
  pub readonly served: Juice = 0,
  pub readonly spilled: Juice = 0,
  // The juice in pulp that has been thrown out.
  pub readonly discarded: Juice = 0,
}
  // All of the apples' juice is accounted for.
  claim @served + @jug + @spilled + @discarded + @press.juice() + @grinder.crates * crate_juice
    == @crates_delivered * crate_juice
  claim @jug <= jug_capacity
  // The wheel has paid for every batch that was crushed, the one in the grinder and the pressure.
  // Only the pressure can have come from energy that went into spent pulp.
  claim 2 * ((@crates_delivered - @grinder.crates) * @grinder.blades.crushing_work + @grinder.work)
      + max(@press.pressure - 2 * @wheel.waste.spent_pulp, 0)
    <= 2 * @wheel.worked
  claim every pub method except [act] { is_unpedaled(old self, self) }
  claim every pub method except [tick] { is_unworked(old self, self) }
  claim every pub method except [tick] { is_unpressed(old self, self) }
  // Nothing that the player does brings more juice within reach.
  claim every pub method {
    @served + @juice_in_reach() <= old @served + (old self).juice_in_reach()
  }

pub fn Mill.new(crates: Size, owned: Upgrades = Upgrades {}) -> Mill {
  claim result.crates_delivered == crates and result.wheel.pedaled == 0
  claim result.is_fitted_with(owned)

  Mill {
    bike: Bike.new(),
    wheel: Wheel.new(),
    grinder: Grinder.new(crates, if owned.has_blades { :sharp } else { :plain }),
    press: Press.new(
      if owned.has_cloth { :strong } else { :plain },
      if owned.has_rack { :slatted } else { :plain },
    ),
    crates_delivered: crates,
  }
}

pub fn Mill.act(edit self, action: Action) {
  claim @crates_delivered == old @crates_delivered and @served == old @served
  claim is_pedaled_by(old self, self, action)

  // Only a stroke with the other foot changes what the wheel holds, so no action drains it either.
  claim @wheel.stored == old @wheel.stored
    or (action is :pedal(foot) and old @bike.last_foot != some(foot))

  // The press gets a batch as fine as it was ground, and nothing else disturbs either machine.
  claim if action is :load_press and (old @grinder).fineness() is some(fineness) {
    @press.pulp == Pulp.of_crate(fineness)
      and @grinder == Grinder.new(old @grinder.crates - 1, old @grinder.blades)
  } else {
    @press == old @press and @grinder == old @grinder
  }

  claim (@belt != old @belt) == (action is :throw_belt)

  match action {
    :pedal(foot) => @wheel.push(@bike.pedal(foot, @wheel.rpm()))
    :shift_up => @bike.shift_up()
    :shift_down => @bike.shift_down()
    :throw_belt => @belt = if @belt is :grinder { :press } else { :grinder }
    :load_press => if @grinder.take_batch() is some(batch) { @discarded += @press.load(batch) }
  }
}

pub fn Mill.tick(edit self) {
  claim @crates_delivered == old @crates_delivered and @served == old @served
  claim is_paid_for(old self, self)
  claim if old @belt is :press { is_screw_counted_fairly(old self, self) }
  claim is_pressed_once(old self, self)

  @bike.tick(@wheel.rpm())
  @collect_juice()
  @drive_machine()
  @wheel.coast()
}

fn Mill.collect_juice(edit self) {
  outflow = @press.tick()
  caught = min(outflow.drained, jug_capacity - @jug)
  @jug += caught
  @spilled += outflow.sprayed + outflow.drained - caught
}

fn Mill.drive_machine(edit self) {
  rpm = @wheel.rpm()
  match @belt {
    :grinder => {
      drawn = @wheel.supply(@grinder.demand(rpm))
      @wheel.spend(drawn, @grinder.grind(drawn))
    }
    :press => {
      drawn = @wheel.supply(@press.demand(rpm))
      squeezed = @press.squeeze(drawn)
      if @press.has_spent_pulp() {
        @wheel.spend(drawn, useful: 0, spent_pulp: squeezed)
      } else {
        @wheel.spend(drawn, useful: squeezed)
      }
    }
  }
}

// Returns false if the jug doesn't hold a full cup.
pub fn Mill.pour_cup(edit self) -> Bool {
  claim result == (old @jug >= cup)
  claim @served == old @served + (if result { cup } else { 0 })
  claim is_only_poured(old self, self)

  if @jug < cup { return false }
  @jug -= cup
  @served += cup
  true
}
