// The whole mill: a bike, its wheel, the two machines that share it, and the jug under the press.
import ./bike { Bike, Foot }
import ./grinder { Grinder }
import ./press { Press }
import ./pulp { Juice, crate_juice }
import ./wheel { Wheel }

pub const cup = 250
pub const jug_capacity = 8 * cup

pub type Machine = grinder | press

// All that the player can do to the mill.
pub type Action = pedal(Foot) | shift_up | shift_down | throw_belt | load_press

pub type Mill {
  pub readonly bike: Bike,
  pub readonly wheel: Wheel,
  pub readonly belt: Machine = :grinder,
  pub readonly grinder: Grinder,
  pub readonly press: Press,
  pub readonly crates_delivered: Size,
  pub readonly jug: Juice = 0,
  pub readonly served: Juice = 0,
  pub readonly spilled: Juice = 0,
  // The juice in pulp that has been thrown out.
  pub readonly discarded: Juice = 0,
}
  // All of the apples' juice is accounted for.
  claim @served + @jug + @spilled + @discarded + @press.juice() + @grinder.crates * crate_juice
    == @crates_delivered * crate_juice
  claim @jug <= jug_capacity

pub fn Mill.new(crates: Size) -> Mill {
  claim result.crates_delivered == crates and result.wheel.pedaled == 0

  Mill {
    bike: Bike.new(),
    wheel: Wheel.new(),
    grinder: Grinder.new(crates),
    press: Press.new(),
    crates_delivered: crates,
  }
}

pub fn Mill.act(edit self, action: Action) {
  claim @crates_delivered == old @crates_delivered and @served == old @served

  // Only a stroke with the other foot adds to the wheel, and no action does a machine's work.
  claim @wheel.stored == old @wheel.stored
    or (action is :pedal(foot) and old @bike.last_foot != some(foot))
  claim @wheel.stored - old @wheel.stored <= @wheel.pedaled - old @wheel.pedaled
  claim @grinder.work <= old @grinder.work and @press.pressure <= old @press.pressure
  claim @press.bursts == old @press.bursts

  match action {
    :pedal(foot) => @wheel.push(@bike.pedal(foot, @wheel.rpm()))
    :shift_up => @bike.shift_up()
    :shift_down => @bike.shift_down()
    :throw_belt => @belt = if @belt is :grinder { :press } else { :grinder }
    :load_press => if @grinder.take_batch() is some(batch) { @discarded += @press.load(batch) }
  }
}

pub fn Mill.tick(edit self) {
  claim @crates_delivered == old @crates_delivered and @served == old @served

  // The wheel pays for all grinding, and at least half a millijoule for each pascal.
  claim @wheel.pedaled == old @wheel.pedaled and @wheel.stored <= old @wheel.stored
  claim @grinder.work - old @grinder.work <= old @wheel.stored - @wheel.stored
  claim @press.pressure - old @press.pressure <= 2 * (old @wheel.stored - @wheel.stored)

  // A machine without the belt gets nothing.
  claim if old @belt is :press { @grinder == old @grinder }
  claim if old @belt is :grinder { @press.pressure <= old @press.pressure }

  // Juice is spilled only by a burst or a full jug.
  claim @spilled == old @spilled or @press.bursts > old @press.bursts or @jug == jug_capacity

  // The cloth never bursts unless the gauge was already in the red.
  claim if old @press.pressure <= press.safe_pressure { @press.bursts == old @press.bursts }

  @bike.tick(@wheel.rpm())
  @collect_juice()
  @drive_machine()
  @wheel.coast()
}

fn Mill.collect_juice(edit self) {
  outflow = @press.tick()
  caught = min(outflow.drained, jug_capacity - @jug)
  @jug += caught
  @spilled += outflow.sprayed + outflow.drained - caught
}

fn Mill.drive_machine(edit self) {
  rpm = @wheel.rpm()
  match @belt {
    :grinder => {
      drawn = @wheel.supply(@grinder.demand(rpm))
      @wheel.spend(drawn, @grinder.grind(drawn))
    }
    :press => {
      drawn = @wheel.supply(@press.demand(rpm))
      @wheel.spend(drawn, @press.squeeze(drawn))
    }
  }
}

// Returns false if the jug doesn't hold a full cup.
pub fn Mill.pour_cup(edit self) -> Bool {
  claim result == (old @jug >= cup)
  claim @served == old @served + (if result { cup } else { 0 })

  if @jug < cup { return false }
  @jug -= cup
  @served += cup
  true
}
