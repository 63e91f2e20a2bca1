// What a round came to.
import ./grinder { Grinder }
import ./mill { cup }
import ./pulp { Juice, crate_juice }
import ./round { Round, Stage }
import ./takings { Coins, Takings }
import ./wheel { Energy, Waste }

// From worst to best.
pub type Ribbon = white | red | blue

pub table cups_for(stage: Stage, ribbon: Ribbon) -> Int {
  :morning | :white => 9
  :morning | :red   => 15
  :morning | :blue  => 21
  :noon    | :white => 15
  :noon    | :red   => 23
  :noon    | :blue  => 31
  :evening | :white => 10
  :evening | :red   => 14
  :evening | :blue  => 17
}

pub fn ribbon_won(stage: Stage, cups: Int) -> Ribbon? {
  for ribbon in reverse Ribbon.all {
    if cups >= cups_for(stage, ribbon) { return ribbon }
  }

  none
}

// A day whose takings reach this makes the player grand champion.
pub const champion_total = 310

pub data JuiceAccount {
  served: Juice,
  stored: Juice,
  spilled: Juice,
  in_pulp: Juice,
  in_apples: Juice,
}

pub fn JuiceAccount.total(self) -> Juice { @served + @stored + @spilled + @in_pulp + @in_apples }

pub data EffortAccount { worked: Energy, in_wheel: Energy, wasted: Waste }

pub fn EffortAccount.total(self) -> Energy { @worked + @in_wheel + @wasted.total() }

pub data Report {
  stage: Stage,
  // What the clock showed, if the stall was closed early.
  seconds_left: Int? = none,
  cups: Size,
  customers: Size,
  satisfied: Size,
  bursts: Size,
  juice: JuiceAccount,
  effort: EffortAccount,
}

pub fn Report.new(played: Round) -> Report {
  claim result.cups == played.line.cups_served and result.juice.served == result.cups * cup
  claim result.juice.total() == played.stage.crates_with(played.upgrades) * crate_juice
  claim result.effort.total() == played.mill.wheel.pedaled

  // Each line is the round's own figure, since a total can't show that two were swapped.
  claim result.stage == played.stage and result.bursts == played.mill.press.bursts
  claim result.customers == played.line.arrivals and result.satisfied == played.line.satisfied
  claim result.juice.stored == played.mill.jug and result.juice.spilled == played.mill.spilled
  claim result.effort.worked == played.mill.wheel.worked
  claim result.effort.wasted == played.mill.wheel.waste
  claim played.mill.grinder is Grinder { crates, work, blades }
    and result.juice.in_apples
      == crate_juice
        * (if crates > 0 and work >= blades.crushing_work { crates - 1 } else { crates })

  // Only a round that was closed early has time left, and that's the clock's, rounded up.
  claim (result.seconds_left is not none) == played.is_closed_early
  claim if result.seconds_left is some(seconds) {
    0 < seconds and 0 <= 25 * seconds - (25 * 120 - played.elapsed) < 25
  }

  // It pays just the takings that the round showed.
  claim identical(result.takings(), played.takings())

  // It never boasts of an order that's still waiting, or of more orders than cups.
  claim result.satisfied <= min(result.customers - played.line.waiting.size, result.cups)

  // The crate in the grinder counts as pulp once it's crushed.
  in_grinder = if played.mill.grinder.fineness() is none { 0 } else { crate_juice }
  Report {
    stage: played.stage,
    seconds_left: if played.is_closed_early { played.seconds_left() } else { none },
    cups: played.line.cups_served,
    customers: played.line.arrivals,
    satisfied: played.line.satisfied,
    bursts: played.mill.press.bursts,
    juice: JuiceAccount {
      served: played.mill.served,
      stored: played.mill.jug,
      spilled: played.mill.spilled,
      in_pulp: played.mill.discarded + played.mill.press.juice() + in_grinder,
      in_apples: played.mill.grinder.crates * crate_juice - in_grinder,
    },
    effort: EffortAccount {
      worked: played.mill.wheel.worked,
      in_wheel: played.mill.wheel.stored,
      wasted: played.mill.wheel.waste,
    },
  }
}

pub fn Report.ribbon(self) -> Ribbon? { ribbon_won(@stage, @cups) }

pub fn Report.takings(self) -> Takings { Takings.new(@cups, @satisfied, @bursts) }

// What these rounds paid.
pub spec fn coins_earned(reports: [Report]) -> Int {
  reports.sum(done => max(2 * done.cups + 3 * done.satisfied - 5 * done.bursts, 0))
}

pub fn total_takings(reports: [Report]) -> Coins {
  claim result == coins_earned(reports)

  reports.sum(done => done.takings().total())
}
