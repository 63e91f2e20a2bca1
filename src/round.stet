// One round of the fair: the mill and its customers, against the clock.
import random
import ./line { Line, is_front_sent_back, is_served_in_turn }
import ./mill {
  Action, Mill, cup, is_only_poured, is_paid_for, is_pedaled_by, is_pressed_once, is_unpedaled,
  is_unpressed, is_unworked,
}
import ./takings { Takings }
import ./ticks
import ./upgrades { Upgrades }

pub const length = 120 * ticks.per_second

// A cup can be poured once in this many ticks.
const pouring_interval = 10

// `gap` is the seconds between customers, and `patience` the seconds that each will wait.
pub table Stage | title: Str       | crates: Size | gap: Int | patience: Int {
  morning       | "Morning stroll" | 3            | 6        | 45
  noon          | "Noon rush"      | 8            | 4        | 25
  evening       | "Last apples"    | 2            | 7        | 60
}

pub fn Stage.crates_with(self, owned: Upgrades) -> Size {
  claim result == if self is :evening and owned.has_crate { 3 } else { @crates }

  if self is :evening and owned.has_crate { @crates + 1 } else { @crates }
}

pub type Round {
  pub readonly stage: Stage,
  pub readonly upgrades: Upgrades = Upgrades {},
  pub readonly mill: Mill,
  pub readonly line: Line,
  pub readonly elapsed: Size = 0,
  pub readonly is_closed_early: Bool = false,
}
  // Every cup that a customer gets is a full one, and none is poured for nobody.
  claim @mill.served == @line.cups_served * cup
  // No round ends with a full cup in the jug while someone in line wants one.
  claim if not @is_open() { @mill.jug < cup or @line.waiting.is_empty() }
  claim if @is_closed_early { @elapsed < length }
  claim @mill.crates_delivered == @stage.crates_with(@upgrades)
  // The mill has just what was bought for it, all through the round.
  claim @mill.is_fitted_with(@upgrades)
  claim every method { @stage == old @stage and @upgrades == old @upgrades }
  claim every method except [tick] { @elapsed == old @elapsed }
  claim every method except [close_early] { @is_closed_early == old @is_closed_early }
  claim every method except [tick, send_front_back, close_early] { identical(@line, old @line) }
  claim every method except [act] { is_unpedaled(old @mill, @mill) }
  claim every method except [tick] {
    is_unworked(old @mill, @mill) and is_unpressed(old @mill, @mill)
  }
  // Once less than a cup is in reach it stays so, and playing on gains no cup and no coin.
  claim every method {
    if (old @mill).juice_in_reach() < cup {
      @mill.juice_in_reach() < cup
        and @line.cups_served == old @line.cups_served
        and @takings().total() <= (old self).takings().total()
    }
  }

pub spec fn Round.is_open(self) -> Bool { @elapsed < length and not @is_closed_early }

// Nothing has happened yet.
pub spec fn Round.is_fresh(self) -> Bool {
  @elapsed == 0
    and not @is_closed_early
    and @line.arrivals == 0
    and @mill == Mill.new(@stage.crates_with(@upgrades), @upgrades)
}

pub fn Round.new(stage: Stage, seed: u64, owned: Upgrades = Upgrades {}) -> Round {
  claim result.stage == stage and result.upgrades == owned and result.is_fresh()

  Round {
    stage,
    upgrades: owned,
    mill: Mill.new(stage.crates_with(owned), owned),
    line: Line.new(random.new(seed)),
  }
}

pub fn Round.is_over(self) -> Bool { @is_closed_early or @elapsed >= length }

pub fn Round.seconds_left(self) -> Int { ticks.to_seconds(length - @elapsed) }

pub fn Round.takings(self) -> Takings {
  Takings.new(@line.cups_served, @line.satisfied, @mill.press.bursts)
}

pub fn Round.act(edit self, action: Action) {
  claim if (old self).is_open() {
    is_pedaled_by(old @mill, @mill, action)
  } else {
    @mill == old @mill
  }

  if not @is_over() { @mill.act(action) }
}

pub fn Round.send_front_back(edit self) {
  claim @mill == old @mill
  claim if @is_open() { is_front_sent_back(old @line, @line) } else { identical(@line, old @line) }

  if not @is_over() { @line.send_front_back() }
}

pub fn Round.tick(edit self) {
  claim is_paid_for(old @mill, @mill)
  claim if (old self).is_open() { is_pressed_once(old @mill, @mill) } else { @mill == old @mill }
  claim @elapsed == old @elapsed + (if (old self).is_open() { 1 } else { 0 })

  // An order is only counted as a cup is handed over, and until closing that's one at a time.
  claim 0 <= @line.satisfied - old @line.satisfied <= @line.cups_served - old @line.cups_served
  claim if old @elapsed != length - 1 { @line.cups_served <= old @line.cups_served + 1 }

  // Nobody is kept waiting past a pouring while the jug holds a cup.
  claim if (old self).is_open() and old @elapsed % pouring_interval == 0 {
    @line.cups_served > old @line.cups_served or @line.waiting.is_empty() or @mill.jug < cup
  }

  if @is_over() { return }

  @mill.tick()
  @line.tick()
  if @elapsed % (@stage.gap * ticks.per_second) == 0 {
    @line.add_customer(@stage.patience * ticks.per_second)
  }

  if @elapsed % pouring_interval == 0 { _ = serve_cup(edit @mill, edit @line) }

  @elapsed += 1
  if @elapsed == length { serve_last_cups(edit @mill, edit @line) }
}

pub fn Round.close_early(edit self) {
  claim if (old self).is_open() {
    @is_closed_early and is_closed_as_it_stood(old self, self)
  } else {
    identical(self, old self)
  }

  if @is_over() { return }
  serve_last_cups(edit @mill, edit @line)
  @is_closed_early = true
}

// No time passed. The line got what cups it could from the jug, and nothing else happened.
pub spec fn is_closed_as_it_stood(was: Round, now: Round) -> Bool {
  now.elapsed == was.elapsed
    and now.line.cups_served - was.line.cups_served
      == min(was.mill.jug / cup, was.line.cups_wanted())
    and is_served_in_turn(was.line, now.line)
    and is_only_poured(was.mill, now.mill)
}

// Returns false if nobody is waiting, or the jug doesn't hold a full cup.
fn serve_cup(edit machines: Mill, edit customers: Line) -> Bool {
  if customers.waiting.is_empty() or not machines.pour_cup() { return false }
  customers.serve()
  true
}

fn serve_last_cups(edit machines: Mill, edit customers: Line) {
  // It serves as many cups as the jug holds or the line wants, and nothing else happens.
  claim customers.cups_served - old customers.cups_served
    == min(old machines.jug / cup, (old customers).cups_wanted())
  claim is_served_in_turn(old customers, customers) and is_only_poured(old machines, machines)

  while serve_cup(edit machines, edit customers) {
    invariant is_served_in_turn(old customers, customers) and is_only_poured(old machines, machines)
    invariant machines.served - old machines.served
      == (customers.cups_served - old customers.cups_served) * cup
  }
}
