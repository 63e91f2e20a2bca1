import ./mill { Action }
import ./player { Player }
import ./upgrades { Upgrades }

test "an idle round leaves all of the juice in the apples" {
  report = Report.new(Round.new(:evening, 1))
  expect report.juice
    == JuiceAccount { served: 0, stored: 0, spilled: 0, in_pulp: 0, in_apples: 6000 }
  expect report.effort.total() == 0 and report.ribbon() is none
}

test "the extra crate's juice is in the last round's report" {
  player = Player { fineness: 60, owns: Upgrades { has_crate: true } }
  report = Report.new(player.play(:evening))
  expect report.juice.total() == 9000 and report.juice.in_apples == 0
}

test "a crushed batch in the grinder counts as pulp" {
  report = Report.new(Player { fineness: 100 }.play(:morning, ticks: 400))
  expect report.juice.in_pulp == 3000 and report.juice.in_apples == 6000
}

test "a crate that sharp blades have crushed counts as pulp, though plain ones would need longer" {
  sharp = Player { fineness: 100, owns: Upgrades { has_blades: true } }.play(:morning, ticks: 200)
  plain = Player { fineness: 100 }.play(:morning, ticks: 200)
  expect sharp.mill.wheel == plain.mill.wheel
  expect Report.new(sharp).juice.in_pulp == 3000 and Report.new(plain).juice.in_pulp == 0
}

test "a ribbon is won on reaching its number of cups" {
  ribbons = [8, 9, 14, 15, 20, 21].map(cups => ribbon_won(:morning, cups)?.name else "none")
  expect ribbons.join(" ") == "none white white red red blue"
}

test "a cup that fills just before closing is served, and wins the blue ribbon" {
  var played = Player { fineness: 60, dregs: 400 }.play(:morning, ticks: round.length - 1, seed: 5)
  before = Report.new(played)
  expect before.cups == 20 and played.line.waiting[0].cups_wanted == 1

  played.tick()
  report = Report.new(played)
  expect (report.cups, report.juice.served, report.juice.stored) == (21, 5250, 2)
  expect report.satisfied == before.satisfied + 1 and report.ribbon() == :blue
  expect report.takings().total() == before.takings().total() + 5
}

test "a cup that's a milliliter short at closing stays in the jug" {
  player = Player { fineness: 45, dregs: 500, changes_gear: false, eases_at: 105 }
  report = Report.new(player.play(:morning))
  expect (report.cups, report.juice.stored) == (19, 249) and report.ribbon() == :red
}

fn seconds_left_on_closing_after(ticks: Int) -> Int? {
  var played = Player { fineness: 50 }.play(:morning, ticks)
  played.close_early()
  Report.new(played).seconds_left
}

test seconds_left_on_closing_after {
  0    => 120
  24   => 120
  25   => 119
  2999 => 1
  3000 => none
}

test "closing early at any moment only moves full cups from the jug to those who wait" (
  owns: Upgrades,
  is_rash: Bool,
) {
  player = Player { fineness: 20, owns, watches_pressure: not is_rash }
  var played = Round.new(each(Stage.all), 1, owns)
  while not played.is_over() {
    var closed = copy played
    closed.close_early()

    was = Report.new(played)
    var expected = Report { ..was, seconds_left: played.seconds_left() }
    for customer in played.line.waiting {
      cups = min(customer.cups_wanted, expected.juice.stored / 250)
      expected.cups += cups
      expected.juice.served += 250 * cups
      expected.juice.stored -= 250 * cups
      if cups == customer.cups_wanted { expected.satisfied += 1 }
    }

    expect Report.new(closed) == expected

    player.play_tick(edit played)
  }
}

test "each bad habit shows in its own line of the report" {
  good = Player { fineness: 50, dregs: 600 }
  usual = Report.new(good.play(:noon))
  expect usual.effort.wasted.off_beat == 0 and usual.juice.spilled == 0

  rushed = Report.new(good.rushing().play(:noon))
  expect rushed.effort.wasted.off_beat > rushed.effort.total() / 2

  one_gear = Report.new(Player { ..good, changes_gear: false }.play(:noon))
  expect one_gear.effort.wasted.spun_out > 2 * usual.effort.wasted.spun_out

  dawdling = Report.new(Player { ..good, dregs: 50 }.play(:noon))
  expect dawdling.effort.wasted.idling > 2 * usual.effort.wasted.idling

  dry = Report.new(Player { ..good, dregs: 0 }.play(:noon))
  expect usual.effort.wasted.spent_pulp == 0 and dry.effort.wasted.spent_pulp > 0

  rash = Report.new(Player { ..good, watches_pressure: false }.play(:noon))
  expect rash.bursts > 0 and rash.juice.spilled > 1000
}

test "the accounts add up, whatever is done in the middle of a round" (
  owns: Upgrades,
  moves: List<(Action, u8)>,
) {
  var played = Player { fineness: 30, owns }.play(:morning, ticks: 600)
  for (action, wait) in moves {
    played.act(action)
    for _ in 0..wait { played.tick() }
    report = Report.new(played)
    expect report.juice.total() == 9000 and report.juice.served == 250 * report.cups
    expect report.effort.total() == played.mill.wheel.pedaled
  }
}

// The orders of everyone who will come to a round with this seed.
fn orders_for(stage: Stage, seed: u64) -> List<Int> {
  var line = Round.new(stage, seed).line
  for _ in 0..120.ceil_div(stage.gap) { line.add_customer(1) }
  line.waiting.map(customer => customer.cups_wanted)
}

fn is_at_the_stall(stage: Stage, customer: Int, tick: Int) -> Bool {
  0 <= tick - 25 * stage.gap * customer < 25 * stage.patience
}

fn front_of_line(stage: Stage, owed: [Int], tick: Int) -> Int? {
  List
    .filled_by(owed.size, customer => is_at_the_stall(stage, customer, tick) and owed[customer] > 0)
    .find(true)
}

test "the orders filled agree with a plain book of who got each cup" {
  stage = each(Stage.all)
  seed: u64 = each(1, 2, 3)
  steady = Player { fineness: each(30, 100) }
  player = each(steady, steady.rushing())
  var played = Round.new(stage, seed), owed = orders_for(stage, seed), cups = 0
  for tick in 0..round.length {
    player.play_tick(edit played)
    while played.mill.served > 250 * cups {
      cups += 1
      owed[front_of_line(stage, owed, tick) else panic("a cup was poured for nobody")] -= 1
    }
  }

  report = Report.new(played)
  expect report.juice.stored < 250 or front_of_line(stage, owed, round.length - 1) is none
  expect report.cups == cups and report.customers == owed.size
  expect report.satisfied == owed.count(left => left == 0)
}

data Buyer { wants: Int, leaves_at: Int }

test "the line and the takings agree with a plain queue, whatever is bought and whenever Tab comes" (
  owns: Upgrades,
  seed: u64,
  tab_gap: u8,
  is_rash: Bool,
) {
  stage = each(Stage.all)
  player = Player { fineness: 50, owns, watches_pressure: not is_rash }
  var played = Round.new(stage, seed, owns), orders = orders_for(stage, seed)
  var queue = List<Buyer>(), cups = 0, coins = 0
  for tick in 0..round.length {
    if tick % (Int(tab_gap) + 1) == 0 {
      played.send_front_back()
      if queue.size >= 2 { queue = queue[1..] + [queue[0]] }
    }

    player.play_tick(edit played)
    queue.retain(buyer => buyer.leaves_at > tick)
    if tick % (25 * stage.gap) == 0 {
      queue.push(Buyer { wants: orders.remove(0), leaves_at: tick + 25 * stage.patience })
    }

    while played.mill.served > 250 * cups {
      cups += 1
      queue[0].wants -= 1
      coins += if queue[0].wants == 0 { 5 } else { 2 }
      queue.retain(buyer => buyer.wants > 0)
    }

    expect played.line.waiting.map(customer => Buyer {
      wants: customer.cups_wanted,
      leaves_at: tick + customer.patience,
    }) == queue

    expect played.takings().total() == max(coins - 5 * played.mill.press.bursts, 0)
  }

  expect Report.new(played).takings().total() == played.takings().total()
  expect played.mill.jug < 250 or queue.is_empty()
}
