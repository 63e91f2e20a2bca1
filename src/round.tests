import ./line { Line, Order, line_wanting, line_with }
import ./mill { mill_used_up, mill_with_juice }
import ./player { Player }

// A morning round. Its next pouring is 9 ticks away, and its next customer nearly six seconds.
pub fn round_with(line: Line, jug: Size) -> Round {
  Round { stage: :morning, mill: mill_with_juice(3, jug), line, elapsed: 1 }
}

data Sales { cups: Size, orders_filled: Size, bursts: Size }

// The fewest cups that take exactly this much, at 2 coins a cup, 3 an order and 5 off for a burst.
// Some totals, such as 1 and 3, can't be had without a burst.
fn sales_worth(coins: Size) -> Sales {
  var cups = 0
  loop {
    for bursts in 0..=1 {
      for orders_filled in 0..=cups {
        if 2 * cups + 3 * orders_filled - 5 * bursts == coins {
          return Sales { cups, orders_filled, bursts }
        }
      }
    }

    cups += 1
  }
}

// Skips to a later tick of a fresh round, which has taken this much.
pub fn round_that_took(fresh: Round, coins: Size, elapsed: Size = length - 1) -> Round {
  Sales { cups, orders_filled, bursts } = sales_worth(coins)

  // Everyone gets one cup. That fills the orders for one, and those who want two wait at the back.
  var line = line_wanting(List.filled_by(cups, place => if place < orders_filled { 1 } else { 2 }))
  for place in 0..cups {
    line.serve()
    if place >= orders_filled { line.send_front_back() }
  }

  played = Round { ..fresh, mill: mill_used_up(fresh.mill, cups * cup, bursts), line, elapsed }
  expect played.takings().total() == coins
  played
}

test "a round can be built for any takings up to 400 coins" {
  coins = each(0..=400)
  expect round_that_took(Round.new(:noon, 1), coins).takings().total() == coins
}

// Last apples with 0:37 left. Twelve customers have come for two cups each, and have had those that
// the mill has served.
pub fn late_in_last_apples(machines: Mill) -> Round {
  var line = line_wanting(List.filled(12, Order(2)))
  for _ in 0..machines.served / cup { line.serve() }
  Round { stage: :evening, mill: machines, line, elapsed: length - 37 * ticks.per_second }
}

test "a round lasts two minutes, and then nothing changes" {
  var round = Player { fineness: 50 }.play(:noon, ticks: length - 1)
  expect not round.is_over() and round.seconds_left() == 1

  round.tick()
  expect round.is_over() and ticks.length * round.elapsed == 2m

  at_closing = round.mill
  waiting = round.line.waiting
  round.act(:throw_belt)
  round.send_front_back()
  round.tick()
  expect round.mill == at_closing and round.seconds_left() == 0
  expect waiting.size >= 2 and round.line.waiting == waiting
}

test "a round that's closed early is over, with its clock stopped, and then nothing changes" {
  var round = Player { fineness: 50 }.play(:noon, ticks: 1000)
  round.close_early()
  expect round.is_over() and round.seconds_left() == 80

  at_closing = round.mill
  waiting = round.line.waiting
  round.act(:throw_belt)
  round.send_front_back()
  round.tick()
  round.close_early()
  expect round.mill == at_closing and round.elapsed == 1000
  expect waiting.size >= 2 and round.line.waiting == waiting
}

test "a round that has run its full time can't be closed early" {
  var round = Player { fineness: 50 }.play(:noon)
  round.close_early()
  expect not round.is_closed_early
}

test "closing early serves a customer who's about to give up, and lets nobody else come" {
  // On the next tick, one would leave and another arrive.
  var round = Round { ..round_with(line_with([(2, 1), (3, 1)]), 800), elapsed: 150 }
  round.close_early()
  expect round.line.arrivals == 2 and round.line.satisfied == 1 and round.mill.jug == 50
  expect round.line.waiting.map(customer => (customer.cups_wanted, customer.patience)) == [(2, 1)]
}

data Closing { cups: Int, orders_filled: Int, jug: Int, still_wanted: List<Order> }

fn closing(jug: Size, orders: [Order]) -> Closing {
  var round = Round {
    stage: :morning,
    mill: mill_with_juice(3, jug),
    line: line_wanting(orders),
    elapsed: length - 1,
  }

  // The last cups are the same whether time runs out or the stall is closed early.
  if each(false, true) { round.close_early() } else { round.tick() }
  Closing {
    cups: round.line.cups_served,
    orders_filled: round.line.satisfied,
    jug: round.mill.jug,
    still_wanted: round.line.waiting.map(customer => customer.cups_wanted),
  }
}

test closing {
  800, [1, 3]        => Closing { cups: 3, orders_filled: 1, jug: 50, still_wanted: [1] }
  800, []            => Closing { cups: 0, orders_filled: 0, jug: 800, still_wanted: [] }
  800, [2]           => Closing { cups: 2, orders_filled: 1, jug: 300, still_wanted: [] }
  250, [3, 1]        => Closing { cups: 1, orders_filled: 0, jug: 0, still_wanted: [2, 1] }
  2000, [3, 3, 2, 1] => Closing { cups: 8, orders_filled: 3, jug: 0, still_wanted: [1] }
}

test "the last cups go to whoever is at the front after a customer is sent back" {
  var round = Round { ..round_with(line_wanting([3, 1, 2]), 750), elapsed: length - 1 }
  round.send_front_back()
  round.tick()
  expect round.line.waiting.map(customer => customer.cups_wanted) == [3]
  expect round.takings().total() == 12
}

test "until closing, cups are poured one every 0.4 seconds" {
  var round = Round {
    stage: :morning,
    mill: mill_with_juice(3, 2000),
    line: line_wanting([3, 3, 3]),
    elapsed: length - 30,
  }

  var poured_at = List<Int>()
  while not round.is_over() {
    round.tick()
    poured_at.grow_to(round.line.cups_served, length - round.elapsed)
  }

  expect poured_at == [29, 19, 9, 0, 0, 0, 0, 0]
}

test "with no juice, customers come and go" {
  var round = Round.new(:noon, 1)
  for _ in 0..length { round.tick() }
  expect round.line.arrivals == 30 and round.line.waiting.size == 6 and round.line.cups_served == 0
}
