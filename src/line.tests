fn line_of(patiences: [Int], seed: Int = 1) -> Line {
  var line = Line.new(random.new(seed))
  for patience in patiences { line.add_customer(patience) }
  line
}

// Its customers have these orders and this much patience, from the front.
pub fn line_with(customers: [(Order, Int)]) -> Line {
  var line = Line { orders: customers.map(customer => customer.0), rng: random.new(1) }
  for (_, patience) in customers { line.add_customer(patience) }
  line
}

// Its customers have these orders, from the front, and time to spare.
pub fn line_wanting(orders: [Order]) -> Line { line_with(orders.map(order => (order, 1000))) }

test "every three customers want six cups" (seed: Int) {
  for group in line_of([9; 6], seed).waiting.chunks(3) {
    expect group.sum(customer => customer.cups_wanted) == 6
  }
}

test "the first customer gets their whole order before the next gets any" (seed: Int) {
  var line = line_of([9, 9], seed)
  first = line.waiting[0]
  second = line.waiting[1]
  for _ in 0..first.cups_wanted { line.serve() }
  expect line.waiting == [second]
  expect line.satisfied == 1 and line.cups_served == first.cups_wanted
}

test "customers leave when their patience runs out" {
  var line = line_of([2, 2, 3])
  line.tick()
  expect line.waiting.size == 3

  line.tick()
  expect line.waiting.map(customer => customer.number) == [2] and line.satisfied == 0
}

test "the seed decides the order of the orders" {
  firsts = List.filled_by(20, seed => line_of([9], seed).waiting[0].cups_wanted)
  expect Set.of(firsts).size == 3
}

test "a customer who's sent back keeps their patience and what's left of their order" {
  var line = line_with([(3, 51), (1, 150)])
  line.serve()
  line.send_front_back()
  expect line.waiting == [
    Customer { number: 1, cups_wanted: 1, patience: 150 },
    Customer { number: 0, cups_wanted: 2, patience: 51 },
  ]
}

test "with fewer than two in line, nobody is sent back" {
  start = line_of([9, 9][..each(0, 1)])
  var line = copy start
  line.send_front_back()
  expect line.waiting == start.waiting
}
