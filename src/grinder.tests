test "a batch can't be taken until it's crushed" {
  var grinder = Grinder.new(2)
  _ = grinder.grind(499_999)
  expect grinder.take_batch() is none and grinder.crates == 2

  _ = grinder.grind(1)
  expect grinder.take_batch() == Pulp.of_crate(0)
  expect grinder == Grinder.new(1)
}

test "more work grinds finer, until there's nothing to gain" {
  var grinder = Grinder.new(1)
  expect grinder.grind(1_100_000) == 1_100_000 and grinder.fineness() == 50
  expect grinder.grind(1_000_000) == 600_000 and grinder.fineness() == 100
  expect grinder.grind(1000) == 0
}

test "an empty grinder runs light and makes nothing" {
  var grinder = Grinder.new(0)
  expect grinder.demand(200) < Grinder.new(1).demand(200) / 4
  expect grinder.grind(1_700_000) == 0 and grinder.take_batch() is none
}

fn fineness_with_blades(work: Energy) -> Fineness? {
  var grinder = Grinder.new(1, :sharp)
  _ = grinder.grind(work)
  grinder.fineness()
}

test fineness_with_blades {
  249_999 => none
  250_000 => 0
  549_999 => 49
  550_000 => 50
  849_999 => 99
  850_000 => 100
}

test "sharp blades draw at the usual rate, finish sooner, and stay for the next crate" (rpm: u16) {
  var grinder = Grinder.new(2, :sharp)
  expect grinder.demand(rpm) == Grinder.new(2).demand(rpm)
  expect grinder.grind(1_700_000) == 850_000
  expect grinder.take_batch() == Pulp.of_crate(100) and grinder == Grinder.new(1, :sharp)
}
