test "grinding frees from 40% to 90% of the juice" {
  expect Pulp.of_crate(0) == Pulp { fineness: 0, free: 1200, bound: 1800 }
  expect Pulp.of_crate(100) == Pulp { fineness: 100, free: 2700, bound: 300 }
}

test "a finer batch starts more slowly, even though it has more to give" {
  rack = each(Rack.all)
  for fineness in 0..finest {
    expect Pulp.of_crate(fineness + 1).flow(100_000, rack)
      < Pulp.of_crate(fineness).flow(100_000, rack)
  }
}

test "twice the pressure gives twice the flow" {
  expect Pulp.of_crate(0).flow(100_000, :plain) == 4000
  expect Pulp.of_crate(0).flow(200_000, :plain) == 8000
}
