import ./pulp { Fineness }

fn press_with(fineness: Fineness) -> Press {
  var press = Press.new()
  _ = press.load(Pulp.of_crate(fineness))
  press
}

pub fn press_at(
  pressure: Pressure,
  cloth: Cloth = :plain,
  rack: Rack = :plain,
  batch: Pulp = Pulp.of_crate(0),
) -> Press {
  Press { cloth, rack, pulp: batch, pressure }
}

pub fn press_after_bursts(fresh: Press, bursts: Size) -> Press { Press { ..fresh, bursts } }

// Turns the screw at a steady speed, and stops early if the cloth bursts.
fn Press.run(edit self, rpm: Size, seconds: Int) -> Outflow {
  var total = Outflow {}
  for _ in 0..seconds * ticks.per_second {
    _ = @squeeze(@demand(rpm))
    outflow = @tick()
    total.drained += outflow.drained
    total.sprayed += outflow.sprayed
    if @mending == mending_ticks { break }
  }

  total
}

test "nothing runs until the pulp is squeezed" {
  var press = press_with(0)
  expect press.run(0, 10) == Outflow {}
}

test "from slack, each millijoule raises the pressure by two pascals" {
  var press = press_at(0, each(Cloth.all))
  energy = each(1, 100_000, 200_001, 750_000)
  expect press.squeeze(energy) == energy and press.pressure == 2 * energy
}

test "juice goes on running after the screw stops, while the pressure falls" {
  var press = press_with(50)
  _ = press.run(250, 4)
  tightest = press.pressure
  expect press.run(0, 5).drained > 250
  expect 0 < press.pressure < tightest / 2
}

test "a speed that coarse pulp can take bursts the cloth on fine pulp" {
  var coarse = press_with(0), fine = press_with(100)
  expect coarse.run(300, 7).sprayed == 0 and coarse.bursts == 0
  expect fine.run(300, 7).sprayed > 900 and fine.bursts == 1
}

test "patience gets far more from fine pulp than from coarse" {
  var coarse = press_with(0), fine = press_with(100)
  expect coarse.run(50, 100).drained <= 1200
  expect fine.run(50, 100).drained > 2200 and fine.bursts == 0
}

test "the cloth recovers from a moment in the red" {
  var press = press_with(100)
  while not press.is_in_the_red() { _ = press.run(200, 1) }
  expect press.strain > 0

  _ = press.run(0, 5)
  expect press.strain == 0 and press.bursts == 0
}

test "a burst sprays half of the free juice, and a new cloth takes five seconds" {
  var press = press_with(100)
  outflow = press.run(400, 10)
  expect outflow.sprayed == (2700 - outflow.drained) / 2

  // Loading a new batch doesn't cut the wait short.
  _ = press.load(Pulp.of_crate(0))
  expect press.run(300, 5) == Outflow {} and press.pressure == 0
  expect press.run(300, 1).drained > 0
}

test "loading a batch lets off the pressure and throws out the old pulp" {
  var press = press_with(50)
  drained = press.run(200, 5).drained
  expect press.load(Pulp.of_crate(20)) == 3000 - drained
  expect press.pressure == 0 and press.pulp == Pulp.of_crate(20)
}

fn strain_after_a_tick(pressure: Pressure, cloth: Cloth) -> (Bool, Int) {
  var press = press_at(pressure, cloth)
  was_red = press.is_in_the_red()
  _ = press.tick()
  (was_red, press.strain)
}

test strain_after_a_tick {
  300_000, :plain  => (false, 0)
  400_000, :plain  => (true, 100_000)
  400_000, :strong => (false, 0)
  400_001, :strong => (true, 1)
  450_000, :strong => (true, 50_000)
}

test "a strong cloth bursts too, and its replacement is strong" {
  var press = Press.new(:strong)
  _ = press.load(Pulp.of_crate(100))
  expect press.run(300, 10).sprayed > 0 and press.bursts == 1 and press.cloth is :strong

  _ = press.load(Pulp.of_crate(0))
  expect press.cloth is :strong
}

test "a slatted rack drains a quarter faster, and gets no more from the batch" {
  (rack, flow) = each((Rack.plain, 200), (Rack.slatted, 250))
  var press = press_at(200_000, rack: rack)
  expect press.flow() == flow and press.pulp?.free == 1200
  expect press.tick().drained == flow / 25
  expect press.run(50, 200).drained == 1200 - flow / 25
}

test "the rack stays through a burst and a new batch" {
  var press = press_at(1_500_000, rack: :slatted)
  _ = press.tick()
  _ = press.load(Pulp.of_crate(0))
  expect press.bursts == 1 and press.rack is :slatted
}
