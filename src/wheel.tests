fn wheel_with(energy: Energy) -> Wheel {
  var wheel = Wheel.new()
  wheel.push(Stroke { delivered: energy })
  wheel
}

test "twice the speed takes four times the energy" {
  expect wheel_with(160_000).rpm() == 100
  expect wheel_with(640_000).rpm() == 200
}

test "only the delivered part of a stroke is stored" {
  var wheel = Wheel.new()
  wheel.push(Stroke { delivered: 5, off_beat: 3, spun_out: 2 })
  expect wheel.pedaled == 10 and wheel.stored == 5
  expect wheel.waste == Waste { off_beat: 3, spun_out: 2 }
}

test "a machine gets no more than the wheel holds, and wastes what it can't use" {
  var wheel = wheel_with(100)
  wheel.spend(wheel.supply(500), 70)
  expect wheel.stored == 0 and wheel.worked == 70 and wheel.waste == Waste { idling: 30 }
}

test "a free wheel coasts for a long time, and then stops" {
  var wheel = wheel_with(640_000)
  for _ in 0..250 { wheel.coast() }
  expect wheel.rpm() > 170

  for _ in 0..3000 { wheel.coast() }
  expect wheel.stored == 0 and wheel.waste == Waste { friction: 640_000 }
}
