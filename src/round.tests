import ./player { Player }

fn cups(stage: Stage, player: Player) -> Int { player.play(stage).line.cups_served }

test "a round lasts two minutes, and then nothing changes" {
  var round = Player { fineness: 50 }.play(:noon, ticks: length - 1)
  expect not round.is_over() and round.seconds_left() == 1

  round.tick()
  expect round.is_over() and ticks.length * round.elapsed == 2m

  at_closing = round.mill
  round.act(:throw_belt)
  round.tick()
  expect round.mill == at_closing and round.seconds_left() == 0
}

test "with no juice, customers come and go" {
  var round = Round.new(:noon, 1)
  for _ in 0..length { round.tick() }
  expect round.line.arrivals == 30 and round.line.waiting.size == 6 and round.line.cups_served == 0
}

test "a coarse grind wins the noon rush, and a fine one wins when apples are scarce" {
  coarse = Player { fineness: 20, dregs: 450 }
  fine = Player { fineness: 80, dregs: 450 }
  expect cups(:noon, coarse) >= cups(:noon, fine) + 5
  expect cups(:evening, fine) >= cups(:evening, coarse) + 5
}

test "ignoring the gauge bursts cloths and costs cups" {
  stage = each(Stage.all)
  careful = Player { fineness: 60 }.play(stage)
  rash = Player { fineness: 60, watches_pressure: false }.play(stage)
  expect careful.mill.press.bursts == 0 and rash.mill.press.bursts > 0
  expect careful.line.cups_served > rash.line.cups_served
}

test "mashing the keys, or never changing gear, costs cups" {
  good = Player { fineness: 20, dregs: 600 }
  expect cups(:noon, good) >= cups(:noon, Player { ..good, stroke_at: 300 }) + 10
  expect cups(:noon, good) > cups(:noon, Player { ..good, changes_gear: false })
}
