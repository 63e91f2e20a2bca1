// What mashing the keys can win in a round. player.tests describes its two kinds, rushing and
// drumming.
import random
import ./bike { Gear }
import ./player { Player }
import ./report { Report }
import ./round { Stage }
import ./upgrades { all_upgrades }

test "rushing costs cups" {
  good = Player { fineness: 20, dregs: 600 }
  expect good.cups_in(:noon) >= good.rushing().cups_in(:noon) + 10
}

test "whatever is bought, rushing serves fewer cups at noon" {
  good = Player { fineness: 40, dregs: 900, owns: each(all_upgrades()) }
  rusher = Player { ..good, fineness: each(0, 40), dregs: 500, changes_gear: false }.rushing()
  expect good.cups_in(:noon) > rusher.cups_in(:noon)
}

test "rushing wins no blue ribbon, with any of a spread of grinds and dregs" {
  rusher = Player { fineness: each(0, 20, 40, 60, 80, 100), dregs: each(200, 500, 800) }.rushing()
  expect Report.new(rusher.play(each(Stage.all))).ribbon() != :blue
}

// These did best in a search of grinds, dregs, gears and pressures, each in its own round.
test "the best rushers win no blue ribbon, even with the cups that are poured at closing" {
  (fineness, dregs, eases_at) = each((35, 450, 105), (0, 500, 80), (65, 200, 100))
  rusher = Player { fineness, dregs, eases_at, changes_gear: false }.rushing(each(1, 300, 600))
  expect Report.new(rusher.play(each(Stage.all))).ribbon() != :blue
}

test "drumming in bursts wins only a red ribbon in the morning, with 20 cups" {
  (fineness, gaps): (Int, List<Int>) = each((45, [50, 50, 50, 250]), (50, [0, 250]))
  report = Report.new(Player { fineness, dregs: 200 }.drum(:morning, :low, gaps))
  expect report.cups == 20 and report.ribbon() == :red
}

// It tries each round, each gear and grinds from 20% to 80%, and eases off the press at 285 kPa.
fn expect_no_blue_ribbon(gaps: [Int]) {
  drummer = Player { fineness: 5 * each(4..=16), dregs: each(200, 400) }
  expect Report.new(drummer.drum(each(Stage.all), each(Gear.all), gaps)).ribbon() != :blue
}

test "bursts of keys, or both keys struck together, win no blue ribbon" {
  gaps: List<Int> = each([50, 50, 50, 250], [0, 333], [0, 250])
  expect_no_blue_ribbon(gaps)
}

test "random gaps that average 6, 8 or 10 keys a second win no blue ribbon" {
  mean_ms = 1000.0 / each(6.0, 8.0, 10.0)
  has_long_gaps = each(false, true)
  var rng = random.new(1)
  gaps = List.filled_by(1500, _ => {
    // Both average 1. The first is exponential, and the second is spread evenly from 0 to 2.
    scale = if has_long_gaps { -(1.0 - rng.float()).ln() } else { 2.0 * rng.float() }
    (scale * mean_ms).round().to_int() else panic("a gap is finite")
  })

  expect_no_blue_ribbon(gaps)
}

test "keys that happen to fall on the beat count as pedaling, and can win a blue ribbon" {
  daring = Player { fineness: 50, dregs: 200, eases_at: 105 }
  report = Report.new(daring.drum(:morning, :low, [0, 333]))
  expect report.ribbon() == :blue and report.effort.wasted.off_beat < report.effort.total() / 20
}
