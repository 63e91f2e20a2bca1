// What keeping the rhythm can win, and which ways of playing pay.
import ./game { Game }
import ./player { Player }
import ./report { Report }
import ./round { Stage }
import ./upgrades { Upgrades, all_upgrades }

test "every blue ribbon can be won" {
  (stage, player) = each(
    (Stage.morning, Player { fineness: 55, dregs: 450 }),
    (Stage.noon, Player { fineness: 30, dregs: 700 }),
    (Stage.evening, Player { fineness: 80, dregs: 400 }),
  )
  expect Report.new(player.play(stage, seed: each(1, 2, 3))).ribbon() == :blue
}

test "a coarse grind wins the noon rush, and a fine one wins when apples are scarce" {
  coarse = Player { fineness: 20, dregs: 450 }
  fine = Player { fineness: 80, dregs: 450 }
  expect coarse.cups_in(:noon) >= fine.cups_in(:noon) + 5
  expect fine.cups_in(:evening) >= coarse.cups_in(:evening) + 5
}

test "at noon, sharp blades can grind too fine while the press drips, and cost cups" {
  plain = Player { fineness: 30, dregs: 500 }
  sharp = Player { ..plain, owns: Upgrades { has_blades: true } }
  expect sharp.play(:noon, ticks: 1500).mill.press.pulp?.fineness == 100
  expect plain.cups_in(:noon) >= sharp.cups_in(:noon) + 5
}

test "ignoring the gauge bursts cloths and costs cups" {
  stage = each(Stage.all)
  careful = Player { fineness: 60 }.play(stage)
  rash = Player { fineness: 60, watches_pressure: false }.play(stage)
  expect careful.mill.press.bursts == 0 and rash.mill.press.bursts > 0
  expect careful.line.cups_served > rash.line.cups_served
}

test "whatever is bought, a rash squeeze bursts the cloth, and keeping out of the red never does" {
  careful = Player { fineness: 60, owns: each(all_upgrades()) }
  expect careful.play(:evening).mill.press.bursts == 0
  expect Player { ..careful, watches_pressure: false }.play(:evening).mill.press.bursts > 0
}

test "never changing gear costs cups" {
  good = Player { fineness: 20, dregs: 600 }
  expect good.cups_in(:noon) > Player { ..good, changes_gear: false }.cups_in(:noon)
}

// Sends the front customer back while someone behind them wants less.
fn Game.play_round(edit self, player: Player) {
  @proceed()
  while @screen is :playing {
    waiting = @round.line.waiting
    if waiting.any(customer => customer.cups_wanted < waiting[0].cups_wanted) { @send_front_back() }
    player.play_game_tick(edit self)
  }

  @proceed()
}

test "grand champion can be won" {
  var game = Game.new(each(1, 2, 3))
  game.proceed()
  game.play_round(Player { fineness: 55, dregs: 350 })
  game.trade(:rack)
  game.proceed()
  game.play_round(Player { fineness: 30, dregs: 350 })
  game.trade(:cloth)
  game.trade(:crate)
  game.proceed()
  game.play_round(Player { fineness: 70, dregs: 200 })
  expect game.screen is :results and game.best_total >= report.champion_total
}
