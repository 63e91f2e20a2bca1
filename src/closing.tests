// Closing the stall early, by keys.
import ./game { game_playing, skip_to }
import ./mill { Mill, mill_with_slack_press }
import ./player { Player }
import ./report { Report }
import ./round { late_in_last_apples }
import ./tester { Tester, after_keys, with_three_customers }

test "P and then X closes the stall, with the clock and the customers as they were" {
  var tester = after_keys("\rf")
  tester.wait(13s)
  tester.press("xXpcC")
  tester.expect_words(["1:47", "P resume R restart round X close early Q quit"])

  tester.wait(6s)
  tester.press(each("x", "X"))
  tester.expect_words([
    "Morning stroll: closed with 1:47 left no ribbon Cups served 0 ",
    "Orders filled 0 of 3 ",
    "Not crushed 9,000 ml",
    "= 0 coins",
  ])
  tester.expect_purse_after("n", 0)
}

test "a round that's closed before its first tick reports just the one stroke" {
  var tester = after_keys("\rfpx")
  tester.expect_words([
    "Morning stroll: closed with 2:00 left",
    "Orders filled 0 of 0 ",
    "Effort wasted none",
    "You pedaled 0.1 kJ",
  ])
}

fn in_last_apples(machines: Mill) -> Tester {
  var tester = after_keys("\r")
  for _ in 0..2 {
    tester.earn(0)
    tester.press("\r")
  }

  skip_to(edit tester.state, late_in_last_apples(machines))
  tester
}

test "a round that's closed early wins its ribbon, and counts in the day's results" {
  var tester = in_last_apples(mill_with_slack_press(free: 30, jug: 180, cups_served: 14))
  tester.expect_words(["The pulp is spent. Only a few drops are left. P, then X, closes early."])
  tester.press("px")
  tester.expect_words([
    "Last apples: closed with 0:37 left ★ red ribbon Cups served 14 ",
    "Orders filled 7 of 12 ",
    "In the jug 180 ml",
    "Spilled 0 ml",
    "In the pulp 2,320 ml",
    "= 49 coins",
  ])

  tester.press("n")
  tester.expect_words(["Last apples 14 2,320 ml none 49 ★ red ribbon", "Total takings: 49 coins"])
}

test "the stall can be closed when the coach doesn't suggest it" {
  machines = each(
    mill_with_slack_press(free: 50, jug: 180, cups_served: 14),
    mill_with_slack_press(free: 0, jug: 180, cups_served: 7, crates_left: 1),
  )
  var tester = in_last_apples(machines)
  expect not tester.screen().contains("close")

  tester.press("px")
  expect tester.screen().contains("Last apples: closed with 0:37 left")
}

test "a try that's closed early and retried earns nothing, and the next has its full time" {
  var tester = after_keys("\r")
  tester.earn(5)
  tester.press("\r")
  tester.close_early_taking(40)
  tester.press("r")

  var patient = Tester.new(tester.state)
  patient.press("f")
  patient.expect_words(["Noon rush", "2:00"])
  patient.run_out_round()
  expect patient.state.round.elapsed == round.length

  tester.close_early_taking(30)
  tester.expect_purse_after("n", 35)
}

test "closing a moment before a burst spares the cloth, and leaves the wheel as it was" {
  rash = Player { fineness: 45, stroke_at: 850, watches_pressure: false }
  paused = rash.play(:morning, ticks: 580)
  var left_open = copy paused
  left_open.tick()
  expect left_open.mill.press.bursts == 1

  var tester = Tester.new(game_playing(paused))
  tester.press("px")
  tester.wait(1s)
  tester.expect_words([
    "Cloths burst 0",
    "Spilled 0 ml",
    "In the jug 100 ml",
    "In the wheel 1.3 kJ",
  ])
  expect Report.new(tester.state.round).effort.in_wheel == paused.mill.wheel.stored
}

test "closing early pours the jug's full cups for the line, and they pay" {
  var tester = with_three_customers()
  tester.press("\tpx")
  tester.expect_words(["Cups served 1 ", "Orders filled 1 of 3 ", "In the jug 0 ml", "= 5 coins"])
}

test "after a stray X or C and a pause, a round still runs its full time" {
  var tester = after_keys("xc\rxcfxcpcpxc")
  tester.run_out_round()
  tester.press("xc")
  expect tester.screen().contains("Morning stroll: time's up!")
}
