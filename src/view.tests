// What each screen shows, in windows of any size.
import ./game { skip_to }
import ./round { round_that_took }
import ./tester { Tester, after_keys }

fn left_part(line: Str, width: Size) -> List<Char> { copy line.pad_end(width).char_list()[..width] }

test "each screen ends with its keys, and shows the stall until the round is over" {
  screen = each(Screen.all)
  var tester = Tester.at(screen)
  lines = tester.screen().lines()
  expect lines[23].trim() == key_help(screen)

  var stall = paint.blank_screen()
  stall.put_frame(0, 1, scene.draw(tester.state.round))
  for row in 1..=14 {
    is_score = row == 1 and screen is :playing | :paused
    is_notice = row == 14 and screen is :title | :briefing
    width = if screen is :title and 2 <= row <= 8 { 59 } else { 80 }  // The prices hang beyond it.
    expect (left_part(lines[row], width) == left_part(stall.text().lines()[row], width))
      == (screen is not :report | :market | :results and not is_score and not is_notice)
  }
}

test "the marker swings toward the next foot" {
  var tester = after_keys("\rf")
  expect tester.screen().contains("← █···········▒▒▒▒▒▒▒▒▒ →")
  tester.wait(600ms)
  expect tester.screen().contains("← ············▒▒▒█▒▒▒▒▒ →")
  tester.press("j")
  expect tester.screen().contains("← ▒▒▒▒▒▒▒▒▒···········█ →")
}

test "Morning stroll's blue ribbon needs 21 cups" {
  var tester = after_keys("\r")
  tester.expect_words(["white ribbon: 9 cups ★ red ribbon: 15 cups ★ blue ribbon: 21 cups"])

  (cups, goal, ribbon) = each((20, "blue ribbon at 21", "red"), (21, "blue ribbon won!", "blue"))
  skip_to(edit tester.state, round_that_took(tester.state.round, 5 * cups, elapsed: 1500))
  tester.expect_words(["Cups {cups} {goal} Jug 0 ml"])

  tester.press("px")
  tester.expect_words(["★ {ribbon} ribbon Cups served {cups} "])
}

test "the game is centered in a larger window" {
  var tester = after_keys("\rf")
  tester.session.resize((100, 30))
  expect tester.screen().lines()[3 + 15].starts_with("{" ".repeat(10)}╭─ Pedals")
}

test "a screen of any size can be drawn" (columns: u8, rows: u8) {
  var tester = after_keys("\rf")
  tester.session.resize((Int(columns), Int(rows)))
  expect tester.screen().contains("Pedals") == (columns >= 80 and rows >= 24)
}

test "a window that's too small holds the game, and can still be quit" {
  var tester = after_keys("\rf")
  tester.session.resize(each((79, 24), (80, 23)))
  expect tester.screen().contains("80 columns")

  tester.wait(1s)
  tester.press(each("q", "Q"))
  expect tester.state.round.elapsed == 0 and tester.session.has_quit()
}

test "Q quits in mid-round however small the window is, and not once it's enlarged again" {
  var tester = after_keys("\rf")
  tester.session.resize(each((0, 0), (1, 1), (80, 1)))
  _ = tester.screen()
  is_enlarged = each(false, true)
  if is_enlarged { tester.session.resize((80, 24)) }
  tester.press("q")
  expect tester.session.has_quit() == not is_enlarged
}
