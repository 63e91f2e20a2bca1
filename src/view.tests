// A Session runs the view with no terminal.

const up = "\x1b[A"
const down = "\x1b[B"
const right = "\x1b[C"
const left = "\x1b[D"

type Tester { state: Game, session: ui.Session }

fn Tester.new() -> Tester {
  Tester { state: Game.new(1), session: ui.Session.new((80, 24)) }
}

fn Tester.screen(edit self) -> Text {
  @session.render((edit provider) => with ui.View = edit provider { show(edit @state) }).text()
}

fn Tester.press(edit self, keys: Str) {
  @session.send_keys(keys)
  _ = @screen()
}

fn Tester.wait(edit self, time: Duration) {
  for _ in 0..time.ms() / ticks.length.ms() {
    @session.advance(ticks.length)
    _ = @screen()
  }
}

fn after_keys(keys: Str) -> Tester {
  var tester = Tester.new()
  tester.press(keys)
  tester
}

test "the clock starts at the first stroke" {
  var tester = after_keys("\r\r ")
  tester.wait(1s)
  expect tester.screen().contains("Round 1") and tester.state.round.elapsed == 0

  tester.press(left)
  tester.wait(1s)
  expect tester.screen().contains("1:59") and tester.state.round.mill.grinder.work > 0
}

test "arrows and letters both pedal, even with Caps Lock on" {
  (first, second) = each((left, right), ("f", "j"), ("J", "F"))
  var tester = after_keys("\r{first}")
  tester.wait(600ms)
  tester.press(second)
  expect tester.screen().contains("on the beat")

  tester.press(second)
  expect tester.screen().contains("other foot!")
}

test "the marker swings toward the next foot" {
  var tester = after_keys("\rf")
  expect tester.screen().contains("← █···········▒▒▒▒▒▒▒▒▒ →")
  tester.wait(600ms)
  expect tester.screen().contains("← ············▒▒▒█▒▒▒▒▒ →")
  tester.press("j")
  expect tester.screen().contains("← ▒▒▒▒▒▒▒▒▒···········█ →")
}

test "keys change the gear and throw the belt" {
  (keys, shown) = each(
    (up, "[middle]"),
    (up, "shift down"),
    ("kk", "[high]"),
    ("kd", "[low]"),
    (" ", "Press ══ BELT"),
    (" ", "little to squeeze"),
    ("  ", "Grinder ══ BELT"),
  )
  var tester = after_keys("\rf{up}{down}{keys}")
  expect tester.screen().contains(shown)
}

test "a pause stops the clock" {
  var tester = after_keys("\rfp")
  expect tester.screen().contains("PAUSED")
  tester.wait(1s)
  tester.press("p")
  tester.wait(1s)
  expect tester.state.round.elapsed == ticks.per_second
}

test "a window that's too small holds the game, and can still be quit" {
  var tester = after_keys("\rf")
  tester.session.resize(each((79, 24), (80, 23)))
  expect tester.screen().contains("80 columns")

  tester.wait(1s)
  tester.press("q")
  expect tester.state.round.elapsed == 0 and tester.session.has_quit()
}

test "a screen of any size can be drawn" (columns: u8, rows: u8) {
  var tester = after_keys("\rf")
  tester.session.resize((Int(columns), Int(rows)))
  expect tester.screen().contains("Pedals") == (columns >= 80 and rows >= 24)
}

test "keys lead through a whole day, and late strokes don't dismiss a report" {
  var tester = Tester.new()
  expect tester.screen().contains("How to work the mill")
  tester.press("\r")
  for number in 1..=3 {
    expect tester.screen().contains("Round {number} of 3")
    tester.press("f")
    while tester.state.screen is :playing { tester.state.tick() }
    tester.press("fjdk \r{left}{right}{up}{down}")
    expect tester.screen().contains("Cups served")
    tester.press("n")
  }

  expect tester.screen().contains("You served 0 cups")
  tester.press("\r")
  expect tester.screen().contains("Round 1 of 3")
}

test "R restarts a round only from a pause" {
  expect after_keys("\rfr").state.screen is :playing
  expect after_keys("\rfpr").state.screen is :briefing
}
