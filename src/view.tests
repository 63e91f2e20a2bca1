import ./game { skip_to }
import ./line { Customer }
import ./mill { Mill }
import ./player { Player }
import ./round { Stage, round_that_took }
import ./tester { Tester, after_keys, down, left, right, up, with_three_customers }
import ./upgrades { Upgrades }

test "the clock starts at the first stroke" {
  var tester = after_keys("\r\r ")
  tester.wait(1s)
  expect tester.screen().contains("Round 1") and tester.state.round.elapsed == 0

  tester.press(left)
  tester.wait(1s)
  expect tester.screen().contains("1:59") and tester.state.round.mill.grinder.work > 0
}

test "an arrow with Shift or Ctrl doesn't start the round" {
  var tester = after_keys("\r")
  tester.press(each("\x1b[1;2C", "\x1b[1;5D"))
  expect tester.state.screen is :briefing and tester.screen().contains("Round 1 of 3")
}

test "arrows and letters both pedal, even with Caps Lock on" {
  (first, second) = each((left, right), ("f", "j"), ("J", "F"))
  var tester = after_keys("\r{first}")
  tester.wait(600ms)
  tester.press(second)
  expect tester.screen().contains("on the beat")

  tester.press(second)
  expect tester.screen().contains("other foot!")
}

test "the marker swings toward the next foot" {
  var tester = after_keys("\rf")
  expect tester.screen().contains("← █···········▒▒▒▒▒▒▒▒▒ →")
  tester.wait(600ms)
  expect tester.screen().contains("← ············▒▒▒█▒▒▒▒▒ →")
  tester.press("j")
  expect tester.screen().contains("← ▒▒▒▒▒▒▒▒▒···········█ →")
}

test "keys change the gear and throw the belt" {
  (keys, shown) = each(
    (up, "[middle]"),
    (up, "shift down"),
    ("kk", "[high]"),
    ("kd", "[low]"),
    (" ", "Press ══ BELT"),
    (" ", "little to squeeze"),
    ("  ", "Grinder ══ BELT"),
  )
  var tester = after_keys("\rf{up}{down}{keys}")
  expect tester.screen().contains(shown)
}

test "a pause stops the clock" {
  var tester = after_keys("\rfp")
  expect tester.screen().contains("PAUSED")
  tester.wait(1s)
  tester.press("p")
  tester.wait(1s)
  expect tester.state.round.elapsed == ticks.per_second
}

test "Tab sends the front customer to the back, so the next cup fills an order" {
  var tester = with_three_customers()
  expect tester.screen().contains("Wants 3 cups, leaves in 3 s")

  tester.press("\t")
  expect tester.orders() == [1, 2, 3] and tester.screen().contains("Wants 1 cup, leaves in 6 s")
  expect tester.screen().contains("Takings 0 coins")

  tester.wait(400ms)
  expect tester.orders() == [2, 3] and tester.screen().contains("Takings 5 coins")
}

test "a customer leaves at the same moment, whether or not they were sent back" {
  var tester = with_three_customers()
  tester.press(each("", "\t", "\t\t", "\t\t\t"))
  tester.wait(2s)
  expect tester.state.round.line.waiting.any(customer => customer.number == 0)

  tester.wait(40ms)
  expect not tester.state.round.line.waiting.any(customer => customer.number == 0)
}

test "Tab does nothing while the game is paused" {
  var tester = with_three_customers()
  tester.press("p\t")
  expect tester.orders() == [3, 1, 2] and tester.screen().contains("Wants 3 cups, leaves in 3 s")
}

test "a window that's too small holds the game, and can still be quit" {
  var tester = after_keys("\rf")
  tester.session.resize(each((79, 24), (80, 23)))
  expect tester.screen().contains("80 columns")

  tester.wait(1s)
  tester.press("q")
  expect tester.state.round.elapsed == 0 and tester.session.has_quit()
}

test "Q quits in mid-round however small the window is, and not once it's enlarged again" {
  var tester = after_keys("\rf")
  tester.session.resize(each((0, 0), (1, 1), (80, 1)))
  _ = tester.screen()
  is_enlarged = each(false, true)
  if is_enlarged { tester.session.resize((80, 24)) }
  tester.press("q")
  expect tester.session.has_quit() == not is_enlarged
}

test "Q does nothing during play, and quits once the game is paused" {
  q = each("q", "Q")
  var tester = after_keys("\rf{q}{q}")
  tester.wait(1s)
  expect not tester.session.has_quit() and tester.state.screen is :playing
  expect tester.state.round.elapsed == ticks.per_second
  expect tester.screen().ends_with("Tab to back   P pause or quit")

  tester.press("p{q}")
  expect tester.session.has_quit()
}

test "a screen of any size can be drawn" (columns: u8, rows: u8) {
  var tester = after_keys("\rf")
  tester.session.resize((Int(columns), Int(rows)))
  expect tester.screen().contains("Pedals") == (columns >= 80 and rows >= 24)
}

test "keys lead through a whole day, and late strokes don't dismiss a report" {
  var tester = Tester.new()
  expect tester.screen().contains("How to work the mill")
  tester.press("\r")
  for number in 1..=3 {
    expect tester.screen().contains("Round {number} of 3")
    tester.press("f")
    tester.run_out_round()
    tester.press("fjdk \r{left}{right}{up}{down}")
    expect tester.screen().contains("Cups served")
    tester.press("n")
    if number < 3 {
      expect tester.screen().contains("The market")
      tester.press("\r")
    }
  }

  expect tester.screen().contains("You served 0 cups")
  tester.press("\r")
  expect tester.screen().contains("Round 1 of 3")
}

test "R restarts a round only from a pause" {
  expect after_keys("\rfr").state.screen is :playing
  expect after_keys("\rfpr").state.screen is :briefing
}

test "Alt with a key counts as Esc and then that key, so Alt-X, Alt-R and Alt-Q act during play" {
  expect after_keys("\rf\x1bx").state.screen is :report
  expect after_keys("\rf\x1br").state.screen is :briefing
  expect after_keys("\rf\x1bq").session.has_quit()
}

test "Morning stroll's blue ribbon needs 21 cups" {
  var tester = after_keys("\r")
  tester.expect_words(["white ribbon: 9 cups ★ red ribbon: 15 cups ★ blue ribbon: 21 cups"])

  (cups, goal, ribbon) = each((20, "blue ribbon at 21", "red"), (21, "blue ribbon won!", "blue"))
  skip_to(edit tester.state, round_that_took(tester.state.round, 5 * cups, elapsed: 1500))
  tester.expect_words(["Cups {cups} {goal} Jug 0 ml"])

  tester.press("px")
  tester.expect_words(["★ {ribbon} ribbon Cups served {cups} "])
}

// The keys as README.md and each screen's last line give them.
fn do_as_documented(edit state: Game, key: Str) {
  match (state.screen, key) {
    (:title | :market | :results, "enter") | (:paused, "p" | "escape") | (:report, "n") =>
      state.proceed()
    (:paused | :report, "r") => state.retry()
    (:paused, "x") => state.close_early()
    (:market, "1") => state.trade(:blades)
    (:market, "2") => state.trade(:cloth)
    (:market, "3") => state.trade(:rack)
    (:market, "4") => state.trade(:crate)
    (:briefing, "left" | "f" | "right" | "j") => {
      state.proceed()
      do_as_documented(edit state, key)
    }
    (:playing, "left" | "f") => state.act(:pedal(:left))
    (:playing, "right" | "j") => state.act(:pedal(:right))
    (:playing, "up" | "k") => state.act(:shift_up)
    (:playing, "down" | "d") => state.act(:shift_down)
    (:playing, " ") => state.act(:throw_belt)
    (:playing, "enter") => state.act(:load_press)
    (:playing, "tab") => state.send_front_back()
    (:playing, "p" | "escape") => state.pause()
    else => {}
  }
}

// A Game has no `==`, because of its random numbers.
fn summary(state: Game) -> (Screen, Stage, Int, Mill, List<Customer>, List<Report>) {
  current = state.round
  (state.screen, current.stage, current.elapsed, current.mill, current.line.waiting, state.reports)
}

fn wealth(state: Game) -> (Int, Upgrades, Int?) { (state.purse(), state.owned, state.shortfall) }

test "on every screen, each key does what's documented, and the rest do nothing" {
  start = Tester.at(each(Screen.all)).state
  var keys: List<(Text, tui.Key)> = [
    ("left", :left),
    ("right", :right),
    ("up", :up),
    ("down", :down),
    ("enter", :enter),
    ("escape", :escape),
    ("tab", :tab),
    ("backspace", :backspace),
  ]
  for byte in u8(' ')..=u8('~') { keys.push(("{Char(byte.lower_ascii())}", :char(Char(byte)))) }

  for (name, key) in keys {
    var tester = Tester.new(start), expected = copy start
    tester.session.send_event(:key(key, :plain))
    _ = tester.screen()
    do_as_documented(edit expected, name)
    expect (name, summary(tester.state)) == (name, summary(expected))
    expect (name, wealth(tester.state)) == (name, wealth(expected))
    expect tester.session.has_quit() == (name == "q" and start.screen is not :playing)
  }
}

// What terminals send for one key: a character, or a sequence for a function key, an arrow or the
// keypad. Ctrl-C is left out, since it quits anywhere.
fn single_keys() -> List<Text> {
  var keys: List<Text> = ["é", "→"]
  for byte in u8(0)..=127 {
    if byte != 3 { keys.push("{Char(byte)}") }
    if byte.is_letter() { keys += ["\x1b[{Char(byte)}", "\x1bO{Char(byte)}"] }
    if byte is 'A'..='E' { keys.push("\x1b[[{Char(byte)}") }
  }

  for number in 1..=34 { keys.push("\x1b[{number}~") }
  keys
}

test "during play, no key by itself ends the round or the program" {
  start = Tester.at(:playing).state
  harmful = single_keys().filter(key => {
    var tester = Tester.new(start)
    tester.press(key)
    not tester.can_go_on_with(start)
  })

  expect harmful == []
}

// Each way that these bytes can arrive, as a list of pieces.
fn ways_to_split(bytes: Str) -> List<List<Text>> {
  var ways: List<List<Text>> = [[bytes]]
  for cut in 1..bytes.size {
    for rest in ways_to_split(bytes[cut..]) { ways.push(["{bytes[..cut]}"] + rest) }
  }

  ways
}

test "no arrow ends the round or the program, in whatever pieces it arrives" {
  start = Tester.at(each(Screen.playing, :paused)).state
  prefix = each("\x1b[", "\x1bO", "\x1b[1;2", "\x1b[1;5")

  // With Shift or Ctrl, rxvt sends a small letter.
  letters = if prefix.size == 2 { "ABCDabcd" } else { "ABCD" }
  arrivals = letters.char_list().flat_map(letter => ways_to_split("{prefix}{letter}"))
  harmful = arrivals.filter(pieces => {
    var tester = Tester.new(start)
    for piece in pieces { tester.press(piece) }
    not tester.can_go_on_with(start)
  })

  expect harmful == []
}

table keys_for(action: Action) -> Str {
  :pedal(:left)  => left
  :pedal(:right) => right
  :shift_up      => up
  :shift_down    => down
  :throw_belt    => " "
  :load_press    => "\r"
}

test "a round that's played by keys goes as the rules say, and its report is shown" {
  set_time_limit(120s)
  player = Player { fineness: 55, dregs: 450 }
  var tester = after_keys("\r")
  var twin = copy tester.state.round
  while not twin.is_over() {
    for action in player.actions(twin.mill) {
      tester.press(keys_for(action))
      twin.act(action)
    }

    tester.wait(40ms)
    twin.tick()
    expect tester.state.round.mill == twin.mill
    if twin.elapsed % 100 == 1 and twin.mill.press.pulp is not none {
      expect tester.screen().contains(" {twin.mill.press.pressure / 1000} kPa")
      expect tester.screen().contains(coach.advice(twin.mill).words)
    }
  }

  shown = tester.words()
  expect shown.contains("blue ribbon Cups served {twin.line.cups_served} ")
  expect shown.contains("Orders filled {twin.line.satisfied} of 20 ")

  tester.press("n")
  expect tester.state.reports == [Report.new(twin)]
}

fn left_part(line: Str, width: Size) -> List<Char> { copy line.pad_end(width).char_list()[..width] }

test "each screen ends with its keys, and shows the stall until the round is over" {
  screen = each(Screen.all)
  var tester = Tester.at(screen)
  lines = tester.screen().lines()
  expect lines[23].trim() == key_help(screen)

  var stall = paint.blank_screen()
  stall.put_frame(0, 1, scene.draw(tester.state.round))
  for row in 1..=14 {
    is_score = row == 1 and screen is :playing | :paused
    is_notice = row == 14 and screen is :title | :briefing
    width = if screen is :title and 2 <= row <= 8 { 59 } else { 80 }  // The prices hang beyond it.
    expect (left_part(lines[row], width) == left_part(stall.text().lines()[row], width))
      == (screen is not :report | :market | :results and not is_score and not is_notice)
  }
}

test "the game is centered in a larger window" {
  var tester = after_keys("\rf")
  tester.session.resize((100, 30))
  expect tester.screen().lines()[3 + 15].starts_with("{" ".repeat(10)}╭─ Pedals")
}
