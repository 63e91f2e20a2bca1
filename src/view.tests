import ./game { game_playing, play_round_taking, skip_to }
import ./line { Customer }
import ./mill { Mill, mill_after_14_cups }
import ./player { Player }
import ./round { Stage, last_apples_after_14_cups, round_that_took }
import ./tester { Tester, after_keys, down, left, right, up, with_three_customers }
import ./upgrades { Upgrades }

test "the clock starts at the first stroke" {
  var tester = after_keys("\r\r ")
  tester.wait(1s)
  expect tester.screen().contains("Round 1") and tester.state.round.elapsed == 0

  tester.press(left)
  tester.wait(1s)
  expect tester.screen().contains("1:59") and tester.state.round.mill.grinder.work > 0
}

test "an arrow with Shift or Ctrl doesn't start the round" {
  var tester = after_keys("\r")
  tester.press(each("\x1b[1;2C", "\x1b[1;5D"))
  expect tester.state.screen is :briefing and tester.screen().contains("Round 1 of 3")
}

test "arrows and letters both pedal, even with Caps Lock on" {
  (first, second) = each((left, right), ("f", "j"), ("J", "F"))
  var tester = after_keys("\r{first}")
  tester.wait(600ms)
  tester.press(second)
  expect tester.screen().contains("on the beat")

  tester.press(second)
  expect tester.screen().contains("other foot!")
}

test "the marker swings toward the next foot" {
  var tester = after_keys("\rf")
  expect tester.screen().contains("← █···········▒▒▒▒▒▒▒▒▒ →")
  tester.wait(600ms)
  expect tester.screen().contains("← ············▒▒▒█▒▒▒▒▒ →")
  tester.press("j")
  expect tester.screen().contains("← ▒▒▒▒▒▒▒▒▒···········█ →")
}

test "keys change the gear and throw the belt" {
  (keys, shown) = each(
    (up, "[middle]"),
    (up, "shift down"),
    ("kk", "[high]"),
    ("kd", "[low]"),
    (" ", "Press ══ BELT"),
    (" ", "little to squeeze"),
    ("  ", "Grinder ══ BELT"),
  )
  var tester = after_keys("\rf{up}{down}{keys}")
  expect tester.screen().contains(shown)
}

test "a pause stops the clock" {
  var tester = after_keys("\rfp")
  expect tester.screen().contains("PAUSED")
  tester.wait(1s)
  tester.press("p")
  tester.wait(1s)
  expect tester.state.round.elapsed == ticks.per_second
}

test "Tab sends the front customer to the back, so the next cup fills an order" {
  var tester = with_three_customers()
  expect tester.screen().contains("Wants 3 cups, leaves in 3 s")

  tester.press("\t")
  expect tester.orders() == [1, 2, 3] and tester.screen().contains("Wants 1 cup, leaves in 6 s")
  expect tester.screen().contains("Takings 0 coins")

  tester.wait(400ms)
  expect tester.orders() == [2, 3] and tester.screen().contains("Takings 5 coins")
}

test "a customer leaves at the same moment, whether or not they were sent back" {
  var tester = with_three_customers()
  tester.press(each("", "\t", "\t\t", "\t\t\t"))
  tester.wait(2s)
  expect tester.state.round.line.waiting.any(customer => customer.number == 0)

  tester.wait(40ms)
  expect not tester.state.round.line.waiting.any(customer => customer.number == 0)
}

test "Tab does nothing while the game is paused" {
  var tester = with_three_customers()
  tester.press("p\t")
  expect tester.orders() == [3, 1, 2] and tester.screen().contains("Wants 3 cups, leaves in 3 s")
}

test "a window that's too small holds the game, and can still be quit" {
  var tester = after_keys("\rf")
  tester.session.resize(each((79, 24), (80, 23)))
  expect tester.screen().contains("80 columns")

  tester.wait(1s)
  tester.press("q")
  expect tester.state.round.elapsed == 0 and tester.session.has_quit()
}

test "Q quits in mid-round however small the window is, and not once it's enlarged again" {
  var tester = after_keys("\rf")
  tester.session.resize(each((0, 0), (1, 1), (80, 1)))
  _ = tester.screen()
  is_enlarged = each(false, true)
  if is_enlarged { tester.session.resize((80, 24)) }
  tester.press("q")
  expect tester.session.has_quit() == not is_enlarged
}

test "Q does nothing during play, and quits once the game is paused" {
  q = each("q", "Q")
  var tester = after_keys("\rf{q}{q}")
  tester.wait(1s)
  expect not tester.session.has_quit() and tester.state.screen is :playing
  expect tester.state.round.elapsed == ticks.per_second
  expect tester.screen().ends_with("Tab to back   P pause or quit")

  tester.press("p{q}")
  expect tester.session.has_quit()
}

test "a screen of any size can be drawn" (columns: u8, rows: u8) {
  var tester = after_keys("\rf")
  tester.session.resize((Int(columns), Int(rows)))
  expect tester.screen().contains("Pedals") == (columns >= 80 and rows >= 24)
}

test "keys lead through a whole day, and late strokes don't dismiss a report" {
  var tester = Tester.new()
  expect tester.screen().contains("How to work the mill")
  tester.press("\r")
  for number in 1..=3 {
    expect tester.screen().contains("Round {number} of 3")
    tester.press("f")
    tester.run_out_round()
    tester.press("fjdk \r{left}{right}{up}{down}")
    expect tester.screen().contains("Cups served")
    tester.press("n")
    if number < 3 {
      expect tester.screen().contains("The market")
      tester.press("\r")
    }
  }

  expect tester.screen().contains("You served 0 cups")
  tester.press("\r")
  expect tester.screen().contains("Round 1 of 3")
}

test "the market lists each item's key, price and effect, and the crate only at the second" {
  var tester = after_keys("\r")
  for is_second in [false, true] {
    tester.earn(0)
    shown = tester.words()
    expect shown.contains(
      "1 Sharp blades 40 coins │ │ Crushing and grinding take half the energy. │"
    )
    expect shown.contains("2 Strong cloth 70 coins │ │ The red begins above 400 kPa. │")
    expect shown.contains(
      "3 Slatted rack 70 coins │ │ Pulp drains a quarter faster at the same pressure. │"
    )
    expect shown.contains("4 Extra crate 60 coins │ │ Last apples has three crates. │") == is_second
    tester.press("\r")
  }
}

test "items are bought, refused and returned at two markets, and then the last round has them" {
  var tester = after_keys("\r")
  tester.earn(75)
  tester.expect_purse_after("", 75)
  tester.expect_purse_after("1", 35)
  expect tester.words().contains("Sharp blades 40 coins Bought (1 returns it)")

  tester.expect_purse_after("2", 35)
  expect tester.screen().contains("You need 35 more coins.")

  tester.expect_purse_after("1", 75)
  expect not tester.screen().contains("You need") and not tester.screen().contains("Bought")

  tester.expect_purse_after("2", 5)
  before = tester.screen()
  tester.press("4")
  expect tester.screen() == before

  tester.press("\r")
  tester.earn(125)
  tester.expect_purse_after("", 130)
  expect tester.words().contains("Strong cloth 70 coins Owned")

  tester.expect_purse_after("2", 130)
  tester.expect_purse_after("3", 60)
  tester.expect_purse_after("4", 0)
  tester.press("\r")
  expect tester.screen().contains("You own: strong cloth, slatted rack, extra crate.")
  expect tester.screen().contains("You have 3 crates.")

  tester.press("f")
  tester.run_out_round()
  expect tester.screen().contains("The apples held 9,000 ml")
}

test "a refusal for want of one coin says so, and is gone by the next market" {
  var tester = after_keys("\r")
  tester.earn(39)
  tester.expect_purse_after("1", 39)
  expect tester.screen().contains("You need 1 more coin.")

  tester.press("\r")
  tester.earn(0)
  expect not tester.screen().contains("You need")
}

test "a refusal stays up through a key for what isn't on offer, until the next refusal" {
  var tester = after_keys("\r")
  tester.earn(0)
  for (key, needed) in [("1", 40), ("4", 40), ("2", 70)] {
    tester.expect_purse_after(key, 0)
    tester.expect_words(["You need {needed} more coins."])
  }
}

test "a retried round earns nothing, keeps what was bought, and doesn't reopen the market" {
  var tester = after_keys("\r")
  tester.earn(75)
  tester.press("2\r")
  play_round_taking(edit tester.state, 140)
  tester.press("r")
  expect tester.screen().contains("Round 2 of 3") and tester.screen().contains("strong cloth")
  expect tester.state.round.mill.press.cloth is :strong and tester.state.purse() == 5

  tester.earn(100)
  tester.expect_purse_after("", 105)

  tester.press("\r")
  tester.earn(0)
  noon = tester.screen().lines().first_where(row => row.contains("Noon rush")) else panic("no row")
  expect noon.contains(" 100  ") and tester.screen().contains("Total takings: 175 coins")
}

test "spending doesn't reduce a day's total, and the next day keeps only the best total" {
  var tester = after_keys("\r")
  for (coins, keys) in [(80, "2\r"), (140, "34\r"), (90, "")] {
    tester.earn(coins)
    tester.press(keys)
  }

  expect tester.state.owned.price() == 200
  expect tester.words().contains("Total takings: 310 coins Best total: 310 coins")
  expect tester.words().contains("Grand champion")

  tester.press("\r")
  expect tester.state.purse() == 0 and tester.state.round.mill == Mill.new(3)
  for (coins, keys) in [(80, "\r"), (139, "\r"), (90, "")] {
    tester.earn(coins)
    tester.press(keys)
  }

  expect tester.words().contains("Total takings: 309 coins Best total: 310 coins")
  expect not tester.words().contains("Grand champion")
}

test "R restarts a round only from a pause" {
  expect after_keys("\rfr").state.screen is :playing
  expect after_keys("\rfpr").state.screen is :briefing
}

test "Alt with a key counts as Esc and then that key, so Alt-X, Alt-R and Alt-Q act during play" {
  expect after_keys("\rf\x1bx").state.screen is :report
  expect after_keys("\rf\x1br").state.screen is :briefing
  expect after_keys("\rf\x1bq").session.has_quit()
}

test "P and then X closes the stall, with the clock and the customers as they were" {
  var tester = after_keys("\rf")
  tester.wait(13s)
  tester.press("xXpcC")
  tester.expect_words(["1:47", "P resume R restart round X close early Q quit"])

  tester.wait(6s)
  tester.press(each("x", "X"))
  tester.expect_words([
    "Morning stroll: closed with 1:47 left no ribbon Cups served 0 ",
    "Orders filled 0 of 3 ",
    "Not crushed 9,000 ml",
    "= 0 coins",
  ])
  tester.expect_purse_after("n", 0)
}

test "a round that's closed before its first tick reports just the one stroke" {
  var tester = after_keys("\rfpx")
  tester.expect_words([
    "Morning stroll: closed with 2:00 left",
    "Orders filled 0 of 0 ",
    "Effort wasted none",
    "You pedaled 0.1 kJ",
  ])
}

fn in_last_apples(machines: Mill) -> Tester {
  var tester = after_keys("\r")
  for _ in 0..2 {
    tester.earn(0)
    tester.press("\r")
  }

  skip_to(edit tester.state, last_apples_after_14_cups(machines))
  tester
}

test "a round that's closed early wins its ribbon, and counts in the day's results" {
  var tester = in_last_apples(mill_after_14_cups(free: 30))
  tester.expect_words(["The pulp is spent. Only a few drops are left. P, then X, closes early."])
  tester.press("px")
  tester.expect_words([
    "Last apples: closed with 0:37 left ★ red ribbon Cups served 14 ",
    "Orders filled 7 of 12 ",
    "In the jug 180 ml",
    "Spilled 0 ml",
    "In the pulp 2,320 ml",
    "= 49 coins",
  ])

  tester.press("n")
  tester.expect_words(["Last apples 14 2,320 ml none 49 ★ red ribbon", "Total takings: 49 coins"])
}

test "the stall can be closed when the coach doesn't suggest it" {
  machines = each(mill_after_14_cups(free: 50), mill_after_14_cups(free: 0, crates_left: 1))
  var tester = in_last_apples(machines)
  expect not tester.screen().contains("close")

  tester.press("px")
  expect tester.screen().contains("Last apples: closed with 0:37 left")
}

test "Morning stroll's blue ribbon needs 21 cups" {
  var tester = after_keys("\r")
  tester.expect_words(["white ribbon: 9 cups ★ red ribbon: 15 cups ★ blue ribbon: 21 cups"])

  (cups, goal, ribbon) = each((20, "blue ribbon at 21", "red"), (21, "blue ribbon won!", "blue"))
  skip_to(edit tester.state, round_that_took(tester.state.round, 5 * cups, elapsed: 1500))
  tester.expect_words(["Cups {cups} {goal} Jug 0 ml"])

  tester.press("px")
  tester.expect_words(["★ {ribbon} ribbon Cups served {cups} "])
}

test "a try that's closed early and retried earns nothing, and the next has its full time" {
  var tester = after_keys("\r")
  tester.earn(5)
  tester.press("\r")
  tester.close_early_taking(40)
  tester.press("r")

  var patient = Tester.new(tester.state)
  patient.press("f")
  patient.expect_words(["Noon rush", "2:00"])
  patient.run_out_round()
  expect patient.state.round.elapsed == round.length

  tester.close_early_taking(30)
  tester.expect_purse_after("n", 35)
}

test "closing a moment before a burst spares the cloth, and leaves the wheel as it was" {
  rash = Player { fineness: 45, stroke_at: 850, watches_pressure: false }
  paused = rash.play(:morning, ticks: 580)
  var left_open = copy paused
  left_open.tick()
  expect left_open.mill.press.bursts == 1

  var tester = Tester.new(game_playing(paused))
  tester.press("px")
  tester.wait(1s)
  tester.expect_words([
    "Cloths burst 0",
    "Spilled 0 ml",
    "In the jug 100 ml",
    "In the wheel 1.3 kJ",
  ])
  expect Report.new(tester.state.round).effort.in_wheel == paused.mill.wheel.stored
}

test "closing early pours the jug's full cups for the line, and they pay" {
  var tester = with_three_customers()
  tester.press("\tpx")
  tester.expect_words(["Cups served 1 ", "Orders filled 1 of 3 ", "In the jug 0 ml", "= 5 coins"])
}

test "after a stray X or C and a pause, a round still runs its full time" {
  var tester = after_keys("xc\rxcfxcpcpxc")
  tester.run_out_round()
  tester.press("xc")
  expect tester.screen().contains("Morning stroll: time's up!")
}

// The keys as README.md and each screen's last line give them.
fn do_as_documented(edit state: Game, key: Str) {
  match (state.screen, key) {
    (:title | :market | :results, "enter") | (:paused, "p" | "escape") | (:report, "n") =>
      state.proceed()
    (:paused | :report, "r") => state.retry()
    (:paused, "x") => state.close_early()
    (:market, "1") => state.trade(:blades)
    (:market, "2") => state.trade(:cloth)
    (:market, "3") => state.trade(:rack)
    (:market, "4") => state.trade(:crate)
    (:briefing, "left" | "f" | "right" | "j") => {
      state.proceed()
      do_as_documented(edit state, key)
    }
    (:playing, "left" | "f") => state.act(:pedal(:left))
    (:playing, "right" | "j") => state.act(:pedal(:right))
    (:playing, "up" | "k") => state.act(:shift_up)
    (:playing, "down" | "d") => state.act(:shift_down)
    (:playing, " ") => state.act(:throw_belt)
    (:playing, "enter") => state.act(:load_press)
    (:playing, "tab") => state.send_front_back()
    (:playing, "p" | "escape") => state.pause()
    else => {}
  }
}

// A Game has no `==`, because of its random numbers.
fn summary(state: Game) -> (Screen, Stage, Int, Mill, List<Customer>, List<Report>) {
  current = state.round
  (state.screen, current.stage, current.elapsed, current.mill, current.line.waiting, state.reports)
}

fn wealth(state: Game) -> (Int, Upgrades, Int?) { (state.purse(), state.owned, state.shortfall) }

test "on every screen, each key does what's documented, and the rest do nothing" {
  start = Tester.at(each(Screen.all)).state
  var keys: List<(Text, tui.Key)> = [
    ("left", :left),
    ("right", :right),
    ("up", :up),
    ("down", :down),
    ("enter", :enter),
    ("escape", :escape),
    ("tab", :tab),
    ("backspace", :backspace),
  ]
  for byte in u8(' ')..=u8('~') { keys.push(("{Char(byte.lower_ascii())}", :char(Char(byte)))) }

  for (name, key) in keys {
    var tester = Tester.new(start), expected = copy start
    tester.session.send_event(:key(key, :plain))
    _ = tester.screen()
    do_as_documented(edit expected, name)
    expect (name, summary(tester.state)) == (name, summary(expected))
    expect (name, wealth(tester.state)) == (name, wealth(expected))
    expect tester.session.has_quit() == (name == "q" and start.screen is not :playing)
  }
}

// What terminals send for one key: a character, or a sequence for a function key, an arrow or the
// keypad. Ctrl-C is left out, since it quits anywhere.
fn single_keys() -> List<Text> {
  var keys: List<Text> = ["é", "→"]
  for byte in u8(0)..=127 {
    if byte != 3 { keys.push("{Char(byte)}") }
    if byte.is_letter() { keys += ["\x1b[{Char(byte)}", "\x1bO{Char(byte)}"] }
    if byte is 'A'..='E' { keys.push("\x1b[[{Char(byte)}") }
  }

  for number in 1..=34 { keys.push("\x1b[{number}~") }
  keys
}

test "during play, no key by itself ends the round or the program" {
  start = Tester.at(:playing).state
  harmful = single_keys().filter(key => {
    var tester = Tester.new(start)
    tester.press(key)
    not tester.can_go_on_with(start)
  })

  expect harmful == []
}

// Each way that these bytes can arrive, as a list of pieces.
fn ways_to_split(bytes: Str) -> List<List<Text>> {
  var ways: List<List<Text>> = [[bytes]]
  for cut in 1..bytes.size {
    for rest in ways_to_split(bytes[cut..]) { ways.push(["{bytes[..cut]}"] + rest) }
  }

  ways
}

test "no arrow ends the round or the program, in whatever pieces it arrives" {
  start = Tester.at(each(Screen.playing, :paused)).state
  prefix = each("\x1b[", "\x1bO", "\x1b[1;2", "\x1b[1;5")

  // With Shift or Ctrl, rxvt sends a small letter.
  letters = if prefix.size == 2 { "ABCDabcd" } else { "ABCD" }
  arrivals = letters.char_list().flat_map(letter => ways_to_split("{prefix}{letter}"))
  harmful = arrivals.filter(pieces => {
    var tester = Tester.new(start)
    for piece in pieces { tester.press(piece) }
    not tester.can_go_on_with(start)
  })

  expect harmful == []
}

table keys_for(action: Action) -> Str {
  :pedal(:left)  => left
  :pedal(:right) => right
  :shift_up      => up
  :shift_down    => down
  :throw_belt    => " "
  :load_press    => "\r"
}

test "a round that's played by keys goes as the rules say, and its report is shown" {
  set_time_limit(120s)
  player = Player { fineness: 55, dregs: 450 }
  var tester = after_keys("\r")
  var twin = copy tester.state.round
  while not twin.is_over() {
    for action in player.actions(twin.mill) {
      tester.press(keys_for(action))
      twin.act(action)
    }

    tester.wait(40ms)
    twin.tick()
    expect tester.state.round.mill == twin.mill
    if twin.elapsed % 100 == 1 and twin.mill.press.pulp is not none {
      expect tester.screen().contains(" {twin.mill.press.pressure / 1000} kPa")
      expect tester.screen().contains(coach.advice(twin.mill).words)
    }
  }

  shown = tester.words()
  expect shown.contains("blue ribbon Cups served {twin.line.cups_served} ")
  expect shown.contains("Orders filled {twin.line.satisfied} of 20 ")

  tester.press("n")
  expect tester.state.reports == [Report.new(twin)]
}

fn left_part(line: Str, width: Size) -> List<Char> { copy line.pad_end(width).char_list()[..width] }

test "each screen ends with its keys, and shows the stall until the round is over" {
  screen = each(Screen.all)
  var tester = Tester.at(screen)
  lines = tester.screen().lines()
  expect lines[23].trim() == key_help(screen)

  var stall = paint.blank_screen()
  stall.put_frame(0, 1, scene.draw(tester.state.round))
  for row in 1..=14 {
    is_score = row == 1 and screen is :playing | :paused
    is_notice = row == 14 and screen is :title | :briefing
    width = if screen is :title and 2 <= row <= 8 { 59 } else { 80 }  // The prices hang beyond it.
    expect (left_part(lines[row], width) == left_part(stall.text().lines()[row], width))
      == (screen is not :report | :market | :results and not is_score and not is_notice)
  }
}

test "the game is centered in a larger window" {
  var tester = after_keys("\rf")
  tester.session.resize((100, 30))
  expect tester.screen().lines()[3 + 15].starts_with("{" ".repeat(10)}╭─ Pedals")
}
