// What each key does.
import extra/tui
import ./coach
import ./game { Game, Screen }
import ./line { Customer }
import ./mill { Action, Mill }
import ./player { Player }
import ./report { Report }
import ./round { Stage }
import ./tester { Tester, after_keys, down, left, right, up, with_three_customers }
import ./ticks
import ./upgrades { Upgrades }

test "the clock starts at the first stroke" {
  var tester = after_keys("\r\r ")
  tester.wait(1s)
  expect tester.screen().contains("Round 1") and tester.state.round.elapsed == 0

  tester.press(left)
  tester.wait(1s)
  expect tester.screen().contains("1:59") and tester.state.round.mill.grinder.work > 0
}

test "arrows and letters both pedal, even with Caps Lock on" {
  (first, second) = each((left, right), ("f", "j"), ("J", "F"))
  var tester = after_keys("\r{first}")
  tester.wait(600ms)
  tester.press(second)
  expect tester.screen().contains("on the beat")

  tester.press(second)
  expect tester.screen().contains("other foot!")
}

test "keys change the gear and throw the belt" {
  (keys, shown) = each(
    (up, "[middle]"),
    (up, "shift down"),
    ("kk", "[high]"),
    ("kd", "[low]"),
    (" ", "Press ══ BELT"),
    (" ", "little to squeeze"),
    ("  ", "Grinder ══ BELT"),
  )
  var tester = after_keys("\rf{up}{down}{keys}")
  expect tester.screen().contains(shown)
}

test "a pause stops the clock" {
  var tester = after_keys("\rfp")
  expect tester.screen().contains("PAUSED")
  tester.wait(1s)
  tester.press("p")
  tester.wait(1s)
  expect tester.state.round.elapsed == ticks.per_second
}

test "R restarts a round only from a pause" {
  expect after_keys("\rfr").state.screen is :playing
  expect after_keys("\rfpr").state.screen is :briefing
}

test "Q does nothing during play, and quits once the game is paused" {
  q = each("q", "Q")
  var tester = after_keys("\rf{q}{q}")
  tester.wait(1s)
  expect not tester.session.has_quit() and tester.state.screen is :playing
  expect tester.state.round.elapsed == ticks.per_second
  expect tester.screen().ends_with("Tab to back   P pause or quit")

  tester.press("p{q}")
  expect tester.session.has_quit()
}

test "Tab sends the front customer to the back, so the next cup fills an order" {
  var tester = with_three_customers()
  expect tester.screen().contains("Wants 3 cups, leaves in 3 s")

  tester.press("\t")
  expect tester.orders() == [1, 2, 3] and tester.screen().contains("Wants 1 cup, leaves in 6 s")
  expect tester.screen().contains("Takings 0 coins")

  tester.wait(400ms)
  expect tester.orders() == [2, 3] and tester.screen().contains("Takings 5 coins")
}

test "a customer leaves at the same moment, whether or not they were sent back" {
  var tester = with_three_customers()
  tester.press(each("", "\t", "\t\t", "\t\t\t"))
  tester.wait(2s)
  expect tester.state.round.line.waiting.any(customer => customer.number == 0)

  tester.wait(40ms)
  expect not tester.state.round.line.waiting.any(customer => customer.number == 0)
}

test "Tab does nothing while the game is paused" {
  var tester = with_three_customers()
  tester.press("p\t")
  expect tester.orders() == [3, 1, 2] and tester.screen().contains("Wants 3 cups, leaves in 3 s")
}

test "keys lead through a whole day, and late strokes don't dismiss a report" {
  var tester = Tester.new()
  expect tester.screen().contains("How to work the mill")
  tester.press("\r")
  for number in 1..=3 {
    expect tester.screen().contains("Round {number} of 3")
    tester.press("f")
    tester.run_out_round()
    tester.press("fjdk \r{left}{right}{up}{down}")
    expect tester.screen().contains("Cups served")
    tester.press("n")
    if number < 3 {
      expect tester.screen().contains("The market")
      tester.press("\r")
    }
  }

  expect tester.screen().contains("You served 0 cups")
  tester.press("\r")
  expect tester.screen().contains("Round 1 of 3")
}

test "README.md's steps lead from the title screen to a first cup" {
  var tester = after_keys("\r")
  tester.expect_words(["Round 1 of 3", "Morning stroll"])

  tester.press("f")
  tester.expect_words(["Crushing apples"])
  tester.pedal_until("Ready: coarse")
  expect tester.state.round.elapsed / ticks.per_second == 10

  tester.press("\r ")
  tester.expect_words(["Press ══ BELT"])
  tester.pedal_until("Cups 1 ")
  expect tester.state.round.elapsed / ticks.per_second == 14
  tester.expect_words(["shift up"])
}

// The keys as README.md and each screen's last line give them.
fn do_as_documented(edit state: Game, key: Str) {
  match (state.screen, key) {
    (:title | :market | :results, "enter") | (:paused, "p" | "escape") | (:report, "n") =>
      state.proceed()
    (:paused | :report, "r") => state.retry()
    (:paused, "x") => state.close_early()
    (:market, "1") => state.trade(:blades)
    (:market, "2") => state.trade(:cloth)
    (:market, "3") => state.trade(:rack)
    (:market, "4") => state.trade(:crate)
    (:briefing, "left" | "f" | "right" | "j") => {
      state.proceed()
      do_as_documented(edit state, key)
    }
    (:playing, "left" | "f") => state.act(:pedal(:left))
    (:playing, "right" | "j") => state.act(:pedal(:right))
    (:playing, "up" | "k") => state.act(:shift_up)
    (:playing, "down" | "d") => state.act(:shift_down)
    (:playing, " ") => state.act(:throw_belt)
    (:playing, "enter") => state.act(:load_press)
    (:playing, "tab") => state.send_front_back()
    (:playing, "p" | "escape") => state.pause()
    else => {}
  }
}

// A Game has no `==`, because of its random numbers.
fn summary(state: Game) -> (Screen, Stage, Int, Mill, List<Customer>, List<Report>) {
  current = state.round
  (state.screen, current.stage, current.elapsed, current.mill, current.line.waiting, state.reports)
}

fn wealth(state: Game) -> (Int, Upgrades, Int?) { (state.purse(), state.owned, state.shortfall) }

test "on every screen, each key does what's documented, and the rest do nothing" {
  start = Tester.at(each(Screen.all)).state
  var keys: List<(Text, tui.Key)> = [
    ("left", :left),
    ("right", :right),
    ("up", :up),
    ("down", :down),
    ("enter", :enter),
    ("escape", :escape),
    ("tab", :tab),
    ("backspace", :backspace),
  ]
  for byte in u8(' ')..=u8('~') { keys.push(("{Char(byte.lower_ascii())}", :char(Char(byte)))) }

  for (name, key) in keys {
    var tester = Tester.new(start), expected = copy start
    tester.session.send_event(:key(key, :plain))
    _ = tester.screen()
    do_as_documented(edit expected, name)
    expect (name, summary(tester.state)) == (name, summary(expected))
    expect (name, wealth(tester.state)) == (name, wealth(expected))
    expect tester.session.has_quit() == (name == "q" and start.screen is not :playing)
  }
}

table keys_for(action: Action) -> Str {
  :pedal(:left)  => left
  :pedal(:right) => right
  :shift_up      => up
  :shift_down    => down
  :throw_belt    => " "
  :load_press    => "\r"
}

test "a round that's played by keys goes as the rules say, and its report is shown" {
  set_time_limit(120s)
  player = Player { fineness: 55, dregs: 450 }
  var tester = after_keys("\r")
  var twin = copy tester.state.round
  while not twin.is_over() {
    for action in player.actions(twin.mill) {
      tester.press(keys_for(action))
      twin.act(action)
    }

    tester.wait(40ms)
    twin.tick()
    expect tester.state.round.mill == twin.mill
    if twin.elapsed % 100 == 1 and twin.mill.press.pulp is not none {
      expect tester.screen().contains(" {twin.mill.press.pressure / 1000} kPa")
      expect tester.screen().contains(coach.advice(twin.mill).words)
    }
  }

  shown = tester.words()
  expect shown.contains("blue ribbon Cups served {twin.line.cups_served} ")
  expect shown.contains("Orders filled {twin.line.satisfied} of 20 ")

  tester.press("n")
  expect tester.state.reports == [Report.new(twin)]
}
