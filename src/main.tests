// These tests run the real main on a fake terminal. Time is simulated, so waiting takes no time.
import sockets { FakeSignals }
import system { FakeEnv, FakeLog, FakeStdin, FakeStdout }
import unix { FakeTerminal }
import extra/tui

with Env = FakeEnv.new(),
  Log = FakeLog.new(),
  Signals = FakeSignals.new(),
  Stdin = FakeStdin { input: [], stays_open: true },
  Stdout, Console = FakeStdout.new(),
  Terminal = FakeTerminal.new()

test "p and then q quits, and the terminal is put back" {
  // If the q were lost, the program would rightly keep running.
  run_as_written()
  Stdin.after(1s, "\rf")
  Stdin.after(2s, "pq")
  expect main() == 0 and Terminal.mode is :normal
  expect Stdout.out.contains("Grinder")
}

// What was on the screen just before the program gave the terminal back.
fn last_screen() -> Text {
  (drawn, _) = Stdout.out.cut_bytes("\x1b[?1049l")
  var pane = tui.Pane.new(80, 24, 0)
  _ = pane.push(drawn)
  pane.frame(0).text()
}

test "an overdue stroke shows with no color, with 16 colors and with 256" {
  run_as_written()
  (name, value) = each(("NO_COLOR", "1"), ("TERM", "xterm"), ("TERM", "xterm-256color"))
  Env.vars[name] = value
  Stdin.after(1s, "\rf")
  Stdin.after(3s, "pq")
  expect main() == 0 and last_screen().contains("← ············▒▒▒▒▒▒▒▒! →")
}

test "with no color, Tab changes who's described, and the market can be read" {
  run_as_written()
  set_time_limit(120s)
  Env.vars["NO_COLOR"] = "1"
  Stdin.after(1s, "\rf")
  Stdin.after(7500ms, "\t")
  (keys, at, shown) = each(("", 7600ms, "leaves in 45 s"), ("n1", 125s, "You need 40 more coins."))
  Stdin.after(at, keys)
  Stdin.after(at + 100ms, "pq")
  expect main() == 0 and last_screen().contains(shown)
}

test "a right arrow whose Esc comes 100 ms early only pauses, and P resumes the same round" {
  run_as_written()
  Stdin.after(1s, "\rf")
  Stdin.after(2s, "\x1b")
  Stdin.after(2100ms, each("[C", "OC", "[1;2C"))
  (keys, shown) = each(("", "P resume"), ("p", "P pause"))
  Stdin.after(2500ms, keys)
  Stdin.after(3s, "\x03")
  expect main() == 130 and last_screen().contains(shown) and last_screen().contains("1:59")
}

test "a right arrow whose C comes 100 ms late doesn't end a paused round" {
  run_as_written()
  Stdin.after(1s, "\rfp")
  Stdin.after(2s, "\x1b[")
  Stdin.after(2100ms, "C")
  Stdin.after(2500ms, "\x03")
  expect main() == 130 and last_screen().contains("Grinder")
}

test "a left arrow whose Esc comes 200 ms early resumes a paused round, and shifts down" {
  run_as_written()
  Stdin.after(1s, "\rfkk")
  Stdin.after(2500ms, "p")
  Stdin.after(3s, "\x1b")
  Stdin.after(3200ms, "[D")
  Stdin.after(3400ms, "\x03")
  expect main() == 130
  for shown in ["Morning stroll", "1:59", "[middle]", "P pause"] {
    expect last_screen().contains(shown)
  }
}

test "during play, an F3 whose Esc comes 200 ms early restarts the round" {
  run_as_written()
  Stdin.after(1s, "\rf")
  Stdin.after(2s, "\x1b")
  Stdin.after(2200ms, "OR")
  Stdin.after(3s, "\x03")
  expect main() == 130 and last_screen().contains("Round 1 of 3")
}

test "during play, an F2 whose Esc comes 200 ms early quits" {
  run_as_written()
  Stdin.after(1s, "\rf")
  Stdin.after(2s, "\x1b")
  Stdin.after(2200ms, "OQ")
  expect main() == 0
}

test "Ctrl-C quits, even during play, and isn't a success" {
  run_as_written()
  Stdin.after(1s, each("", "\rf", "\rfp"))
  Stdin.after(2s, "\x03")
  expect main() == 130
}

test "the terminal is put back after SIGTERM" {
  run_as_written()  // If the signal were lost, the program would rightly keep running.
  Signals.after(1s, :term)
  _ = main()
  expect Terminal.mode is :normal and Signals.exit_signal == :term
}

test "it says so if there's no terminal" {
  Terminal.attached = false
  expect main() == 1 and Log.lines.any(line => line.contains("can't use the terminal"))
}
