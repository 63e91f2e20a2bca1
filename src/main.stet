// Pedal Power Cider, a game for the terminal.
import cli
import io
import screen_io { ScreenIo }
import terminal
import extra/term_ui as ui
import ./game { Game }
import ./mill { Mill }
import ./view
import ./wheel { Wheel }

// The claims about energy are on these functions, so nothing may go around them.
claim never uses Wheel.push except [Mill.act]
claim never uses Mill.act except [view.handle_key]
claim never uses Mill.tick except [Game.tick]

// Pedal a cider mill at a harvest fair. The first screen explains the keys.
data Options is cli.Cli {}

// How long the program has to finish after a signal such as SIGTERM.
const time_to_stop = 5s

const screen_options = ui.Options { uses_mouse: false, uses_alt: false }

// Takes over the terminal, runs the view until it ends, and then puts the terminal back.
fn run_on_screen(edit state: Game) -> ui.Ending {
  (ending, received) = terminal.full_screen(time_to_stop, screen => with ScreenIo = screen.io() {
    ui.run(edit state, screen_options, (edit draft, edit provider) => with ui.View = edit provider {
      view.show(edit draft)
    })
  })

  // If a signal stopped the program, it exits by that signal once main has returned.
  if received is some(signal) { Signals.exit_with_signal(signal) }
  ending
}

fn main() -> u8 {
  _ = cli.read<Options>("cider") catch e { return cli.report(e) }
  var state = Game.new(Random.below(1 << 32))
  ending = run_on_screen(edit state) catch e {
    return io.report(1, "cider: can't use the terminal: {e}")
  }

  match ending {
    :quit => 0
    :interrupted => 130  // as a shell reports Ctrl-C
  }
}
