// Runs the view with no terminal, for tests that press keys and read the screen.
import extra/term_ui as ui
import ./game { Game, Screen, game_playing, play_round_taking, skip_to }
import ./line { line_with }
import ./player { Player }
import ./round { round_that_took, round_with }
import ./ticks
import ./view { show }
import ./words { single_spaced }

pub const up = "\x1b[A"
pub const down = "\x1b[B"
pub const right = "\x1b[C"
pub const left = "\x1b[D"

pub data Tester { state: Game, session: ui.Session }

// Places to start from.

pub fn Tester.new(take state: Game = Game.new(1)) -> Tester {
  Tester { state, session: ui.Session.new((80, 24)) }
}

pub fn after_keys(keys: Str) -> Tester {
  var tester = Tester.new()
  tester.press(keys)
  tester
}

// Goes there by the game's own methods. The round has a crushed batch, and is in middle gear.
pub fn Tester.at(screen: Screen) -> Tester {
  var tester = Tester.new()
  edit state = tester.state
  while state.screen != screen {
    if state.screen is not :playing {
      state.proceed()
      if state.screen is :playing { crush_a_batch(edit state) }
    } else if screen is :paused {
      state.pause()
    } else {
      state.tick()
    }
  }

  tester
}

fn crush_a_batch(edit state: Game) {
  rider = Player { fineness: 100, changes_gear: false }
  while state.round.mill.grinder.fineness() is none { rider.play_game_tick(edit state) }

  state.act(:shift_up)
}

// They want 3, 1 and 2 cups, and have 2.04, 6 and 10 seconds left. The jug holds one cup.
pub fn with_three_customers() -> Tester {
  waiting = line_with([(3, 51), (1, 150), (2, 250)])
  Tester.new(game_playing(round_with(waiting, jug: 250)))
}

// Playing.

pub fn Tester.press(edit self, keys: Str) {
  @session.send_keys(keys, uses_alt: false)  // as main reads them
  _ = @screen()
}

pub fn Tester.wait(edit self, time: Duration) {
  for _ in 0..time.ms() / ticks.length.ms() {
    @session.advance(ticks.length)
    _ = @screen()
  }
}

// Pedals by the marker alone, with a stroke whenever it's inside the green.
pub fn Tester.pedal_until(edit self, shown: Str) {
  while not @screen().contains(shown) {
    expect @state.screen is :playing
    if @screen().contains("▒█▒") {
      @press(if @state.round.mill.bike.next_foot() is :left { "f" } else { "j" })
    }

    @wait(ticks.length)
  }
}

// Skips the drawing, which is what makes `wait` slow.
pub fn Tester.run_out_round(edit self) {
  while @state.screen is :playing { @state.tick() }
}

// Plays the round that's being briefed, and leaves its report.
pub fn Tester.earn(edit self, coins: Size) {
  play_round_taking(edit @state, coins)
  @press("n")
}

// Closes the round that's being briefed with a minute left, and stays at its report.
pub fn Tester.close_early_taking(edit self, coins: Size) {
  skip_to(edit @state, round_that_took(@state.round, coins, elapsed: 1500))
  @press("px")
  @expect_words(["closed with 1:00 left", "= {coins} coins"])
}

// Looking at what happened.

pub fn Tester.screen(edit self) -> Text {
  @session.render((edit provider) => with ui.View = edit provider { show(edit @state) }).text()
}

// The screen, with single spaces between its words.
pub fn Tester.words(edit self) -> Text { single_spaced(@screen()) }

pub fn Tester.orders(self) -> List<Int> {
  @state.round.line.waiting.map(customer => customer.cups_wanted)
}

pub fn Tester.expect_words(edit self, phrases: [Str]) {
  shown = @words()
  expect phrases.filter(phrase => not shown.contains(phrase)) == []
}

pub fn Tester.expect_purse_after(edit self, keys: Str, coins: Int) {
  @press(keys)
  expect @screen().contains("Your purse holds {coins} coins.")
}

// The program is still running, and the round goes on from where it was, after P if it's paused.
pub fn Tester.can_go_on_with(edit self, start: Game) -> Bool {
  if @state.screen is :paused { @press("p") }
  not @session.has_quit()
    and @state.screen is :playing
    and @state.round.elapsed == start.round.elapsed
}
