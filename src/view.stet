// Which screen is shown, and what each key does.
import extra/term_ui as ui
import extra/tui { Frame }
import ./bike { Foot }
import ./coach
import ./dashboard
import ./game { Game, Screen }
import ./mill { Action, is_pedaled_by, is_unpedaled, is_unworked }
import ./pages
import ./paint
import ./report { Report }
import ./round { is_closed_as_it_stood }
import ./scene
import ./ticks
import ./upgrades { Item }

table action_for(key: tui.Key) -> Action? {
  :left or :char('f')  => :pedal(:left)
  :right or :char('j') => :pedal(:right)
  :up or :char('k')    => :shift_up
  :down or :char('d')  => :shift_down
  :char(' ')           => :throw_belt
  :enter               => :load_press
  else                 => none
}

table key_help(screen: Screen) -> Str {
  :title    => "Enter begin   Q quit"
  :briefing => "←→ pedal to start   Q quit"
  :playing  => "←→ pedal   ↑↓ gear   Space belt   Enter load   Tab to back   P pause or quit"
  :paused   => "P resume   R restart round   X close early   Q quit"
  :report   => "N next   R retry round   Q quit"
  :market   => "Number keys buy or return   Enter go on   Q quit"
  :results  => "Enter play again   Q quit"
}

// What came of a key. One that's `ignored` means nothing on this screen.
type Response = handled | ignored | quit

pub fn show(edit state: Game) {
  ui.with_size((columns, rows) => {
    has_room = columns >= paint.columns and rows >= paint.rows
    ui.intercept_keys(event => {
      key = plain_key(event) else return false
      response = if has_room { handle_key(edit state, key) } else { handle_key_without_room(key) }
      if response is :quit { ui.quit() }
      response is not :ignored
    })

    if has_room { play(edit state) } else { ask_for_room() }
  })
}

// A capital counts as its small letter, so that Caps Lock changes nothing.
fn plain_key(event: tui.Event) -> tui.Key? {
  :key(key, :plain) = event else return none
  if key is :char(letter) { :char(letter.lower_ascii()) } else { key }
}

fn ask_for_room() {
  ui.text(
    "The mill needs {paint.columns} columns and {paint.rows} rows. Enlarge the window, or press Q to quit."
  )
}

fn play(edit state: Game) {
  if state.screen is :playing and ui.every("tick", ticks.length) { state.tick() }

  ui.canvas((edit frame) => {
    left = max(frame.columns - paint.columns, 0) / 2
    top = max(frame.rows - paint.rows, 0) / 2
    frame.put_frame(left, top, draw(state))
  })
}

spec fn foot_on(key: tui.Key) -> Foot? {
  match key {
    :left | :char('f') => :left
    :right | :char('j') => :right
    else => none
  }
}

// The game stands still while the window is too small, so Q quits even in mid-round.
table handle_key_without_room(key: tui.Key) -> Response {
  :char('q') => :quit
  else       => :ignored
}

fn handle_key(edit state: Game, key: tui.Key) -> Response {
  spec was = (old state).round.mill

  // No key drives a machine, and only a pedal's key adds energy: one stroke, with its own foot.
  claim state.round.is_fresh() or is_unworked(was, state.round.mill)
  claim state.round.is_fresh()
    or is_unpedaled(was, state.round.mill)
    or (foot_on(key) is some(foot) and is_pedaled_by(was, state.round.mill, :pedal(foot)))

  // During play, the worst that a key can do to the round is to pause it.
  claim if old state.screen is :playing {
    state.screen is :playing | :paused and state.round.elapsed == old state.round.elapsed
  }

  // Q asks to quit, except during play. No other key does.
  claim (result is :quit) == (key is :char('q') and old state.screen is not :playing)

  // X closes the stall during a pause. No other key does, and X does nothing on any other screen.
  spec is_closing = old state.screen is :paused and key is :char('x')
  claim if is_closing {
    state.screen is :report
      and state.round.is_closed_early
      and is_closed_as_it_stood(old state.round, state.round)
  } else {
    state.round.is_fresh() or state.round.is_closed_early == old state.round.is_closed_early
  }

  claim if key is :char('x') and not is_closing { identical(state, old state) }

  // C has to stay unused, since a → whose bytes arrive apart reads as Esc and then C.
  claim if key is :char('c') { identical(state, old state) }

  // No key adds, drops or changes a customer in a round that goes on, and only Tab moves one.
  spec waiting = (old state).round.line.waiting
  claim if key is :tab {
    is_permutation(state.round.line.waiting, waiting)
  } else {
    is_closing or state.round.is_fresh() or state.round.line.waiting == waiting
  }

  match (state.screen, key) {
    // Q is next to Tab, so it mustn't quit while the round is running.
    (:playing, :char('q')) => return :ignored
    (_, :char('q')) => return :quit
    (:title | :market | :results, :enter) => state.proceed()
    (:playing, :char('p') | :escape) => state.pause()
    (:playing, :tab) => state.send_front_back()
    (:paused, :char('p') | :escape) => state.proceed()
    // A split arrow reads as Esc and then A, B, C or D, so none of those may end a round.
    (:paused, :char('x')) => state.close_early()
    // No key that works the mill may leave the report, since a round ends in mid-stroke.
    (:report, :char('n')) => state.proceed()
    (:paused | :report, :char('r')) => state.retry()
    (:market, :char(typed)) => {
      item = Item.all.first_where(listed => listed.key == typed) else return :ignored
      state.trade(item)
    }
    (:briefing | :playing, _) => {
      action = action_for(key) else return :ignored
      if state.screen is :briefing and action is :pedal(_) { state.proceed() }
      state.act(action)
    }
    else => return :ignored
  }

  :handled
}

fn draw(state: Game) -> Frame {
  var frame = paint.blank_screen()
  if state.screen is not :report | :market | :results {
    frame.put_frame(0, 1, scene.draw(state.round))
  }

  match state.screen {
    :title => pages.draw_instructions(edit frame)
    :briefing => pages.draw_briefing(edit frame, state.round.stage, state.round.upgrades)
    :playing | :paused => {
      dashboard.draw_score(edit frame, state.round)
      dashboard.draw_gauges(edit frame, state.round.mill)
      draw_advice(edit frame, state)
    }
    :report => pages.draw_report(edit frame, Report.new(state.round))
    :market => pages.draw_market(edit frame, state)
    :results => pages.draw_results(edit frame, state.reports, state.best_total)
  }

  paint.write_centered(edit frame, paint.rows - 1, key_help(state.screen), paint.gray)
  frame
}

fn draw_advice(edit frame: Frame, state: Game) {
  row = paint.rows - 2
  if state.screen is :paused {
    return paint.write_centered(edit frame, row, "PAUSED", paint.amber)
  }

  advice = coach.advice(state.round.mill)
  paint.write_centered(
    edit frame,
    row,
    advice.words,
    if advice.is_urgent { paint.red } else { paint.tan },
  )
}
