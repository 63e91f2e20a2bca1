import ./dashboard
import ./line { line_with }
import ./player { Player }
import ./round { round_with }

test "the picture shows where the belt is" {
  var current = Round.new(:morning, 1)
  on_grinder = draw(current).text()
  current.act(:throw_belt)
  expect draw(current).text() != on_grinder

  current.act(:throw_belt)
  expect draw(current).text() == on_grinder
}

test "the picture keeps moving through a round in which cloths burst" {
  rash = Player { fineness: 60, watches_pressure: false }
  var current = Round.new(:evening, 1), previous = ""
  while not current.is_over() {
    rash.play_tick(edit current)
    if current.elapsed % 20 == 0 {
      shown = draw(current).text()
      expect shown != previous
      previous = shown
    }
  }

  expect current.mill.press.bursts > 0
}

test "a customer's cups turn red with under 8 seconds left, while the score still says 8" {
  var current = round_with(line_with([(3, 8 * ticks.per_second)]), jug: 0)
  for ink in [Ink(214), 196] {
    // Their three cups are in column 66, one to a row.
    for runs in draw(current).runs()[4..7] {
      colors = runs.flat_map(run => run.text.char_list().map(_ => run.style.color))
      expect colors[66] == :numbered(ink)
    }

    var frame = paint.blank_screen()
    dashboard.draw_score(edit frame, current)
    expect frame.text().contains("leaves in 8 s")
    current.tick()
  }
}
