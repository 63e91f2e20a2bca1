import ./player { Player }

test "the picture shows where the belt is" {
  var current = Round.new(:morning, 1)
  on_grinder = draw(current).text()
  current.act(:throw_belt)
  expect draw(current).text() != on_grinder

  current.act(:throw_belt)
  expect draw(current).text() == on_grinder
}

test "the picture keeps moving through a round in which cloths burst" {
  rash = Player { fineness: 60, watches_pressure: false }
  var current = Round.new(:evening, 1), previous = ""
  while not current.is_over() {
    for action in rash.actions(current.mill) { current.act(action) }
    current.tick()
    if current.elapsed % 20 == 0 {
      shown = draw(current).text()
      expect shown != previous
      previous = shown
    }
  }

  expect current.mill.press.bursts > 0
}
