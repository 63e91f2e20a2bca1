test "a line is drawn two pixels to a cell, and is cut off at the edges" {
  var picture = Picture.new(4, 2)
  picture.line((-2, -2), (9, 9), 1)
  expect picture.to_frame(0).text().lines() == ["▀▄", "  ▀▄"]
}

test "a ring is hollow" {
  var picture = Picture.new(5, 3)
  picture.ring((2, 2), 2, 2, 1)
  expect picture.to_frame(0).text().lines() == ["▄▀▀▀▄", "█   █", " ▀▀▀"]
}

test "what's behind a sprite shows through its gaps" {
  var picture = Picture.new(3, 1)
  picture.fill((0, 1), 3, 1, 1)
  picture.sprite((0, 0), ["x x", "   "], letter => if letter == 'x' { 1 } else { none })
  expect picture.to_frame(0).text().lines() == ["█▄█"]
}

expect on_circle((10, 10), 5, 90) == (10, 15)
expect points_between((3, 4), (3, 4)) == [(3, 4)]
