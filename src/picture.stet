// Pixel art for a terminal, with two pixels to a cell.
import extra/tui { Frame, Style }

pub type Point = (Int, Int)

// One of the terminal's 256 numbered colors.
pub type Ink = u8

pub type Picture { width: Size, height: Size, pixels: List<Ink?> }

pub fn Picture.new(columns: Size, rows: Size) -> Picture {
  Picture { width: columns, height: 2 * rows, pixels: List.filled(2 * columns * rows, none) }
}

// Anything outside the picture is left out.
pub fn Picture.dot(edit self, x: Int, y: Int, ink: Ink) {
  if 0 <= x < @width and 0 <= y < @height { @pixels[y * @width + x] = ink }
}

pub fn Picture.fill(edit self, corner: Point, width: Int, height: Int, ink: Ink) {
  for y in 0..height {
    for x in 0..width { @dot(corner.0 + x, corner.1 + y, ink) }
  }
}

pub fn Picture.line(edit self, from: Point, to: Point, ink: Ink) {
  for (x, y) in points_between(from, to) { @dot(x, y, ink) }
}

// Draws the pixels whose distance from the center rounds to between the two radii.
pub fn Picture.ring(edit self, center: Point, inner: Int, outer: Int, ink: Ink) {
  for y in -outer..=outer {
    for x in -outer..=outer {
      if inner <= nearest(F64(x * x + y * y).sqrt()) <= outer {
        @dot(center.0 + x, center.1 + y, ink)
      }
    }
  }
}

// Draws a pixel for each letter that has an ink.
pub fn Picture.sprite(edit self, corner: Point, art: [Str], ink_for: fn(u8) -> Ink?) {
  for y, row in art {
    for x, letter in row.bytes {
      if ink_for(letter) is some(ink) { @dot(corner.0 + x, corner.1 + y, ink) }
    }
  }
}

// Empty pixels always take a cell's background, so a terminal without color still shows outlines.
pub fn Picture.to_frame(self, background: Ink) -> Frame {
  var frame = Frame.new((@width, @height / 2))
  for row in 0..@height / 2 {
    for column in 0..@width {
      at = 2 * row * @width + column
      (glyph, front, back) = match (@pixels[at], @pixels[at + @width]) {
        (none, none) => (" ", background, background)
        (some(upper), none) => ("▀", upper, background)
        (none, some(lower)) => ("▄", lower, background)
        (some(upper), some(lower)) => (if upper == lower { "█" } else { "▀" }, upper, lower)
      }

      frame.put(column, row, glyph, Style { color: :numbered(front), background: :numbered(back) })
    }
  }

  frame
}

pub fn points_between(from: Point, to: Point) -> List<Point> {
  (across, down) = (to.0 - from.0, to.1 - from.1)
  steps = max(across.abs(), down.abs())
  if steps == 0 { return [from] }

  List.filled_by(steps + 1, step => {
    share = F64(step) / F64(steps)
    (from.0 + nearest(F64(across) * share), from.1 + nearest(F64(down) * share))
  })
}

// The angle goes clockwise from the right.
pub fn on_circle(center: Point, radius: Int, degrees: Int) -> Point {
  angle = F64(degrees).to_radians()
  (center.0 + nearest(F64(radius) * angle.cos()), center.1 + nearest(F64(radius) * angle.sin()))
}

fn nearest(value: F64) -> Int {
  value.round().to_int() else panic("a coordinate is out of range")
}
