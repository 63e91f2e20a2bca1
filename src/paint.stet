// The colors and the small drawing tools that the screens share.
import extra/tui { Color, Frame, Style }
import ./pulp { Juice }
import ./takings { Coins }

pub const columns = 80
pub const rows = 24

pub const backdrop: Color = :numbered(234)
pub const cream: Color = :numbered(230)
pub const gray: Color = :numbered(247)
pub const slate: Color = :numbered(240)
pub const amber: Color = :numbered(214)
pub const green: Color = :numbered(113)
pub const red: Color = :numbered(203)
pub const blue: Color = :numbered(75)
pub const tan: Color = :numbered(180)

// The game brings its own background, so that it reads the same on a light terminal.
pub fn blank_screen() -> Frame {
  var frame = Frame.new((columns, rows))
  for row in 0..rows { write(edit frame, 0, row, " ".repeat(columns)) }
  frame
}

pub fn write(edit frame: Frame, column: Int, row: Int, text: Str, color: Color = cream) {
  frame.put(column, row, text, Style { color, background: backdrop })
}

pub fn write_centered(edit frame: Frame, row: Int, text: Str, color: Color = cream) {
  write(edit frame, (columns - text.char_count()) / 2, row, text, color)
}

pub data Area { column: Int, row: Int, width: Int, height: Int }

pub fn panel(edit frame: Frame, area: Area, title: Str, color: Color) {
  inner_width = area.width - 2
  bottom = area.row + area.height - 1
  write(edit frame, area.column, area.row, "╭{"─".repeat(inner_width)}╮", color)
  for row in area.row + 1..bottom {
    write(edit frame, area.column, row, "│{" ".repeat(inner_width)}│", color)
  }

  write(edit frame, area.column, bottom, "╰{"─".repeat(inner_width)}╯", color)
  write(edit frame, area.column + 2, area.row, " {title} ")
}

// A bar that's `width` cells long. It stops at its end if `amount` is more than `full`.
pub fn bar(amount: Int, full: Int, width: Int) -> Text {
  require amount >= 0 and full > 0

  eighths = min(amount, full) * width * 8 / full
  tip = ["", "▏", "▎", "▍", "▌", "▋", "▊", "▉"][eighths % 8]
  "█".repeat(eighths / 8) + tip + "·".repeat(width - eighths.ceil_div(8))
}

pub fn milliliters(juice: Juice) -> Text { "{juice.with_commas()} ml" }

pub fn coins(amount: Coins) -> Text { amount.with_noun("coin", "coins") }

pub fn clock(seconds: Int) -> Text { "{seconds / 60}:{(seconds % 60).zero_pad(2)}" }

expect bar(0, 8, 4) == "····"
expect bar(3, 8, 4) == "█▌··"
expect bar(9, 8, 4) == "████"
