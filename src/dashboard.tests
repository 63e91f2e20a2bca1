import ./player { Player }
import ./pulp { Pulp }

// What a player can see of the pressure gauge. Its length is in eighths of a cell.
data SeenGauge { length: Int, color: Color }

table eighths_in(glyph: Char) -> Int {
  '▏'  => 1
  '▎'  => 2
  '▍'  => 3
  '▌'  => 4
  '▋'  => 5
  '▊'  => 6
  '▉'  => 7
  '█'  => 8
  else => 0
}

// The gauge is 24 cells of row 16, and the last 6 of them are the red.
fn read_gauge(frame: Frame) -> SeenGauge {
  var cells = List<(Char, Color)>()
  for run in frame.runs()[16] {
    for glyph in run.text.chars { cells.push((glyph, run.style.color)) }
  }

  color = cells[54].1
  expect cells[54..72].all(cell => cell.1 == color) and cells[72..78].all(cell => cell.1 == red)
  SeenGauge { length: cells[54..78].sum(cell => eighths_in(cell.0)), color }
}

fn gauge_at(pressure: Int) -> SeenGauge {
  var machine = Press.new(), frame = paint.blank_screen()
  _ = machine.load(Pulp.of_crate(50))
  _ = machine.squeeze(pressure / 2)
  for energy in 1..=3 {
    if machine.pressure < pressure { _ = machine.squeeze(energy) }
  }

  expect machine.pressure == pressure
  draw_press(edit frame, machine)
  read_gauge(frame)
}

test gauge_at {
  0       => SeenGauge { length: 0, color: green }
  150_000 => SeenGauge { length: 72, color: green }
  300_000 => SeenGauge { length: 144, color: amber }
  300_001 => SeenGauge { length: 145, color: red }
  350_000 => SeenGauge { length: 168, color: red }
  400_000 => SeenGauge { length: 192, color: red }
  900_000 => SeenGauge { length: 192, color: red }
}

test "the gauge turns amber above four fifths of the safe pressure" {
  expect gauge_at(240_000).color == green and gauge_at(240_001).color == amber
}

test "the cloth is strained or burst only after the drawn gauge was in the red" {
  rash = Player { fineness: each(30, 100), watches_pressure: false }
  var machines = Mill.new(8), frame = paint.blank_screen()
  while machines.press.bursts < 2 {
    for action in rash.actions(machines) { machines.act(action) }
    draw_gauges(edit frame, machines)
    seen = read_gauge(frame)
    was = copy machines.press
    machines.tick()

    is_harmed = machines.press.strain > was.strain or machines.press.bursts > was.bursts
    expect is_harmed == (seen.color == red) and is_harmed == (seen.length > 144)
  }
}
