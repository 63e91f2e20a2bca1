import ./bike { Foot, bike_at }
import ./player { Player }
import ./press { Cloth, press_at }
import ./round { Stage }
import ./upgrades { Upgrades }
import ./words { single_spaced }

// What a player can see of the pressure gauge. Its length is in eighths of a cell.
data SeenGauge { length: Int, color: Color }

table eighths_in(glyph: Char) -> Int {
  '▏'  => 1
  '▎'  => 2
  '▍'  => 3
  '▌'  => 4
  '▋'  => 5
  '▊'  => 6
  '▉'  => 7
  '█'  => 8
  else => 0
}

fn cells_in(frame: Frame, row: Int) -> List<(Char, Color)> {
  var cells = List<(Char, Color)>()
  for run in frame.runs()[row] {
    for glyph in run.text.chars { cells.push((glyph, run.style.color)) }
  }

  cells
}

// The gauge is 24 cells of row 16, and the last 6 of them are the red.
fn read_gauge(frame: Frame) -> SeenGauge {
  cells = cells_in(frame, 16)
  color = cells[54].1
  expect cells[54..72].all(cell => cell.1 == color) and cells[72..78].all(cell => cell.1 == red)
  SeenGauge { length: cells[54..78].sum(cell => eighths_in(cell.0)), color }
}

fn gauge_at(pressure: Int, cloth: Cloth = :plain) -> SeenGauge {
  var frame = paint.blank_screen()
  draw_press(edit frame, press_at(pressure, cloth))
  read_gauge(frame)
}

test gauge_at {
  0       => SeenGauge { length: 0, color: green }
  150_000 => SeenGauge { length: 72, color: green }
  300_000 => SeenGauge { length: 144, color: amber }
  300_001 => SeenGauge { length: 145, color: red }
  350_000 => SeenGauge { length: 168, color: red }
  400_000 => SeenGauge { length: 192, color: red }
  900_000 => SeenGauge { length: 192, color: red }
}

fn strong_gauge_at(pressure: Int) -> SeenGauge { gauge_at(pressure, :strong) }

test strong_gauge_at {
  200_000 => SeenGauge { length: 72, color: green }
  320_000 => SeenGauge { length: 116, color: green }
  320_001 => SeenGauge { length: 116, color: amber }
  400_000 => SeenGauge { length: 144, color: amber }
  400_001 => SeenGauge { length: 145, color: red }
  500_000 => SeenGauge { length: 180, color: red }
}

test "the gauge turns amber above four fifths of the safe pressure" {
  expect gauge_at(240_000).color == green and gauge_at(240_001).color == amber
}

test "the cloth is strained or burst only after the drawn gauge was in the red" {
  rash = Player { fineness: each(30, 100), watches_pressure: false }
  var machines = Mill.new(8, Upgrades { has_cloth: each(false, true) })
  var frame = paint.blank_screen()
  while machines.press.bursts < 2 {
    rash.work(edit machines)
    draw_gauges(edit frame, machines)
    seen = read_gauge(frame)
    was = copy machines.press
    machines.tick()

    is_harmed = machines.press.strain > was.strain or machines.press.bursts > was.bursts
    expect is_harmed == (seen.color == red) and is_harmed == (seen.length > 144)
  }
}

// The text in an area, with single spaces between its words.
fn words_in(frame: Frame, area: Area) -> Text {
  var inside = ""
  for line in frame.text().lines()[area.row..area.row + area.height] {
    for column, glyph in line.char_list() {
      if 0 < column - area.column < area.width - 1 { inside.push_char(glyph) }
    }

    inside.add(" ")
  }

  single_spaced(inside)
}

fn expect_grinder(shown: Str, machine: Grinder) {
  expect shown.contains("No apples left") == (machine.crates == 0)
  if machine.crates == 0 { return }

  expect shown.contains("Spare crates {machine.crates - 1} ")
  fineness = machine.fineness() else {
    crushed_at = if machine.blades is :sharp { 250_000 } else { 500_000 }
    expect shown.contains("{bar(machine.work, crushed_at, 19)} Crushing apples")
    return
  }

  expect shown.contains("{bar(fineness, 100, 19)} Ready: {grind_name(fineness)} {fineness}%")
  expect shown.contains("Can give {(1200 + 15 * fineness).with_commas()} ml")
}

fn expect_press(shown: Str, machine: Press) {
  expect shown.contains("Empty") == (machine.pulp is none)
  batch = machine.pulp else return
  expect shown.contains(
    " {machine.pressure / 1000} kPa flow {batch.flow(machine.pressure, machine.rack) / 40} ml/s"
  )
  expect shown.contains(
    "Can give {batch.free.with_commas()} ml Pulp {grind_name(batch.fineness)} {batch.fineness}%"
  )
  expect shown.contains(
    if machine.mending > 0 {
      "BURST! New cloth in {machine.mending.ceil_div(25)} s"
    } else {
      "Strain {bar(machine.strain, 1_200_000, 15)}"
    }
  )
}

test "every figure on the dashboard is the round's own, all through a rash round" {
  rash = Player { fineness: 60, watches_pressure: false }
  owned = each(Upgrades {}, Upgrades { has_blades: true, has_rack: true })
  var current = Round.new(each(Stage.morning, :evening), 1, owned)
  while not current.is_over() {
    rash.play_tick(edit current)
    if current.elapsed % 13 != 0 { continue }

    machines = current.mill
    var frame = paint.blank_screen()
    draw_score(edit frame, current)
    draw_gauges(edit frame, machines)
    expect_grinder(words_in(frame, grinder_panel), machines.grinder)
    expect_press(words_in(frame, press_panel), machines.press)

    rpm = machines.wheel.rpm()
    expect words_in(frame, pedal_panel).contains("Wheel {bar(rpm, 400, 11)} {rpm} rpm")

    seconds = 120 - current.elapsed / 25
    score = single_spaced(frame.text().lines()[0])
    expect score.contains("Cups {current.line.cups_served} ")
    expect score.ends_with(
      "Jug {machines.jug.with_commas()} ml In line {current.line.waiting.size} {seconds / 60}:{(seconds % 60).zero_pad(2)}"
    )

    earned = 2 * current.line.cups_served + 3 * current.line.satisfied
    takings = max(earned - 5 * machines.press.bursts, 0)
    expect frame.text().lines()[1].starts_with(" Takings {takings} coin")
    expect frame.text().lines()[1].contains("Wants") == not current.line.waiting.is_empty()
  }

  expect current.mill.press.bursts > 0
}

test "the goal is the next ribbon up" {
  player = Player { fineness: 55, dregs: 450 }
  var current = Round.new(:morning, 1)
  while not current.is_over() {
    player.play_tick(edit current)
    expect next_goal(current) == match current.line.cups_served {
      0..=8 => "white ribbon at 9"
      9..=14 => "red ribbon at 15"
      15..=20 => "blue ribbon at 21"
      else => "blue ribbon won!"
    }
  }
}

fn clock_after(elapsed: Int) -> (Text, Color) {
  var frame = paint.blank_screen()
  draw_score(edit frame, Player { fineness: 50 }.play(:morning, ticks: elapsed))
  cells = cells_in(frame, 0)[75..79]
  expect cells.all(cell => cell.1 == cells[0].1)
  (cells.map(cell => "{cell.0}").join(""), cells[0].1)
}

test clock_after {
  2624 => ("0:16", :numbered(230))
  2625 => ("0:15", :numbered(203))
  2999 => ("0:01", :numbered(203))
}

// The marker's place on its track, from the left, and how it looks.
fn read_marker(pedals: Bike) -> (Int, Char, Color) {
  var frame = paint.blank_screen()
  draw_beat(edit frame, 2, pedals)
  track = cells_in(frame, 16)[4..25]
  expect track.count(cell => cell.0 is '·' | '▒') == 20

  place = track.find_where(cell => cell.0 is not '·' | '▒') else panic("there's no marker")
  (place, track[place].0, track[place].1)
}

test "a stroke with the marker in the green is on the beat, until the marker turns amber" {
  var pedals = Bike.new()
  _ = pedals.pedal(:left, 0)
  rpm = each(0, 130, 160)
  while not pedals.is_resting() {
    pedals.tick(rpm)
    (marker, _, color) = read_marker(pedals)

    var struck = copy pedals
    _ = struck.pedal(:right, rpm)
    expect (color == amber) == (struck.last_timing == :late)
    if marker >= 12 {
      expect struck.last_timing != :early
    } else if marker < 11 {
      expect struck.last_timing == :early
    }
  }
}

test "at every phase, the marker's shape alone says whether a stroke would be too late" {
  last_foot: Foot? = each(none, some(Foot.left), some(Foot.right))
  for phase in 0..=bike.max_phase {
    var pedals = bike_at(phase, last_foot)
    (_, glyph, _) = read_marker(pedals)
    _ = pedals.pedal(pedals.next_foot(), 0)
    expect (phase, glyph) == (phase, if pedals.last_timing == :late { '!' } else { '█' })
  }
}

test "the marker is solid at 30% past the beat, `!` after that, and solid after the next stroke" {
  expect read_marker(bike_at(1300, :left)) == (20, '█', cream)

  var pedals = bike_at(each(1301, bike.max_phase), :left)
  expect read_marker(pedals) == (20, '!', amber)

  _ = pedals.pedal(:right, 0)
  expect read_marker(pedals) == (20, '█', cream)
}

test grind_name {
  29  => "coarse"
  30  => "medium"
  64  => "medium"
  65  => "fine"
  100 => "purée"
}
