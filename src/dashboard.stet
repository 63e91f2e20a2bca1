// The score lines and the gauges that are shown during a round.
import extra/tui { Color, Frame }
import ./bike { Bike, Gear, Timing }
import ./grinder { Grinder }
import ./line { Customer }
import ./mill { Mill }
import ./paint { Area, amber, bar, cream, gray, green, milliliters, red, slate, tan, write }
import ./press { Press }
import ./pulp { Fineness }
import ./report { Ribbon }
import ./round { Round }
import ./ticks

const top = 15
const pedal_panel = Area { column: 0, row: top, width: 29, height: 7 }
const grinder_panel = Area { column: 29, row: top, width: 23, height: 7 }
const press_panel = Area { column: 52, row: top, width: 28, height: 7 }

const track_width = 21

// The pressure gauge has this many cells below the red, and this many in it.
const safe_cells = 18
const red_cells = 6
const safe_length = 8 * safe_cells
const red_length = 8 * red_cells

table grind_name(fineness: Fineness) -> Str {
  0..=29  => "coarse"
  30..=64 => "medium"
  65..=99 => "fine"
  100     => "purée"
}

table verdict(timing: Timing) -> (Str, Color) {
  :on_beat    => ("on the beat", green)
  :early      => ("too early", amber)
  :late       => ("too late", amber)
  :wrong_foot => ("other foot!", red)
}

pub fn draw_score(edit frame: Frame, current: Round) {
  cups = current.line.cups_served
  seconds = current.seconds_left()
  write(edit frame, 1, 0, current.stage.title, amber)
  write(edit frame, 18, 0, "Cups {cups}")
  write(edit frame, 26, 0, next_goal(current), gray)
  write(edit frame, 48, 0, "Jug {milliliters(current.mill.jug)}")
  write(edit frame, 63, 0, "In line {current.line.waiting.size}")
  write(edit frame, 75, 0, paint.clock(seconds), if seconds <= 15 { red } else { cream })

  // The second line takes the place of the stall's bunting.
  write(edit frame, 0, 1, " ".repeat(paint.columns))
  write(edit frame, 1, 1, "Takings {paint.coins(current.takings().total())}")
  if current.line.waiting.first() is some(front) {
    words = describe(front)
    write(edit frame, paint.columns - 1 - words.size, 1, words)
  }
}

fn describe(customer: Customer) -> Text {
  cups = customer.cups_wanted.with_noun("cup", "cups")
  "Wants {cups}, leaves in {ticks.to_seconds(customer.patience)} s"
}

fn next_goal(current: Round) -> Text {
  for ribbon in Ribbon.all {
    goal = report.cups_for(current.stage, ribbon)
    if current.line.cups_served < goal { return "{ribbon.name} ribbon at {goal}" }
  }

  "blue ribbon won!"
}

pub fn draw_gauges(edit frame: Frame, machines: Mill) {
  paint.panel(edit frame, pedal_panel, "Pedals", slate)
  draw_pedals(edit frame, machines.bike, machines.wheel.rpm())
  machine_panel(edit frame, grinder_panel, "Grinder", machines.belt is :grinder)
  draw_grinder(edit frame, machines.grinder)
  machine_panel(edit frame, press_panel, "Press", machines.belt is :press)
  draw_press(edit frame, machines.press)
}

fn machine_panel(edit frame: Frame, area: Area, name: Str, has_belt: Bool) {
  if has_belt {
    return paint.panel(edit frame, area, "{name} ══ BELT", amber)
  }

  paint.panel(edit frame, area, name, slate)
}

fn draw_pedals(edit frame: Frame, pedals: Bike, rpm: Size) {
  left = pedal_panel.column + 2
  draw_beat(edit frame, left, pedals)
  if not pedals.is_resting() and pedals.last_timing is some(timing) {
    (words, color) = verdict(timing)
    write(edit frame, left + 12 - words.size / 2, top + 2, words, color)
  }

  gears = Gear.all.map(gear => if gear == pedals.gear { "[{gear.name}]" } else { " {gear.name} " })
  write(edit frame, left, top + 3, "Gear  {gears.join("")}")
  match pedals.suggested_shift(rpm) {
    some(:up) => write(edit frame, left + 6, top + 4, "↑ shift up", amber)
    some(:down) => write(edit frame, left + 6, top + 4, "↓ shift down", amber)
    none => {}
  }

  write(edit frame, left, top + 5, "Wheel {bar(rpm, 400, 11)} {rpm} rpm")
}

// A marker swings from the last foot toward the next, and a stroke is due while it's in the
// shading.
fn draw_beat(edit frame: Frame, left: Int, pedals: Bike) {
  next = pedals.next_foot()
  write(edit frame, left, top + 1, "←", if next is :left { green } else { slate })
  write(
    edit frame,
    left + track_width + 3,
    top + 1,
    "→",
    if next is :right { green } else { slate },
  )

  for step in 0..track_width {
    column = left + 2 + (if next is :right { step } else { track_width - 1 - step })
    if step == track_step(pedals.phase) {
      // Its shape has to show a late stroke too, since a terminal may not show the color.
      (marker, color) = if pedals.timing(next) is :late { ("!", amber) } else { ("█", cream) }
      write(edit frame, column, top + 1, marker, color)
    } else if step > track_step(bike.beat - bike.leeway) {
      write(edit frame, column, top + 1, "▒", green)
    } else {
      write(edit frame, column, top + 1, "·", slate)
    }
  }
}

// The marker waits at the end of the track once a stroke is late.
fn track_step(phase: bike.Phase) -> Int {
  min(phase * track_width / (bike.beat + bike.leeway), track_width - 1)
}

fn draw_grinder(edit frame: Frame, machine: Grinder) {
  left = grinder_panel.column + 2
  width = grinder_panel.width - 4
  if machine.crates == 0 {
    return write(edit frame, left, top + 2, "No apples left", gray)
  }

  if machine.fineness() is some(fineness) {
    write(edit frame, left, top + 1, bar(fineness, pulp.finest, width), tan)
    write(edit frame, left, top + 2, "Ready: {grind_name(fineness)} {fineness}%", green)
    write(edit frame, left, top + 3, "Can give {milliliters(pulp.available_juice(fineness))}")
  } else {
    write(edit frame, left, top + 1, bar(machine.work, machine.blades.crushing_work, width), gray)
    write(edit frame, left, top + 2, "Crushing apples")
  }

  write(edit frame, left, top + 5, "Spare crates {machine.crates - 1}", gray)
}

fn draw_press(edit frame: Frame, machine: Press) {
  left = press_panel.column + 2
  draw_pressure(edit frame, left, machine)
  if machine.pulp is some(batch) {
    write(edit frame, left, top + 2, "{machine.pressure / 1000} kPa")
    write(edit frame, left + 9, top + 2, "flow {machine.flow()} ml/s")
    write(edit frame, left, top + 3, "Can give {milliliters(batch.free)}")
    write(
      edit frame,
      left,
      top + 4,
      "Pulp     {grind_name(batch.fineness)} {batch.fineness}%",
      gray,
    )
  } else {
    write(edit frame, left, top + 2, "Empty", gray)
  }

  if machine.mending > 0 {
    write(
      edit frame,
      left,
      top + 5,
      "BURST! New cloth in {ticks.to_seconds(machine.mending)} s",
      red,
    )
  } else {
    strain = bar(machine.strain, press.bursting_strain, 15)
    write(
      edit frame,
      left,
      top + 5,
      "Strain   {strain}",
      if machine.strain > 0 { red } else { gray },
    )
  }
}

// The bar's length is in eighths of a cell.
data PressureGauge { length: Size, color: Color }

// It rounds up, so that the bar is in the red zone as soon as the cloth is at risk.
fn pressure_gauge(machine: Press) -> PressureGauge {
  spec safe_pressure = machine.cloth.safe_pressure

  // It's red just when the cloth is being strained, by its color and by its length.
  claim (result.color == red) == (machine.pressure > safe_pressure)
  claim (result.length > safe_length) == (machine.pressure > safe_pressure)

  // It never reads low until it's full, and never a whole step high.
  claim result.length * safe_pressure >= machine.pressure * safe_length
    or result.length == safe_length + red_length
  claim (result.length - 1) * safe_pressure < machine.pressure * safe_length

  length = (machine.pressure * safe_length).ceil_div(machine.cloth.safe_pressure)
  color = if machine.is_in_the_red() { red } else if machine.is_tight() { amber } else { green }
  PressureGauge { length: min(length, safe_length + red_length), color }
}

fn draw_pressure(edit frame: Frame, left: Int, machine: Press) {
  gauge = pressure_gauge(machine)
  write(edit frame, left, top + 1, bar(gauge.length, safe_length, safe_cells), gauge.color)

  red_zone = bar(max(gauge.length - safe_length, 0), red_length, red_cells)
  write(edit frame, left + safe_cells, top + 1, red_zone.replace("·", "░"), red)
}
