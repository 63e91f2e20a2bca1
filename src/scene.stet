// The picture of the stall: the rider, the wheel, the belt, the machines and the customers.
import extra/tui { Frame }
import ./bike { Bike }
import ./grinder { Grinder }
import ./line { Customer }
import ./mill { Mill }
import ./paint
import ./picture { Ink, Picture, Point, on_circle, points_between }
import ./press { Press }
import ./pulp { Fineness }
import ./round { Round, Stage }
import ./ticks

const rows = 14
const ground = 26

const hub: Point = (22, 17)
const grinder_pulley: Point = (38, 17)
const press_pulley: Point = (51, 4)

const iron: Ink = 235
const steel: Ink = 247
const wood: Ink = 94
const light_wood: Ink = 137
const apple: Ink = 160
const green_apple: Ink = 148
const juice: Ink = 214
const cloth: Ink = 230
const glass: Ink = 195
const denim: Ink = 19
const shaded_denim: Ink = 17
const leather: Ink = 220
const stitching: Ink = 166
const skin: Ink = 223
const grass: Ink = 64
const alarm: Ink = 196

const bright_inks: [Ink; 5] = [203, 221, 78, 177, 231]
const skin_inks: [Ink; 4] = [223, 137, 180, 95]
const hair_inks: [Ink; 3] = [52, 252, 233]

const rider_art: [Str; 10] = [
  "      yy    ",
  "     yyyyy  ",
  "      sss   ",
  "      ss    ",
  "     rrr    ",
  "    rrrrr   ",
  "    rrr rr  ",
  "   rrr    ss",
  "   rrr      ",
  "   ddd      ",
]

const hopper_art: [Str; 4] = ["l         l", "ll       ll", " ll     ll ", "  ll   ll  "]

const apples_art: [Str; 5] = [
  "   rg rr   ", " rrgrrrgrr ", "  grrgrrg  ", "   rgrrr   ", "    rrg    ",
]

const tub_art: [Str; 4] = ["l       l", "l       l", "l       l", "wwwwwwwww"]
const jug_art: [Str; 7] = ["o   o", "o   o", "o   o", "o   o", "o   o", "o   o", "ooooo"]

table ink_for(letter: u8) -> Ink? {
  'd'  => denim
  'g'  => green_apple
  'l'  => light_wood
  'o'  => glass
  'r'  => apple
  's'  => skin
  'w'  => wood
  'y'  => juice
  else => none
}

table sky(stage: Stage) -> Ink {
  :morning => 67
  :noon    => 32
  :evening => 60
}

table pulp_ink(fineness: Fineness) -> Ink {
  0..=29  => 229
  30..=64 => 186
  else    => 179
}

pub fn draw(current: Round) -> Frame {
  machines = current.mill

  // The wheel is drawn far slower than it turns, or its spokes would seem to go backward.
  degrees = machines.wheel.travel / 18

  var picture = Picture.new(paint.columns, rows)
  draw_fairground(edit picture)
  draw_wheel(edit picture, degrees)
  draw_bike(edit picture, machines.bike)
  draw_grinder(edit picture, machines.grinder)
  draw_press(edit picture, machines.press)
  draw_belt(
    edit picture,
    if machines.belt is :grinder { grinder_pulley } else { press_pulley },
    degrees,
  )
  draw_jug(edit picture, machines, current.elapsed)
  for place, customer in current.line.waiting {
    draw_customer(edit picture, 65 + 4 * place, customer)
  }

  draw_spray(edit picture, machines.press)
  picture.to_frame(sky(current.stage))
}

fn draw_fairground(edit picture: Picture) {
  picture.fill((0, ground), paint.columns, 2, grass)
  for flag in 0..paint.columns / 5 {
    ink = bright_inks[flag % bright_inks.size]
    picture.fill((5 * flag + 1, 0), 3, 1, ink)
    picture.dot(5 * flag + 2, 1, ink)
  }
}

fn draw_wheel(edit picture: Picture, degrees: Int) {
  picture.line(hub, (hub.0 - 7, ground - 1), wood)
  picture.line(hub, (hub.0 + 7, ground - 1), wood)
  for spoke in 0..4 {
    picture.line(hub, on_circle(hub, 6, degrees + 90 * spoke), steel)
  }

  picture.ring(hub, 6, 7, iron)
  picture.line(on_circle(hub, 6, degrees), on_circle(hub, 7, degrees), alarm)
}

fn draw_bike(edit picture: Picture, pedals: Bike) {
  crank = (6, 21)
  hip = (4, 15)

  // The cranks make half a turn for each beat, and then wait for the next stroke.
  half_turn = 180 * min(pedals.phase, bike.beat) / bike.beat
  degrees = half_turn + (if pedals.last_foot == :left { 90 } else { 270 })

  draw_leg(edit picture, hip, on_circle(crank, 2, degrees + 180), shaded_denim)
  picture.line(crank, (hub.0 - 8, 20), steel)
  picture.line(hip, (7, ground - 1), iron)
  picture.line((11, 14), (11, ground - 1), iron)
  picture.fill((2, ground - 1), 11, 1, iron)
  picture.fill((2, 16), 3, 1, iron)
  picture.sprite((0, 6), rider_art, ink_for)
  draw_leg(edit picture, hip, on_circle(crank, 2, degrees), denim)
}

fn draw_leg(edit picture: Picture, hip: Point, foot: Point, ink: Ink) {
  knee = ((foot.0 + 10) / 2, foot.1 - 4)
  picture.line(hip, knee, ink)
  picture.line(knee, foot, ink)
  picture.fill(foot, 2, 1, cloth)
}

fn draw_grinder(edit picture: Picture, machine: Grinder) {
  if machine.crates > 0 {
    crushing_work = machine.blades.crushing_work
    crushed = min(machine.work, crushing_work)
    rows_gone = apples_art.size * crushed / crushing_work
    picture.sprite((33, 10 + rows_gone), apples_art[rows_gone..], ink_for)

    depth = 3 * crushed / crushing_work
    picture.fill((35, ground - 1 - depth), 7, depth, pulp_ink(machine.fineness() else 0))
  }

  picture.sprite((33, 11), hopper_art, ink_for)
  picture.fill((33, 15), 11, 5, wood)
  picture.fill((33, 20), 1, 6, wood)
  picture.fill((43, 20), 1, 6, wood)
  picture.sprite((34, 22), tub_art, ink_for)
}

fn draw_press(edit picture: Picture, machine: Press) {
  tray = 17
  height = if machine.pulp is none { 0 } else { 2 + 5 * machine.juice() / pulp.crate_juice }
  plate = if machine.pulp is none { 9 } else { tray - height - 1 }

  picture.fill((46, 7), 1, ground - 7, wood)
  picture.fill((56, 7), 1, ground - 7, wood)
  picture.line(press_pulley, (press_pulley.0, plate), steel)
  picture.fill((46, 7), 11, 1, wood)
  picture.fill((47, plate), 9, 1, iron)
  picture.fill((46, tray), 14, 1, light_wood)

  batch = machine.pulp else return
  if machine.mending == 0 {
    picture.fill((47, plate + 1), 9, height, if machine.is_in_the_red() { alarm } else { cloth })
  }

  for y in plate + 2..tray by 2 { picture.fill((48, y), 7, 1, pulp_ink(batch.fineness)) }
}

fn draw_belt(edit picture: Picture, pulley: Point, degrees: Int) {
  going = points_between((hub.0, hub.1 - 1), (pulley.0, pulley.1 - 1))
  coming = points_between((pulley.0, pulley.1 + 1), (hub.0, hub.1 + 1))
  for index, (x, y) in going + coming {
    is_stitch = (index - degrees / 15).floor_mod(5) == 0
    picture.dot(x, y, if is_stitch { stitching } else { leather })
  }

  for (x, y) in [hub, grinder_pulley, press_pulley] {
    picture.fill((x - 1, y - 1), 3, 3, iron)
    picture.dot(x, y, steel)
  }
}

fn draw_jug(edit picture: Picture, machines: Mill, elapsed: Int) {
  flow = machines.press.flow()
  if flow > 0 {
    gap = if flow > 100 { 1 } else if flow > 30 { 2 } else { 5 }
    for y in 17..ground - 1 {
      if (y - elapsed / 2).floor_mod(gap) == 0 { picture.dot(60, y, juice) }
    }
  }

  depth = (6 * machines.jug).ceil_div(mill.jug_capacity)
  picture.fill((59, ground - 1 - depth), 3, depth, juice)
  picture.sprite((58, ground - jug_art.size), jug_art, ink_for)

  puddle = machines.spilled.isqrt() / 3
  picture.fill((55 - puddle / 2, ground), puddle, 1, juice)
}

// The cups that a customer wants float above them, and turn red when they're about to leave.
fn draw_customer(edit picture: Picture, x: Int, customer: Customer) {
  number = customer.number
  top = 14 + number * 3 % 4
  picture.fill((x, top), 3, 3, hair_inks[number % hair_inks.size])
  picture.fill((x, top + 1), 2, 2, skin_inks[number % skin_inks.size])
  picture.fill((x, top + 3), 3, 19 - top, bright_inks[number % bright_inks.size])
  picture.sprite((x, 22), ["ddd", "d d", "d d", "d d"], ink_for)

  ink = if customer.patience < 8 * ticks.per_second { alarm } else { juice }
  for cup in 1..=customer.cups_wanted { picture.dot(x + 1, top - 2 * cup, ink) }
}

// For the first second after a burst, drops fly out from the press and fall.
fn draw_spray(edit picture: Picture, machine: Press) {
  age = press.mending_ticks - machine.mending
  if age >= ticks.per_second { return }

  for drop in 0..40 {
    (x, y) = on_circle((51, 13), 3 + age * (2 + drop % 4) / 5, 47 * drop)
    picture.dot(x, y + age * age / 50, if drop % 3 == 0 { cloth } else { juice })
  }
}
