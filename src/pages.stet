// The screens between rounds.
import extra/tui { Color, Frame }
import ./game { Game }
import ./paint {
  Area, amber, bar, coins, cream, gray, green, milliliters, red, slate, tan, write, write_centered,
}
import ./report { EffortAccount, JuiceAccount, Report, Ribbon }
import ./round { Stage }
import ./takings { Coins, Takings }
import ./upgrades { Item, Upgrades }
import ./wheel { Energy }

// This takes the place of the gauges, and of the grass above them.
const notice = Area { column: 0, row: 14, width: paint.columns, height: 9 }

// This hangs in the sky above the place where the customers will stand.
const price_board = Area { column: 59, row: 2, width: 21, height: 7 }

const instructions: [(Str, Str); 7] = [
  ("← → or F J", "Pedal with each foot in turn, as the marker reaches the green."),
  ("↓ ↑ or D K", "Change gear. The beat quickens with the wheel, until you shift."),
  ("Space", "Throw the belt between the grinder and the press."),
  ("Enter", "Load the press with fresh pulp, and throw out the old."),
  ("", "Fine pulp gives more juice, but drains slowly. Squeeze it too"),
  ("", "fast, and the cloth bursts. A tight press drips by itself."),
  ("Tab", "Send the front customer to the back of the line."),
]

table story(stage: Stage) -> [Str; 2] {
  :morning => ["The gates are open, and nobody's in a hurry.", "Try a medium grind. Tighten the press, then grind more while it drips."]
  :noon    => ["The band has stopped, and everyone's thirsty at once.", "Apples are plentiful and time isn't. Grind coarse, and don't wait for dregs."]
  :evening => ["The lanterns are lit, and the cart is nearly empty.", "Every drop counts now. Grind fine, and press gently."]
}

table ribbon_color(ribbon: Ribbon?) -> Color {
  none         => gray
  some(:white) => cream
  some(:red)   => red
  some(:blue)  => paint.blue
}

fn ribbon_name(ribbon: Ribbon?) -> Text {
  if ribbon is some(won) { "★ {won.name} ribbon" } else { "no ribbon" }
}

pub fn draw_instructions(edit frame: Frame) {
  write_centered(edit frame, 0, "P E D A L   P O W E R   C I D E R", amber)
  paint.panel(edit frame, notice, "How to work the mill", slate)
  for index, (keys, meaning) in instructions {
    write(edit frame, 2, notice.row + 1 + index, keys, amber)
    write(
      edit frame,
      15,
      notice.row + 1 + index,
      meaning,
      if keys.is_empty() { tan } else { cream },
    )
  }

  draw_prices(edit frame)
}

fn draw_prices(edit frame: Frame) {
  left = price_board.column + 2
  paint.panel(edit frame, price_board, "Coins", slate)
  write(edit frame, left, price_board.row + 1, "Each cup       +{takings.cup_price}")
  write(edit frame, left, price_board.row + 2, "Filled order   +{takings.tip}")
  write(edit frame, left, price_board.row + 3, "Burst cloth    -{takings.cloth_cost}")
  write(edit frame, left, price_board.row + 4, "Improve the mill", tan)
  write(edit frame, left, price_board.row + 5, "at the market.", tan)
}

pub fn draw_briefing(edit frame: Frame, stage: Stage, owned: Upgrades) {
  write_centered(edit frame, 0, "Round {Int(stage) + 1} of {Stage.all.size}", amber)
  paint.panel(edit frame, notice, stage.title, slate)
  for index, line in story(stage) { write(edit frame, 2, notice.row + 1 + index, line) }

  write(
    edit frame,
    2,
    notice.row + 4,
    "You have {stage.crates_with(owned)} crates. Customers will wait {stage.patience} seconds.",
    tan,
  )
  names = Item.all.filter(item => owned.has(item)).map(item => item.title.lower_ascii())
  if not names.is_empty() {
    write(edit frame, 2, notice.row + 5, "You own: {names.join(", ")}.", tan)
  }

  for index, ribbon in Ribbon.all {
    goal = "{ribbon_name(ribbon)}: {report.cups_for(stage, ribbon)} cups"
    write(edit frame, 2 + 26 * index, notice.row + 7, goal, ribbon_color(ribbon))
  }
}

pub fn draw_report(edit frame: Frame, outcome: Report) {
  write_centered(edit frame, 1, "{outcome.stage.title}: {ending(outcome)}", amber)
  write_centered(edit frame, 2, ribbon_name(outcome.ribbon()), ribbon_color(outcome.ribbon()))

  headlines: [(Str, Text); 5] = [
    ("Cups served", "{outcome.cups}"),
    ("Juice left in the pulp", milliliters(outcome.juice.in_pulp)),
    ("Effort wasted", wasted_effort(outcome.effort)),
    ("Orders filled", "{outcome.satisfied} of {outcome.customers}"),
    ("Cloths burst", "{outcome.bursts}"),
  ]
  for index, (label, value) in headlines {
    write_centered(edit frame, 4 + index, label.pad_end(24) + value.pad_start(14))
  }

  write_centered(edit frame, 10, takings_sum(outcome.takings()), amber)
  draw_juice(edit frame, outcome.juice)
  draw_effort(edit frame, outcome.effort)
}

fn ending(outcome: Report) -> Text {
  seconds = outcome.seconds_left else return "time's up!"
  "closed with {paint.clock(seconds)} left"
}

fn takings_sum(earned: Takings) -> Text {
  parts = "{earned.cups} for cups + {earned.tips} for tips - {earned.cloths} for cloths"
  "Takings: {parts} = {coins(earned.total())}"
}

type Share { label: Str, amount: Int, color: Color }

fn draw_juice(edit frame: Frame, juice: JuiceAccount) {
  shares = [
    Share { label: "Served", amount: juice.served, color: green },
    Share { label: "In the jug", amount: juice.stored, color: amber },
    Share { label: "Spilled", amount: juice.spilled, color: red },
    Share { label: "In the pulp", amount: juice.in_pulp, color: tan },
    Share { label: "Not crushed", amount: juice.in_apples, color: gray },
  ]
  draw_account(edit frame, 0, "The apples held", shares, amount => milliliters(amount))
}

fn draw_effort(edit frame: Frame, effort: EffortAccount) {
  shares = [
    Share { label: "Put to work", amount: effort.worked, color: green },
    Share { label: "In the wheel", amount: effort.in_wheel, color: amber },
    Share { label: "Off the beat", amount: effort.wasted.off_beat, color: red },
    Share { label: "Spinning out", amount: effort.wasted.spun_out, color: red },
    Share { label: "Idle machine", amount: effort.wasted.idling, color: red },
    Share { label: "Spent pulp", amount: effort.wasted.spent_pulp, color: red },
    Share { label: "Friction", amount: effort.wasted.friction, color: red },
  ]
  draw_account(edit frame, 40, "You pedaled", shares, amount => kilojoules(amount))
}

fn draw_account(
  edit frame: Frame,
  column: Int,
  title: Str,
  shares: [Share],
  format: fn(Int) -> Text,
) {
  total = shares.sum(share => share.amount)
  area = Area { column, row: 12, width: 40, height: 10 }
  paint.panel(edit frame, area, "{title} {format(total)}", slate)
  for index, share in shares {
    row = area.row + 2 + index
    write(edit frame, column + 2, row, share.label.pad_end(12) + format(share.amount).pad_start(10))
    if total > 0 {
      write(edit frame, column + 25, row, bar(share.amount, total, 13), share.color)
    }
  }
}

pub fn draw_market(edit frame: Frame, state: Game) {
  write_centered(edit frame, 1, "The market", amber)
  write_centered(edit frame, 3, "Your purse holds {coins(state.purse())}.")

  items = Item.all.filter(item => state.offer(item) is not :not_offered)
  area = Area { column: 4, row: 5, width: 72, height: 3 * items.size + 3 }
  paint.panel(edit frame, area, "Yours for the rest of the day", slate)
  for index, item in items {
    row = area.row + 2 + 3 * index
    write(edit frame, 8, row, "{item.key}", amber)
    write(edit frame, 12, row, item.title.pad_end(18) + coins(item.price))
    write(edit frame, 12, row + 1, item.effect, tan)
    match state.offer(item) {
      :bought => write(edit frame, 44, row, "Bought ({item.key} returns it)", green)
      :owned => write(edit frame, 44, row, "Owned", green)
      :for_sale | :not_offered => {}
    }
  }

  if state.shortfall is some(needed) {
    words = "You need {needed.with_noun("more coin", "more coins")}."
    write_centered(edit frame, area.row + area.height + 1, words, red)
  }
}

pub fn draw_results(edit frame: Frame, reports: [Report], best_total: Coins) {
  write_centered(edit frame, 1, "The fair is over", amber)
  paint.panel(edit frame, Area { column: 0, row: 3, width: 80, height: 11 }, "Your day", slate)
  write(edit frame, 2, 5, results_row("", "Cups", "Left in pulp", "Effort wasted", "Takings"), gray)
  for index, outcome in reports {
    row = 7 + 2 * index
    in_pulp = milliliters(outcome.juice.in_pulp)
    wasted = wasted_effort(outcome.effort)
    earned = "{outcome.takings().total()}"
    write(
      edit frame,
      2,
      row,
      results_row(outcome.stage.title, "{outcome.cups}", in_pulp, wasted, earned),
    )
    write(edit frame, 64, row, ribbon_name(outcome.ribbon()), ribbon_color(outcome.ribbon()))
  }

  cups = reports.sum(outcome => outcome.cups)
  total = report.total_takings(reports)
  write_centered(edit frame, 15, "You served {cups.with_noun("cup", "cups")} today.")
  write_centered(
    edit frame,
    17,
    "Total takings: {coins(total)}     Best total: {coins(best_total)}",
  )
  if reports.all(outcome => outcome.ribbon() == :blue) {
    write_centered(edit frame, 19, "★ ★ ★  Best in show  ★ ★ ★", paint.blue)
  }

  if total >= report.champion_total {
    write_centered(edit frame, 21, "★ ★ ★  Grand champion  ★ ★ ★", amber)
  }
}

fn results_row(stage: Str, cups: Str, in_pulp: Str, wasted: Str, earned: Str) -> Text {
  stage.pad_end(14)
    + cups.pad_start(5)
    + in_pulp.pad_start(15)
    + wasted.pad_start(16)
    + earned.pad_start(10)
}

fn kilojoules(energy: Energy) -> Text { "{(F64(energy) / 1e6).to_fixed(1)} kJ" }

fn wasted_effort(effort: EffortAccount) -> Text {
  wasted = effort.wasted.total()
  if wasted == 0 { "none" } else { "{kilojoules(wasted)} ({100 * wasted / effort.total()}%)" }
}
