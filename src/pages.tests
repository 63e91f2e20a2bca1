import ./wheel { Waste }
import ./words { single_spaced }

const sample = Report {
  stage: :morning,
  cups: 15,
  customers: 20,
  satisfied: 7,
  bursts: 1,
  juice: JuiceAccount { served: 3750, stored: 120, spilled: 430, in_pulp: 1700, in_apples: 3000 },
  effort: EffortAccount {
    worked: 5_800_000,
    in_wheel: 1_000_000,
    wasted: Waste {
      off_beat: 400_000,
      spun_out: 300_000,
      friction: 1_600_000,
      idling: 200_000,
      spent_pulp: 700_000,
    },
  },
}

// The text that's drawn, with single spaces between its words.
fn words_of(draw: fn(edit Frame)) -> Text {
  var frame = paint.blank_screen()
  draw(edit frame)
  single_spaced(frame.text())
}

test "the report puts each number beside its own label" {
  shown = words_of((edit frame) => draw_report(edit frame, sample))
  for line in [
    "red ribbon Cups served 15",
    "Juice left in the pulp 1,700 ml",
    "Effort wasted 3.2 kJ (32%)",
    "Orders filled 7 of 20 Cloths burst 1",
    "The apples held 9,000 ml",
    "Served 3,750 ml",
    "In the jug 120 ml",
    "Spilled 430 ml",
    "In the pulp 1,700 ml",
    "Not crushed 3,000 ml",
    "You pedaled 10.0 kJ",
    "Put to work 5.8 kJ",
    "In the wheel 1.0 kJ",
    "Off the beat 0.4 kJ",
    "Spinning out 0.3 kJ",
    "Idle machine 0.2 kJ",
    "Spent pulp 0.7 kJ",
    "Friction 1.6 kJ",
  ] {
    expect shown.contains(line)
  }
}

fn heading(seconds_left: Int?) -> Text {
  var frame = paint.blank_screen()
  draw_report(edit frame, Report { ..sample, stage: :evening, seconds_left })
  frame.text().lines()[1].trim()
}

test heading {
  none => "Last apples: time's up!"
  1    => "Last apples: closed with 0:01 left"
  37   => "Last apples: closed with 0:37 left"
  120  => "Last apples: closed with 2:00 left"
}

test "the report gives the coins for cups, tips and cloths, and the takings" {
  (outcome, line) = each(
    (
      Report { ..sample, cups: 19, satisfied: 8, bursts: 1 },
      "Takings: 38 for cups + 24 for tips - 5 for cloths = 57 coins",
    ),
    (
      Report { ..sample, cups: 1, satisfied: 0, bursts: 2 },
      "Takings: 2 for cups + 0 for tips - 2 for cloths = 0 coins",
    ),
  )
  expect words_of((edit frame) => draw_report(edit frame, outcome)).contains(line)
}

test "spent pulp is listed just below the idle machine, and the whole account is inside its panel" {
  var frame = paint.blank_screen()
  draw_effort(edit frame, sample.effort)
  lines = frame.text().lines()
  idle = lines.find_where(line => line.contains("│ Idle machine")) else panic("it isn't listed")
  expect lines[idle + 1].contains("│ Spent pulp") and lines[idle + 2].contains("│ Friction")
  expect lines[idle + 3].contains("╰─")
}

test "the results list each round, and three blue ribbons are best in show" {
  mixed =
    words_of((edit frame) => draw_results(edit frame, [sample, Report { ..sample, cups: 21 }], 200))
  expect mixed.contains("Morning stroll 15 1,700 ml 3.2 kJ (32%) 46 ★ red ribbon")
  expect mixed.contains("36 cups") and not mixed.contains("Best in show")

  best = Stage.all.map(stage => Report { ..sample, stage, cups: 31 })
  expect words_of((edit frame) => draw_results(edit frame, best, 234)).contains("Best in show")
}

test "grand champion and best in show are won apart, and can be won together" {
  (cups, satisfied, is_champion, is_best_in_show) =
    each((31, 15, false, true), (31, 16, true, true), (30, 17, true, false))
  day = Stage.all.map(stage => Report { ..sample, stage, cups, satisfied })
  shown = words_of((edit frame) => draw_results(edit frame, day, 400))
  expect shown.contains("Grand champion") == is_champion
  expect shown.contains("Best in show") == is_best_in_show
}

test "the title screen explains Tab and the coins" {
  shown = words_of((edit frame) => draw_instructions(edit frame))
  for line in [
    "Tab Send the front customer to the back",
    "Each cup +2",
    "Filled order +3",
    "Burst cloth -5",
    "at the market",
  ] {
    expect shown.contains(line)
  }
}

test "a briefing gives the round's apples and goals" {
  shown = words_of((edit frame) => draw_briefing(edit frame, :noon, Upgrades {}))
  expect shown.contains("Round 2 of 3") and shown.contains("8 crates")
  expect shown.contains("blue ribbon: 31 cups") and not shown.contains("You own")
}

test "a briefing names just what's owned, and only the last counts the extra crate" (
  owned: Upgrades,
) {
  (stage, crates) = each((Stage.noon, 8), (Stage.evening, if owned.has_crate { 3 } else { 2 }))
  shown = words_of((edit frame) => draw_briefing(edit frame, stage, owned))
  expect shown.contains("You have {crates} crates")
  expect shown.contains("sharp blades") == owned.has_blades
  expect shown.contains("strong cloth") == owned.has_cloth
  expect shown.contains("slatted rack") == owned.has_rack
  expect shown.contains("extra crate") == owned.has_crate
}

test "a report with no effort in it can be drawn" {
  idle = Report { ..sample, effort: EffortAccount { worked: 0, in_wheel: 0, wasted: Waste {} } }
  expect words_of((edit frame) => draw_report(edit frame, idle)).contains("Effort wasted none")
}
