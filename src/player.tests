// A player for the tests. It goes by what the screen's gauges show.
import ./bike { Gear }
import ./game { Game }
import ./mill { Action, Machine, Mill }
import ./pulp { Fineness }
import ./round { Round, Stage }
import ./ticks
import ./upgrades { Upgrades }

pub data Player {
  fineness: Fineness,
  // It throws a batch out once this little of its juice can still be pressed.
  dregs: Int = 300,
  // The phase at which it makes a stroke.
  stroke_at: Int = bike.beat - 100,
  changes_gear: Bool = true,
  watches_pressure: Bool = true,
  // It throws the belt off the press at this percentage of the safe pressure.
  eases_at: Int = 95,
  owns: Upgrades = Upgrades {},
}

fn Player.has_batch_ready(self, mill: Mill) -> Bool {
  mill.grinder.fineness() is some(fineness) and fineness >= @fineness
}

fn Player.wanted_belt(self, mill: Mill) -> Machine {
  if mill.press.pulp is none or mill.press.mending > 0 { return :grinder }
  if @is_down_to_dregs(mill) and mill.grinder.crates > 0 { return :grinder }
  if not @watches_pressure { return :press }

  percent = mill.press.pressure * 100 / mill.press.cloth.safe_pressure
  if percent >= @eases_at { :grinder } else if percent < 50 { :press } else { mill.belt }
}

fn Player.is_down_to_dregs(self, mill: Mill) -> Bool { (mill.press.pulp?.free else 0) <= @dregs }

pub fn Player.actions(self, mill: Mill) -> List<Action> {
  var actions = List<Action>()
  if mill.bike.phase >= @stroke_at { actions.push(:pedal(mill.bike.next_foot())) }

  cadence = mill.bike.cadence(mill.wheel.rpm())
  if @changes_gear and cadence > 85 { actions.push(:shift_up) }
  if @changes_gear and cadence < 52 { actions.push(:shift_down) }
  if @has_batch_ready(mill) and @is_down_to_dregs(mill) { actions.push(:load_press) }
  if @wanted_belt(mill) != mill.belt { actions.push(:throw_belt) }
  actions
}

// Leaves the tick to the caller, who can look at the mill in between.
pub fn Player.work(self, edit mill: Mill) {
  for action in @actions(mill) { mill.act(action) }
}

pub fn Player.play_tick(self, edit played: Round) {
  for action in @actions(played.mill) { played.act(action) }
  played.tick()
}

pub fn Player.play_game_tick(self, edit game: Game) {
  for action in @actions(game.round.mill) { game.act(action) }
  game.tick()
}

pub fn Player.play(self, stage: Stage, ticks: Int = round.length, seed: u64 = 1) -> Round {
  var played = Round.new(stage, seed, @owns)
  for _ in 0..ticks { @play_tick(edit played) }
  played
}

pub fn Player.cups_in(self, stage: Stage) -> Int { @play(stage).line.cups_served }

// There are two kinds of mashing. A player who rushes still follows the beat, which quickens with
// the wheel, but always strikes too early in it. One who drums ignores the beat, and goes by the
// clock.

pub fn Player.rushing(self, stroke_at: Int = 300) -> Player {
  require stroke_at < bike.beat - bike.leeway

  Player { ..self, stroke_at }
}

// Holds one gear, and alternates the keys with these gaps, in milliseconds, over and over. It works
// the machines as usual.
pub fn Player.drum(self, stage: Stage, gear: Gear, gaps: [Int]) -> Round {
  var played = Round.new(stage, 1, @owns), strokes = 0, next_stroke_ms = 0
  while played.mill.bike.gear != gear { played.act(:shift_up) }
  while not played.is_over() {
    while next_stroke_ms <= played.elapsed * ticks.length.ms() {
      played.act(:pedal(played.mill.bike.next_foot()))
      next_stroke_ms += gaps[strokes % gaps.size]
      strokes += 1
    }

    for action in @actions(played.mill) {
      if action is :throw_belt | :load_press { played.act(action) }
    }

    played.tick()
  }

  played
}
