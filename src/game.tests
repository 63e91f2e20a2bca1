import ./round { round_that_took }

pub fn game_playing(current: Round) -> Game {
  Game { ..Game.new(1), screen: :playing, round: current }
}

fn briefed_game() -> Game {
  var game = Game.new(1)
  game.proceed()
  game
}

fn Game.sit_out_round(edit self) {
  @proceed()
  for _ in 0..round.length { @tick() }
}

// Goes from a briefing to the report of a round that took this much.
pub fn play_round_taking(edit game: Game, coins: Size) {
  expect game.screen is :briefing
  game.proceed()
  game.round = round_that_took(game.round, coins)
  game.tick()
}

test "a day has three rounds and their results, and then starts afresh" {
  var game = briefed_game()
  for stage in Stage.all {
    expect game.screen is :briefing and game.round.stage == stage
    game.sit_out_round()
    expect game.screen is :report
    game.proceed()
    if stage is not :evening {
      expect game.screen is :market
      game.proceed()
    }
  }

  expect game.screen is :results and game.reports.map(done => done.stage) == Stage.all
  game.proceed()
  expect game.screen is :briefing and game.round.stage is :morning and game.reports.is_empty()
}

test "the mill and the clock stand still during a briefing or a pause" {
  var game = briefed_game()
  if each(false, true) {
    game.proceed()
    game.pause()
  }

  game.act(:pedal(:left))
  game.tick()
  expect game.round.elapsed == 0 and game.round.mill.wheel.pedaled == 0
}

test "a round that's retried doesn't count" {
  var game = briefed_game()
  game.sit_out_round()
  game.retry()
  expect game.screen is :briefing and game.reports.is_empty()
  expect game.round.stage is :morning and game.round.elapsed == 0
}
