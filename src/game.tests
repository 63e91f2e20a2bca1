import ./round { round_that_took }

pub fn game_playing(current: Round) -> Game {
  Game { ..Game.new(1), screen: :playing, round: current }
}

fn briefed_game() -> Game {
  var game = Game.new(1)
  game.proceed()
  game
}

fn Game.sit_out_round(edit self) {
  @proceed()
  for _ in 0..round.length { @tick() }
}

// Goes from a briefing to the report of a round that took this much.
pub fn play_round_taking(edit game: Game, coins: Size) {
  expect game.screen is :briefing
  game.proceed()
  game.round = round_that_took(game.round, coins)
  game.tick()
}

// Goes from a briefing to the middle of this round.
pub fn skip_to(edit game: Game, take current: Round) {
  expect game.screen is :briefing and game.round.stage == current.stage
  game.proceed()
  game.round = current
}

test "a day has three rounds and their results, and then starts afresh" {
  var game = briefed_game()
  for stage in Stage.all {
    expect game.screen is :briefing and game.round.stage == stage
    game.sit_out_round()
    expect game.screen is :report
    game.proceed()
    if stage is not :evening {
      expect game.screen is :market
      game.proceed()
    }
  }

  expect game.screen is :results and game.reports.map(done => done.stage) == Stage.all
  game.proceed()
  expect game.screen is :briefing and game.round.stage is :morning and game.reports.is_empty()
}

test "the mill and the clock stand still during a briefing or a pause" {
  var game = briefed_game()
  if each(false, true) {
    game.proceed()
    game.pause()
  }

  game.act(:pedal(:left))
  game.tick()
  expect game.round.elapsed == 0 and game.round.mill.wheel.pedaled == 0
}

test "a round that's retried doesn't count" {
  var game = briefed_game()
  game.sit_out_round()
  game.retry()
  expect game.screen is :briefing and game.reports.is_empty()
  expect game.round.stage is :morning and game.round.elapsed == 0
}

type Fives = Int where 0 <= it <= 24
type Step = finish_taking(Fives, Ending) | restart | retry_after_taking(Fives, Ending) | shop(Item)
type Ending = full_time | closed_early

fn Game.play_until(edit self, ending: Ending, coins: Size) {
  if ending is :full_time { return play_round_taking(edit self, coins) }
  skip_to(edit self, round_that_took(@round, coins, elapsed: 1000))
  @pause()
  @close_early()
}

test "the purse agrees with a plain count of the coins, over any days" (steps: List<Step>) {
  prices = [40, 70, 70, 60]
  var game = briefed_game(), coins = 0, total = 0, best = 0, rounds = 0
  var kept = List<Item>(), basket = List<Item>()
  for step in steps {
    if step is not :shop(_) and game.screen is :market | :results {
      game.proceed()
      kept += basket
      basket.clear()
      if rounds == 3 {
        (coins, total, rounds) = (0, 0, 0)
        kept.clear()
      }
    }

    match step {
      :finish_taking(fives, ending) => {
        game.play_until(ending, 5 * fives)
        game.proceed()
        coins += 5 * fives
        total += 5 * fives
        rounds += 1
        if rounds == 3 { best = max(best, total) }
      }
      :restart => {
        game.proceed()
        game.pause()
        game.retry()
      }
      :retry_after_taking(fives, ending) => {
        game.play_until(ending, 5 * fives)
        game.retry()
      }
      :shop(item) => {
        game.trade(item)
        is_on_sale =
          game.screen is :market and not kept.has(item) and (item is not :crate or rounds == 2)
        if is_on_sale and basket.find(item) is some(at) {
          coins += prices[Int(basket.remove(at))]
        } else if is_on_sale and coins >= prices[Int(item)] {
          coins -= prices[Int(item)]
          basket.push(item)
        }
      }
    }

    expect game.purse() == coins and game.best_total == best and game.reports.size == rounds
    expect Item.all.all(item => game.owned.has(item) == (kept + basket).has(item))
    expect Item.all.all(item => game.round.upgrades.has(item) == kept.has(item))
  }
}
