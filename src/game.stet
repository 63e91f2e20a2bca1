// A day at the fair: its rounds, and the screens between them.
import random
import ./line { is_front_sent_back }
import ./mill {
  Action, is_paid_for, is_pedaled_by, is_pressed_once, is_unpedaled, is_unpressed, is_unworked,
}
import ./report { Report, coins_earned, total_takings }
import ./round { Round, Stage, is_closed_as_it_stood }
import ./takings { Coins }
import ./upgrades { Item, Upgrades }

pub type Screen = title | briefing | playing | paused | report | market | results

// How an item stands at the market. One that's `bought` in this visit can still be returned.
pub type Offer = not_offered | for_sale | bought | owned

pub type Game {
  pub readonly screen: Screen = :title,
  pub readonly round: Round,
  // The reports of the rounds that the player has moved on from.
  pub readonly reports: List<Report> = [],
  pub readonly owned: Upgrades = Upgrades {},
  // How many more coins were needed for the item that the market has just refused.
  pub readonly shortfall: Coins? = none,
  // The most that a finished day has taken since the program started.
  pub readonly best_total: Coins = 0,
  rng: random.Rng,
}
  // The purse is never below zero.
  claim @owned.list_price() <= coins_earned(@reports)
  // Each of today's rounds is counted once, when the player moves on from it.
  claim @reports.size == Int(@round.stage) + (if @screen is :market | :results { 1 } else { 0 })
  claim if @screen is :market { @round.stage is not :evening }
  // Play stops just when the round is over, so no report is of a round that's still open.
  claim (@screen is :report | :market | :results) == not @round.is_open()
  // A round is played with just what the player owns.
  claim @screen is :market or @round.upgrades == @owned
  claim every method except [proceed, trade] { @owned == old @owned }
  // Moving between screens leaves the round alone, or starts one from nothing.
  claim every method except [act, send_front_back, tick, close_early] {
    identical(@round, old @round) or @round.is_fresh()
  }
  claim every method except [proceed] {
    @reports == old @reports and @best_total == old @best_total
  }

pub fn Game.new(seed: Int) -> Game {
  claim result.round.is_fresh() and result.reports.is_empty() and result.owned == Upgrades {}

  var rng = random.new(seed)
  first = Round.new(:morning, rng.next())
  Game { round: first, rng }
}

pub fn Game.act(edit self, action: Action) {
  claim is_unworked(old @round.mill, @round.mill) and is_unpressed(old @round.mill, @round.mill)
  claim if old @screen is :playing {
    is_pedaled_by(old @round.mill, @round.mill, action)
  } else {
    @round.mill == old @round.mill
  }

  if @screen is :playing { @round.act(action) }
}

pub fn Game.send_front_back(edit self) {
  claim identical(self, Game { ..old self, round: @round })
  claim @round.mill == old @round.mill and @round.elapsed == old @round.elapsed
  claim if @screen is :playing {
    is_front_sent_back(old @round.line, @round.line)
  } else {
    identical(@round, old @round)
  }

  if @screen is :playing { @round.send_front_back() }
}

pub fn Game.tick(edit self) {
  claim is_unpedaled(old @round.mill, @round.mill) and is_paid_for(old @round.mill, @round.mill)
  claim if old @screen is :playing {
    is_pressed_once(old @round.mill, @round.mill)
  } else {
    identical(@round, old @round)
  }

  claim if old @screen is not :playing { identical(self, old self) }
  claim @round.is_closed_early == old @round.is_closed_early

  if @screen is not :playing { return }
  @round.tick()
  if @round.is_over() { @screen = :report }
}

pub fn Game.pause(edit self) {
  if @screen is :playing { @screen = :paused }
}

pub fn Game.close_early(edit self) {
  claim identical(self, Game { ..old self, screen: @screen, round: @round })
  claim if old @screen is :paused {
    @screen is :report and @round.is_closed_early and is_closed_as_it_stood(old @round, @round)
  } else {
    identical(self, old self)
  }

  // It gives no energy or juice that hadn't been made, and takes no cup or tip away.
  claim @round.mill.wheel == old @round.mill.wheel
  claim @round.mill.jug + @round.mill.served == old @round.mill.jug + old @round.mill.served
  claim @round.takings().total() >= (old @round).takings().total()

  if @screen is not :paused { return }
  @round.close_early()
  @screen = :report
}

// Leaves a screen that's waiting for the player.
pub fn Game.proceed(edit self) {
  claim match old @screen {
    :report => @reports == old @reports + [Report.new(old @round)]
    :market => @reports == old @reports
    :results => @reports.is_empty()
    else => @reports == old @reports and identical(@round, old @round)
  }

  claim @best_total
    == if @screen is :results {
      max(old @best_total, coins_earned(@reports))
    } else {
      old @best_total
    }

  // Only a new day takes away what was bought.
  claim @owned == if old @screen is :results { Upgrades {} } else { old @owned }
  claim (@screen is :market) == (old @screen is :report and old @round.stage is not :evening)

  match @screen {
    :title => @screen = :briefing
    :briefing | :paused => @screen = :playing
    :playing => {}
    :report => {
      @reports.push(Report.new(@round))
      if @reports.size < Stage.all.size {
        @screen = :market
      } else {
        @best_total = max(@best_total, total_takings(@reports))
        @screen = :results
      }
    }
    :market => {
      @shortfall = none
      @brief()
    }
    :results => {
      first = Round.new(:morning, @rng.next())
      self = Game { screen: :briefing, round: first, best_total: @best_total, rng: @rng }
    }
  }
}

pub fn Game.retry(edit self) {
  claim @round.stage == old @round.stage
  claim @screen == if old @screen is :paused | :report { :briefing } else { old @screen }

  if @screen is :paused | :report { @brief() }
}

// Sets up the first round that the player hasn't moved on from.
fn Game.brief(edit self) {
  @round = Round.new(Stage.all[@reports.size], @rng.next(), @owned)
  @screen = :briefing
}

pub fn Game.purse(self) -> Coins {
  claim result == coins_earned(@reports) - @owned.list_price()

  total_takings(@reports) - @owned.price()
}

// At the market, `round` is still the one just played, so it has what was bought before.
pub fn Game.offer(self, item: Item) -> Offer {
  if @screen is not :market or (item is :crate and @round.stage is :morning) { return :not_offered }
  if @round.upgrades.has(item) { :owned } else if @owned.has(item) { :bought } else { :for_sale }
}

// Buys the item, or returns it if it was bought in this visit.
pub fn Game.trade(edit self, item: Item) {
  spec coins = coins_earned(old @reports) - (old @owned).list_price()
  spec is_on_sale = old @screen is :market
    and not (old @round.upgrades).has(item)
    and (item is not :crate or old @reports.size == 2)

  claim identical(self, Game { ..old self, owned: @owned, shortfall: @shortfall })
  claim every other: Item {
    other == item or @owned.has(other) == (old @owned).has(other)
  }

  claim if not is_on_sale {
    identical(self, old self)
  } else if (old @owned).has(item) {
    not @owned.has(item) and @shortfall is none
  } else if coins >= item.price {
    @owned.has(item) and @shortfall is none
  } else {
    not @owned.has(item) and @shortfall is some(needed) and needed == item.price - coins
  }

  match @offer(item) {
    :not_offered | :owned => {}
    :for_sale if @purse() < item.price => @shortfall = item.price - @purse()
    :for_sale | :bought => {
      @owned.set(item, not @owned.has(item))
      @shortfall = none
    }
  }
}
