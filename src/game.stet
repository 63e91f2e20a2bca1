// A day at the fair: its rounds, and the screens between them.
import random
import ./line { is_front_sent_back }
import ./mill {
  Action, is_paid_for, is_pedaled_by, is_pressed_once, is_unpedaled, is_unpressed, is_unworked,
}
import ./report { Report }
import ./round { Round, Stage }

pub type Screen = title | briefing | playing | paused | report | results

pub type Game {
  pub readonly screen: Screen = :title,
  pub readonly round: Round,
  // The reports of the rounds that the player has moved on from.
  pub readonly reports: List<Report> = [],
  rng: random.Rng,
}
  // Moving between screens leaves the round alone, or starts one from nothing.
  claim every method except [act, send_front_back, tick] {
    identical(@round, old @round) or @round.is_fresh()
  }
  claim every method except [proceed] { @reports == old @reports }

pub fn Game.new(seed: Int) -> Game {
  claim result.round.is_fresh()

  var rng = random.new(seed)
  first = Round.new(:morning, rng.next())
  Game { round: first, rng }
}

pub fn Game.act(edit self, action: Action) {
  claim is_unworked(old @round.mill, @round.mill) and is_unpressed(old @round.mill, @round.mill)
  claim if old @screen is :playing and not (old @round).is_over() {
    is_pedaled_by(old @round.mill, @round.mill, action)
  } else {
    @round.mill == old @round.mill
  }

  if @screen is :playing { @round.act(action) }
}

pub fn Game.send_front_back(edit self) {
  claim identical(self, Game { ..old self, round: @round })
  claim @round.mill == old @round.mill and @round.elapsed == old @round.elapsed
  claim if @screen is :playing and not @round.is_over() {
    is_front_sent_back(old @round.line, @round.line)
  } else {
    identical(@round, old @round)
  }

  if @screen is :playing { @round.send_front_back() }
}

pub fn Game.tick(edit self) {
  claim is_unpedaled(old @round.mill, @round.mill) and is_paid_for(old @round.mill, @round.mill)
  claim if old @screen is :playing and not (old @round).is_over() {
    is_pressed_once(old @round.mill, @round.mill)
  } else {
    identical(@round, old @round)
  }

  claim if old @screen is not :playing { identical(self, old self) }

  if @screen is not :playing { return }
  @round.tick()
  if @round.is_over() { @screen = :report }
}

pub fn Game.pause(edit self) {
  if @screen is :playing { @screen = :paused }
}

// Leaves a screen that's waiting for the player.
pub fn Game.proceed(edit self) {
  claim match old @screen {
    :report => @reports == old @reports + [Report.new(old @round)]
    :results => @reports.is_empty()
    else => @reports == old @reports and identical(@round, old @round)
  }

  match @screen {
    :title => @screen = :briefing
    :briefing | :paused => @screen = :playing
    :playing => {}
    :report => {
      @reports.push(Report.new(@round))
      if Stage.all.get(Int(@round.stage) + 1) is some(next) {
        @brief(next)
      } else {
        @screen = :results
      }
    }
    :results => {
      @reports.clear()
      @brief(:morning)
    }
  }
}

pub fn Game.retry(edit self) {
  if @screen is :paused | :report { @brief(@round.stage) }
}

fn Game.brief(edit self, stage: Stage) {
  @round = Round.new(stage, @rng.next())
  @screen = :briefing
}
