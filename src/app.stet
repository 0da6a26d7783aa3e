// Which screen is showing, and how the player moves between them. There are no ports here.
import ./interpreter { Choice }
import ./outcome { Outcome }
import ./script
import ./talks { Talks }

// The rules count ticks, so a pace changes nothing but how long the player has to think.
pub table Pace | tick: Duration {
  stately      | 80ms
  brisk        | 50ms
  heated       | 35ms
}

pub type Screen = briefing | playing | paused | over(Outcome)

pub type App {
  pub readonly screen: Screen = :briefing,
  pub readonly seed: u32,
  pub readonly game: Talks,
  pub pace: Pace = :brisk,
}
  // The report shows just when the talks have ended, and it's the judgment of these very talks.
  claim (@screen is :over(_)) == (@game.ending() is not none)
  claim if @screen is :over(shown) { shown == outcome.judge(@game) }

pub fn App.new(seed: u32) -> App { App { seed, game: Talks.new(script.deal(seed)) } }

pub fn App.play(edit self) {
  claim @game == old @game
  claim (@screen is :playing) == (@game.ending() is none)

  if @screen is :briefing | :paused { @screen = :playing }
}

pub fn App.pause(edit self) {
  claim @game == old @game and @screen is not :playing
  claim if old @screen is :playing { @screen is :paused } else { @screen == old @screen }

  if @screen is :playing { @screen = :paused }
}

// These two go back to the briefing, so that the player can choose another pace.
pub fn App.retry(edit self) { self = App { ..App.new(@seed), pace: @pace } }

pub fn App.next_quarrel(edit self) { self = App { ..App.new(@seed +% 1), pace: @pace } }

// The talks after just one choice, and after just one tick.
spec fn after_choice(game: Talks, choice: Choice) -> Talks {
  var next = game
  next.choose(choice)
  next
}

spec fn after_tick(game: Talks) -> Talks {
  var next = game
  next.tick()
  next
}

pub fn App.choose(edit self, choice: Choice) {
  claim if old @screen is not :playing { self == old self }
  claim if old @screen is :playing {
    @game == after_choice(old @game, choice) and @screen is :playing
  }

  if @screen is :playing { @game.choose(choice) }
}

pub fn App.tick(edit self) {
  claim if old @screen is not :playing { self == old self }
  claim if old @screen is :playing {
    @game == after_tick(old @game) and @screen is :playing | :over(_)
  }

  if @screen is not :playing { return }
  @game.tick()
  if @game.ending() is not none { @screen = :over(outcome.judge(@game)) }
}
