// Which screen is showing, and how the player moves between them. There are no ports here.
import ./interpreter { Choice }
import ./outcome { Outcome }
import ./script
import ./talks { Talks }

pub type Screen = playing | over(Outcome)

pub type App { pub readonly screen: Screen = :playing, pub readonly game: Talks }

pub fn App.new(seed: u32) -> App { App { game: Talks.new(script.deal(seed)) } }

pub fn App.choose(edit self, choice: Choice) {
  if @screen is :playing { @game.choose(choice) }
}

pub fn App.tick(edit self) {
  if @screen is not :playing { return }
  @game.tick()
  if @game.ending() is not none { @screen = :over(outcome.judge(@game)) }
}
