// Scripted interpreters, which see only what's in memory.
import ./interpreter { Choice, capacity }
import ./script
import ./speech { Side, Tone }
import ./talks { Talks }

pub type Strategy =
  // Presses one key for everything.
  | always(Choice)
  // These don't wait. They use this key for every opening, and the right one for the ending.
  | hasty(Choice)
  // Waits for the ending, and passes a demand on with this key.
  | patient(Choice)

// About the time that a person takes to read an ending and press a key.
const reaction_ticks = 14

fn key_for_ending(tone: Tone, for_demand: Choice) -> Choice {
  match tone {
    :insult => :soften
    :demand(_) => for_demand
    else => :faithful
  }
}

// Returns the key for the next undecided phrase, or none to wait.
pub fn Strategy.key(self, game: Talks) -> Choice? {
  pending = game.player.memory[game.player.choices.size..]
  next = try pending.first()
  is_ending = next.original.tone.ends_sentence()
  for_demand = if self is :patient(choice) { choice } else { Choice.faithful }
  match self {
    :always(choice) => return choice
    _ if is_ending => return key_for_ending(next.original.tone, for_demand)
    :hasty(choice) => return choice
    :patient(_) => {}
  }

  ending = pending.first_where(phrase => phrase.original.tone.ends_sentence()) else {
    return if pending.size == capacity { Choice.soften } else { none }
  }

  if ending.original.tone is :compliment | :punchline { :faithful } else { :soften }
}

// Returns whether a player is ready to press a key, which is a moment after each phrase arrives.
pub fn has_reacted(game: Talks) -> Bool {
  game.floor.is_done() or game.floor.ticks >= reaction_ticks
}

pub fn play(seed: Int, strategy: Strategy) -> Talks {
  var game = Talks.new(script.deal(seed))
  while game.ending() is none {
    if has_reacted(game) and strategy.key(game) is some(choice) { game.choose(choice) }
    game.tick()
  }

  game
}

// Plays patiently, but uses this key for the first demand.
pub fn after_one_slip(slip: Choice) -> Talks {
  var game = Talks.new(script.deal(0)), has_slipped = false
  while game.ending() is none {
    if Strategy.patient(if has_slipped { :faithful } else { slip }).key(game) is some(choice) {
      has_slipped = has_slipped or game.player.undecided()?.original.tone is some(:demand(_))
      game.choose(choice)
    }

    game.tick()
  }

  game
}
