// Scripted interpreters, which see only what's on the screen.
import ./interpreter { Choice, capacity }
import ./script
import ./speech { Phrase, Side }
import ./talks { Talks }

// A key for each label of the four rounds.
pub data Habit {
  praise: Choice = :faithful,
  joke: Choice = :faithful,
  compliment: Choice = :faithful,
  punchline: Choice = :faithful,
  insult: Choice,
  demand: Choice,
  // Drops the first phrase of a speaker's next sentence whenever their last is unfinished.
  joins_halves: Bool = false,
}

pub fn every_habit() -> List<Habit> {
  List.filled_by(2 * 3.pow(6), number => {
    keys = List.filled_by(6, digit => Choice.all[number / 3.pow(digit) % 3])
    Habit {
      praise: keys[0],
      joke: keys[1],
      compliment: keys[2],
      punchline: keys[3],
      insult: keys[4],
      demand: keys[5],
      joins_halves: number >= 3.pow(6),
    }
  })
}

fn Habit.key(self, phrase: Phrase, game: Talks) -> Choice {
  is_first_opening = phrase.original.starts_sentence and not phrase.original.tone.ends_sentence()
  is_unfinished = game.mood(phrase.speaker.other()).buildup is not none
  if @joins_halves and is_first_opening and is_unfinished { return :drop }

  match phrase.original.tone {
    :praise => @praise
    :joke => @joke
    :compliment => @compliment
    :punchline => @punchline
    :insult => @insult
    :demand(_) => @demand
    else => :faithful
  }
}

pub type Strategy =
  // Presses one key for everything.
  | always(Choice)
  // These don't wait. They use this key for every opening, and the right one for the ending.
  | hasty(Choice)
  // Doesn't wait either, but goes by each label, and passes on all of the signing.
  | habitual(Habit)
  // Waits for the ending. This key is for a demand, and for an acceptance that would give it away.
  | patient(Choice)
  // Waits too, and passes on every demand. In the last round, it reads an ending as it slides.
  | reading

// About the time that a person takes to read an ending and press a key.
const reaction_ticks = 14

// A side's temper, and what they'll add to it when the counteroffers that I dropped come back.
fn strain(side: Side, game: Talks) -> Int {
  dropped = game.player.record.count(
    entry => entry.phrase.is_counteroffer_by(side) and entry.fate == :chosen(:drop)
  )
  game.mood(side).temper + 8 * dropped
}

fn key_for_ending(phrase: Phrase, for_demand: Choice, game: Talks) -> Choice {
  match phrase.original.tone {
    :insult => :soften
    :demand(_) | :insistence(_) | :acceptance(_) => for_demand
    // Whoever can bear more has to give way.
    :counteroffer(_) if strain(phrase.speaker, game) <= strain(phrase.speaker.other(), game) =>
      :drop
    else => :faithful
  }
}

// Returns the key for the next undecided phrase, or none to wait.
pub fn Strategy.key(self, game: Talks) -> Choice? {
  pending = game.player.memory[game.player.choices.size..]
  next = try pending.first()
  is_ending = next.original.tone.ends_sentence()
  for_demand = if self is :patient(choice) { choice } else { Choice.faithful }
  match self {
    :always(choice) => return choice
    :habitual(habit) => return habit.key(next, game)
    _ if is_ending => return key_for_ending(next, for_demand, game)
    :hasty(choice) => return choice
    :patient(_) | :reading => {}
  }

  is_reading = self is :reading and game.floor.round() == :last_words
  seen = if is_reading and game.floor.sliding is some(phrase) {
    pending + [phrase]
  } else {
    copy pending
  }

  ending = seen.first_where(phrase => phrase.original.tone.ends_sentence()) else {
    return if pending.size == capacity { Choice.soften } else { none }
  }

  if ending.original.tone is :compliment | :punchline { :faithful } else { :soften }
}

// Returns whether a player is ready to press a key, which is a moment after each phrase arrives.
pub fn has_reacted(game: Talks) -> Bool {
  game.floor.is_done() or game.floor.ticks >= reaction_ticks
}

// If there's a key for counteroffers, it's used in place of the player's judgment.
pub fn play(seed: Int, strategy: Strategy, for_counteroffers: Choice? = none) -> Talks {
  var game = Talks.new(script.deal(seed))
  while game.ending() is none {
    if has_reacted(game) and strategy.key(game) is some(choice) {
      is_counteroffer = game.player.undecided()?.original.tone is some(:counteroffer(_))
      game.choose(if is_counteroffer { for_counteroffers else choice } else { choice })
    }

    game.tick()
  }

  game
}

// Plays patiently, but uses this key for the first demand, and for all that's said about it later.
pub fn after_one_slip(slip: Choice) -> Talks {
  var game = Talks.new(script.deal(0))
  topic = game.signing.demands[0].topic
  while game.ending() is none {
    is_slip = game.player.undecided()?.original.term()?.topic == topic
    if Strategy.patient(if is_slip { slip } else { :faithful }).key(game) is some(choice) {
      game.choose(choice)
    }

    game.tick()
  }

  game
}

// Plays four rounds patiently, with a key for each demand.
pub fn before_signing(
  seed: Int,
  for_demands: [Choice; 5],
  strategy: Strategy = :patient(:faithful),
) -> Talks {
  var game = Talks.new(script.deal(seed)), made = 0
  while game.ending() is none and game.floor.round() != :signing {
    if has_reacted(game) and strategy.key(game) is some(choice) {
      is_demand = game.player.undecided()?.original.tone is some(:demand(_))
      game.choose(if is_demand { for_demands[made] } else { choice })
      made += Int(is_demand)
    }

    game.tick()
  }

  game
}

// Presses these keys, and then f for the rest, each 0.7 s after its phrase arrives.
pub fn play_signing(take game: Talks, keys: [Choice]) -> Talks {
  var pressed = 0
  while game.ending() is none {
    game.tick()
    if game.player.undecided() is none { continue }
    for _ in 0..reaction_ticks { game.tick() }
    game.choose(keys.get(pressed) else :faithful)
    pressed += 1
  }

  game
}
