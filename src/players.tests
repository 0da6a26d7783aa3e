// Scripted interpreters, which see only what's on the screen, and the one loop that plays them.
import ./interpreter { Choice, capacity }
import ./listener { Mood }
import ./script { Cue }
import ./speech { Phrase, Side }
import ./talks { Talks }

// A key for each label of the four rounds.
pub data Habit {
  praise: Choice = :faithful,
  joke: Choice = :faithful,
  compliment: Choice = :faithful,
  punchline: Choice = :faithful,
  insult: Choice,
  demand: Choice,
  // Drops the first phrase of a speaker's next sentence whenever their last is unfinished.
  joins_halves: Bool = false,
}

pub fn every_habit() -> List<Habit> {
  List.filled_by(2 * 3.pow(6), number => {
    keys = List.filled_by(6, digit => Choice.all[number / 3.pow(digit) % 3])
    Habit {
      praise: keys[0],
      joke: keys[1],
      compliment: keys[2],
      punchline: keys[3],
      insult: keys[4],
      demand: keys[5],
      joins_halves: number >= 3.pow(6),
    }
  })
}

fn Habit.key(self, phrase: Phrase, game: Talks) -> Choice {
  is_first_opening = phrase.original.starts_sentence() and not phrase.original.tone.ends_sentence()
  is_unfinished = game.mood(phrase.speaker.other()).open is not none
  if @joins_halves and is_first_opening and is_unfinished { return :drop }

  match phrase.original.tone {
    :praise => @praise
    :joke => @joke
    :compliment => @compliment
    :punchline => @punchline
    :insult => @insult
    :demand(_) => @demand
    else => :faithful
  }
}

pub type Strategy =
  // Presses one key for everything.
  | always(Choice)
  // These don't wait. They use this key for every opening, and the right one for the ending.
  | hasty(Choice)
  // Doesn't wait either, but goes by each label, and passes on all of the signing.
  | habitual(Habit)
  // Waits for the ending. This key is for a demand, and for an acceptance that would give it away.
  | patient(Choice)
  // Waits too, and passes on every demand. In the last round, it reads an ending as it slides.
  | reading

// A side's temper, and what they'll add to it when the counteroffers that I dropped come back.
fn strain(side: Side, game: Talks) -> Int {
  dropped = game.player.record.count(entry => {
    entry.phrase.speaker == side
      and entry.phrase.original.tone is :counteroffer(_)
      and entry.fate == :chosen(:drop)
  })

  game.mood(side).temper + 8 * dropped
}

fn key_for_ending(phrase: Phrase, for_demand: Choice, game: Talks) -> Choice {
  match phrase.original.tone {
    :insult => :soften
    :demand(_) | :insistence(_) | :acceptance(_) => for_demand
    // Whoever can bear more has to give way.
    :counteroffer(_) if strain(phrase.speaker, game) <= strain(phrase.speaker.other(), game) =>
      :drop
    else => :faithful
  }
}

// Returns the key for the next undecided phrase, or none to wait.
fn Strategy.key(self, game: Talks) -> Choice? {
  pending = game.player.memory[game.player.choices.size..]
  next = try pending.first()
  is_ending = next.original.tone.ends_sentence()
  for_demand = if self is :patient(choice) { choice } else { Choice.faithful }
  match self {
    :always(choice) => return choice
    :habitual(habit) => return habit.key(next, game)
    _ if is_ending => return key_for_ending(next, for_demand, game)
    :hasty(choice) => return choice
    :patient(_) | :reading => {}
  }

  is_reading = self is :reading and game.floor.round() == :last_words
  seen = if is_reading and game.floor.sliding is some(phrase) {
    pending + [phrase]
  } else {
    copy pending
  }

  ending = seen.first_where(phrase => phrase.original.tone.ends_sentence()) else {
    return if pending.size == capacity { Choice.soften } else { none }
  }

  if ending.original.tone is :compliment | :punchline { :faithful } else { :soften }
}

// The four rounds have this many phrases, so it's also the number of the signing's first.
pub const signing_start = 48

// A player presses a key this long after the phrase that it waits for, which is 0.7 s at the brisk
// pace. That's about what a person needs.
const reaction_ticks = 14

// Someone who follows a strategy, except where they're given other keys. With none of these fields
// set, they play as the briefing advises.
pub data Player {
  strategy: Strategy = :patient(:faithful),
  // The keys for the first few demands.
  for_demands: List<Choice> = [],
  for_counteroffers: Choice? = none,
  // The key for the first demand, and for any repeat or acceptance of it.
  slip: Choice? = none,
  // The keys for a run of phrases, which begins with number `keys_from`.
  keys: List<Choice> = [],
  keys_from: Int = 0,
  // How long they've had a key in mind.
  waited: Int = 0,
}

// Returns the key that they have in mind for the next undecided phrase, or none to wait.
fn Player.key(self, game: Talks) -> Choice? {
  usual = try @strategy.key(game)
  number = game.player.record.size + game.player.choices.size
  if @keys.get(number - @keys_from) is some(key) { return key }

  words = game.player.memory[game.player.choices.size].original
  demand = game.signing.demands.find_where(demand => demand.topic == words.term()?.topic)
  match words.tone {
    :demand(_) | :insistence(_) | :acceptance(_) if demand == 0 and @slip is not none => @slip
    :demand(_) if demand is some(at) => @for_demands.get(at) else usual
    :counteroffer(_) => @for_counteroffers else usual
    else => usual
  }
}

// Returns the key that they press before the next tick, if any. Keys that waited for the same
// phrase come one after another.
pub fn Player.press(edit self, game: Talks) -> Choice? {
  key = @key(game)
  @waited = if key is none { 0 } else { @waited + 1 }
  if @waited > reaction_ticks { key } else { none }
}

// Lets them press a key if it's time, and then lets a tick pass.
pub fn Player.step(edit self, edit game: Talks) {
  if @press(game) is some(key) { game.choose(key) }
  game.tick()
}

// Plays until the talks end, or until `is_done` says so before a tick.
pub fn Player.play_until(take self, take game: Talks, is_done: fn(Talks) -> Bool) -> Talks {
  while game.ending() is none and not is_done(game) { @step(edit game) }
  game
}

pub fn Player.finish(take self, take game: Talks) -> Talks { @play_until(game, _ => false) }

pub fn quarrel(seed: Int) -> Talks { Talks.new(script.deal(seed)) }

// If there's a key for counteroffers, it's used in place of the player's judgment.
pub fn play(seed: Int, strategy: Strategy, for_counteroffers: Choice? = none) -> Talks {
  Player { strategy, for_counteroffers }.finish(quarrel(seed))
}

pub fn after_one_slip(slip: Choice) -> Talks { Player { slip }.finish(quarrel(0)) }

// Passes on every phrase of a script that was written for a test.
pub fn passing_on(cues: List<Cue>) -> Talks {
  Player { strategy: :always(:faithful) }.finish(Talks.new(cues))
}

// Presses no more keys.
pub fn left_alone(take game: Talks) -> Talks {
  while game.ending() is none { game.tick() }
  game
}

pub fn before_signing(
  seed: Int,
  for_demands: [Choice] = [],
  strategy: Strategy = :patient(:faithful),
) -> Talks {
  Player { strategy, for_demands }.play_until(quarrel(seed), game => game.floor.round() == :signing)
}

// Presses these keys for the signing's first phrases, and f for the rest.
pub fn play_signing(take game: Talks, keys: [Choice]) -> Talks {
  Player { strategy: :always(:faithful), keys, keys_from: signing_start }.finish(game)
}

// Plays as advised, but with these keys from phrase number `first` on. Returns the talks once the
// last has been acted on, and how far that moved its listener's temper and suspicion.
pub fn after_keys(cues: List<Cue>, first: Int, keys: [Choice]) -> (Talks, (Int, Int)) {
  last = first + keys.size - 1
  side = cues[last].phrase.speaker.other()
  var was = Mood {}
  game = Player { keys, keys_from: first }.play_until(Talks.new(cues), game => {
    if game.player.record.size > last { return true }
    was = game.mood(side)
    false
  })

  expect game.player.record.size > last
  now = game.mood(side)
  (game, (now.temper - was.temper, now.suspicion - was.suspicion))
}

// Reads keys as a player would type them, such as "ffd".
pub fn typed(keys: Str) -> List<Choice> {
  keys.char_list().map(key => match key {
    'f' => Choice.faithful
    's' => :soften
    'd' => :drop
    else => panic("only f, s and d are choices")
  })
}

// Quarrel 10 has demands on the alphorns (his), the sea, the goats, the mountain (his) and the
// herring. It's played as advised, and any demand or phrase of the signing with no key here gets f.
pub fn quarrel_ten(demands: Str = "", signing: Str = "") -> Talks {
  play_signing(before_signing(10, typed(demands)), typed(signing))
}

// In quarrel 12, these keys soften the Admiral's first words on the toll, and drop all else that he
// says before his demand on the mountain. The three in the middle are for her praise of his hat.
pub fn from_toll_to_mountain(cues: List<Cue>, last_key: Choice) -> (Talks, (Int, Int)) {
  after_keys(cues, 14, typed("sddsssdd") + [last_key])
}
