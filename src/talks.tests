import ./players { Player, passing_on, quarrel }

// A key, and how many ticks pass before the next one.
data Step { choice: Choice, wait: u8 }

fn Talks.run_for(edit self, ticks: Int) {
  for _ in 0..ticks { @tick() }
}

// Five minutes, which is about twice the length of a script.
const ample_ticks = 6000

test "the talks end, and a phrase leaves memory only in its turn" (seed: u8, steps: List<Step>) {
  cues = script.deal(seed)
  var game = Talks.new(cues)
  for step in steps {
    game.choose(step.choice)
    game.run_for(step.wait)
  }

  game.run_for(ample_ticks)
  expect game.ending() is not none
  for at, entry in game.player.minutes().first_items(cues.size) {
    expect entry.phrase == cues[at].phrase or entry.phrase == cues[at].phrase_at(100)
  }
}

test "an interpreter who does nothing is thrown out" {
  var game = quarrel(each(0..3))
  game.run_for(ample_ticks)
  expect game.ending() is some(:walkout(:lost_trust(_)))
  expect game.player.record.size > 0 and game.player.record.all(entry => entry.fate == :forgotten)
}

// The Admiral says one sentence of two phrases.
fn one_sentence(ending: speech.Tone) -> List<Cue> {
  opening = Words { text: "Your cheese is famous,", tone: :praise, place: :first(:cheese) }
  softened = Words { text: "and I have seen some.", tone: :platitude, place: :later(:cheese) }
  phrases = [
    Phrase { speaker: :admiral, original: opening, softened: opening },
    Phrase {
      speaker: :admiral,
      original: Words { text: "…", tone: ending, place: :later(:cheese) },
      softened,
    },
  ]
  phrases.map(phrase => Cue { round: :pleasantries, phrase })
}

fn interpreted(ending: speech.Tone, last_choice: Choice, delay: Int = 0) -> Talks {
  var game = Talks.new(one_sentence(ending))
  while not game.floor.is_done() { game.tick() }
  game.run_for(delay)
  game.choose(:faithful)
  game.choose(last_choice)
  game.run_for(ample_ticks)
  expect game.ending() == :concluded
  game
}

test "a listener can't tell an insult from a compliment unless it's passed on" {
  hidden = each(Choice.soften, Choice.drop)
  expect interpreted(:insult, hidden).margravine == interpreted(:compliment, hidden).margravine
  expect interpreted(:insult, :faithful).mood(:margravine).temper
    > interpreted(:compliment, :faithful).mood(:margravine).temper
}

test "the same words are trusted less when they come late, and the speaker doesn't mind" {
  (prompt, late) = (interpreted(:insult, :soften), interpreted(:insult, :soften, delay: 200))
  expect late.mood(:margravine).suspicion > prompt.mood(:margravine).suspicion
  expect late.mood(:admiral) == Mood {}
}

test "quarrel 5 begins with a demand, which barely moves the Margravine if it's all softened" {
  player = Player { strategy: :always(:soften) }
  game = player.play_until(quarrel(5), now => now.player.record.size == 2)
  expect game.margravine.heard.last()?.words.tone is some(:request(_))
  expect game.mood(:margravine).temper == 32 and game.mood(:margravine).suspicion == 13
}

test "a key on the last tick before an overflow saves the phrase" {
  var game = quarrel(1), before = copy game
  while game.player.record.is_empty() {
    before = copy game
    game.tick()
  }

  expect game.player.record[0].fate == :forgotten
  before.choose(:faithful)
  before.tick()
  expect before.player.record.map(entry => entry.fate) == [:chosen(:faithful)]
}

test "a key that just misses its phrase doesn't push the later keys onto the wrong ones" {
  // One sentence of the last round, which is three openings and a demand.
  cues = script.deal(1)
  end = cues.find_last_where(cue => cue.phrase.original.term() is not none) else panic("no demand")
  var game = Talks.new(copy cues[end - 3..=end])
  expect game.floor.round() == :last_words

  // The player reads the demand as it slides, but their first key comes two ticks too late.
  while game.player.record.is_empty() { game.tick() }
  game.run_for(2)
  for key in [Choice.soften, :soften, :soften, :faithful] { game.choose(key) }
  game.run_for(ample_ticks)
  expect game.player.record.map(entry => entry.fate)
    == [:forgotten, :chosen(:soften), :chosen(:soften), :chosen(:faithful)]
}

// A player lets some phrases go by, and looks at the screen at about the time that the next one
// arrives. Their keys reach the game `lag` ticks later, which is at most 0.3 s at the brisk pace.
data Glance { phrases: Few, wait: Wait, lag: Lag, keys: [Choice; 3], key_count: Few }

type Few = Int where 0 <= it <= 3
type Wait = Int where 0 <= it <= 16
type Lag = Int where 0 <= it <= 6

fn Talks.run_to(edit self, glance: Glance) {
  next = @floor.finished + glance.phrases
  while @ending() is none and not @floor.is_done() {
    is_close = @floor.sliding is not none and @floor.ticks >= @floor.round().phrase_ticks - 8
    if @floor.finished >= next and is_close { break }
    @tick()
  }

  @run_for(glance.wait)
}

test "each key lands on the phrase that the player saw, or on none" (
  seed: u8,
  glances: List<Glance>,
) {
  var game = quarrel(seed)
  for glance in glances {
    game.run_to(glance)
    seen = game.player
    first = seen.record.size + seen.choices.size
    open = if seen.undecided() is none { 0 } else { seen.memory.size - seen.choices.size }
    keys = glance.keys[..min(glance.key_count, open)]

    game.run_for(glance.lag)
    if game.ending() is not none { return }
    for key in keys { game.choose(key) }

    // Each phrase that's still held has its own key, and no later one has any.
    gone = game.player.record.size
    for at, key in keys {
      if first + at >= gone { expect game.player.choices.get(first + at - gone) == key }
    }

    expect game.player.choices.size == max(first + keys.size - gone, 0)
  }
}

test "a dignitary who is insulted often enough storms out" {
  game = passing_on([one_sentence(:insult); 4].flat_map(sentence => sentence))
  expect game.ending() == :walkout(:stormed_out(:margravine)) and game.player.record.size == 6
}

// The Admiral says three sentences, so that the first is pushed out of memory.
fn after_forgetting(ending: speech.Tone) -> Talks {
  var game = Talks.new([ending, :compliment, :compliment].flat_map(tone => one_sentence(tone)))
  while game.player.record.size < 2 { game.tick() }
  expect game.player.record.all(entry => entry.fate == :forgotten)
  game
}

test "an insult that was forgotten never upsets anyone, then or later" {
  var cruel = after_forgetting(:insult), kind = after_forgetting(:compliment)
  while kind.ending() is none {
    for side in Side.all { expect cruel.mood(side) == kind.mood(side) }
    cruel.choose(:faithful)
    kind.choose(:faithful)
    cruel.tick()
    kind.tick()
  }

  expect cruel.ending() == :concluded and kind.ending() == :concluded
}

// Only the last round is fast enough for a phrase to be forgotten in the middle of a delivery.
test "nobody waits while the interpreter speaks, even if an insult was just forgotten" {
  cues = one_sentence(:insult) + [one_sentence(:compliment)[1]; 3]
  var game = Talks.new(cues.map(cue => Cue { ..cue, round: :last_words }))
  while game.floor.finished < 3 { game.tick() }
  game.run_for(script.Round.last_words.phrase_ticks)
  game.choose(:soften)
  game.run_for(Choice.soften.speaking_ticks)
  expect game.player.record.map(entry => entry.fate) == [:chosen(:soften), :forgotten]
  expect game.player.record[1].phrase.original.tone == :insult and game.player.busy_ticks == 1

  game.tick()
  expect game.margravine.silence == 0
  game.tick()
  expect game.margravine.silence == 1 and game.admiral.silence == 0
}

// Returns this side's kind or cruel ending, once the Admiral has insulted the Margravine.
fn ending_after_insult(speaker: Side) -> speech.Tone {
  kind = Phrase { ..one_sentence(:compliment)[1].phrase, speaker }
  cruel = Phrase { ..one_sentence(:insult)[1].phrase, speaker }
  opening = Cue {
    round: :pleasantries,
    phrase: Phrase { ..one_sentence(:insult)[0].phrase, speaker },
  }

  reply = Cue { round: :pleasantries, phrase: kind, retort: script.Retort.insult(40, cruel) }

  start = Talks.new(one_sentence(:insult) + [opening, reply])
  game = Player { strategy: :always(:faithful) }.play_until(start, now => now.floor.is_done())
  expect game.mood(:admiral).temper < 40 <= game.mood(:margravine).temper
  game.player.minutes()[3].phrase.original.tone
}

test "a speaker chooses an ending by their own temper, and not the other side's" {
  expect ending_after_insult(:margravine) == :insult
  expect ending_after_insult(:admiral) == :compliment
}
