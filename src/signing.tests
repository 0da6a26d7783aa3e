// The signing: first what a dignitary says, given what they've heard, then quarrel 10's played in
// real time, and then any quarrel's against a plain model.
import ./helpers { clause_on, expect_peace, one_liner, tempers }
import ./interpreter { Choice, Entry }
import ./outcome { judge }
import ./players { Player, before_signing, quarrel_ten, signing_start, typed }
import ./talks { Talks }

const goats = Demand { maker: :margravine, topic: :goats }

fn hearing(tones: [Tone]) -> List<Delivery> {
  tones.map(tone => Delivery { words: Words { text: "…", tone, place: :whole }, silence: 0 })
}

// Returns what's said on the goats by someone who has heard these, and made this many
// counteroffers.
fn said_on_goats(part: Part, tones: List<Tone>, temper: Int, counteroffers: Int) -> Tone? {
  cue = try part.cue_on(goats, hearing(tones))
  var player = Interpreter.new()
  for _ in 0..counteroffers {
    player.receive(one_liner(:admiral, :counteroffer(:sea)).phrase)
  }

  phrase_for(cue, temper, player).original.tone
}

test said_on_goats {
  :answers, [:demand(:goats)], 29, 0                           => :grant(:goats)
  :answers, [:demand(:goats)], 30, 0                           => :counteroffer(:goats)
  :answers, [:demand(:goats)], 30, 1                           => :counteroffer(:goats)
  :answers, [:demand(:goats)], 99, 2                           => :grant(:goats)
  :answers, [:request(:goats)], 99, 0                          => :acceptance(:goats)
  :answers, [:joke, :demand(:sea)], 0, 0                       => none
  :insisting, [], 0, 0                                         => :insistence(:goats)
  :insisting, [:grant(:sea), :courtesy(:sea)], 99, 0           => :insistence(:goats)
  :insisting, [:grant(:goats)], 0, 0                           => none
  :insisting, [:counteroffer(:goats)], 0, 0                    => none
  :insisting, [:acceptance(:goats)], 0, 0                      => none
  :insisting, [:courtesy(:goats)], 0, 0                        => none
  :last_answers, [:demand(:goats), :insistence(:goats)], 99, 0 => :grant(:goats)
  :last_answers, [:request(:goats), :insistence(:goats)], 99, 0 => :grant(:goats)
  :last_answers, [:demand(:goats), :plea(:goats)], 99, 0       => :acceptance(:goats)
  :last_answers, [:demand(:goats), :insistence(:sea), :plea(:sea)], 0, 0 => none
}

test "a part takes its topics in the order they were demanded, from whoever has to speak" {
  demands = demands_in(script.deal(10))
  cues = Part.insisting.cues(demands, hearing([:grant(:goats)]), hearing([:grant(:sea)]))
  expect cues.map(cue => (cue.phrase.speaker, cue.phrase.original.tone)) == [
    (:admiral, :insistence(:alphorns)),
    (:margravine, :insistence(:sea)),
    (:admiral, :insistence(:mountain)),
    (:margravine, :insistence(:herring)),
  ]
}

test "each phrase of the signing is a whole sentence, in the words written for its tone" {
  (topic, maker) = (each(Topic.all), each(Side.all))
  line = lines.haggling_over(topic)
  (part, heard, temper, text) = each(
    (Part.answers, Tone.demand(topic), 0, line.grant),
    (Part.answers, Tone.demand(topic), 30, line.counteroffer),
    (Part.answers, Tone.request(topic), 0, line.acceptance),
    (Part.insisting, Tone.joke, 0, line.insistence),
    (Part.last_answers, Tone.insistence(topic), 0, line.grant),
    (Part.last_answers, Tone.plea(topic), 0, line.acceptance),
  )

  cue = part.cue_on(Demand { maker, topic }, hearing([heard])) else panic("nothing was said")
  Phrase { speaker, original, softened } = phrase_for(cue, temper, Interpreter.new())
  expect cue.round == :signing and (speaker == maker) == (part is :insisting)
  expect original.text == text and original.place == :whole and original.tone.ends_sentence()
  expect softened
    == if part is :insisting {
      Words { text: line.plea, tone: :plea(topic), place: :whole }
    } else {
      Words { text: line.courtesy, tone: :courtesy(topic), place: :whole }
    }
}

fn said(game: Talks) -> List<(Side, Tone)> {
  game.player.minutes()[signing_start..]
    .map(entry => (entry.phrase.speaker, entry.phrase.original.tone))
}

fn expect_two_names_for_the_sea(game: Talks) {
  expect judge(game).verdict == :two_treaties and judge(game).agreed == 4
  expect clause_on(:sea, game).margravine?.wording() == "It is now the Ottilie Sea"
  expect clause_on(:sea, game).admiral?.wording() == "One bay is renamed"
  expect tempers(game) == (29, 41)
}

const haggled: List<(Side, Tone)> = [
  (:margravine, :grant(:alphorns)),
  (:admiral, :counteroffer(:sea)),
  (:admiral, :counteroffer(:goats)),
  (:margravine, :counteroffer(:mountain)),
  (:admiral, :grant(:herring)),
]

test "the signing of quarrel 10 begins with the tempers that its last demand left" {
  (demands, his) = each(("fffff", 37), ("ffffs", 33), ("ffffd", 31))
  expect tempers(before_signing(10, typed(demands))) == (25, his)
}

test "counteroffers that are passed on are compromises, and nobody makes a third" {
  game = quarrel_ten()
  expect said(game) == haggled and tempers(game) == (37, 41)
  expect_peace(game, :lasting_peace, 3, 580)
}

test "counteroffers that are dropped let the maker insist, and win in full" {
  game = quarrel_ten(signing: "fdd")
  expect said(game)[..3] == haggled[..3] and tempers(game) == (13, 45)
  expect said(game)[3..] == [
    (:margravine, :grant(:mountain)),
    (:admiral, :grant(:herring)),
    (:margravine, :insistence(:sea)),
    (:margravine, :insistence(:goats)),
    (:admiral, :grant(:sea)),
    (:admiral, :grant(:goats)),
  ]

  expect_peace(game, :lasting_peace, 0, 700)
}

test "one counteroffer can be dropped while others are passed on" {
  game = quarrel_ten(signing: "ffd")
  expect clause_on(:sea, game).is_compromise() and clause_on(:mountain, game).is_compromise()
  expect_peace(game, :lasting_peace, 2, 620)
}

test "dropping every answer wins all in full, but the cold peace scores less than settling" {
  game = quarrel_ten(signing: "ddddd")
  expect said(game)[5..10].all(((_, tone)) => tone is :insistence(_))
  expect said(game)[10..].map(((_, tone)) => tone is :grant(_)) == [true; 5]
  expect tempers(game).1 == 53
  expect_peace(game, :cold_peace, 0, 500)
  expect judge(game).score < judge(quarrel_ten()).score
}

test "softening the alphorn demand leaves a cold peace, with only the herring won in full" {
  game = quarrel_ten(demands: "s")
  expect not clause_on(:herring, game).is_compromise()
  expect_peace(game, :cold_peace, 4, 340)
}

test "a counteroffer that's softened counts as an answer, and leaves two treaties" {
  game = quarrel_ten(signing: "fs")
  expect said(game) == haggled
  expect_two_names_for_the_sea(game)
}

test "a repeated demand that's dropped isn't repeated again" {
  game = quarrel_ten(signing: "fdfffd")
  expect said(game) == haggled + [(:margravine, :insistence(:sea))]
  expect_two_names_for_the_sea(game)
}

test "a repeated demand that's softened is accepted, as a compromise" {
  game = quarrel_ten(signing: "fdfffs")
  expect said(game) == haggled + [(:margravine, :insistence(:sea)), (:admiral, :acceptance(:sea))]
  expect tempers(game) == (37, 43)
  expect_peace(game, :lasting_peace, 3, 580)
}

test "a grant that's dropped is asked for again, and granted with no counteroffer" {
  game = quarrel_ten(signing: "d")
  expect said(game)
    == haggled + [(:admiral, :insistence(:alphorns)), (:margravine, :grant(:alphorns))]
  expect tempers(game) == (45, 41)
  expect_peace(game, :lasting_peace, 3, 580)
}

test "a demand that was softened is accepted, which its maker finds odd" {
  game = quarrel_ten(demands: "ffffs")
  expect said(game)[..4].all(((_, tone)) => tone is :grant(_))
  expect said(game)[4..] == [(:admiral, :acceptance(:herring))] and tempers(game) == (25, 25)
  expect_peace(game, :lasting_peace, 1, 660)
}

test "a demand that was dropped gets no answer, and is repeated" {
  game = quarrel_ten(demands: "ffffd")
  expect said(game)[..4].all(((_, tone)) => tone is :grant(_) and tone != :grant(:herring))
  expect said(game)[4..] == [(:margravine, :insistence(:herring)), (:admiral, :grant(:herring))]
  expect tempers(game) == (13, 41)
  expect_peace(game, :lasting_peace, 0, 700)
}

test "someone whose temper is 92 walks out on a counteroffer" {
  // His lines take her to 92, and her demand takes him to 48.
  var game = Talks.new([
    one_liner(:admiral, :insult),
    one_liner(:admiral, :insult),
    one_liner(:admiral, :acceptance(:sea)),
    one_liner(:admiral, :plea(:toll)),
    one_liner(:admiral, :plea(:snow)),
    one_liner(:admiral, :plea(:palace)),
    one_liner(:margravine, :demand(:goats)),
  ])

  player = Player { strategy: :always(:faithful) }
  game = player.play_until(game, now => now.floor.finished == 8)
  expect tempers(game) == (92, 48) and game.player.memory[0].original.tone == :counteroffer(:goats)
  game = player.finish(game)
  expect game.ending() == :walkout(:stormed_out(:margravine))
  expect judge(game).verdict is :walkout(_) and judge(game).score == 0
  expect clause_on(:goats, game).status() == :refused
}

test "an answer depends on its speaker's temper as they begin it, and not as it arrives" {
  // If his counteroffer on the goats is held until she has begun, she's still at 25.
  var game = before_signing(10)
  for at, key in typed("fd") {
    while game.floor.finished <= signing_start + at { game.tick() }
    game.choose(key)
  }

  while game.floor.sliding?.speaker != :margravine { game.tick() }
  game.choose(:faithful)
  while game.floor.finished < signing_start + 4 { game.tick() }
  expect tempers(game).0 == 33 and said(game)[3] == (:margravine, :grant(:mountain))
}

test "a part waits for an empty memory and a silent interpreter, and then for a breath" {
  var game = before_signing(10)
  expect game.player.record.size == signing_start and game.player.busy_ticks == 0

  // The first two answers are forgotten, and the rest are held.
  for _ in 0..5 * (20 + 38) + 100 { game.tick() }
  expect game.player.memory.size == 3 and game.floor.is_done()

  for _ in 0..3 { game.choose(:soften) }
  var ticks = 0
  while game.floor.sliding is none {
    game.tick()
    ticks += 1
  }

  expect ticks == 1 + 3 * 40 + 20 and game.floor.sliding?.original.tone == :insistence(:alphorns)
}

// What the listener was told of the first phrase among these that's on a topic, if anything.
fn told_on(topic: Topic, entries: [Entry]) -> Choice? {
  entry = try entries.first_where(entry => entry.phrase.original.term()?.topic == topic)
  if entry.fate is :chosen(choice) and choice != :drop { choice } else { none }
}

// A plain model of the three parts in NOTES.md. It's given the fate of each phrase, and the
// speaker's temper as each of the signing's began, and returns all that's to be said.
fn model(minutes: [Entry], tempers_then: [Int]) -> List<(Side, Tone)> {
  demands = minutes[..signing_start].filter_map(entry => {
    (entry.phrase.speaker, try entry.phrase.original.term()?.topic)
  })

  var expected = List<(Side, Tone)>()
  for (maker, topic) in demands {
    key = told_on(topic, minutes[..signing_start]) else continue
    made = expected.count(((side, tone)) => side != maker and tone is :counteroffer(_))
    is_haggling = tempers_then.get(expected.size) is some(temper) and temper >= 30 and made < 2
    expected.push(
      (
        maker.other(),
        if key == :soften {
          :acceptance(topic)
        } else if is_haggling {
          :counteroffer(topic)
        } else {
          :grant(topic)
        },
      )
    )
  }

  answers = minutes[signing_start..].first_items(expected.size)
  for (maker, topic) in demands {
    if told_on(topic, answers) is none { expected.push((maker, :insistence(topic))) }
  }

  repeats = minutes[signing_start + answers.size..].first_items(expected.size - answers.size)
  for (maker, topic) in demands {
    key = told_on(topic, repeats) else continue
    expected.push((maker.other(), if key == :soften { :acceptance(topic) } else { :grant(topic) }))
  }

  expected
}

// A key, and how many ticks pass before it. A long wait lets phrases be forgotten.
data Step { wait: u8, key: Choice }

test "whatever is pressed and whenever, the signing is what the model says" (
  seed: u8,
  for_demands: [Choice; 5],
  steps: [Step; 12],
) {
  var game = before_signing(seed, for_demands), tempers_then = List<Int>()
  if game.ending() is not none { return }

  var pressed = 0, waited = 0
  while game.ending() is none {
    step = steps[pressed % steps.size]
    waited += 1
    if waited > step.wait and game.player.undecided() is not none {
      game.choose(step.key)
      (pressed, waited) = (pressed + 1, 0)
    }

    game.tick()
    if game.floor.sliding is some(phrase) and game.floor.ticks == 0 {
      tempers_then.push(game.mood(phrase.speaker).temper)
    }
  }

  expected = model(game.player.minutes(), tempers_then)
  expect said(game)
    == if game.ending() == :concluded { expected } else { copy expected[..said(game).size] }
}

test "an answer is the same whatever was withheld from its speaker" (seed: u8, keys: [Choice; 5]) {
  // In the other quarrel, each demand that's dropped was only a joke.
  cues = script.deal(seed)
  demands = Talks.new(cues).signing.demands
  others = cues.map(cue => {
    at = demands.find_where(demand => demand.topic == cue.phrase.original.term()?.topic)
      else return cue
    original = Words { text: "ha ha.", tone: :punchline, place: cue.phrase.original.place }
    if keys[at] == :drop { Cue { ..cue, phrase: Phrase { ..cue.phrase, original } } } else { cue }
  })

  var real = Talks.new(cues), other = Talks.new(others)
  var player = Player { for_demands: keys, for_counteroffers: :faithful }
  while other.ending() is none {
    if player.press(real) is some(key) {
      real.choose(key)
      other.choose(key)
    }

    real.tick()
    other.tick()
    if real.floor.finished >= signing_start { expect real.floor.sliding == other.floor.sliding }
    for side in Side.all { expect real.mood(side) == other.mood(side) }
  }
}
