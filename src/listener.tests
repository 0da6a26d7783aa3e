import ./speech { Term, Tone }

const demand: Tone = :demand(Term { topic: :goose, version: "Hand her over" })

fn Listener.hear_sentence(edit self, tones: [Tone]) {
  for at, tone in tones { @hear(Words { text: "…", tone, starts_sentence: at == 0 }) }
}

fn hearing(tones: [Tone]) -> Mood {
  var dignitary = Listener.new()
  dignitary.hear_sentence(tones)
  dignitary.mood()
}

test "praise makes a compliment sweeter and an insult worse" {
  expect hearing([:praise, :compliment]).temper < hearing([:sober, :compliment]).temper
  expect hearing([:praise, :insult]).temper > hearing([:sober, :insult]).temper
  expect hearing([:praise, :insult]).reaction == :mocked
}

test "an insult that's softened too late spares the temper, but is noticed" {
  late = hearing([:praise, :praise, :platitude])
  expect late.temper == Mood {}.temper and late.reaction == :let_down
  expect late.suspicion > hearing([:sober, :sober, :platitude]).suspicion
}

test "a demand stings more after a joke, and a punchline needs one" {
  expect hearing([:joke, demand]).temper > hearing([:sober, demand]).temper
  expect hearing([:joke, :punchline]).reaction == :laughing
  expect hearing([:sober, :punchline]).reaction == :baffled
}

test "an insult wins back trust" {
  expect hearing([:sober, :insult]).suspicion < Mood {}.suspicion
}

test "a sentence with no end is noticed when the next one starts" {
  var dignitary = Listener.new()
  dignitary.hear_sentence([:praise])
  dignitary.hear_sentence([:joke])
  expect dignitary.mood()
    == Mood { suspicion: 22, reaction: :left_hanging, buildup: Buildup { flourishes: 1 } }
}

test "so is a sentence with no beginning" {
  var dignitary = Listener.new()
  dignitary.hear(Words { text: "…", tone: :compliment })
  expect dignitary.mood() == Mood { temper: 28, suspicion: 22, reaction: :lost }
}

test "a short silence is free, and a long one is remembered" {
  var dignitary = Listener.new()
  for _ in 0..patient_ticks { dignitary.wait() }
  expect dignitary.mood() == Mood {} and not dignitary.is_impatient()

  for _ in 0..5 * ticks_per_suspicion { dignitary.wait() }
  expect dignitary.mood().suspicion == 15 and dignitary.is_impatient()

  dignitary.hear_sentence([:praise])
  expect dignitary.mood().suspicion == 15 and not dignitary.is_impatient()
}
