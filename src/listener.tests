// How whole sentences, silence and broken sentences move a listener's meters, in that order.
import ./helpers { heard_texts }
import ./interpreter { Choice, Entry }
import ./players { Player, after_keys, before_signing, from_toll_to_mountain, signing_start, typed }
import ./script
import ./speech { Side, Tone }

// Returns the phrase at this position of a sentence about a hat.
fn words_at(at: Int, tone: Tone) -> Words {
  Words { text: "…", tone, place: if at == 0 { :first(:hat) } else { :later(:hat) } }
}

fn Listener.hear_sentence(edit self, tones: [Tone]) {
  for at, tone in tones { @hear(words_at(at, tone)) }
}

fn hearing(tones: [Tone]) -> Mood {
  var dignitary = Listener.new()
  dignitary.hear_sentence(tones)
  dignitary.mood()
}

fn Mood.meters(self) -> (Int, Int) { (@temper, @suspicion) }

test "praise makes a compliment sweeter and an insult worse" {
  expect hearing([:praise, :compliment]).temper < hearing([:sober, :compliment]).temper
  expect hearing([:praise, :insult]).temper > hearing([:sober, :insult]).temper
  expect hearing([:praise, :insult]).reaction == :mocked
}

test "an insult that's softened too late spares the temper, but is noticed" {
  late = hearing([:praise, :praise, :platitude])
  expect late.temper == Mood {}.temper and late.reaction == :let_down
  expect late.suspicion > hearing([:sober, :sober, :platitude]).suspicion
}

test "a demand stings more after a joke, and a punchline needs one" {
  expect hearing([:joke, :demand(:goose)]).temper > hearing([:sober, :demand(:goose)]).temper
  expect hearing([:joke, :punchline]).reaction == :laughing
  expect hearing([:sober, :punchline]).reaction == :baffled
}

// Returns how far a sentence moves temper and suspicion, from the middle of both meters.
fn shift(tones: List<Tone>) -> (Int, Int) {
  var mood = Mood { temper: 50, suspicion: 50 }
  for at, tone in tones { mood = mood.after_words(words_at(at, tone)) }

  (mood.temper - 50, mood.suspicion - 50)
}

// These are the numbers that the game was balanced with, so change them here too when you tune it.
test shift {
  [:praise, :compliment]                    => (-6, -3)
  [:praise, :praise, :praise, :compliment]  => (-14, -9)
  [:sober, :compliment]                     => (-2, 3)
  [:praise, :insult]                        => (30, -20)
  [:praise, :praise, :praise, :insult]      => (42, -20)
  [:sober, :sober, :sober, :insult]         => (18, -11)
  [:joke, :joke, :punchline]                => (-6, -10)
  [:sober, :punchline]                      => (0, 11)
  [:joke, :joke, :demand(:goose)]           => (32, -6)
  [:sober, :joke, :demand(:goose)]          => (21, -3)
  [:sober, :sober, :sober, :demand(:goose)] => (6, 3)
  [:joke, :request(:goose)]                 => (2, 0)
  [:praise, :praise, :platitude]            => (0, 23)
  [:sober, :platitude]                      => (0, 8)
  [:sober, :sober, :sober, :platitude]      => (0, 10)
  [:grant(:goose)]                          => (-4, -4)
  [:counteroffer(:goose)]                   => (8, 0)
  [:acceptance(:goose)]                     => (8, 12)
  [:courtesy(:goose)]                       => (0, 9)
  [:insistence(:goose)]                     => (18, -6)
  [:plea(:goose)]                           => (2, 0)
}

test "a reaction depends only on the words, and on whether any opening was faithful" {
  (tone, if_set_up, otherwise) = each(
    (Tone.praise, Reaction.flattered, Reaction.flattered),
    (:joke, :amused, :amused),
    (:sober, :bored, :bored),
    (:compliment, :charmed, :pleased),
    (:insult, :mocked, :offended),
    (:punchline, :laughing, :baffled),
    (Tone.demand(:goose), Reaction.ambushed, Reaction.grudging),
    (Tone.request(:goose), Reaction.obliging, Reaction.obliging),
    (:platitude, :let_down, :doubtful),
    (:grant(:goose), :triumphant, :triumphant),
    (:counteroffer(:goose), :rebuffed, :rebuffed),
    (:acceptance(:goose), :shortchanged, :shortchanged),
    (:courtesy(:goose), :put_off, :put_off),
    (:insistence(:goose), :startled, :startled),
    (:plea(:goose), :obliging, :obliging),
  )

  openings = List.filled_by(each(0..=4), _ => each(Tone.praise, Tone.joke, Tone.sober))
  is_set_up = openings.any(opening => opening != :sober)
  expect hearing(openings + [tone]).reaction == if is_set_up { if_set_up } else { otherwise }
}

test "an insult wins back trust" {
  expect hearing([:sober, :insult]).suspicion < Mood {}.suspicion
}

test "a softened demand adds just 2 temper after a softened opening" {
  expect hearing([:sober, :request(:goose)]).meters() == (32, 13)
}

test "a repeated demand stings less only if that same demand was heard in full" {
  (earlier, temper, suspicion, reaction) = each(
    (Tone.demand(:goose), 8, 0, Reaction.nagged),
    (Tone.request(:goose), 18, -6, Reaction.startled),
    (Tone.demand(:sea), 18, -6, Reaction.startled),
  )

  var dignitary = Listener.new()
  dignitary.hear_sentence([:sober, earlier])
  dignitary.hear_sentence([:courtesy(:toll)])
  before = dignitary.mood()
  dignitary.hear_sentence([:insistence(:goose)])
  expect dignitary.mood().meters() == (before.temper + temper, before.suspicion + suspicion)
  expect dignitary.mood().reaction == reaction
}

// Returns a side's temper and suspicion just before and just after they hear something in the
// signing of quarrel 10, given the keys for its demands.
fn meters_around(tone: Tone, side: Side, demands: Str) -> ((Int, Int), (Int, Int)) {
  var game = before_signing(10, typed(demands)), player = Player { strategy: :always(:faithful) }
  loop {
    expect game.ending() is none
    before = game.mood(side)
    player.step(edit game)
    after = game.mood(side)
    if game.listener(side).heard.last()?.words.tone == tone {
      return ((before.temper, before.suspicion), (after.temper, after.suspicion))
    }
  }
}

test "hearing a lesser version accepted costs its maker 8 temper and 12 suspicion" {
  (before, after) = meters_around(:acceptance(:herring), :margravine, "ffffs")
  expect after == (before.0 + 8, before.1 + 12)
}

test "a short silence is free, and a long one is remembered" {
  var dignitary = Listener.new()
  for _ in 0..patient_ticks { dignitary.wait() }
  expect dignitary.mood() == Mood {} and not dignitary.is_impatient()

  dignitary.wait()
  expect dignitary.is_impatient()

  for _ in 1..5 * ticks_per_suspicion { dignitary.wait() }
  expect dignitary.mood().suspicion == 15 and dignitary.is_impatient()

  dignitary.hear_sentence([:praise])
  expect dignitary.mood().suspicion == 15 and not dignitary.is_impatient()
}

test "a sentence with no end is noticed when the next one starts" {
  var dignitary = Listener.new()
  dignitary.hear_sentence([:praise])
  dignitary.hear_sentence([:joke])
  open = OpenSentence { subject: :hat, buildup: Buildup { flourishes: 1 } }
  expect dignitary.mood() == Mood { suspicion: 29, reaction: :left_hanging, open }
}

test "a sentence with no beginning is noticed, and costs 12" {
  var dignitary = Listener.new()
  dignitary.hear(words_at(1, :compliment))
  expect dignitary.mood() == Mood { temper: 28, suspicion: 22, reaction: :lost }
}

test "a sentence with no end costs 12, and 7 for each faithful opening" {
  (openings, cost) = each<(List<Tone>, Int)>(
    ([:sober], 12),
    ([:joke], 19),
    ([:sober, :praise, :sober], 19),
    ([:praise, :praise], 26),
    ([:joke, :joke, :joke], 33),
  )

  var dignitary = Listener.new()
  dignitary.hear_sentence(openings)
  before = dignitary.mood().suspicion
  expect before == 10 + 3 * openings.count(tone => tone is :sober)

  // A softened opening of the next sentence has its own cost of 3.
  (next, extra) = each((Tone.praise, 0), (Tone.joke, 0), (Tone.sober, 3))
  dignitary.hear_sentence([next])
  expect dignitary.mood().meters() == (30, before + cost + extra)
}

test "a softened insult with no beginning costs 12 on top of its own 9" {
  var dignitary = Listener.new()
  dignitary.hear(words_at(1, :platitude))
  expect dignitary.mood().meters() == (30, 31)
}

test "dropping the goats' demand costs 7 more if their opening was faithful" {
  (opening, cost) = each((Choice.faithful, 22), (Choice.soften, 15))
  (game, shift) = after_keys(script.deal(1), 0, [opening, :drop, :faithful, :faithful, :soften])
  expect heard_texts(:admiral, game).last() == "I knew your father," and shift == (0, cost)
}

test "the toll's opening and the mountain's demand are two broken sentences" {
  (game, shift) = from_toll_to_mountain(script.deal(12), :faithful)
  heard = heard_texts(:margravine, game).last_items(2).join(" ")
  expect heard.starts_with("I turn to the bridge toll, so ") and heard.contains("top third")
  expect game.mood(:margravine).temper == 39 and shift == (18, 12 + 12 - 6)
  expect game.mood(:margravine).reaction == :left_hanging
}

test "a softened punchline can end another sentence, such as the toll's" {
  var cues = script.deal(12)
  others = List.filled_by(20, seed => script.deal(seed)).flat_map(dealt => dealt)
  duel = others.first_where(cue => cue.phrase.original.text == "so I have challenged it to a duel!")
  cues[22].phrase = duel?.phrase else panic("it wasn't dealt")
  (game, shift) = from_toll_to_mountain(cues, :soften)
  expect heard_texts(:margravine, game).last_items(2).join(" ")
    == "I turn to the bridge toll, but that is by the way."
  expect shift == (0, 5)
}

test "a sentence that loses only a middle phrase is still whole" {
  (game, shift) = after_keys(script.deal(12), 14, [:soften, :drop, :faithful])
  expect shift == (18 - 4, -6) and game.mood(:margravine).reaction == :grudging
}

test "a dropped demand is missed at the signing's first answer, and is news when it's repeated" {
  (before, after) = meters_around(:grant(:alphorns), :admiral, "ffffd")
  expect after == (before.0 - 4, before.1 - 4 + 12)
  (calm, roused) = meters_around(:insistence(:herring), :admiral, "ffffd")
  expect calm.0 == 23 and roused.0 == 41
}

// Some words, and the place in the script of the sentence that they're from.
data Fragment { words: Words, sentence: Int }

// Returns what one side is given of a quarrel's four rounds.
fn fragments(
  seed: Int,
  side: Side,
  other_temper: Int,
  keys: [Choice; signing_start],
) -> List<Fragment> {
  var given = List<Fragment>(), sentence = 0
  for at, cue in script.deal(seed) {
    sentence += Int(cue.phrase.original.starts_sentence())
    entry = Entry { phrase: cue.phrase_at(other_temper), fate: :chosen(keys[at]) }
    if entry.delivered_to(side) is some(words) { given.push(Fragment { words, sentence }) }
  }

  given
}

// This goes by the script, where a listener has only the words to go by.
test "whatever is dropped, words are heard as one sentence just if they were said as one" (
  seed: u32,
  side: Side,
  other_temper: Meter,
  keys: [Choice; signing_start],
) {
  var mood = Mood {}, open = List<Fragment>()
  for next in fragments(seed, side, other_temper, keys) {
    words = next.words
    is_whole = open.last() is some(last)
      and (last.sentence == next.sentence or words.text == "but that is by the way.")
    var cost = 0
    if not is_whole {
      if not open.is_empty() {
        cost += 12 + 7 * open.count(part => part.words.tone != :sober)
      }

      if not words.starts_sentence() { cost += 12 }
      open.clear()
    }

    // Both meters are put back where no words can take them to either end.
    mood = Mood { ..mood, temper: 30, suspicion: 30 }.after_words(words)
    lead_up = open.map(part => part.words.tone)
    (with_it, without) = (shift(lead_up + [words.tone]), shift(lead_up))
    expect mood.meters() == (30 + with_it.0 - without.0, 30 + with_it.1 - without.1 + cost)
    expect (mood.reaction is :left_hanging | :lost) == (cost > 0)
    if words.tone.ends_sentence() { open.clear() } else { open.push(next) }
  }
}
