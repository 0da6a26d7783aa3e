// The signing of quarrel 10, played in real time.
import ./interpreter { Choice }
import ./outcome { judge }
import ./players { before_signing, play_signing }
import ./speech { Side, Tone, Topic }
import ./talks { Talks }
import ./treaty { Clause }

// Plays the herring demand with the first key, and the signing with the rest.
fn quarrel_ten(for_herring: Choice, keys: List<Choice>) -> Talks {
  play_signing(before_signing(10, [:faithful, :faithful, :faithful, :faithful, for_herring]), keys)
}

fn said(game: Talks) -> List<(Side, Tone)> {
  game.player.minutes()[48..].map(entry => (entry.phrase.speaker, entry.phrase.original.tone))
}

fn tempers(game: Talks) -> (Int, Int) {
  (game.mood(:margravine).temper, game.mood(:admiral).temper)
}

fn clause_on(topic: Topic, game: Talks) -> Clause {
  judge(game).clauses.first_where(clause => clause.topic == topic) else panic("it never came up")
}

fn expect_lasting_peace(game: Talks, compromises: Int, points: Int) {
  result = judge(game)
  goodwill = Side.all.sum(side => 200 - game.mood(side).temper - game.mood(side).suspicion)
  expect result.verdict == :lasting_peace and result.agreed == 5
  expect result.clauses.count(clause => clause.is_compromise()) == compromises
  expect result.score == points + goodwill
}

fn expect_two_names_for_the_sea(game: Talks) {
  expect judge(game).verdict == :two_treaties and judge(game).agreed == 4
  expect clause_on(:sea, game).margravine?.wording() == "It is now the Ottilie Sea"
  expect clause_on(:sea, game).admiral?.wording() == "One bay is renamed"
  expect tempers(game) == (29, 41)
}

const haggled: List<(Side, Tone)> = [
  (:margravine, :grant(:alphorns)),
  (:admiral, :counteroffer(:sea)),
  (:admiral, :counteroffer(:goats)),
  (:margravine, :counteroffer(:mountain)),
  (:admiral, :grant(:herring)),
]

test "the signing begins with the tempers that the herring demand left" {
  (key, his) = each((Choice.faithful, 37), (Choice.soften, 33), (Choice.drop, 31))
  expect tempers(before_signing(10, [:faithful, :faithful, :faithful, :faithful, key])) == (25, his)
}

test "counteroffers that are passed on are compromises, and nobody makes a third" {
  game = quarrel_ten(:faithful, [])
  expect said(game) == haggled and tempers(game) == (37, 41)
  expect_lasting_peace(game, 3, 380)
}

test "counteroffers that are dropped let the maker insist, and win in full" {
  game = quarrel_ten(:faithful, [:faithful, :drop, :drop])
  expect said(game)[..3] == haggled[..3] and tempers(game) == (13, 45)
  expect said(game)[3..] == [
    (:margravine, :grant(:mountain)),
    (:admiral, :grant(:herring)),
    (:margravine, :insistence(:sea)),
    (:margravine, :insistence(:goats)),
    (:admiral, :grant(:sea)),
    (:admiral, :grant(:goats)),
  ]

  expect_lasting_peace(game, 0, 500)
}

test "a counteroffer that's softened counts as an answer, and leaves two treaties" {
  game = quarrel_ten(:faithful, [:faithful, :soften])
  expect said(game) == haggled
  expect_two_names_for_the_sea(game)
}

test "a repeated demand that's dropped isn't repeated again" {
  game = quarrel_ten(:faithful, [:faithful, :drop, :faithful, :faithful, :faithful, :drop])
  expect said(game) == haggled + [(:margravine, :insistence(:sea))]
  expect_two_names_for_the_sea(game)
}

test "a repeated demand that's softened is accepted, as a compromise" {
  game = quarrel_ten(:faithful, [:faithful, :drop, :faithful, :faithful, :faithful, :soften])
  expect said(game) == haggled + [(:margravine, :insistence(:sea)), (:admiral, :acceptance(:sea))]
  expect tempers(game) == (37, 43)
  expect_lasting_peace(game, 3, 380)
}

test "a grant that's dropped is asked for again, and granted with no counteroffer" {
  game = quarrel_ten(:faithful, [:drop])
  expect said(game)
    == haggled + [(:admiral, :insistence(:alphorns)), (:margravine, :grant(:alphorns))]
  expect tempers(game) == (45, 41)
  expect_lasting_peace(game, 3, 380)
}

test "a demand that was softened is accepted, which its maker finds odd" {
  game = quarrel_ten(:soften, [])
  expect said(game)[..4].all(((_, tone)) => tone is :grant(_))
  expect said(game)[4..] == [(:admiral, :acceptance(:herring))] and tempers(game) == (25, 25)
  expect_lasting_peace(game, 1, 460)
}

test "a demand that was dropped gets no answer, and is repeated" {
  game = quarrel_ten(:drop, [])
  expect said(game)[..4].all(((_, tone)) => tone is :grant(_) and tone != :grant(:herring))
  expect said(game)[4..] == [(:margravine, :insistence(:herring)), (:admiral, :grant(:herring))]
  expect tempers(game) == (13, 41)
  expect_lasting_peace(game, 0, 500)
}

// Returns a side's temper and suspicion just before and just after they hear something, if each key
// of the signing is f.
fn meters_around(tone: Tone, side: Side, for_herring: Choice) -> ((Int, Int), (Int, Int)) {
  var game = before_signing(10, [:faithful, :faithful, :faithful, :faithful, for_herring])
  loop {
    expect game.ending() is none
    before = game.mood(side)
    game.choose(:faithful)
    game.tick()
    after = game.mood(side)
    if game.listener(side).heard.last()?.words.tone == tone {
      return ((before.temper, before.suspicion), (after.temper, after.suspicion))
    }
  }
}

test "the barrel that she never asked for costs 8 temper and 12 suspicion" {
  (before, after) = meters_around(:acceptance(:herring), :margravine, :soften)
  expect after == (before.0 + 8, before.1 + 12)
}

test "an unfinished sentence is noticed at the first answer, and its demand comes as news" {
  (before, after) = meters_around(:grant(:alphorns), :admiral, :drop)
  expect after == (before.0 - 4, before.1 - 4 + 12)
  (calm, roused) = meters_around(:insistence(:herring), :admiral, :drop)
  expect calm.0 == 23 and roused.0 == 41
}
