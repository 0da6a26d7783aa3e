// What several files of tests use to write a short script, and to read how some talks stand.
import ./outcome { Verdict, judge }
import ./script { Cue }
import ./speech { Phrase, Side, Tone, Topic, Words }
import ./talks { Talks }
import ./treaty { Clause }

// Returns a sentence of one phrase, which softening doesn't change.
pub fn one_liner(speaker: Side, tone: Tone) -> Cue {
  words = Words { text: "…", tone, place: :whole }
  Cue { round: :signing, phrase: Phrase { speaker, original: words, softened: words } }
}

// Hers, and then his.
pub fn tempers(game: Talks) -> (Int, Int) {
  (game.mood(:margravine).temper, game.mood(:admiral).temper)
}

// What's left of the four meters, which is part of the score.
pub fn meters_left(game: Talks) -> Int {
  Side.all.sum(side => 200 - game.mood(side).temper - game.mood(side).suspicion)
}

pub fn heard_texts(side: Side, game: Talks) -> List<Text> {
  game.listener(side).heard.map(delivery => delivery.words.text)
}

pub fn clause_on(topic: Topic, game: Talks) -> Clause {
  judge(game).clauses.first_where(clause => clause.topic == topic) else panic("it never came up")
}

// Expects five terms, and these points for them and for the verdict.
pub fn expect_peace(game: Talks, verdict: Verdict, compromises: Int, points: Int) {
  result = judge(game)
  expect result.verdict == verdict and result.agreed == 5
  expect result.clauses.count(clause => clause.is_compromise()) == compromises
  expect result.score == points + meters_left(game)
}
