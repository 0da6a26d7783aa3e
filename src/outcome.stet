// Judges talks that have ended.
part lemmas/outcome

import ./listener { Mood, breaking_point }
import ./speech { Side, Topic }
import ./talks { Talks, Walkout }
import ./treaty { Clause, Refusal, Status }

pub type Verdict =
  | walkout(Walkout)
  | two_treaties
  | no_treaty
  | partial_treaty
  | cold_peace
  | lasting_peace

pub data Outcome { verdict: Verdict, clauses: List<Clause>, agreed: Size, score: Size }

const points_per_term = 100
const points_per_compromise = 60
const points_per_misunderstanding = 50
const points_for_lasting_peace = 200

// A dignitary leaves as a friend if both meters are under this.
const cordial_limit = 50

fn is_cordial(mood: Mood) -> Bool {
  mood.temper < cordial_limit and mood.suspicion < cordial_limit
}

fn count_of(status: Status, clauses: [Clause]) -> Size {
  clauses.count(clause => clause.status() == status)
}

// The verdict on talks that nobody walked out of.
fn verdict_of(clauses: [Clause], hers: Mood, his: Mood) -> Verdict {
  claim result == stated_verdict(clauses, hers, his)

  if count_of(:misunderstood, clauses) > 0 { return :two_treaties }
  if count_of(:agreed, clauses) == 0 { return :no_treaty }
  if count_of(:unheard, clauses) > 0 { return :partial_treaty }
  if is_cordial(hers) and is_cordial(his) { :lasting_peace } else { :cold_peace }
}

fn goodwill(mood: Mood) -> Size { 2 * breaking_point - mood.temper - mood.suspicion }

fn score_of(verdict: Verdict, clauses: [Clause], hers: Mood, his: Mood) -> Size {
  claim if verdict == stated_verdict(clauses, hers, his) {
    result == stated_score(clauses, hers, his)
  }

  compromises = clauses.count(clause => clause.is_compromise())
  in_full = count_of(:agreed, clauses) - compromises
  earned = points_per_term * in_full + points_per_compromise * compromises
  lost = points_per_misunderstanding * count_of(:misunderstood, clauses)
  bonus = if verdict is :lasting_peace { points_for_lasting_peace } else { 0 }
  max(earned - lost + bonus + goodwill(hers) + goodwill(his), 0)
}

// Returns the terms that were walked out on. Someone who stays for a term has accepted it, even if
// the silence after it drives them away.
fn refusals(game: Talks) -> List<Refusal> {
  claim every side: Side {
    every topic: Topic {
      result.has(Refusal { side, topic }) == has_left_over(game, side, topic)
    }
  }

  Side.all.filter_map(side => {
    mood = game.mood(side)
    dignitary = game.listener(side)
    if max(mood.temper, mood.suspicion) < breaking_point or dignitary.silence > 0 { return none }
    term = try dignitary.heard.last()?.words.term()
    Refusal { side, topic: term.topic }
  })
}

pub fn judge(game: Talks) -> Outcome {
  require game.ending() is not none
  claim never panics
  claim result.clauses == treaty.clauses(game.player.minutes(), refusals(game))
  claim result.agreed == result.clauses.count(clause => clause.status() == :agreed)
  claim if game.ending() is some(:walkout(walkout)) {
    result.verdict == :walkout(walkout) and result.score == 0
  } else {
    result.verdict == stated_verdict(result.clauses, game.mood(:margravine), game.mood(:admiral))
      and result.score == stated_score(result.clauses, game.mood(:margravine), game.mood(:admiral))
  }

  clauses = treaty.clauses(game.player.minutes(), refusals(game))
  agreed = count_of(:agreed, clauses)
  if game.ending() is some(:walkout(walkout)) {
    return Outcome { verdict: :walkout(walkout), clauses, agreed, score: 0 }
  }

  (hers, his) = (game.mood(:margravine), game.mood(:admiral))
  verdict = verdict_of(clauses, hers, his)
  Outcome { verdict, clauses, agreed, score: score_of(verdict, clauses, hers, his) }
}
