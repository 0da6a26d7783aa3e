// Judges talks that have ended.
import ./listener { Mood, breaking_point }
import ./speech { Side, Topic }
import ./talks { Talks, Walkout }
import ./treaty { Clause, Refusal }

pub type Verdict =
  | walkout(Walkout)
  | two_treaties
  | no_treaty
  | partial_treaty
  | cold_peace
  | lasting_peace

pub data Outcome { verdict: Verdict, clauses: List<Clause>, agreed: Size, score: Size }

const points_per_term = 100
const points_per_compromise = 60
const points_per_misunderstanding = 50
const points_for_lasting_peace = 200

// A dignitary leaves as a friend if both meters are under this.
const cordial_limit = 50

fn is_cordial(mood: Mood) -> Bool {
  mood.temper < cordial_limit and mood.suspicion < cordial_limit
}

fn goodwill(mood: Mood) -> Size { 2 * breaking_point - mood.temper - mood.suspicion }

// The verdict on talks that nobody walked out of.
spec fn verdict_for(clauses: [Clause], hers: Mood, his: Mood) -> Verdict {
  if clauses.any(clause => clause.status() == :misunderstood) { return :two_treaties }
  if clauses.all(clause => clause.status() != :agreed) { return :no_treaty }
  if clauses.any(clause => clause.status() == :unheard) { return :partial_treaty }
  highest = max(max(hers.temper, hers.suspicion), max(his.temper, his.suspicion))
  if highest < 50 { :lasting_peace } else { :cold_peace }
}

// Their score. The numbers are the ones in NOTES.md, so that a slip in a constant is caught.
spec fn score_for(clauses: [Clause], hers: Mood, his: Mood) -> Int {
  agreed = clauses.count(clause => clause.status() == :agreed)
  lesser =
    clauses.count(clause => clause.status() == :agreed and clause.admiral?.version == :lesser)
  earned = 100 * (agreed - lesser) + 60 * lesser
  lost = 50 * clauses.count(clause => clause.status() == :misunderstood)
  bonus = if verdict_for(clauses, hers, his) == :lasting_peace { 200 } else { 0 }
  max(earned + bonus - lost + 400 - hers.temper - hers.suspicion - his.temper - his.suspicion, 0)
}

// Whether the talks ended with this side's meter full, just as they heard a term on this topic.
spec fn has_left_over(game: Talks, side: Side, topic: Topic) -> Bool {
  (game.mood(side).temper == 100 or game.mood(side).suspicion == 100)
    and game.listener(side).silence == 0
    and game.listener(side).heard.last()?.words.term()?.topic == topic
}

// Returns the terms that were walked out on. Someone who stays for a term has accepted it, even if
// the silence after it drives them away.
fn refusals(game: Talks) -> List<Refusal> {
  claim every side: Side {
    every topic: Topic {
      result.has(Refusal { side, topic }) == has_left_over(game, side, topic)
    }
  }

  Side.all.filter_map(side => {
    mood = game.mood(side)
    dignitary = game.listener(side)
    if max(mood.temper, mood.suspicion) < breaking_point or dignitary.silence > 0 { return none }
    term = try dignitary.heard.last()?.words.term()
    Refusal { side, topic: term.topic }
  })
}

pub fn judge(game: Talks) -> Outcome {
  require game.ending() is not none
  claim never panics
  claim result.clauses == treaty.clauses(game.player.minutes(), refusals(game))
  claim result.agreed == result.clauses.count(clause => clause.status() == :agreed)

  // Whatever is shown as agreed is in both transcripts, in the same version.
  claim every clause in result.clauses {
    if clause.status() == :agreed {
      clause.margravine is some(term) and clause.admiral == term and every side: Side {
        treaty.transcript(side, game.player.minutes()).any(words => words.term() == term)
      }
    }
  }

  // A term is agreed just if both sides have the same version, and neither walked out on it.
  claim every clause in result.clauses {
    (clause.status() == :agreed)
      == (clause.margravine is not none
        and clause.margravine == clause.admiral
        and not has_left_over(game, :margravine, clause.topic)
        and not has_left_over(game, :admiral, clause.topic))
  }

  claim if game.ending() is some(:walkout(walkout)) {
    result.verdict == :walkout(walkout) and result.score == 0
  } else {
    result.verdict == verdict_for(result.clauses, game.mood(:margravine), game.mood(:admiral))
      and result.score == score_for(result.clauses, game.mood(:margravine), game.mood(:admiral))
  }

  // Nobody is told that they've made peace while the two sides believe different things.
  claim if result.verdict is :cold_peace | :lasting_peace {
    every topic: Topic {
      found = treaty.clause(game.player.minutes(), refusals(game), topic)
      found.margravine == found.admiral
    }
  }

  clauses = treaty.clauses(game.player.minutes(), refusals(game))
  agreed = clauses.count(clause => clause.status() == :agreed)
  if game.ending() is some(:walkout(walkout)) {
    return Outcome { verdict: :walkout(walkout), clauses, agreed, score: 0 }
  }

  misunderstood = clauses.count(clause => clause.status() == :misunderstood)
  moods = Side.all.map(side => game.mood(side))

  // The code counts the clauses where `verdict_for` searches them.
  prove (misunderstood > 0) == clauses.any(clause => clause.status() == :misunderstood)
  prove (agreed == 0) == clauses.all(clause => clause.status() != :agreed)
  prove if misunderstood == 0 {
    (agreed < clauses.size) == clauses.any(clause => clause.status() == :unheard)
  }

  verdict: Verdict = if misunderstood > 0 {
    :two_treaties
  } else if agreed == 0 {
    :no_treaty
  } else if agreed < clauses.size {
    :partial_treaty
  } else if moods.all(is_cordial) {
    :lasting_peace
  } else {
    :cold_peace
  }

  compromises = clauses.count(clause => clause.is_compromise())
  prove compromises
    == clauses.count(clause => clause.status() == :agreed and clause.admiral?.version == :lesser)
  earned = points_per_term * (agreed - compromises) + points_per_compromise * compromises
  bonus = if verdict is :lasting_peace { points_for_lasting_peace } else { 0 }
  points = earned + bonus - points_per_misunderstanding * misunderstood
  Outcome { verdict, clauses, agreed, score: max(points + moods.sum(goodwill), 0) }
}
