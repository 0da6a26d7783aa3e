// The rules for the verdict and the score, and what holds of every outcome that the report shows.
// The game never calls this: it's here to be proved, so it shares no number with the code.
part of outcome

// The verdict on talks that nobody walked out of.
spec fn stated_verdict(clauses: [Clause], hers: Mood, his: Mood) -> Verdict {
  if clauses.any(clause => clause.status() == :misunderstood) { return :two_treaties }
  if clauses.all(clause => clause.status() != :agreed) { return :no_treaty }
  if clauses.any(clause => clause.status() == :unheard) { return :partial_treaty }
  highest = max(max(hers.temper, hers.suspicion), max(his.temper, his.suspicion))
  if highest < 50 { :lasting_peace } else { :cold_peace }
}

// Their score. The numbers are the ones in NOTES.md, so that a slip in a constant is caught.
spec fn stated_score(clauses: [Clause], hers: Mood, his: Mood) -> Int {
  agreed = clauses.count(clause => clause.status() == :agreed)
  lesser =
    clauses.count(clause => clause.status() == :agreed and clause.admiral?.version == :lesser)
  earned = 100 * (agreed - lesser) + 60 * lesser
  lost = 50 * clauses.count(clause => clause.status() == :misunderstood)
  bonus = if stated_verdict(clauses, hers, his) == :lasting_peace { 200 } else { 0 }
  max(earned + bonus - lost + 400 - hers.temper - hers.suspicion - his.temper - his.suspicion, 0)
}

// Whether the talks ended with this side's meter full, just as they heard a term on this topic.
spec fn has_left_over(game: Talks, side: Side, topic: Topic) -> Bool {
  (game.mood(side).temper == 100 or game.mood(side).suspicion == 100)
    and game.listener(side).silence == 0
    and game.listener(side).heard.last()?.words.term()?.topic == topic
}

// Whatever the report shows as agreed is the latest version in both transcripts.
pub proof fn agreed_in_both_transcripts(game: Talks) {
  require game.ending() is not none
  claim every clause in judge(game).clauses {
    if clause.status() == :agreed {
      clause.margravine is some(term) and clause.admiral == term and every side: Side {
        treaty.is_latest(treaty.transcript(side, game.player.minutes()), clause.topic, term)
      }
    }
  }
}

// A term is agreed just if both sides have the same version, and neither walked out on it.
pub proof fn agreed_unless_refused(game: Talks) {
  require game.ending() is not none
  claim every clause in judge(game).clauses {
    (clause.status() == :agreed)
      == (clause.margravine is not none
        and clause.margravine == clause.admiral
        and not has_left_over(game, :margravine, clause.topic)
        and not has_left_over(game, :admiral, clause.topic))
  }
}

// Nobody is told that they've made peace while the two sides believe different things.
pub proof fn peace_is_never_a_misunderstanding(game: Talks, topic: Topic) {
  require game.ending() is not none

  spec found = treaty.clause(game.player.minutes(), refusals(game), topic)
  claim if judge(game).verdict is :cold_peace | :lasting_peace { found.margravine == found.admiral }
}
