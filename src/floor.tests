// Returns each phrase with the tick at which it arrived.
fn arrivals(seed: Int, temper: Int) -> List<(Int, Phrase)> {
  var stage = Floor.new(script.deal(seed)), arrived = List<(Int, Phrase)>(), now = 0
  while not stage.is_done() {
    now += 1
    if stage.tick(cue => cue.phrase_at(temper)) is some(phrase) { arrived.push((now, phrase)) }
  }

  arrived
}

test "every phrase arrives, in the script's order" {
  temper = each(0, 100)
  expect arrivals(3, temper).map(((_, phrase)) => phrase)
    == script.deal(3).map(cue => cue.phrase_at(temper))
}

test "a speaker takes a breath before a sentence, but not inside it" {
  expect arrivals(3, 0).first_items(3).map(((now, _)) => now) == [108, 167, 275]
}

test "the timing doesn't give away what's said" {
  expect arrivals(1, 0).map(((now, _)) => now) == arrivals(2, 100).map(((now, _)) => now)
}

test "the round is that of the phrase on its way, and stays once the script has run out" {
  cues = script.deal(3)
  var stage = Floor.new(cues)
  for cue in cues {
    expect stage.round() == cue.round
    while stage.tick(next => next.phrase) is none {}
  }

  expect stage.is_done() and stage.round() == :last_words
}
