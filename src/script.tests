fn phrases(seed: Int, temper: Int) -> List<Phrase> { deal(seed).map(cue => cue.phrase_at(temper)) }

test "the sides take turns with sixteen whole sentences" (seed: Int, temper: u8) {
  said = phrases(seed, temper)
  expect said.count(phrase => phrase.original.starts_sentence) == 16
  expect said[0].original.starts_sentence and said[said.size - 1].original.tone.ends_sentence()
  for at in 1..said.size {
    is_new = said[at - 1].original.tone.ends_sentence()
    expect said[at].original.starts_sentence == is_new
    expect (said[at].speaker != said[at - 1].speaker) == is_new
  }
}

test "five different topics are demanded" (seed: Int) {
  topics = phrases(seed, 0).filter_map(phrase => phrase.original.term()?.topic)
  expect topics.size == 5 and Set.of(topics).size == 5
}

test "angrier speakers insult more" (seed: Int) {
  for side in Side.all {
    insults = [0, 39, 40, 64, 65, 100].map(temper => {
      phrases(seed, temper).count(said => said.speaker == side and said.original.tone == :insult)
    })

    expect insults == [2, 2, 3, 3, 4, 4]
  }
}

test "no opening gives its ending away" {
  var endings = Map<Text, Set<Text>>()
  for seed in 0..100 {
    var opening = ""
    for phrase in phrases(seed, 30) {
      words = phrase.original
      if words.starts_sentence { opening = words.text }
      if words.tone.ends_sentence() { endings.get_or_insert(opening, Set()).add(words.text) }
    }
  }

  expect endings.size == 20 and endings.all((_, seen) => seen.size == 2)
}

test "a seed repeats its quarrel" { expect deal(7) == deal(7) and deal(7) != deal(8) }
