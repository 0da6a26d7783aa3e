import crc

fn phrases(seed: Int, temper: Int) -> List<Phrase> { deal(seed).map(cue => cue.phrase_at(temper)) }

test "the sides take turns with sixteen whole sentences" (seed: Int, temper: u8) {
  said = phrases(seed, temper)
  expect said.count(phrase => phrase.original.starts_sentence()) == 16
  expect said[0].original.starts_sentence() and said[said.size - 1].original.tone.ends_sentence()
  for at in 1..said.size {
    is_new = said[at - 1].original.tone.ends_sentence()
    expect said[at].original.starts_sentence() == is_new
    expect (said[at].speaker != said[at - 1].speaker) == is_new
  }
}

test "five different topics are demanded" (seed: Int) {
  topics = phrases(seed, 0).filter_map(phrase => phrase.original.term()?.topic)
  expect topics.size == 5 and Set.of(topics).size == 5
}

test "either side may make three of the five demands, whoever opens" {
  var seen = Set<(Side, Side)>()
  for seed in 0..100 {
    said = phrases(seed, 0)
    hers =
      said.count(phrase => phrase.speaker == :margravine and phrase.original.tone is :demand(_))
    seen.add((said[0].speaker, if hers == 3 { :margravine } else { :admiral }))
  }

  expect seen.size == 4
}

test "angrier speakers insult more" (seed: Int) {
  for side in Side.all {
    insults = [0, 39, 40, 64, 65, 100].map(temper => {
      phrases(seed, temper).count(said => said.speaker == side and said.original.tone == :insult)
    })

    expect insults == [2, 2, 3, 3, 4, 4]
  }
}

test "no opening gives its ending away" {
  var endings = Map<Text, Set<Text>>()
  for seed in 0..100 {
    var opening = ""
    for phrase in phrases(seed, 30) {
      words = phrase.original
      if words.starts_sentence() { opening = words.text }
      if words.tone.ends_sentence() { endings.get_or_insert(opening, Set()).add(words.text) }
    }
  }

  expect endings.size == 20 and endings.all((_, seen) => seen.size == 2)
}

// Each sentence, as its cues.
fn sentences(seed: Int) -> List<List<Cue>> {
  var found = List<List<Cue>>()
  for cue in deal(seed) {
    if cue.phrase.original.starts_sentence() { found.push([]) }
    found[found.size - 1].push(cue)
  }

  found
}

test "a sentence's place in the quarrel doesn't give its ending away" {
  var endings = [Set<Text>(); 16]
  for seed in 0..100 {
    for at, sentence in sentences(seed) {
      endings[at].add(match sentence[sentence.size - 1].phrase_at(30).original.tone {
        :compliment => "compliment"
        :insult => "insult"
        :punchline => "punchline"
        :demand(_) => "demand"
        else => panic("no dignitary ends a sentence like that")
      })
    }
  }

  expect endings.all(seen => seen.size == 4)
}

test "four rounds have four sentences each, and only the last round's overflow memory" (seed: Int) {
  dealt = sentences(seed)
  expect dealt.map(sentence => sentence.size) == [2, 2, 2, 2, 3, 3, 3, 3, 3, 3, 3, 3, 4, 4, 4, 4]
  for at, sentence in dealt { expect sentence.all(cue => cue.round == Round.all[at / 4]) }
}

test "the signing has the last round's speed and breath" {
  expect Round.signing.phrase_ticks == Round.last_words.phrase_ticks
  expect Round.signing.breath_ticks == Round.last_words.breath_ticks
}

test "each of the four rounds is faster than the last" {
  at = each(1..4)
  expect Round.all[at].phrase_ticks < Round.all[at - 1].phrase_ticks
  expect Round.all[at].breath_ticks < Round.all[at - 1].breath_ticks
}

// Every phrase that's written for a speaker: its text and tone as it's said, and as it's softened.
fn written_for(speaker: Side) -> List<(Text, Tone, Text, Tone)> {
  var written = List<(Text, Tone, Text, Tone)>()
  for praise in lines.praises_by(speaker) {
    for line in praise.openings {
      written.push((line.original, :praise, line.softened, :sober))
    }

    written.push((praise.compliment, :compliment, praise.platitude, :platitude))
    written.push((praise.insult, :insult, praise.platitude, :platitude))
  }

  for jest in lines.jests_by(speaker) {
    for line in jest.openings { written.push((line.original, :joke, line.softened, :sober)) }
    written.push((jest.punchline, :punchline, lines.softened_punchline, :platitude))
    written.push((jest.demand, :demand(jest.topic), jest.request, :request(jest.topic)))
  }

  written
}

test "a phrase has the tone that its words were written for, softened or not" (
  seed: Int,
  temper: u8,
) {
  written = Side.all.map(speaker => written_for(speaker))
  for phrase in phrases(seed, temper) {
    Phrase { speaker, original, softened } = phrase
    expect written[Int(speaker)].has((original.text, original.tone, softened.text, softened.tone))
    expect softened.starts_sentence() == original.starts_sentence()
  }
}

test "a seed repeats its quarrel" { expect deal(7) == deal(7) and deal(7) != deal(8) }

// People pass numbers on, so each has to keep its quarrel. If you reword a line on purpose, change
// the checksum.
test "a number keeps its quarrel from one version to the next" {
  var checksum: u32 = 0
  for seed in 0..100 {
    for cue in deal(seed) {
      checksum = crc.crc32(checksum, cue.phrase.original.text)
      if cue.retort is some(:insult(temper, _)) { checksum = crc.crc32(checksum, "{temper}") }
    }
  }

  expect checksum == 1_366_466_659
}

// A listener is given a tone and a place, so those mustn't tell them more than the text does.
test "the same text is always the same words, whatever it stands in for" {
  var seen = Map<Text, Words>()
  for seed in 0..100 {
    for phrase in phrases(seed, 0) + phrases(seed, 100) {
      for words in [phrase.original, phrase.softened] {
        expect seen.get_or_insert(words.text, words) == words
        expect (words.place is :any_ending) == (words.text == "but that is by the way.")
        expect words.place is not :whole
      }
    }
  }

  // Ten pieces of praise and ten jests, each in all its wordings, and the softened punchline.
  expect seen.size == 20 * 9 + 1
  starts = seen.values().filter(words => words.starts_sentence() and words.tone != :sober)
  expect Set.of(starts.map(words => words.place)).size == 20
}
