// The rules in NOTES.md for what's said in the signing. The game never calls this: it's here to be
// proved, so it shares no number with the code.
part of signing

spec fn tones_of(heard: [Delivery]) -> [Tone] { heard.map(delivery => delivery.words.tone) }

spec fn has_an_answer(heard: [Delivery], topic: Topic) -> Bool {
  any delivery in heard {
    tone = delivery.words.tone
    tone == :grant(topic)
      or tone == :counteroffer(topic)
      or tone == :acceptance(topic)
      or tone == :courtesy(topic)
  }
}

spec fn stated_tone(
  part: Part,
  topic: Topic,
  heard: [Delivery],
  temper: Int,
  counteroffers: Int,
) -> Tone? {
  tones = tones_of(heard)
  match part {
    :answers if tones.has(:request(topic)) => :acceptance(topic)
    :answers if tones.has(:demand(topic)) => if temper >= 30 and counteroffers < 2 {
      :counteroffer(topic)
    } else {
      :grant(topic)
    }
    :insisting if not has_an_answer(heard, topic) => :insistence(topic)
    :last_answers if tones.has(:plea(topic)) => :acceptance(topic)
    :last_answers if tones.has(:insistence(topic)) => :grant(topic)
    else => none
  }
}

pub proof fn dignitaries_speak_as_stated(
  part: Part,
  demand: Demand,
  heard: [Delivery],
  temper: Int,
  player: Interpreter,
) {
  spec said = part.cue_on(demand, heard).map(cue => phrase_for(cue, temper, player))
  spec counteroffers = player.received().count(phrase => {
    phrase.speaker == part.speaker_on(demand) and phrase.original.tone is :counteroffer(_)
  })

  claim said?.original.tone == stated_tone(part, demand.topic, heard, temper, counteroffers)
  claim if said is some(phrase) {
    phrase.speaker == part.speaker_on(demand)
      and phrase.original.place == :whole
      and phrase.softened.place == :whole
      and phrase.softened.tone
        == if part is :insisting { :plea(demand.topic) } else { :courtesy(demand.topic) }
  }
}

// A dignitary answers only a term that reached them, and grants or counters only a full one.
pub proof fn answers_only_what_reached_them(
  part: Part,
  demands: [Demand],
  hers: [Delivery],
  his: [Delivery],
  temper: Int,
  player: Interpreter,
) {
  claim every cue in part.cues(demands, hers, his) {
    phrase = phrase_for(cue, temper, player)
    heard = if phrase.speaker is :margravine { hers } else { his }
    match phrase.original.tone {
      :grant(topic) | :counteroffer(topic) =>
        heard.any(delivery => delivery.words.term() == Term { topic, version: :full })
      :acceptance(topic) =>
        heard.any(delivery => delivery.words.term() == Term { topic, version: :lesser })
      :insistence(topic) => demands.has(Demand { maker: phrase.speaker, topic })
      else => false
    }
  }
}

// They repeat a demand just when no answer to it reached them.
pub proof fn repeats_just_the_unanswered(
  demands: [Demand],
  hers: [Delivery],
  his: [Delivery],
  demand: Demand,
) {
  require demands.has(demand)

  spec is_repeated = Part.insisting.cues(demands, hers, his).any(
    cue => cue.phrase.speaker == demand.maker
      and cue.phrase.original.tone == :insistence(demand.topic)
  )
  claim is_repeated
    == not has_an_answer(if demand.maker is :margravine { hers } else { his }, demand.topic)
}

spec fn lines_of(side: Side, cues: [Cue]) -> [Cue] {
  cues.filter(cue => cue.phrase.speaker == side)
}

// What a dignitary has to say doesn't depend on what the other has heard.
pub proof fn nobody_overhears(
  part: Part,
  demands: [Demand],
  own: [Delivery],
  one: [Delivery],
  other: [Delivery],
) {
  claim lines_of(:margravine, part.cues(demands, own, one))
    == lines_of(:margravine, part.cues(demands, own, other))
  claim lines_of(:admiral, part.cues(demands, one, own))
    == lines_of(:admiral, part.cues(demands, other, own))

  // By induction: each of the four scripts is that of the earlier demands, and then the last one's
  // line, which comes from what its own speaker heard.
  if not demands.is_empty() {
    spec earlier = demands[..demands.size - 1]
    nobody_overhears(part, earlier, own, one, other)
    last_comes_last(part, demands, own, one)
    last_comes_last(part, demands, own, other)
    last_comes_last(part, demands, one, own)
    last_comes_last(part, demands, other, own)
  }
}

proof fn last_comes_last(part: Part, demands: [Demand], hers: [Delivery], his: [Delivery]) {
  require not demands.is_empty()

  spec last = demands[demands.size - 1]
  spec cue = part.cue_on(last, if part.speaker_on(last) is :margravine { hers } else { his })
  claim part.cues(demands, hers, his)
    == part.cues(demands[..demands.size - 1], hers, his)
      + if cue is some(said) { [said] } else { [] }
}
