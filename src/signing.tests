import ./helpers { one_liner }

const goats = Demand { maker: :margravine, topic: :goats }

fn hearing(tones: [Tone]) -> List<Delivery> {
  tones.map(tone => Delivery { words: Words { text: "…", tone, place: :whole }, silence: 0 })
}

// Returns what's said on the goats by someone who has heard these, and made this many
// counteroffers.
fn said(part: Part, tones: List<Tone>, temper: Int, counteroffers: Int) -> Tone? {
  cue = try part.cue_on(goats, hearing(tones))
  var player = Interpreter.new()
  for _ in 0..counteroffers {
    player.receive(one_liner(:admiral, :counteroffer(:sea)).phrase)
  }

  phrase_for(cue, temper, player).original.tone
}

test said {
  :answers, [:demand(:goats)], 29, 0                           => :grant(:goats)
  :answers, [:demand(:goats)], 30, 0                           => :counteroffer(:goats)
  :answers, [:demand(:goats)], 30, 1                           => :counteroffer(:goats)
  :answers, [:demand(:goats)], 99, 2                           => :grant(:goats)
  :answers, [:request(:goats)], 99, 0                          => :acceptance(:goats)
  :answers, [:joke, :demand(:sea)], 0, 0                       => none
  :insisting, [], 0, 0                                         => :insistence(:goats)
  :insisting, [:grant(:sea), :courtesy(:sea)], 99, 0           => :insistence(:goats)
  :insisting, [:grant(:goats)], 0, 0                           => none
  :insisting, [:counteroffer(:goats)], 0, 0                    => none
  :insisting, [:acceptance(:goats)], 0, 0                      => none
  :insisting, [:courtesy(:goats)], 0, 0                        => none
  :last_answers, [:demand(:goats), :insistence(:goats)], 99, 0 => :grant(:goats)
  :last_answers, [:request(:goats), :insistence(:goats)], 99, 0 => :grant(:goats)
  :last_answers, [:demand(:goats), :plea(:goats)], 99, 0       => :acceptance(:goats)
  :last_answers, [:demand(:goats), :insistence(:sea), :plea(:sea)], 0, 0 => none
}

test "a part takes its topics in the order they were demanded, from whoever has to speak" {
  demands = demands_in(script.deal(10))
  cues = Part.insisting.cues(demands, hearing([:grant(:goats)]), hearing([:grant(:sea)]))
  expect cues.map(cue => (cue.phrase.speaker, cue.phrase.original.tone)) == [
    (:admiral, :insistence(:alphorns)),
    (:margravine, :insistence(:sea)),
    (:admiral, :insistence(:mountain)),
    (:margravine, :insistence(:herring)),
  ]
}

test "each phrase is a whole sentence, in the words that were written for its tone" {
  (topic, maker) = (each(Topic.all), each(Side.all))
  line = lines.haggling_over(topic)
  (part, heard, temper, text) = each(
    (Part.answers, Tone.demand(topic), 0, line.grant),
    (Part.answers, Tone.demand(topic), 30, line.counteroffer),
    (Part.answers, Tone.request(topic), 0, line.acceptance),
    (Part.insisting, Tone.joke, 0, line.insistence),
    (Part.last_answers, Tone.insistence(topic), 0, line.grant),
    (Part.last_answers, Tone.plea(topic), 0, line.acceptance),
  )

  cue = part.cue_on(Demand { maker, topic }, hearing([heard])) else panic("nothing was said")
  Phrase { speaker, original, softened } = phrase_for(cue, temper, Interpreter.new())
  expect cue.round == :signing and (speaker == maker) == (part is :insisting)
  expect original.text == text and original.place == :whole and original.tone.ends_sentence()
  expect softened
    == if part is :insisting {
      Words { text: line.plea, tone: :plea(topic), place: :whole }
    } else {
      Words { text: line.courtesy, tone: :courtesy(topic), place: :whole }
    }
}
