// The last round, in which demands are answered and repeated. It can't be dealt in advance, since
// what a dignitary says in it comes from what they've heard.
part lemmas/signing

import ./interpreter { Interpreter }
import ./lines
import ./listener { Delivery, has_heard }
import ./script { Cue, Retort }
import ./speech { Phrase, Side, Term, Tone, Topic, Words }

pub table Part | title: Str {
  answers      | "Answers"
  insisting    | "Insisting"
  last_answers | "Last answers"
}

pub data Demand { maker: Side, topic: Topic }

// Returns a script's demands, in the order they're made.
pub fn demands_in(cues: [Cue]) -> List<Demand> {
  claim every demand: Demand {
    result.has(demand) == cues.any(cue => {
      cue.phrase.speaker == demand.maker and cue.phrase.original.tone == :demand(demand.topic)
    })
  }

  cues.filter_map(cue => {
    :demand(topic) = cue.phrase.original.tone else return none
    Demand { maker: cue.phrase.speaker, topic }
  })
}

pub fn Part.speaker_on(self, demand: Demand) -> Side {
  claim (result == demand.maker) == (self is :insisting)

  if self is :insisting { demand.maker } else { demand.maker.other() }
}

fn sentence(take text: Text, tone: Tone) -> Words { Words { text, tone, place: :whole } }

// Every answer on a topic is softened to the same courtesy.
fn answer(speaker: Side, topic: Topic, take text: Text, tone: Tone) -> Phrase {
  courtesy = sentence(lines.haggling_over(topic).courtesy, :courtesy(topic))
  Phrase { speaker, original: sentence(text, tone), softened: courtesy }
}

fn say(take phrase: Phrase, take retort: Retort? = none) -> Cue {
  Cue { round: :signing, phrase, retort }
}

// Returns what a dignitary has to say on a demand in this part, if anything. `heard` is what was
// delivered to them, and nothing here knows what else was said.
pub fn Part.cue_on(self, demand: Demand, heard: [Delivery]) -> Cue? {
  claim if result is some(cue) {
    cue.round == :signing and cue.phrase.speaker == @speaker_on(demand)
  }

  (speaker, topic) = (@speaker_on(demand), demand.topic)
  line = lines.haggling_over(topic)
  grant = answer(speaker, topic, line.grant, :grant(topic))
  acceptance = answer(speaker, topic, line.acceptance, :acceptance(topic))
  match self {
    :answers => {
      if has_heard(heard, :request(topic)) { return say(acceptance) }
      if not has_heard(heard, :demand(topic)) { return none }
      counteroffer = answer(speaker, topic, line.counteroffer, :counteroffer(topic))
      say(grant, :counteroffer(counteroffer))
    }
    :insisting => {
      if heard.any(delivery => delivery.words.tone.answered_topic() == topic) { return none }
      original = sentence(line.insistence, :insistence(topic))
      say(Phrase { speaker, original, softened: sentence(line.plea, :plea(topic)) })
    }
    :last_answers => {
      if has_heard(heard, :plea(topic)) { return say(acceptance) }
      if has_heard(heard, :insistence(topic)) { say(grant) } else { none }
    }
  }
}

// Returns this part's script, given what the Margravine and the Admiral have each heard.
pub fn Part.cues(self, demands: [Demand], hers: [Delivery], his: [Delivery]) -> List<Cue> {
  claim result.size <= demands.size
  claim result == demands.filter_map(
    demand => @cue_on(
      demand,
      if (demand.maker is :margravine) == (self is :insisting) { hers } else { his },
    )
  )

  demands.filter_map(demand => {
    @cue_on(demand, if @speaker_on(demand) is :margravine { hers } else { his })
  })
}

// A dignitary who is this angry counters a full demand, until they've made this many counteroffers.
const haggling_temper = 30
const max_counteroffers = 2

fn is_counteroffer_by(side: Side, phrase: Phrase) -> Bool {
  phrase.speaker == side and phrase.original.tone is :counteroffer(_)
}

// A speaker counts each counteroffer that they've made, whatever became of it.
fn counteroffers_by(side: Side, player: Interpreter) -> Int {
  claim result == player.received()
    .count(phrase => phrase.speaker == side and phrase.original.tone is :counteroffer(_))

  player.record.count(entry => is_counteroffer_by(side, entry.phrase))
    + player.memory.count(phrase => is_counteroffer_by(side, phrase))
}

// Returns what a cue's speaker says if they begin it with this temper, once the player has been
// given all that was said before. It takes any cue, and nothing else chooses a counteroffer.
pub fn phrase_for(cue: Cue, temper: Int, player: Interpreter) -> Phrase {
  claim if cue.retort is some(:counteroffer(counteroffer)) {
    is_haggling = temper >= 30 and counteroffers_by(cue.phrase.speaker, player) < 2
    result == if is_haggling { counteroffer } else { cue.phrase }
  } else {
    result == cue.phrase_at(temper)
  }

  some(:counteroffer(counteroffer)) = cue.retort else return cue.phrase_at(temper)
  has_one_left = counteroffers_by(cue.phrase.speaker, player) < max_counteroffers
  if temper >= haggling_temper and has_one_left { counteroffer } else { cue.phrase }
}

// How far the signing has got.
pub type Signing {
  pub readonly demands: List<Demand>,
  // How many parts have been begun or skipped.
  pub readonly parts_reached: Size = 0,
}
  claim @parts_reached <= 3

pub fn Signing.new(cues: [Cue]) -> Signing { Signing { demands: demands_in(cues) } }

// Returns the part that's under way, or none before the signing.
pub fn Signing.part(self) -> Part? {
  if @parts_reached > 0 { Part.all[@parts_reached - 1] } else { none }
}

// The most phrases that the parts still to come can have.
pub fn Signing.most_phrases_left(self) -> Int { (Part.all.size - @parts_reached) * @demands.size }

// Whether this is the first part after `before` that isn't empty, and `cues` are its script.
pub spec fn Signing.follows(
  self,
  before: Signing,
  cues: [Cue],
  hers: [Delivery],
  his: [Delivery],
) -> Bool {
  order = [Part.answers, :insisting, :last_answers]
  @demands == before.demands
    and @parts_reached >= before.parts_reached
    and (if cues.is_empty() { @parts_reached == 3 } else { @parts_reached > before.parts_reached })
    and every at in before.parts_reached..@parts_reached {
      order[at].cues(@demands, hers, his) == if at == @parts_reached - 1 { cues } else { [] }
    }
}

// Moves on to the next part that isn't empty, and returns its script. That's empty if none is left.
pub fn Signing.begin_part(edit self, hers: [Delivery], his: [Delivery]) -> List<Cue> {
  claim @follows(old self, result, hers, his)
  claim result.size + @most_phrases_left() <= (old self).most_phrases_left()

  while @parts_reached < Part.all.size {
    cues = Part.all[@parts_reached].cues(@demands, hers, his)
    @parts_reached += 1
    if not cues.is_empty() { return cues }
  }

  []
}
