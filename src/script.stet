// Deals the sentences of one quarrel from a seed.
import random
import ./lines { Jest, Praise, Wording }
import ./speech { Phrase, Place, Side, Subject, Tone, Words }

// The quarrel speeds up, until the last round's sentences are a phrase longer than memory. The
// ticks are for saying one phrase, and for the breath before a sentence.
pub table Round | title: Str       | openings: Size | phrase_ticks: Size | breath_ticks: Size {
  pleasantries  | "Pleasantries"   | 1              | 58                 | 50
  business      | "Business"       | 2              | 50                 | 44
  wine          | "After the wine" | 2              | 42                 | 26
  last_words    | "Last words"     | 3              | 38                 | 20
  signing       | "The signing"    | 0              | 38                 | 20
}

// The signing isn't dealt, since it depends on how these were interpreted.
const dealt_rounds = [Round.pleasantries, :business, :wine, :last_words]

// In each of those, each side offers one piece of praise and one jest. This many of all those jests
// turn out to be demands.
pub const demand_count = 5

// How angry a speaker has to be to turn each of their four pieces of praise into an insult. So two
// always sting, and the interpreter has a say in the others.
const insult_tempers: List<Int> = [0, 0, 40, 65]

// What a speaker may say in place of a cue's phrase.
pub type Retort =
  // They say this if their temper is at least this high.
  | insult(temper: Int, phrase: Phrase)
  // `signing.phrase_for` decides whether they say this.
  | counteroffer(Phrase)

pub data Cue { round: Round, phrase: Phrase, retort: Retort? = none }

pub spec fn Cue.allows(self, phrase: Phrase) -> Bool {
  phrase == @phrase
    or (@retort is some(:insult(_, instead) | :counteroffer(instead)) and phrase == instead)
}

// Whether two cues have the same speaker, length and pause, whatever their words.
pub spec fn Cue.is_timed_like(self, other: Cue) -> Bool {
  @round == other.round
    and @phrase.speaker == other.phrase.speaker
    and @phrase.original.starts_sentence() == other.phrase.original.starts_sentence()
}

spec fn count_demands(side: Side, cues: [Cue]) -> Int {
  cues.count(cue => cue.phrase.speaker == side and cue.phrase.original.tone is :demand(_))
}

spec fn count_demands_across(side: Side, sentences: [List<Cue>]) -> Int {
  sentences.sum(sentence => count_demands(side, sentence))
}

// Returns what's said in the four rounds by a speaker who has this temper.
pub fn Cue.phrase_at(self, temper: Int) -> Phrase {
  claim if @retort is some(:insult(least, insult)) and least <= temper {
    result == insult
  } else {
    result == @phrase
  }

  some(:insult(least, insult)) = @retort else return @phrase
  if temper >= least { insult } else { @phrase }
}

fn opening_cues(
  speaker: Side,
  round: Round,
  subject: Subject,
  openings: [Wording],
  tone: Tone,
) -> List<Cue> {
  List.filled_by(round.openings, at => {
    place: Place = if at == 0 { :first(subject) } else { :later(subject) }
    original = Words { text: openings[at].original, tone, place }
    softened = Words { text: openings[at].softened, tone: :sober, place }
    Cue { round, phrase: Phrase { speaker, original, softened } }
  })
}

fn praise_cues(speaker: Side, round: Round, praise: Praise, insult_temper: Int) -> List<Cue> {
  subject = praise.subject
  place = Place.later(subject)
  softened = Words { text: praise.platitude, tone: :platitude, place }
  kind = Phrase {
    speaker,
    original: Words { text: praise.compliment, tone: :compliment, place },
    softened,
  }

  cruel = Phrase {
    speaker,
    original: Words { text: praise.insult, tone: :insult, place },
    softened,
  }

  ending = Cue { round, phrase: kind, retort: Retort.insult(insult_temper, cruel) }
  opening_cues(speaker, round, subject, praise.openings, :praise) + [ending]
}

fn jest_cues(speaker: Side, round: Round, jest: Jest, is_demand: Bool) -> List<Cue> {
  subject = Subject.jest(jest.topic)
  place = Place.later(subject)
  phrase = if is_demand {
    Phrase {
      speaker,
      original: Words { text: jest.demand, tone: :demand(jest.topic), place },
      softened: Words { text: jest.request, tone: :request(jest.topic), place },
    }
  } else {
    Phrase {
      speaker,
      original: Words { text: jest.punchline, tone: :punchline, place },
      softened: Words { text: lines.softened_punchline, tone: :platitude, place: :any_ending },
    }
  }

  opening_cues(speaker, round, subject, jest.openings, :joke) + [Cue { round, phrase }]
}

// Returns one side's sentences in order. `is_demand` has an item for each round.
fn sentences_by(speaker: Side, is_demand: [Bool], edit rng: random.Rng) -> List<List<Cue>> {
  claim result.size == 8
  claim count_demands_across(speaker, result) == is_demand[..4].count(is_one => is_one)
  claim count_demands_across(speaker.other(), result) == 0

  praises = rng.sample(lines.praises_by(speaker), dealt_rounds.size)
  jests = rng.sample(lines.jests_by(speaker), dealt_rounds.size)
  tempers = rng.sample(insult_tempers, dealt_rounds.size)
  var sentences = List<List<Cue>>()
  for at, round in dealt_rounds {
    invariant count_demands_across(speaker, sentences) == is_demand[..at].count(is_one => is_one)

    var pair = [
      praise_cues(speaker, round, praises[at], tempers[at]),
      jest_cues(speaker, round, jests[at], is_demand[at]),
    ]

    // Only the jest can be a demand, and the shuffle doesn't change how many there are.
    prove every side: Side { count_demands(side, pair[0]) == 0 }
    prove count_demands(speaker, pair[1]) == Int(is_demand[at])
    prove count_demands(speaker.other(), pair[1]) == 0
    prove count_demands_across(speaker, pair) == Int(is_demand[at])
    prove count_demands_across(speaker.other(), pair) == 0
    rng.shuffle(edit pair)
    prove count_demands_across(speaker, pair) == Int(is_demand[at])
    sentences.extend(pair)
  }

  sentences
}

// Returns which jests are demands: the opener's for each round, and then the other side's. Four
// from one side can leave the other too angry for a lasting peace, so they're shuffled again.
fn place_demands(edit rng: random.Rng) -> List<Bool> {
  claim result.size == 8 and result.count(is_one => is_one) == 5
  claim 2 <= result[..4].count(is_one => is_one) <= 3

  rounds = dealt_rounds.size
  var is_demand = List.filled_by(2 * rounds, at => at < demand_count)
  loop {
    rng.shuffle(edit is_demand)
    if is_demand[..rounds].count(is_one => is_one) is 2 | 3 { return is_demand }
  }
}

// Returns every phrase of a quarrel before the signing. The two sides take turns, a sentence each.
pub fn deal(seed: Int) -> List<Cue> {
  claim count_demands(:margravine, result) + count_demands(:admiral, result) == 5
  claim every side: Side { 2 <= count_demands(side, result) <= 3 }

  var rng = random.new(seed)
  rounds = dealt_rounds.size
  is_demand = place_demands(edit rng)
  opener = Side.all[rng.below(2)]
  sentences = sentences_by(opener, is_demand[..rounds], edit rng)
  replies = sentences_by(opener.other(), is_demand[rounds..], edit rng)
  var cues = List<Cue>()
  for at, sentence in sentences {
    invariant every side: Side {
      count_demands(side, cues)
        == count_demands_across(side, sentences[..at]) + count_demands_across(side, replies[..at])
    }

    cues.extend(sentence)
    cues.extend(replies[at])
  }

  cues
}

// Until its ending, a jest is the same whether or not it's a demand, and so is praise however
// easily its speaker is angered. Nothing in an opening depends on the speaker's temper either.
pub proof fn openings_hide_their_endings(
  speaker: Side,
  round: Round,
  jest: Jest,
  praise: Praise,
  low: Int,
  high: Int,
) {
  spec demand = jest_cues(speaker, round, jest, true)
  spec joke = jest_cues(speaker, round, jest, false)
  spec touchy = praise_cues(speaker, round, praise, low)
  spec calm = praise_cues(speaker, round, praise, high)
  claim [demand, joke, touchy, calm].all(sentence => sentence.size == round.openings + 1)
  claim every at in 0..round.openings {
    demand[at] == joke[at]
      and touchy[at] == calm[at]
      and demand[at].retort is none
      and calm[at].retort is none
  }
}
