// How a dignitary takes what the interpreter says. Nothing here ever sees a `Phrase`, so a listener
// has no way to know what was really said.
part lemmas/listener

import ./speech { Subject, Tone, Topic, Words }

// A dignitary walks out when either meter gets here.
pub const breaking_point = 100

// Silence is free for this long, and then costs a point of suspicion at this interval.
pub const patient_ticks = 70
const ticks_per_suspicion = 10

pub type Meter = Int where 0 <= it <= breaking_point

// A meter stops at both ends of its scale.
fn moved(meter: Meter, change: Int) -> Meter {
  meter + change.clamp(-meter, breaking_point - meter)
}

pub type Reaction =
  | neutral
  | flattered
  | amused
  | bored
  | pleased
  | charmed
  | laughing
  | baffled
  | offended
  | mocked
  | grudging
  | ambushed
  | obliging
  | doubtful
  | let_down
  | triumphant
  | rebuffed
  | shortchanged
  | put_off
  | nagged
  | startled
  | left_hanging
  | lost

// Three phrases are enough to set up any ending, and more add nothing.
type Weight = Int where 0 <= it <= 3

// The openings of a sentence that have been heard so far. Praise and jokes are flourishes, which
// raise the stakes of the ending. Sober words are cushions, which lower them.
data Buildup { flourishes: Weight = 0, cushions: Weight = 0 }

// A sentence that's waiting for its ending.
data OpenSentence { subject: Subject, buildup: Buildup }

pub data Mood {
  temper: Meter = 30,
  suspicion: Meter = 10,
  reaction: Reaction = :neutral,
  // This is none between sentences.
  open: OpenSentence? = none,
  // For each topic, whether they've heard it demanded in full.
  demands_heard: [Bool; Topic.all.size] = [false; Topic.all.size],
}

data Effect { reaction: Reaction, temper: Int = 0, suspicion: Int = 0 }

fn Mood.effect_of(self, tone: Tone, buildup: Buildup) -> Effect {
  Buildup { flourishes, cushions } = buildup
  is_set_up = flourishes > 0
  match tone {
    :praise => Effect { reaction: :flattered }
    :joke => Effect { reaction: :amused }
    // Nobody really talks like this.
    :sober => Effect { reaction: :bored, suspicion: 3 }
    :compliment => Effect {
      reaction: if is_set_up { :charmed } else { :pleased },
      temper: -2 - 4 * flourishes,
      suspicion: -3 * flourishes,
    }
    // No interpreter would invent an insult, so it's a way to buy back trust.
    :insult => Effect {
      reaction: if is_set_up { :mocked } else { :offended },
      temper: 24 + 6 * flourishes - 2 * cushions,
      suspicion: -20,
    }
    :punchline if is_set_up => Effect {
      reaction: :laughing,
      temper: -3 * flourishes,
      suspicion: -5 * flourishes,
    }
    :punchline => Effect { reaction: :baffled, suspicion: 8 }
    :demand(_) => Effect {
      reaction: if is_set_up { :ambushed } else { :grudging },
      temper: 18 + 7 * flourishes - 4 * cushions,
      suspicion: -6,
    }
    :request(_) => Effect { reaction: :obliging, temper: 2 }
    :platitude => Effect {
      reaction: if is_set_up { :let_down } else { :doubtful },
      suspicion: 9 + 7 * flourishes - 4 * min(cushions, 2),
    }
    :grant(_) => Effect { reaction: :triumphant, temper: -4, suspicion: -4 }
    :counteroffer(_) => Effect { reaction: :rebuffed, temper: 8 }
    // They asked for the full version, so someone has changed their words.
    :acceptance(_) => Effect { reaction: :shortchanged, temper: 8, suspicion: 12 }
    :courtesy(_) => Effect { reaction: :put_off, suspicion: 9 }
    // A repeated demand is old news to someone who has heard it in full before.
    :insistence(topic) if @demands_heard[Int(topic)] => Effect { reaction: :nagged, temper: 8 }
    :insistence(_) => Effect { reaction: :startled, temper: 18, suspicion: -6 }
    :plea(_) => Effect { reaction: :obliging, temper: 2 }
  }
}

// Returns the sentence that's open once these words have followed the buildup, if one is.
fn Buildup.followed_by(self, words: Words) -> OpenSentence? {
  if words.tone.ends_sentence() { return none }
  :first(subject) | :later(subject) = words.place else return none
  buildup = if words.tone is :sober {
    Buildup { ..self, cushions: min(@cushions + 1, 3) }
  } else {
    Buildup { ..self, flourishes: min(@flourishes + 1, 3) }
  }

  OpenSentence { subject, buildup }
}

// How some words join on to the last that a listener heard. A case holds the buildup of the
// sentence that was open, if one was.
type Join =
  | new_sentence
  | same_sentence(Buildup)
  // In the rest, the open sentence has lost its end, or the words their beginning, or both.
  | no_end(Buildup)
  | no_beginning
  | two_halves(Buildup)

fn Mood.join_to(self, words: Words) -> Join {
  open = @open else return if words.starts_sentence() { :new_sentence } else { :no_beginning }
  match words.place {
    :first(_) | :whole => :no_end(open.buildup)
    :later(subject) if subject != open.subject => :two_halves(open.buildup)
    :later(_) | :any_ending => :same_sentence(open.buildup)
  }
}

// Anyone can hear that a sentence has lost its end or its beginning. The more it has promised, the
// more its end is missed.
const broken_sentence_suspicion = 12
const suspicion_per_hanging_flourish = 7

fn Buildup.suspicion_if_unfinished(self) -> Int {
  broken_sentence_suspicion + suspicion_per_hanging_flourish * @flourishes
}

fn Mood.after_words(self, words: Words) -> Mood {
  join = @join_to(words)
  buildup = if join is :same_sentence(so_far) { so_far } else { Buildup {} }
  effect = @effect_of(words.tone, buildup)
  (reaction, for_breaks): (Reaction, Int) = match join {
    :new_sentence | :same_sentence(_) => (effect.reaction, 0)
    :no_end(left) => (:left_hanging, left.suspicion_if_unfinished())
    :no_beginning => (:lost, broken_sentence_suspicion)
    :two_halves(left) => (:left_hanging, left.suspicion_if_unfinished() + broken_sentence_suspicion)
  }

  var demands_heard = @demands_heard
  if words.tone is :demand(topic) { demands_heard[Int(topic)] = true }
  Mood {
    temper: moved(@temper, effect.temper),
    suspicion: moved(@suspicion, effect.suspicion + for_breaks),
    reaction,
    open: buildup.followed_by(words),
    demands_heard,
  }
}

fn Mood.after_silence(self, ticks: Size) -> Mood {
  // At the brisk pace, 3.5 s are free, and then suspicion rises by 2 a second.
  claim result == Mood { ..self, suspicion: min(@suspicion + max(ticks - 70, 0) / 10, 100) }

  Mood { ..self, suspicion: moved(@suspicion, max(ticks - patient_ticks, 0) / ticks_per_suspicion) }
}

// Some words, and how many ticks the listener had been kept waiting for them.
pub data Delivery { words: Words, silence: Size }

pub fn has_heard(heard: [Delivery], tone: Tone) -> Bool {
  heard.any(delivery => delivery.words.tone == tone)
}

// The mood of anyone who has been given these deliveries.
pub spec fn mood_after(heard: [Delivery]) -> Mood {
  last = heard.last() else return Mood {}
  mood_after(heard[..heard.size - 1]).after_silence(last.silence).after_words(last.words)
}

// The same, once they've been kept waiting for the next one.
pub spec fn mood_while_waiting(heard: [Delivery], silence: Size) -> Mood {
  mood_after(heard).after_silence(silence)
}

pub type Listener {
  pub readonly heard: List<Delivery> = [],
  // The ticks spent waiting since the last delivery.
  pub readonly silence: Size = 0,
  last_mood: Mood = Mood {},
}
  claim @last_mood == mood_after(@heard)

pub fn Listener.new() -> Listener { Listener {} }

pub fn Listener.mood(self) -> Mood {
  claim result == mood_while_waiting(@heard, @silence)

  @last_mood.after_silence(@silence)
}

pub fn Listener.is_impatient(self) -> Bool { @silence > patient_ticks }

// Lets a tick pass with nothing to hear.
pub fn Listener.wait(edit self) {
  claim @heard == old @heard and @silence == old @silence + 1

  // Silence never makes anyone angrier, or more trusting.
  claim @mood().temper == (old self).mood().temper
  claim @mood().suspicion >= (old self).mood().suspicion

  @silence += 1
}

pub fn Listener.hear(edit self, words: Words) {
  claim @heard == old @heard + [Delivery { words, silence: old @silence }] and @silence == 0

  // Only an insult or a term can make anyone angrier.
  claim if words.tone is not :insult and words.term() is none {
    @mood().temper <= (old self).mood().temper
  }

  // An insult wins back some trust unless it leaves another sentence hanging, and a softened
  // opening always costs some.
  claim if words.tone is :insult and @mood().reaction != :left_hanging {
    @mood().suspicion <= max((old self).mood().suspicion - 1, 0)
  }

  claim if words.tone is :sober {
    @mood().suspicion >= min((old self).mood().suspicion + 1, 100)
  }

  @last_mood = @mood().after_words(words)
  @heard.push(Delivery { words, silence: @silence })
  @silence = 0
}
