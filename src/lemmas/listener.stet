// The rules in NOTES.md for how words move the meters, stated over all that a listener has heard.
// The game never calls this: it's here to be proved, so it shares no number or helper with the
// code.
part of listener

// The words so far of the sentence that's open after these deliveries. It's empty if none is.
spec fn open_sentence(heard: [Delivery]) -> [Words] {
  words = heard.last()?.words else return []
  if words.tone is not (:praise | :joke | :sober) or subject_of(words) is none { return [] }
  earlier = open_sentence(heard[..heard.size - 1])
  if belongs_to(earlier, words) { earlier + [words] } else { [words] }
}

spec fn subject_of(words: Words) -> Subject? {
  if words.place is :first(subject) | :later(subject) { subject } else { none }
}

// Whether these words are more of that sentence.
spec fn belongs_to(sentence: [Words], words: Words) -> Bool {
  first = sentence.first() else return false
  words.place is :any_ending or (words.place is :later(subject) and subject == subject_of(first))
}

spec fn flourishes_in(sentence: [Words]) -> Int {
  min(sentence.count(words => words.tone is :praise | :joke), 3)
}

spec fn cushions_in(sentence: [Words]) -> Int {
  min(sentence.count(words => words.tone is :sober), 3)
}

spec fn was_demanded_in_full(heard: [Delivery], topic: Topic) -> Bool {
  any delivery in heard { delivery.words.tone == :demand(topic) }
}

// How far words move temper and suspicion, after all that was heard, and `lead_up` in the same
// sentence.
spec fn stated_shift(tone: Tone, lead_up: [Words], heard: [Delivery]) -> (Int, Int) {
  (flourishes, cushions) = (flourishes_in(lead_up), cushions_in(lead_up))
  match tone {
    :praise | :joke => (0, 0)
    :sober => (0, 3)
    :compliment => (-2 - 4 * flourishes, -3 * flourishes)
    :insult => (24 + 6 * flourishes - 2 * cushions, -20)
    :punchline => (-3 * flourishes, if flourishes == 0 { 8 } else { -5 * flourishes })
    :demand(_) => (18 + 7 * flourishes - 4 * cushions, -6)
    :request(_) => (2, 0)
    :platitude => (0, 9 + 7 * flourishes - 4 * min(cushions, 2))
    :grant(_) => (-4, -4)
    :counteroffer(_) => (8, 0)
    :acceptance(_) => (8, 12)
    :courtesy(_) => (0, 9)
    :insistence(topic) => if was_demanded_in_full(heard, topic) { (8, 0) } else { (18, -6) }
    :plea(_) => (2, 0)
  }
}

// A mood's running count is always that of the open sentence.
proof fn buildup_counts_the_open_sentence(heard: [Delivery]) {
  spec open = open_sentence(heard)
  claim (mood_after(heard).open is none) == open.is_empty()
  claim if mood_after(heard).open is some(sentence) {
    sentence.subject == subject_of(open[0])
      and sentence.buildup.flourishes == flourishes_in(open)
      and sentence.buildup.cushions == cushions_in(open)
  }

  if not heard.is_empty() { buildup_counts_the_open_sentence(heard[..heard.size - 1]) }
}

proof fn mood_remembers_each_demand(heard: [Delivery]) {
  claim every topic: Topic {
    mood_after(heard).demands_heard[Int(topic)] == was_demanded_in_full(heard, topic)
  }

  if not heard.is_empty() { mood_remembers_each_demand(heard[..heard.size - 1]) }
}

pub proof fn everyone_begins_calm() {
  claim mood_after([]).temper == 30 and mood_after([]).suspicion == 10
}

// This holds after any mix of faithful, softened and missing phrases.
pub proof fn words_move_the_meters_as_stated(heard: [Delivery], next: Delivery) {
  spec before = mood_while_waiting(heard, next.silence)
  spec after = mood_after(heard + [next])
  spec open = open_sentence(heard)
  spec is_whole = belongs_to(open, next.words)
  spec lacks_end = not is_whole and not open.is_empty()
  spec lacks_beginning = not is_whole and next.words.place is :later(_) | :any_ending
  spec lead_up = if is_whole { open } else { [] }
  spec shift = stated_shift(next.words.tone, lead_up, heard)
  spec penalty = Int(lacks_end) * (12 + 7 * flourishes_in(open)) + Int(lacks_beginning) * 12
  claim after.temper == (before.temper + shift.0).clamp(0, 100)
  claim after.suspicion == (before.suspicion + shift.1 + penalty).clamp(0, 100)

  // The listener's face shows a broken sentence just when there is one.
  claim (after.reaction == :left_hanging) == lacks_end
  claim (after.reaction == :lost) == (lacks_beginning and not lacks_end)

  buildup_counts_the_open_sentence(heard)
  mood_remembers_each_demand(heard)
}

// The amounts above may be tuned, and this names none of them, so it says what any tuning has to
// keep: each flourish raises the stakes of an ending, and each cushion takes some of the sting out.
pub proof fn openings_set_the_stakes(mood: Mood, tone: Tone, one: Buildup, other: Buildup) {
  spec fewer = mood.effect_of(tone, one)
  spec more = mood.effect_of(tone, other)
  claim if one.flourishes < other.flourishes and one.cushions == other.cushions {
    match tone {
      :insult | :demand(_) => more.temper > fewer.temper
      :platitude => more.suspicion > fewer.suspicion
      :compliment | :punchline => more.temper < fewer.temper and more.suspicion < fewer.suspicion
      else => true
    }
  }

  claim if one.cushions < other.cushions and one.flourishes == other.flourishes {
    more.temper <= fewer.temper
      and more.suspicion <= fewer.suspicion
      and if tone is :insult | :demand(_) { more.temper < fewer.temper }
  }
}

// Dropping an ending is instant, so it mustn't also be safer than softening it, or nobody would
// need to wait. Whatever part of another sentence comes next, a listener trusts no more for having
// been left hanging.
pub proof fn dropping_an_ending_is_never_safer(before: Mood, platitude: Words, next: Words) {
  require before.open is not none and platitude.tone is :platitude
  require platitude.place is :any_ending
    or (platitude.place is :later(subject) and subject == before.open?.subject)
  require next.starts_sentence()
    or (next.place is :later(subject) and subject != before.open?.subject)

  claim before.after_words(next).suspicion
    >= before.after_words(platitude).after_words(next).suspicion
}
