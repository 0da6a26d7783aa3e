// What it takes for a term to be agreed. The game never calls this: it's here to be proved.
part of treaty

// Nobody is held to a term unless they really said it, or it was delivered to them.
pub proof fn nobody_is_bound_unawares(
  minutes: [Entry],
  refusals: [Refusal],
  topic: Topic,
  side: Side,
) {
  spec found = clause(minutes, refusals, topic)
  claim if found.status() == :agreed {
    any entry in minutes {
      if entry.phrase.speaker == side {
        entry.phrase.original.term() == found.margravine
      } else {
        (entry.fate == :chosen(:faithful) and entry.phrase.original.term() == found.margravine)
          or (entry.fate == :chosen(:soften) and entry.phrase.softened.term() == found.margravine)
      }
    }
  }
}

// Nor is an agreement ever missed: a term that both transcripts have, with no rival, is agreed
// unless someone walked out on it.
pub proof fn shared_term_is_agreed(minutes: [Entry], refusals: [Refusal], term: Term) {
  require refusals.all(refusal => refusal.topic != term.topic)
  require has_just(transcript(:margravine, minutes), term)
  require has_just(transcript(:admiral, minutes), term)
  claim clause(minutes, refusals, term.topic).status() == :agreed
}

spec fn has_just(lines: [Words], term: Term) -> Bool {
  lines.any(words => words.term() == term) and every words in lines {
    if words.term()?.topic == term.topic { words.term() == term }
  }
}
