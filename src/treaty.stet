// Each side's transcript, and what the two of them agree on.
import ./interpreter { Entry }
import ./speech { Side, Term, Topic, Words }

// Returns what a side's clerk wrote down for a phrase: their own dignitary's real words, and for
// the other's, whatever was delivered.
pub fn written_by(side: Side, entry: Entry) -> Words? {
  if side == entry.phrase.speaker { entry.phrase.original } else { entry.delivered_to(side) }
}

pub fn transcript(side: Side, minutes: [Entry]) -> List<Words> {
  minutes.filter_map(entry => written_by(side, entry))
}

// Returns the version of a topic that the owner of a transcript believes in, which is the latest.
fn belief(lines: [Words], topic: Topic) -> Term? {
  claim if result is some(term) {
    term.topic == topic and lines.any(words => words.term() == term)
  } else {
    every words in lines { words.term()?.topic != topic }
  }

  lines.last_where(words => words.term()?.topic == topic)?.term()
}

// What each side believes about a topic. It's none if their transcript has no term on it.
pub data Clause { topic: Topic, margravine: Term?, admiral: Term? }

pub fn clause(minutes: [Entry], topic: Topic) -> Clause {
  Clause {
    topic,
    margravine: belief(transcript(:margravine, minutes), topic),
    admiral: belief(transcript(:admiral, minutes), topic),
  }
}

pub type Status = agreed | misunderstood | unheard | never_raised

pub fn Clause.status(self) -> Status {
  match (@margravine, @admiral) {
    (some(hers), some(his)) => if hers == his { :agreed } else { :misunderstood }
    (some(_), none) | (none, some(_)) => :unheard
    (none, none) => :never_raised
  }
}

// Returns a clause for each topic that either side believes was settled.
pub fn clauses(minutes: [Entry]) -> List<Clause> {
  Topic.all.map(topic => clause(minutes, topic)).filter(each => each.status() != :never_raised)
}

// A term is agreed only if both transcripts contain the same version.
pub proof fn agreed_in_both_transcripts(minutes: [Entry], topic: Topic) {
  spec found = clause(minutes, topic)
  claim if found.status() == :agreed {
    found.margravine is some(term)
      and term.topic == topic
      and found.admiral == term
      and transcript(:margravine, minutes).any(words => words.term() == term)
      and transcript(:admiral, minutes).any(words => words.term() == term)
  }
}

// Nobody is held to a term unless they really said it, or it was delivered to them.
pub proof fn nobody_is_bound_unawares(minutes: [Entry], topic: Topic, side: Side) {
  spec found = clause(minutes, topic)
  claim if found.status() == :agreed {
    any entry in minutes {
      if entry.phrase.speaker == side {
        entry.phrase.original.term() == found.margravine
      } else {
        (entry.fate == :chosen(:faithful) and entry.phrase.original.term() == found.margravine)
          or (entry.fate == :chosen(:soften) and entry.phrase.softened.term() == found.margravine)
      }
    }
  }
}

// Nor is an agreement ever missed: a term that both transcripts have, with no rival, is agreed.
pub proof fn shared_term_is_agreed(minutes: [Entry], term: Term) {
  require has_just(transcript(:margravine, minutes), term)
  require has_just(transcript(:admiral, minutes), term)
  claim clause(minutes, term.topic).status() == :agreed
}

spec fn has_just(lines: [Words], term: Term) -> Bool {
  lines.any(words => words.term() == term) and every words in lines {
    if words.term()?.topic == term.topic { words.term() == term }
  }
}
