// Each side's transcript, and what the two of them agree on.
part lemmas/treaty

import ./interpreter { Entry }
import ./speech { Side, Term, Topic, Words }

// Returns what a side's clerk wrote down for a phrase: their own dignitary's real words, and for
// the other's, whatever was delivered.
pub fn written_by(side: Side, entry: Entry) -> Words? {
  claim result
    == if side == entry.phrase.speaker or entry.fate == :chosen(:faithful) {
      some(entry.phrase.original)
    } else if entry.fate == :chosen(:soften) {
      some(entry.phrase.softened)
    } else {
      none
    }

  if side == entry.phrase.speaker { entry.phrase.original } else { entry.delivered_to(side) }
}

pub fn transcript(side: Side, minutes: [Entry]) -> List<Words> {
  claim result == minutes.filter_map(entry => written_by(side, entry))

  minutes.filter_map(entry => written_by(side, entry))
}

// Whether this is the last term on a topic in a transcript, or none if there's no such term.
pub spec fn is_latest(lines: [Words], topic: Topic, found: Term?) -> Bool {
  term = found else return every words in lines { words.term()?.topic != topic }
  term.topic == topic and any at, words in lines {
    words.term() == term
      and every later in at + 1..lines.size { lines[later].term()?.topic != topic }
  }
}

// Returns the version of a topic that the owner of a transcript believes in, which is the latest.
fn belief(lines: [Words], topic: Topic) -> Term? {
  claim is_latest(lines, topic, result)

  lines.last_where(words => words.term()?.topic == topic)?.term()
}

// A side heard a term on this topic, and walked out on it.
pub data Refusal { side: Side, topic: Topic }

// Each side's version of a topic, which is none if their transcript has no term on it. They believe
// that it was agreed, unless they refused it.
pub data Clause { topic: Topic, margravine: Term?, admiral: Term?, refused_by: Side? = none }

fn compare(hers: [Words], his: [Words], refusals: [Refusal], topic: Topic) -> Clause {
  Clause {
    topic,
    margravine: belief(hers, topic),
    admiral: belief(his, topic),
    refused_by: refusals.first_where(refusal => refusal.topic == topic)?.side,
  }
}

pub fn clause(minutes: [Entry], refusals: [Refusal], topic: Topic) -> Clause {
  claim result.topic == topic
  claim (result.refused_by is none) == refusals.all(refusal => refusal.topic != topic)
  claim if result.refused_by is some(side) { refusals.has(Refusal { side, topic }) }
  claim is_latest(transcript(:margravine, minutes), topic, result.margravine)
  claim is_latest(transcript(:admiral, minutes), topic, result.admiral)

  compare(transcript(:margravine, minutes), transcript(:admiral, minutes), refusals, topic)
}

pub type Status = agreed | misunderstood | refused | unheard | never_raised

pub fn Clause.status(self) -> Status {
  claim (result == :agreed)
    == (@margravine is not none and @margravine == @admiral and @refused_by is none)
  claim (result == :refused)
    == (@margravine is not none and @admiral is not none and @refused_by is not none)
  claim (result == :unheard) == ((@margravine is none) != (@admiral is none))
  claim (result == :never_raised) == (@margravine is none and @admiral is none)

  match (@margravine, @admiral) {
    (some(_), some(_)) if @refused_by is not none => :refused
    (some(hers), some(his)) => if hers == his { :agreed } else { :misunderstood }
    (some(_), none) | (none, some(_)) => :unheard
    (none, none) => :never_raised
  }
}

// A compromise is a term that's agreed in its lesser version.
pub fn Clause.is_compromise(self) -> Bool {
  claim result == (@status() == :agreed and @admiral?.version == :lesser)

  @status() == :agreed and @margravine?.version == :lesser
}

// Returns a clause for each topic that's in either transcript.
pub fn clauses(minutes: [Entry], refusals: [Refusal]) -> List<Clause> {
  claim every each in result { each == clause(minutes, refusals, each.topic) }

  // No topic is left out, made up or counted twice.
  claim every topic: Topic {
    result.any(each => each.topic == topic)
      == (clause(minutes, refusals, topic).status() != :never_raised)
  }

  claim every at in 0..result.size {
    every later in at + 1..result.size { result[at].topic != result[later].topic }
  }

  (hers, his) = (transcript(:margravine, minutes), transcript(:admiral, minutes))
  Topic.all
    .map(topic => compare(hers, his, refusals, topic))
    .filter(each => each.status() != :never_raised)
}
