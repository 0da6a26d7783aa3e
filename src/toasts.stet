// What each dignitary drinks to once the talks are over.
import ./listener { Delivery, has_heard }
import ./signing { Demand }
import ./speech { Side, Term, Version }
import ./talks { Talks }

// With nothing won, the toast is to the end of the meeting.
pub data Toast { speaker: Side, won: Term? }

// Whether they've heard an answer that names this term.
spec fn is_told(heard: [Delivery], term: Term) -> Bool {
  any delivery in heard {
    delivery.words.tone.answered_topic() is not none and delivery.words.term() == term
  }
}

// Whether this is the toast that NOTES.md gives them.
spec fn is_due(toast: Toast, demands: [Demand], heard: [Delivery]) -> Bool {
  term = toast.won
    else return every version: Version { has_no_win(toast.speaker, demands, heard, version) }

  is_told(heard, term)
    and (term.version is :full or has_no_win(toast.speaker, demands, heard, :full))
    and any at, demand in demands {
      demand == Demand { maker: toast.speaker, topic: term.topic }
        and has_no_win(toast.speaker, demands[..at], heard, term.version)
    }
}

spec fn has_no_win(speaker: Side, demands: [Demand], heard: [Delivery], version: Version) -> Bool {
  every demand in demands {
    demand.maker != speaker or not is_told(heard, Term { topic: demand.topic, version })
  }
}

// Whether an answer has given them this term. The treaty isn't asked, since it would tell them
// whether an answer that was withheld had been a yes.
fn has_won(heard: [Delivery], term: Term) -> Bool {
  claim result == is_told(heard, term)

  match term.version {
    :full => has_heard(heard, :grant(term.topic))
    :lesser =>
      has_heard(heard, :counteroffer(term.topic)) or has_heard(heard, :acceptance(term.topic))
  }
}

fn first_win(speaker: Side, demands: [Demand], heard: [Delivery], version: Version) -> Term? {
  demand = try demands.first_where(demand => {
    demand.maker == speaker and has_won(heard, Term { topic: demand.topic, version })
  })

  Term { topic: demand.topic, version }
}

fn toast_by(speaker: Side, demands: [Demand], heard: [Delivery]) -> Toast {
  claim result.speaker == speaker and is_due(result, demands, heard)

  won = first_win(speaker, demands, heard, :full) else first_win(speaker, demands, heard, :lesser)
  Toast { speaker, won }
}

// Returns her toast and then his, or none unless the talks have concluded.
pub fn after(game: Talks) -> List<Toast> {
  claim never panics
  claim if game.ending() == :concluded {
    result.size == 2 and result[0].speaker == :margravine and result[1].speaker == :admiral
  } else {
    result.is_empty()
  }

  claim every toast in result {
    is_due(toast, game.signing.demands, game.listener(toast.speaker).heard)
  }

  if game.ending() != :concluded { return [] }
  Side.all.map(side => toast_by(side, game.signing.demands, game.listener(side).heard))
}

// A toast never shows what was withheld: it's the same whenever its speaker has heard the same.
pub proof fn toasts_give_nothing_away(one: Talks, other: Talks, at: Size) {
  require one.ending() == :concluded and other.ending() == :concluded and at < 2
  require one.signing.demands == other.signing.demands
  require one.listener(Side.all[at]).heard == other.listener(Side.all[at]).heard
  claim after(one)[at] == after(other)[at]
}
