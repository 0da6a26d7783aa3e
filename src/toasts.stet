// What each dignitary drinks to once the talks are over.
import ./listener { Delivery, has_heard }
import ./signing { Demand }
import ./speech { Side, Term, Version }
import ./talks { Talks }

// With nothing won, the toast is to the end of the meeting.
pub data Toast { speaker: Side, won: Term? }

// Whether an answer has given them this term. The treaty isn't asked, since it would tell them
// whether an answer that was withheld had been a yes.
fn has_won(heard: [Delivery], term: Term) -> Bool {
  match term.version {
    :full => has_heard(heard, :grant(term.topic))
    :lesser =>
      has_heard(heard, :counteroffer(term.topic)) or has_heard(heard, :acceptance(term.topic))
  }
}

fn first_win(speaker: Side, demands: [Demand], heard: [Delivery], version: Version) -> Term? {
  demand = try demands.first_where(demand => {
    demand.maker == speaker and has_won(heard, Term { topic: demand.topic, version })
  })

  Term { topic: demand.topic, version }
}

fn toast_by(speaker: Side, demands: [Demand], heard: [Delivery]) -> Toast {
  won = first_win(speaker, demands, heard, :full) else first_win(speaker, demands, heard, :lesser)
  Toast { speaker, won }
}

// Returns her toast and then his, or none unless the talks have concluded.
pub fn after(game: Talks) -> List<Toast> {
  if game.ending() != :concluded { return [] }
  Side.all.map(side => toast_by(side, game.signing.demands, game.listener(side).heard))
}
