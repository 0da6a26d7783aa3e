// Plays every quarrel that can be dealt, wording aside. The gate doesn't run this, since it takes
// a few minutes on four cores. After a change to the deal, meters, signing or timing, run:
//
//     stet build slow/every_quarrel.stet && tmp/every_quarrel
import parallel
import /src/outcome { judge }
import /src/script { Cue, deal }
import /src/speech { Side }
import /test/hindsight { Kind, ample_seeds, hand_count, hand_of, play_with_hindsight }

type Sentences = List<List<Cue>>

// Returns each hand that this side can be dealt, with some sentences that have it.
fn every_hand(side: Side) -> Map<List<Kind>, Sentences> {
  var found = Map<List<Kind>, Sentences>()
  for seed in 0..ample_seeds {
    cues = deal(seed)
    turns = cues.chunks_by(cue => cue.phrase.speaker)
    found[hand_of(side, cues)] = turns.filter_map(turn => {
      if turn[0].phrase.speaker == side { copy turn } else { none }
    })
  }

  if found.size != hand_count { panic("{found.size} hands were dealt, and not {hand_count}") }
  found
}

// Plays this hand against each reply that brings the demands to five, and returns how many do.
fn play_all(first: [Kind], sentences: Sentences, replies: Map<List<Kind>, Sentences>) -> Int {
  var played = 0
  for second, answers in replies {
    if (first + second).count(kind => kind == :demand) != 5 { continue }
    var cues = List<Cue>()
    for at, sentence in sentences { cues += sentence + answers[at] }
    if judge(play_with_hindsight(cues)).verdict != :lasting_peace {
      panic("no lasting peace with {first} against {second}")
    }

    played += 1
  }

  played
}

fn play_all_opened_by(opener: Side) -> Int {
  replies = every_hand(opener.other())
  counts =
    parallel.map(every_hand(opener).entry_list(), hand => play_all(hand.key, hand.value, replies))
  counts.sum()
}

fn main() {
  played = Side.all.sum(opener => play_all_opened_by(opener))
  Console.print("All {played.with_commas()} quarrels can end in a lasting peace.")
}
