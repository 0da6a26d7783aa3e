// Every quarrel has to allow a lasting peace. A side's hand is all that's dealt to them but the
// wording: the order of their praise and jests, and how each one ends.
import ./outcome { judge }
import ./players { play_with_hindsight }
import ./script { Cue, deal }
import ./speech { Side }

type Kind = praise(insult_temper: Int) | joke | demand

fn hand_of(side: Side, cues: [Cue]) -> List<Kind> {
  cues.filter_map(cue => {
    if cue.phrase.speaker != side { return none }
    if cue.retort is some(retort) { return Kind.praise(retort.temper) }
    match cue.phrase.original.tone {
      :punchline => Kind.joke
      :demand(_) => Kind.demand
      else => none
    }
  })
}

// There are 10 ways to place two or three demands in four rounds, 12 orders of the insults'
// tempers, and 16 ways to put the praise or the jest first in each round.
const hand_count = 10 * 12 * 16

// This many quarrels are enough to deal every hand.
const ample_seeds = 30_000

// From 0.7 s to 2 s, at the brisk pace.
type Delay = Int where 14 <= it <= 40

test "any quarrel can end in a lasting peace, at a person's speed" (seed: u32, delay: Delay) {
  expect judge(play_with_hindsight(deal(seed), delay)).verdict == :lasting_peace
}

test "so can a quarrel with each hand, whether that side opens or replies" {
  var opening = Set<List<Kind>>(), replying = Set<List<Kind>>(), lost = List<Int>()
  for seed in 0..ample_seeds {
    cues = deal(seed)
    opener = cues[0].phrase.speaker
    (first, second) = (hand_of(opener, cues), hand_of(opener.other(), cues))
    if opening.has(first) and replying.has(second) { continue }
    opening.add(first)
    replying.add(second)
    if judge(play_with_hindsight(cues)).verdict != :lasting_peace { lost.push(seed) }
  }

  expect lost == []
  expect opening.size == hand_count and replying.size == hand_count
}
