// Every quarrel has to allow a lasting peace, whatever hands the two sides are dealt.
import /test/hindsight { Kind, ample_seeds, hand_count, hand_of, play_with_hindsight }
import ./outcome { judge }
import ./script { deal }

// From 0.7 s to 2 s, at the brisk pace.
type Delay = Int where 14 <= it <= 40

test "any quarrel can end in a lasting peace, at a person's speed" (seed: u32, delay: Delay) {
  expect judge(play_with_hindsight(deal(seed), delay)).verdict == :lasting_peace
}

test "so can a quarrel with each hand, whether that side opens or replies" {
  var opening = Set<List<Kind>>(), replying = Set<List<Kind>>(), lost = List<Int>()
  for seed in 0..ample_seeds {
    cues = deal(seed)
    opener = cues[0].phrase.speaker
    (first, second) = (hand_of(opener, cues), hand_of(opener.other(), cues))
    if opening.has(first) and replying.has(second) { continue }
    opening.add(first)
    replying.add(second)
    if judge(play_with_hindsight(cues)).verdict != :lasting_peace { lost.push(seed) }
  }

  expect lost == []
  expect opening.size == hand_count and replying.size == hand_count
}
