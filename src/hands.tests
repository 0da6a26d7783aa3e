// Every quarrel has to allow a lasting peace, whatever hands the two sides are dealt.
import /test/hindsight { Kind, ample_seeds, hand_count, hand_of, play_with_hindsight }
import ./interpreter { Choice }
import ./outcome { judge }
import ./players { Strategy, before_signing, play_signing }
import ./script { deal }

// From 0.7 s to 2 s, at the brisk pace.
type Delay = Int where 14 <= it <= 40

test "any quarrel can end in a lasting peace, at a person's speed" (seed: u32, delay: Delay) {
  expect judge(play_with_hindsight(deal(seed), delay)).verdict == :lasting_peace
}

test "so can a quarrel with each hand, whether that side opens or replies" {
  var opening = Set<List<Kind>>(), replying = Set<List<Kind>>(), lost = List<Int>()
  for seed in 0..ample_seeds {
    cues = deal(seed)
    opener = cues[0].phrase.speaker
    (first, second) = (hand_of(opener, cues), hand_of(opener.other(), cues))
    if opening.has(first) and replying.has(second) { continue }
    opening.add(first)
    replying.add(second)
    if judge(play_with_hindsight(cues)).verdict != :lasting_peace { lost.push(seed) }
  }

  expect lost == []
  expect opening.size == hand_count and replying.size == hand_count
}

// Whether any mix of f and d on the first five answers leads to a lasting peace.
fn can_win(seed: Int, strategy: Strategy) -> Bool {
  early = before_signing(seed, strategy: strategy)
  for mix in 0..32 {
    keys = List.filled_by(5, at => if (mix >> at) & 1 == 1 { Choice.drop } else { Choice.faithful })
    if judge(play_signing(copy early, keys)).verdict == :lasting_peace { return true }
  }

  false
}

test "quarrels 22, 31 and 38 can't be won by waiting for each label" {
  expect not can_win(each(22, 31, 38), :patient(:faithful))
}

test "but someone who reads the last round's endings as they slide can win quarrels 0 to 1999" {
  set_time_limit(120s)
  for seed in 0..2000 { expect can_win(seed, :reading) }
}
