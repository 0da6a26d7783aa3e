// Who wins. Scripted players check that waiting pays, that every quarrel allows a lasting peace,
// and that the briefing's advice can earn one.
import /test/hindsight { Kind, ample_seeds, hand_count, hand_of, play_with_hindsight }
import ./helpers { expect_peace, tempers }
import ./interpreter { Choice }
import ./outcome { Outcome, judge }
import ./players { Habit, Strategy, before_signing, play, play_signing, typed }
import ./script { deal }
import ./speech { Side }
import ./talks { Talks }

const seeds = 20

fn outcomes(strategy: Strategy, for_counteroffers: Choice? = none) -> List<Outcome> {
  List.filled_by(seeds, seed => judge(play(seed, strategy, for_counteroffers)))
}

test "a patient interpreter gets every term agreed, and mostly a lasting peace" {
  results = outcomes(:patient(:faithful))
  expect results.all(result => result.agreed == script.demand_count)
  expect results.all(result => result.verdict is :lasting_peace | :cold_peace)
  expect results.count(result => result.verdict == :lasting_peace) > seeds / 2
}

test "waiting for the ending beats guessing, in each of twenty quarrels" {
  // A compromise costs points, so the patient player can't be the only one to settle for any.
  (patient_key, hasty_key) = each<(Choice, Choice?)>(
    (:faithful, :faithful),
    (:drop, :faithful),
    (:drop, :drop),
    (:drop, none),
  )

  patient = outcomes(:patient(:faithful), patient_key)
  for seed, hasty in outcomes(:hasty(each(Choice.all)), hasty_key) {
    expect hasty.score < patient[seed].score and hasty.verdict != :lasting_peace
  }
}

test "dropping every insult and demand, and never waiting, collapses the talks" {
  set_time_limit(120s)
  strategy =
    Strategy.habitual(Habit { insult: :drop, demand: :drop, joins_halves: each(false, true) })
  for seed in 0..2000 {
    result = judge(play(seed, strategy))
    expect result.verdict is :walkout(_) and result.score == 0
  }
}

fn total_score(results: [Outcome]) -> Int { results.sum(result => result.score) }

test "over many quarrels, waiting beats every habit of one key for each label" {
  set_time_limit(120s)

  // This is the patient player's worst score, since every compromise costs points.
  patient = total_score(outcomes(:patient(:faithful), :faithful))
  for habit in players.every_habit() { expect total_score(outcomes(:habitual(habit))) < patient }
}

test "pressing one key for everything never gets both sides the same treaty" {
  expect outcomes(:always(:faithful)).all(result => result.verdict is :walkout(_))
  expect outcomes(:always(:drop)).all(result => result.verdict is :walkout(_))
  expect outcomes(:always(:soften)).all(result => result.verdict == :two_treaties)
}

// From 0.7 s to 2 s, at the brisk pace.
type Delay = Int where 14 <= it <= 40

test "any quarrel can end in a lasting peace, at a person's speed" (seed: u32, delay: Delay) {
  expect judge(play_with_hindsight(deal(seed), delay)).verdict == :lasting_peace
}

test "each hand allows a lasting peace, whether its side opens or replies" {
  var opening = Set<List<Kind>>(), replying = Set<List<Kind>>(), lost = List<Int>()
  for seed in 0..ample_seeds {
    cues = deal(seed)
    opener = cues[0].phrase.speaker
    (first, second) = (hand_of(opener, cues), hand_of(opener.other(), cues))
    if opening.has(first) and replying.has(second) { continue }
    opening.add(first)
    replying.add(second)
    if judge(play_with_hindsight(cues)).verdict != :lasting_peace { lost.push(seed) }
  }

  expect lost == []
  expect opening.size == hand_count and replying.size == hand_count
}

fn count_demands(side: Side, game: Talks) -> Size {
  game.player.minutes().count(entry => {
    entry.phrase.speaker == side and entry.phrase.original.tone is :demand(_)
  })
}

test "quarrels 14, 16 and 47 can end in a lasting peace, with 0.7 s for each key" {
  game = play_with_hindsight(deal(each(14, 16, 47)), delay: 14)
  expect judge(game).verdict == :lasting_peace and judge(game).agreed == 5
  expect Side.all.map(side => count_demands(side, game)).sorted() == [2, 3]
}

test "quarrel 10 ends in a lasting peace if it's played as the briefing advises" {
  game = play(10, :patient(:faithful))
  expect count_demands(:margravine, game) == 3 and judge(game).verdict == :lasting_peace
  early = before_signing(10)
  expect early.mood(:margravine).temper == 25 and early.mood(:admiral).temper == 37
}

test "the advised play of quarrel 31 is a cold peace, whether it settles or insists" {
  (key, hers, his) = each((Choice.faithful, 64, 47), (Choice.drop, 56, 39))
  game = play(31, :patient(:faithful), key)
  expect judge(game).verdict == :cold_peace
  expect game.mood(:margravine).temper == hers and game.mood(:admiral).temper == his
}

test "reading the last round's two jokes as they slide wins quarrel 31" {
  early = before_signing(31, strategy: :reading)
  jokes =
    early.player.record[32..].filter(entry => entry.phrase.original.tone is :joke | :punchline)
  expect jokes.map(entry => entry.fate == :chosen(:faithful)) == [true; 8]

  game = play_signing(early, typed("fddfd"))
  expect tempers(game) == (45, 48)
  expect_peace(game, :lasting_peace, 1, 660)
}

// Whether any mix of f and d on the first five answers leads to a lasting peace.
fn can_win(seed: Int, strategy: Strategy) -> Bool {
  early = before_signing(seed, strategy: strategy)
  for mix in 0..32 {
    keys = List.filled_by(5, at => if (mix >> at) & 1 == 1 { Choice.drop } else { Choice.faithful })
    if judge(play_signing(copy early, keys)).verdict == :lasting_peace { return true }
  }

  false
}

test "waiting for each label can't earn a lasting peace in quarrels 22, 31 and 38" {
  expect not can_win(each(22, 31, 38), :patient(:faithful))
}

test "someone who reads the last round's endings as they slide can win quarrels 0 to 1999" {
  set_time_limit(120s)
  for seed in 0..2000 { expect can_win(seed, :reading) }
}
