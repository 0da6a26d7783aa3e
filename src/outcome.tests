// Whole quarrels, played by scripted interpreters. These keep the game balanced.
import /test/hindsight { play_with_hindsight }
import ./helpers { meters_left, one_liner }
import ./interpreter { Choice, Entry }
import ./players { Habit, Strategy, after_one_slip, before_signing, left_alone, play }
import ./script
import ./speech { Version }

const seeds = 20

fn outcomes(strategy: Strategy, for_counteroffers: Choice? = none) -> List<Outcome> {
  List.filled_by(seeds, seed => judge(play(seed, strategy, for_counteroffers)))
}

test "a patient interpreter gets every term agreed, and mostly a lasting peace" {
  results = outcomes(:patient(:faithful))
  expect results.all(result => result.agreed == script.demand_count)
  expect results.all(result => result.verdict is :lasting_peace | :cold_peace)
  expect results.count(result => result.verdict == :lasting_peace) > seeds / 2
}

fn count_demands(side: Side, game: Talks) -> Size {
  game.player.minutes().count(entry => {
    entry.phrase.speaker == side and entry.phrase.original.tone is :demand(_)
  })
}

test "quarrel 10 ends in a lasting peace if it's played as the briefing advises" {
  game = play(10, :patient(:faithful))
  expect count_demands(:margravine, game) == 3 and judge(game).verdict == :lasting_peace
  early = before_signing(10)
  expect early.mood(:margravine).temper == 25 and early.mood(:admiral).temper == 37
}

test "quarrels 14, 16 and 47 can end in a lasting peace, with 0.7 s for each key" {
  game = play_with_hindsight(script.deal(each(14, 16, 47)), delay: 14)
  expect judge(game).verdict == :lasting_peace and judge(game).agreed == 5
  expect Side.all.map(side => count_demands(side, game)).sorted() == [2, 3]
}

test "waiting for the ending beats guessing, in every quarrel" {
  // A compromise costs points, so the patient player can't be the only one to settle for any.
  (patient_key, hasty_key) = each<(Choice, Choice?)>(
    (:faithful, :faithful),
    (:drop, :faithful),
    (:drop, :drop),
    (:drop, none),
  )

  patient = outcomes(:patient(:faithful), patient_key)
  for seed, hasty in outcomes(:hasty(each(Choice.all)), hasty_key) {
    expect hasty.score < patient[seed].score and hasty.verdict != :lasting_peace
  }
}

test "dropping every insult and demand, and never waiting, collapses the talks" {
  set_time_limit(120s)
  strategy =
    Strategy.habitual(Habit { insult: :drop, demand: :drop, joins_halves: each(false, true) })
  for seed in 0..2000 {
    result = judge(play(seed, strategy))
    expect result.verdict is :walkout(_) and result.score == 0
  }
}

fn total_score(results: [Outcome]) -> Int { results.sum(result => result.score) }

test "over many quarrels, waiting beats every habit of one key for each label" {
  set_time_limit(120s)

  // This is the patient player's worst score, since every compromise costs points.
  patient = total_score(outcomes(:patient(:faithful), :faithful))
  for habit in players.every_habit() { expect total_score(outcomes(:habitual(habit))) < patient }
}

test "the advised play of quarrel 31 is a cold peace, whether it settles or insists" {
  (key, hers, his) = each((Choice.faithful, 64, 47), (Choice.drop, 56, 39))
  game = play(31, :patient(:faithful), key)
  expect judge(game).verdict == :cold_peace
  expect game.mood(:margravine).temper == hers and game.mood(:admiral).temper == his
}

test "no one key makes a treaty" {
  expect outcomes(:always(:faithful)).all(result => result.verdict is :walkout(_))
  expect outcomes(:always(:drop)).all(result => result.verdict is :walkout(_))
  expect outcomes(:always(:soften)).all(result => result.verdict == :two_treaties)
}

// Whether this phrase was still being said when its listener left.
fn is_last_straw(game: Talks, entry: Entry) -> Bool {
  mood = game.mood(entry.phrase.speaker.other())
  (mood.temper == 100 or mood.suspicion == 100)
    and game.player.busy_ticks > 0
    and game.player.record.last_where(said => said.fate is :chosen(:faithful | :soften)) == entry
}

// Returns the last version that a side said or was told, going only by the keys.
fn last_version(side: Side, entries: [Entry]) -> Version? {
  var version: Version? = none
  for Entry { phrase, fate } in entries {
    if phrase.speaker == side or fate == :chosen(:faithful) {
      version = if phrase.original.tone is :counteroffer(_) | :acceptance(_) {
        :lesser
      } else {
        :full
      }
    } else if fate == :chosen(:soften) and phrase.original.tone is :demand(_) | :insistence(_) {
      version = :lesser
    }
  }

  version
}

test "a topic is agreed just if both sides last had the same version, and the listener stayed" (
  seed: u8,
  strategy: Strategy,
) {
  game = play(seed, strategy)
  result = judge(game)
  demands = game.player.minutes().filter(entry => entry.phrase.original.tone is :demand(_))
  expect result.clauses.size == demands.size
  for entry in demands {
    topic = entry.phrase.original.term()?.topic
    entries = game.player.minutes().filter(said => said.phrase.original.term()?.topic == topic)
    is_refused = entries.any(
      said => is_last_straw(game, said)
        and said.delivered_to(said.phrase.speaker.other())?.term() is not none
    )
    expected: treaty.Status = match (
      last_version(:margravine, entries),
      last_version(:admiral, entries),
    ) {
      _ if is_refused => :refused
      (some(hers), some(his)) => if hers == his { :agreed } else { :misunderstood }
      else => :unheard
    }

    expect result.clauses.any(clause => clause.topic == topic and clause.status() == expected)
  }
}

test "a term stands if its listener only leaves in the silence after it" {
  var game = Talks.new(script.deal(1).filter(cue => cue.phrase.speaker == :margravine))
  while game.ending() is none {
    if game.player.record.size < 2 { game.choose(:faithful) }
    game.tick()
  }

  expect game.ending() == :walkout(:lost_trust(:admiral))
  expect game.listener(:admiral).heard.last()?.words.term()?.topic == :goats
  expect judge(game).clauses.any(clause => clause.topic == :goats and clause.status() == :agreed)
}

test "dropping every demand both times leaves no treaty" {
  game = play(0, :patient(:drop))
  expect judge(game).verdict == :no_treaty and judge(game).agreed == 0
  expect judge(game).score == meters_left(game)
}

fn compromises(game: Talks) -> Int {
  game.player.record.count(
    entry => entry.phrase.original.tone is :counteroffer(_) and entry.fate == :chosen(:faithful)
  )
}

test "dropping one demand both times leaves a hole" {
  game = after_one_slip(:drop)
  expect judge(game).verdict == :partial_treaty and judge(game).agreed == 4
  expect judge(game).score == 400 - 40 * compromises(game) + meters_left(game)
}

test "softening one demand and its answer makes two treaties, and costs 50" {
  game = after_one_slip(:soften)
  expect judge(game).verdict == :two_treaties and judge(game).agreed == 4
  expect judge(game).score == 400 - 40 * compromises(game) - 50 + meters_left(game)
}

test "suspicion alone makes a peace cold, from 50, and costs the 200" {
  speaker = each(Side.all)
  (suspicion, verdict, points) =
    each((49, Verdict.lasting_peace, 300), (50, Verdict.cold_peace, 100))
  var game = Talks.new([one_liner(speaker, :insistence(:goose))])

  // Hearing the demand wins back 6.
  while game.mood(speaker.other()).suspicion < suspicion + 6 { game.tick() }
  game.choose(:faithful)
  game = left_alone(game)
  mood = game.mood(speaker.other())
  expect mood.temper < 50 and mood.suspicion == suspicion
  expect judge(game).verdict == verdict and judge(game).score == points + meters_left(game)
}

test "the score is the terms, the goodwill and 200 for a lasting peace, or 0 after a walkout" {
  game = play(0, :patient(:faithful))
  expect judge(game).verdict == :lasting_peace
  expect judge(game).score == 500 - 40 * compromises(game) + 200 + meters_left(game)
  expect judge(play(0, :always(:faithful))).score == 0
}
