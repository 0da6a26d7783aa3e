// The terms, the verdict and the score of whole quarrels.
import ./helpers { meters_left, one_liner }
import ./interpreter { Entry }
import ./players { Strategy, after_one_slip, left_alone, play }
import ./script
import ./speech { Version }

// Whether this phrase was still being said when its listener left.
fn is_last_straw(game: Talks, entry: Entry) -> Bool {
  mood = game.mood(entry.phrase.speaker.other())
  (mood.temper == 100 or mood.suspicion == 100)
    and game.player.busy_ticks > 0
    and game.player.record.last_where(said => said.fate is :chosen(:faithful | :soften)) == entry
}

// Returns the last version that a side said or was told, going only by the keys.
fn last_version(side: Side, entries: [Entry]) -> Version? {
  var version: Version? = none
  for Entry { phrase, fate } in entries {
    if phrase.speaker == side or fate == :chosen(:faithful) {
      version = if phrase.original.tone is :counteroffer(_) | :acceptance(_) {
        :lesser
      } else {
        :full
      }
    } else if fate == :chosen(:soften) and phrase.original.tone is :demand(_) | :insistence(_) {
      version = :lesser
    }
  }

  version
}

test "a topic is agreed just if both sides last had the same version, and the listener stayed" (
  seed: u8,
  strategy: Strategy,
) {
  game = play(seed, strategy)
  result = judge(game)
  demands = game.player.minutes().filter(entry => entry.phrase.original.tone is :demand(_))
  expect result.clauses.size == demands.size
  for entry in demands {
    topic = entry.phrase.original.term()?.topic
    entries = game.player.minutes().filter(said => said.phrase.original.term()?.topic == topic)
    is_refused = entries.any(
      said => is_last_straw(game, said)
        and said.delivered_to(said.phrase.speaker.other())?.term() is not none
    )
    expected: treaty.Status = match (
      last_version(:margravine, entries),
      last_version(:admiral, entries),
    ) {
      _ if is_refused => :refused
      (some(hers), some(his)) => if hers == his { :agreed } else { :misunderstood }
      else => :unheard
    }

    expect result.clauses.any(clause => clause.topic == topic and clause.status() == expected)
  }
}

test "a term stands if its listener only leaves in the silence after it" {
  var game = Talks.new(script.deal(1).filter(cue => cue.phrase.speaker == :margravine))
  while game.ending() is none {
    if game.player.record.size < 2 { game.choose(:faithful) }
    game.tick()
  }

  expect game.ending() == :walkout(:lost_trust(:admiral))
  expect game.listener(:admiral).heard.last()?.words.term()?.topic == :goats
  expect judge(game).clauses.any(clause => clause.topic == :goats and clause.status() == :agreed)
}

test "dropping every demand and its repeat leaves no treaty" {
  game = play(0, :patient(:drop))
  expect judge(game).verdict == :no_treaty and judge(game).agreed == 0
  expect judge(game).score == meters_left(game)
}

fn compromises(game: Talks) -> Int {
  game.player.record.count(
    entry => entry.phrase.original.tone is :counteroffer(_) and entry.fate == :chosen(:faithful)
  )
}

test "dropping one demand and its repeat leaves a treaty with a hole" {
  game = after_one_slip(:drop)
  expect judge(game).verdict == :partial_treaty and judge(game).agreed == 4
  expect judge(game).score == 400 - 40 * compromises(game) + meters_left(game)
}

test "softening one demand and its answer makes two treaties, and costs 50" {
  game = after_one_slip(:soften)
  expect judge(game).verdict == :two_treaties and judge(game).agreed == 4
  expect judge(game).score == 400 - 40 * compromises(game) - 50 + meters_left(game)
}

test "a suspicion of 50 is enough to make a peace cold, which costs 200 points" {
  speaker = each(Side.all)
  (suspicion, verdict, points) =
    each((49, Verdict.lasting_peace, 300), (50, Verdict.cold_peace, 100))
  var game = Talks.new([one_liner(speaker, :insistence(:goose))])

  // Hearing the demand wins back 6.
  while game.mood(speaker.other()).suspicion < suspicion + 6 { game.tick() }
  game.choose(:faithful)
  game = left_alone(game)
  mood = game.mood(speaker.other())
  expect mood.temper < 50 and mood.suspicion == suspicion
  expect judge(game).verdict == verdict and judge(game).score == points + meters_left(game)
}

test "the score is the terms, the goodwill and 200 for a lasting peace, or 0 after a walkout" {
  game = play(0, :patient(:faithful))
  expect judge(game).verdict == :lasting_peace
  expect judge(game).score == 500 - 40 * compromises(game) + 200 + meters_left(game)
  expect judge(play(0, :always(:faithful))).score == 0
}
