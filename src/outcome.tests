// Whole quarrels, played by scripted interpreters. These keep the game balanced.
import ./interpreter { Choice }
import ./players { Strategy, play }
import ./script

const seeds = 20

fn outcomes(strategy: Strategy) -> List<Outcome> {
  List.filled_by(seeds, seed => judge(play(seed, strategy)))
}

test "a patient interpreter gets every term agreed, and mostly a lasting peace" {
  results = outcomes(:patient(:faithful))
  expect results.all(result => result.agreed == script.demand_count)
  expect results.all(result => result.verdict is :lasting_peace | :cold_peace)
  expect results.count(result => result.verdict == :lasting_peace) > seeds / 2
}

test "waiting for the ending beats guessing, in every quarrel" {
  patient = outcomes(:patient(:faithful))
  for seed, hasty in outcomes(:hasty(each(Choice.all))) {
    expect hasty.score < patient[seed].score and hasty.verdict != :lasting_peace
  }
}

test "no one key makes a treaty" {
  expect outcomes(:always(:faithful)).all(result => result.verdict == :walkout)
  expect outcomes(:always(:drop)).all(result => result.verdict == :walkout)
  expect outcomes(:always(:soften)).all(result => result.verdict == :two_treaties)
}

test "a topic is agreed just if its demand was passed on faithfully" (
  seed: u8,
  strategy: Strategy,
) {
  game = play(seed, strategy)
  result = judge(game)
  demands = game.player.minutes().filter(entry => entry.phrase.original.tone is :demand(_))
  expect result.clauses.size == demands.size
  for entry in demands {
    topic = entry.phrase.original.term()?.topic
    expected: treaty.Status = match entry.fate {
      :chosen(:faithful) => :agreed
      :chosen(:soften) => :misunderstood
      :chosen(:drop) | :forgotten | :still_held => :unheard
    }

    expect result.clauses.any(clause => clause.topic == topic and clause.status() == expected)
  }
}

test "dropping every demand leaves no treaty" {
  result = judge(play(0, :patient(:drop)))
  expect result.verdict == :no_treaty and result.agreed == 0
}

test "dropping one demand leaves a hole" {
  var game = Talks.new(script.deal(0)), has_dropped = false
  while game.ending() is none {
    if Strategy.patient(if has_dropped { :faithful } else { :drop }).key(game) is some(choice) {
      has_dropped = has_dropped or choice == :drop
      game.choose(choice)
    }

    game.tick()
  }

  expect judge(game).verdict == :partial_treaty and judge(game).agreed == 4
}

test "the score is the terms and the goodwill that's left, or nothing after a walkout" {
  game = play(0, :patient(:faithful))
  meters = Side.all.sum(side => game.mood(side).temper + game.mood(side).suspicion)
  expect judge(game).score == 500 + 400 - meters
  expect judge(play(0, :always(:faithful))).score == 0
}
