import ./helpers { clause_on }
import ./interpreter { Choice, Entry }
import ./outcome { judge }
import ./players { before_signing, left_alone, play, play_signing, quarrel, quarrel_ten }
import ./speech { Topic }
import ./treaty

fn full(topic: Topic) -> Term? { Term { topic, version: :full } }
fn lesser(topic: Topic) -> Term? { Term { topic, version: :lesser } }

fn expect_toasts(game: Talks, hers: Term?, his: Term?) {
  expect after(game)
    == [Toast { speaker: :margravine, won: hers }, Toast { speaker: :admiral, won: his }]
}

test "a full win is toasted ahead of any compromise that came before it" {
  expect_toasts(quarrel_ten(), full(:herring), full(:alphorns))
  expect_toasts(quarrel_ten(signing: "ffd"), full(:goats), full(:alphorns))
}

test "the first demand that was made is toasted, whenever it was granted" {
  expect_toasts(quarrel_ten(signing: each("fdd", "ddddd")), full(:sea), full(:alphorns))
}

test "with no full win, the first compromise is toasted" {
  expect_toasts(quarrel_ten(demands: "s"), full(:herring), lesser(:alphorns))
}

test "a dignitary who has won nothing drinks to the end of the meeting" {
  expect_toasts(play(0, :patient(:drop)), none, none)
}

test "there are no toasts if no key is pressed" (seed: u32) {
  game = left_alone(quarrel(seed))
  expect judge(game).verdict is :walkout(_) and judge(game).score == 0 and after(game).is_empty()
}

test "there are no toasts before the end, or after someone storms out" {
  expect after(before_signing(10)).is_empty()
  expect after(play(1, :always(:faithful))).is_empty()
}

test "a toast doesn't give away whether a softened answer was a yes or a no" {
  // He counters on the sea, and grants the herring. She hears a courtesy about each.
  game = quarrel_ten(signing: "fsffs")
  expect clause_on(:sea, game).status() == :misunderstood
  expect clause_on(:herring, game).status() == :agreed
  expect_toasts(game, lesser(:goats), full(:alphorns))
}

// A plain model of the toasts in NOTES.md, which reads the treaty and the keys. It passes over a
// term unless an answer on it was passed on faithfully.
fn model(speaker: Side, game: Talks) -> Term? {
  minutes = game.player.minutes()
  var wins = List<Term>()
  for Entry { phrase, .. } in minutes {
    :demand(topic) = phrase.original.tone else continue
    clause = treaty.clause(minutes, [], topic)
    is_told = minutes.any(entry => {
      entry.phrase.original.tone.answered_topic() == topic and entry.fate == :chosen(:faithful)
    })

    if phrase.speaker == speaker and clause.status() == :agreed and is_told {
      wins.push(clause.admiral else panic("an agreed term is in both transcripts"))
    }
  }

  wins.first_where(term => term.version == :full) else wins.first()
}

test "whatever is pressed, the toasts are the model's, so none is to a term that isn't agreed" (
  seed: u8,
  for_demands: [Choice; 5],
  keys: [Choice; 15],
) {
  game = play_signing(before_signing(seed, for_demands), keys)
  if judge(game).verdict is :walkout(_) {
    expect after(game).is_empty()
  } else {
    expect_toasts(game, model(:margravine, game), model(:admiral, game))
  }
}
