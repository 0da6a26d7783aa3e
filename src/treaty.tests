import ./interpreter { Fate }
import ./speech { Phrase }

const surrender = Term { topic: :goose, version: :full }
const visit = Term { topic: :goose, version: :lesser }

fn demand(speaker: Side, fate: Fate) -> Entry {
  phrase = Phrase {
    speaker,
    original: Words { text: "give me the goose.", tone: :demand(:goose), place: :whole },
    softened: Words { text: "might she visit?", tone: :request(:goose), place: :whole },
  }

  Entry { phrase, fate }
}

test "a demand that's passed on faithfully is agreed" {
  found = clauses([demand(each(Side.all), :chosen(:faithful))], [])
  expect found == [Clause { topic: :goose, margravine: surrender, admiral: surrender }]
  expect found[0].status() == :agreed
}

test "a softened demand leaves each side believing its own version" {
  found = clauses([demand(:admiral, :chosen(:soften))], [])
  expect found == [Clause { topic: :goose, margravine: visit, admiral: surrender }]
  expect found[0].status() == :misunderstood
}

test "a demand that's never delivered is in the speaker's transcript alone" {
  minutes = [demand(:margravine, each(Fate.chosen(:drop), Fate.forgotten, Fate.still_held))]
  expect transcript(:admiral, minutes).is_empty()
  expect clauses(minutes, []) == [Clause { topic: :goose, margravine: surrender, admiral: none }]
  expect clauses(minutes, [])[0].status() == :unheard
}

test "a term that's walked out on is refused, in either version" {
  minutes = [demand(:margravine, :chosen(each(:faithful, :soften)))]
  expect clause(minutes, [Refusal { side: :admiral, topic: :goose }], :goose).status() == :refused
  expect clause(minutes, [Refusal { side: :admiral, topic: :sea }], :goose).refused_by is none
}

test "a later version of a term replaces an earlier one" {
  minutes = [demand(:admiral, :chosen(:soften)), demand(:admiral, :chosen(:faithful))]
  expect clause(minutes, [], :goose).status() == :agreed
  expect clause(minutes.reversed(), [], :goose).status() == :misunderstood
}

test "only a lesser version that's agreed is a compromise" {
  (hers, his) = (each(surrender, visit), each(surrender, visit))
  refused_by: Side? = each(none, some(Side.admiral))
  found = Clause { topic: :goose, margravine: hers, admiral: his, refused_by }
  expect found.is_compromise() == (hers == visit and his == visit and refused_by is none)
}

test "if nothing was said, nothing is agreed" { expect clauses([], []).is_empty() }
