// That the wording fits the screen, and names just what its listener is meant to learn.
import ./helpers { heard_texts }
import ./outcome
import ./players { Player, after_keys, from_toll_to_mountain, play }
import ./script

fn fits(text: Str) -> Bool { 0 < text.char_count() <= max_width }

fn all_fit(openings: [Wording]) -> Bool {
  openings.all(opening => fits(opening.original) and fits(opening.softened))
}

test "every phrase of the four rounds fits its column" {
  speaker = each(Side.all)
  for praise in praises_by(speaker) {
    expect all_fit(praise.openings)
    expect fits(praise.compliment) and fits(praise.insult) and fits(praise.platitude)
  }

  for jest in jests_by(speaker) {
    expect all_fit(jest.openings)
    expect fits(jest.punchline) and fits(jest.demand) and fits(jest.request)
  }
}

test "each topic has one jest, and softening its demand changes the term" {
  topic = each(Topic.all)
  jests = Side.all.flat_map(speaker => jests_by(speaker).filter(jest => jest.topic == topic))
  expect jests.size == 1
  expect topic.full != topic.lesser
}

test "every sentence of the signing fits, and only a counteroffer begins with a no" {
  topic = each(Topic.all)
  line = haggling_over(topic)
  expect [line.grant, line.counteroffer, line.acceptance].all(text => fits(text))
  expect fits(line.courtesy) and fits(line.insistence) and fits(line.plea)

  yes = if jests_by(:margravine).any(jest => jest.topic == topic) { "Aye, " } else { "Yes, " }
  expect line.grant.starts_with(yes) and line.acceptance.starts_with(yes)
  expect line.counteroffer.starts_with("No")
}

// A word that names a topic, and one for each of its versions.
table key_words(topic: Topic) -> (Str, Str, Str) {
  :goose      => ("goose", "friday", "sunday")
  :lighthouse => ("lighthouse", "nine", "shade")
  :herring    => ("herring", "half", "barrel")
  :sea        => ("name", "ottilie", "bay")
  :goats      => ("goat", "flagship", "raft")
  :mountain   => ("mountain", "third", "trees")
  :toll       => ("toll", "abolish", "monday")
  :alphorns   => ("alphorn", "burn", "soft")
  :snow       => ("snow", "bucket", "warn")
  :palace     => ("palace", "mov", "weekend")
}

test "a line of the signing names its version, and no lesser or vague one names the full one" {
  topic = each(Topic.all)
  (line, (name, full, lesser)) = (haggling_over(topic), key_words(topic))
  versions = [line.grant, line.insistence, line.acceptance, line.plea, line.courtesy].map(text => {
    (text.lower_ascii().contains(full), text.lower_ascii().contains(lesser))
  })

  expect versions == [(true, false), (true, false), (false, true), (false, true), (false, false)]
  expect line.counteroffer.lower_ascii().contains(lesser)
  expect line.courtesy.lower_ascii().contains(name)
}

fn jest_on(topic: Topic) -> Jest {
  Side.all.flat_map(speaker => copy jests_by(speaker)).first_where(jest => jest.topic == topic)
    else panic("it has no jest")
}

// Any of the openings may have been withheld, and a demand still counts as heard.
test "a demand's ending names its topic and its own version, as it's said and as it's softened" {
  (topic, version) = (each(Topic.all), each(speech.Version.all))
  (jest, (name, full, lesser)) = (jest_on(topic), key_words(topic))
  text = if version is :full { jest.demand.lower_ascii() } else { jest.request.lower_ascii() }
  expect text.starts_with("so ") and text.contains(name)
  expect (text.contains(full), text.contains(lesser)) == (version == :full, version == :lesser)
  if topic is :sea { expect text.contains("sea") }
}

test "an answer names no topic or full version that the one phrase which it answers didn't" {
  topic = each(Topic.all)
  (jest, line) = (jest_on(topic), haggling_over(topic))
  (heard, answer) = each(
    (jest.demand, line.grant),
    (jest.demand, line.counteroffer),
    (jest.request, line.acceptance),
    (line.insistence, line.grant),
    (line.plea, line.acceptance),
  )

  // Anyone may think of the lesser version, for a counteroffer.
  (name, full, _) = key_words(topic)
  for word in [name, full] {
    expect heard.lower_ascii().contains(word) or not answer.lower_ascii().contains(word)
  }
}

test "the goats' demand names them and the flagship, even without its opening" {
  (game, shift) = after_keys(script.deal(1), 0, [:drop, :faithful])
  heard = heard_texts(:admiral, game).join(" ")
  expect heard.contains("goats") and heard.contains("flagship") and shift == (18, 6)
}

test "the goats' demand is softened to name them and a raft, and nothing of the flagship" {
  (game, _) = after_keys(script.deal(1), 0, [:drop, :soften])
  heard = heard_texts(:admiral, game).join(" ")
  expect heard.contains("goats") and heard.contains("raft") and not heard.contains("flagship")
}

test "on the advised play of quarrel 5, the Admiral hears the sea's new name before he grants it" {
  game = play(5, :patient(:faithful), :faithful)
  demand =
    game.listener(:admiral).heard.first_where(delivery => delivery.words.term()?.topic == :sea)
  expect demand?.words.text is some(text) and text.contains("sea") and text.contains("Ottilie")
  expect heard_texts(:margravine, game).has("Aye, the Ottilie Sea, poor thing.")

  result = outcome.judge(game)
  expect result.verdict == :lasting_peace
  expect result.clauses.count(clause => clause.is_compromise()) == 2
  expect game.mood(:margravine).temper == 38 and game.mood(:admiral).temper == 39
}

test "the mountain's demand is named and answered, even if it follows an opening on the toll" {
  (early, _) = from_toll_to_mountain(script.deal(12), :faithful)
  expect heard_texts(:margravine, early).last() is some(text)
    and text.contains("mountain's top third")
  game = Player { for_counteroffers: :faithful }.finish(early)
  expect game.listener(:admiral).heard
    .any(delivery => delivery.words.tone.answered_topic() == :mountain)
}

test "a toast names its topic and its own version, and not the other" {
  (topic, version) = (each(Topic.all), each(speech.Version.all))
  (text, (name, full, lesser)) = (toast_to(Term { topic, version }).lower_ascii(), key_words(topic))
  expect text.starts_with("to ") and text.contains(name)
  expect (text.contains(full), text.contains(lesser)) == (version == :full, version == :lesser)
}

test "each dignitary has their own toast to the end of the meeting" {
  expect toast_to_the_end(each(Side.all)).starts_with("To the end of this meeting")
  expect toast_to_the_end(:margravine) != toast_to_the_end(:admiral)
}
