fn fits(text: Str) -> Bool { 0 < text.char_count() <= max_width }

fn all_fit(openings: [Wording]) -> Bool {
  openings.all(opening => fits(opening.original) and fits(opening.softened))
}

test "every phrase fits" {
  speaker = each(Side.all)
  for praise in praises_by(speaker) {
    expect all_fit(praise.openings)
    expect fits(praise.compliment) and fits(praise.insult) and fits(praise.platitude)
  }

  for jest in jests_by(speaker) {
    expect all_fit(jest.openings)
    expect fits(jest.punchline) and fits(jest.demand) and fits(jest.request)
  }
}

test "each topic has one jest, and softening its demand changes the term" {
  topic = each(Topic.all)
  jests = Side.all.flat_map(speaker => jests_by(speaker).filter(jest => jest.topic == topic))
  expect jests.size == 1
  expect topic.full != topic.lesser
}

test "every sentence of the signing fits, and only a counteroffer begins with a no" {
  topic = each(Topic.all)
  line = haggling_over(topic)
  expect [line.grant, line.counteroffer, line.acceptance].all(text => fits(text))
  expect fits(line.courtesy) and fits(line.insistence) and fits(line.plea)

  yes = if jests_by(:margravine).any(jest => jest.topic == topic) { "Aye, " } else { "Yes, " }
  expect line.grant.starts_with(yes) and line.acceptance.starts_with(yes)
  expect line.counteroffer.starts_with("No")
}

// A word that names a topic, and one for each of its versions.
table key_words(topic: Topic) -> (Str, Str, Str) {
  :goose      => ("goose", "friday", "sunday")
  :lighthouse => ("lighthouse", "nine", "shade")
  :herring    => ("herring", "half", "barrel")
  :sea        => ("name", "ottilie", "bay")
  :goats      => ("goat", "flagship", "raft")
  :mountain   => ("mountain", "third", "trees")
  :toll       => ("toll", "abolish", "monday")
  :alphorns   => ("alphorn", "burn", "soft")
  :snow       => ("snow", "bucket", "warn")
  :palace     => ("palace", "mov", "weekend")
}

test "each names its own version, and no lesser or vague one lets the full version slip" {
  topic = each(Topic.all)
  (line, (name, full, lesser)) = (haggling_over(topic), key_words(topic))
  versions = [line.grant, line.insistence, line.acceptance, line.plea, line.courtesy].map(text => {
    (text.lower_ascii().contains(full), text.lower_ascii().contains(lesser))
  })

  expect versions == [(true, false), (true, false), (false, true), (false, true), (false, false)]
  expect line.counteroffer.lower_ascii().contains(lesser)
  expect line.courtesy.lower_ascii().contains(name)
}

test "a toast names its topic and its own version, and not the other" {
  (topic, version) = (each(Topic.all), each(speech.Version.all))
  (text, (name, full, lesser)) = (toast_to(Term { topic, version }).lower_ascii(), key_words(topic))
  expect text.starts_with("to ") and text.contains(name)
  expect (text.contains(full), text.contains(lesser)) == (version == :full, version == :lesser)
}

test "each has their own toast to the end of the meeting" {
  expect toast_to_the_end(each(Side.all)).starts_with("To the end of this meeting")
  expect toast_to_the_end(:margravine) != toast_to_the_end(:admiral)
}
