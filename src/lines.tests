fn fits(text: Str) -> Bool { 0 < text.char_count() <= max_width }

fn all_fit(openings: [Wording]) -> Bool {
  openings.all(opening => fits(opening.original) and fits(opening.softened))
}

test "every phrase fits" {
  speaker = each(Side.all)
  for praise in praises_by(speaker) {
    expect all_fit(praise.openings)
    expect fits(praise.compliment) and fits(praise.insult) and fits(praise.platitude)
  }

  for jest in jests_by(speaker) {
    expect all_fit(jest.openings)
    expect fits(jest.punchline) and fits(jest.demand) and fits(jest.request)
  }
}

test "each topic has one jest, and softening its demand changes the term" {
  topic = each(Topic.all)
  jests = Side.all.flat_map(speaker => jests_by(speaker).filter(jest => jest.topic == topic))
  expect jests.size == 1
  expect topic.full != topic.lesser
}
