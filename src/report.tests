import ./players { Strategy, play }

// Returns the report's lines, with each run of spaces made into one.
fn report_after(strategy: Strategy, keys: Str = "") -> List<Text> {
  game = play(1, strategy)
  result = outcome.judge(game)
  var session = ui.Session.new((80, 23))
  _ = session.render((edit provider) => with ui.View = edit provider { show(game, result) })
  session.send_keys(keys)
  frame = session.render((edit provider) => with ui.View = edit provider { show(game, result) })
  frame.text().lines().map(line => line.replace("┃", "").words().list().join(" "))
}

const end_key = "\x1b[F"

test "a softened demand shows as two beliefs and two wordings" {
  shown = report_after(:patient(:soften))
  expect shown[0].starts_with("Two different treaties 0 terms agreed")
  expect shown.has("The Margravine believes The Admiral believes")
  expect shown.has("Goat ferry They get the flagship They borrow a raft ≠ differs")
  expect shown.has("so I am taking your flagship. ≠ so might we borrow a raft?")
}

test "a faithful demand shows as agreed" {
  shown = report_after(:patient(:faithful))
  expect shown[0].starts_with("A lasting peace 5 terms agreed")
  expect shown.has("Goat ferry They get the flagship They get the flagship ✓ agreed")
  expect shown.has("so I am taking your flagship. = so I am taking your flagship.")
}

test "a walkout says who left, and the transcripts scroll to its last phrase" {
  shown = report_after(:always(:drop), end_key)
  expect shown[1] == "The Admiral has you arrested as a spy. Nothing is signed."
  expect shown.has("Alphorns (it never came up) All of them are burned ✗ unheard")
  expect shown.has("The Margravine's transcript The Admiral's transcript ↑↓ scroll")
  expect shown.has("(dropped) ✗ so every horn must be burned.")
  expect shown.last() == "winking all night long, ha ha, ✗ (too late)"
}

test "every topic and version fits its column" {
  for jest in lines.jests_by(each(Side.all)) {
    expect jest.topic.title.char_count() <= topic_width
    expect [jest.demand, jest.request].all(offer => offer.version.char_count() <= belief_width)
  }
}
