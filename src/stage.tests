import ./script

// This quarrel opens with a jest from the Margravine.
const seed = 1
const opening = "My goats dream of going to sea,"

fn picture(game: Talks) -> Text {
  var frame = Frame.new((columns, rows))
  draw(edit frame, game)
  frame.text()
}

fn position_of(text: Str, game: Talks) -> (Int, Int)? {
  for row, line in picture(game).lines() {
    if line.cut_text(text) is (before, some(_)) { return (before.char_count(), row) }
  }

  none
}

fn after_phrases(count: Int) -> Talks {
  var game = Talks.new(script.deal(seed))
  while game.floor.finished < count { game.tick() }
  game
}

test "a phrase slides from its speaker into memory, and is always whole" {
  var game = Talks.new(script.deal(seed)), path = List<(Int, Int)>()
  while game.floor.finished == 0 {
    game.tick()
    if game.floor.sliding is not none {
      path.push(position_of(opening, game) else panic("it's hidden"))
    }
  }

  expect path[0] == (1, lane_row) and path.is_sorted()
  expect position_of(opening, game) == (phrase_column, memory_row + 1)
}

test "an ending is labeled only when it has arrived" {
  var game = after_phrases(1)
  while game.floor.finished == 1 {
    expect picture(game).contains("a joke…?")
    expect not picture(game).contains("DEMAND") and not picture(game).contains("just a joke")
    game.tick()
  }

  expect picture(game).contains("DEMAND")
}

test "the keys show what they would say for the next phrase that has none" {
  var game = after_phrases(2)
  expect picture(game).contains("soften     I turn to my goats,")
  game.choose(:soften)
  expect picture(game).contains("✓ soften")
    and picture(game).contains("soften     so might we borrow")
  game.tick()
  expect picture(game).contains("To Admiral     I turn to my goats,")
}

test "there's a warning before a phrase is forgotten, and a notice after" {
  var game = after_phrases(3)
  game.tick()
  expect picture(game).contains("Memory full")
  expect picture(after_phrases(4)).contains("You forgot     {opening}")
}

test "a bar is only empty or full at its ends" {
  filled = [0, 1, 99, 100].map(level => bar(level, 100, 12, faint)[0].text.char_count())
  expect filled == [0, 1, 11, 12]
}
