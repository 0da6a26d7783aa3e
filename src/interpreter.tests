fn phrase_saying(text: Str) -> Phrase {
  Phrase {
    speaker: :admiral,
    original: Words { text, tone: :praise, place: :first(:hat) },
    softened: Words { text: "soft {text}", tone: :sober, place: :first(:hat) },
  }
}

fn holding(texts: [Str]) -> Interpreter {
  var player = Interpreter.new()
  for text in texts { player.receive(phrase_saying(text)) }
  player
}

fn Interpreter.fates(self) -> List<(Text, Fate)> {
  @minutes().map(entry => (entry.phrase.original.text, entry.fate))
}

test "a fourth phrase pushes out the oldest" {
  expect holding(["a", "b", "c"]).record.is_empty()
  expect holding(["a", "b", "c", "d"]).fates()
    == [("a", :forgotten), ("b", :still_held), ("c", :still_held), ("d", :still_held)]
}

test "a key with nothing to act on isn't saved for later" {
  var player = Interpreter.new()
  player.choose(:faithful)
  player.receive(phrase_saying("a"))
  expect player.tick() is none
}

test "a key that's pressed while speaking waits its turn" {
  var player = holding(["a", "b"])
  player.choose(:soften)
  player.choose(:faithful)
  expect player.tick()?.fate == :chosen(:soften)
  for _ in 1..Choice.soften.speaking_ticks { expect player.tick() is none }
  expect player.tick()?.fate == :chosen(:faithful)
}

test "a drop doesn't wait for the delivery before it, or cut it short" {
  var player = holding(["a", "b"])
  player.choose(:faithful)
  player.choose(:drop)
  _ = player.tick()
  expect player.tick()?.fate == :chosen(:drop)
  expect player.busy_ticks == Choice.faithful.speaking_ticks - 1
}

test "a phrase that's waiting its turn can still be forgotten, along with its key" {
  var player = holding(["a", "b", "c"])
  player.choose(:drop)
  player.choose(:soften)
  player.receive(phrase_saying("d"))
  _ = player.tick()
  expect player.fates()[..2] == [("a", :forgotten), ("b", :chosen(:soften))]
  expect player.undecided()?.original.text == "c"
}
