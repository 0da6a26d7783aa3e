import ./players { Player, Strategy, before_signing, quarrel, signing_start, typed }
import ./script { Cue }

// This quarrel opens with a jest from the Margravine.
const seed = 1
const opening = "My goats dream of going to sea,"

fn picture(game: Talks) -> Text {
  var frame = Frame.new((columns, rows))
  draw(edit frame, game)
  frame.text()
}

fn position_of(text: Str, game: Talks) -> (Int, Int)? {
  for row, line in picture(game).lines() {
    if line.cut_text(text) is (before, some(_)) { return (before.char_count(), row) }
  }

  none
}

fn after_phrases(count: Int) -> Talks {
  var game = quarrel(seed)
  while game.floor.finished < count { game.tick() }
  game
}

test "a phrase slides from its speaker into memory, and is always whole" {
  var game = quarrel(seed), path = List<(Int, Int)>()
  while game.floor.finished == 0 {
    game.tick()
    if game.floor.sliding is not none {
      path.push(position_of(opening, game) else panic("it's hidden"))
    }
  }

  expect path[0] == (1, lane_row) and path.is_sorted()
  expect position_of(opening, game) == (phrase_column, memory_row + 1)
}

test "an ending is labeled only when it has arrived" {
  var game = after_phrases(1)
  while game.floor.finished == 1 {
    expect picture(game).contains("a joke…?")
    expect not picture(game).contains("DEMAND") and not picture(game).contains("just a joke")
    game.tick()
  }

  expect picture(game).contains("DEMAND")
}

test "a sliding phrase looks the same whatever its tone" {
  cue = script.deal(seed)[0]
  lanes = [Tone.joke, :insult, :compliment].map(tone => {
    phrase = Phrase { ..cue.phrase, original: speech.Words { ..cue.phrase.original, tone } }
    var game = Talks.new([Cue { ..cue, phrase }]), frame = Frame.new((columns, rows))
    while game.floor.sliding is none { game.tick() }
    draw(edit frame, game)
    frame.runs()
  })

  expect lanes[0] == lanes[1] and lanes[0] == lanes[2]
}

test "the keys show what they would say for the next phrase that has none" {
  var game = after_phrases(2)
  expect picture(game).contains("soften     I turn to my goats,")
  game.choose(:soften)
  expect picture(game).contains("✓ soften")
    and picture(game).contains("soften     so might my goats borrow")
  game.tick()
  expect picture(game).contains("To Admiral     I turn to my goats,")
}

test "there's a warning before a phrase is forgotten, and a notice after" {
  var game = after_phrases(3)
  game.tick()
  expect picture(game).contains("Memory full")
  expect picture(after_phrases(4)).contains("You forgot     {opening}")
}

test "the notice of a forgotten phrase outlasts the next delivery" {
  var game = after_phrases(4)
  game.choose(:soften)
  game.choose(:faithful)
  game.tick()
  expect picture(game).contains("To Admiral     so your flagship goes to my goats.")
  expect picture(game).contains("You forgot     {opening}")
}

test "the notice of a forgotten phrase goes once it's stale, and a dropped phrase has its own" {
  var game = after_phrases(4)
  game.choose(:drop)
  game.choose(:drop)
  while game.floor.finished == 4 { game.tick() }
  expect not picture(game).contains("You forgot")
  expect picture(game).contains("You dropped    so your flagship goes to my goats.")
  game.choose(:faithful)
  game.tick()
  expect not picture(game).contains("You dropped")
}

// Some keys, and how many ticks pass before them.
data Burst { wait: u8, keys: [Choice?; 4] }

test "whatever is pressed, a forgotten phrase is named for long enough to read" (
  number: u8,
  bursts: List<Burst>,
) {
  var game = quarrel(number), lost: Text? = none, age = 0
  for burst in bursts {
    for _ in 0..burst.wait {
      if game.ending() is not none { return }
      gone = game.player.record.size
      game.tick()
      age += 1
      if game.player.record.get(gone) is some(entry) and entry.fate is :forgotten {
        (lost, age) = (entry.phrase.original.text, 0)
      }

      // Drawing is slow, so look just three times, the last after 1.5 s at the brisk pace.
      if lost is some(text) and age is 0 | 15 | 30 {
        expect picture(game).contains("You forgot     {text}")
      }
    }

    for key in burst.keys {
      if key is some(choice) { game.choose(choice) }
    }
  }
}

test "no phrase is marked while a key would be lost with the one that was forgotten" {
  var game = after_phrases(4)
  for _ in 0..6 {
    expect not picture(game).contains("▸") and not picture(game).contains("(say nothing)")
    game.tick()
  }

  expect picture(game).contains("▸ so your flagship goes to my goats.")
}

test "a bar is only empty or full at its ends" {
  filled = [0, 1, 99, 100].map(level => bar(level, 100, 12, faint)[0].text.char_count())
  expect filled == [0, 1, 11, 12]
}

// Returns the words in one side's half of a row.
fn half_row(shown: Text, row: Int, side: Side) -> Text {
  cells = shown.lines()[row].pad_end(columns).char_list()
  var half = ""
  for cell in if side is :margravine { cells[10..40] } else { cells[40..70] } {
    half.push_char(cell)
  }

  half.trim_chars(" ")
    .words()
    .filter(word => not word.contains("█") and not word.contains("░"))
    .join(" ")
}

fn expect_dignitaries(game: Talks, shown: Text) {
  for side in Side.all {
    mood = game.mood(side)
    expect half_row(shown, dignitary_row, side) == side.title
    expect half_row(shown, dignitary_row + 1, side) == "Temper {mood.temper}"
    expect half_row(shown, dignitary_row + 2, side) == "Suspicion {mood.suspicion}"
    is_impatient = game.is_waiting(side) and game.listener(side).silence > 70
    expect half_row(shown, dignitary_row + 3, side)
      == if is_impatient {
        portrait.impatient_remark(side)
      } else {
        portrait.remark(side, mood.reaction)
      }
  }
}

fn expect_memory(game: Talks, shown: Text) {
  for slot, phrase in game.player.memory {
    row = shown.lines()[memory_row + 1 + slot]
    expect row.contains(phrase.original.text)
    expect row.contains("▸") == (slot == game.player.choices.size and game.player.late_ticks == 0)
    expect row.contains("INSULT") == (phrase.original.tone is :insult)
    expect row.contains("DEMAND") == (phrase.original.tone is :demand(_) | :insistence(_))
    expect row.contains("ANSWER")
      == (phrase.original.tone is :grant(_) | :counteroffer(_) | :acceptance(_))
    expect row.contains("sincere") == (phrase.original.tone is :compliment)
    expect row.contains("just a joke") == (phrase.original.tone is :punchline)
  }

  expect shown.contains("Memory full")
    == (game.player.memory.size == 3 and game.floor.sliding is not none)
  if game.player.undecided() is some(next) {
    expect shown.contains("faithful   {next.original.text}")
    expect shown.contains("soften     {next.softened.text}")
  }
}

test "all through a quarrel, the screen shows the real meters, memory and deliveries" {
  strategy = each(Strategy.patient(:faithful), Strategy.always(:faithful), Strategy.always(:drop))
  var game = quarrel(seed), player = Player { strategy }, now = 0, latest = ""
  while game.ending() is none {
    before = copy game
    player.step(edit game)
    for side in Side.all {
      if game.listener(side).heard.get(before.listener(side).heard.size) is some(delivery) {
        latest = "To {side.title.pad_end(12)}{delivery.words.text}"
      }
    }

    // Drawing is slow, and a phrase takes at least 38 ticks to arrive.
    now += 1
    if now % 17 != 0 { continue }
    shown = picture(game)
    expect_dignitaries(game, shown)
    expect_memory(game, shown)
    expect shown.contains(latest)
  }
}

test "no face, meter or remark shows what was dropped, forgotten or softened away" {
  key: Choice? = each(none, some(Choice.drop), some(Choice.soften))
  cues = script.deal(seed)
  var kind = Talks.new(cues.map(cue => Cue { round: cue.round, phrase: cue.phrase }))
  var cruel = Talks.new(cues.map(cue => Cue { round: cue.round, phrase: cue.phrase_at(100) }))
  while kind.ending() is none {
    if key is some(choice) {
      kind.choose(choice)
      cruel.choose(choice)
    }

    for _ in 0..17 {
      kind.tick()
      cruel.tick()
    }

    expect picture(kind).lines()[..lane_row] == picture(cruel).lines()[..lane_row]
  }

  expect cruel.ending() == kind.ending()
  expect cruel.player.record.any(entry => entry.phrase.original.tone is :insult)
}

test "every answer has the same label, and a reminder of the demand while its key is chosen" {
  var game = before_signing(10, typed("fffsf"))
  var labels = List<Text>(), reminders = List<Text>()
  for _ in 0..5 {
    while game.player.memory.is_empty() { game.tick() }
    shown = picture(game).lines().map(line => line.words().list().join(" "))
    labels.push(shown[memory_row + 1].last_bytes("ANSWER │".size))
    reminders.push(shown[reminder_row])
    game.choose(:faithful)
    game.tick()
    expect not picture(game).contains("demanded")
  }

  expect labels.all(label => label == "ANSWER │")
  expect game.player.record[signing_start..].map(entry => entry.phrase.original.tone)[..4]
    == [:grant(:alphorns), :counteroffer(:sea), :counteroffer(:goats), :acceptance(:mountain)]
  expect reminders == [
    "He demanded Alphorns: All of them are burned",
    "She demanded Sea's name: It is now the Ottilie Sea",
    "She demanded Goat ferry: They get the flagship",
    "He demanded Mountain: The top third comes off",
    "She demanded Herring: Vorn takes half the catch",
  ]
}

test "the reminder of a demand is for the answer that the next key goes to" {
  var game = before_signing(10)
  while game.player.memory.size < 2 { game.tick() }
  expect picture(game).contains("He demanded    Alphorns")
  game.choose(:faithful)
  expect picture(game).contains("She demanded   Sea's name")
}

fn title_in(heading: Str) -> Text {
  heading.trim_prefix(" THREE PHRASES BEHIND").replace("█", "").replace("░", "").trim()
}

test "the heading names each part of the signing, and the progress bar never goes back" {
  var game = quarrel(10), titles = List<Text>(), filled = List<Int>()
  key = each(Choice.faithful, Choice.drop)

  // Dropping every answer of the first part makes the longest signing.
  var player = Player { keys: [key; 5], keys_from: signing_start }
  while game.ending() is none {
    before = (game.floor.finished, game.floor.phrase_count())
    player.step(edit game)
    if game.ending() is not none or before == (game.floor.finished, game.floor.phrase_count()) {
      continue
    }

    heading = picture(game).lines()[0]
    titles.push_unique(title_in(heading))
    filled.push(heading.count("█"))
    expect (heading.count("░") == 0) == (game.floor.finished == signing_start + 15)
  }

  expect filled.is_sorted() and filled[signing_start] < filled[filled.size - 1]
  expect titles[..5]
    == ["Pleasantries", "Business", "After the wine", "Last words", "The signing: Answers"]
  expect titles[5..]
    == if key is :drop { ["The signing: Insisting", "The signing: Last answers"] } else { [] }
}

test "the heading skips the answers if no demand was heard" {
  var game = quarrel(0), player = Player { for_demands: typed("ddddd") }, titles = List<Text>()
  while game.ending() is none {
    if game.floor.ticks == 0 { titles.push_unique(title_in(picture(game).lines()[0])) }
    player.step(edit game)
  }

  expect titles[3..] == ["Last words", "The signing: Insisting", "The signing: Last answers"]
}
