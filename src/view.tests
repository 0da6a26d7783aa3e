// A Session runs the view with no terminal.
import ./helpers { meters_left, tempers }
import ./players { Player }
import ./speech { Side }

type Sitting { app: App, session: ui.Session }

fn Sitting.new(seed: u32 = 1) -> Sitting {
  var sitting = Sitting { app: App.new(seed), session: ui.Session.new((80, 24)) }
  _ = sitting.screen()
  sitting
}

fn Sitting.screen(edit self) -> Text {
  @session.render((edit provider) => with ui.View = edit provider { show(edit @app) }).text()
}

// Returns the screen after these keys.
fn Sitting.press(edit self, keys: Str) -> Text {
  @session.send_keys(keys)
  @screen()
}

fn Sitting.wait(edit self, time: Duration) {
  for _ in 0..time.ms() / @app.pace.tick.ms() {
    @session.advance(@app.pace.tick)
    _ = @screen()
  }
}

// Begins the talks, and has this player see them through.
fn Sitting.play(edit self, take player: Player) {
  @app.play()
  while @app.screen is :playing {
    if player.press(@app.game) is some(key) { @app.choose(key) }
    @app.tick()
  }
}

// This is the example in README.md.
test "in quarrel 1, a softened joke and a faithful demand take the Admiral's temper to 44" {
  var sitting = Sitting.new()
  _ = sitting.press(" ")
  for (text, key) in [
    ("My goats dream of going to sea,", "s"),
    ("so your flagship goes to my goats.", "f"),
  ] {
    while sitting.app.game.player.undecided()?.original.text != text { sitting.wait(50ms) }
    sitting.wait(700ms)
    expect sitting.app.game.mood(:admiral).temper == 30
    _ = sitting.press(key)
    sitting.wait(50ms)
  }

  expect sitting.screen().contains("Hmph. A shot across my bows.")
  expect tempers(sitting.app.game) == (30, 44)
    and sitting.app.game.mood(:margravine).suspicion == 10
}

test "f, s and d go to the phrases in order, in either case" {
  var sitting = Sitting.new()
  _ = sitting.press(" ")
  sitting.wait(14s)
  _ = sitting.press(each("fsd", "FSD"))
  sitting.wait(2s)
  expect sitting.app.game.player.record.map(entry => entry.fate)
    == [:chosen(:faithful), :chosen(:soften), :chosen(:drop)]
}

test "keys that come in one burst keep their order, and one too many is ignored" {
  (first, second, third) = (each(Choice.all), each(Choice.all), each(Choice.all))
  var sitting = Sitting.new()
  _ = sitting.press(" ")
  while sitting.app.game.player.memory.size < 3 { sitting.app.tick() }
  keys = ["f", "s", "d"]
  _ = sitting.press("{keys[Int(first)]}{keys[Int(second)]}{keys[Int(third)]}f")
  expect sitting.app.game.player.choices == [first, second, third]
}

test "the talks don't catch up on the time that the program was suspended" {
  var sitting = Sitting.new(), expected = App.new(1).game
  _ = sitting.press(" ")
  sitting.session.advance(10m)
  _ = sitting.screen()
  expected.tick()
  expect sitting.app.game == expected
}

test "n and r start over from a pause, but do nothing during the talks" {
  (key, seed) = each(("r", u32(1)), ("n", u32(2)))
  var sitting = Sitting.new()
  _ = sitting.press(" ")
  sitting.wait(1s)
  before = copy sitting.app
  _ = sitting.press(key)
  expect sitting.app == before
  _ = sitting.press(" {key}")
  expect sitting.app == App.new(seed)
}

test "the quarrel after 4294967295 is quarrel 0" {
  var sitting = Sitting.new(4_294_967_295)
  expect sitting.press("  ").contains("Quarrel 4294967295 is paused")
  expect sitting.press("n").lines()[0].trim().ends_with("Quarrel 0")
  expect sitting.app == App.new(0)
}

test "keys don't hurry the talks" {
  var sitting = Sitting.new()
  _ = sitting.press(" " + "f".repeat(200))
  expect sitting.app.game.floor.ticks == 0
}

test "q quits" {
  var sitting = Sitting.new()
  _ = sitting.press("q")
  expect sitting.session.has_quit()
}

test "the rules page is whole at 80×24, before the talks and in a pause" {
  var sitting = Sitting.new()
  shown = sitting.press(each("", "  "))
  words = shown.words().list().join(" ")
  expect ["f  settle", "d  insist", "s  fudge"].all(choice => shown.contains(choice))
  for part in [
    "THREE PHRASES BEHIND",
    "Quarrel 1",
    "In the last round, sentences are longer than your memory.",
    "read an ending as it slides, before it has a label.",
    "the signing",
    "Get five terms agreed.",
    "the talks are over.",
    "Pace",
    "quit",
  ] {
    expect words.contains(part)
  }

  expect shown.contains(
    "A lasting peace needs all five, with every meter under 50, and earns 200 more."
  )

  // Nothing is cut off, so a taller terminal shows no more.
  expect not shown.contains("…")
  sitting.session.resize((80, 60))
  expect sitting.screen().words().list().join(" ") == words
}

test "nothing happens in the briefing until Space" {
  var sitting = Sitting.new()
  before = sitting.screen()
  sitting.wait(10s)
  expect sitting.press("f") == before and sitting.app.game == App.new(1).game
  expect sitting.press(" ").contains("Your memory")
}

test "a pause stops the talks, and hides the phrases" {
  var sitting = Sitting.new()
  _ = sitting.press(" ")
  sitting.wait(6s)
  expect sitting.screen().contains("My goats")
  before = copy sitting.app.game
  expect not sitting.press(" f").contains("My goats")
  sitting.wait(10s)
  expect sitting.app.game == before
  expect sitting.press(" ").contains("My goats")
}

test "the arrows choose how long a tick lasts" {
  (keys, tick) = each(("\x1b[D", 80ms), ("", 50ms), ("\x1b[C", 35ms))
  var sitting = Sitting.new()
  _ = sitting.press("{keys} ")
  expect sitting.session.next_timeout() == tick
}

test "choosing a pace in a pause leaves the talks as they were" {
  var sitting = Sitting.new()
  _ = sitting.press(" ")
  while sitting.app.game.player.memory.is_empty() { sitting.wait(50ms) }
  before = copy sitting.app.game
  _ = sitting.press(" ")
  _ = sitting.press("\x1b[C")
  expect sitting.press(" ").contains("▸ My goats dream of going to sea,")
  expect sitting.app.game == before and before.player.choices.is_empty()
  for side in Side.all {
    expect before.mood(side).temper == 30 and before.mood(side).suspicion == 10
  }

  expect sitting.app.pace == :heated and sitting.session.next_timeout() == 35ms
}

test "the report outlasts stray keys, and leads to the same quarrel or the next" {
  (key, seed) = each(("r", u32(1)), ("n", u32(2)))
  var sitting = Sitting.new()
  _ = sitting.press("\x1b[C ")
  sitting.wait(100s)
  expect sitting.press("fsd ").contains("The talks collapse")
  expect sitting.press(key).contains("Quarrel {seed}")
  expect sitting.app.game == App.new(seed).game and sitting.app.pace == :heated
}

test "the talks wait while the terminal is too small" {
  var sitting = Sitting.new()
  _ = sitting.press(" ")
  sitting.wait(6s)
  before = copy sitting.app.game
  sitting.session.resize(each((79, 24), (80, 23)))
  expect sitting.screen().contains("The game needs 80×24")
  _ = sitting.press("f")
  sitting.wait(5s)
  expect sitting.app.game == before

  sitting.session.resize((200, 60))
  expect sitting.screen().contains("My goats")
  sitting.wait(1s)
  expect sitting.app.game != before
}

test "any keys at any size leave q working" (choices: List<u8>, columns: u8, rows: u8) {
  set_time_limit(120s)
  var sitting = Sitting.new()
  for choice in choices {
    events = sitting.session.active_events()
    sitting.session.send_event(events[choice % events.size])
    sitting.wait(400ms)
    if sitting.session.has_quit() { return }
  }

  sitting.session.resize((columns, rows))
  _ = sitting.screen()
  _ = sitting.press("q")
  expect sitting.session.has_quit()
}

test "at 80×24 the report has room for the toasts, and the transcripts still scroll to their end" {
  var sitting = Sitting.new(10)
  sitting.play(Player { for_counteroffers: :faithful })
  before = copy sitting.app
  shown = sitting.screen().lines().map(line => line.words().list().join(" "))
  expect shown[0] == "A lasting peace 5 terms agreed · Score {580 + meters_left(before.game)}"
  expect shown[2] == "Margravine: “To half the herring! Now to find out how one milks them.”"
  expect shown[3] == "Admiral: “To burning every alphorn! The first warm tone they ever had.”"
  expect shown[4].starts_with("Margravine: temper 37, suspicion ")
  expect shown[4].contains("Admiral: temper 41, suspicion ")
  expect shown.count(line => line.contains("✓")) == 5 and shown[23].contains("quit")
  expect shown.count(line => line.contains(" = ") or line.contains(" ≠ ")) >= 7

  last = sitting.press("\x1b[B".repeat(60)).lines()[22]
  expect last.count("Aye, half the herring: the tails.") == 2
  sitting.wait(10s)
  expect sitting.app == before
}
