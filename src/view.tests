// A Session runs the view with no terminal.

type Sitting { app: App, session: ui.Session }

fn Sitting.new(size: (Int, Int) = (80, 24)) -> Sitting {
  var sitting = Sitting { app: App.new(1), session: ui.Session.new(size) }
  _ = sitting.screen()
  sitting
}

fn Sitting.screen(edit self) -> Text {
  @session.render((edit provider) => with ui.View = edit provider { show(edit @app) }).text()
}

// Returns the screen after these keys.
fn Sitting.press(edit self, keys: Str) -> Text {
  @session.send_keys(keys)
  @screen()
}

fn Sitting.wait(edit self, time: Duration) {
  for _ in 0..time.ms() / 50 {
    @session.advance(50ms)
    _ = @screen()
  }
}

test "f, s and d go to the phrases in order, in either case" {
  var sitting = Sitting.new()
  sitting.wait(14s)
  _ = sitting.press(each("fsd", "FSD"))
  sitting.wait(2s)
  expect sitting.app.game.player.record.map(entry => entry.fate)
    == [:chosen(:faithful), :chosen(:soften), :chosen(:drop)]
}

test "keys don't hurry the talks" {
  var sitting = Sitting.new()
  _ = sitting.press("f".repeat(200))
  expect sitting.app.game.floor.ticks == 0
}

test "q quits" {
  var sitting = Sitting.new()
  _ = sitting.press("q")
  expect sitting.session.has_quit()
}
