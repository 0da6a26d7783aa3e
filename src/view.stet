// What each screen shows, and what each key does.
import extra/term_ui as ui
import ./app { App, Pace }
import ./briefing
import ./interpreter { Choice }
import ./report
import ./stage

const min_rows = 24

// This runs again after every key or timer, so change the state only inside a handler, such as
// `if ui.is_pressed(…)` or `if ui.every(…)`.
pub fn show(edit app: App) {
  ui.with_size((columns, rows) => {
    if columns < stage.columns or rows < min_rows {
      too_small(columns, rows)
    } else {
      current_screen(edit app)
    }
  })
}

// Nothing here calls for a tick, so the talks wait until they can be seen.
fn too_small(columns: Size, rows: Size) {
  ui.text("The game needs {stage.columns}×{min_rows}, and this terminal is {columns}×{rows}.")
  ui.text("Enlarge it to go on, or press q to quit.")
  if is_letter_pressed('q') { ui.quit() }
}

fn current_screen(edit app: App) {
  centered(() => {
    match app.screen {
      :briefing => waiting(edit app, "Quarrel {app.seed}", "begin")
      :playing => playing(edit app)
      :paused => waiting(edit app, "Quarrel {app.seed} is paused", "resume")
      :over(result) => {
        report.show(app.game, result)
        replay_keys(edit app)
      }
    }

    if is_letter_pressed('q', help: "quit") { ui.quit() }
    ui.row(padding: (1, 0), () => ui.key_help())
  })
}

fn centered(children: fn()) {
  ui.row(height: :fill, () => {
    ui.spacer()
    ui.column(width: :fixed(stage.columns), children)
    ui.spacer()
  })
}

// Caps Lock shouldn't start a war.
fn is_letter_pressed(letter: Char, help: Str = "") -> Bool {
  ui.is_pressed(:char(letter), help: help) or ui.is_pressed(:char(letter.upper_ascii()))
}

fn waiting(edit app: App, status: Str, space_help: Str) {
  briefing.show(status)
  ui.row(gap: 1, padding: (1, 0), () => {
    ui.label("Pace (← →)")
    var selected = Size(Int(app.pace))
    ui.tabs("pace", Pace.all.map(pace => pace.name), edit selected)
    app.pace = Pace.all[selected]
  })

  if ui.is_pressed(:char(' '), help: space_help) { app.play() }
  if app.screen is :paused { replay_keys(edit app) }
}

fn playing(edit app: App) {
  // A beat that's missed is skipped, so the talks wait for a program that was suspended.
  if ui.every("tick", app.pace.tick) { app.tick() }
  for choice in Choice.all {
    if is_letter_pressed(stage.key_for(choice)) { app.choose(choice) }
  }

  if ui.is_pressed(:char(' '), help: "pause and see the rules") { app.pause() }
  ui.canvas((edit frame) => stage.draw(edit frame, app.game))
}

// None of these is a key that the player may still be pressing when the talks end.
fn replay_keys(edit app: App) {
  if is_letter_pressed('n', help: "new quarrel") { app.next_quarrel() }
  if is_letter_pressed('r', help: "retry this one") { app.retry() }
}
