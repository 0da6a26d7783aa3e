// What each screen shows, and what each key does.
import extra/term_ui as ui
import ./app { App }
import ./interpreter { Choice }
import ./report
import ./stage

const tick = 50ms

// This runs again after every key or timer, so change the state only inside a handler, such as
// `if ui.is_pressed(…)` or `if ui.every(…)`.
pub fn show(edit app: App) {
  centered(() => {
    match app.screen {
      :playing => playing(edit app)
      :over(result) => report.show(app.game, result)
    }

    if is_letter_pressed('q', help: "quit") { ui.quit() }
    ui.row(padding: (1, 0), () => ui.key_help())
  })
}

fn centered(children: fn()) {
  ui.row(height: :fill, () => {
    ui.spacer()
    ui.column(width: :fixed(stage.columns), children)
    ui.spacer()
  })
}

// Caps Lock shouldn't start a war.
fn is_letter_pressed(letter: Char, help: Str = "") -> Bool {
  ui.is_pressed(:char(letter), help: help) or ui.is_pressed(:char(letter.upper_ascii()))
}

fn playing(edit app: App) {
  // A beat that's missed is skipped, so the talks wait for a program that was suspended.
  if ui.every("tick", tick) { app.tick() }
  for choice in Choice.all {
    if is_letter_pressed(stage.key_for(choice)) { app.choose(choice) }
  }

  ui.canvas((edit frame) => stage.draw(edit frame, app.game))
}
