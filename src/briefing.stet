// The rules, as they're shown before the talks and during a pause.
import extra/term_ui as ui
import extra/tui { Run, Style }
import ./speech { Side }
import ./stage

const strong = Style { bold: true }

pub fn show(status: Str) {
  ui.column(height: :fill, padding: (1, 0), () => {
    ui.row(() => {
      ui.label("THREE PHRASES BEHIND", style: strong)
      ui.spacer()
      ui.label(status, style: Style { color: :yellow })
    })

    ui.styled_text([
      name_of(:margravine),
      Run { text: " and " },
      name_of(:admiral),
      Run { text: " are making peace, in their fashion. You are the interpreter. " },
      Run { text: "You can hold three phrases, and a fourth pushes out the oldest. " },
      Run { text: "Each key takes the oldest without one." },
    ])
    point("f  faithful", "Say just what was said.")
    point("s  soften", "Say something duller. It's slower, and sounds evasive.")
    point("d  drop", "Say nothing. It's instant, but broken sentences get noticed.")

    ui.text("Wait to see how a sentence ends, but not for long. Silence breeds suspicion.")
    point("sincere", "Pass it all on. Praise cools a temper.")
    point("just a joke", "Pass it all on. Laughter builds trust.")
    point("INSULT", "Soften it from the start, or the praise gives you away.")
    point("DEMAND", "Soften the joke, but not the demand itself: a term is agreed")
    point("", "only if both transcripts end on the same version.")
    ui.text("In the last round, sentences are longer than your memory. But you can read an")
    ui.text("ending as it slides, before it has a label.")

    ui.text("Then comes the signing. Each demand that was heard gets an ANSWER. Read it:")
    ui.text("pass on a yes, but a no is a counteroffer. Judge whose temper can bear more.")
    point("f  settle", "A compromise, worth 60 and not 100. It angers whoever asked.")
    point("d  insist", "An unanswered demand is repeated once, and angers the other.")
    point("s  fudge", "A vague courtesy, which leaves two different treaties.")
    ui.text("Get five terms agreed. If Temper or Suspicion reaches 100, the talks are over.")
    ui.text("A lasting peace needs all five, with every meter under 50, and earns 200 more.")
  })
}

fn name_of(side: Side) -> Run {
  Run { text: side.full_name, style: Style { color: stage.color_of(side) } }
}

fn point(title: Str, advice: Str) {
  ui.styled_text([Run { text: "  {title.pad_end(14)}", style: strong }, Run { text: advice }])
}
