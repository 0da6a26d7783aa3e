// The screen after the talks: the verdict, the toasts, the meters, what each side believes, and
// both transcripts.
import extra/term_ui as ui
import extra/tui { Style }
import ./interpreter { Entry, Fate }
import ./lines
import ./outcome { Outcome, Verdict }
import ./speech { Side, Term }
import ./stage
import ./talks { Talks }
import ./toasts { Toast }
import ./treaty { Clause }

const topic_width = 11
const belief_width = 26
const meters_width = 39

const scroll_hint = "↑↓ scroll"

const faint = Style { dim: true }

pub fn show(game: Talks, result: Outcome) {
  ui.column(height: :fill, gap: 1, padding: (1, 0), () => {
    ui.column(() => {
      ui.row(() => {
        (title, color) = headline(result.verdict)
        ui.label(title, style: Style { color, bold: true })
        ui.spacer()
        ui.label("{result.agreed.with_noun("term", "terms")} agreed · Score {result.score}")
      })

      ui.text(epilogue(result.verdict))
      for toast in toasts.after(game) { toast_row(toast) }
      meters(game)
    })

    beliefs(result.clauses)
    transcripts(game.player.minutes())
  })
}

table headline(verdict: Verdict) -> (Str, tui.Color) {
  :walkout(_)     => ("The talks collapse", :red)
  :two_treaties   => ("Two different treaties", :red)
  :no_treaty      => ("A nice chat", :yellow)
  :partial_treaty => ("A treaty with holes in it", :yellow)
  :cold_peace     => ("A cold peace", :yellow)
  :lasting_peace  => ("A lasting peace", :green)
}

// Each line has to fit any toasts that can follow it, so none says what anyone thinks they've won.
fn epilogue(verdict: Verdict) -> Text {
  match verdict {
    :walkout(:stormed_out(side)) =>
      "The {side.title} overturns the table and leaves. Nothing is signed."
    :walkout(:lost_trust(side)) => "The {side.title} has you arrested as a spy. Nothing is signed."
    :two_treaties => "Both sign. You have until they compare copies to leave the country."
    :no_treaty => "Neither has heard a single demand, so there is nothing to sign but the menu."
    :partial_treaty => "They sign. Each will be surprised by what the other doesn't do next."
    :cold_peace => "They sign the same treaty, with separate pens. Nobody stays for dinner."
    :lasting_peace =>
      "They sign the same treaty, and go in to dinner arm in arm. Nobody thanks you."
  }
}

fn toast_row(toast: Toast) {
  words = toast.won.map(term => lines.toast_to(term)) else lines.toast_to_the_end(toast.speaker)
  ui.label("{toast.speaker.title}: “{words}”", style: Style {
    color: stage.color_of(toast.speaker),
  })
}

// Each side's meters are above their transcript.
fn meters(game: Talks) {
  ui.row(() => {
    for side in Side.all {
      mood = game.mood(side)
      text = "{side.title}: temper {mood.temper}, suspicion {mood.suspicion}"
      ui.label(text, style: Style { color: stage.color_of(side) }, width: :fixed(meters_width))
    }
  })
}

fn status_label(clause: Clause) -> (Str, Style) {
  match clause.status() {
    :agreed if clause.is_compromise() => ("✓ compromise", Style { color: :green })
    :agreed => ("✓ agreed", Style { color: :green })
    :misunderstood => ("≠ differs", Style { color: :red })
    :refused => ("✗ refused", Style { color: :red })
    :unheard => ("✗ unheard", Style { color: :yellow })
    :never_raised => ("not raised", faint)
  }
}

fn heading(side: Side, text: Str, width: Size) {
  style = Style { color: stage.color_of(side), underline: true }
  ui.label(text, style: style, width: :fixed(width))
}

fn beliefs(clauses: [Clause]) {
  if clauses.is_empty() {
    return ui.label("Nobody got as far as a demand.", style: faint)
  }

  ui.column(() => {
    ui.row(gap: 1, () => {
      ui.label("", width: :fixed(topic_width))
      for side in Side.all { heading(side, "The {side.title} believes", belief_width) }
    })

    for clause in clauses {
      ui.row(gap: 1, () => {
        ui.label(clause.topic.title, width: :fixed(topic_width))
        belief(clause.margravine, has_refused: clause.refused_by == :margravine)
        belief(clause.admiral, has_refused: clause.refused_by == :admiral)
        (text, style) = status_label(clause)
        ui.label(text, style: style)
      })
    }
  })
}

fn belief(term: Term?, has_refused: Bool) {
  text: Str = if has_refused {
    "(walked out on it)"
  } else {
    term?.wording() else "(it never came up)"
  }

  style = Style { dim: has_refused or term is none }
  ui.label(text, style: style, width: :fixed(belief_width))
}

// The mark that stands between a phrase's two versions, and what stands in for a missing one.
table fate_label(fate: Fate) -> (Str, Str, Style) {
  :chosen(:faithful) => ("=", "", faint)
  :chosen(:soften)   => ("≠", "", Style { color: :yellow })
  :chosen(:drop)     => ("✗", "(dropped)", Style { color: :red })
  :forgotten         => ("✗", "(forgotten)", Style { color: :red })
  :still_held        => ("✗", "(too late)", Style { color: :red })
}

fn transcripts(minutes: [Entry]) {
  ui.column(height: :fill, () => {
    ui.row(gap: 5, () => {
      heading(:margravine, "The Margravine's transcript", lines.max_width)
      heading(:admiral, "The Admiral's transcript", lines.max_width - scroll_hint.char_count())
      ui.label(scroll_hint, style: faint)
    })

    ui.scroll_list("transcripts", minutes.size, at => transcript_row(minutes[at]))
  })
}

// Both sides of a row are in the color of whoever spoke.
fn transcript_row(entry: Entry) {
  (mark, missing, mark_style) = fate_label(entry.fate)
  ui.row(gap: 2, () => {
    transcript_cell(:margravine, entry, missing)
    ui.label(mark, style: mark_style)
    transcript_cell(:admiral, entry, missing)
  })
}

fn transcript_cell(side: Side, entry: Entry, missing: Str) {
  words = treaty.written_by(side, entry)
  style = if words is none { faint } else { Style { color: stage.color_of(entry.phrase.speaker) } }
  ui.label(words?.text else missing, style: style, width: :fixed(lines.max_width))
}
