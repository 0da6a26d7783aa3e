// Draws the talks: the dignitaries at the top, a phrase sliding down from one of them into the
// interpreter's memory, and below that, what each key would do.
import extra/tui { Color, Frame, Run, Style }
import ./floor { Floor }
import ./interpreter { Choice, Entry, Interpreter, capacity }
import ./listener { Meter, breaking_point }
import ./portrait
import ./speech { Phrase, Side, Tone }
import ./talks { Talks }

pub const columns = 80
pub const rows = 22

const dignitary_row = 2
const lane_row = 8
const lane_rows = 3
const memory_row = 11
const keys_row = 16
const reminder_row = 19
const booth_row = 20

// The memory's box is centered, and its phrases start at `phrase_column`.
const box_column = 6
const box_width = 68
const phrase_column = 23

const faint = Style { dim: true }
const alarm = Style { color: :red, bold: true }

pub table color_of(side: Side) -> Color {
  :margravine => :magenta
  :admiral    => :cyan
}

// An opening has a question mark, since the ending may turn it.
table tag_of(tone: Tone) -> (Str, Style) {
  :praise                      => ("praise…?", faint)
  :joke                        => ("a joke…?", faint)
  :compliment                  => ("sincere", Style { color: :green, bold: true })
  :punchline                   => ("just a joke", Style { color: :green, bold: true })
  :insult                      => ("INSULT", alarm)
  :demand(_) or :insistence(_) => ("DEMAND", Style { color: :yellow, bold: true })
  // Answers all look alike, so that the player has to read them.
  :grant(_) or :counteroffer(_) or :acceptance(_) => ("ANSWER", Style { bold: true })
  // Only the interpreter talks like this.
  :sober or :request(_) or :platitude or :courtesy(_) or :plea(_) => ("", faint)
}

pub fn draw(edit frame: Frame, game: Talks) {
  draw_heading(edit frame, game)
  for side in Side.all { draw_dignitary(edit frame, game, side) }
  draw_lane(edit frame, game.floor)
  draw_memory(edit frame, game)
  draw_keys(edit frame, game.player.undecided())
  draw_reminder(edit frame, game.player.undecided())
  draw_booth(edit frame, game.player)
}

// Returns a bar that's only full when `amount` is, and only empty at 0.
fn bar(amount: Int, total: Int, width: Size, style: Style) -> List<Run> {
  filled = if amount == total { width } else { min((amount * width).ceil_div(total), width - 1) }
  [Run { text: "█".repeat(filled), style }, Run { text: "░".repeat(width - filled), style: faint }]
}

fn draw_heading(edit frame: Frame, game: Talks) {
  round = game.floor.round()
  title: Text = if game.signing.part() is some(part) {
    "{round.title}: {part.title}"
  } else {
    round.title
  }

  frame.put(1, 0, "THREE PHRASES BEHIND", Style { bold: true })
  frame.put(32, 0, title.pad_start(30), faint)
  frame.put_row(63, 0, bar(game.floor.finished, game.most_phrases(), 16, faint))
}

fn meter(title: Str, level: Meter) -> List<Run> {
  color: Color = if level >= portrait.alarming {
    :red
  } else if level >= 50 {
    :yellow
  } else {
    :green
  }

  [Run { text: title.pad_end(10) }]
    + bar(level, breaking_point, 12, Style { color })
    + [Run { text: "{level}".pad_start(4) }]
}

fn draw_dignitary(edit frame: Frame, game: Talks, side: Side) {
  (face_column, text_column) = match side {
    :margravine => (1, 11)
    :admiral => (columns - 1 - portrait.width, 42)
  }

  mood = game.mood(side)
  is_impatient = game.listener(side).is_impatient() and game.is_waiting(side)
  is_mouth_open = game.floor.sliding?.speaker == side and game.floor.ticks / 4 % 2 == 0
  style = Style { color: color_of(side) }
  for row, line in portrait.face(side, mood, is_impatient, is_mouth_open) {
    frame.put(face_column, dignitary_row + row, line, style)
  }

  frame.put(text_column, dignitary_row, side.title, Style { ..style, bold: true })
  frame.put_row(text_column, dignitary_row + 1, meter("Temper", mood.temper))
  frame.put_row(text_column, dignitary_row + 2, meter("Suspicion", mood.suspicion))
  remark = if is_impatient {
    portrait.impatient_remark(side)
  } else {
    portrait.remark(side, mood.reaction)
  }

  remark_style = if is_impatient {
    Style { color: :yellow, bold: true }
  } else {
    Style { italic: true }
  }

  frame.put(text_column, dignitary_row + 3, remark, remark_style)
}

// A phrase starts under its speaker, and ends up just above where memory will show it.
fn draw_lane(edit frame: Frame, floor: Floor) {
  phrase = floor.sliding else return
  text = phrase.original.text
  start = match phrase.speaker {
    :margravine => 1
    :admiral => columns - 1 - text.char_count()
  }

  duration = floor.round().phrase_ticks
  column = start + (phrase_column - start) * floor.ticks / duration
  row = lane_row + lane_rows * floor.ticks / duration
  frame.put(column, row, text, Style { color: color_of(phrase.speaker), bold: true })
}

// Returns whether the phrase that's on its way would push one out.
fn is_about_to_forget(game: Talks) -> Bool {
  game.player.memory.size == capacity and game.floor.sliding is not none
}

fn draw_memory(edit frame: Frame, game: Talks) {
  (title, border) = if is_about_to_forget(game) {
    (" Memory full: the top phrase is slipping! ", alarm)
  } else {
    (" Your memory ", faint)
  }

  inside = box_width - 2
  frame.put(box_column, memory_row, "╭{"─".repeat(inside)}╮", border)
  frame.put(box_column + 2, memory_row, title, border)
  for slot in 0..capacity {
    row = memory_row + 1 + slot
    frame.put(box_column, row, "│{" ".repeat(inside)}│", border)
    draw_slot(edit frame, row, game.player, slot)
  }

  frame.put(box_column, memory_row + 1 + capacity, "╰{"─".repeat(inside)}╯", border)
}

fn draw_slot(edit frame: Frame, row: Int, player: Interpreter, slot: Size) {
  phrase = player.memory.get(slot) else return frame.put(phrase_column, row, "·", faint)
  is_next = slot == player.choices.size and player.undecided() is not none
  if player.choices.get(slot) is some(choice) {
    frame.put(box_column + 2, row, "✓ {choice.name}", faint)
  } else if is_next {
    frame.put(phrase_column - 2, row, "▸", Style { bold: true })
  }

  style = Style { color: color_of(phrase.speaker), bold: is_next }
  frame.put(phrase_column, row, phrase.original.text, style)
  (tag, tag_style) = tag_of(phrase.original.tone)
  frame.put(box_column + box_width - 14, row, tag.pad_start(12), tag_style)
}

pub table key_for(choice: Choice) -> Char {
  :faithful => 'f'
  :soften   => 's'
  :drop     => 'd'
}

fn draw_keys(edit frame: Frame, next: read Phrase?) {
  for at, choice in Choice.all {
    row = keys_row + at
    style = Style { dim: next is none }
    frame.put(box_column + 2, row, " {key_for(choice)} ", Style { ..style, reverse: true })
    frame.put(box_column + 6, row, choice.name, style)
    if next is some(phrase) {
      preview = match choice {
        :faithful => phrase.original.text
        :soften => phrase.softened.text
        :drop => "(say nothing)"
      }

      frame.put(phrase_column, row, preview, Style { dim: choice is :drop })
    }
  }
}

// If the next key is for an answer, shows the demand as its maker made it.
fn draw_reminder(edit frame: Frame, next: read Phrase?) {
  answer = next else return
  topic = answer.original.tone.answered_topic() else return
  maker = answer.speaker.other()
  style = Style { color: color_of(maker) }
  frame.put(
    box_column + 2,
    reminder_row,
    if maker is :margravine { "She demanded" } else { "He demanded" },
    style,
  )
  frame.put(phrase_column, reminder_row, "{topic.title}: {topic.full}", style)
}

// Returns the phrase that the newest one pushed out of memory, or else one that was just dropped.
// So a forgotten phrase is shown until another arrives, however soon the next key is acted on.
fn just_lost(player: Interpreter) -> read Entry? {
  newest = player.record.size + player.memory.size - 1
  if player.record.get(newest - capacity) is some(entry) and entry.fate is :forgotten {
    return entry
  }

  last = try player.record.last()
  if last.fate is :chosen(:drop) { last } else { none }
}

// Shows what the interpreter is saying, and the phrase that was just lost, if one was.
fn draw_booth(edit frame: Frame, player: Interpreter) {
  if just_lost(player) is some(lost) {
    (verb, style) = if lost.fate is :forgotten {
      ("You forgot", alarm)
    } else {
      ("You dropped", faint)
    }

    frame.put(box_column + 2, booth_row + 1, verb, style)
    frame.put(phrase_column, booth_row + 1, lost.phrase.original.text, Style {
      ..style,
      strike: true,
    })
  }

  spoken = player.record.last_where(entry => entry.fate is :chosen(:faithful | :soften)) else return
  audience = spoken.phrase.speaker.other()
  if spoken.delivered_to(audience) is some(words) {
    style = Style { bold: player.busy_ticks > 0, dim: player.busy_ticks == 0 }
    frame.put(box_column + 2, booth_row, "To {audience.title}", Style {
      ..style,
      color: color_of(audience),
    })

    frame.put(phrase_column, booth_row, words.text, style)
    frame.put(
      box_column + box_width - 12,
      booth_row,
      "▪".repeat(player.busy_ticks.ceil_div(4)),
      style,
    )
  }
}
