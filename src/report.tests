import ./helpers { heard_texts, meters_left, one_liner, tempers }
import ./players {
  Habit, Player, Strategy, after_one_slip, before_signing, left_alone, passing_on, play,
  play_signing, quarrel, quarrel_ten, signing_start, typed,
}

// Returns the report's lines, with each run of spaces made into one.
fn report_on(game: Talks, rows: Int, keys: Str = "") -> List<Text> {
  result = outcome.judge(game)
  var session = ui.Session.new((80, rows))
  _ = session.render((edit provider) => with ui.View = edit provider { show(game, result) })
  session.send_keys(keys)
  frame = session.render((edit provider) => with ui.View = edit provider { show(game, result) })
  frame.text().lines().map(line => line.replace("┃", "").words().list().join(" "))
}

fn report_after(strategy: Strategy, keys: Str = "") -> List<Text> {
  report_on(play(1, strategy), 23, keys)
}

const end_key = "\x1b[F"

test "a softened demand shows as two beliefs and two wordings" {
  shown = report_after(:patient(:soften))
  expect shown[0].starts_with("Two different treaties 0 terms agreed")
  expect shown.has("The Margravine believes The Admiral believes")
  expect shown.has("Goat ferry They get the flagship They borrow a raft ≠ differs")
  expect shown.has("so your flagship goes to my goats. ≠ so might my goats borrow a raft?")
}

test "a faithful demand shows as agreed" {
  shown = report_on(play(1, :patient(:faithful)), 80)
  expect shown[0].starts_with("A lasting peace 5 terms agreed")
  expect shown.has("The goose Vorn gets her by Friday Vorn gets her by Friday ✓ agreed")
  expect shown.has("so hand over the goose by Friday. = so hand over the goose by Friday.")
  expect shown.has("Aye, my goose defects by Friday. = Aye, my goose defects by Friday.")
}

test "a term that's agreed in its lesser version shows as a compromise, and scores 60" {
  shown = report_on(passing_on([one_liner(:admiral, :counteroffer(:goats))]), 23)
  expect shown[0] == "A lasting peace 1 term agreed · Score {60 + 200 + 400 - 38 - 10 - 30 - 10}"
  expect shown[4] == "Margravine: temper 38, suspicion 10 Admiral: temper 30, suspicion 10"
  expect shown.has("Goat ferry They borrow a raft They borrow a raft ✓ compromise")
}

test "a walkout says who left, and the transcripts scroll to its last phrase" {
  shown = report_after(:always(:drop), end_key)
  expect shown[1] == "The Admiral has you arrested as a spy. Nothing is signed."
  expect shown.has("Alphorns (it never came up) All of them are burned ✗ unheard")
  expect shown.has("The Margravine's transcript The Admiral's transcript ↑↓ scroll")
  expect shown.has("(dropped) ✗ so every alphorn must be burned.")
  expect shown.last() == "winking all night long, ha ha, ✗ (too late)"
}

test "the demand that someone walks out on isn't shown as agreed" {
  shown = report_on(play(5, :always(:faithful)), 23, end_key)
  expect shown[1] == "The Admiral overturns the table and leaves. Nothing is signed."
  expect shown.last() == "so douse your lighthouse at nine. = so douse your lighthouse at nine."
  expect shown[0] == "The talks collapse 3 terms agreed · Score 0"
  expect shown.has("Lighthouse It goes dark at nine (walked out on it) ✗ refused")
  expect shown.has("Goat ferry They get the flagship They get the flagship ✓ agreed")
}

test "a walkout before any demand has a line in place of the table of terms" {
  habit = Habit {
    praise: :drop,
    joke: :drop,
    compliment: :soften,
    punchline: :soften,
    insult: :soften,
    demand: :soften,
  }

  game = play(160, :habitual(habit))
  shown = report_on(game, 23)
  expect game.floor.round() == :business
  expect shown[0] == "The talks collapse 0 terms agreed · Score 0"
  expect shown[1] == "The Margravine has you arrested as a spy. Nothing is signed."
  expect tempers(game) == (30, 30) and game.mood(:margravine).suspicion == 100
  expect shown.has("Nobody got as far as a demand.")
    and not shown.any(line => line.contains("believes"))
}

test "softening all of quarrel 3 leaves five terms that differ, and -104 points show as 0" {
  game = play(3, :always(:soften))
  shown = report_on(game, 23)
  expect shown[0] == "Two different treaties 0 terms agreed · Score 0"
  expect shown[4] == "Margravine: temper 34, suspicion 99 Admiral: temper 36, suspicion 85"
  expect shown.count(line => line.ends_with("≠ differs")) == 5
  expect meters_left(game) - 5 * 50 == -104
}

test "someone who walks out on a softened answer has refused nothing" {
  player = Player { strategy: :always(:soften), keys: [:faithful], keys_from: signing_start }
  game = player.finish(quarrel(3))
  expect heard_texts(:margravine, game).has("Aye, endure my goose on Sundays.")
  expect heard_texts(:margravine, game).last() == "The lighthouse is a shining topic."

  shown = report_on(game, 23)
  expect shown[0] == "The talks collapse 1 term agreed · Score 0"
  expect shown[1] == "The Margravine has you arrested as a spy. Nothing is signed."

  // With no toasts, the meters come next.
  expect shown[2].starts_with("Margravine: temper 42, suspicion 100")
  expect shown.any(line => line.starts_with("The goose") and line.ends_with("✓ compromise"))
  for title in ["Lighthouse", "Herring", "Bridge toll", "The palace"] {
    expect shown.any(line => line.starts_with(title) and line.ends_with("≠ differs"))
  }
}

test "every topic and version fits its column" {
  topic = each(speech.Topic.all)
  expect topic.title.char_count() <= topic_width
  expect [topic.full, topic.lesser].all(wording => wording.char_count() <= belief_width)
}

test "both toasts come under the verdict, hers first, whatever they're drunk to" {
  expect report_on(quarrel_ten(demands: "s"), 23)[2..4] == [
    "Margravine: “To half the herring! Now to find out how one milks them.”",
    "Admiral: “To alphorns played softly. I've grown fond of a dull ache.”",
  ]

  expect report_after(:patient(:drop))[2..4] == nothing_won
}

test "five demands that are first heard in the signing are all won in full, in a cold peace" {
  game = play_signing(before_signing(0, typed("ddddd")), [])
  shown = report_on(game, 23)
  expect shown[0].starts_with("A cold peace 5 terms agreed") and tempers(game) == (26, 54)
  expect shown.count(line => line.ends_with("✓ agreed")) == 5
  expect shown[2].starts_with("Margravine: “To my goats' flagship!")
  expect shown[3].starts_with("Admiral: “To a third off the mountain!")
}

const nothing_won: List<Text> = [
  "Margravine: “To the end of this meeting, which I thought its best feature.”",
  "Admiral: “To the end of this meeting! I've been on jollier shipwrecks.”",
]

test "the line for a nice chat doesn't say that anyone has won, above two toasts to nothing" {
  shown = report_on(play(0, :patient(:drop)), 23)
  expect shown[0].starts_with("A nice chat") and shown[2..4] == nothing_won
  expect not shown[1].contains("won")
}

test "the line for two treaties doesn't call anyone delighted, above two toasts to nothing" {
  shown = report_on(quarrel_ten(signing: "sssss"), 23)
  expect shown[0].starts_with("Two different treaties") and shown[2..4] == nothing_won
  expect not shown[1].contains("delighted")
}

// A verdict doesn't know what either side has been told, so that's left to the toasts.
test "no verdict's line says whether anyone has won, or is glad or sorry" {
  verdict = each(Verdict.two_treaties, :no_treaty, :partial_treaty, :cold_peace, :lasting_peace)
  line = epilogue(verdict).lower_ascii()
  winning = ["won", "win", "victor", "triumph", "lost", "lose", "defeat"]
  feeling = ["delight", "pleased", "happ", "glad", "satisf", "sorry", "disappoint"]
  expect not line.words().any(word => (winning[..] + feeling).any(stem => word.starts_with(stem)))
  expect line.char_count() <= 78
}

test "every toast fits on one line between the report's margins" {
  speaker = each(Side.all)
  term = Term { topic: each(speech.Topic.all), version: each(speech.Version.all) }
  toast = Toast { speaker, won: each(some(term), none) }
  var session = ui.Session.new((78, 2))
  frame = session.render((edit provider) => with ui.View = edit provider { toast_row(toast) })
  shown = frame.text().lines()[0].trim()
  expect shown.starts_with("{speaker.title}: “To ") and shown.ends_with("”")
}

// A quarrel for each way that the talks can end, with the start of its title and of its epilogue.
fn every_ending() -> List<(Talks, Text, Text)> {
  (insulted, ignored) = (play(1, :always(:faithful)), left_alone(quarrel(1)))
  expect insulted.mood(:margravine).temper == 100 and ignored.mood(:admiral).suspicion == 100
  [
    (insulted, "The talks collapse", "The Margravine overturns the table"),
    (ignored, "The talks collapse", "The Admiral has you arrested"),
    (after_one_slip(:soften), "Two different treaties", "Both sign. You have until"),
    (play(0, :patient(:drop)), "A nice chat", "Neither has heard a single demand"),
    (after_one_slip(:drop), "A treaty with holes in it", "They sign. Each will be surprised"),
    (play(1, :hasty(:soften)), "A cold peace", "They sign the same treaty, with separate pens."),
    (play(1, :patient(:faithful)), "A lasting peace", "They sign the same treaty, and go in"),
  ]
}

// Returns a row's two columns, given what the speaker has and what the listener has.
fn columns_for(speaker: Side, said: Str, heard: Str) -> (Text, Text) {
  if speaker is :margravine { (said, heard) } else { (heard, said) }
}

fn expected_transcript_row(entry: Entry) -> Text {
  (mark, heard): (Str, Str) = match entry.fate {
    :chosen(:faithful) => ("=", entry.phrase.original.text)
    :chosen(:soften) => ("≠", entry.phrase.softened.text)
    :chosen(:drop) => ("✗", "(dropped)")
    :forgotten => ("✗", "(forgotten)")
    :still_held => ("✗", "(too late)")
  }

  (hers, his) = columns_for(entry.phrase.speaker, entry.phrase.original.text, heard)
  "{hers} {mark} {his}"
}

fn expected_belief_row(demand: Entry, minutes: [Entry]) -> Text? {
  :demand(topic) = demand.phrase.original.tone else return none
  beliefs = Side.all.map(side => {
    terms = treaty.transcript(side, minutes).filter_map(words => words.term())
    terms.last_where(term => term.topic == topic)?.wording() else "(it never came up)"
  })

  status = if beliefs.has("(it never came up)") {
    "✗ unheard"
  } else if beliefs[0] != beliefs[1] {
    "≠ differs"
  } else if beliefs[0] == topic.lesser {
    "✓ compromise"
  } else {
    "✓ agreed"
  }

  "{topic.title} {beliefs[0]} {beliefs[1]} {status}"
}

test "however the talks end, the report has the verdict, any toasts, the meters, terms and phrases" {
  for (game, title, epilogue_start) in every_ending() {
    var shown = report_on(game, 80).filter(line => not line.is_empty())
    minutes = game.player.minutes()
    terms = minutes.filter_map(entry => expected_belief_row(entry, minutes))
    agreed = terms.count(row => row.contains("✓")).with_noun("term", "terms")
    expect shown[0] == "{title} {agreed} agreed · Score {outcome.judge(game).score}"
    expect shown[1].starts_with(epilogue_start)
    if title != "The talks collapse" {
      expect shown[2].starts_with("Margravine: “To ") and shown[3].starts_with("Admiral: “To ")
      shown.remove_range(2, 4)
    }

    (hers, his) = (game.mood(:margravine), game.mood(:admiral))
    expect shown[2]
      == "Margravine: temper {hers.temper}, suspicion {hers.suspicion} "
        + "Admiral: temper {his.temper}, suspicion {his.suspicion}"
    expect shown[4..4 + terms.size].sorted() == terms.sorted()
    expect shown[5 + terms.size..] == minutes.map(entry => expected_transcript_row(entry))
  }
}
