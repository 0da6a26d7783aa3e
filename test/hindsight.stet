// What the tests and slow/every_quarrel.stet use to show that each quarrel can be won.
import /src/interpreter { Choice }
import /src/outcome { judge }
import /src/script { Cue }
import /src/speech { Side }
import /src/talks { Talks }

pub type Kind = praise(insult_temper: Int) | joke | demand

// A side's hand is all that's dealt to them but the wording: the order of their praise and jests,
// and how each one ends.
pub fn hand_of(side: Side, cues: [Cue]) -> List<Kind> {
  cues.filter_map(cue => {
    if cue.phrase.speaker != side { return none }
    if cue.retort is some(:insult(temper, _)) { return Kind.praise(temper) }
    match cue.phrase.original.tone {
      :punchline => Kind.joke
      :demand(_) => Kind.demand
      else => none
    }
  })
}

// There are 10 ways to place two or three demands in four rounds, 12 orders of the insults'
// tempers, and 16 ways to put the praise or the jest first in each round.
pub const hand_count = 10 * 12 * 16

// This many quarrels are enough to deal every hand.
pub const ample_seeds = 30_000

// The briefing's advice for the first of these cues, from someone who knows how its sentence ends.
fn advised_key(cues: [Cue], game: Talks) -> Choice {
  end = cues.find_where(cue => cue.phrase.original.tone.ends_sentence()) else panic("no ending")
  match cues[end].phrase_at(game.mood(cues[end].phrase.speaker).temper).original.tone {
    :insult => :soften
    :demand(_) if end > 0 => :soften
    else => :faithful
  }
}

// Some talks, the time, and when the key for each phrase so far is due.
data Attempt { game: Talks, now: Int = 0, due: List<Int> = [] }

// Plays to the end. Each counteroffer is passed on if that can lead to a lasting peace, and is
// dropped otherwise. The rest of the signing is passed on faithfully.
fn play_on(take attempt: Attempt, cues: [Cue], delay: Int) -> Talks {
  while attempt.game.ending() is none {
    next = attempt.game.player.record.size + attempt.game.player.choices.size
    if attempt.due.get(next) is some(time) and attempt.now >= time {
      if attempt.game.player.undecided()?.original.tone is some(:counteroffer(_)) {
        var settling = copy attempt
        settling.game.choose(:faithful)
        settled = play_on(settling, cues, delay)
        if judge(settled).verdict == :lasting_peace { return settled }
        attempt.game.choose(:drop)
      } else {
        key = if next < cues.size { advised_key(cues[next..], attempt.game) } else { :faithful }
        attempt.game.choose(key)
      }
    }

    attempt.game.tick()
    attempt.now += 1
    if attempt.due.size < attempt.game.floor.finished { attempt.due.push(attempt.now + delay) }
  }

  attempt.game
}

// Plays as someone who knows the endings, and retries until they win. Each key comes `delay` ticks
// after its own phrase has arrived. At the brisk pace, 14 ticks are 0.7 s.
pub fn play_with_hindsight(cues: [Cue], delay: Int = 14) -> Talks {
  play_on(Attempt { game: Talks.new(copy cues) }, cues, delay)
}
