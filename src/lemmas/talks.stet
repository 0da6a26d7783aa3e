// A rule that compares two quarrels. The game never calls this: it's here to be proved.
part of talks

// Whether two quarrels have had the same rhythm, the same keys, and for this side, the same
// deliveries. What was really said, and is still to be said, may be quite different.
spec fn are_alike_to(side: Side, one: Talks, other: Talks) -> Bool {
  one.floor.is_in_step_with(other.floor)
    and one.player.record.size == other.player.record.size
    and one.player.choices == other.player.choices
    and one.player.busy_ticks == other.player.busy_ticks
    and one.player.late_ticks == other.player.late_ticks
    and one.listener(side) == other.listener(side)
}

spec fn have_one_rhythm(one: [Cue], other: [Cue]) -> Bool {
  one.size == other.size and every at, cue in one { cue.is_timed_like(other[at]) }
}

// Any two scripts with the same rhythm make quarrels that begin alike.
pub proof fn quarrels_begin_alike(side: Side, one: List<Cue>, other: List<Cue>) {
  require one.size == other.size and one.size > 0
  require every at, cue in one { cue.is_timed_like(other[at]) }
  claim are_alike_to(side, Talks.new(one), Talks.new(other))
}

// What was dropped, forgotten or softened away never shows. Quarrels that are alike to a listener
// stay so, with the same mood, until that listener is given different words, either one ends, or
// the signing gives them different rhythms, as when a demand that was dropped is repeated.
pub fn hidden_words_never_show(side: Side, edit one: Talks, edit other: Talks, key: Choice?) {
  proved require are_alike_to(side, one, other)
  proved require one.ending() is none and other.ending() is none
  claim if delivered(one.player.record, side) == delivered(other.player.record, side) {
    one.mood(side) == other.mood(side)
      and (are_alike_to(side, one, other)
        or not have_one_rhythm(one.floor.script(), other.floor.script()))
  }

  if key is some(choice) {
    one.choose(choice)
    other.choose(choice)
  } else {
    one.tick()
    other.tick()

    // Whatever was said, the rhythm stays the same, and so the listener has waited just as long.
    prove fate_due((old one).player, []) == fate_due((old other).player, [])
    prove if have_one_rhythm(one.floor.script(), other.floor.script()) {
      one.floor.is_in_step_with(other.floor)
    }

    prove one.player.record.size == other.player.record.size
    prove one.player.busy_ticks == other.player.busy_ticks
    prove (old one).is_waiting(side) == (old other).is_waiting(side)
    prove if heard_by(one.listener(side)) == heard_by(other.listener(side)) {
      one.listener(side) == other.listener(side)
    }
  }
}
