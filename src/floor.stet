// Plays a script in time: who has the floor, and how far their phrase has traveled.
import ./script { Cue, Round }
import ./speech { Phrase, Side }

pub type Floor {
  cues: List<Cue>,
  // How many phrases have reached the interpreter.
  pub readonly finished: Size = 0,
  // The phrase that's on its way, if any.
  pub readonly sliding: Phrase? = none,
  // How long that phrase, or the breath before it, has lasted.
  pub readonly ticks: Size = 0,
  // Whoever began a phrase last.
  pub readonly speaker: Side? = none,
}
  claim @cues.size > 0 and @finished <= @cues.size
  claim if @sliding is some(phrase) { @finished < @cues.size and @cues[@finished].allows(phrase) }
  claim if @sliding is not none { @speaker == @cues[@finished].phrase.speaker }
  claim if @finished > 0 { @speaker is not none }
  claim if @finished == @cues.size { @ticks == 0 }
  claim if @cues.get(@finished) is some(cue) {
    @ticks < if @sliding is none { cue.round.breath_ticks } else { cue.round.phrase_ticks }
  }

pub fn Floor.new(take cues: List<Cue>) -> Floor {
  require cues.size > 0

  Floor { cues }
}

// Only claims can look ahead in the script.
pub spec fn Floor.script(self) -> [Cue] { @cues }

// Whether two floors are at the same point of scripts that have the same speakers and pauses. The
// words may be quite different.
pub spec fn Floor.is_in_step_with(self, other: Floor) -> Bool {
  @finished == other.finished
    and @ticks == other.ticks
    and @speaker == other.speaker
    and (@sliding is none) == (other.sliding is none)
    and @cues.size == other.cues.size
    and every at, cue in @cues { cue.is_timed_like(other.cues[at]) }
}

// A phrase slides for its round's time, and only a sentence has a breath before it. Between
// phrases, the floor stays with whoever spoke last.
pub spec fn Floor.is_a_tick_after(self, before: Floor) -> Bool {
  cue = before.cues.get(before.finished) else return self == Floor { ..before, cues: @cues }
  was_sliding = before.sliding is not none
  breath = if cue.phrase.original.starts_sentence() { cue.round.breath_ticks } else { 1 }
  is_over = before.ticks + 1 >= if was_sliding { cue.round.phrase_ticks } else { breath }
  (@sliding is not none) == (was_sliding != is_over)
    and @ticks == (if is_over { 0 } else { before.ticks + 1 })
    and @finished == before.finished + (if was_sliding and is_over { 1 } else { 0 })
    and (@sliding is not none or @speaker == before.speaker)
}

// No phrase takes longer than this, with its breath.
pub const longest_phrase_ticks = 108

// The most ticks that the rest of the script can take.
pub spec fn Floor.ticks_left(self) -> Int {
  claim result >= 0

  cue = @cues.get(@finished) else return 0
  breath = if @sliding is none { cue.round.breath_ticks } else { 0 }
  later = @cues[@finished + 1..].sum(next => next.round.breath_ticks + next.round.phrase_ticks)
  breath + cue.round.phrase_ticks - @ticks + later
}

pub fn Floor.phrase_count(self) -> Size { @cues.size }

pub fn Floor.is_done(self) -> Bool { @finished == @cues.size }

// A round lasts until the next has a script, or the talks end.
pub fn Floor.round(self) -> Round { @cues[min(@finished, @cues.size - 1)].round }

// Carries on with more of the script, once all of it so far has been said.
pub fn Floor.extend(edit self, cues: [Cue]) {
  require @is_done()
  claim @cues == old @cues + cues and self == Floor { ..old self, cues: @cues }
  claim @ticks_left() <= longest_phrase_ticks * cues.size

  @cues.extend(cues)
}

// Lets a tick pass, and returns the phrase that has reached the interpreter, if one has. A speaker
// settles on a phrase as they begin it, and `phrase_for` says which of its cue's that is.
pub fn Floor.tick(edit self, phrase_for: fn(Cue) -> Phrase) -> Phrase? {
  claim if (old self).is_done() {
    self == old self
  } else {
    @ticks_left() < (old self).ticks_left()
  }

  claim @is_a_tick_after(old self) and @cues == old @cues

  cue = try @cues.get(@finished)
  @ticks += 1
  if @sliding is none {
    if cue.phrase.original.starts_sentence() and @ticks < cue.round.breath_ticks { return none }
    @sliding = phrase_for(cue)
    @speaker = cue.phrase.speaker
    @ticks = 0
    return none
  }

  if @ticks < cue.round.phrase_ticks { return none }
  @ticks = 0
  @finished += 1
  @sliding.take()
}
