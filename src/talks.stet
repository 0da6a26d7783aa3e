// One quarrel, tick by tick: the speakers, the interpreter and the two listeners.
part lemmas/talks

import ./floor { Floor, longest_phrase_ticks }
import ./interpreter { Choice, Entry, Fate, Interpreter, busy_ticks_after }
import ./listener { Listener, Mood, mood_while_waiting }
import ./script { Cue }
import ./signing { Signing }
import ./speech { Phrase, Side, Words }

pub type Walkout = stormed_out(Side) | lost_trust(Side)
pub type Ending = concluded | walkout(Walkout)

spec fn delivered(record: [Entry], side: Side) -> [Words] {
  record.filter_map(entry => entry.delivered_to(side))
}

spec fn heard_by(dignitary: Listener) -> [Words] { dignitary.heard.map(delivery => delivery.words) }

// Whether a tick is added to a listener's silence just if they waited, and any delivery is marked
// with that silence.
spec fn counts_silence(before: Listener, after: Listener, has_waited: Bool) -> Bool {
  silence = before.silence + if has_waited { 1 } else { 0 }
  if after.heard == before.heard { return after.silence == silence }
  after.heard.last() is some(last)
    and after.heard == before.heard + [last]
    and last.silence == silence
    and after.silence == 0
}

pub type Talks {
  pub readonly floor: Floor,
  pub readonly signing: Signing,
  pub readonly player: Interpreter = Interpreter.new(),
  margravine: Listener = Listener.new(),
  admiral: Listener = Listener.new(),
}
  // Each side has heard all that was delivered to them, in order, and nothing else.
  claim heard_by(@margravine) == delivered(@player.record, :margravine)
  claim heard_by(@admiral) == delivered(@player.record, :admiral)
  // The interpreter has had the script's phrases in order, with none skipped or repeated.
  claim @player.record.size + @player.memory.size == @floor.finished
  claim every at, phrase in @player.received() { @floor.script()[at].allows(phrase) }
  // The script doesn't run out while any part of the signing is still to come.
  claim if @player.record.size == @floor.script().size and @player.busy_ticks == 0 {
    @signing.parts_reached == 3
  }

pub fn Talks.new(take cues: List<Cue>) -> Talks {
  require cues.size > 0
  claim result.floor.script() == old cues and result.floor.finished == 0
  claim result.signing.demands == signing.demands_in(old cues) and result.signing.parts_reached == 0
  claim every side: Side { result.listener(side).silence == 0 }

  Talks { signing: Signing.new(cues), floor: Floor.new(cues) }
}

pub fn Talks.listener(self, side: Side) -> read Listener {
  claim result == if side is :margravine { @margravine } else { @admiral }
  claim heard_by(result) == delivered(@player.record, side)

  match side {
    :margravine => @margravine
    :admiral => @admiral
  }
}

// The screen, the walkout and the verdict all read this.
pub fn Talks.mood(self, side: Side) -> Mood {
  claim result == mood_while_waiting(@listener(side).heard, @listener(side).silence)

  @listener(side).mood()
}

// The most phrases that these talks can have in all. It never rises, so progress is measured by it.
pub fn Talks.most_phrases(self) -> Int { @floor.phrase_count() + @signing.most_phrases_left() }

spec fn has_had_enough(mood: Mood) -> Bool { mood.temper >= 100 or mood.suspicion >= 100 }

// Returns how the talks ended, or none if they're still going.
pub fn Talks.ending(self) -> Ending? {
  // Someone walks out just if one of their own meters is full.
  claim if result is some(:walkout(:stormed_out(side))) { @mood(side).temper == 100 }
  claim if result is some(:walkout(:lost_trust(side))) { @mood(side).suspicion == 100 }
  claim (result is some(:walkout(_)))
    == (has_had_enough(@mood(:margravine)) or has_had_enough(@mood(:admiral)))

  // Otherwise the talks last until every phrase has been dealt with, and the last has been said.
  claim if result is none | some(:concluded) {
    (result == :concluded)
      == (@player.record.size == @floor.phrase_count() and @player.busy_ticks == 0)
  }

  claim if result == :concluded { @signing.parts_reached == 3 }

  for side in Side.all {
    mood = @mood(side)
    if mood.temper == listener.breaking_point { return :walkout(:stormed_out(side)) }
    if mood.suspicion == listener.breaking_point { return :walkout(:lost_trust(side)) }
  }

  // A tick that ends in a lull begins the signing's next part, so one only lasts if none is left.
  if is_lull(@floor, @player) { :concluded } else { none }
}

// Whether the script has run out, memory is empty and the interpreter has finished speaking.
fn is_lull(floor: Floor, player: Interpreter) -> Bool {
  floor.is_done() and player.memory.is_empty() and player.busy_ticks == 0
}

// Even a listener who began with no suspicion walks out after this much silence.
const unbearable_ticks = 1070

// The most ticks that the talks can still last. Keys leave it alone and every tick lowers it, so
// the talks always end. It's generous: each phrase may be held back until a listener's patience has
// all but run out, and then take 40 ticks to say.
spec fn Talks.ticks_left(self) -> Int {
  claim result >= 0

  phrases_left = @floor.phrase_count() - @player.record.size
  @floor.ticks_left()
    + @player.busy_ticks
    + max(unbearable_ticks - @margravine.silence, 0)
    + max(unbearable_ticks - @admiral.silence, 0)
    + phrases_left * (unbearable_ticks + 41)
    + @signing.most_phrases_left() * (longest_phrase_ticks + unbearable_ticks + 41)
}

pub fn Talks.choose(edit self, choice: Choice) {
  claim @ticks_left() == (old self).ticks_left()
  claim @margravine == old @margravine and @admiral == old @admiral and @floor == old @floor
  claim @signing == old @signing
  claim @player.record == (old @player).record and @player.memory == (old @player).memory
  claim @player.choices
    == (old @player).choices
      + if (old self).ending() is none and (old @player).undecided() is not none {
        [choice]
      } else {
        []
      }

  // At most one key is lost with a forgotten phrase.
  claim if (old self).ending() is none { @player.late_ticks == 0 }

  if @ending() is none { @player.choose(choice) }
}

// A listener is kept waiting while the other side has the floor and the interpreter says nothing.
pub fn Talks.is_waiting(self, side: Side) -> Bool {
  claim result == (@floor.speaker is some(speaker) and speaker != side and @player.busy_ticks == 0)

  @floor.speaker == side.other() and @player.busy_ticks == 0
}

// The phrase that has stopped sliding between two moments, if one has.
spec fn arrivals(before: Floor, after: Floor) -> [Phrase] {
  if before.sliding is some(phrase) and after.sliding is none { [phrase] } else { [] }
}

// What becomes of the oldest phrase in this tick, or none if it stays. Its key comes first, so that
// one at the last moment still saves it.
spec fn fate_due(player: Interpreter, arrived: [Phrase]) -> Fate? {
  if player.choices.first() is some(choice) and (choice == :drop or player.busy_ticks <= 1) {
    return :chosen(choice)
  }

  if player.memory.size + arrived.size > 3 { :forgotten } else { none }
}

pub fn Talks.tick(edit self) {
  claim if (old self).ending() is not none { identical(self, old self) }
  claim if (old self).ending() is none { @ticks_left() < (old self).ticks_left() }
  claim never panics
  claim terminates

  // Just one tick passes, for the speaker and for the interpreter.
  claim if (old self).ending() is none {
    @floor.is_a_tick_after(old @floor)
      and @player.busy_ticks
        == busy_ticks_after((old @player).busy_ticks, fate_due(old @player, []))
  }

  // A listener's silence is the time that they've been kept waiting, whatever is being said.
  claim if (old self).ending() is none {
    every side: Side {
      counts_silence((old self).listener(side), @listener(side), (old self).is_waiting(side))
    }
  }

  // A speaker settles on a phrase as they begin it, by their own temper and their own counteroffers
  // so far, and then sticks to it.
  claim if @floor.sliding is some(phrase) {
    cue = @floor.script()[@floor.finished]
    temper = @mood(cue.phrase.speaker).temper
    phrase == ((old @floor).sliding else signing.phrase_for(cue, temper, @player))
  }

  // The script only grows by the signing's next part, which begins just when every phrase has left
  // memory and the interpreter has finished speaking. It's made from what each side has heard.
  claim @floor.script().first_items((old @floor).phrase_count()) == (old @floor).script()
  claim if (old self).ending() is none
      and @player.record.size == (old @floor).phrase_count()
      and @player.busy_ticks == 0 {
    added = @floor.script()[(old @floor).phrase_count()..]
    @signing.follows(old @signing, added, @margravine.heard, @admiral.heard)
  } else {
    @floor.script() == (old @floor).script() and @signing == old @signing
  }

  claim @most_phrases() <= (old self).most_phrases() and @floor.finished >= (old @floor).finished

  // A phrase enters memory just as it stops sliding. The oldest leaves if it's due to, along with
  // its key, and nothing else does.
  claim @player.received() == (old @player).received() + arrivals(old @floor, @floor)
  claim if (old self).ending() is none
      and fate_due(old @player, arrivals(old @floor, @floor)) is some(fate) {
    @player.record == (old @player).record + [Entry { phrase: (old @player).memory[0], fate }]
      and @player.choices == (old @player).choices[min(1, (old @player).choices.size)..]
  } else {
    @player.record == (old @player).record and @player.choices == (old @player).choices
  }

  // A phrase that's forgotten without a key takes the next one, if that comes within 6 ticks.
  claim if (old self).ending() is none {
    is_missed = (old @player).choices.is_empty() and @player.record != (old @player).record
    @player.late_ticks == if is_missed { 6 } else { max((old @player).late_ticks - 1, 0) }
  }

  if @ending() is not none { return }

  if @is_waiting(:margravine) { @margravine.wait() }
  if @is_waiting(:admiral) { @admiral.wait() }

  // The interpreter goes first, so that a key at the last moment still saves its phrase.
  if @player.tick() is some(entry) {
    if entry.delivered_to(:margravine) is some(words) { @margravine.hear(words) }
    if entry.delivered_to(:admiral) is some(words) { @admiral.hear(words) }
  }

  arrived = @floor.tick(cue => {
    mood = if cue.phrase.speaker is :margravine { @margravine.mood() } else { @admiral.mood() }
    signing.phrase_for(cue, mood.temper, @player)
  })

  if arrived is some(phrase) { @player.receive(phrase) }

  if is_lull(@floor, @player) {
    @floor.extend(@signing.begin_part(@margravine.heard, @admiral.heard))
  }
}
