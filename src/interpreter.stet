// The player's short memory, and what became of each phrase that has left it. Time is in ticks.
import ./speech { Phrase, Side, Words }

pub const capacity = 3

// A player needs about this long to see that a phrase has been forgotten, so a key that comes any
// sooner was meant for that phrase.
const grace_ticks = 6

// Finding gentler words takes longer than repeating the real ones.
pub table Choice | speaking_ticks: Size {
  faithful       | 22
  soften         | 40
  drop           | 0
}

pub type Fate = chosen(Choice) | forgotten | still_held

pub data Entry { phrase: Phrase, fate: Fate }

// Returns what this side heard from the interpreter for this phrase.
pub fn Entry.delivered_to(self, side: Side) -> Words? {
  claim (result is not none) == (side != @phrase.speaker and @fate is :chosen(:faithful | :soften))
  claim if result is some(words) {
    words == if @fate is :chosen(:faithful) { @phrase.original } else { @phrase.softened }
  }

  if side == @phrase.speaker { return none }
  match @fate {
    :chosen(:faithful) => @phrase.original
    :chosen(:soften) => @phrase.softened
    :chosen(:drop) | :forgotten | :still_held => none
  }
}

pub type Interpreter {
  // The phrases that have left memory, in the order they left.
  pub readonly record: List<Entry> = [],
  // The oldest is first.
  pub readonly memory: List<Phrase> = [],
  // Keys that haven't been acted on yet. `choices[i]` is for `memory[i]`.
  pub readonly choices: List<Choice> = [],
  // How much longer the last delivery takes to say.
  pub readonly busy_ticks: Size = 0,
  // How much longer the next key is taken to be for the phrase that was just forgotten.
  pub readonly late_ticks: Size = 0,
}
  claim @choices.size <= @memory.size <= 3

pub fn Interpreter.new() -> Interpreter { Interpreter {} }

// Every phrase that the interpreter has been given, whether or not it has left memory.
pub spec fn Interpreter.received(self) -> [Phrase] { @record.map(entry => entry.phrase) + @memory }

// Takes in a phrase, and forgets the oldest if there's no room.
pub fn Interpreter.receive(edit self, take phrase: Phrase) {
  claim @received() == (old self).received() + [old phrase]
  claim @busy_ticks == old @busy_ticks
  claim if (old @memory).size < 3 {
    @memory == old @memory + [old phrase] and @record == old @record and @choices == old @choices
  } else {
    @memory == (old @memory)[1..] + [old phrase]
      and @record == old @record + [Entry { phrase: (old @memory)[0], fate: :forgotten }]
      // A key is forgotten with its phrase, and never slips onto the next one.
      and @choices == (old @choices)[min(1, (old @choices).size)..]
  }

  claim @late_ticks
    == if (old @memory).size == 3 and (old @choices).is_empty() { 6 } else { old @late_ticks }

  if @memory.size == capacity {
    @record.push(Entry { phrase: @memory.remove(0), fate: :forgotten })
    if @choices.is_empty() { @late_ticks = grace_ticks } else { _ = @choices.remove(0) }
  }

  @memory.push(phrase)
}

// Returns the phrase that the next key is for: the oldest that has none yet. It's none while that
// key would be lost with a forgotten phrase.
pub fn Interpreter.undecided(self) -> read Phrase? {
  claim if @late_ticks > 0 { result is none } else { result == @memory[@choices.size..].first() }

  if @late_ticks > 0 { return none }
  @memory.get(@choices.size)
}

pub fn Interpreter.choose(edit self, choice: Choice) {
  claim @record == old @record and @memory == old @memory and @busy_ticks == old @busy_ticks
  claim @choices == old @choices + if (old self).undecided() is none { [] } else { [choice] }
  claim @late_ticks == 0

  if @undecided() is not none { @choices.push(choice) }

  // A forgotten phrase takes just one key, so the rest of a burst land where they were meant to.
  @late_ticks = 0
}

// How long the interpreter is still speaking after a tick in which a phrase met this fate, or none
// did. At the brisk pace a faithful phrase takes 1.1 s and a softened one 2 s, whatever it says.
pub spec fn busy_ticks_after(before: Size, fate: Fate?) -> Int {
  match fate {
    some(:chosen(:faithful)) => 22
    some(:chosen(:soften)) => 40
    else => max(before - 1, 0)
  }
}

// Lets a tick pass, and acts on the oldest phrase if it has a key. A delivery waits for the one
// before it to end, but a drop doesn't. Returns the new entry in the record, if there is one.
pub fn Interpreter.tick(edit self) -> Entry? {
  claim @received() == (old self).received()
  claim (result is not none)
    == ((old @choices).first() is some(next) and (next == :drop or old @busy_ticks <= 1))
  claim if result is some(entry) {
    entry == Entry { phrase: (old @memory)[0], fate: :chosen((old @choices)[0]) }
      and @record == old @record + [entry]
      and @memory == (old @memory)[1..]
      and @choices == (old @choices)[1..]
  } else {
    @record == old @record and @memory == old @memory and @choices == old @choices
  }

  claim @busy_ticks == busy_ticks_after(old @busy_ticks, result?.fate)
  claim @late_ticks == max(old @late_ticks - 1, 0)

  if @late_ticks > 0 { @late_ticks -= 1 }
  if @busy_ticks > 0 { @busy_ticks -= 1 }
  choice = try @choices.first()
  if choice != :drop {
    if @busy_ticks > 0 { return none }
    @busy_ticks = choice.speaking_ticks
  }

  _ = @choices.remove(0)
  entry = Entry { phrase: @memory.remove(0), fate: :chosen(choice) }
  @record.push(entry)
  entry
}

// Returns every phrase so far with its fate, in the order they were said.
pub fn Interpreter.minutes(self) -> List<Entry> {
  claim result.map(entry => entry.phrase) == @received()
  claim every at, entry in result {
    entry.fate == if at < @record.size { @record[at].fate } else { :still_held }
  }

  @record + @memory.map(phrase => Entry { phrase, fate: :still_held })
}
