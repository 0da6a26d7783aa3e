// Who speaks at the talks, and what a phrase is made of.

pub table Side | title: Str   | full_name: Str {
  margravine   | "Margravine" | "Margravine Ottilie of High Vorn"
  admiral      | "Admiral"    | "Admiral Pomfret of the Sprats"
}

pub table Side.other(self) -> Side {
  :margravine => :admiral
  :admiral    => :margravine
}

pub table Topic | title: Str {
  goose         | "The goose"
  lighthouse    | "Lighthouse"
  herring       | "Herring"
  sea           | "Sea's name"
  goats         | "Goat ferry"
  mountain      | "Mountain"
  toll          | "Bridge toll"
  alphorns      | "Alphorns"
  snow          | "Melted snow"
  palace        | "The palace"
}

// One version of a clause of the treaty.
pub data Term { topic: Topic, version: Text }

// How some words sound to whoever hears them.
pub type Tone =
  // These open a sentence, or carry it on.
  | praise
  | joke
  | sober
  // These end it.
  | compliment
  | insult
  | punchline
  | demand(Term)
  | request(Term)
  | platitude

pub table Tone.ends_sentence(self) -> Bool {
  :praise or :joke or :sober => false
  :compliment or :insult or :punchline or :demand(_) or :request(_) or :platitude => true
}

// All that a listener can tell from a delivery. It doesn't say what the words stand in for.
pub data Words { text: Text, tone: Tone, starts_sentence: Bool = false }

pub fn Words.term(self) -> Term? {
  claim every term: Term {
    (result == term) == (@tone == :demand(term) or @tone == :request(term))
  }

  if @tone is :demand(term) | :request(term) { term } else { none }
}

// What a dignitary said, and what the interpreter could say in its place.
pub data Phrase { speaker: Side, original: Words, softened: Words }
