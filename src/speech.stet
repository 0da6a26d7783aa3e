// Who speaks at the talks, and what a phrase is made of.

pub table Side | title: Str   | full_name: Str {
  margravine   | "Margravine" | "Margravine Ottilie of High Vorn"
  admiral      | "Admiral"    | "Admiral Pomfret of the Sprats"
}

pub table Side.other(self) -> Side {
  :margravine => :admiral
  :admiral    => :margravine
}

// Each topic has two versions, which the treaty would put like this.
pub table Topic | title: Str    | full: Str                   | lesser: Str {
  goose         | "The goose"   | "Vorn gets her by Friday"   | "She visits on Sundays"
  lighthouse    | "Lighthouse"  | "It goes dark at nine"      | "It gets a lampshade"
  herring       | "Herring"     | "Vorn takes half the catch" | "Vorn gets one barrel"
  sea           | "Sea's name"  | "It is now the Ottilie Sea" | "One bay is renamed"
  goats         | "Goat ferry"  | "They get the flagship"     | "They borrow a raft"
  mountain      | "Mountain"    | "The top third comes off"   | "Its trees are trimmed"
  toll          | "Bridge toll" | "It is abolished"           | "Mondays are half price"
  alphorns      | "Alphorns"    | "All of them are burned"    | "They are played softly"
  snow          | "Melted snow" | "Vorn pays by the bucket"   | "Vorn gives fair warning"
  palace        | "The palace"  | "The Admiral moves in"      | "He stays one weekend"
}

pub type Version = full | lesser

// One version of a clause of the treaty.
pub data Term { topic: Topic, version: Version }

pub fn Term.wording(self) -> Str {
  match @version {
    :full => @topic.full
    :lesser => @topic.lesser
  }
}

// How some words sound to whoever hears them.
pub type Tone =
  // These open a sentence, or carry it on.
  | praise
  | joke
  | sober
  // These end it. A demand is for a topic's full version, and is softened to a request for its
  // lesser one.
  | compliment
  | insult
  | punchline
  | demand(Topic)
  | request(Topic)
  | platitude
  // The rest are whole sentences of the signing. These answer a demand, and the last is softened.
  | grant(Topic)
  | counteroffer(Topic)
  | acceptance(Topic)
  | courtesy(Topic)
  // These repeat a demand, in full and softened.
  | insistence(Topic)
  | plea(Topic)

pub table Tone.ends_sentence(self) -> Bool {
  :praise or :joke or :sober                                      => false
  :compliment or :insult or :punchline or :demand(_) or :request(_) or :platitude => true
  :grant(_) or :counteroffer(_) or :acceptance(_) or :courtesy(_) => true
  :insistence(_) or :plea(_)                                      => true
}

// Returns the topic that this answers a demand on, or none if it isn't an answer.
pub fn Tone.answered_topic(self) -> Topic? {
  match self {
    :grant(topic) | :counteroffer(topic) | :acceptance(topic) | :courtesy(topic) => topic
    else => none
  }
}

// What a sentence of the four rounds is about. No two have the same subject.
pub type Subject =
  // These are praised.
  | navy
  | banquet
  | speeches
  | hat
  | father
  | cheese
  | singing
  | castle
  | wisdom
  | son
  | jest(Topic)

// Where some words stand in a sentence.
pub type Place =
  // The first phrase of the sentence on this subject, and any later one.
  | first(Subject)
  | later(Subject)
  // These words could end any sentence.
  | any_ending
  // These are a sentence by themselves.
  | whole

// All that a listener can tell from a delivery. It doesn't say what the words stand in for.
pub data Words { text: Text, tone: Tone, place: Place }

pub fn Words.starts_sentence(self) -> Bool {
  claim result == (@place is not (:later(_) | :any_ending))

  @place is :first(_) | :whole
}

pub fn Words.term(self) -> Term? {
  claim every term: Term {
    topic = term.topic
    (result == term)
      == if term.version is :full {
        @tone == :demand(topic) or @tone == :grant(topic) or @tone == :insistence(topic)
      } else {
        @tone == :request(topic)
          or @tone == :counteroffer(topic)
          or @tone == :acceptance(topic)
          or @tone == :plea(topic)
      }
  }

  match @tone {
    :demand(topic) | :grant(topic) | :insistence(topic) => Term { topic, version: :full }
    :request(topic) | :counteroffer(topic) | :acceptance(topic) | :plea(topic) => Term {
      topic,
      version: :lesser,
    }
    :praise | :joke | :sober | :compliment | :insult | :punchline | :platitude | :courtesy(_) =>
      none
  }
}

// What a dignitary said, and what the interpreter could say in its place.
pub data Phrase { speaker: Side, original: Words, softened: Words }
