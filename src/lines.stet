// Everything that the dignitaries can say.
//
// A sentence has to read well with either ending, and with just its first one or two openings. No
// phrase may be wider than `max_width`, though a toast has a line of the report to itself.
import ./speech { Side, Subject, Term, Topic }

pub const max_width = 34

// A phrase as it's said, and as it's softened.
pub data Wording { original: Text, softened: Text }

// Apparent praise. Both endings are softened to the same platitude.
pub data Praise {
  subject: Subject,
  openings: [Wording; 3],
  compliment: Text,
  insult: Text,
  platitude: Text,
}

// An apparent joke. Its demand is softened to a request for something less. A listener may hear
// none of the openings, so each of those two names its topic and version.
pub data Jest { topic: Topic, openings: [Wording; 3], punchline: Text, demand: Text, request: Text }

// The signing's sentences on one topic. A speaker may have heard nothing but the term, so none
// picks up its jest, an acceptance never hints at the full version, and none tells whether the
// other side has heard it before.
pub data Haggling {
  grant: Text,
  counteroffer: Text,
  acceptance: Text,
  // Any answer is softened to this, so it gives no version away.
  courtesy: Text,
  insistence: Text,
  // The insistence is softened to this, which asks for the lesser version.
  plea: Text,
}

// These words belong to no sentence, so they can end any.
pub const softened_punchline = "but that is by the way."

pub fn praises_by(speaker: Side) -> [Praise] {
  match speaker {
    :margravine => margravine_praises
    :admiral => admiral_praises
  }
}

pub fn jests_by(speaker: Side) -> [Jest] {
  match speaker {
    :margravine => margravine_jests
    :admiral => admiral_jests
  }
}

fn say(original: Text, softened: Text) -> Wording { Wording { original, softened } }

const margravine_praises: List<Praise> = [
  Praise {
    subject: :navy,
    openings: [
      say("Your navy is a true marvel,", "You have a navy,"),
      say("talked of in every port,", "with several boats in it,"),
      say("studied by our finest scholars,", "some of them quite long,"),
    ],
    compliment: "and I envy you every sail.",
    insult: "for no one knows how it floats.",
    platitude: "and it is often at sea.",
  },
  Praise {
    subject: :banquet,
    openings: [
      say("I shall never forget your banquet,", "I attended your banquet,"),
      say("all eleven courses of herring,", "at which there was food,"),
      say("each bolder than the last,", "served on plates,"),
    ],
    compliment: "and I beg you for the recipes.",
    insult: "though my doctors are hopeful.",
    platitude: "and then I went home.",
  },
  Praise {
    subject: :speeches,
    openings: [
      say("Your speeches are a gift,", "You have given speeches,"),
      say("so rich, so deep, so generous,", "of a certain length,"),
      say("treasured in all my valleys,", "on a number of subjects,"),
    ],
    compliment: "and I know three by heart.",
    insult: "to all who cannot sleep.",
    platitude: "and I was present.",
  },
  Praise {
    subject: :hat,
    openings: [
      say("That hat is magnificent,", "You are wearing a hat,"),
      say("so noble in its bearing,", "with a feather in it,"),
      say("so wise about the brim,", "and a brim all round,"),
    ],
    compliment: "and worthy of the head below.",
    insult: "a fine roof for an empty house.",
    platitude: "and it appears to fit.",
  },
  Praise {
    subject: :father,
    openings: [
      say("You are just like your father,", "I knew your father,"),
      say("that legend of the seas,", "who also went to sea,"),
      say("of whom the sailors still sing,", "on more than one occasion,"),
    ],
    compliment: "the bravest man I ever fought.",
    insult: "who rammed his own lighthouse.",
    platitude: "and time does pass.",
  },
]

const admiral_praises: List<Praise> = [
  Praise {
    subject: :cheese,
    openings: [
      say("Your cheese is famous, madam,", "Your country makes cheese,"),
      say("ripened in royal caves,", "kept in caves,"),
      say("prized on all my ships,", "and sold by weight,"),
    ],
    compliment: "and I wept with joy to taste it.",
    insult: "for it kills rats at ten paces.",
    platitude: "and I have seen some.",
  },
  Praise {
    subject: :singing,
    openings: [
      say("Your singing moved me,", "I heard you sing,"),
      say("with that soaring final note,", "a number of notes,"),
      say("held for a full minute,", "one after another,"),
    ],
    compliment: "and I hum it on the night watch.",
    insult: "all the way to another island.",
    platitude: "and then it was over.",
  },
  Praise {
    subject: :castle,
    openings: [
      say("Your castle takes my breath away,", "I have seen your castle,"),
      say("with its forty shining towers,", "which has towers,"),
      say("and its ancient, storied moat,", "and also a moat,"),
    ],
    compliment: "the jewel of the whole north.",
    insult: "or rather, its drains do.",
    platitude: "and it is on a hill.",
  },
  Praise {
    subject: :wisdom,
    openings: [
      say("Your wisdom is a rare thing,", "You have had ideas,"),
      say("like a comet in the night,", "from time to time,"),
      say("a wonder to all who see it,", "as people do,"),
    ],
    compliment: "and I steer my course by it.",
    insult: "last sighted seventy years ago.",
    platitude: "and they were noted.",
  },
  Praise {
    subject: :son,
    openings: [
      say("Your son will go far, madam,", "I have met your son,"),
      say("a youth of such energy,", "who is young,"),
      say("so devoted to the trumpet,", "and owns a trumpet,"),
    ],
    compliment: "and I'd trust him with my fleet.",
    insult: "and I will gladly pay his fare.",
    platitude: "and he has grown.",
  },
]

const margravine_jests: List<Jest> = [
  Jest {
    topic: :goose,
    openings: [
      say("I might just steal your goose,", "I turn to the sacred goose,"),
      say("tuck her under my arm, ha ha,", "a bird we both respect,"),
      say("and teach her to yodel,", "and a matter of some weight,"),
    ],
    punchline: "but she bites, so keep her!",
    demand: "so hand over the goose by Friday.",
    request: "so might the goose visit Sundays?",
  },
  Jest {
    topic: :lighthouse,
    openings: [
      say("Your lighthouse flirts with me,", "I turn to your lighthouse,"),
      say("winking all night long, ha ha,", "which faces my window,"),
      say("till even my goats blush,", "and is very bright,"),
    ],
    punchline: "and I fear we are now engaged!",
    demand: "so douse your lighthouse at nine.",
    request: "so perhaps a lighthouse lampshade?",
  },
  Jest {
    topic: :herring,
    openings: [
      say("I could eat your sea empty,", "I turn to the herring,"),
      say("with a very small fork, ha ha,", "which my people lack,"),
      say("and a lemon as big as a barn,", "especially in winter,"),
    ],
    punchline: "but I am saving room for cake!",
    demand: "so half the herring is now mine.",
    request: "so pray spare a barrel of herring.",
  },
  Jest {
    topic: :sea,
    openings: [
      say("The sea should be named after me,", "I turn to the name of the sea,"),
      say("as we are both cold, ha ha,", "which our maps dispute,"),
      say("and both ringed with wrecks,", "at some cost in ink,"),
    ],
    punchline: "but one of me is quite enough!",
    demand: "so rename the sea Ottilie by May.",
    request: "so might one sea bay bear my name?",
  },
  Jest {
    topic: :goats,
    openings: [
      say("My goats dream of going to sea,", "I turn to my goats,"),
      say("in little sailor hats, ha ha,", "who need transport,"),
      say("eating the rigging as they go,", "to the summer markets,"),
    ],
    punchline: "but they can't tie a knot!",
    demand: "so your flagship goes to my goats.",
    request: "so might my goats borrow a raft?",
  },
]

const admiral_jests: List<Jest> = [
  Jest {
    topic: :mountain,
    openings: [
      say("Your mountain stole my sunset,", "I turn to your mountain,"),
      say("the great rude lump, ho ho,", "which casts a shadow,"),
      say("loitering there all day,", "over our best beach,"),
    ],
    punchline: "so I have challenged it to a duel!",
    demand: "so lop your mountain's top third.",
    request: "so pray trim the mountain's trees.",
  },
  Jest {
    topic: :toll,
    openings: [
      say("Your bridge toll is piracy,", "I turn to the bridge toll,"),
      say("and I should know, ho ho,", "which has risen again,"),
      say("having a parrot to support,", "for the third year,"),
    ],
    punchline: "so do come and join my crew!",
    demand: "so abolish the toll this very day.",
    request: "so might Monday's toll be halved?",
  },
  Jest {
    topic: :alphorns,
    openings: [
      say("Your alphorns woo our whales,", "I turn to your alphorns,"),
      say("who turn up with flowers, ho ho,", "which carry out to sea,"),
      say("and sigh in the harbor,", "and confuse the whales,"),
    ],
    punchline: "so expect a very large wedding!",
    demand: "so every alphorn must be burned.",
    request: "so might the alphorns play softly?",
  },
  Jest {
    topic: :snow,
    openings: [
      say("Your snow sneaks into my sea,", "I turn to your snow,"),
      say("without a passport, ho ho,", "which melts each spring,"),
      say("and waters down the fish,", "and runs to our coast,"),
    ],
    punchline: "so I have arrested a puddle!",
    demand: "so pay for snow, a crown a bucket.",
    request: "so might you warn us of snowmelt?",
  },
  Jest {
    topic: :palace,
    openings: [
      say("I may move into your palace,", "I turn to your summer palace,"),
      say("sling up a hammock, ho ho,", "which stands empty,"),
      say("and sail about in the bath,", "for much of the year,"),
    ],
    punchline: "but I get landsick on stairs!",
    demand: "so quit the palace; I'm moving in.",
    request: "so might I have a palace weekend?",
  },
]

// The answers are in the voice of whoever the demand is made of.
pub fn haggling_over(topic: Topic) -> Haggling {
  match topic {
    :goose => Haggling {
      grant: "Aye, my goose defects by Friday.",
      counteroffer: "No, the goose gets Sundays ashore.",
      acceptance: "Aye, endure my goose on Sundays.",
      courtesy: "The goose is much on my mind.",
      insistence: "I will have that goose by Friday!",
      plea: "Might the goose visit on Sundays?",
    }
    :lighthouse => Haggling {
      grant: "Aye, lighthouse bedtime is nine.",
      counteroffer: "No, a lighthouse lampshade or war.",
      acceptance: "Aye, I'll knit a lighthouse shade.",
      courtesy: "The lighthouse is a shining topic.",
      insistence: "Snuff that lighthouse at nine!",
      plea: "Might the lighthouse wear a shade?",
    }
    :herring => Haggling {
      grant: "Aye, half the herring: the tails.",
      counteroffer: "No, one barrel of herring, no lid.",
      acceptance: "Aye, one barrel of ripe herring.",
      courtesy: "Herring is certainly a fish.",
      insistence: "Half the herring, and I can count!",
      plea: "Might we have a barrel of herring?",
    }
    :sea => Haggling {
      grant: "Aye, the Ottilie Sea, poor thing.",
      counteroffer: "No sea, but name one smelly bay.",
      acceptance: "Aye, one poor bay gets your name.",
      courtesy: "The sea's name is a deep question.",
      insistence: "Call it the Ottilie Sea, or swim!",
      plea: "Might one small bay bear my name?",
    }
    :goats => Haggling {
      grant: "Aye, let goats crew my flagship.",
      counteroffer: "No flagship: goats rate a raft.",
      acceptance: "Aye, the goats may chew my raft.",
      courtesy: "Your goats have been duly noted.",
      insistence: "My goats will have that flagship!",
      plea: "Might my goats borrow a raft?",
    }
    :mountain => Haggling {
      grant: "Yes, saw a third off my mountain.",
      counteroffer: "No, just trim my mountain's trees.",
      acceptance: "Yes, barber the mountain's trees.",
      courtesy: "The mountain is a weighty matter.",
      insistence: "Strike that mountain's top third!",
      plea: "Might you trim the mountain trees?",
    }
    :toll => Haggling {
      grant: "Yes, abolish my poor darling toll.",
      counteroffer: "No, half toll on Mondays, miser.",
      acceptance: "Yes, half toll on ghastly Mondays.",
      courtesy: "We shall cross that toll bridge.",
      insistence: "Abolish that toll, or I'll wade!",
      plea: "Might Monday's toll be half price?",
    }
    :alphorns => Haggling {
      grant: "Yes, burn every alphorn; I'm cold.",
      counteroffer: "No bonfire, just softer alphorns.",
      acceptance: "Yes, the alphorns will moo softly.",
      courtesy: "I hear you about the alphorns.",
      insistence: "Burn every alphorn, blast them!",
      plea: "Might the alphorns play softly?",
    }
    :snow => Haggling {
      grant: "Yes, bill my snow by the bucket.",
      counteroffer: "No, a snow warning, and not a sou.",
      acceptance: "Yes, I'll yodel a snow warning.",
      courtesy: "Snow is a topic with many layers.",
      insistence: "Pay by the bucket, snow smuggler!",
      plea: "Might you warn us of melting snow?",
    }
    :palace => Haggling {
      grant: "Yes, move in; the palace leaks.",
      counteroffer: "No, one weekend in my palace shed.",
      acceptance: "Yes, haunt my palace one weekend.",
      courtesy: "The palace leaves room for talk.",
      insistence: "I'm moving into that palace, ahoy!",
      plea: "Might I have one palace weekend?",
    }
  }
}

// A toast is in the voice of whoever made the demand. A lesser one puts a brave face on it.
pub fn toast_to(term: Term) -> Str {
  match (term.topic, term.version) {
    (:goose, :full) => "To the goose, mine by Friday! She yodels or she roasts."
    (:goose, :lesser) => "To the goose on Sundays. One needs the other six days to heal."
    (:lighthouse, :full) => "To a lighthouse dark by nine! Ships should be in bed by then."
    (:lighthouse, :lesser) => "To the lighthouse's lampshade. I have always adored a tassel."
    (:herring, :full) => "To half the herring! Now to find out how one milks them."
    (:herring, :lesser) => "To one barrel of herring. The nation can take turns sniffing."
    (:sea, :full) => "To the Ottilie Sea! At last, a name worth drowning in."
    (:sea, :lesser) => "To one bay with my name on it. The rest was mostly water."
    (:goats, :full) => "To my goats' flagship! It has never had such able officers."
    (:goats, :lesser) => "To my goats' raft. They always did prefer a light lunch."
    (:mountain, :full) => "To a third off the mountain! Stand by to receive sunset!"
    (:mountain, :lesser) => "To trimming the mountain's trees. A yard of sunset is plenty."
    (:toll, :full) => "To the toll, abolished! I shall cross all day, out of spite."
    (:toll, :lesser) => "To half toll on Mondays. What sailor goes out on a Tuesday?"
    (:alphorns, :full) => "To burning every alphorn! The first warm tone they ever had."
    (:alphorns, :lesser) => "To alphorns played softly. I've grown fond of a dull ache."
    (:snow, :full) => "To snow paid for by the bucket! Pray for a blizzard, lads!"
    (:snow, :lesser) => "To fair warning of the snow. I like to know when I'll be wet."
    (:palace, :full) => "To moving into the palace! All hands to the bathtub!"
    (:palace, :lesser) => "To one weekend at the palace. Any longer and I'd be landsick."
  }
}

// This says nothing of the treaty, which may hold more than its speaker has been told.
pub table toast_to_the_end(speaker: Side) -> Str {
  :margravine => "To the end of this meeting, which I thought its best feature."
  :admiral    => "To the end of this meeting! I've been on jollier shipwrecks."
}
