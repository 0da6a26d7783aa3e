// How a dignitary looks, and what they mutter. Both come from their mood alone.
import ./listener { Mood, Reaction }
import ./speech { Side }

pub const width = 9
pub const max_remark_width = 28

// A meter this high shows on the face.
pub const alarming = 70

fn eyes(mood: Mood, is_impatient: Bool) -> Str {
  if mood.temper >= alarming or mood.reaction is :offended | :mocked | :ambushed | :nagged {
    return "> <"
  }

  if mood.suspicion >= alarming or is_impatient { return "¬ ¬" }
  match mood.reaction {
    :flattered | :amused | :pleased | :charmed | :laughing | :triumphant => "^ ^"
    :baffled | :left_hanging | :lost | :let_down | :shortchanged | :startled => "o O"
    :bored | :doubtful | :grudging | :rebuffed | :put_off => "- -"
    else => "o o"
  }
}

pub fn face(side: Side, mood: Mood, is_impatient: Bool, is_mouth_open: Bool) -> List<Text> {
  look = eyes(mood, is_impatient)
  mouth = if is_mouth_open { "O" } else if look == "^ ^" { "u" } else { "-" }
  match side {
    :margravine => ["  *.*.*", `  \___/`, " @({look})@", " @( {mouth} )@", ` /'o.o'\`]
    :admiral => [`  _/*\_`, " <=====>", "  ({look})", "  (~{mouth}~)", ` m/\:/\m`]
  }
}

pub table impatient_remark(side: Side) -> Str {
  :margravine => "Well? What is he saying?"
  :admiral    => "Well? What's she saying?"
}

// The Margravine's remark, and then the Admiral's.
table remarks(reaction: Reaction) -> (Str, Str) {
  :neutral      => ("Let us begin.", "Anchors aweigh.")
  :flattered    => ("Oh? Do go on.", "Ah! Go on, go on.")
  :amused       => ("How droll.", "Heh. And then?")
  :bored        => ("He talks like a clerk.", "She sounds like a tax form.")
  :pleased      => ("That is civil of him.", "Decent of her.")
  :charmed      => ("Oh, the dear man!", "Splendid woman!")
  :laughing     => ("Ha! I shall burst a seam!", "Ho ho! Sink me!")
  :baffled      => ("Was that meant to be funny?", "Is that a mountain joke?")
  :offended     => ("I beg his pardon?", "She said WHAT?")
  :mocked       => ("And to think I blushed!", "Buttered up and broadsided!")
  :grudging     => ("Steep. And I live on an alp.", "Hmph. A shot across my bows.")
  :ambushed     => ("I thought he was joking!", "That was no joke at all!")
  :obliging     => ("Is that all? Granted.", "Only that? Done.")
  :doubtful     => ("Is that truly what he said?", "It sounded sharper to me.")
  :let_down     => ("All that, for THAT?", "That's not how it ended.")
  :triumphant   => ("He can be taught!", "She strikes her colors!")
  :rebuffed     => ("He haggles like a fishwife.", "Haggling! With an admiral!")
  :shortchanged => ("I never asked for THAT.", "Who ordered half rations?")
  :put_off      => ("Is that a yes or a no?", "All fog and no harbor.")
  :nagged       => ("Again? I have answered him!", "I heard her the first time!")
  :startled     => ("He wants WHAT? Since when?", "That's not in my log!")
  :left_hanging => ("You left the last one open.", "What about that last one?")
  :lost         => ("You left something out.", "Where's the front of that?")
}

pub fn remark(side: Side, reaction: Reaction) -> Str {
  match side {
    :margravine => remarks(reaction).0
    :admiral => remarks(reaction).1
  }
}
