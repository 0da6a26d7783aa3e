test "every remark and face fits its place" {
  side = each(Side.all)
  reaction = each(Reaction.all)
  expect remark(side, reaction).char_count() <= max_remark_width
  expect impatient_remark(side).char_count() <= max_remark_width
  expect face(side, Mood { reaction }, false, false).all(line => line.char_count() <= width)
}

test "a hot temper shows through flattery" {
  expect eyes(Mood { reaction: :flattered }, false) == "^ ^"
  expect eyes(Mood { reaction: :flattered, temper: alarming }, false) == "> <"
}

test "each dignitary has their own remarks" {
  reaction = each(Reaction.all)
  expect remark(:margravine, reaction) != remark(:admiral, reaction)
  expect remark(:admiral, :charmed) == "Splendid woman!"
}

test "the signing shows on a face" {
  reaction = each(Reaction.triumphant, :rebuffed, :shortchanged, :put_off, :nagged, :startled)
  expect eyes(Mood { reaction }, false) != eyes(Mood {}, false)
  expect (eyes(Mood { reaction }, false) == "^ ^") == (reaction is :triumphant)
}

test "a remark on a full demand promises nothing, since a counteroffer may follow" {
  expect remark(:margravine, :grudging) == "Steep. And I live on an alp."
  expect remark(:admiral, :grudging) == "Hmph. A shot across my bows."
}
