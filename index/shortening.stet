// The rule for shortening a quotation to a width, a word at a time. Only claims use it.

import ./words { Extent }

// A section's bytes as they were typed, and its words' extents in them.
pub spec data Typed { bytes: [u8], extents: [Extent] }

pub spec fn Typed.is_in_order(self) -> Bool {
  every at, extent in @extents {
    extent.start <= extent.end <= @bytes.size
      and every earlier in 0..at { @extents[earlier].end <= extent.start }
  }
}

// The number of code points from one byte up to another.
pub spec fn Typed.chars(self, start: Int, end: Int) -> Int {
  opaque

  claim result >= 0

  if 0 <= start <= end <= @bytes.size { @bytes[start..end].char_count() } else { 0 }
}

// Where a quotation starts if it has that many words before word `first`. With all of them, it runs
// to the section's edge. If there are none, the text up to that edge stands for one.
pub spec fn Typed.left(self, first: Int, words: Int) -> Int {
  if words >= max(first, 1) { 0 } else { @extents.get(first - words)?.start else 0 }
}

pub spec fn Typed.right(self, last: Int, words: Int) -> Int {
  following = @extents.size - 1 - last
  if words >= max(following, 1) { @bytes.size } else { @extents.get(last + words)?.end else 0 }
}

// The number of characters in each side's text, if it has that many words.
pub spec fn Typed.before(self, first: Int, words: Int) -> Int {
  opaque

  claim result >= 0

  @chars(@left(first, words), @left(first, 0))
}

pub spec fn Typed.after(self, last: Int, words: Int) -> Int {
  opaque

  claim result >= 0

  @chars(@right(last, 0), @right(last, words))
}

// How many words a side has before it's shortened, if the section has `available` on that side.
pub spec fn starting_words(context: Int, available: Int) -> Int {
  if available > 0 { min(available, context) } else { 1 }
}

// The characters that a width leaves for the two sides of the words from `first` to `last`.
pub spec fn Typed.room(self, first: Int, last: Int, width: Int) -> Int {
  max(width - @chars(@left(first, 0), @right(last, 0)), 0)
}

// The number of words that are left on each side, of those that it starts with.
pub spec fn Typed.shortened(
  self,
  first: Int,
  last: Int,
  before: Int,
  after: Int,
  room: Int,
) -> (Int, Int) {
  decreases before + after

  if before < 0 or after < 0 or @before(first, before) + @after(last, after) <= room {
    (before, after)
  } else if @before(first, before) > @after(last, after) {
    @shortened(first, last, before - 1, after, room)
  } else {
    @shortened(first, last, before, after - 1, room)
  }
}
