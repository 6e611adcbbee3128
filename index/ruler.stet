// Works out how much of a quotation's context fits in a width.
//
// The rule takes one word at a time off the longer side, which could be a million steps for each
// use. This finds where those steps would stop, without taking them.

import ./words { Extent }

// How many words a quotation has on each side of its use. A side with none has no text. So where
// the section has no word on one side, the text up to its edge counts as one.
pub data Reach { before: Size, after: Size }

// Where a quotation starts, if it has that many words before word `first`.
pub fn left_edge(extents: [Extent], first: Size, words: Size) -> Size {
  if words == 0 or words < first { extents[first - words].start } else { 0 }
}

// Where it ends, if it has that many after word `last`, in a section of that size.
pub fn right_edge(extents: [Extent], size: Size, last: Size, words: Size) -> Size {
  if words == 0 or words < extents.size - 1 - last { extents[last + words].end } else { size }
}

// A section's size and its words' extents, counted in characters instead of bytes.
pub type Ruler { extents: List<Extent>, size: Size }

pub fn Ruler.new(text: Str, extents: [Extent]) -> Ruler {
  var measured = List<Extent>(), bytes: Size = 0, chars: Size = 0
  for extent in extents {
    start = chars + text[bytes..extent.start].char_count()
    chars = start + text[extent.start..extent.end].char_count()
    bytes = extent.end
    measured.push(Extent { start, end: chars })
  }

  Ruler { extents: measured, size: chars + text[bytes..].char_count() }
}

// Returns what's left of the reach that was asked for, around the words from `first` to `last`.
// If those alone are too long, no text is left on either side.
pub fn Ruler.fit(self, first: Size, last: Size, asked: Reach, width: Int) -> Reach {
  room = max(width - (@extents[last].end - @extents[first].start), 0)
  before = Flank { ruler: self, direction: :backward, word: first, most: asked.before }
  after = Flank { ruler: self, direction: :forward, word: last, most: asked.after }
  Reach {
    before: before.most_within(after.allowance(room)),
    after: after.most_within(before.allowance(room)),
  }
}

type Direction = backward | forward

// One side of a use, which runs on from `word` for at `most` so many more.
type Flank { ruler: read Ruler, direction: Direction, word: Size, most: Size }

// Returns its number of characters, if it has that many words.
fn Flank.length(self, words: Size) -> Int {
  extents = @ruler.extents[..]
  match @direction {
    :backward => extents[@word].start - left_edge(extents, @word, words)
    :forward => right_edge(extents, @ruler.size, @word, words) - extents[@word].end
  }
}

// Returns the most words that it can have in `limit` characters. The search starts at the use and
// doubles its stride, so its time depends on the answer, and not on the context that was asked for.
fn Flank.most_within(self, limit: Int) -> Size {
  if @length(@most) <= limit { return @most }
  var low: Size = 0, high = @most
  while high - low > 1 {
    middle = min(2 * low + 1, (low + high) / 2)
    if @length(middle) <= limit { low = middle } else { high = middle }
  }

  low
}

// Returns the most characters that the other side may keep, when the two have `room` between them.
fn Flank.allowance(self, room: Int) -> Int {
  // While they're too long, the longer has over half the room. So this side keeps these words.
  kept = @most_within(room / 2)
  spare = room - @length(kept)
  if kept == @most { return spare }

  // It only loses the next one if the other side is no longer. In a tie, the end loses its word.
  next = @length(kept + 1)
  min(spare, if @direction is :backward { next - 1 } else { next })
}
