// Works out how much of a quotation's context fits in a width.
//
// The rule takes one word at a time off the longer side, which could be a million steps for each
// use. This finds where those steps would stop, without taking them.

part proofs/ruler

import ./reach { Reach, runs_to_edge }
import ./shortening { Typed }
import ./words { Extent }

// How many of a section's characters come before a word's start, and before its end.
type CharExtent { start: Size, end: Size }

// A section's size and its words' extents, counted in characters instead of bytes.
pub type Ruler { extents: List<CharExtent>, size: Size, pub readonly typed: ProofOnly<Typed> }
  claim @typed.is_in_order() and @size == @typed.chars(0, @typed.bytes.size)
  claim @extents.size == @typed.extents.size and measures(@extents, @typed)

// Whether those are the extents of the section's first words, in characters.
spec fn measures(extents: [CharExtent], typed: Typed) -> Bool {
  extents.size <= typed.extents.size and every at, extent in extents {
    extent.start == typed.chars(0, typed.extents[at].start)
      and extent.end == typed.chars(0, typed.extents[at].end)
  }
}

// Takes the extents of that same text's words, in bytes.
pub fn Ruler.new(text: Str, extents: [Extent]) -> Ruler {
  require every extent in extents { text.slice(extent.start, extent.end) is not none }
  spec typed = Typed { bytes: text.bytes, extents }
  claim result.typed == typed

  var measured = List<CharExtent>(), bytes: Size = 0, chars: Size = 0
  for at, extent in extents {
    invariant bytes <= text.size and chars == typed.chars(0, bytes)
    invariant every done in 0..at {
      extents[done].start <= extents[done].end <= bytes
        and every earlier in 0..done { extents[earlier].end <= extents[done].start }
    }

    start = chars + text[bytes..extent.start].char_count()
    chars = start + text[extent.start..extent.end].char_count()
    proof chars_add_up(typed, bytes, extent.start)
    proof chars_add_up(typed, extent.start, extent.end)
    bytes = extent.end
    measured.push(CharExtent { start, end: chars })
  }

  proof chars_add_up(typed, bytes, text.size)
  Ruler { extents: measured, size: chars + text[bytes..].char_count(), typed: proof_only(typed) }
}

// Returns what's left of the reach that was asked for, around the words from `first` to `last`.
// If those alone are too long, no text is left on either side.
pub fn Ruler.fit(self, first: Size, last: Size, asked: Reach, width: Int) -> Reach {
  require first <= last
  spec spare = @typed.room(first, last, width)
  claim (Int(result.before), Int(result.after))
    == @typed.shortened(first, last, asked.before, asked.after, spare)
  claim @typed.before(first, result.before) + @typed.after(last, result.after) <= spare

  room = max(width - (@extents[last].end - @extents[first].start), 0)
  proof chars_add_up(@typed, @typed.left(first, 0), @typed.right(last, 0))
  proof ordered_sides_grow(@typed, first, last)
  before = Flank { ruler: self, direction: :backward, word: first, most: asked.before }
  after = Flank { ruler: self, direction: :forward, word: last, most: asked.after }
  stop = Reach {
    before: before.most_within(after.allowance(room)),
    after: after.most_within(before.allowance(room)),
  }

  proof steps_reach_stop(@typed, first, last, asked, room, stop, asked.before, asked.after)
  stop
}

type Direction = backward | forward

// One side of a use, which runs on from `word` for at `most` so many more.
type Flank { ruler: read Ruler, direction: Direction, word: Size, most: Size }

spec fn Flank.chars(self, words: Int) -> Int {
  match @direction {
    :backward => @ruler.typed.before(@word, words)
    :forward => @ruler.typed.after(@word, words)
  }
}

// Returns its number of characters, if it has that many words.
fn Flank.length(self, words: Size) -> Int {
  claim result == @chars(words)

  // A side's length is the difference between the counts up to its two ends.
  proof if @word < @ruler.extents.size {
    before_is_difference(@ruler.typed, @word, words)
    after_is_difference(@ruler.typed, @word, words)
  }

  match @direction {
    :backward => @ruler.chars_before(@word, words)
    :forward => @ruler.chars_after(@word, words)
  }
}

inline fn Ruler.chars_before(self, first: Size, words: Size) -> Int {
  start = @extents[first].start
  start - if runs_to_edge(words, first) { 0 } else { @extents[first - words].start }
}

inline fn Ruler.chars_after(self, last: Size, words: Size) -> Int {
  (end, following) = (@extents[last].end, @extents.size - 1 - last)
  right = if runs_to_edge(words, following) { @size } else { @extents[last + words].end }
  right - end
}

// Returns the most words that it can have in `limit` characters. The search starts at the use and
// doubles its stride, so its time depends on the answer, and not on the context that was asked for.
fn Flank.most_within(self, limit: Int) -> Size {
  claim result <= @most and (result == 0 or @chars(result) <= limit)
  claim result == @most or @chars(result + 1) > limit

  if @length(@most) <= limit { return @most }
  var low: Size = 0, high = @most
  while high - low > 1 {
    invariant (low < high or @most == 0) and low <= high <= @most

    middle = min(2 * low + 1, (low + high) / 2)
    if @length(middle) <= limit { low = middle } else { high = middle }
  }

  low
}

// Returns the most characters that the other side may keep, when the two have `room` between them.
fn Flank.allowance(self, room: Int) -> Int {
  // While they're too long, the longer has over half the room. So this side keeps these words.
  kept = @most_within(room / 2)
  spare = room - @length(kept)
  if kept == @most { return spare }

  // It only loses the next one if the other side is no longer. In a tie, the end loses its word.
  next = @length(kept + 1)
  min(spare, if @direction is :backward { next - 1 } else { next })
}
