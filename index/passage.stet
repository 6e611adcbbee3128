// Quotes some of a section's words, with the words around them, exactly as they were typed.

import ./amount { Amount }
import ./reach { Reach, runs_to_edge }
import ./ruler { Ruler }
import ./shortening { Typed, starting_words }
import ./words { Extent }

// What the caller asked for around each use: `context` words on each side, and then at most `width`
// characters in all.
pub data Framing { context: Amount, width: Amount? = none }

// The text on one side of a use. If it `is_cut`, the section has more words on that side.
pub data Side { text: Str, is_cut: Bool }

// `text` is the section's bytes from `start` up to `end`.
pub data Quotation { start: Size, end: Size, before: Side, text: Str, after: Side }

// Whether the three texts, joined, are the section's own bytes around those that it cites.
pub spec fn Quotation.is_piece_of(self, section: [u8]) -> Bool {
  (left, right) = (@start - @before.text.size, @end + @after.text.size)
  0 <= left
    and @start + @text.size == @end
    and right <= section.size
    and @before.text.bytes + @text.bytes + @after.text.bytes == section[left..right]
}

// Whether it's of the words from `first` to `last`, with the right context. The section has `size`
// bytes, and its words have those extents.
pub spec fn Quotation.covers(
  self,
  extents: [Extent],
  size: Int,
  first: Int,
  last: Int,
  context: Int,
) -> Bool {
  (left, right) = (@start - @before.text.size, @end + @after.text.size)
  0 <= first <= last < extents.size
    and context >= 0
    and @start == extents[first].start
    and @end == extents[last].end
    and @before.is_cut == (first - context > 0)
    and @after.is_cut == (last + context < extents.size - 1)
    and left == (if @before.is_cut { extents[first - context].start } else { 0 })
    and right == (if @after.is_cut { extents[last + context].end } else { size })
}

// Whether it's of the words from `first` to `last`, with what the rule leaves of that context.
pub spec fn Quotation.is_shortened(
  self,
  typed: Typed,
  first: Int,
  last: Int,
  context: Int,
  width: Int,
) -> Bool {
  following = typed.extents.size - 1 - last
  (before, after) = typed.shortened(
    first,
    last,
    starting_words(context, first),
    starting_words(context, following),
    typed.room(first, last, width),
  )

  0 <= first <= last < typed.extents.size
    and @start == typed.extents[first].start
    and @end == typed.extents[last].end
    and @before.is_cut == (before < first)
    and @after.is_cut == (after < following)
    and @start - @before.text.size == typed.left(first, before)
    and @end + @after.text.size == typed.right(last, after)
}

pub spec fn Quotation.length(self) -> Int {
  @before.text.bytes.char_count() + @text.bytes.char_count() + @after.text.bytes.char_count()
}

// Whether neither of its ends is inside a word, and only the use itself can overrun the width.
pub spec fn Quotation.is_printable(self, extents: [Extent], width: Int) -> Bool {
  (left, right) = (@start - @before.text.size, @end + @after.text.size)
  @length() <= max(width, @text.bytes.char_count()) and every word in extents {
    not (word.start < left < word.end or word.start < right < word.end)
  }
}

// A section's characters are only counted if its quotations have a width.
type WidthLimit { width: Amount, ruler: Ruler }

// A section that has been split into words once, so that no quotation has to read it again.
pub type Passage {
  pub readonly text: Str,
  pub readonly extents: List<Extent>,
  context: Amount,
  limit: WidthLimit?,
}
  claim if @limit is some(limit) {
    limit.ruler.typed == Typed { bytes: @text.bytes, extents: @extents }
  }

pub spec fn Passage.framing(self) -> Framing { Framing { context: @context, width: @limit?.width } }

pub fn Passage.new(text: Str, framing: Framing) -> Passage {
  claim result.text == text and result.extents == words.extents(text)
  claim result.framing() == framing

  extents = words.extents(text)
  limit = framing.width.map(width => WidthLimit { width, ruler: Ruler.new(text, extents) })
  Passage { text, extents, context: framing.context, limit }
}

// Quotes `length` words from word `first` on, with as much of the context as the width leaves.
pub fn Passage.quote(self, first: Size, length: Size) -> Quotation {
  require length > 0
  claim result.is_piece_of(@text)
  spec typed = Typed { bytes: @text.bytes, extents: @extents }
  spec context = @framing().context
  claim if @framing().width is some(width) {
    result.is_shortened(typed, first, first + length - 1, context, width)
      and result.is_printable(@extents, width)
  } else {
    result.covers(@extents, @text.size, first, first + length - 1, context)
  }

  last = first + length - 1
  (start, end) = (@extents[first].start, @extents[last].end)
  following = @extents.size - 1 - last
  var kept = Reach.of_context(@context, first, following)
  if @limit is some(limit) { kept = limit.ruler.fit(first, last, kept, limit.width) }

  (left, right) = (@left_edge(first, kept.before), @right_edge(last, kept.after))
  Quotation {
    start,
    end,
    before: Side { text: @text[left..start], is_cut: kept.before < first },
    text: @text[start..end],
    after: Side { text: @text[end..right], is_cut: kept.after < following },
  }
}

// Where a quotation starts, if it reaches that many words before word `first`.
inline fn Passage.left_edge(self, first: Size, words: Size) -> Size {
  if runs_to_edge(words, first) { 0 } else { @extents[first - words].start }
}

// Where it ends, if it reaches that many after word `last`.
inline fn Passage.right_edge(self, last: Size, words: Size) -> Size {
  following = @extents.size - 1 - last
  if runs_to_edge(words, following) { @text.size } else { @extents[last + words].end }
}

// A quotation that already fits is left as it is. `whole` is the one that's given with no width.
pub proof fn what_fits_is_left_alone(
  typed: Typed,
  first: Int,
  last: Int,
  context: Int,
  width: Int,
  whole: Quotation,
  fitted: Quotation,
) {
  require whole.is_piece_of(typed.bytes), fitted.is_piece_of(typed.bytes)
  require whole.covers(typed.extents, typed.bytes.size, first, last, context)
  require fitted.is_shortened(typed, first, last, context, width)
  require whole.length() <= width
  claim fitted == whole
}
