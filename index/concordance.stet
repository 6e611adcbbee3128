// The positions of a range of words, sorted by the text that follows them. That puts all the
// occurrences of a phrase side by side, so a search for each end finds them.
//
// A search spends its time waiting for memory. So it first narrows its range by *guides*, which are
// like the words at the top of a dictionary's pages, and then loads many positions' text at once.

import ./fixed_table { FixedTable }
import ./packed_list { PackedList, width_for }
import ./phrase_key { Key, Label, compare, keys_of }
import ./span { Span }
import ./vocabulary { section_end }

// One position in 2^n has a guide of each kind.
const coarse_bits = 9
const fine_bits = 4

// A round of the search looks at the text of up to 2^n positions for each end.
const probe_bits = 4

// Each of these fills about eight lines of the cache.
const few_positions = 128
const few_guides = 64

// While guides are made, the text for this many more is already loading.
const guides_ahead = 16

// A phrase with more uses than this may be taken for *common*, and one with twice as many is.
pub const common_uses = 128

type Shift = Int where 0 <= it < 32

pub type Concordance {
  first_word: u32,
  word_bounds: List<u32>,    // Where each word's occurrences start in `positions`.
  coarse_guides: List<u64>,  // A guide is the window of text after a position's own word.
  fine_guides: List<u64>,
  pub readonly positions: PackedList,
  bookmarks: FixedTable<Bookmark>,
}

// The span of a common phrase that has one or two keys, so that it needs no search.
type Bookmark { label: Label, span: Span }

// A phrase of `length` words, and where it occurs.
pub data Common { span: Span, length: u32 }

pub fn Concordance.new(
  text: PackedList,
  first_word: u32,
  take word_bounds: List<u32>,
  sorted: [u32],
) -> Concordance {
  claim result.positions.numbers == sorted

  fine_guides = List.filled_by(sorted.size.ceil_div(1 << fine_bits), at => {
    if sorted.get((at + guides_ahead) << fine_bits) is some(ahead) { text.prefetch(ahead + 1) }
    text.window(sorted[at << fine_bits] + 1)
  })

  coarse_guides = fine_guides.chunks(1 << (coarse_bits - fine_bits)).map(guides => guides[0])
  positions = PackedList.of(sorted, width_for(text.size))
  bookmarks = table_of([])
  Concordance { first_word, word_bounds, coarse_guides, fine_guides, positions, bookmarks }
}

fn table_of(bookmarks: [Bookmark]) -> FixedTable<Bookmark> {
  FixedTable.new(bookmarks, bookmark => bookmark.label.hash())
}

pub fn Concordance.set_bookmarks(edit self, text: PackedList, phrases: [Common]) {
  @bookmarks = table_of(phrases.filter_map(common => {
    if common.length == 1 { return none }
    phrase = List.filled_by(common.length, depth => @word(text, common.span.start, u32(depth)))
    Bookmark { label: try Label.of(phrase[0], keys_of(phrase, text)), span: common.span }
  }))
}

// Returns the positions in a span of the order that are in the `wanted` part of the text.
pub simd fn Concordance.positions_in(self, span: Span, wanted: Span) -> List<u32> {
  require span.end <= @positions.size
  claim result == @positions.numbers[span.start..span.end].filter(it => wanted.has(it))

  @positions.prefetch_all(span)
  var found = List<u32>.filled(span.length(), 0), kept: Size = 0
  for at in span.start..span.end {
    invariant kept <= at - span.start
    invariant found[..kept] == @positions.numbers[span.start..at].filter(it => wanted.has(it))

    position = @positions.get(at)
    found[kept] = position
    kept += Int(wanted.has(position))
  }

  found.truncate(kept)
  found
}

// Returns the part of `positions` at which the phrase occurs. Its first word has to be in this
// concordance's range, and none can be a section's end.
pub simd fn Concordance.find(self, text: PackedList, phrase: [u32]) -> Span {
  word = phrase[0] - @first_word
  all = Span { start: @word_bounds[word], end: @word_bounds[word + 1] }
  if phrase.size == 1 { return all }

  @prefetch_start(all)
  keys = keys_of(phrase, text)
  if all.length() > common_uses and Label.of(phrase[0], keys) is some(label) {
    if @bookmarks.find(label.hash(), it => it.label == label) is some(found) { return found.span }
  }

  var (starts, ends) = @follow_guides(all, keys)
  while max(starts.length(), ends.length()) > 0 {
    bits = max(max(starts.length(), ends.length()).bit_width() - probe_bits, 0)
    @prefetch_probes(text, samples(starts, bits), samples(ends, bits), bits)
    starts = narrow(starts, bits, at => compare(text, @positions.get(at << bits), keys) < 0)
    ends = narrow(ends, bits, at => compare(text, @positions.get(at << bits), keys) <= 0)
  }

  Span { start: starts.start, end: ends.start }
}

// Starts loading as many steps of a word's search as fit in a few lines of the cache.
inline fn Concordance.prefetch_start(self, all: Span) {
  if all.length() <= few_positions {
    prefetch_guides(@fine_guides, samples(all, fine_bits))
    @positions.prefetch_all(all)
  } else if all.length() <= few_guides << coarse_bits {
    prefetch_guides(@coarse_guides, samples(all, coarse_bits))
  }
}

inline fn prefetch_guides(guides: [u64], range: Span) {
  for at in range.start..range.end by 8 { guides.prefetch(at) }
  guides.prefetch(Int(range.end) - 1)
}

// Returns the positions that are left to search for the start of a phrase's span, and for its end.
inline fn Concordance.follow_guides(self, all: Span, keys: [Key]) -> (Span, Span) {
  Key { words, mask, .. } = keys[0]
  var starts = narrow(all, coarse_bits, at => @coarse_guides[at] & mask < words)
  var ends = narrow(all, coarse_bits, at => @coarse_guides[at] & mask <= words)
  prefetch_guides(@fine_guides, samples(starts, fine_bits))
  prefetch_guides(@fine_guides, samples(ends, fine_bits))
  starts = narrow(starts, fine_bits, at => @fine_guides[at] & mask < words)
  ends = narrow(ends, fine_bits, at => @fine_guides[at] & mask <= words)
  for at in [starts.start, starts.end, ends.start, ends.end] { @positions.prefetch(at) }
  if keys.size == 1 { return (starts, ends) }
  between = Span { start: starts.start, end: ends.end }
  (between, between)
}

inline fn Concordance.prefetch_probes(self, text: PackedList, a: Span, b: Span, bits: Shift) {
  (_, rest) = b.cut_at(a.end)
  for at in rest.start..rest.end { @positions.prefetch(at << bits) }
  for at in a.start..a.end { text.prefetch(@positions.get(at << bits) + 1) }
  for at in rest.start..rest.end { text.prefetch(@positions.get(at << bits) + 1) }
}

// The numbers of the samples in a range, if one position in 2^bits is sampled.
inline fn samples(range: Span, bits: Shift) -> Span {
  rounding = (u32(1) << bits) - 1
  Span { start: (range.start + rounding) >> bits, end: (range.end + rounding) >> bits }
}

// Returns the part of a range between its last sample that's `before`, and its first that isn't.
inline fn narrow(range: Span, bits: Shift, before: fn(u32) -> Bool) -> Span {
  next = Int(samples(range, bits).partition_point(before)) << bits
  Span { start: u32(max(next - (1 << bits) + 1, range.start)), end: u32(min(next, range.end)) }
}

// Returns the phrases of up to `longest` words that have at least `2 * step` uses, and some that
// have over `step`.
pub fn Concordance.common_phrases(self, text: PackedList, step: u32, longest: u32) -> List<Common> {
  var spans = List<Span>(), found = List<Common>()
  for at in 1..@word_bounds.size {
    span = Span { start: @word_bounds[at - 1], end: @word_bounds[at] }
    if span.length() > step { spans.push(span) }
  }

  for length in 1..=longest {
    for span in spans { found.push(Common { span, length }) }
    if length < longest {
      spans = spans.flat_map(span => @common_parts(text, span, length, step))
    }
  }

  found
}

// Takes the span of a phrase of `depth` words, and looks at the next word of every `step`th use.
// Returns the span of each word that it sees twice.
fn Concordance.common_parts(
  self,
  text: PackedList,
  span: Span,
  depth: u32,
  step: u32,
) -> List<Span> {
  probes = List.filled_by(span.length().ceil_div(step), number => {
    at = span.start + u32(number) * step
    (at, @word(text, at, depth))
  })

  probes.chunks_by(((_, word)) => word).filter_map(run => {
    ((first, word), (last, _)) = (run[0], run[run.size - 1])
    if first == last or word == section_end { return none }
    before = Span { start: first - min(step, first - span.start), end: first }
    after = Span { start: last, end: min(last + step, span.end) }
    Span {
      start: before.partition_point(at => @word(text, at, depth) < word),
      end: after.partition_point(at => @word(text, at, depth) == word),
    }
  })
}

inline fn Concordance.word(self, text: PackedList, at: u32, depth: u32) -> u32 {
  text.get(@positions.get(at) + depth)
}
