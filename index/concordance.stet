// The positions of a range of words, sorted by the text that follows them. That puts all the
// occurrences of a phrase side by side, so a search for each end finds them.
//
// A search spends its time waiting for memory. So it first narrows its range by *guides*, which are
// like the words at the top of a dictionary's pages, and then loads many positions' text at once.

part proofs/concordance

import ./fixed_table { FixedTable }
import ./occurrences { occurs_at }
import ./packed_list { PackedList, all_fit, item, width_for }
import ./phrase_key { Key, Label, are_keys_of, compare, keys_of, offset_of }
import ./span { Span }
import ./text_order { order, order_joins, sign_of }
import ./vocabulary { section_end }
import ./word_positions { are_listed_by_word, words_at }

// One position in 2^n has a guide of each kind.
const coarse_bits = 9
const fine_bits = 4

// A round of the search looks at the text of up to 2^n positions for each end.
const probe_bits = 4

// Each of these fills about eight lines of the cache.
const few_positions = 128
const few_guides = 64

// While guides are made, the text for this many more is already loading.
const guides_ahead = 16

// A phrase with more uses than this may be taken for *common*, and one with twice as many is.
pub const common_uses = 128

type Shift = Int where 0 <= it < 32

// An edge of a phrase's span. The text before it compares with the phrase as less than `Int(edge)`.
type Edge = start | end

pub type Concordance {
  pub readonly first_word: u32,
  pub readonly word_bounds: List<u32>,  // Where each word's occurrences start in `positions`.
  coarse_guides: List<u64>,  // A guide is the window of text after a position's own word.
  fine_guides: List<u64>,
  pub readonly positions: PackedList,
  bookmarks: FixedTable<Bookmark>,
  pub readonly text: ProofOnly<PackedList>,
}
  claim is_sorted(@positions.numbers, @text.numbers, @first_word, @word_bounds)
  claim are_guides(@coarse_guides, coarse_bits, @text, @positions.numbers)
  claim are_guides(@fine_guides, fine_bits, @text, @positions.numbers)
  claim every slot in @bookmarks.entries() {
    if slot is some(it) {
      it.is_right(@text, @positions.numbers, @first_word, @word_bounds)
    }
  }

// Whether these are all the positions of the words that have bounds, in order.
pub spec fn is_sorted(positions: [u32], text: [u32], first_word: u32, bounds: [u32]) -> Bool {
  end = u32.of(first_word + bounds.size - 1) else return false
  bounds.size > 0
    and are_listed_by_word(positions, bounds, text, Span { start: first_word, end })
    and text_order.are_in_order(text, positions)
}

spec fn Concordance.has_word(self, word: u32) -> Bool {
  @first_word <= word < @first_word + @word_bounds.size - 1
}

// Whether the span has each position of the phrase once, and no others.
pub spec fn Concordance.has_uses_at(self, span: Span, phrase: [u32]) -> Bool {
  span.end <= @positions.size and every it: u32 {
    @positions.numbers[span.start..span.end].count_of(it)
      == Int(occurs_at(@text.numbers, phrase, it))
  }
}

// The span of a common phrase that has one or two keys, so that it needs no search.
type Bookmark { label: Label, span: Span, phrase: ProofOnly<List<u32>> }

// A phrase of `length` words, and where it occurs.
pub data Common { span: Span, length: u32 }

pub fn Concordance.new(
  text: PackedList,
  first_word: u32,
  take word_bounds: List<u32>,
  sorted: [u32],
) -> Concordance {
  proved require is_sorted(sorted, text.numbers, first_word, word_bounds)
  claim result.positions.numbers == sorted and identical(result.text, text)
  claim result.first_word == first_word and result.word_bounds == word_bounds

  fine_guides = List.filled_by(sorted.size.ceil_div(1 << fine_bits), at => {
    if sorted.get((at + guides_ahead) << fine_bits) is some(ahead) { text.prefetch(ahead + 1) }
    text.window(sorted[at << fine_bits] + 1)
  })

  step = 1 << (coarse_bits - fine_bits)
  coarse_guides = List.filled_by(fine_guides.size.ceil_div(step), at => fine_guides[at * step])
  positions = PackedList.of(sorted, width_for(text.size))
  bookmarks = table_of([])
  Concordance {
    first_word,
    word_bounds,
    coarse_guides,
    fine_guides,
    positions,
    bookmarks,
    text: proof_only(text),
  }
}

fn table_of(bookmarks: [Bookmark]) -> FixedTable<Bookmark> {
  FixedTable.new(bookmarks, bookmark => bookmark.label.hash())
}

pub fn Concordance.set_bookmarks(edit self, text: PackedList, phrases: [Common]) {
  proved require identical(text, @text)

  @bookmarks = table_of(phrases.filter_map(common => @bookmark(text, common)))
}

// Nothing is proved about how the common phrases were found, so this checks the ends of the span.
fn Concordance.bookmark(self, text: PackedList, common: Common) -> Bookmark? {
  claim if result is some(it) {
    it.is_right(text, @positions.numbers, @first_word, @word_bounds)
  }

  Common { span, length } = common
  if length <= 1 { return none }
  phrase = List.filled_by(length, depth => @word(text, span.start, u32(depth)))
  keys = keys_of(phrase, text)
  label = try Label.of(phrase[0], keys)
  proof phrase_key.label_spells_phrase(label, keys, phrase, text.width)
  all = @span_of(phrase[0])
  words: ProofOnly<List<u32>> = proof_only(phrase)
  is_exact = not phrase.has(section_end)
    and all.start <= span.start < span.end <= all.end
    and @compare(text, span.start, keys, words) == 0
    and @compare(text, span.end - 1, keys, words) == 0
    and (span.start == all.start or @compare(text, span.start - 1, keys, words) < 0)
    and (span.end == all.end or @compare(text, span.end, keys, words) > 0)
  if not is_exact { panic("a common phrase has the wrong span") }
  Bookmark { label, span, phrase: words }
}

inline fn Concordance.span_of(self, word: u32) -> Span {
  Span { start: @word_bounds[word - @first_word], end: @word_bounds[word - @first_word + 1] }
}

inline fn Concordance.compare(
  self,
  text: PackedList,
  at: u32,
  keys: [Key],
  phrase: ProofOnly<List<u32>>,
) -> Int {
  claim if are_keys_of(keys, phrase, phrase.size, text.width) {
    sign_of(result, 0)
      == order(text.numbers, item(@positions.numbers, at) + 1, phrase, 1, phrase.size - 1)
  }

  compare(text, @positions.get(at), keys, phrase)
}

// Returns the positions in a span of the order that are in the `wanted` part of the text.
pub simd fn Concordance.positions_in(self, span: Span, wanted: Span) -> List<u32> {
  require span.end <= @positions.size

  // No question may list a common phrase's uses. This isn't `few_uses`, so that raising that fails.
  proved require span.length() <= 512
  claim result == @positions.numbers[span.start..span.end].filter(it => wanted.has(it))

  @positions.prefetch_all(span)
  var found = List<u32>.filled(span.length(), 0), kept: Size = 0
  for at in span.start..span.end {
    invariant found[..kept] == @positions.numbers[span.start..at].filter(it => wanted.has(it))

    position = @positions.get(at)
    found[kept] = position
    kept += Int(wanted.has(position))
  }

  found.truncate(kept)
  found
}

// Returns the part of `positions` at which the phrase occurs. Its first word has to be in this
// concordance's range.
pub fn Concordance.find(self, text: PackedList, phrase: [u32]) -> Span {
  proved require identical(text, @text), all_fit(phrase, text.width), not phrase.has(section_end)
  claim @has_uses_at(result, phrase)

  span = @search(text, phrase)
  proof edges_hold_every_use(self, phrase, span)
  span
}

simd fn Concordance.search(self, text: PackedList, phrase: [u32]) -> Span {
  proved require identical(text, @text), all_fit(phrase, text.width), not phrase.has(section_end)
  spec search = @search_for(phrase)
  claim phrase.size > 0 and @has_word(phrase[0]) and search.ends_at(result)

  all = @span_of(phrase[0])
  if phrase.size == 1 { return all }

  @prefetch_start(all)
  keys = keys_of(phrase, text)
  if all.length() > common_uses and Label.of(phrase[0], keys) is some(label) {
    if @bookmarks.find(label.hash(), it => it.label == label) is some(found) {
      proof phrase_key.label_spells_phrase(label, keys, phrase, text.width)
      proof phrase_key.label_spells_one_phrase(label, phrase, found.phrase, text.width)
      return found.span
    }
  }

  words: ProofOnly<List<u32>> = proof_only(phrase)
  var (starts, ends) = @follow_guides(all, keys, words)
  while max(starts.length(), ends.length()) > 0 {
    // Each range still has its edge of the span in it.
    invariant search.is_between(starts, ends, phrase.size)

    bits = max(max(starts.length(), ends.length()).bit_width() - probe_bits, 0)
    @prefetch_probes(text, samples(starts, bits), samples(ends, bits), bits)
    starts = @narrow_by_text(text, starts, :start, bits, keys, words)
    ends = @narrow_by_text(text, ends, :end, bits, keys, words)
  }

  Span { start: starts.start, end: ends.start }
}

// Starts loading as many steps of a word's search as fit in a few lines of the cache.
inline fn Concordance.prefetch_start(self, all: Span) {
  if all.length() <= few_positions {
    prefetch_guides(@fine_guides, samples(all, fine_bits))
    @positions.prefetch_all(all)
  } else if all.length() <= few_guides << coarse_bits {
    prefetch_guides(@coarse_guides, samples(all, coarse_bits))
  }
}

inline fn prefetch_guides(guides: [u64], range: Span) {
  for at in range.start..range.end by 8 { guides.prefetch(at) }
  guides.prefetch(Int(range.end) - 1)
}

// Returns the positions that are left to search for the start of a phrase's span, and for its end.
inline fn Concordance.follow_guides(
  self,
  all: Span,
  keys: [Key],
  phrase: ProofOnly<List<u32>>,
) -> (Span, Span) {
  spec search = @search_for(phrase)
  proved require phrase.size > 1,
    are_keys_of(keys, phrase, phrase.size, @text.width),
    all.start == search.start,
    all.end == search.end
  claim search.is_between(result.0, result.1, phrase.size)

  spec length = offset_of(keys, 1, phrase.size)
  proof guides_follow_order(self, @coarse_guides, coarse_bits, keys[0], phrase, length)
  proof guides_follow_order(self, @fine_guides, fine_bits, keys[0], phrase, length)
  key = keys[0]
  var starts = narrow_by_guides(@coarse_guides, all, :start, coarse_bits, key)
  var ends = narrow_by_guides(@coarse_guides, all, :end, coarse_bits, key)
  prove search.is_between(starts, ends, length)
  prefetch_guides(@fine_guides, samples(starts, fine_bits))
  prefetch_guides(@fine_guides, samples(ends, fine_bits))
  starts = narrow_by_guides(@fine_guides, starts, :start, fine_bits, key)
  ends = narrow_by_guides(@fine_guides, ends, :end, fine_bits, key)
  for at in [starts.start, starts.end, ends.start, ends.end] { @positions.prefetch(at) }
  if keys.size == 1 { return (starts, ends) }
  between = Span { start: starts.start, end: ends.end }
  proof more_words_narrow_it(search, starts, ends, length)
  (between, between)
}

inline fn Concordance.prefetch_probes(self, text: PackedList, a: Span, b: Span, bits: Shift) {
  (_, rest) = b.cut_at(a.end)
  for at in rest.start..rest.end { @positions.prefetch(at << bits) }
  for at in a.start..a.end { text.prefetch(@positions.get(at << bits) + 1) }
  for at in rest.start..rest.end { text.prefetch(@positions.get(at << bits) + 1) }
}

// The numbers of the samples in a range, if one position in 2^bits is sampled.
inline fn samples(range: Span, bits: Shift) -> Span {
  claim (result.start - 1) << bits < range.start and range.end <= Int(result.end) << bits

  rounding = (u32(1) << bits) - 1
  Span { start: (range.start + rounding) >> bits, end: (range.end + rounding) >> bits }
}

// Each of these returns the part of a range that lies between the samples on either side of an
// edge.
inline fn narrow_by_guides(guides: [u64], range: Span, edge: Edge, bits: Shift, key: Key) -> Span {
  claim range.start <= result.start and result.end <= range.end
  claim result.start == range.start
    or guide_order(guides, bits, key, result.start - 1) is some(it) and it < Int(edge)
  claim result.end == range.end
    or guide_order(guides, bits, key, result.end) is some(it) and it >= Int(edge)

  next = samples(range, bits).partition_point(at => {
    words = guides[at] & key.mask
    if edge is :start { words < key.words } else { words <= key.words }
  })

  up_to_sample(range, next, bits)
}

inline fn Concordance.narrow_by_text(
  self,
  text: PackedList,
  range: Span,
  edge: Edge,
  bits: Shift,
  keys: [Key],
  phrase: ProofOnly<List<u32>>,
) -> Span {
  proved require identical(text, @text), are_keys_of(keys, phrase, phrase.size, text.width)
  proved require @search_for(phrase).brackets(range, Int(edge), phrase.size)
  claim @search_for(phrase).brackets(result, Int(edge), phrase.size)

  // This is `Span.partition_point`, whose claims can't be used of a test that may panic.
  all = samples(range, bits)
  var first = Int(all.start), left = Int(all.length())
  while left > 0 {
    spec search = @search_for(phrase)

    invariant all.start <= first and 0 <= left and first + left <= all.end
    invariant first == all.start
      or search.is_before(edge, (first - 1) << bits)
      or (left > 0 and search.is_before(edge, first << bits))
    invariant first + left == all.end or not search.is_before(edge, (first + left) << bits)

    half = left / 2
    is_before = @compare(text, u32(first + half) << bits, keys, phrase) < Int(edge)
    first += (left - half) * Int(is_before)
    left = half
  }

  up_to_sample(range, u32(first), bits)
}

// Returns the part of a range between a sample and the one before it.
inline fn up_to_sample(range: Span, sample: u32, bits: Shift) -> Span {
  claim result.start == max(((sample - 1) << bits) + 1, range.start)
    and result.end == min(Int(sample) << bits, range.end)

  next = Int(sample) << bits
  Span { start: u32(max(next - (1 << bits) + 1, range.start)), end: u32(min(next, range.end)) }
}

// Returns the phrases of up to `longest` words that have at least `2 * step` uses, and some that
// have over `step`.
pub fn Concordance.common_phrases(self, text: PackedList, step: u32, longest: u32) -> List<Common> {
  var spans = List<Span>(), found = List<Common>()
  for at in 1..@word_bounds.size {
    span = Span { start: @word_bounds[at - 1], end: @word_bounds[at] }
    if span.length() > step { spans.push(span) }
  }

  for length in 1..=longest {
    for span in spans { found.push(Common { span, length }) }
    if length < longest {
      spans = spans.flat_map(span => @common_parts(text, span, length, step))
    }
  }

  found
}

// Takes the span of a phrase of `depth` words, and looks at the next word of every `step`th use.
// Returns the span of each word that it sees twice.
fn Concordance.common_parts(
  self,
  text: PackedList,
  span: Span,
  depth: u32,
  step: u32,
) -> List<Span> {
  probes = List.filled_by(span.length().ceil_div(step), number => {
    at = span.start + u32(number) * step
    (at, @word(text, at, depth))
  })

  probes.chunks_by(((_, word)) => word).filter_map(run => {
    ((first, word), (last, _)) = (run[0], run[run.size - 1])
    if first == last or word == section_end { return none }
    before = Span { start: first - min(step, first - span.start), end: first }
    after = Span { start: last, end: min(last + step, span.end) }
    Span {
      start: before.partition_point(at => @word(text, at, depth) < word),
      end: after.partition_point(at => @word(text, at, depth) == word),
    }
  })
}

inline fn Concordance.word(self, text: PackedList, at: u32, depth: u32) -> u32 {
  claim result < 1 << text.width

  text.get(@positions.get(at) + depth)
}
