// A text of numbered words, with its positions sorted by the words that follow them. That puts all
// the occurrences of a phrase side by side, so two binary searches find them.

import ./span { Span, empty_span }
import ./suffix_array

pub const max_size = suffix_array.max_size

pub type Concordance {
  text: List<u32>,
  pub readonly positions: List<u32>,
  word_bounds: List<u32>,  // Where each word's occurrences start in `positions`.
}

pub fn Concordance.new(take text: List<u32>) -> Concordance {
  require text.size <= max_size

  positions = suffix_array.sort_suffixes(text)
  word_bounds = suffix_array.bucket_bounds(text)
  Concordance { text, positions, word_bounds }
}

// Returns the part of `positions` at which the phrase occurs.
pub fn Concordance.find(self, phrase: [u32]) -> Span {
  require not phrase.is_empty()

  word_end = @word_bounds.get(Int(phrase[0]) + 1) else return empty_span
  word_start = @word_bounds[phrase[0]]
  if phrase.size == 1 { return Span { start: word_start, end: word_end } }

  candidates = @positions[word_start..word_end]
  below = candidates.partition_point(at => @text[at..].first_items(phrase.size) < phrase)
  matches = candidates[below..].partition_point(at => @text[at..].starts_with(phrase))
  start = word_start + u32(below)
  Span { start, end: start + u32(matches) }
}
