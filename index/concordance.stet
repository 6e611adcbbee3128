// A text of numbered words, with its positions sorted by the words that follow them. That puts all
// the occurrences of a phrase side by side, so two binary searches find them.

import ./packed_list { PackedList }
import ./span { Span, empty_span }
import ./suffix_array

pub const max_size = suffix_array.max_size

pub type Concordance {
  text: PackedList,
  pub readonly positions: List<u32>,
  word_bounds: List<u32>,  // Where each word's occurrences start in `positions`.
}

pub fn Concordance.new(take text: PackedList) -> Concordance {
  require text.size <= max_size

  words = text.list()
  positions = suffix_array.sort_suffixes(words)
  word_bounds = suffix_array.bucket_bounds(words)
  Concordance { text, positions, word_bounds }
}

// Returns the part of `positions` at which the phrase occurs.
pub fn Concordance.find(self, phrase: [u32]) -> Span {
  require not phrase.is_empty()

  word_end = @word_bounds.get(Int(phrase[0]) + 1) else return empty_span
  word_start = @word_bounds[phrase[0]]
  if phrase.size == 1 { return Span { start: word_start, end: word_end } }

  candidates = @positions[word_start..word_end]
  below = candidates.partition_point(at => compare(@text, at, phrase) < 0)
  matches = candidates[below..].partition_point(at => compare(@text, at, phrase) == 0)
  start = word_start + u32(below)
  Span { start, end: start + u32(matches) }
}

// Returns a number below 0 if the text at `position` sorts before the phrase, and 0 if it matches.
fn compare(text: PackedList, position: u32, phrase: [u32]) -> Int {
  for at, word in phrase {
    if position + u32(at) == text.size { return -1 }
    found = text.get(position + u32(at))
    if found != word { return Int(found) - Int(word) }
  }

  0
}
