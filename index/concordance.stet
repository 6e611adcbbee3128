// The positions of a range of words, sorted by the text that follows them. That puts all the
// occurrences of a phrase side by side, so a search for each end finds them.

import ./packed_list { PackedList, width_for }
import ./span { Span }

pub type Concordance {
  first_word: u32,
  word_bounds: List<u32>,  // Where each word's occurrences start in `positions`.
  pub readonly positions: PackedList,
}

pub fn Concordance.new(
  text: PackedList,
  first_word: u32,
  take word_bounds: List<u32>,
  sorted: [u32],
) -> Concordance {
  Concordance { first_word, word_bounds, positions: PackedList.of(sorted, width_for(text.size)) }
}

// Returns the part of `positions` at which the phrase occurs. Its first word has to be in this
// concordance's range, and none can be a section's end.
pub fn Concordance.find(self, text: PackedList, phrase: [u32]) -> Span {
  word = phrase[0] - @first_word
  all = Span { start: @word_bounds[word], end: @word_bounds[word + 1] }
  if phrase.size == 1 { return all }
  start = all.partition_point(at => compare(text, @positions.get(at), phrase) < 0)
  rest = Span { start, end: all.end }
  Span { start, end: rest.partition_point(at => compare(text, @positions.get(at), phrase) == 0) }
}

// Returns a number below 0 if the text at `position` sorts before the phrase, and 0 if it matches.
fn compare(text: PackedList, position: u32, phrase: [u32]) -> Int {
  for at, word in phrase {
    found = text.get(position + u32(at))
    if found != word { return Int(found) - Int(word) }
  }

  0
}
