import random
import ./suffix_array

// With so few words, a generated phrase often occurs.
type Word = u32 where it <= 3
type PhraseWord = u32 where 1 <= it <= 3
type Phrase = List<PhraseWord> where 1 <= it.size <= 4

fn occurrences(words: [u32], phrase: [u32]) -> List<u32> {
  // As in a transcript, the last section is closed.
  closed = words.list() + [0]
  var bounds = suffix_array.bucket_bounds(closed)
  bounds.grow_to(5, u32(closed.size))
  text = PackedList.of(closed, 2)
  concordance = Concordance.new(text, 0, bounds, suffix_array.sort_suffixes(closed))
  span = concordance.find(text, phrase)
  concordance.positions.list()[span.start..span.end].sorted()
}

test occurrences {
  [1, 2, 1, 2, 1], [1, 2, 1] => [0, 2]
  [1, 2], [1, 2, 3]          => []
  [1, 3], [2]                => []
  [], [1]                    => []
}

test "it finds what a scan of the text finds" (words: List<Word>, wanted: Phrase) {
  text = words.map(word => u32(word))
  phrase = wanted.map(word => u32(word))
  positions = List.filled_by(text.size, at => u32(at))
  expect occurrences(text, phrase) == positions.filter(at => text[at..].starts_with(phrase))
}

test "so it does in a text with many guides, for long phrases, and with bookmarks" {
  var rng = random.new(1)
  words = List.filled_by(5000, _ => u32(if rng.chance(0.8) { 1 } else { rng.below(4) })) + [0]
  text = PackedList.of(words, each(18, 32))
  sorted = suffix_array.sort_suffixes(words)
  var concordance = Concordance.new(text, 0, suffix_array.bucket_bounds(words), sorted)
  if each(false, true) {
    common = concordance.common_phrases(text, step: 300, longest: 8)
    concordance.set_bookmarks(text, common)
  }

  for _ in 0..100 {
    phrase = List.filled_by(rng.between(1, 9), _ => u32([1, 1, 1, 1, 2, 3][rng.below(6)]))
    span = concordance.find(text, phrase)
    expect sorted[span.start..span.end] == sorted.filter(at => words[at..].starts_with(phrase))
  }
}

test "the common spans are those of phrases, and include all with enough uses" (seed: u32) {
  var rng = random.new(seed)
  words = List.filled_by(rng.below(300), _ => u32(rng.below(3))) + [2, 0]
  text = PackedList.of(words, 2)
  bounds = suffix_array.bucket_bounds(words)[1..]
  concordance = Concordance.new(text, 1, bounds, suffix_array.sort_suffixes(words))
  phrases: List<List<u32>> = [[1], [2], [1, 1], [1, 2], [2, 1], [2, 2]]
  spans = phrases.map(phrase => concordance.find(text, phrase))
  step = u32(rng.between(1, 20))
  common = concordance.common_phrases(text, step, longest: 2).map(it => it.span)
  expect common.all(span => spans.has(span) and span.length() > step)
  expect spans.all(span => span.length() < 2 * step or common.has(span))
}
