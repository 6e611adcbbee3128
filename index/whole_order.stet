// Every position of a text, in order. Nothing is proved about ./suffix_array, so its order is
// checked, in linear time, and the check is proved.

part proofs/whole_order

import parallel
import ./packed_list { item }
import ./span { Span }
import ./suffix_array
import ./text_order { are_in_order, in_order }
import ./vocabulary { section_end }
import ./word_positions { are_listed_by_word, are_word_bounds, words_at }

// The order is checked in pieces of this size, on every core.
const piece_size = 1 << 14

// How many entries ahead the check starts loading the rank that it will write.
const lookahead = 32

pub type WholeOrder {
  positions: List<u32>,
  word_bounds: List<u32>,
  pub readonly text: ProofOnly<List<u32>>,
}
  claim has_each_position(@positions, @text.size) and are_in_order(@text, @positions)
  claim are_word_bounds(@word_bounds, 0, words_at(@text, @positions))

pub fn WholeOrder.new(text: [u32]) -> WholeOrder {
  claim result.text == text

  (positions, word_bounds) = (suffix_array.sort_suffixes(text), suffix_array.bucket_bounds(text))
  if not is_suffix_order(text, positions) { panic("the suffixes are out of order") }
  if not are_bounds(text, positions, word_bounds) { panic("a word has the wrong bounds") }
  WholeOrder { positions, word_bounds, text: proof_only(text) }
}

// Returns the positions of a range of words, and where each word's start and end among them.
pub fn WholeOrder.part(self, words: Span) -> (List<u32>, List<u32>) {
  require section_end < words.start, words.end < @word_bounds.size
  claim are_listed_by_word(result.0, result.1, @text, words) and are_in_order(@text, result.0)

  (start, end) = (@word_bounds[words.start], @word_bounds[words.end])
  positions = copy @positions[start..end]
  proof part_has_its_words(self, words)
  (positions, @word_bounds[words.start..words.end + 1].map(bound => bound - start))
}

// A suffix sorts by its first word, and then by the rank of the suffix after that word.
fn is_suffix_order(text: [u32], order: [u32]) -> Bool {
  claim if result {
    has_each_position(order, text.size) and are_in_order(text, order)
  }

  var ranks = List<u32>.filled(text.size + 1, 0)
  for at, position in order {
    if order.get(at + lookahead) is some(ahead) { ranks.prefetch(ahead) }
    if position >= text.size { return false }
    ranks[position] = u32(at + 1)
  }

  if ranks[..text.size].has(0) { return false }
  pieces = parallel.filled_by(order.size.ceil_div(piece_size), piece => {
    keys_rise(text, ranks, order, piece * piece_size)
  })

  if pieces.has(false) { return false }
  prove every at in 1..order.size { rises_at(text, ranks, order, at) } by {
    prove pieces[(at - 1) / piece_size]
  }

  proof rising_keys_sort(text, ranks, order)
  true
}

fn keys_rise(text: [u32], ranks: [u32], order: [u32], start: Size) -> Bool {
  spec last = min(start + piece_size, order.size - 1)
  claim if result {
    every at in start + 1..=last { rises_at(text, ranks, order, at) }
  }

  keys = order[start..].first_items(piece_size + 1)
    .map(it => u64(text[it]) * (1 << 32) + ranks[Int(it) + 1])
  every at in 1..keys.size { keys[at - 1] < keys[at] }
}

fn are_bounds(text: [u32], order: [u32], bounds: [u32]) -> Bool {
  claim if result and are_in_order(text, order) {
    are_word_bounds(bounds, 0, words_at(text, order))
  }

  for word, bound in bounds {
    if bound > order.size { return false }
    if bound > 0 and text[order[bound - 1]] >= word { return false }
    if bound < order.size and text[order[bound]] < word { return false }
  }

  bounds.first() == 0 and bounds[bounds.size - 1] == order.size
}
