// What it means to list the positions of a range of words, a word at a time.

import ./packed_list { item }
import ./span { Span }

pub spec fn words_at(text: [u32], positions: [u32]) -> [u32] { positions.map(it => item(text, it)) }

// Whether the list has each position of those words once, and no others.
pub spec fn are_positions_of(positions: [u32], text: [u32], words: Span) -> Bool {
  every it: u32 { positions.count_of(it) == Int(words.has(item(text, it))) }
}

// Whether each of the words from `first_word` on starts at its bound, and the last bound ends them.
pub spec fn are_word_bounds(bounds: [u32], first_word: Int, words: [u32]) -> Bool {
  bounds.first() == 0 and bounds[bounds.size - 1] == words.size and every number, bound in bounds {
    bound <= words.size
      and every at, word in words { (bound <= at) == (first_word + number <= word) }
  }
}

pub spec fn are_listed_by_word(positions: [u32], bounds: [u32], text: [u32], words: Span) -> Bool {
  are_positions_of(positions, text, words)
    and bounds.size == words.length() + 1
    and are_word_bounds(bounds, words.start, words_at(text, positions))
}
