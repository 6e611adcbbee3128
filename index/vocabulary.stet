// Gives each different word a number.

import ./words

// This follows every section in the numbered text. No phrase contains it, so none can cross it.
pub const section_end: u32 = 0

pub type Vocabulary { numbers: Map<Text, u32> }
  claim every _, number in @numbers { number != section_end }

pub fn Vocabulary.new() -> Vocabulary { Vocabulary { numbers: Map() } }

// Returns a word's number, giving it the next one if it's new.
pub fn Vocabulary.add(edit self, word: Str) -> u32 {
  claim result != section_end

  @numbers.get_or_insert(word, u32(@numbers.size + 1))
}

// Adds the words of `other`, and returns a table from their numbers there to their numbers here.
pub fn Vocabulary.add_all(edit self, other: Vocabulary) -> List<u32> {
  var renumbered = List.filled(other.numbers.size + 1, section_end)
  for word, number in other.numbers { renumbered[number] = @add(word) }
  renumbered
}

// Returns the numbers of a phrase's words, or none if one of them was never added.
pub fn Vocabulary.look_up(self, phrase: Str) -> List<u32>? {
  claim if result is some(found) { not found.has(section_end) }

  var numbers = List<u32>()
  for word in words.split(phrase) { numbers.push(try @numbers.get(word)) }
  numbers
}
