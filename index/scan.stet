// Finds the uses of a phrase in one act, by reading through its numbered text.

import ./vocabulary { section_end }

// Where a use starts: its section in the act, and its first word in that section. Both are from 0.
pub data Spot { section: u32, word: u32 }

// Returns the spot of each use, in reading order. `text` has a mark after each section.
pub fn spots_of(phrase: [u32], text: [u32]) -> List<Spot> {
  require not phrase.is_empty()

  var spots = List<Spot>(), spot = Spot { section: 0, word: 0 }, at: Size = 0
  for start in starts_of(phrase, text) {
    while at < start {
      spot = spot.after(text[at])
      at += 1
    }

    spots.push(spot)
  }

  spots
}

fn Spot.after(self, number: u32) -> Spot {
  if number == section_end { return Spot { section: @section + 1, word: 0 } }
  Spot { section: @section, word: @word + 1 }
}

// This is the search of Knuth, Morris and Pratt. Trying each position in turn would take minutes to
// find a long run of one word in a longer one.
fn starts_of(phrase: [u32], text: [u32]) -> List<Int> {
  require not phrase.is_empty()

  borders = borders_of(phrase)
  var starts = List<Int>(), matched: Size = 0
  for at, number in text {
    matched = advance(phrase, borders, matched, number)
    if matched == phrase.size { starts.push(at + 1 - phrase.size) }
  }

  starts
}

// For each word of the phrase, returns how many words up to it repeat the phrase's start. The
// repeat may overlap the start, but can't be the start itself.
fn borders_of(phrase: [u32]) -> List<Size> {
  require not phrase.is_empty()

  var borders: List<Size> = [0]
  for at in 1..phrase.size {
    borders.push(advance(phrase, borders, borders[at - 1], phrase[at]))
  }

  borders
}

// Takes how many of the phrase's first words a text ends with, and returns that after `next`.
inline fn advance(phrase: [u32], borders: [Size], matched: Size, next: u32) -> Size {
  var length = matched
  while length > 0 and phrase.get(length) != next { length = borders[length - 1] }
  if phrase[length] == next { length + 1 } else { 0 }
}
