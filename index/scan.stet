// Finds the uses of a phrase in one act, by reading through its numbered text.

part proofs/scan

import ./marks { marks_in }
import ./occurrences { occurs_at }
import ./vocabulary { section_end }

// Where a use starts: its section in the act, and its first word in that section. Both are from 0.
pub data Spot { section: u32, word: u32 }

// The positions at which the phrase starts, found by trying each.
pub spec fn plain_starts(phrase: [u32], text: [u32]) -> [Int] {
  range_list(0, text.size).filter(it => occurs_at(text, phrase, it))
}

pub spec fn section_at(text: [u32], position: Int) -> Int {
  marks_in(text[..position.clamp(0, text.size)])
}

// The number of words since the last mark.
pub spec fn word_at(text: [u32], position: Int) -> Int {
  if position <= 0 or text.get(position - 1) == section_end { return 0 }
  word_at(text, position - 1) + 1
}

pub spec fn Spot.is_at(self, text: [u32], position: Int) -> Bool {
  @section == section_at(text, position) and @word == word_at(text, position)
}

pub spec fn are_spots_at(spots: [Spot], text: [u32], positions: [Int]) -> Bool {
  spots.size == positions.size and every at, spot in spots { spot.is_at(text, positions[at]) }
}

// Returns the spot of each use, in reading order. `text` has a mark after each section.
pub fn spots_of(phrase: [u32], text: [u32]) -> List<Spot> {
  require not phrase.is_empty()
  claim are_spots_at(result, text, plain_starts(phrase, text))

  starts = starts_of(phrase, text)
  var spots = List<Spot>(), spot = Spot { section: 0, word: 0 }, at: Size = 0
  for done, start in starts {
    invariant are_spots_at(spots, text, starts[..done]) and spot.is_at(text, at)
    invariant at == if done == 0 { 0 } else { starts[done - 1] }

    while at < start {
      invariant at <= start and spot.is_at(text, at)

      spot = spot.after(text[at])
      at += 1
    }

    spots.push(spot)
  }

  spots
}

fn Spot.after(self, number: u32) -> Spot {
  if number == section_end { return Spot { section: @section + 1, word: 0 } }
  Spot { section: @section, word: @word + 1 }
}

// This is the search of Knuth, Morris and Pratt. Trying each position in turn would take minutes to
// find a long run of one word in a longer one.
fn starts_of(phrase: [u32], text: [u32]) -> List<Int> {
  require not phrase.is_empty()
  claim result == plain_starts(phrase, text)

  borders = borders_of(phrase)
  var starts = List<Int>(), matched: Size = 0
  for at, number in text {
    // No more of the phrase than this could still turn out to be a use.
    invariant is_longest_match(text[..at], phrase, matched)
    invariant starts == starts_ending_by(phrase, text, at)

    matched = advance(phrase, borders, proof_only(text[..at]), matched, number)
    prove text[..at + 1] == text[..at] + [number]
    proof whole_match_is_use(text, phrase, at + 1)
    if matched == phrase.size { starts.push(at + 1 - phrase.size) }
  }

  proof no_use_runs_off_the_end(phrase, text)
  starts
}

// For each word of the phrase, returns how many words up to it repeat the phrase's start. The
// repeat may overlap the start, but can't be the start itself.
fn borders_of(phrase: [u32]) -> List<Size> {
  require not phrase.is_empty()
  claim result.size == phrase.size and are_borders(result, phrase)

  var borders: List<Size> = [0]
  for at in 1..phrase.size {
    invariant borders.size == at and are_borders(borders, phrase)

    borders.push(advance(phrase, borders, proof_only(phrase[1..at]), borders[at - 1], phrase[at]))
  }

  borders
}

// Takes how many of the phrase's first words a text ends with, and returns that after `next`.
inline fn advance(
  phrase: [u32],
  borders: [Size],
  text: ProofOnly<List<u32>>,
  matched: Size,
  next: u32,
) -> Size {
  proved require are_borders(borders, phrase), is_longest_match(text, phrase, matched)
  claim is_longest_match(text + [next], phrase, result)

  prove every longer in matched + 2..=phrase.size {
    not is_match(text + [next], phrase, longer)
  } by {
    match_grows(text, next, phrase, longer)
  }

  var length = matched
  while length > 0 and phrase.get(length) != next {
    invariant length <= matched and is_match(text, phrase, length)
    invariant every longer in length + 2..=phrase.size {
      not is_match(text + [next], phrase, longer)
    }

    border = borders[length - 1]
    proof match_shrinks(text, phrase, length, border)
    prove every longer in border + 2..=length { not is_match(text + [next], phrase, longer) } by {
      match_grows(text, next, phrase, longer)
      match_shrinks(text, phrase, length, longer - 1)
    }

    proof match_grows(text, next, phrase, length + 1)
    length = border
  }

  proof match_grows(text, next, phrase, length + 1)
  if phrase[length] == next { length + 1 } else { 0 }
}
