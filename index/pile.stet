// Deals the text's positions into piles by their words. Each pile has a range of words, and every
// position of those, so it can be sorted and indexed without a look at any other.

import parallel
import ./packed_list { PackedList }
import ./span { Span }
import ./vocabulary { section_end }

// A pile should fit the cache, and so should the ends of all of them while they're dealt.
const usual_pile_count = 256

// A *card* is a position's offset in its stretch of the text, below its word's place in the pile.
const offset_bits = 20
const stretch_size = 1 << offset_bits
const most_words = 1 << (32 - offset_bits)

// The piles are planned from one position in this many.
const sample_step = 251

pub type Pile { pub readonly words: Span, stretches: List<List<u32>> }

// Every word of the text is below `word_count`. A pile is only closed once it has about `least`
// positions, or `most_words`. The ends of sections aren't dealt, as no phrase starts there.
pub fn deal(text: PackedList, word_count: Size, least: Size) -> List<Pile> {
  plans = plan(text, word_count, max(Int(text.size) / usual_pile_count, least))

  // A word's card with the number of its pile, for now, in place of the offset.
  var labels = List<u32>.filled(word_count, 0)
  for number, (words, _) in plans {
    for word in words.start..words.end {
      labels[word] = ((word - words.start) << offset_bits) | u32(number)
    }
  }

  var hands = parallel.filled_by(Int(text.size).ceil_div(stretch_size), stretch => {
    start = stretch * stretch_size
    size = min(stretch_size, text.size - start)
    var hand = plans.map(((_, expected)) => with_room_for(expected * size / text.size))
    deal_stretch(text, Span { start: u32(start), end: u32(start + size) }, labels, edit hand)
    hand
  })

  List.filled_by(plans.size, number => {
    var stretches = List<List<u32>>()
    for edit hand in hands { stretches.push(hand[number].take()) }
    Pile { words: plans[number].0, stretches }
  })
}

// Returns each pile's words, and about how many positions they have.
fn plan(text: PackedList, word_count: Size, wanted: Size) -> List<(Span, Size)> {
  var sampled = List<u32>.filled(word_count, 0)
  for position in 0..text.size by sample_step { sampled[text.get(position)] += 1 }

  var plans = List<(Span, Size)>(), start = section_end + 1, expected: Size = 0
  for word in section_end + 1..u32(word_count) {
    expected += Int(sampled[word]) * sample_step
    end = word + 1

    // A very common word gets a pile to itself.
    next_expected = Int(sampled.get(end) else 0) * sample_step
    if max(expected, next_expected) >= wanted or end - start == most_words or end == word_count {
      plans.push((Span { start, end }, expected))
      (start, expected) = (end, 0)
    }
  }

  plans
}

fn with_room_for(expected: Size) -> List<u32> {
  var cards = List<u32>()
  cards.reserve_exact(expected + expected / 8)
  cards
}

simd fn deal_stretch(text: PackedList, stretch: Span, labels: [u32], edit hand: [List<u32>]) {
  for offset in 0..stretch.length() {
    word = text.get(stretch.start + offset)
    if word == section_end { continue }
    label = labels[word]
    hand[label % stretch_size].push((label & ~u32(stretch_size - 1)) | offset)
  }
}

// Empties the pile. Returns its positions by word, and where each word's start and end among them.
pub simd fn Pile.take_positions(edit self) -> (List<u32>, List<u32>) {
  if @words.length() == 1 { return @take_one_word() }
  var bounds = List<u32>.filled(@words.length() + 1, 0)
  for cards in @stretches {
    for card in cards { bounds[(card >> offset_bits) + 1] += 1 }
  }

  for at in 1..bounds.size { bounds[at] += bounds[at - 1] }
  var positions = List<u32>.filled(bounds[bounds.size - 1], 0), next = copy bounds
  for stretch, cards in @stretches.take() {
    start = u32(stretch * stretch_size)
    for card in cards {
      edit slot = next[card >> offset_bits]
      positions[slot] = start | (card % stretch_size)
      slot += 1
    }
  }

  (positions, bounds)
}

simd fn Pile.take_one_word(edit self) -> (List<u32>, List<u32>) {
  size = @stretches.sum(cards => cards.size)
  var positions = List<u32>()
  positions.reserve_exact(size)
  for stretch, cards in @stretches.take() {
    start = u32(stretch * stretch_size)
    for card in cards { positions.push(start | card) }
  }

  (positions, [0, u32(size)])
}
