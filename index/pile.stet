// Deals the text's positions into piles by their words. Each pile has a range of words, and every
// position of those, so it can be sorted and indexed without a look at any other.

part proofs/pile

import parallel
import ./packed_list { PackedList, item }
import ./span { Span }
import ./vocabulary { section_end }
import ./word_positions { are_listed_by_word, are_positions_of }

// A pile should fit the cache, and so should the ends of all of them while they're dealt.
const usual_pile_count = 256

// A *card* is a position's offset in its stretch of the text, below its word's place in the pile.
const offset_bits = 20
const stretch_size = 1 << offset_bits
const most_words = 1 << (32 - offset_bits)

// The piles are planned from one position in this many.
const sample_step = 251

pub type Pile { pub readonly words: Span, stretches: List<List<u32>> }

// Whether the ranges follow one another, from the first word up to `end`.
pub spec fn divide_words(ranges: [Span], end: Int) -> Bool {
  end_before(ranges, ranges.size) == end and every at, it in ranges {
    it.start == end_before(ranges, at)
      and section_end < it.start < it.end <= end
      and it.length() <= most_words
      and every earlier in 0..at { ranges[earlier].end <= it.start }
  }
}

// Whether the pile has a card for each position of its words, and no others.
pub spec fn Pile.is_dealt_from(self, text: [u32]) -> Bool {
  section_end < @words.start
    and text.size <= u32.max_value()
    and text.size <= @stretches.size * stretch_size
    and every at, cards in @stretches {
      are_cards(cards, text, @words, at * stretch_size, stretch_size)
    }
}

// Every word of the text is below `word_count`. A pile is only closed once it has about `least`
// positions, or `most_words`. The ends of sections aren't dealt, as no phrase starts there.
pub fn deal(text: PackedList, word_count: Size, least: Size) -> List<Pile> {
  claim divide_words(result.map(it => it.words), max(word_count, 1))
  claim every it in result { it.is_dealt_from(text.numbers) }

  plans = plan(text, word_count, max(Int(text.size) / usual_pile_count, least))
  ranges = plans.map(it => it.0)
  labels = labels_for(ranges, word_count)
  var hands = parallel.filled_by(Int(text.size).ceil_div(stretch_size), stretch => {
    deal_stretch(text, stretch * stretch_size, labels, plans)
  })

  spec dealt = hands
  prove every stretch, hand in dealt {
    is_hand(hand, text.numbers, ranges, stretch * stretch_size, stretch_size)
  }

  var piles = List<Pile>()
  for number, words in ranges {
    invariant piles.map(it => it.words) == ranges[..number]
      and every it in piles { it.is_dealt_from(text.numbers) }
    invariant are_kept_from(hands, dealt, number)

    piles.push(Pile { words, stretches: take_cards(edit hands, number) })
  }

  piles
}

// A word's label is its card with the number of its pile, for now, in place of the offset.
fn labels_for(ranges: [Span], word_count: Size) -> List<u32> {
  require ranges.size <= stretch_size
  proved require divide_words(ranges, max(word_count, 1))
  claim are_labels(result, ranges, result.size)

  var labels = List<u32>.filled(word_count, 0)
  for number, words in ranges {
    invariant are_labels(labels, ranges, end_before(ranges, number))

    for word in words.start..words.end {
      labels[word] = (word - words.start) * stretch_size + u32(number)
    }
  }

  labels
}

// Takes one pile's cards from each hand.
fn take_cards(edit hands: [List<List<u32>>], number: Size) -> List<List<u32>> {
  claim result.size == hands.size
    and every at, cards in result { (old hands)[at].get(number) == cards }
  claim are_kept_from(hands, old hands, number + 1)

  var stretches = List<List<u32>>()
  for at in 0..hands.size { stretches.push(hands[at][number].take()) }

  stretches
}

// Returns each pile's words, and about how many positions they have.
fn plan(text: PackedList, word_count: Size, wanted: Size) -> List<(Span, Size)> {
  claim divide_words(result.map(it => it.0), max(word_count, 1))

  var sampled = List<u32>.filled(word_count, 0)
  for position in 0..text.size by sample_step { sampled[text.get(position)] += 1 }

  var plans = List<(Span, Size)>(), start = section_end + 1, expected: Size = 0
  for word in section_end + 1..u32(word_count) {
    invariant divide_words(plans.map(it => it.0), start)
    invariant start <= word < start + most_words and (word < word_count or start == word)

    expected += Int(sampled[word]) * sample_step
    end = word + 1

    // A very common word gets a pile to itself.
    next_expected = Int(sampled.get(end) else 0) * sample_step
    if max(expected, next_expected) >= wanted or end - start == most_words or end == word_count {
      plans.push((Span { start, end }, expected))
      (start, expected) = (end, 0)
    }
  }

  plans
}

fn with_room_for(expected: Size) -> List<u32> {
  claim result.size == 0

  var cards = List<u32>()
  cards.reserve_exact(expected + expected / 8)
  cards
}

// Returns each pile's cards for the stretch from `start`.
simd fn deal_stretch(
  text: PackedList,
  start: Size,
  labels: [u32],
  plans: [(Span, Size)],
) -> List<List<u32>> {
  require start < text.size
  spec ranges = plans.map(it => it.0)
  spec has_labels = are_labels(labels, ranges, labels.size)
    and every it in ranges { it.start > section_end }
  claim if has_labels { is_hand(result, text.numbers, ranges, start, stretch_size) }

  size = min(stretch_size, text.size - start)
  var hand = plans.map(((_, expected)) => with_room_for(expected * size / text.size))
  for offset in 0..u32(size) {
    invariant if has_labels { is_hand(hand, text.numbers, ranges, start, offset) }

    word = text.get(start + offset)
    if word != section_end {
      label = labels[word]
      hand[label % stretch_size].push(card_for(label, offset))
    }
  }

  hand
}

inline fn card_for(label: u32, offset: u32) -> u32 { (label - label % stretch_size) + offset }

// Empties the pile. Returns its positions by word, and where each word's start and end among them.
pub simd fn Pile.take_positions(edit self, text: ProofOnly<List<u32>>) -> (List<u32>, List<u32>) {
  proved require @is_dealt_from(text)
  claim @words == old @words and are_listed_by_word(result.0, result.1, text, @words)

  proof cards_have_positions(@stretches, text, @words, @stretches.size)
  stretches = @stretches.take()
  if @words.length() == 1 {
    positions = list_positions(stretches)
    size = u32(positions.size)
    return (positions, [0, size])
  }

  bounds = count_words(stretches, @words.length())
  positions = sort_by_word(stretches, bounds)
  proof buckets_list_by_word(positions, bounds, cards_in(stretches, stretches.size), text, @words)
  (positions, bounds)
}

inline fn count_words(stretches: [List<u32>], word_count: u32) -> List<u32> {
  spec all = cards_in(stretches, stretches.size)
  claim result.size == word_count + 1
    and every word, bound in result { bound == count_below(all, word) }

  var bounds = List<u32>.filled(Int(word_count) + 1, 0)
  for stretch, cards in stretches {
    invariant every word, count in bounds {
      count == positions_with(cards_in(stretches, stretch), word - 1).size
    }

    for at, card in cards {
      spec seen = cards_before(stretches, stretch, at)

      invariant every word, count in bounds { count == positions_with(seen, word - 1).size }

      proof one_more_card(stretches, stretch, at)
      bounds[card / stretch_size + 1] += 1
    }
  }

  proof counts_add_up(all, -1)
  for at in 1..bounds.size {
    invariant every word, bound in bounds {
      bound == if word < at { count_below(all, word) } else { positions_with(all, word - 1).size }
    }

    proof counts_add_up(all, at - 1)
    bounds[at] += bounds[at - 1]
  }

  bounds
}

inline fn sort_by_word(stretches: [List<u32>], bounds: [u32]) -> List<u32> {
  spec all = cards_in(stretches, stretches.size)
  proved require every word, bound in bounds { bound == count_below(all, word) }
  claim bounds.last() == u32.of(result.size) and are_buckets(result, bounds, bounds[1..], all)

  var positions = List<u32>.filled(bounds[bounds.size - 1], 0)
  var next = copy bounds[..bounds.size - 1]

  for stretch, cards in stretches {
    invariant are_buckets(positions, bounds, next, cards_in(stretches, stretch))

    start = u32(stretch * stretch_size)
    for at, card in cards {
      spec seen = cards_before(stretches, stretch, at)

      invariant are_buckets(positions, bounds, next, seen)

      spec (earlier, earlier_next) = (positions, next)
      edit slot = next[card / stretch_size]
      positions[slot] = start + card % stretch_size
      slot += 1
      proof cards_come_first(stretches, stretch, at + 1, stretches.size)
      proof bucket_grows(
        earlier,
        earlier_next,
        positions,
        next,
        bounds,
        seen,
        read_card(card, stretch),
        all,
      )
    }
  }

  prove every word, end in next { end == bounds[word + 1] } by { counts_add_up(all, word) }
  positions
}

inline fn list_positions(stretches: [List<u32>]) -> List<u32> {
  claim result == positions_of(cards_in(stretches, stretches.size))

  var positions = List<u32>()
  positions.reserve_exact(stretches.sum(cards => cards.size))
  for stretch, cards in stretches {
    invariant positions == positions_of(cards_in(stretches, stretch))

    start = u32(stretch * stretch_size)
    for at, card in cards {
      invariant positions == positions_of(cards_before(stretches, stretch, at))

      positions.push(start + card % stretch_size)
    }
  }

  positions
}
