// Why dealing the cards, and then sorting a pile's by word, loses and repeats no position.

part of pile

pub spec fn end_before(ranges: [Span], at: Int) -> Int {
  if ranges.get(at - 1) is some(it) { it.end } else { section_end + 1 }
}

spec fn are_labels(labels: [u32], ranges: [Span], end: Int) -> Bool {
  every word in 1..min(end, labels.size) {
    labels[word] % stretch_size < ranges.size and every number, it in ranges {
      if number == labels[word] % stretch_size {
        word < it.end and word == it.start + labels[word] / stretch_size
      } else {
        not (it.start <= word < it.end)
      }
    }
  }
}

// Whether the cards are those of the words' positions among the `count` from `start`.
spec fn are_cards(cards: [u32], text: [u32], words: Span, start: Int, count: Int) -> Bool {
  (every card in cards {
    card / stretch_size < words.length()
      and item(text, start + card % stretch_size) == words.start + card / stretch_size
  })
    and every position: u32 {
      cards_at(cards, position - start)
        == Int(start <= position < start + count and words.has(item(text, position)))
    }
}

spec fn cards_at(cards: [u32], offset: Int) -> Int {
  cards.count(it => it % stretch_size == offset)
}

spec fn is_hand(hand: [List<u32>], text: [u32], ranges: [Span], start: Int, count: Int) -> Bool {
  hand.size == ranges.size
    and every at, cards in hand { are_cards(cards, text, ranges[at], start, count) }
}

spec fn are_kept_from(hands: [List<List<u32>>], dealt: [List<List<u32>>], first: Int) -> Bool {
  hands.size == dealt.size and every at, hand in hands {
    hand.size == dealt[at].size
      and every number, cards in hand { number < first or cards == dealt[at][number] }
  }
}

// What a card stands for. Its word is counted from the pile's first.
spec data Card { word: u32, position: u32 }

spec fn read_card(card: u32, stretch: Int) -> Card {
  Card {
    word: card / stretch_size,
    position: u32((stretch * stretch_size + card % stretch_size).clamp(0, u32.max_value())),
  }
}

// The cards of the first few stretches.
spec fn cards_in(stretches: [List<u32>], count: Int) -> [Card] {
  if not (0 < count <= stretches.size) { return [] }
  cards_in(stretches, count - 1) + read_cards(stretches[count - 1], count - 1)
}

spec fn read_cards(cards: [u32], stretch: Int) -> [Card] { cards.map(it => read_card(it, stretch)) }

spec fn cards_before(stretches: [List<u32>], stretch: Int, at: Int) -> [Card] {
  require 0 <= stretch < stretches.size, 0 <= at <= stretches[stretch].size

  cards_in(stretches, stretch) + read_cards(stretches[stretch][..at], stretch)
}

spec fn positions_of(cards: [Card]) -> [u32] { cards.map(it => it.position) }

spec fn positions_with(cards: [Card], word: Int) -> [u32] {
  positions_of(cards.filter(it => it.word == word))
}

spec fn count_below(cards: [Card], word: Int) -> Int { cards.count(it => it.word < word) }

proof fn counts_add_up(cards: [Card], word: Int) {
  claim count_below(cards, word + 1) == count_below(cards, word) + positions_with(cards, word).size
  claim if word < 0 { count_below(cards, word) == 0 }
}

proof fn one_more_card(stretches: [List<u32>], stretch: Int, at: Int) {
  require 0 <= stretch < stretches.size, 0 <= at < stretches[stretch].size
  claim cards_before(stretches, stretch, at + 1)
    == cards_before(stretches, stretch, at) + [read_card(stretches[stretch][at], stretch)]
}

proof fn cards_come_first(stretches: [List<u32>], stretch: Int, at: Int, count: Int) {
  require 0 <= stretch < count <= stretches.size, 0 <= at <= stretches[stretch].size
  decreases count
  claim cards_before(stretches, stretch, at).is_prefix_of(cards_in(stretches, count))

  if stretch < count - 1 { cards_come_first(stretches, stretch, at, count - 1) }
}

proof fn stretch_has_positions(cards: [u32], text: [u32], words: Span, stretch: Int) {
  spec start = stretch * stretch_size

  require are_cards(cards, text, words, start, stretch_size),
    section_end < words.start,
    text.size <= u32.max_value()

  claim are_true_cards(read_cards(cards, stretch), text, words)
  claim every position: u32 {
    positions_of(read_cards(cards, stretch)).count_of(position) == cards_at(cards, position - start)
  }
}

spec fn are_true_cards(cards: [Card], text: [u32], words: Span) -> Bool {
  every it in cards {
    it.word < words.length() and item(text, it.position) == words.start + it.word
  }
}

proof fn cards_have_positions(stretches: [List<u32>], text: [u32], words: Span, count: Int) {
  require 0 <= count <= stretches.size, section_end < words.start, text.size <= u32.max_value()
  require every at, cards in stretches {
    are_cards(cards, text, words, at * stretch_size, stretch_size)
  }

  decreases count
  claim are_true_cards(cards_in(stretches, count), text, words)
  claim every it: u32 {
    positions_of(cards_in(stretches, count)).count_of(it)
      == Int(it < count * stretch_size and words.has(item(text, it)))
  }

  if count > 0 {
    cards_have_positions(stretches, text, words, count - 1)
    stretch_has_positions(stretches[count - 1], text, words, count - 1)
  }
}

// Whether each word has the positions of its cards, from its bound up to its end.
spec fn are_buckets(positions: [u32], bounds: [u32], ends: [u32], cards: [Card]) -> Bool {
  ends.size + 1 == bounds.size and every word, end in ends {
    bounds[word] <= end <= positions.size
      and positions[bounds[word]..end] == positions_with(cards, word)
  }
}

proof fn bucket_grows(
  before: [u32],
  old_ends: [u32],
  positions: [u32],
  ends: [u32],
  bounds: [u32],
  seen: [Card],
  card: Card,
  all: [Card],
) {
  require are_buckets(before, bounds, old_ends, seen),
    (seen + [card]).is_prefix_of(all),
    card.word < old_ends.size

  spec slot = old_ends[card.word]

  require every word, bound in bounds { bound == count_below(all, word) }
  require slot < min(before.size, u32.max_value()),
    positions == before.with_item_at(slot, card.position),
    ends == old_ends.with_item_at(card.word, u32(slot + 1))

  claim are_buckets(positions, bounds, ends, seen + [card])

  prove all == seen + [card] + all[seen.size + 1..]
  prove every word, end in ends { end <= bounds[word + 1] } by { counts_add_up(all, word) }
}

proof fn bucket_has_word(cards: [Card], text: [u32], words: Span, word: Int, position: u32) {
  require are_true_cards(cards, text, words)
  claim positions_with(cards, word).count_of(position)
    == if item(text, position) == words.start + word {
      positions_of(cards).count_of(position)
    } else {
      0
    }

  if cards.last() is some(last) {
    bucket_has_word(cards[..cards.size - 1], text, words, word, position)
  }
}

proof fn first_buckets_have_words(
  positions: [u32],
  bounds: [u32],
  cards: [Card],
  text: [u32],
  words: Span,
  count: Int,
  position: u32,
) {
  require 0 <= count < bounds.size,
    bounds[0] == 0,
    are_buckets(positions, bounds, bounds[1..], cards),
    are_true_cards(cards, text, words)
  decreases count
  claim bounds[count] <= positions.size
    and positions[..bounds[count]].count_of(position)
      == if item(text, position) < words.start + count {
        positions_of(cards).count_of(position)
      } else {
        0
      }

  if count > 0 {
    first_buckets_have_words(positions, bounds, cards, text, words, count - 1, position)
    bucket_has_word(cards, text, words, count - 1, position)
  }
}

proof fn buckets_list_by_word(
  positions: [u32],
  bounds: [u32],
  cards: [Card],
  text: [u32],
  words: Span,
) {
  require bounds.size == words.length() + 1,
    bounds[0] == 0,
    bounds[words.length()] == positions.size
  require are_buckets(positions, bounds, bounds[1..], cards),
    are_true_cards(cards, text, words),
    are_positions_of(positions_of(cards), text, words)
  claim are_listed_by_word(positions, bounds, text, words)

  prove every it: u32 { positions.count_of(it) == Int(words.has(item(text, it))) } by {
    first_buckets_have_words(positions, bounds, cards, text, words, words.length(), it)
  }

  prove every number, bound in bounds {
    every at, it in positions { (bound <= at) == (words.start + number <= item(text, it)) }
  } by {
    first_buckets_have_words(positions, bounds, cards, text, words, number, it)
    if at < bound {
      prove positions[..bound][at] == it and positions[..bound].count_of(it) > 0
    } else {
      prove positions[bound..][at - bound] == it and positions[bound..].count_of(it) > 0
    }
  }
}
