part of whole_order

spec fn has_each_position(order: [u32], size: Int) -> Bool {
  every it: u32 { order.count_of(it) == Int(it < size) }
}

// Whether each rank is 0, or else one more than a place in the order that has its position.
spec fn are_ranks_in(ranks: [u32], order: [u32]) -> Bool {
  every position, rank in ranks {
    rank == 0 or (rank <= order.size and order[rank - 1] == position)
  }
}

spec fn key_at(text: [u32], ranks: [u32], position: Int) -> Int {
  item(text, position) * (1 << 32) + item(ranks, position + 1)
}

spec fn rises_at(text: [u32], ranks: [u32], order: [u32], at: Int) -> Bool {
  key_at(text, ranks, item(order, at - 1)) < key_at(text, ranks, item(order, at))
}

spec fn is_ranked(text: [u32], ranks: [u32], order: [u32]) -> Bool {
  are_ranks_in(ranks, order)
    and ranks.size == text.size + 1
    and not ranks[..text.size].has(0)
    and every it in order { it < text.size }
}

spec fn all_rise(text: [u32], ranks: [u32], order: [u32], end: Int) -> Bool {
  every later in 0..min(end, order.size) {
    every earlier in 0..later {
      key_at(text, ranks, order[earlier]) < key_at(text, ranks, order[later])
    }
  }
}

proof fn neighbors_are_enough(text: [u32], ranks: [u32], order: [u32], end: Int) {
  require 0 <= end <= order.size, every at in 1..order.size { rises_at(text, ranks, order, at) }
  decreases end
  claim all_rise(text, ranks, order, end)

  if end > 1 { neighbors_are_enough(text, ranks, order, end - 1) }
}

proof fn lower_key_sorts_first(text: [u32], ranks: [u32], order: [u32], a: Int, b: Int) {
  require is_ranked(text, ranks, order), all_rise(text, ranks, order, order.size)
  require 0 <= a < text.size, 0 <= b < text.size, key_at(text, ranks, a) < key_at(text, ranks, b)
  decreases text.size - a
  claim in_order(text, a, b)

  if a + 1 == text.size {} else if text[a] == text[b] {
    lower_key_sorts_first(text, ranks, order, a + 1, b + 1)
  }
}

proof fn rising_keys_sort(text: [u32], ranks: [u32], order: [u32]) {
  require is_ranked(text, ranks, order),
    every at in 1..order.size { rises_at(text, ranks, order, at) }
  claim has_each_position(order, text.size) and are_in_order(text, order)

  neighbors_are_enough(text, ranks, order, order.size)
  prove every later in 0..order.size {
    every earlier in 0..later { in_order(text, order[earlier], order[later]) }
  } by {
    lower_key_sorts_first(text, ranks, order, order[earlier], order[later])
  }
}

proof fn part_has_its_words(whole: WholeOrder, words: Span) {
  require section_end < words.start, words.end < whole.word_bounds.size

  spec start = whole.word_bounds[words.start]
  spec end = whole.word_bounds[words.end]

  require start <= end

  claim word_positions.are_positions_of(whole.positions[start..end], whole.text, words)
  claim every word in 0..words.end + 1 { whole.word_bounds[word] <= end }

  (all, text) = (whole.positions, whole.text)

  prove end == all.size or words_at(text, all)[end] >= words.end
}
