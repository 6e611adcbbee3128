// Why sorting only the groups that are still tied, a round at a time, sorts all the positions.

part of key_sort

// Whether the positions are the earlier ones in order, with the same first word at each place.
pub spec fn is_sorted_from(text: [u32], positions: [u32], before: [u32]) -> Bool {
  is_permutation(positions, before)
    and are_in_order(text, positions)
    and words_at(text, positions) == words_at(text, before)
}

spec fn is_sorted_up_to(text: [u32], positions: [u32], before: [u32], end: Int) -> Bool {
  0 <= end <= positions.size
    and positions.size == before.size
    and positions[end..] == before[end..]
    and is_sorted_from(text, positions[..end], before[..end])
}

spec fn word_changes_at(words: [u32], at: Int) -> Bool {
  every later in 0..words.size {
    every earlier in 0..later { not (earlier < at <= later) or words[earlier] < words[later] }
  }
}

// Whether the words rise, and each group is a run of one of them.
spec fn are_runs_of(groups: [Span], words: [u32]) -> Bool {
  are_apart(groups, 0, words.size) and every later in 0..words.size {
    every earlier in 0..later {
      if together(groups, earlier, later) {
        words[earlier] == words[later]
      } else {
        words[earlier] < words[later]
      }
    }
  }
}

proof fn next_word_is_a_run(
  groups: [Span],
  group: Span,
  words: [u32],
  start: Int,
  bounds: [u32],
  first_word: Int,
  at: Int,
) {
  require are_word_bounds(bounds, first_word, words), 0 < at < bounds.size, 0 <= start
  require group.start == bounds[at - 1] - start, group.end == bounds[at] - start
  require are_runs_of(groups, words[start..bounds[at - 1]])
  claim are_runs_of(groups + [group], words[start..bounds[at]])
    and word_changes_at(words, bounds[at])
}

proof fn sorted_block_joins(
  text: [u32],
  first: [u32],
  before: [u32],
  after: [u32],
  start: Int,
  end: Int,
) {
  require is_sorted_up_to(text, before, first, start),
    start <= end <= before.size,
    after.size == before.size
  require after[..start] == before[..start], after[end..] == before[end..]
  require is_sorted_from(text, after[start..end], before[start..end]),
    word_changes_at(words_at(text, first), start)
  claim is_sorted_up_to(text, after, first, end)

  (done, block, words) = (after[..start], after[start..end], words_at(text, first))
  prove after[..end] == done + block and first[..end] == first[..start] + first[start..end]
}

// Whether any two positions are in order, unless they're in one group. Those in a group of `ties`
// have `deeper` words in common, and those in one that's `waiting` have `depth`.
spec fn is_round(
  text: [u32],
  positions: [u32],
  ties: [Span],
  deeper: Int,
  waiting: [Span],
  depth: Int,
) -> Bool {
  opaque
  are_apart(waiting, 0, positions.size)
    and are_apart(ties, 0, start_of(waiting, positions.size))
    and every later in 0..positions.size {
      every earlier in 0..later {
        (a, b) = (positions[earlier], positions[later])
        if together(waiting, earlier, later) {
          tie(text, a, b, depth)
        } else if together(ties, earlier, later) {
          tie(text, a, b, deeper)
        } else {
          in_order(text, a, b)
        }
      }
    }
}

spec fn start_of(groups: [Span], end: Int) -> Int {
  if groups.first() is some(it) { it.start } else { end }
}

proof fn first_round_starts(
  text: [u32],
  layout: Layout,
  positions: [u32],
  items: [u64],
  groups: [Span],
) {
  require items.size == positions.size,
    every at, it in positions { items[at] == it and it < 1 << (64 - layout.key_bits) }
  require are_runs_of(groups, words_at(text, positions))
  claim layout.positions(items) == positions and is_round(text, positions, [], 0, groups, 1)
}

proof fn round_ends(text: [u32], positions: [u32], ties: [Span], depth: Int, deeper: Int) {
  require is_round(text, positions, ties, deeper, [], depth)
  claim is_round(text, positions, [], 0, ties, deeper)
}

proof fn round_is_apart(
  text: [u32],
  positions: [u32],
  ties: [Span],
  deeper: Int,
  waiting: [Span],
  depth: Int,
) {
  require is_round(text, positions, ties, deeper, waiting, depth), waiting.size > 0

  spec group = waiting[0]
  claim are_apart(ties, 0, group.start)
    and are_apart(waiting[1..], group.end, positions.size)
    and group.end <= positions.size
  claim every i in Int(group.start)..group.end {
    every j in Int(group.start)..group.end { tie(text, positions[i], positions[j], depth) }
  }
}

// Whether each item was at its place before, or else somewhere in the same group.
spec fn stays_in<T: Exact>(before: [T], after: [T], group: Span) -> Bool {
  before.size == after.size and group.end <= after.size and every at, it in after {
    if group.start <= at < group.end {
      any was in Int(group.start)..group.end { identical(before[was], it) }
    } else {
      identical(before[at], it)
    }
  }
}

proof fn reordering_stays_in(layout: Layout, before: [u64], after: [u64], group: Span) {
  require reorders(before, after, group)
  claim stays_in(before, after, group)
    and stays_in(layout.positions(before), layout.positions(after), group)
  claim is_permutation(layout.positions(after), layout.positions(before))

  (start, end) = (group.start, group.end)

  prove stays_in(before, after, group)
  prove after == before[..start] + after[start..end] + before[end..]
  prove is_permutation(after, before)
}

proof fn round_goes_on(
  text: [u32],
  before: [u32],
  old_ties: [Span],
  after: [u32],
  ties: [Span],
  deeper: Int,
  waiting: [Span],
  depth: Int,
) {
  require is_round(text, before, old_ties, deeper, waiting, depth), waiting.size > 0

  spec group = waiting[0]

  require stays_in(before, after, group), adds_groups(old_ties, ties, group.start, group.end)
  require every j in Int(group.start)..group.end {
    every i in Int(group.start)..j {
      if together(ties, i, j) {
        tie(text, after[i], after[j], deeper)
      } else {
        in_order(text, after[i], after[j])
      }
    }
  }

  claim is_round(text, after, ties, deeper, waiting[1..], depth)
}

proof fn group_is_sorted(
  text: PackedList,
  layout: Layout,
  before: [u64],
  old_ties: [Span],
  items: [u64],
  ties: [Span],
  waiting: [Span],
  depth: u32,
) {
  spec deeper = depth + layout.whole_words
  spec positions = layout.positions(items)

  require layout.width == text.width,
    waiting.size > 0,
    layout.have_keys(before, waiting, text, depth)
  require is_round(text.numbers, layout.positions(before), old_ties, deeper, waiting, depth)
  require layout.sorts_group(before, old_ties, items, ties, waiting[0])

  claim is_permutation(positions, layout.positions(before))
  claim is_round(text.numbers, positions, ties, deeper, waiting[1..], depth)
  claim layout.have_keys(items, waiting[1..], text, depth)

  (group, words) = (waiting[0], text.numbers)
  round_is_apart(words, layout.positions(before), old_ties, deeper, waiting, depth)
  reordering_stays_in(layout, before, items, group)
  prove every j in Int(group.start)..group.end {
    every i in Int(group.start)..j {
      if together(ties, i, j) {
        tie(words, positions[i], positions[j], deeper)
      } else {
        in_order(words, positions[i], positions[j])
      }
    }
  } by {
    keys_follow_text(text, layout, items[i], items[j], depth)
  }

  round_goes_on(words, layout.positions(before), old_ties, positions, ties, deeper, waiting, depth)
}

proof fn last_round_sorts(text: [u32], positions: [u32], before: [u32], runs: [Span], depth: Int) {
  require is_round(text, positions, [], 0, [], depth), is_permutation(positions, before)
  require are_runs_of(runs, words_at(text, before))
  claim is_sorted_from(text, positions, before)

  prove are_in_order(text, positions)

  (words, earlier) = (words_at(text, positions), words_at(text, before))
  permutation_sorted(words, earlier, (a, b) => a < b)
}
