// Sorts positions by the text that follows them, up to the end of their sections.
//
// Each round puts the next few words above each position in a u64, and sorts those as numbers. Only
// the positions that are still tied go on to the next round. That's quick and needs no other part
// of the order, but a text that repeats itself at great length takes too many rounds.

part proofs/keys, proofs/ties, proofs/rounds

import masks
import sorted/numbers
import ./bit_row { set_bits }
import ./packed_list { PackedList, Width, field, width_for, window_bits }
import ./phrase_key
import ./span { Span }
import ./text_order { are_in_order, in_order, order, top_mask }
import ./word_positions { are_word_bounds, words_at }

// Groups are finished about this many positions at a time, so that their text stays in the cache.
const block_size = 2048

// How far ahead a round starts loading the text that it will need.
const positions_ahead = 32
const groups_ahead = 8

// How an item is laid out: a key, above a position.
type Layout {
  key_mask: u64,
  whole_words: u32,  // A key has these, and then as much of the next word as fits.
  lowest_bits: u64,  // The lowest bit of each whole word.
  highest_bits: u64,
  key_bits: ProofOnly<Int>,
  width: ProofOnly<Width>,
}
  claim 32 <= @key_bits <= window_bits and @key_mask == top_mask(@key_bits)
  claim @whole_words * @width <= @key_bits < @whole_words * @width + @width
  claim @lowest_bits == lowest_bits_of(@whole_words, @width)
    and @highest_bits == @lowest_bits <<% (@width - 1)

fn Layout.new(text: PackedList) -> Layout {
  claim result.width == text.width and text.size <= 1 << (64 - result.key_bits)

  position_bits = max(width_for(text.size), 64 - window_bits)
  whole_words = (64 - position_bits) / text.width
  var lowest_bits: u64 = 0
  for word in 0..whole_words {
    invariant lowest_bits == lowest_bits_of(word, text.width)

    lowest_bits |= u64(1) << (64 - (word + 1) * text.width)
  }

  Layout {
    key_mask: u64.max_value() <<% position_bits,
    whole_words: u32(whole_words),
    lowest_bits,
    highest_bits: lowest_bits << (text.width - 1),
    key_bits: proof_only(64 - position_bits),
    width: proof_only(text.width),
  }
}

inline fn Layout.key(self, item: u64) -> u64 { item & @key_mask }

// Returns the item with the words from `depth` on as its key.
inline fn Layout.with_key(self, item: u64, text: PackedList, depth: u32) -> u64 {
  claim @position(result) == @position(item) and @has_key(result, text, depth)

  position = @position(item)
  window = text.window(position + depth)
  keyed = @key(window) | u64(position)
  proof key_and_position_are_apart(self, window, item)
  proof packed_list.top_bits_still_start(text, position + depth, window, @key(keyed), @key_bits)
  keyed
}

inline fn Layout.position(self, item: u64) -> u32 { u32.wrap(item & ~@key_mask) }

// Whether two items have the same key, in which no section ends. A section's end is the word 0, and
// subtracting 1 from each word only borrows if there's one of those.
inline fn Layout.are_tied(self, a: u64, b: u64) -> Bool {
  ((a ^ b) & @key_mask) | ((a -% @lowest_bits) & ~a & @highest_bits) == 0
}

// What a sort keeps from one block to the next. `groups` are the runs of `items` that are tied.
type Sorter {
  keys_left: Int,
  items: List<u64> = [],
  groups: List<Span> = [],
  ties: List<Span> = [],
}

// Sorts each part of `positions` between neighboring `bounds`, whose first words are the same.
// Gives up and returns false if that would take more than `budget` keys.
pub fn sort(
  text: PackedList,
  edit positions: [u32],
  first_word: ProofOnly<u32>,
  bounds: [u32],
  budget: Int,
) -> Bool {
  spec words = words_at(text.numbers, old positions)
  proved require are_word_bounds(bounds, first_word, words),
    every it in positions { it < text.size }
  claim if result { is_sorted_from(text.numbers, positions, old positions) }

  layout = Layout.new(text)
  var sorter = Sorter { keys_left: budget }, start = bounds[0]
  for at in 1..bounds.size {
    invariant start <= bounds[at - 1] and (at < bounds.size or start == positions.size)
    invariant is_sorted_up_to(text.numbers, positions, old positions, start)
    invariant are_runs_of(sorter.groups, words[start..bounds[at - 1]])
      and word_changes_at(words, start)

    end = bounds[at]
    group = Span { start: bounds[at - 1] - start, end: end - start }
    proof next_word_is_a_run(sorter.groups, group, words, start, bounds, first_word, at)
    sorter.groups.push(group)
    if end - start < block_size and at + 1 < bounds.size { continue }

    spec before = positions
    prove words_at(text.numbers, positions[start..end]) == words[start..end]
    if not sorter.sort_block(text, layout, edit positions[start..end]) { return false }
    proof sorted_block_joins(text.numbers, old positions, before, positions, start, end)
    start = end
  }

  true
}

inline fn Sorter.sort_block(
  edit self,
  text: PackedList,
  layout: Layout,
  edit positions: [u32],
) -> Bool {
  proved require layout.width == text.width,
    every it in positions { it < 1 << (64 - layout.key_bits) }
  proved require are_runs_of(@groups, words_at(text.numbers, positions))
  claim if result {
    @groups.size == 0 and is_sorted_from(text.numbers, positions, old positions)
  }

  @items.clear()
  for position in positions { @items.push(position) }
  proof first_round_starts(text.numbers, layout, positions, @items, @groups)
  var depth: u32 = 1
  while not @groups.is_empty() {
    // Any two positions are in order, or else share a group and their first `depth` words.
    invariant is_round(text.numbers, layout.positions(@items), [], 0, @groups, depth)

    @keys_left -= @groups.sum(group => Int(group.length()))
    if @keys_left < 0 { return false }
    @break_ties(text, layout, depth)
    depth += layout.whole_words
  }

  copy_positions(@items, layout, edit positions)
  proof last_round_sorts(text.numbers, positions, old positions, old @groups, depth)
  true
}

// One round. Sorts each group by its words from `depth` on, and keeps the runs that are still tied.
inline fn Sorter.break_ties(edit self, text: PackedList, layout: Layout, depth: u32) {
  spec deeper = depth + layout.whole_words
  proved require layout.width == text.width,
    is_round(text.numbers, layout.positions(@items), [], 0, @groups, depth)
  claim is_permutation(layout.positions(@items), layout.positions(old @items))
  claim is_round(text.numbers, layout.positions(@items), [], 0, @groups, deeper)

  load_keys(text, depth, layout, @groups, edit @items)
  @ties.clear()
  for number, group in @groups {
    invariant is_round(
      text.numbers,
      layout.positions(@items),
      @ties,
      deeper,
      @groups[number..],
      depth,
    )

    spec (items, ties) = (@items, @ties)
    sort_group(edit @items, group, layout, edit @ties)
    proof group_is_sorted(text, layout, items, ties, @items, @ties, @groups[number..], depth)
  }

  proof round_ends(text.numbers, layout.positions(@items), @ties, depth, deeper)
  swap(edit @groups, edit @ties)
}

// Gives each item of the groups the words from `depth` on as its key.
simd fn load_keys(text: PackedList, depth: u32, layout: Layout, groups: [Span], edit items: [u64]) {
  claim layout.positions(items) == layout.positions(old items)
    and layout.have_keys(items, groups, text, depth)

  for number, group in groups {
    if groups.get(number + groups_ahead) is some(ahead) {
      for item in items[ahead.start..ahead.end].first_items(positions_ahead) {
        text.prefetch(layout.position(item) + depth)
      }
    }

    load_group(text, depth, layout, edit items[group.start..group.end])
  }
}

inline fn load_group(text: PackedList, depth: u32, layout: Layout, edit items: [u64]) {
  claim every at, it in items {
    layout.position(it) == layout.position((old items)[at]) and layout.has_key(it, text, depth)
  }

  for at in 0..items.size {
    if at + positions_ahead < items.size {
      text.prefetch(layout.position(items[at + positions_ahead]) + depth)
    }

    items[at] = layout.with_key(items[at], text, depth)
  }
}

// Sorts a group, and adds the runs of it that are still tied to `ties`.
simd fn sort_group(edit items: [u64], group: Span, layout: Layout, edit ties: List<Span>) {
  proved require are_apart(ties, 0, group.start)
  claim layout.sorts_group(old items, old ties, items, ties, group)

  if have_one_key(items[group.start..group.end], layout) {
    if group.length() >= 2 and layout.are_tied(items[group.start], items[group.start]) {
      ties.push(group)
    }

    proof one_key_is_sorted(layout, items, old ties, ties, group)
    return
  }

  numbers.sort_u64s(edit items[group.start..group.end])
  add_ties(items, group, layout, edit ties)
  proof ties_sort_group(layout, old items, old ties, items, ties, group)
}

inline fn have_one_key(items: [u64], layout: Layout) -> Bool {
  claim if result {
    every it in items { layout.key(it) == layout.key(items[0]) }
  }

  if items.size < 2 { return true }
  var differing: u64 = 0
  for at, it in items {
    invariant if layout.key(differing) == 0 {
      every other in items[..at] { layout.key(other) == layout.key(items[0]) }
    }

    differing |= it ^ items[0]
  }

  layout.key(differing) == 0
}

inline fn add_ties(items: [u64], group: Span, layout: Layout, edit ties: List<Span>) {
  proved require group.end <= items.size, are_apart(ties, 0, group.start)
  spec tied_at = layout.tied_in(items, group)
  claim has_ties(old ties, ties, tied_at, group.start, group.end)

  members = items[group.start..group.end]
  var start = group.start, was_tied: u64 = 0
  spec var done = Int(group.start)
  for at in 0..members.size by 64 {
    invariant done == group.start + at and was_tied == Int(is_set(tied_at, done - 1))

    tied = tied_with_next(members[at..], layout)
    changes = tied ^ ((tied <<% 1) | was_tied)
    prove every slot in done..done + 64 { has_bit(tied, slot - done) == is_set(tied_at, slot) }
    prove every k in 0..64 {
      has_bit(changes, k)
        == (has_bit(tied, k) != if k == 0 { was_tied == 1 } else { has_bit(tied, k - 1) })
    }

    was_tied = tied >> 63
    spec var scanned = done
    for bit in set_bits(changes) {
      invariant _rest.mask == changes and scanned == done + _rest.done
      invariant is_scan(old ties, ties, tied_at, group, start, scanned)

      slot = group.start + u32(at) + bit
      proof scan_skips(old ties, ties, tied_at, group, start, scanned, slot)
      proof scan_turns(old ties, ties, tied_at, group, start, slot)
      if (tied >> bit) & 1 == 1 { start = slot } else { ties.push(Span { start, end: slot + 1 }) }
      spec scanned = slot + 1
    }

    proof scan_skips(old ties, ties, tied_at, group, start, scanned, done + 64)
    spec done += 64
  }
}

// Returns a bit for each of the first 64 items.
inline fn tied_with_next(items: [u64], layout: Layout) -> u64 {
  claim every k in 0..64 {
    has_bit(result, k) == (k + 1 < items.size and layout.are_tied(items[k], items[k + 1]))
  }

  if items.size > 64 {
    return masks.bitmask_x64(k => layout.are_tied(items[k], items[k + 1]))
  }

  var tied: u64 = 0
  for at in 1..items.size {
    invariant every k in 0..64 {
      has_bit(tied, k) == (k + 1 < min(at, items.size) and layout.are_tied(items[k], items[k + 1]))
    }

    tied |= u64(layout.are_tied(items[at - 1], items[at])) << (at - 1)
  }

  tied
}

simd fn copy_positions(items: [u64], layout: Layout, edit positions: [u32]) {
  require items.size == positions.size
  claim positions == layout.positions(items)

  for at, item in items { positions[at] = layout.position(item) }
}
