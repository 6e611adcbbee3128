// Sorts positions by the text that follows them, up to the end of their sections.
//
// Each round puts the next few words above each position in a u64, and sorts those as numbers. Only
// the positions that are still tied go on to the next round. That's quick and needs no other part
// of the order, but a text that repeats itself at great length takes too many rounds.

import masks
import sorted/numbers
import ./packed_list { PackedList, width_for, window_bits }
import ./span { Span }

// Groups are finished about this many positions at a time, so that their text stays in the cache.
const block_size = 2048

// How far ahead a round starts loading the text that it will need.
const positions_ahead = 32
const groups_ahead = 8

// How an item is laid out: a key, above a position.
type Layout {
  key_mask: u64,
  whole_words: u32,  // A key has these, and then as much of the next word as fits.
  lowest_bits: u64,  // The lowest bit of each whole word.
  highest_bits: u64,
}

fn Layout.new(text: PackedList) -> Layout {
  position_bits = max(width_for(text.size), 64 - window_bits)
  whole_words = (64 - position_bits) / text.width
  var lowest_bits: u64 = 0
  for word in 1..=whole_words { lowest_bits |= u64(1) << (64 - word * text.width) }
  Layout {
    key_mask: u64.max_value() <<% position_bits,
    whole_words: u32(whole_words),
    lowest_bits,
    highest_bits: lowest_bits << (text.width - 1),
  }
}

inline fn Layout.position(self, item: u64) -> u32 { u32.wrap(item & ~@key_mask) }

// Whether two items have the same key, in which no section ends. A section's end is the word 0, and
// subtracting 1 from each word only borrows if there's one of those.
inline fn Layout.are_tied(self, a: u64, b: u64) -> Bool {
  ((a ^ b) & @key_mask) | ((a -% @lowest_bits) & ~a & @highest_bits) == 0
}

// Sorts each part of `positions` between neighboring `bounds`, whose first words are the same.
// Gives up and returns false if that would take more than `budget` keys.
pub fn sort(text: PackedList, edit positions: [u32], bounds: [u32], budget: Int) -> Bool {
  layout = Layout.new(text)
  var items = List<u64>(), groups = List<Span>(), ties = List<Span>()
  var left = budget, start = bounds[0]
  for at in 1..bounds.size {
    end = bounds[at]
    groups.push(Span { start: bounds[at - 1] - start, end: end - start })
    if end - start < block_size and at + 1 < bounds.size { continue }

    items.clear()
    for position in positions[start..end] { items.push(position) }
    var depth: u32 = 1
    while not groups.is_empty() {
      left -= groups.sum(group => Int(group.length()))
      if left < 0 { return false }
      load_keys(text, depth, layout, groups, edit items)
      for group in groups { sort_group(edit items, group, layout, edit ties) }
      swap(edit groups, edit ties)
      ties.clear()
      depth += layout.whole_words
    }

    copy_positions(items, layout, edit positions[start..end])
    start = end
  }

  true
}

// Gives each item of the groups the words from `depth` on as its key.
simd fn load_keys(text: PackedList, depth: u32, layout: Layout, groups: [Span], edit items: [u64]) {
  for number, group in groups {
    if groups.get(number + groups_ahead) is some(ahead) {
      for item in items[ahead.start..ahead.end].first_items(positions_ahead) {
        text.prefetch(layout.position(item) + depth)
      }
    }

    edit members = items[group.start..group.end]
    for at in 0..members.size {
      if at + positions_ahead < members.size {
        text.prefetch(layout.position(members[at + positions_ahead]) + depth)
      }

      position = layout.position(members[at])
      members[at] = (text.window(position + depth) & layout.key_mask) | u64(position)
    }
  }
}

// Sorts a group, and adds the runs of it that are still tied to `ties`.
simd fn sort_group(edit items: [u64], group: Span, layout: Layout, edit ties: List<Span>) {
  edit members = items[group.start..group.end]
  if members.size < 2 { return }
  first = members[0]
  var differing: u64 = 0
  for item in members { differing |= item ^ first }
  if differing & layout.key_mask == 0 {
    if layout.are_tied(first, first) { ties.push(group) }
    return
  }

  numbers.sort_u64s(edit members)
  var start = group.start, was_tied: u64 = 0
  for at in 0..members.size by 64 {
    tied = tied_with_next(members[at..], layout)
    var changes = tied ^ ((tied <<% 1) | was_tied)
    was_tied = tied >> 63
    while changes != 0 {
      bit = masks.first_set_bit(changes)
      changes = masks.clear_first_set_bit(changes)
      place = group.start + u32(at + bit)
      if (tied >> bit) & 1 == 1 { start = place } else { ties.push(Span { start, end: place + 1 }) }
    }
  }
}

// Returns a bit for each of the first 64 items.
inline fn tied_with_next(items: [u64], layout: Layout) -> u64 {
  if items.size > 64 {
    return masks.bitmask_x64(k => layout.are_tied(items[k], items[k + 1]))
  }

  var tied: u64 = 0
  for at in 1..items.size {
    tied |= u64(layout.are_tied(items[at - 1], items[at])) << (at - 1)
  }

  tied
}

simd fn copy_positions(items: [u64], layout: Layout, edit positions: [u32]) {
  require items.size == positions.size

  for at, item in items { positions[at] = layout.position(item) }
}
