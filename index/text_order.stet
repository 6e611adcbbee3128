// The order of a text's positions, and why comparing packed words as one number follows it.

import ./packed_list { PackedList, Width, field, item, window_bits }
import ./vocabulary { section_end }

// Whether the rest of the section from `a` sorts no later than the rest of the one from `b`.
pub spec fn in_order(text: [u32], a: Int, b: Int) -> Bool {
  opaque

  decreases max(text.size - a, 0)
  claim if item(text, a) != item(text, b) { result == (item(text, a) < item(text, b)) }

  if item(text, a) != item(text, b) { return item(text, a) < item(text, b) }
  item(text, a) == section_end or in_order(text, a + 1, b + 1)
}

pub spec fn are_in_order(text: [u32], positions: [u32]) -> Bool {
  every later in 0..positions.size {
    every earlier in 0..later { in_order(text, positions[earlier], positions[later]) }
  }
}

// -1, 0 or 1, as the `count` words from `a` sort before those from `b`, with them or after them.
pub spec fn order(xs: [u32], a: Int, ys: [u32], b: Int, count: Int) -> Int {
  opaque

  claim -1 <= result <= 1 and (count > 0 or result == 0)

  if count <= 0 { return 0 }
  so_far = order(xs, a, ys, b, count - 1)
  if so_far != 0 { so_far } else { sign_of(item(xs, a + count - 1), item(ys, b + count - 1)) }
}

pub spec fn sign_of(a: Int, b: Int) -> Int {
  if a < b { -1 } else if a == b { 0 } else { 1 }
}

pub spec fn top_mask(bits: Int) -> u64 {
  if 0 < bits <= 64 { u64.max_value() <<% (64 - bits) } else { 0 }
}

pub proof fn order_joins(xs: [u32], a: Int, ys: [u32], b: Int, first: Int, rest: Int) {
  require first >= 0, rest >= 0
  decreases rest

  spec so_far = order(xs, a, ys, b, first)
  claim order(xs, a, ys, b, first + rest)
    == if so_far != 0 { so_far } else { order(xs, a + first, ys, b + first, rest) }

  if rest > 0 { order_joins(xs, a, ys, b, first, rest - 1) }
}

pub proof fn next_field_breaks_tie(x: u64, y: u64, bits: Int, width: Width) {
  require 0 <= bits, bits + width < 64

  spec so_far = sign_of(x & top_mask(bits), y & top_mask(bits))
  claim sign_of(x & top_mask(bits + width), y & top_mask(bits + width))
    == if so_far != 0 { so_far } else { sign_of(field(x, bits, width), field(y, bits, width)) }
}

// Whether the window starts with `count` of the words from `at` on.
pub spec fn starts_with_words(
  window: u64,
  words: [u32],
  at: Int,
  count: Int,
  width: Width,
) -> Bool {
  0 <= count
    and count * width <= window_bits
    and every k in 0..count { field(window, k * width, width) == item(words, at + k) }
}

pub proof fn window_starts_with_words(
  text: PackedList,
  at: Int,
  window: u64,
  bits: Int,
  count: Int,
) {
  require text.starts_with(at, window, bits), 0 <= count, count * text.width <= bits <= window_bits
  claim starts_with_words(window, text.numbers, at, count, text.width)

  prove every k in 0..count {
    field(window, k * text.width, text.width) == item(text.numbers, at + k)
  } by {
    packed_list.field_is_item(text, at, window, bits, k, text.width)
  }
}

pub proof fn windows_sort_as_words(
  x: u64,
  xs: [u32],
  a: Int,
  y: u64,
  ys: [u32],
  b: Int,
  count: Int,
  width: Width,
) {
  require starts_with_words(x, xs, a, count, width), starts_with_words(y, ys, b, count, width)
  decreases count
  claim sign_of(x & top_mask(count * width), y & top_mask(count * width))
    == order(xs, a, ys, b, count)

  if count > 0 {
    windows_sort_as_words(x, xs, a, y, ys, b, count - 1, width)
    next_field_breaks_tie(x, y, (count - 1) * width, width)
  }
}

pub proof fn first_word_comes_first(xs: [u32], a: Int, ys: [u32], b: Int, count: Int) {
  require count > 0

  spec first = sign_of(item(xs, a), item(ys, b))
  claim order(xs, a, ys, b, count)
    == if first != 0 { first } else { order(xs, a + 1, ys, b + 1, count - 1) }
}

pub spec fn agree(xs: [u32], a: Int, ys: [u32], b: Int, count: Int) -> Bool {
  every k in 0..count { item(xs, a + k) == item(ys, b + k) }
}

pub proof fn ties_agree(xs: [u32], a: Int, ys: [u32], b: Int, count: Int) {
  decreases max(count, 0)
  claim (order(xs, a, ys, b, count) == 0) == agree(xs, a, ys, b, count)

  if count > 0 { ties_agree(xs, a, ys, b, count - 1) }
}

pub spec fn section_ends_within(text: [u32], start: Int, count: Int) -> Bool {
  any at in start..start + count { item(text, at) == section_end }
}

pub proof fn first_words_settle_order(text: [u32], a: Int, b: Int, count: Int) {
  require order(text, a, text, b, count) < Int(section_ends_within(text, a, count))
  decreases max(count, 0)
  claim in_order(text, a, b)

  if item(text, a) == item(text, b) and item(text, a) != section_end {
    first_words_settle_order(text, a + 1, b + 1, count - 1)
  }
}

// A phrase has no mark, so it doesn't matter how the text after a section's end is sorted.
pub proof fn phrase_follows_order(text: [u32], a: Int, b: Int, phrase: [u32], from: Int) {
  require in_order(text, a, b), not phrase.has(section_end), 0 <= from <= phrase.size
  decreases phrase.size - from

  spec count = phrase.size - from
  claim order(text, a, phrase, from, count) <= order(text, b, phrase, from, count)

  if count > 0 {
    first_word_comes_first(text, a, phrase, from, count)
    first_word_comes_first(text, b, phrase, from, count)
    if item(text, a) == phrase[from] and item(text, b) == phrase[from] {
      phrase_follows_order(text, a + 1, b + 1, phrase, from + 1)
    }
  }
}
