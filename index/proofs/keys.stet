// Why sorting keys as numbers sorts their positions by the text.

part of key_sort

spec fn Layout.positions(self, items: [u64]) -> [u32] { items.map(it => @position(it)) }

spec fn Layout.has_key(self, item: u64, text: PackedList, depth: Int) -> Bool {
  text.starts_with(@position(item) + depth, @key(item), @key_bits)
}

spec fn Layout.have_keys(self, items: [u64], groups: [Span], text: PackedList, depth: Int) -> Bool {
  every group in groups {
    group.end <= items.size
      and every at in group.start..group.end { @has_key(items[at], text, depth) }
  }
}

proof fn key_and_position_are_apart(layout: Layout, window: u64, item: u64) {
  spec keyed = layout.key(window) | u64(layout.position(item))
  claim layout.position(keyed) == layout.position(item)
  claim layout.key(keyed) >> (64 - layout.key_bits) == window >> (64 - layout.key_bits)
}

proof fn keys_sort_as_items(layout: Layout, a: u64, b: u64) {
  claim if a <= b { layout.key(a) <= layout.key(b) }
}

spec fn lowest_bits_of(count: Int, width: Width) -> u64 {
  if count <= 0 {
    0
  } else {
    lowest_bits_of(count - 1, width) | bit_from_top(count * width)
  }
}

spec fn bit_from_top(bits: Int) -> u64 {
  if 0 < bits <= 64 { u64(1) <<% (64 - bits) } else { 0 }
}

// Whether subtracting `low` changes only the top `bits`, and sets no word's highest bit.
spec fn never_borrows(item: u64, low: u64, bits: Int, width: Width) -> Bool {
  low & top_mask(bits) == low and (item -% low) & ~item & (low <<% (width - 1)) == 0
}

proof fn next_word_does_not_borrow(item: u64, low: u64, bits: Int, width: Width) {
  require 0 <= bits,
    bits + width <= window_bits,
    never_borrows(item, low, bits, width),
    field(item, bits, width) != 0
  claim never_borrows(item, low | bit_from_top(bits + width), bits + width, width)

  (one, above) = (bit_from_top(bits + width), top_mask(bits))
  less = item -% low
  prove less & ~above == item & ~above
  prove field(less, bits, width) != 0
  prove (low | one) == low +% one
  word_absorbs_one(less, bits, width)
  prove (low | one) <<% (width - 1) == (low <<% (width - 1)) | (one <<% (width - 1))
  neither_part_borrows(item, less, less -% one, above, low <<% (width - 1), one <<% (width - 1))
}

proof fn neither_part_borrows(item: u64, less: u64, least: u64, above: u64, high: u64, next: u64) {
  require less & ~above == item & ~above, least & above == less & above
  require high & ~above == 0, next & above == 0, less & ~item & high == 0, least & ~less & next == 0
  claim least & ~item & (high | next) == 0
}

proof fn word_absorbs_one(item: u64, bits: Int, width: Width) {
  require 0 <= bits, bits + width <= window_bits, field(item, bits, width) != 0

  spec one = bit_from_top(bits + width)
  claim (item -% one) & top_mask(bits) == item & top_mask(bits)
  claim (item -% one) & ~item & (one <<% (width - 1)) == 0

  prove item & ~top_mask(bits) >= one
  prove one <<% (width - 1) == bit_from_top(bits + 1)
  low_part_absorbs(item, bits, one)
}

proof fn low_part_absorbs(item: u64, bits: Int, less: u64) {
  require 0 <= bits < 64, item & ~top_mask(bits) >= less
  claim (item -% less) & top_mask(bits) == item & top_mask(bits)
  claim (item -% less) & ~item & bit_from_top(bits + 1) == 0
}

proof fn words_do_not_borrow(item: u64, count: Int, width: Width) {
  require 0 <= count,
    count * width <= window_bits,
    every k in 0..count { field(item, k * width, width) != 0 }
  decreases count
  claim never_borrows(item, lowest_bits_of(count, width), count * width, width)

  if count > 0 {
    words_do_not_borrow(item, count - 1, width)
    next_word_does_not_borrow(item, lowest_bits_of(count - 1, width), (count - 1) * width, width)
  }
}

spec fn Layout.has_end(self, key: u64) -> Bool {
  opaque
  any k in 0..Int(@whole_words) { field(key, k * @width, @width) == 0 }
}

// Whether two items' keys are enough to put them in this order.
spec fn Layout.settles(self, a: u64, b: u64) -> Bool {
  @key(a) < @key(b) or (@key(a) == @key(b) and @has_end(@key(a)))
}

proof fn only_an_end_unties(layout: Layout, a: u64, b: u64) {
  claim if layout.are_tied(a, b) {
    layout.key(a) == layout.key(b)
  } else {
    layout.key(a) != layout.key(b) or layout.has_end(layout.key(a))
  }

  width = layout.width
  if not layout.has_end(layout.key(a)) {
    prove every k in 0..Int(layout.whole_words) { field(a, k * width, width) != 0 } by {
      phrase_key.mask_keeps_field(a, layout.key_bits, k * width, width)
    }

    words_do_not_borrow(a, layout.whole_words, width)
  }
}

// Whether two positions have the same first few words.
spec fn tie(text: [u32], a: Int, b: Int, depth: Int) -> Bool { order(text, a, text, b, depth) == 0 }

proof fn keys_follow_text(text: PackedList, layout: Layout, a: u64, b: u64, depth: Int) {
  spec p = layout.position(a)
  spec q = layout.position(b)

  require layout.width == text.width,
    depth >= 0,
    layout.has_key(a, text, depth),
    layout.has_key(b, text, depth)
  require tie(text.numbers, p, q, depth)

  claim if layout.key(a) == layout.key(b) { tie(text.numbers, p, q, depth + layout.whole_words) }
  claim if layout.settles(a, b) { in_order(text.numbers, p, q) }

  (words, width, count) = (text.numbers, text.width, Int(layout.whole_words))
  (x, y) = (layout.key(a), layout.key(b))
  text_order.window_starts_with_words(text, p + depth, x, layout.key_bits, count)
  text_order.windows_sort_as_words(x, words, p + depth, y, words, q + depth, count, width)
  text_order.order_joins(words, p, words, q, depth, count)
  masks_keep_order(a, b, count * width, layout.key_bits)
  if x == y and layout.has_end(x) {
    unfold layout.has_end(x)
    text_order.first_words_settle_order(words, p, q, depth + count)
  } else if x < y and not tie(words, p, q, depth + count) {
    text_order.first_words_settle_order(words, p, q, depth + count)
  } else if x < y {
    // They differ in the part of a word that ends the key.
    part = layout.key_bits - count * width
    text_order.next_field_breaks_tie(x, y, count * width, part)
    packed_list.field_is_item(text, p + depth, x, layout.key_bits, count, part)
    packed_list.field_is_item(text, q + depth, y, layout.key_bits, count, part)
    prove packed_list.item(words, p + depth + count) < packed_list.item(words, q + depth + count)
    text_order.first_words_settle_order(words, p, q, depth + count + 1)
  }
}

proof fn masks_keep_order(a: u64, b: u64, fewer: Int, bits: Int) {
  require 0 <= fewer <= bits <= 64

  spec x = a & top_mask(bits)
  spec y = b & top_mask(bits)
  claim x & top_mask(bits) == x and y & top_mask(bits) == y
  claim if x < y { x & top_mask(fewer) <= y & top_mask(fewer) }
}
