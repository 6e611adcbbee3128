part of twig_rows

spec fn value_at(values: [u32], at: Int) -> u32 { values.get(at) else 0 }

spec fn has_bits_of(block: Block, values: [u32], at: Int) -> Bool {
  every bit in 0..twig_height { is_row_of(block[bit], bit, values, at) }
}

spec fn is_row_of(row: u64, bit: Int, values: [u32], at: Int) -> Bool {
  every k in 0..64 {
    has_bit(row, k) == has_bit(value_at(values, at * 64 + k), bit)
  }
}

// How many of the first `end` values have `k` as their lowest four bits.
spec fn count_before(values: [u32], k: Int, end: Int) -> Int {
  opaque
  if end <= 0 { return 0 }
  count_before(values, k, end - 1) + Int(value_at(values, end - 1) % twig_size == k)
}

proof fn counts_between(values: [u32], k: Int, start: Int, end: Int) {
  require 0 <= start <= end
  decreases end - start

  spec between = count_before(values, k, end) - count_before(values, k, start)
  claim 0 <= between <= end - start
  claim if end <= values.size {
    between == values[start..end].count(value => value % twig_size == k)
  }

  if start < end { counts_between(values, k, start, end - 1) }
}

proof fn position_has_value(block: Block, values: [u32], at: Int, value: Int, k: Int) {
  require has_bits_of(block, values, at), 0 <= value < twig_size, 0 <= k < 64
  claim has_bit(positions_of(block, value), k)
    == (value_at(values, at * 64 + k) % twig_size == value)

  there = value_at(values, at * 64 + k)
  bits_pick_value(block, there, value, k)
}

proof fn bits_pick_value(block: Block, there: u32, value: Int, k: Int) {
  require 0 <= value < twig_size, 0 <= k < 64
  require has_bit(block[0], k) == has_bit(there, 0), has_bit(block[1], k) == has_bit(there, 1)
  require has_bit(block[2], k) == has_bit(there, 2), has_bit(block[3], k) == has_bit(there, 3)
  claim has_bit(positions_of(block, value), k) == (there % twig_size == value)
}

// Whether a mask has just the bits from `start` up to `end`.
spec fn is_range(mask: u64, start: Int, end: Int) -> Bool {
  0 <= start <= end <= 64 and every k in 0..64 { has_bit(mask, k) == (start <= k < end) }
}

proof fn ones_count_value(
  block: Block,
  values: [u32],
  at: Int,
  value: Int,
  chosen: u64,
  start: Int,
  end: Int,
  count: Int,
) {
  require has_bits_of(block, values, at), is_range(chosen, start, end)
  require 0 <= at, 0 <= value < twig_size, 0 <= count <= 64
  decreases count
  claim low_bits(chosen & positions_of(block, value), count).count_ones()
    == count_before(values, value, at * 64 + min(end, count))
      - count_before(values, value, at * 64 + min(start, count))

  if count > 0 {
    ones_count_value(block, values, at, value, chosen, start, end, count - 1)
    found = positions_of(block, value)
    one_more_bit(chosen & found, count - 1)
    position_has_value(block, values, at, value, count - 1)
  }
}

proof fn ones_count_values(
  block: Block,
  values: [u32],
  at: Int,
  chosen: u64,
  start: Int,
  end: Int,
) {
  require 0 <= at, has_bits_of(block, values, at), is_range(chosen, start, end)
  claim every k in 0..twig_size {
    (chosen & positions_of(block, k)).count_ones()
      == count_before(values, k, at * 64 + end) - count_before(values, k, at * 64 + start)
  } by {
    ones_count_value(block, values, at, k, chosen, start, end, 64)
  }
}
