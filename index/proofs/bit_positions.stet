part of bit_positions

// Whether `out` has the lanes that the mask selects, from `at` on.
pub spec fn has_selected(out: [u32], at: Int, row: [u32; 16], mask: u64) -> Bool {
  every k in 0..16 {
    if has_bit(mask, k) { out.get(at + low_bits(mask, k).count_ones()) == row[k] }
  }
}

proof fn selecting_adds_positions(
  out: [u32],
  at: Int,
  row: [u32; 16],
  mask: u64,
  first: Int,
  bits: Int,
) {
  require 0 <= at <= out.size, 0 <= bits <= 16, rise_to(out[..at], first)
  require has_selected(out, at, row, mask), every k in 0..16 { row[k] == first + k }
  decreases bits

  spec end = at + low_bits(mask, bits).count_ones()
  claim end <= out.size and adds_positions(out[..at], out[..end], mask, first, bits)

  if bits > 0 {
    selecting_adds_positions(out, at, row, mask, first, bits - 1)
    one_more_bit(mask, bits - 1)
    if has_bit(mask, bits - 1) {
      prove end <= out.size and out[..end] == out[..end - 1] + [row[bits - 1]]
    }
  }
}
