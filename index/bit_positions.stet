// Turns masks into a list of the positions of their set bits.

part proofs/bit_positions

import cpu/filters
import ./bit_row { low_bits, one_more_bit }

// Whether the positions are in order, and all below `end`.
pub spec fn rise_to(positions: [u32], end: Int) -> Bool {
  every later, position in positions {
    position < end and every earlier in 0..later { positions[earlier] < position }
  }
}

// Whether `after` is `before`, and then the positions of the set bits among the mask's first
// `bits`.
pub spec fn adds_positions(before: [u32], after: [u32], mask: u64, first: Int, bits: Int) -> Bool {
  rise_to(after, first + bits) and every position: u32 {
    after.has(position)
      == (before.has(position) or (position < first + bits and has_bit(mask, position - first)))
  }
}

// Writes the positions of a mask's set bits from `positions[count]` on, and returns the new count.
pub inline fn append_positions(mask: u64, first: u32, edit positions: [u32], count: Int) -> Int {
  require first <= u32.max_value() - 64
  proved require 0 <= count <= positions.size, rise_to(positions[..count], first)
  claim count <= result <= positions.size
    and adds_positions((old positions)[..count], positions[..result], mask, first, 64)

  var end = count
  for quarter in 0..4 {
    part = (mask >> (16 * quarter)) & 0xffff

    end = append_sixteen(part, first + u32(16 * quarter), edit positions, end)
  }

  end
}

inline fn append_sixteen(mask: u64, first: u32, edit positions: [u32], count: Int) -> Int {
  require first <= u32.max_value() - 16
  proved require mask <= 0xffff, 0 <= count <= positions.size, rise_to(positions[..count], first)
  claim count <= result <= positions.size
    and adds_positions((old positions)[..count], positions[..result], mask, first, 16)

  var row = [u32(0); 16]
  for k in 0..16 { row[k] = first + u32(k) }
  end = append_selected(row, mask, edit positions, count)
  proof selecting_adds_positions(positions, count, row, mask, first, 16)
  end
}

// Writes the lanes that the mask selects from `out[at]` on, and returns where they end.
pub inline fn append_selected(row: [u32; 16], mask: u64, edit out: [u32], at: Int) -> Int {
  proved require 0 <= at <= out.size, mask <= 0xffff
  claim result == at + low_bits(mask, 16).count_ones()
  claim has_selected(out, at, row, mask)
  claim every other in 0..out.size { at <= other < at + 16 or out[other] == (old out)[other] }

  filters.append_selected_u32(row, mask, edit out, at)
}
