// Turns masks into a list of the places of their set bits.

part proofs/places

import cpu/filters
import ./bit_row { low_bits, one_more_bit }

// Whether the places are in order, and all below `end`.
pub spec fn rise_to(places: [u32], end: Int) -> Bool {
  every later, place in places {
    place < end and every earlier in 0..later { places[earlier] < place }
  }
}

// Whether `after` is `before`, and then the places of the set bits among the mask's first `bits`.
pub spec fn adds_places(before: [u32], after: [u32], mask: u64, first: Int, bits: Int) -> Bool {
  rise_to(after, first + bits) and every place: u32 {
    after.has(place)
      == (before.has(place) or (place < first + bits and has_bit(mask, place - first)))
  }
}

// Writes the places of a mask's set bits from `places[count]` on, and returns the new count.
pub inline fn append_places(mask: u64, first: u32, edit places: [u32], count: Int) -> Int {
  require first <= u32.max_value() - 64
  proved require 0 <= count <= places.size, rise_to(places[..count], first)
  claim count <= result <= places.size
    and adds_places((old places)[..count], places[..result], mask, first, 64)

  var end = count
  for quarter in 0..4 {
    part = (mask >> (16 * quarter)) & 0xffff

    end = append_sixteen(part, first + u32(16 * quarter), edit places, end)
  }

  end
}

inline fn append_sixteen(mask: u64, first: u32, edit places: [u32], count: Int) -> Int {
  require first <= u32.max_value() - 16
  proved require mask <= 0xffff, 0 <= count <= places.size, rise_to(places[..count], first)
  claim count <= result <= places.size
    and adds_places((old places)[..count], places[..result], mask, first, 16)

  var row = [u32(0); 16]
  for k in 0..16 { row[k] = first + u32(k) }
  end = append_selected(row, mask, edit places, count)
  proof selecting_adds_places(places, count, row, mask, first, 16)
  end
}

// Writes the lanes that the mask selects from `out[at]` on, and returns where they end.
pub inline fn append_selected(row: [u32; 16], mask: u64, edit out: [u32], at: Int) -> Int {
  proved require 0 <= at <= out.size, mask <= 0xffff
  claim result == at + low_bits(mask, 16).count_ones()
  claim has_selected(out, at, row, mask)
  claim every other in 0..out.size { at <= other < at + 16 or out[other] == (old out)[other] }

  filters.append_selected_u32(row, mask, edit out, at)
}
