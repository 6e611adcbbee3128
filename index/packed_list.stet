// A list of numbers that take `width` bits each. The bits go highest first, so several neighbors
// can be read as one number, and such numbers sort as the runs of neighbors do.

import ./span { Span }

// One load of 8 bytes holds this many bits, wherever in a byte they start.
pub const window_bits = 57

// A multiple of 8, so that every batch starts on a byte.
const batch_size = 1 << 15

pub type Width = Int where 1 <= it <= 32

// Has room for a position plus an offset, so that adding them needs no check.
pub type Place = Int where 0 <= it < 1 << 33

pub type PackedList { bytes: List<u8>, pub readonly width: Width, pub readonly size: u32 }

// The width that holds every number below `limit`.
pub fn width_for(limit: Size) -> Width { max(limit - 1, 1).bit_width() }

fn PackedList.zeros(size: Size, width: Width) -> PackedList {
  PackedList { bytes: List.filled(size * width / 8 + 8, 0), width, size: u32(size) }
}

pub fn PackedList.of(numbers: [u32], width: Width) -> PackedList {
  var list = PackedList.zeros(numbers.size, width)
  pack(numbers, width, edit list.bytes)
  list
}

// Builds a list on every core. `fill` writes the numbers that start at a given position.
pub fn PackedList.filled_by(
  size: Size,
  width: Width,
  fill: pure fn(Size, edit [u32]),
) -> PackedList {
  var list = PackedList.zeros(size, width)
  list.bytes[..(size * width).ceil_div(8)].parallel_chunks(
    batch_size / 8 * width,
    (byte, edit out) => {
      start = byte * 8 / width
      var numbers = List<u32>.filled(min(batch_size, size - start), 0)
      fill(start, edit numbers)
      pack(numbers, width, edit out)
    },
  )

  list
}

simd fn pack(numbers: [u32], width: Width, edit out: [u8]) {
  require (numbers.max() else 0).bit_width() <= width

  // The lowest `held` bits of `recent` are still to be written.
  var recent: u64 = 0, held = 0, written: Size = 0
  for number in numbers {
    recent = (recent <<% width) | u64(number)
    held += width
    if held >= 32 {
      held -= 32
      out.store_be32(written, u32.wrap(recent >> held))
      written += 4
    }
  }

  if held == 0 { return }
  rest = (recent <<% (64 - held)).be_bytes()
  out[written..][..held.ceil_div(8)].copy_from(rest[..held.ceil_div(8)])
}

// Returns the numbers from `at` on, in the highest `window_bits` bits. Zeros follow the last.
pub inline fn PackedList.window(self, at: Place) -> u64 {
  bit = at * @width
  @bytes.load_be64(bit / 8) <<% (bit % 8)
}

pub inline fn PackedList.get(self, at: Place) -> u32 { u32(@window(at) >> (64 - @width)) }

// Starts loading a window, which may lie across two lines of the cache.
pub inline fn PackedList.prefetch(self, at: Place) {
  byte = at * @width / 8
  @bytes.prefetch(byte)
  @bytes.prefetch(byte + 7)
}

pub inline fn PackedList.prefetch_all(self, span: Span) {
  last = Int(span.end) * @width / 8 + 7
  for byte in Int(span.start) * @width / 8..last by 64 { @bytes.prefetch(byte) }
  @bytes.prefetch(last)
}

pub fn PackedList.list(self) -> List<u32> { List.filled_by(@size, at => @get(at)) }
