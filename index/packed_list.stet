// A list of numbers that take `width` bits each. The bits go highest first, so several neighbors
// can be read as one number, and such numbers sort as the runs of neighbors do.

part proofs/packed_list

import ./span { Span }

// One load of 8 bytes holds this many bits, wherever in a byte they start.
pub const window_bits = 57

// A multiple of 8, so that every batch starts on a byte.
const batch_size = 1 << 15

pub type Width = Int where 1 <= it <= 32

// Has room for a position plus an offset, so that adding them needs no check.
pub type Place = Int where 0 <= it < 1 << 33

pub type PackedList {
  bytes: List<u8>,
  pub readonly width: Width,
  pub readonly size: u32,
  pub readonly numbers: ProofOnly<List<u32>>,
}
  claim @size == @numbers.size and all_fit(@numbers, @width)
  claim is_packed(@bytes, @numbers, @width, @bytes.size)

// Zeros follow the last number.
pub spec fn item(numbers: [u32], at: Int) -> u32 { numbers.get(at) else 0 }

pub spec fn all_fit(numbers: [u32], width: Width) -> Bool {
  every it in numbers { it < 1 << width }
}

// The number that starts `offset` bits from the top of a window.
pub spec fn field(window: u64, offset: Int, width: Width) -> u64 {
  if 0 <= offset < 64 { (window <<% offset) >> (64 - width) } else { 0 }
}

// The width that holds every number below `limit`.
pub fn width_for(limit: Size) -> Width {
  claim limit <= 1 << result

  max(limit - 1, 1).bit_width()
}

fn room_for(size: Size, width: Width) -> List<u8> { List.filled(size * width / 8 + 8, 0) }

pub fn PackedList.of(numbers: [u32], width: Width) -> PackedList {
  claim result.numbers == numbers and result.width == width

  var bytes = room_for(numbers.size, width)
  pack(numbers, width, edit bytes)
  PackedList { bytes, width, size: u32(numbers.size), numbers: proof_only(numbers) }
}

// Builds a list of `numbers` on every core. `batch(start, count)` returns that part of them.
pub fn PackedList.filled_by(
  size: Size,
  width: Width,
  numbers: ProofOnly<List<u32>>,
  batch: pure fn(Size, Size) -> List<u32>,
) -> PackedList {
  proved require numbers.size == size
  proved require every start: Size {
    every count: Size {
      if start + count <= size and batch(start, count) returns part {
        part == numbers[start..start + count]
      }
    }
  }

  claim result.numbers == numbers and result.width == width

  var bytes = room_for(size, width)
  used = (size * width).ceil_div(8)
  bytes[..used].parallel_chunks(batch_size / 8 * width, (byte, edit out) => {
    invariant is_packed(bytes, numbers, width, min(byte, used))
    invariant every at, it in numbers { at * width >= 8 * min(byte, used) or it < 1 << width }

    start = byte * 8 / width
    count = min(batch_size, size - start)
    part = batch(start, count)
    pack_part(part, width, edit out, numbers, start)
  })

  PackedList { bytes, width, size: u32(size), numbers }
}

inline fn pack_part(
  part: [u32],
  width: Width,
  edit out: [u8],
  all: ProofOnly<List<u32>>,
  start: Size,
) {
  proved require 0 <= start, start + part.size <= all.size, part == all[start..start + part.size]
  proved require 8 * out.size <= part.size * width or start + part.size == all.size
  claim all_fit(part, width)
  claim every bit in start * width..start * width + 8 * out.size {
    byte_bit(out, bit - start * width) == packed_bit(all, width, bit)
  }

  pack(part, width, edit out)
}

simd fn pack(numbers: [u32], width: Width, edit out: [u8]) {
  require (numbers.max() else 0).bit_width() <= width
  claim all_fit(numbers, width) and is_packed(out, numbers, width, out.size)

  // The lowest `held` bits of `recent` are still to be written.
  var recent: u64 = 0, held = 0, written: Size = 0
  for at, number in numbers {
    invariant 0 <= held < 32 and 8 * written + held == at * width and written <= out.size
    invariant is_packed(out, numbers, width, written)
      and ends_with_bits(recent, numbers, width, at * width, held)

    proof shifts_in(recent, numbers, width, at, held)
    recent = (recent <<% width) | u64(number)
    held += width
    if held >= 32 {
      held -= 32
      spec before = out
      out.store_be32(written, u32.wrap(recent >> held))
      prove has_bytes_of(out, written, recent <<% (32 - held), 4) by {
        prove every k in 0..4 {
          out[written + k] == u8.wrap(u32.wrap(recent >> held) >> (24 - 8 * k))
        }
      }

      proof writing_keeps_bits(before, out, numbers, width, written, recent, held + 32, 4)
      written += 4
    }
  }

  end = written + held.ceil_div(8)
  if held > 0 {
    spec before = out
    rest = recent <<% (64 - held)
    for k in 0..end - written { out[written + k] = u8.wrap(rest >> (56 - 8 * k)) }
    proof writing_keeps_bits(before, out, numbers, width, written, recent, held, end - written)
  }

  out[end..].fill(0)
}

// Returns the numbers from `at` on, in the highest `window_bits` bits. Zeros follow the last.
pub inline fn PackedList.window(self, at: Place) -> u64 {
  claim @is_window(at, result)

  bit = at * @width
  word = @bytes.load_be64(bit / 8)
  proof load_is_window(self, at, word)
  word <<% (bit % 8)
}

pub spec fn PackedList.is_window(self, at: Int, word: u64) -> Bool {
  @starts_with(at, word, window_bits)
}

// Whether the numbers from `at` on start with the word's highest few bits.
pub spec fn PackedList.starts_with(self, at: Int, word: u64, bits: Int) -> Bool {
  opaque
  at >= 0 and every k in 0..bits {
    has_bit(word, 63 - k) == packed_bit(@numbers, @width, at * @width + k)
  }
}

pub inline fn PackedList.get(self, at: Place) -> u32 {
  claim result == item(@numbers, at)

  window = @window(at)
  proof field_is_item(self, at, window, window_bits, 0, @width)
  u32(window >> (64 - @width))
}

// Starts loading a window, which may lie across two lines of the cache.
pub inline fn PackedList.prefetch(self, at: Place) {
  byte = at * @width / 8
  @bytes.prefetch(byte)
  @bytes.prefetch(byte + 7)
}

pub inline fn PackedList.prefetch_all(self, span: Span) {
  last = Int(span.end) * @width / 8 + 7
  for byte in Int(span.start) * @width / 8..last by 64 { @bytes.prefetch(byte) }
  @bytes.prefetch(last)
}

pub fn PackedList.list(self) -> List<u32> {
  claim result == @numbers

  List.filled_by(@size, at => @get(at))
}
