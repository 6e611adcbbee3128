part of packed_list

// A bit of the numbers when they're written one after another.
spec fn packed_bit(numbers: [u32], width: Width, bit: Int) -> Bool {
  opaque
  has_bit(item(numbers, bit / width), width - 1 - bit % width)
}

spec fn byte_bit(bytes: [u8], bit: Int) -> Bool { has_bit(bytes.get(bit / 8) else 0, 7 - bit % 8) }

spec fn is_packed(bytes: [u8], numbers: [u32], width: Width, count: Int) -> Bool {
  every bit in 0..8 * count { byte_bit(bytes, bit) == packed_bit(numbers, width, bit) }
}

proof fn bits_of_item(numbers: [u32], width: Width, at: Int) {
  require at >= 0
  claim every bit in at * width..at * width + width {
    packed_bit(numbers, width, bit) == has_bit(item(numbers, at), at * width + width - 1 - bit)
  }
}

// Whether the word's lowest `count` bits are those just before `end`.
spec fn ends_with_bits(word: u64, numbers: [u32], width: Width, end: Int, count: Int) -> Bool {
  every bit in end - count..end {
    has_bit(word, end - 1 - bit) == packed_bit(numbers, width, bit)
  }
}

proof fn shifts_in(word: u64, numbers: [u32], width: Width, at: Int, held: Int) {
  require 0 <= at < numbers.size, 0 <= held < 32, all_fit(numbers, width)
  require ends_with_bits(word, numbers, width, at * width, held)
  claim ends_with_bits(
    (word <<% width) | u64(numbers[at]),
    numbers,
    width,
    at * width + width,
    held + width,
  )

  number = numbers[at]
  prove number < 1 << width
  prove every k in 0..64 {
    has_bit((word <<% width) | u64(number), k)
      == if k < width { has_bit(number, k) } else { has_bit(word, k - width) }
  }
}

// Whether `count` bytes from `at` on are the word's highest.
spec fn has_bytes_of(bytes: [u8], at: Int, word: u64, count: Int) -> Bool {
  0 <= at
    and at + count <= bytes.size
    and count <= 8
    and every k in 0..count { bytes[at + k] == u8.wrap(word >> (56 - 8 * k)) }
}

proof fn bytes_have_bits(bytes: [u8], at: Int, word: u64, count: Int) {
  require has_bytes_of(bytes, at, word, count)
  claim every bit in 8 * at..8 * (at + count) {
    byte_bit(bytes, bit) == has_bit(word, 63 - (bit - 8 * at))
  }
}

proof fn writing_keeps_bits(
  before: [u8],
  after: [u8],
  numbers: [u32],
  width: Width,
  at: Int,
  word: u64,
  held: Int,
  count: Int,
) {
  require 0 < held < 64, 0 <= count, has_bytes_of(after, at, word <<% (64 - held), count)
  require before.size == after.size,
    before[..at] == after[..at],
    is_packed(before, numbers, width, at)
  require ends_with_bits(word, numbers, width, 8 * at + held, held)
  require 8 * count <= held or 8 * at + held == numbers.size * width
  claim is_packed(after, numbers, width, at + count)

  bytes_have_bits(after, at, word <<% (64 - held), count)
}

proof fn same_bits_are_equal(a: u64, b: u64) {
  require every k in 0..64 { has_bit(a, k) == has_bit(b, k) }
  claim a == b
}

proof fn load_is_window(list: PackedList, at: Int, word: u64) {
  spec bit = at * list.width

  require at >= 0, has_bytes_of(list.bytes, bit / 8, word, 8)

  claim list.is_window(at, word <<% (bit % 8))

  (shift, window) = (bit % 8, word <<% (bit % 8))
  bytes_have_bits(list.bytes, bit / 8, word, 8)
  prove every k in 0..window_bits {
    has_bit(window, 63 - k) == packed_bit(list.numbers, list.width, bit + k)
  } by {
    prove has_bit(word <<% shift, 63 - k) == has_bit(word, 63 - k - shift)
  }
}

pub proof fn top_bits_still_start(list: PackedList, at: Int, window: u64, word: u64, bits: Int) {
  require list.is_window(at, window),
    0 < bits <= window_bits,
    word >> (64 - bits) == window >> (64 - bits)
  claim list.starts_with(at, word, bits)

  prove every k in 0..bits { has_bit(word, 63 - k) == has_bit(window, 63 - k) } by {
    prove has_bit(word >> (64 - bits), bits - 1 - k) == has_bit(word, 63 - k)
    prove has_bit(window >> (64 - bits), bits - 1 - k) == has_bit(window, 63 - k)
  }
}

// A field has a later number, or just its highest `size` bits.
pub proof fn field_is_item(
  list: PackedList,
  at: Int,
  word: u64,
  bits: Int,
  later: Int,
  size: Width,
) {
  spec offset = later * list.width

  require list.starts_with(at, word, bits),
    0 <= later,
    offset + size <= bits <= window_bits,
    size <= list.width

  claim field(word, offset, size) == item(list.numbers, at + later) >> (list.width - size)

  (width, number) = (list.width, item(list.numbers, at + later))
  bits_of_item(list.numbers, width, at + later)
  prove every k in 0..64 {
    has_bit(field(word, offset, size), k) == has_bit(number >> (width - size), k)
  } by {
    bit_of_field(word, offset, size, k)
  }

  same_bits_are_equal(field(word, offset, size), number >> (width - size))
}

proof fn bit_of_field(word: u64, offset: Int, size: Width, k: Int) {
  require 0 <= offset, offset + size <= window_bits, 0 <= k < 64
  claim has_bit(field(word, offset, size), k)
    == (k < size and has_bit(word, 64 - offset - size + k))
}
