// A short ASCII word packed into two numbers, so that it's hashed and compared without a loop.

pub const max_length = 16

// Six bits are enough to tell these apart, and none of them becomes 0.
const packable = ascii_set("abcdefghijklmnopqrstuvwxyz0123456789.,'$%&")

const each_byte: u64 = 0x0101_0101_0101_0101

// For each length, the masks that keep that many of sixteen bytes.
const length_masks: List<(u64, u64)> = List.filled_by(max_length + 1, length => {
  (low_bytes(min(length, 8)), low_bytes(max(length - 8, 0)))
})

fn low_bytes(count: Int) -> u64 {
  if count == 0 { 0 } else { u64.max_value() >> (64 - 8 * count) }
}

pub data WordKey { low: u64, high: u32 }

// Stands in for a word that's too long to pack, or has other characters. No word packs to this.
pub const no_key = WordKey { low: 0, high: 1 }

// Takes a word in its usual spelling.
pub fn WordKey.of_word(word: Str) -> WordKey {
  if not (0 < word.size <= max_length) or word.skip(0, packable) < word.size { return no_key }
  pack(word.bytes.load_le64_padded(), word.bytes[min(word.size, 8)..].load_le64_padded())
}

// Takes the `length` bytes at `start`, whose ASCII ones are all packable or capitals. Reads
// `max_length` bytes, whatever the length.
pub inline fn WordKey.of_run(bytes: [u8], start: Size, length: Size) -> WordKey {
  (first_mask, second_mask) = length_masks[min(length, max_length)]
  sixteen = bytes[start..start + max_length]
  first = sixteen.load_le64(0) & first_mask
  second = sixteen.load_le64(8) & second_mask
  fits = ((first | second) & (0x80 * each_byte) == 0) & (length <= max_length)
  if fits { pack(first, second) } else { no_key }
}

// The first eight characters leave two bits of each byte free, and the second eight use those.
inline fn pack(first: u64, second: u64) -> WordKey {
  rest = six_bits_each(second)
  nibbles = rest & (0x0f * each_byte)
  WordKey {
    low: six_bits_each(first) | ((rest & (0x30 * each_byte)) <<% 2),
    high: u32.wrap(nibbles | (nibbles >> 28)),
  }
}

// A letter of either case becomes 1 to 26, and the other characters stay as they are.
inline fn six_bits_each(bytes: u64) -> u64 {
  bytes & (0x3f * each_byte) & ~((bytes & (0x40 * each_byte)) >> 1)
}

pub inline fn WordKey.hash(self) -> u32 {
  mixed = (@low ^ (@low >> 29)) *% 0x9e37_79b9_7f4a_7c15 +% u64(@high) *% 0xd6e8_feb8_6659_fd93
  u32(mixed >> 32)
}
