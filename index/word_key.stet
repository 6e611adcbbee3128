// A short ASCII word packed into two numbers, so that it's hashed and compared without a loop.

import cpu/simd512

const max_length = 16

// Six bits are enough to tell these apart, and none of them becomes 0.
const packable = ascii_set("abcdefghijklmnopqrstuvwxyz0123456789.,'$%&")

const each_byte: u64 = 0x0101_0101_0101_0101

pub data WordKey { low: u64, high: u32 }

// Stands in for a word that's too long to pack, or has other characters. No word packs to this.
pub const no_key = WordKey { low: 0, high: 1 }

// Takes a word in its usual spelling.
pub fn WordKey.of_word(word: Str) -> WordKey {
  if not (0 < word.size <= max_length) or word.skip(0, packable) < word.size { return no_key }
  pack(word.bytes.load_le64_padded(), word.bytes[min(word.size, 8)..].load_le64_padded())
}

// Takes the sixteen bytes that a run starts with (./runs), however short it is.
pub inline fn WordKey.of_run(first_eight: u64, second_eight: u64, length: Int) -> WordKey {
  claim if length > 0 and u8.wrap(first_eight) >= 0x80 { result == no_key }

  first = first_eight & low_bytes(length)
  second = second_eight & low_bytes(length - 8)
  fits = ((first | second) & (0x80 * each_byte) == 0) & (length <= max_length)
  WordKey { low, high } = pack(first, second)
  WordKey { low: if fits { low } else { no_key.low }, high: if fits { high } else { no_key.high } }
}

// The first eight characters leave two bits of each byte free, and the second eight use those.
inline fn pack(first: u64, second: u64) -> WordKey {
  rest = six_bits_each(second)
  nibbles = rest & (0x0f * each_byte)
  WordKey {
    low: six_bits_each(first) | ((rest & (0x30 * each_byte)) <<% 2),
    high: u32.wrap(nibbles | (nibbles >> 28)),
  }
}

// Two words only share a key if each of their characters has the same six bits.
pub proof fn packing_loses_nothing(a: (u64, u64), b: (u64, u64)) {
  claim (pack(a.0, a.1) == pack(b.0, b.1))
    == (six_bits_each(a.0) == six_bits_each(b.0) and six_bits_each(a.1) == six_bits_each(b.1))
}

// A letter of either case becomes 1 to 26, and the other characters stay as they are.
inline fn six_bits_each(bytes: u64) -> u64 {
  bytes & (0x3f * each_byte) & ~((bytes & (0x40 * each_byte)) >> 1)
}

pub inline fn WordKey.hash(self) -> u32 {
  mixed = @low +% u64(@high) * 0xd6e8_feb9
  u32(((mixed ^ (mixed >> 29)) *% 0x9e37_79b9_7f4a_7c15) >> 32)
}

// Many keys and their hashes, with each part in a list of its own, as vector code needs.
pub type WordKeys {
  pub readonly lows: List<u64> = [],
  pub readonly highs: List<u64> = [],
  pub readonly hashes: List<u32> = [],
}

pub fn WordKeys.new() -> WordKeys { WordKeys {} }

pub fn WordKeys.at(self, run: Size) -> WordKey {
  WordKey { low: @lows[run], high: u32(@highs[run]) }
}

pub spec fn WordKeys.has_no_key(self, run: Int) -> Bool {
  @lows.get(run) == no_key.low and @highs.get(run) == u64(no_key.high)
}

// Makes a key for each run of `bytes`. It reads `max_length` bytes from each one's start.
pub fn WordKeys.load(edit self, bytes: [u8], starts: [u32], ends: [u32]) {
  require starts.size == ends.size, Int(starts.max() else 0) + max_length <= bytes.size
  require are_all_filled(starts, ends)
  claim every run, start in starts {
    if (bytes.get(start) else 0) >= 0x80 { @has_no_key(run) }
  }

  count = starts.size
  @lows.grow_to(count, 0)
  @highs.grow_to(count, 0)
  @hashes.grow_to(count, 0)
  pack_runs(bytes, starts, ends, edit @lows[..count], edit @highs[..count], edit @hashes[..count])
}

// Whether every run has at least one byte.
simd fn are_all_filled(starts: [u32], ends: [u32]) -> Bool {
  require starts.size == ends.size
  claim result == every run, start in starts { start < ends[run] }

  var all = true
  for run, start in starts { all &= start < ends[run] }

  all
}

simd fn pack_runs(
  bytes: [u8],
  starts: [u32],
  ends: [u32],
  edit lows: [u64],
  edit highs: [u64],
  edit hashes: [u32],
) {
  require starts.size == ends.size, starts.size == lows.size
  require starts.size == highs.size, starts.size == hashes.size
  claim every run, start in starts {
    if start < ends[run] and (bytes.get(start) else 0) >= 0x80 {
      lows[run] == no_key.low and highs[run] == no_key.high
    }
  }

  simd512.enable()
  for run, start in starts {
    sixteen = bytes[start..Int(start) + max_length]
    lows[run] = sixteen.load_le64(0)
    highs[run] = sixteen.load_le64(8)
  }

  for run in 0..starts.size {
    key = WordKey.of_run(lows[run], highs[run], Int(ends[run]) - Int(starts[run]))
    lows[run] = key.low
    highs[run] = key.high
    hashes[run] = key.hash()
  }
}

// A mask of the first `count` bytes, or of as many of them as there are.
inline fn low_bytes(count: Int) -> u64 {
  if count >= 8 { u64.max_value() } else { (u64(1) << (8 * max(count, 0))) - 1 }
}
