// A row of bits that counts the ones before any position in constant time.

part proofs/bit_row

import masks

const word_bits = 64
const block_words = 4
const block_bits = word_bits * block_words

// The counts sit beside the bits that they describe, so that a lookup reads one place in memory.
type Block {
  ones_before: u32,
  ones_before_word: [u8; block_words],  // Counted from the start of this block.
  words: [u64; block_words],
}

pub type BitRow { blocks: List<Block>, pub readonly words: ProofOnly<List<u64>> }
  claim every at, block in @blocks { block.describes(@words, at * block_words, block_words) }

// The ones among the first `end` bits. Zeros follow the last word.
pub spec fn ones_in(words: [u64], end: Int) -> Int {
  opaque
  if end <= 0 { return 0 }
  ones_in(words, end - 1) + Int(has_bit(words.get((end - 1) / 64) else 0, (end - 1) % 64))
}

// The word's lowest `count` bits.
pub spec fn low_bits(word: u64, count: Int) -> u64 {
  if count >= 64 { word } else if count <= 0 { 0 } else { word & ((u64(1) <<% count) -% 1) }
}

pub proof fn one_more_bit(word: u64, k: Int) {
  require 0 <= k < 64
  claim low_bits(word, k + 1).count_ones() == low_bits(word, k).count_ones() + Int(has_bit(word, k))
}

// Bit `i` of the row is bit `i % 64` of `words[i / 64]`.
pub fn BitRow.new(words: [u64]) -> BitRow {
  claim result.words == words

  var blocks = List<Block>(), ones = 0
  blocks.reserve_exact(words.size / block_words + 1)

  // The last block is never full, so the position at the very end has a block too.
  for first in 0..=words.size by block_words {
    invariant first == blocks.size * block_words and ones == ones_in(words, 64 * first)

    var block = Block {
      ones_before: u32(ones),
      ones_before_word: [0; block_words],
      words: [0; block_words],
    }

    for slot in 0..block_words {
      invariant ones == ones_in(words, 64 * (first + slot)) and block.describes(words, first, slot)

      proof ones_in_word(words, first + slot, 64)
      if words.get(first + slot) is some(word) { block.words[slot] = word }
      block.ones_before_word[slot] = u8(ones - block.ones_before)
      ones += block.words[slot].count_ones()
    }

    blocks.push(block)
  }

  BitRow { blocks, words: proof_only(words) }
}

pub inline fn BitRow.ones_before(self, position: u32) -> u32 {
  claim result == ones_in(@words, position)

  proof ones_in_word(@words, position / word_bits, position % word_bits)
  block = @blocks[position / block_bits]
  slot = position % block_bits / word_bits
  earlier = block.words[slot] & ((u64(1) << (position % word_bits)) - 1)
  block.ones_before + u32(block.ones_before_word[slot]) + u32(earlier.count_ones())
}

// Starts loading what `ones_before(position)` will read.
pub inline fn BitRow.prefetch(self, position: u32) { @blocks.prefetch(position / block_bits) }

// The positions of a mask's set bits, lowest first. Those below `done` have been visited.
pub type SetBits {
  left: u64,
  pub readonly mask: ProofOnly<u64>,
  pub readonly done: ProofOnly<Int> = proof_only(0),
}
  claim 0 <= @done <= 64
  claim every k in 0..64 { has_bit(@left, k) == (k >= @done and has_bit(@mask, k)) }

pub inline fn set_bits(mask: u64) -> SetBits { SetBits { left: mask, mask: proof_only(mask) } }

pub SetBits is Iterator {
  inline fn next(edit self) -> u32? {
    claim @mask == old @mask
    claim every k in old @done..(result else 64) { not has_bit(@mask, k) }
    claim if result is some(k) { has_bit(@mask, k) and old @done <= k and @done == k + 1 }

    if @left == 0 { return none }
    position = masks.first_set_bit(@left)
    (@left, @done) = (masks.clear_first_set_bit(@left), proof_only(position + 1))
    u32(position)
  }
}
