// A row of bits that counts the ones before any position in constant time.

import masks

const word_bits = 64
const block_words = 4
const block_bits = word_bits * block_words

// The counts sit beside the bits that they describe, so that a lookup reads one place in memory.
type Block {
  ones_before: u32,
  ones_before_word: [u8; block_words],  // Counted from the start of this block.
  words: [u64; block_words],
}

pub type BitRow { blocks: List<Block> }

// Bit `i` of the row is bit `i % 64` of `words[i / 64]`.
pub fn BitRow.new(words: [u64]) -> BitRow {
  var blocks = List<Block>(), ones = 0
  blocks.reserve_exact(words.size / block_words + 1)

  // The last block is never full, so the position at the very end has a block too.
  for first in 0..=words.size by block_words {
    var block = Block {
      ones_before: u32(ones),
      ones_before_word: [0; block_words],
      words: [0; block_words],
    }

    for slot in 0..block_words {
      if words.get(first + slot) is some(word) { block.words[slot] = word }
      block.ones_before_word[slot] = u8(ones - block.ones_before)
      ones += block.words[slot].count_ones()
    }

    blocks.push(block)
  }

  BitRow { blocks }
}

pub inline fn BitRow.ones_before(self, position: u32) -> u32 {
  block = @blocks[position / block_bits]
  slot = position % block_bits / word_bits
  earlier = block.words[slot] & ((u64(1) << (position % word_bits)) - 1)
  block.ones_before + u32(block.ones_before_word[slot]) + u32(earlier.count_ones())
}

// Starts loading what `ones_before(position)` will read.
pub inline fn BitRow.prefetch(self, position: u32) { @blocks.prefetch(position / block_bits) }

// Calls `visit` with the place of each bit that's set, lowest first.
pub inline fn each_bit(mask: u64, visit: fn(u32)) {
  var left = mask
  while left != 0 {
    visit(u32(masks.first_set_bit(left)))
    left = masks.clear_first_set_bit(left)
  }
}
