part of bit_row

// Whether the block's first few slots are right for the words from `first` on.
spec fn Block.describes(self, words: [u64], first: Int, slots: Int) -> Bool {
  every slot in 0..min(slots, block_words) {
    @words[slot] == (words.get(first + slot) else 0)
      and @ones_before + @ones_before_word[slot] == ones_in(words, 64 * (first + slot))
  }
}

proof fn ones_in_word(words: [u64], at: Int, count: Int) {
  require 0 <= at, 0 <= count <= 64
  decreases count
  claim ones_in(words, 64 * at + count)
    == ones_in(words, 64 * at) + low_bits(words.get(at) else 0, count).count_ones()

  if count > 0 {
    ones_in_word(words, at, count - 1)
    one_more_bit(words.get(at) else 0, count - 1)
    unfold ones_in(words, 64 * at + count)
  }
}
