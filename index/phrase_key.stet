// A phrase's words, packed as the text's are, so that several are compared at once.

import ./packed_list { PackedList, window_bits }

// A few words of a phrase, from `offset` on, as they'd be under `mask` in a window of the text.
pub data Key { offset: u32, words: u64, mask: u64 }

// A whole phrase. No word is 0, so the zeros after its last can't be taken for more words.
pub type Label { first_word: u32, first_key: u64, second_key: u64 }

// Returns the keys of all but the first word.
pub inline fn keys_of(phrase: [u32], text: PackedList) -> List<Key> {
  var keys = List<Key>(), key = Key { offset: 1, words: 0, mask: 0 }, used = 0
  for at in 1..phrase.size {
    if used + text.width > window_bits {
      keys.push(key)
      (key, used) = (Key { offset: u32(at), words: 0, mask: 0 }, 0)
    }

    used += text.width
    key.words |= u64(phrase[at]) << (64 - used)
    key.mask = u64.max_value() <<% (64 - used)
  }

  keys.push(key)
  keys
}

// Returns a number below 0 if the text at `position` sorts before the keys, and 0 if it matches.
pub inline fn compare(text: PackedList, position: u32, keys: [Key]) -> Int {
  for at, key in keys {
    difference = Int((text.window(position + key.offset) & key.mask) >> 1) - Int(key.words >> 1)
    if at + 1 == keys.size or difference != 0 { return difference }
  }

  0
}

pub inline fn Label.of(first_word: u32, keys: [Key]) -> Label? {
  match keys {
    [only] => Label { first_word, first_key: only.words, second_key: 0 }
    [first, second] => Label { first_word, first_key: first.words, second_key: second.words }
    else => none
  }
}

pub fn Label.hash(self) -> u64 {
  (@first_key +% u64(@first_word)) ^ (@second_key.swap_bytes() *% 0xd6e8_feb8_6659_fd93)
}
