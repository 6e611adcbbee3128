// A phrase's words, packed as the text's are, so that several are compared at once.

part proofs/phrase_key

import ./packed_list { PackedList, Width, all_fit, field, item, window_bits }
import ./text_order {
  order, order_joins, sign_of, starts_with_words, top_mask, window_starts_with_words,
  windows_sort_as_words,
}

// A few words of a phrase, from `offset` on, as they'd be under `mask` in a window of the text.
pub data Key { offset: u32, words: u64, mask: u64 }

// A whole phrase. No word is 0, so the zeros after its last can't be taken for more words.
pub type Label { first_word: u32, first_key: u64, second_key: u64 }

// Returns the keys of all but the first word.
pub inline fn keys_of(phrase: [u32], text: PackedList) -> List<Key> {
  proved require phrase.size > 1, all_fit(phrase, text.width)
  claim are_keys_of(result, phrase, phrase.size, text.width)

  var keys = List<Key>(), key = Key { offset: 1, words: 0, mask: 0 }, used = 0
  for at in 1..phrase.size {
    invariant are_keys_of(keys, phrase, key.offset, text.width)
    invariant key.is_of(phrase, at, text.width) and used == (at - key.offset) * text.width

    if used + text.width > window_bits {
      keys.push(key)
      (key, used) = (Key { offset: u32(at), words: 0, mask: 0 }, 0)
    }

    proof key_grows(key, phrase, at, text.width)
    used += text.width
    key.words |= u64(phrase[at]) << (64 - used)
    key.mask = u64.max_value() <<% (64 - used)
  }

  keys.push(key)
  keys
}

// Whether the keys have the phrase's words from the second up to `end`.
pub spec fn are_keys_of(keys: [Key], phrase: [u32], end: Int, width: Width) -> Bool {
  offset_of(keys, 0, end) == 1 and end <= phrase.size and every at, key in keys {
    1 <= key.offset <= offset_of(keys, at + 1, end) <= end
      and key.is_of(phrase, offset_of(keys, at + 1, end), width)
  }
}

pub spec fn offset_of(keys: [Key], at: Int, end: Int) -> Int {
  if keys.get(at) is some(key) { key.offset } else { end }
}

pub spec fn Key.is_of(self, phrase: [u32], end: Int, width: Width) -> Bool {
  @mask == top_mask((end - @offset) * width) and packs(@words, phrase, @offset, end, width)
}

pub spec fn Label.spells(self, phrase: [u32], width: Width) -> Bool {
  phrase.first() == @first_word and any cut in 1..=phrase.size { @is_cut_at(phrase, cut, width) }
}

// Returns a number below 0 if the text at `position` sorts before the keys, and 0 if it matches.
pub inline fn compare(
  text: PackedList,
  position: u32,
  keys: [Key],
  phrase: ProofOnly<List<u32>>,
) -> Int {
  spec are_right = are_keys_of(keys, phrase, phrase.size, text.width)
  claim if are_right {
    sign_of(result, 0) == order(text.numbers, position + 1, phrase, 1, phrase.size - 1)
  }

  for at, key in keys {
    invariant if are_right {
      order(text.numbers, position + 1, phrase, 1, offset_of(keys, at, phrase.size) - 1) == 0
    }

    window = text.window(position + key.offset)
    difference = Int((window & key.mask) >> 1) - Int(key.words >> 1)
    proof if are_right {
      end = offset_of(keys, at + 1, phrase.size)
      key_sorts_as_words(text, position, window, key, phrase, end)
      order_joins(text.numbers, position + 1, phrase, 1, key.offset - 1, end - key.offset)
      order_joins(text.numbers, position + 1, phrase, 1, end - 1, phrase.size - end)
      prove sign_of(difference, 0) == sign_of(window & key.mask, key.words)
    }

    if at + 1 == keys.size or difference != 0 { return difference }
  }

  0
}

pub inline fn Label.of(first_word: u32, keys: [Key]) -> Label? {
  match keys {
    [only] => Label { first_word, first_key: only.words, second_key: 0 }
    [first, second] => Label { first_word, first_key: first.words, second_key: second.words }
    else => none
  }
}

pub fn Label.hash(self) -> u64 {
  (@first_key +% u64(@first_word)) ^ (@second_key.swap_bytes() *% 0xd6e8_feb8_6659_fd93)
}
