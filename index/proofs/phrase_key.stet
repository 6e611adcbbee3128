part of phrase_key

// Whether `words` has that part of the phrase, and then zeros.
spec fn packs(words: u64, phrase: [u32], start: Int, end: Int, width: Width) -> Bool {
  starts_with_words(words, phrase, start, end - start, width)
    and words & top_mask((end - start) * width) == words
}

proof fn word_goes_below(words: u64, used: Int, word: u32, width: Width) {
  require 0 <= used, used + width <= window_bits, word < 1 << width, words & top_mask(used) == words

  spec more = words | (u64(word) <<% (64 - used - width))
  claim more & top_mask(used + width) == more
      and more & top_mask(used) == words
      and field(more, used, width) == word by {
    cases used
  }
}

pub proof fn mask_keeps_field(words: u64, used: Int, offset: Int, width: Width) {
  require 0 <= offset, 0 <= used <= window_bits
  claim if offset + width <= used {
    field(words & top_mask(used), offset, width) == field(words, offset, width)
  }

  claim if offset >= used { field(words & top_mask(used), offset, width) == 0 }
}

proof fn key_grows(key: Key, phrase: [u32], at: Int, width: Width) {
  spec used = (at - key.offset) * width

  require key.is_of(phrase, at, width),
    all_fit(phrase, width),
    at < phrase.size,
    used + width <= window_bits

  spec words = key.words | (u64(phrase[at]) <<% (64 - used - width))
  claim Key { offset: key.offset, words, mask: top_mask(used + width) }.is_of(phrase, at + 1, width)

  word_goes_below(key.words, used, phrase[at], width)
  prove every k in 0..at - key.offset {
    field(words, k * width, width) == field(key.words, k * width, width)
  } by {
    mask_keeps_field(words, used, k * width, width)
  }
}

pub proof fn key_sorts_as_words(
  text: PackedList,
  position: Int,
  window: u64,
  key: Key,
  phrase: [u32],
  end: Int,
) {
  require text.is_window(position + key.offset, window), key.is_of(phrase, end, text.width)
  claim sign_of(window & key.mask, key.words)
    == order(text.numbers, position + key.offset, phrase, key.offset, end - key.offset)
  claim key.mask & 1 == 0 and key.words & key.mask == key.words

  window_starts_with_words(text, position + key.offset, window, window_bits, end - key.offset)
  windows_sort_as_words(
    window,
    text.numbers,
    position + key.offset,
    key.words,
    phrase,
    key.offset,
    end - key.offset,
    text.width,
  )
}

spec fn Label.is_cut_at(self, phrase: [u32], cut: Int, width: Width) -> Bool {
  packs(@first_key, phrase, 1, cut, width) and packs(@second_key, phrase, cut, phrase.size, width)
}

proof fn zeros_end_packed_words(
  words: u64,
  a: [u32],
  b: [u32],
  start: Int,
  a_end: Int,
  b_end: Int,
  width: Width,
) {
  require packs(words, a, start, a_end, width), packs(words, b, start, b_end, width)
  require 0 <= start, b_end <= b.size, not b.has(0)
  claim b_end <= a_end and every at in start..b_end { item(a, at) == b[at] }

  mask_keeps_field(words, (a_end - start) * width, (a_end - start) * width, width)
}

proof fn cuts_spell_one_phrase(
  label: Label,
  a: [u32],
  a_cut: Int,
  b: [u32],
  b_cut: Int,
  width: Width,
) {
  require label.is_cut_at(a, a_cut, width), label.is_cut_at(b, b_cut, width)
  require a.first() == b.first(), not a.has(0), not b.has(0)
  claim a == b

  zeros_end_packed_words(label.first_key, a, b, 1, a_cut, b_cut, width)
  zeros_end_packed_words(label.first_key, b, a, 1, b_cut, a_cut, width)
  zeros_end_packed_words(label.second_key, a, b, a_cut, a.size, b.size, width)
  zeros_end_packed_words(label.second_key, b, a, a_cut, b.size, a.size, width)
}

pub proof fn label_spells_one_phrase(label: Label, a: [u32], b: [u32], width: Width) {
  require label.spells(a, width), label.spells(b, width), not a.has(0), not b.has(0)
  claim a == b

  prove every a_cut in 1..=a.size {
    every b_cut in 1..=b.size {
      if label.is_cut_at(a, a_cut, width) and label.is_cut_at(b, b_cut, width) { a == b }
    }
  } by {
    cuts_spell_one_phrase(label, a, a_cut, b, b_cut, width)
  }
}

pub proof fn label_spells_phrase(label: Label, keys: [Key], phrase: [u32], width: Width) {
  require are_keys_of(keys, phrase, phrase.size, width), Label.of(phrase[0], keys) == label
  claim label.spells(phrase, width)

  prove label.is_cut_at(phrase, offset_of(keys, 1, phrase.size), width)
}
