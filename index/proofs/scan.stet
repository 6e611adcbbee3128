part of scan

// Whether the text ends with the phrase's first `length` words.
spec fn is_match(text: [u32], phrase: [u32], length: Int) -> Bool {
  opaque
  0 <= length <= min(text.size, phrase.size) and text[text.size - length..] == phrase[..length]
}

spec fn is_longest_match(text: [u32], phrase: [u32], length: Int) -> Bool {
  0 <= length <= min(text.size, phrase.size)
    and is_match(text, phrase, length)
    and every longer in length + 1..=phrase.size { not is_match(text, phrase, longer) }
}

spec fn are_borders(borders: [Size], phrase: [u32]) -> Bool {
  borders.size <= phrase.size
    and every at, border in borders { is_longest_match(phrase[1..at + 1], phrase, border) }
}

proof fn match_grows(text: [u32], next: u32, phrase: [u32], length: Int) {
  claim is_match(text + [next], phrase, length)
    == (length == 0 or (is_match(text, phrase, length - 1) and phrase.get(length - 1) == next))
}

// A shorter match lies within a longer one, so the phrase alone says where it can be.
proof fn match_shrinks(text: [u32], phrase: [u32], length: Int, shorter: Int) {
  require 0 <= shorter < length <= phrase.size, is_match(text, phrase, length)
  claim is_match(text, phrase, shorter) == is_match(phrase[1..length], phrase, shorter)
}

proof fn whole_match_is_use(text: [u32], phrase: [u32], end: Int) {
  require 0 <= end <= text.size
  claim is_match(text[..end], phrase, phrase.size) == occurs_at(text, phrase, end - phrase.size)
}

spec fn starts_ending_by(phrase: [u32], text: [u32], end: Int) -> [Int] {
  range_list(0, max(end + 1 - phrase.size, 0)).filter(it => occurs_at(text, phrase, it))
}

proof fn no_use_runs_off_the_end(phrase: [u32], text: [u32]) {
  require phrase.size > 0
  claim starts_ending_by(phrase, text, text.size) == plain_starts(phrase, text)

  too_late = max(text.size + 1 - phrase.size, 0)
  range_list_join(0, too_late, text.size)
  filter_none(range_list(too_late, text.size), it => occurs_at(text, phrase, it))
}
