// Makes up text that is full of the marks that the rules for words are about.

import random { Rng }

const pieces: List<Text> = [
  " ",
  " ",
  "a",
  "Z",
  "toll",
  "Incomprehensible",
  "0",
  "9",
  ".",
  ",",
  "'",
  "’",
  "ʼ",
  "$",
  "%",
  "&",
  "£",
  "é",
  "٣",
  "²",
  "—",
  "\u{ad}",
  "\u{301}",
  "\u{200b}",
  "\n",
  "Ａ",
  "５",
  "％",
  "，",
  "法",
  "か",
  "\u{3099}",
  "\u{309b}",
  "นี้",
  "\u{e33}",
  "\u{e4d}",
  "\u{e32}",
]

pub fn any_text(edit rng: Rng, length: Size) -> Text {
  var text = ""
  for _ in 0..length {
    if rng.chance(0.1) { text.push_char(Char(u8(rng.below(128)))) }
    text.add(pieces[rng.below(pieces.size)])
  }

  text
}

// Searches the whole of Unicode.
pub fn chars_where(is_wanted: fn(Char) -> Bool) -> List<Char> {
  var found = List<Char>()
  for code in 0..=0x10ffff {
    if Char.of(u32(code)) is some(c) and is_wanted(c) { found.push(c) }
  }

  found
}
