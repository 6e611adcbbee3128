// Gives a word the one spelling that stands for all the ways of typing it.

import unicode
import ./characters { Kind, is_unspaced_letter, kind_of }

pub fn usual_spelling(word: Str) -> Text {
  if word.is_ascii() { return word.lower_ascii() }
  straight = word.replace("’", "'")
  if straight.is_ascii() { return straight.lower_ascii() }
  key = unicode.name_key(in_usual_order(plain_parts(straight)))

  // This comes last because "ŉ" folds to "ʼn", and an apostrophe can't start a word.
  if key.contains("ʼ") { key.trim_prefix("ʼ").replace("ʼ", "'") } else { key }
}

// Returns the characters that count, each in its plain form. An accent needs a letter or a digit.
fn plain_parts(word: Str) -> Text {
  var parts = "", last = Kind.gap
  for c in word.chars {
    kind = kind_of(c)
    match kind {
      :invisible => continue
      :accent if last is :gap => continue
      :am => {
        (ring, aa) = if c == '\u{e33}' { ('\u{e4d}', 'า') } else { ('\u{ecd}', 'າ') }
        if last is not :gap { parts.push_char(ring) }
        parts.push_char(aa)
      }
      else => parts.push_char(plain_width(c))
    }

    last = kind
  }

  parts
}

// The accents on a Thai or Lao letter may be typed in any order, so this sorts them. Each "aa"
// stays after the rings, so that the spelling is still read as one word.
fn in_usual_order(take word: Text) -> Text {
  (letter, size) = word.decode_char(0) else return word
  if size == word.size or not is_thai_or_lao_letter(letter) { return word }
  sorted = unicode.nfd(word[size..]).char_list().sorted_by(c => (c is 'า' | 'າ', c))
  "{letter}{Text.from_chars(sorted)}"
}

fn is_thai_or_lao_letter(c: Char) -> Bool { c is '\u{e00}'..='\u{eff}' and is_unspaced_letter(c) }

fn plain_width(c: Char) -> Char {
  match c {
    '０'..='９' | 'Ａ'..='Ｚ' | 'ａ'..='ｚ' => Char(u8(Int(c) - Int('０') + Int('0')))
    '゛' | 'ﾞ' => '\u{3099}'
    '゜' | 'ﾟ' => '\u{309a}'
    else => c
  }
}

pub table plain_sign(sign: Str) -> Str {
  "＄" => "$"
  "％" => "%"
  "＆" => "&"
  "￠" => "¢"
  "￡" => "£"
  "￥" => "¥"
  "￦" => "₩"
  else => sign
}
