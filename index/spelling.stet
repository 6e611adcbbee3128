// Gives a word the one spelling that stands for all the ways of typing it.

import unicode
import ./characters { Kind, kind_of }
import ./thai_lao

pub fn usual_spelling(word: Str) -> Text {
  if word.is_ascii() { return word.lower_ascii() }
  straight = word.replace("’", "'")
  if straight.is_ascii() { return straight.lower_ascii() }
  key = unicode.name_key(thai_lao.in_usual_order(plain_parts(straight)))

  // This comes last because "ŉ" folds to "ʼn", and an apostrophe can't start a word.
  if key.contains("ʼ") { key.trim_prefix("ʼ").replace("ʼ", "'") } else { key }
}

// Returns the characters that count, each in its plain form. An accent needs a letter or a digit.
fn plain_parts(word: Str) -> Text {
  var parts = "", last = Kind.gap
  for c in word.chars {
    kind = kind_of(c)
    match kind {
      :invisible => continue
      :accent if last is :gap => continue
      :am => thai_lao.spell_am(c, has_letter: last is not :gap, edit parts)
      else => parts.push_char(plain_width(c))
    }

    last = kind
  }

  parts
}

fn plain_width(c: Char) -> Char {
  match c {
    '０'..='９' | 'Ａ'..='Ｚ' | 'ａ'..='ｚ' => Char(u8(Int(c) - Int('０') + Int('0')))
    '゛' | 'ﾞ' => '\u{3099}'
    '゜' | 'ﾟ' => '\u{309a}'
    else => c
  }
}

pub table plain_sign(sign: Str) -> Str {
  "＄" => "$"
  "％" => "%"
  "＆" => "&"
  "￠" => "¢"
  "￡" => "£"
  "￥" => "¥"
  "￦" => "₩"
  else => sign
}
