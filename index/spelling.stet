// Gives a word the one spelling that stands for all the ways of typing it.

import unicode
import ./characters { Kind, combining_voicing_mark, is_apostrophe, kind_of }
import ./thai_lao

pub fn usual_spelling(word: Str) -> Text {
  if word.is_ascii() { return word.lower_ascii() }
  parts = plain_parts(word)
  if parts.is_ascii() { return parts }
  unicode.name_key(thai_lao.in_usual_order(parts))
}

// Returns the characters that count, each in its plain form, and in lower case if that's ASCII. An
// accent needs a letter or a digit.
fn plain_parts(word: Str) -> Text {
  var parts = "", last = Kind.gap
  parts.reserve(word.size)
  for c in word.chars {
    kind = kind_of(c)
    match kind {
      :invisible => continue
      :accent if last is :gap => continue
      :am => thai_lao.spell_am(c, has_letter: last is not :gap, edit parts)
      // This letter's capital is "ʼN", and an apostrophe can't start a word.
      :letter if c == 'ŉ' => parts.add(if parts.is_empty() { "n" } else { "'n" })
      else => parts.push_char(plain_form(c).lower_ascii())
    }

    last = kind
  }

  parts
}

fn plain_form(c: Char) -> Char {
  match c {
    '０'..='９' | 'Ａ'..='Ｚ' | 'ａ'..='ｚ' => Char(u8(Int(c) - Int('０') + Int('0')))
    _ if is_apostrophe(c) => '\''
    else => combining_voicing_mark(c) else c
  }
}

pub table plain_sign(sign: Str) -> Str {
  "＄" => "$"
  "％" => "%"
  "＆" => "&"
  "￠" => "¢"
  "￡" => "£"
  "￥" => "¥"
  "￦" => "₩"
  else => sign
}
