// Splits text into words. Sections and phrases both go through here, so they always agree on what
// a word is.

import unicode

// A sign is a word by itself, since "£5" and "5%" aren't the same phrase. A gap separates words.
// An accent belongs to the character before it, so it can't start a word. In a script that has no
// spaces, nothing shows where a word ends, so each letter is taken for one.
//
// The Thai and Lao vowel "am" is the same as its two parts, which are a ring and the letter "aa".
// On a letter or a digit, they're one accent. Elsewhere the ring is ignored, and that leaves "aa".
type Kind = letter | unspaced_letter | digit | accent | am | sign | invisible | gap

// What a word needs to get its usual spelling. A plain one has it already.
type Form = plain | mixed | sign

// A word's bytes in a text, from its first visible character up to the end of its last.
pub data Extent { start: Size, end: Size }

const plain_bytes = ascii_set_where(c => c is 'a'..='z' | '0'..='9')

pub fn split(text: Str) -> List<Text> {
  var words = List<Text>()
  each_word(text, word => words.push(word))
  words
}

// Calls `visit` with each word, in the one spelling that stands for all the ways of typing it.
pub inline fn each_word(text: Str, visit: fn(Str)) {
  each_typed_word(text, (start, end, form) => match form {
    :plain => visit(text[start..end])
    :mixed => visit(usual_spelling(text[start..end]))
    :sign => visit(plain_sign(text[start..end]))
  })
}

// Returns where each of the words that `split` gives was typed.
pub fn extents(text: Str) -> List<Extent> {
  var found = List<Extent>()
  each_typed_word(text, (start, end, _) => {
    found.push(Extent { start, end: start + visible_size(text[start..end]) })
  })

  found
}

// Leaves out any invisible characters at the end.
fn visible_size(word: Str) -> Size {
  var rest = word, size = word.size
  while rest.next_back() is some(c) and kind_of(c) is :invisible { size = rest.size }
  size
}

// Calls `visit` with each word's start and end, which is after any invisible characters on it.
inline fn each_typed_word(text: Str, visit: fn(Size, Size, Form)) {
  var at: Size = 0
  while at < text.size {
    // Most words are in lowercase ASCII and end at a space, and those need no more work.
    plain_end = text.skip(at, plain_bytes)
    if text.get(plain_end) == ' ' {
      if plain_end > at { visit(at, plain_end, :plain) }
      at = plain_end + 1
      continue
    }

    (first, size) = text.decode_char(at) else panic("a word ended inside a character")
    var end = at + size
    match kind_of(first) {
      :letter | :digit => {
        end = word_end(text, at)
        visit(at, end, :mixed)
      }
      :unspaced_letter | :am => {
        end = accents_end(text, end)
        visit(at, end, :mixed)
      }
      :sign => visit(at, end, :sign)
      :accent | :invisible | :gap => {}
    }

    at = end
  }
}

fn word_end(text: Str, start: Size) -> Size {
  var end = start, last = Kind.gap
  while text.decode_char(end) is some((c, size)) {
    kind = kind_of(c)
    match kind {
      :letter | :digit => last = kind
      :accent | :am => {
        end = accents_end(text, end)
        continue
      }
      :invisible => {}
      :unspaced_letter | :sign => break
      :gap => if not joins(last, c, kind_past_accents(text[end + size..])) { break }
    }

    end += size
  }

  end
}

// Each ring waits for an "aa" of its own script, which makes it an "am".
fn accents_end(text: Str, start: Size) -> Size {
  var end = start, thai_rings = 0, lao_rings = 0
  while text.decode_char(end) is some((c, size)) {
    match c {
      '\u{e4d}' => thai_rings += 1
      '\u{ecd}' => lao_rings += 1
      'า' if thai_rings > 0 => thai_rings -= 1
      'າ' if lao_rings > 0 => lao_rings -= 1
      else => if kind_of(c) is not :accent | :am | :invisible { break }
    }

    end += size
  }

  end
}

// Passes over invisible characters too. The end of the text counts as a gap.
fn kind_past_accents(text: Str) -> Kind {
  for c in text.chars {
    kind = kind_of(c)
    if kind is not :accent | :invisible { return kind }
  }

  :gap
}

// Whether a mark is part of a word. Without this, "500 pounds" would be found in "1,500 pounds".
table joins(before: Kind, mark: Char, after: Kind) -> Bool {
  :digit  | '.' or ','         | :digit  => true
  :letter | '\'' or '’' or 'ʼ' | :letter => true
  _       | _                  | _       => false
}

fn kind_of(c: Char) -> Kind {
  match c {
    'a'..='z' | 'A'..='Z' => :letter
    '0'..='9' => :digit
    '$' | '%' | '&' | '§' | '％' | '＆' => :sign
    'ʼ' => :gap         // This is an apostrophe. By category, it would be a letter.
    '\u{200b}' => :gap  // The zero-width space is invisible, but it's still a space.
    '\u{0}'..='\u{7f}' => :gap
    '⁰' | '¹' | '²' | '³' | '⁴'..='⁹' => :gap  // A raised digit may be a footnote mark.
    // These voice a kana. By category, they wouldn't be accents.
    '゛' | '゜' | 'ﾞ' | 'ﾟ' => :accent
    '\u{e33}' | '\u{eb3}' => :am
    _ if unicode.is_default_ignorable(c) => :invisible  // By category, some would be letters.
    _ if is_unspaced_letter(c) => :unspaced_letter
    else => kind_of_category(unicode.category(c))
  }
}

// These scripts have no case. 〇 is a letter number, and their other digits aren't letters.
fn is_unspaced_letter(c: Char) -> Bool {
  if c < 'ก' { return false }  // Thai comes first, so most alphabets needn't be looked up.
  if unicode.category(c) is not :other_letter | :modifier_letter | :letter_number { return false }
  match unicode.script(c) {
    :han | :hiragana | :katakana | :thai | :lao | :khmer | :myanmar => true
    :common => c is 'ー' | 'ｰ' | '〆' | '〼' | '〱'..='〵'  // Unicode gives these no one script.
    else => false
  }
}

table kind_of_category(category: unicode.Category) -> Kind {
  :uppercase_letter or :lowercase_letter or :titlecase_letter => :letter
  :modifier_letter or :other_letter => :letter
  :nonspacing_mark or :spacing_mark or :enclosing_mark => :accent
  :decimal_number or :letter_number or :other_number => :digit
  :currency_symbol                  => :sign
  :format                           => :invisible
  else                              => :gap
}

fn usual_spelling(word: Str) -> Text {
  if word.is_ascii() { return word.lower_ascii() }
  straight = word.replace("’", "'")
  if straight.is_ascii() { return straight.lower_ascii() }
  key = unicode.name_key(in_usual_order(plain_parts(straight)))

  // This comes last because "ŉ" folds to "ʼn", and an apostrophe can't start a word.
  if key.contains("ʼ") { key.trim_prefix("ʼ").replace("ʼ", "'") } else { key }
}

// Returns the characters that count, each in its plain form. An accent needs a letter or a digit.
fn plain_parts(word: Str) -> Text {
  var parts = "", last = Kind.gap
  for c in word.chars {
    kind = kind_of(c)
    match kind {
      :invisible => continue
      :accent if last is :gap => continue
      :am => {
        (ring, aa) = if c == '\u{e33}' { ('\u{e4d}', 'า') } else { ('\u{ecd}', 'າ') }
        if last is not :gap { parts.push_char(ring) }
        parts.push_char(aa)
      }
      else => parts.push_char(plain_width(c))
    }

    last = kind
  }

  parts
}

// The accents on a Thai or Lao letter may be typed in any order, so this sorts them. Each "aa"
// stays after the rings, so that the spelling is still read as one word.
fn in_usual_order(take word: Text) -> Text {
  (letter, size) = word.decode_char(0) else return word
  if size == word.size or not is_thai_or_lao_letter(letter) { return word }
  sorted = unicode.nfd(word[size..]).char_list().sorted_by(c => (c is 'า' | 'າ', c))
  "{letter}{Text.from_chars(sorted)}"
}

fn is_thai_or_lao_letter(c: Char) -> Bool { c is '\u{e00}'..='\u{eff}' and is_unspaced_letter(c) }

fn plain_width(c: Char) -> Char {
  match c {
    '０'..='９' | 'Ａ'..='Ｚ' | 'ａ'..='ｚ' => Char(u8(Int(c) - Int('０') + Int('0')))
    '゛' | 'ﾞ' => '\u{3099}'
    '゜' | 'ﾟ' => '\u{309a}'
    else => c
  }
}

table plain_sign(sign: Str) -> Str {
  "＄" => "$"
  "％" => "%"
  "＆" => "&"
  "￠" => "¢"
  "￡" => "£"
  "￥" => "¥"
  "￦" => "₩"
  else => sign
}
