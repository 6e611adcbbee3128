// Says what part each character plays in a word.

import unicode
import ./thai_lao

// A sign is a word by itself, since "£5" and "5%" aren't the same phrase. A gap separates words.
// An accent belongs to the character before it, so it can't start a word. In a script that has no
// spaces, nothing shows where a word ends, so each letter is taken for one. A whole "am"
// is an accent or a letter, depending on what comes before it (./thai_lao).
pub type Kind = letter | unspaced_letter | digit | accent | am | sign | invisible | gap

pub fn kind_of(c: Char) -> Kind {
  match c {
    'a'..='z' | 'A'..='Z' => :letter
    '0'..='9' => :digit
    '$' | '%' | '&' | '§' | '％' | '＆' => :sign
    '\u{0}'..='\u{7f}' => :gap
    '\u{200b}' => :gap  // The zero-width space is invisible, but it's still a space.
    // A raised digit may be a footnote mark.
    '⁰' | '¹' | '²' | '³' | '⁴'..='⁹' => :gap
    // By category, some of the characters in the next four arms would be letters.
    _ if is_apostrophe(c) => :gap
    _ if combining_voicing_mark(c) is not none => :accent
    _ if thai_lao.is_am(c) => :am
    _ if unicode.is_default_ignorable(c) => :invisible
    _ if is_unspaced_letter(c) => :unspaced_letter
    else => kind_of_category(unicode.category(c))
  }
}

pub fn is_apostrophe(c: Char) -> Bool { c is '\'' | '’' | 'ʼ' }

// Takes a full-width or half-width mark that voices a kana, and returns its combining form.
pub table combining_voicing_mark(c: Char) -> Char? {
  '゛' or 'ﾞ' => '\u{3099}'
  '゜' or 'ﾟ' => '\u{309a}'
  else        => none
}

// These scripts have no case. 〇 is a letter number, and their other digits aren't letters.
fn is_unspaced_letter(c: Char) -> Bool {
  if c < 'ก' { return false }  // Thai comes first, so most alphabets needn't be looked up.
  if unicode.category(c) is not :other_letter | :modifier_letter | :letter_number { return false }
  match unicode.script(c) {
    :han | :hiragana | :katakana | :thai | :lao | :khmer | :myanmar => true
    :common => c is 'ー' | 'ｰ' | '〆' | '〼' | '〱'..='〵'  // Unicode gives these no one script.
    else => false
  }
}

table kind_of_category(category: unicode.Category) -> Kind {
  :uppercase_letter or :lowercase_letter or :titlecase_letter => :letter
  :modifier_letter or :other_letter => :letter
  :nonspacing_mark or :spacing_mark or :enclosing_mark => :accent
  :decimal_number or :letter_number or :other_number => :digit
  :currency_symbol                  => :sign
  :format                           => :invisible
  else                              => :gap
}
