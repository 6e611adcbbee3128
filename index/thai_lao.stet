// The two rules that only Thai and Lao have. One is for the vowel "am", and one for the order of a
// letter's accents.
//
// "Am" may be typed whole, or as its two parts, which are a ring and the letter "aa". On a letter
// or a digit it's one accent, even with other accents between its parts. Anywhere else its ring is
// ignored, as any stray accent is, and that leaves the letter "aa".

import unicode

const thai_am = '\u{e33}'
const thai_ring = '\u{e4d}'
const thai_aa = '\u{e32}'

const lao_am = '\u{eb3}'
const lao_ring = '\u{ecd}'
const lao_aa = '\u{eb2}'

pub fn is_am(c: Char) -> Bool { c == thai_am or c == lao_am }

fn is_aa(c: Char) -> Bool { c == thai_aa or c == lao_aa }

// Spells a whole "am" as its parts.
pub fn spell_am(am: Char, has_letter: Bool, edit spelling: Text) {
  require is_am(am)

  (ring, aa) = if am == thai_am { (thai_ring, thai_aa) } else { (lao_ring, lao_aa) }
  if has_letter { spelling.push_char(ring) }
  spelling.push_char(aa)
}

// The rings on one letter or digit that still wait for an "aa" of their own script.
pub type Rings { thai: Int = 0, lao: Int = 0 }

pub fn Rings.new() -> Rings { Rings {} }

// Takes the next character after the letter, and returns whether it's a part of an "am" on it.
pub inline fn Rings.accept(edit self, c: Char) -> Bool {
  match c {
    thai_lao.thai_ring => @thai += 1
    thai_lao.lao_ring => @lao += 1
    thai_lao.thai_aa if @thai > 0 => @thai -= 1
    thai_lao.lao_aa if @lao > 0 => @lao -= 1
    else => return false
  }

  true
}

// Sorts the accents on a Thai or Lao letter, since they may be typed in any order. Each "aa" stays
// after the rings, so that the spelling is still read as one word. Other words don't change.
pub fn in_usual_order(take word: Text) -> Text {
  (letter, size) = word.decode_char(0) else return word
  if size == word.size or not is_thai_or_lao_letter(letter) { return word }
  sorted = unicode.nfd(word[size..]).char_list().sorted_by(c => (is_aa(c), c))
  "{letter}{Text.from_chars(sorted)}"
}

fn is_thai_or_lao_letter(c: Char) -> Bool { c is '\u{e00}'..='\u{eff}' and unicode.is_letter(c) }
