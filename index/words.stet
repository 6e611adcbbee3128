// Splits text into words. Sections and phrases both go through here, so they always agree on what
// a word is.

import ./characters { Kind, is_apostrophe, kind_of }
import ./spelling { plain_sign, usual_spelling }
import ./thai_lao { Rings }

// What a word needs to get its usual spelling. A plain one has it already.
type Form = plain | mixed | sign

// A word's bytes in a text, from its first visible character up to the end of its last.
pub data Extent { start: Size, end: Size }

const plain_bytes = ascii_set_where(c => c is 'a'..='z' | '0'..='9')

pub fn split(text: Str) -> List<Text> {
  var words = List<Text>()
  each_word(text, word => words.push(word))
  words
}

// Calls `visit` with each word, in its usual spelling.
pub inline fn each_word(text: Str, visit: fn(Str)) {
  each_typed_word(text, (start, end, form) => match form {
    :plain => visit(text[start..end])
    :mixed => visit(usual_spelling(text[start..end]))
    :sign => visit(plain_sign(text[start..end]))
  })
}

// Returns where each of the words that `split` gives was typed.
pub fn extents(text: Str) -> List<Extent> {
  var found = List<Extent>()
  each_typed_word(text, (start, end, _) => {
    found.push(Extent { start, end: start + visible_size(text[start..end]) })
  })

  found
}

// Leaves out any invisible characters at the end.
fn visible_size(word: Str) -> Size {
  var rest = word, size = word.size
  while rest.next_back() is some(c) and kind_of(c) is :invisible { size = rest.size }
  size
}

// Calls `visit` with each word's start and end, which is after any invisible characters on it.
inline fn each_typed_word(text: Str, visit: fn(Size, Size, Form)) {
  var at: Size = 0
  while at < text.size {
    // Most words are in lowercase ASCII and end at a space, and those need no more work.
    plain_end = text.skip(at, plain_bytes)
    if text.get(plain_end) == ' ' {
      if plain_end > at { visit(at, plain_end, :plain) }
      at = plain_end + 1
      continue
    }

    (first, size) = text.decode_char(at) else panic("a word ended inside a character")
    var end = at + size
    match kind_of(first) {
      :letter | :digit => {
        end = word_end(text, at)
        visit(at, end, :mixed)
      }
      :unspaced_letter | :am => {
        end = accents_end(text, end)
        visit(at, end, :mixed)
      }
      :sign => visit(at, end, :sign)
      :accent | :invisible | :gap => {}
    }

    at = end
  }
}

fn word_end(text: Str, start: Size) -> Size {
  var end = start, last = Kind.gap
  while text.decode_char(end) is some((c, size)) {
    kind = kind_of(c)
    match kind {
      :letter | :digit => last = kind
      :accent | :am => {
        end = accents_end(text, end)
        continue
      }
      :invisible => {}
      :unspaced_letter | :sign => break
      :gap => if not joins(last, c, kind_past_accents(text[end + size..])) { break }
    }

    end += size
  }

  end
}

// Returns the end of the accents on the letter or digit that ends at `start`.
fn accents_end(text: Str, start: Size) -> Size {
  var end = start, rings = Rings.new()
  while text.decode_char(end) is some((c, size)) {
    is_part_of_am = rings.accept(c)
    if not is_part_of_am and kind_of(c) is not :accent | :am | :invisible { break }
    end += size
  }

  end
}

// Passes over invisible characters too. The end of the text counts as a gap.
fn kind_past_accents(text: Str) -> Kind {
  for c in text.chars {
    kind = kind_of(c)
    if kind is not :accent | :invisible { return kind }
  }

  :gap
}

// Whether a mark is part of a word. Without this, "500 pounds" would be found in "1,500 pounds".
fn joins(before: Kind, mark: Char, after: Kind) -> Bool {
  match (before, after) {
    (:digit, :digit) => mark is '.' | ','
    (:letter, :letter) => is_apostrophe(mark)
    else => false
  }
}
