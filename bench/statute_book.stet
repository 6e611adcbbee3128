// A statute book that's typed as real law is, and the questions that librarians ask of it.

import acts { Act, Years }
import random { Rng }

const first_year = 1800
const last_year = 2025
const vocabulary_size = 140_000  // Section numbers and sums add some 10,000 more.
const formula_count = 2000

const commonest = "the of to and in a or any be by shall that for this such as is under act section"
const consonants = "bcdfghlmnprstvw"
const vowels = "aeiou"

pub type Ask = top(Size) | earliest | count | sharing(Text)

pub data Question { ask: Ask, phrase: Text, years: Years }

type Language { words: List<Text>, formulas: List<List<Size>> }

// Returns `count` acts of some 2,000 words each, on average.
pub fn invent_acts(edit rng: Rng, count: Size) -> List<Act> {
  language = invent_language(edit rng)
  List.filled_by(count, number => {
    section_count = rng.between(8, 47) * (if rng.chance(0.05) { 10 } else { 1 })
    Act {
      title: "Act No. {number + 1}",
      year: rng.between(first_year, last_year),
      sections: List.filled_by(section_count, at => language.section(edit rng, at + 1)),
    }
  })
}

// Picks a number below `count` by Zipf's law: the nth is picked about 1/n as often as the first.
fn zipf(edit rng: Rng, count: Size) -> Size {
  (0.6 * (F64(count) / 0.6 + 1.0).pow(rng.float()) - 0.6).to_int_clamped(0, count - 1)
}

fn invent_language(edit rng: Rng) -> Language {
  var words = Set.of(commonest.words().map(word => "{word}"))
  while words.size < vocabulary_size {
    var word = ""
    for at in 0..rng.between(3, min(words.size.bit_width(), 14)) {
      letters = if at % 2 == 0 { consonants } else { vowels }
      word.push_char(Char(letters[rng.below(letters.size)]))
    }

    words.add(word)
  }

  formulas = List.filled_by(formula_count, _ => {
    List.filled_by(rng.between(4, 20), _ => zipf(edit rng, vocabulary_size))
  })

  Language { words: words.keys(), formulas }
}

// About a third of a section's words are in stock formulas.
fn Language.section(self, edit rng: Rng, number: Int) -> Text {
  var text = "{number}.", left = rng.between(15, 78)
  while left > 0 {
    if rng.chance(0.04) {
      formula = @formulas[zipf(edit rng, formula_count)]
      for word in formula { text.add(" {@words[word]}") }
      left -= formula.size
    } else {
      text.add(@typed_word(edit rng))
      left -= 1
    }
  }

  "{text}."
}

fn Language.typed_word(self, edit rng: Rng) -> Text {
  word = @words[zipf(edit rng, vocabulary_size)]
  match rng.below(1000) {
    0..=79 => " {word[..1].upper_ascii()}{word[1..]}"
    80..=159 => " {word},"
    160..=169 => " section {zipf(edit rng, 400) + 1}({rng.between(1, 9)})"
    170..=173 => " £{(5 * (zipf(edit rng, 10_000) + 1)).with_commas()}"
    174..=177 => " “{word}”"
    178..=181 => "—{word}"
    182..=184 => " {@words[zipf(edit rng, 2000)]}’s"
    else => " {word}"
  }
}

pub fn invent_question(edit rng: Rng, laws: [Act]) -> Question {
  ask: Ask = match rng.below(100) {
    0..=59 => :top(10)
    60..=64 => :top(100)
    65..=79 => :earliest
    80..=94 => :count
    else => :sharing(pick_phrase(edit rng, laws))
  }

  length = rng.between(10, 100)
  first = rng.between(first_year, last_year - length + 1)
  years = if rng.chance(0.5) { Years { first, last: first + length - 1 } } else { Years {} }
  Question { ask, phrase: pick_phrase(edit rng, laws), years }
}

// One phrase in twenty is altered to occur nowhere, by an unknown word or by known ones.
fn pick_phrase(edit rng: Rng, laws: [Act]) -> Text {
  sections = laws[rng.below(laws.size)].sections
  words = sections[rng.below(sections.size)].words().list()
  length = min(rng.between(1, 6), words.size)
  start = rng.below(words.size - length + 1)
  phrase = words[start..start + length].join(" ")
  if not rng.chance(0.05) { return phrase }
  if rng.chance(0.5) { "{phrase}zq" } else { "{phrase} £ £" }
}
