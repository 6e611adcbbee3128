// Checks the scripts that are written without spaces, in which each letter is a word.

import acts { Index }
import random { Rng }
import unicode
import ./helpers/laws { act, one_act }

test "a Japanese phrase is found within a section, and not across two" {
  index =
    Index.new([act(1900, ["この法律は、公布の日から施行する。"]), act(1901, ["この法", "律は"])])
  phrase = each("法律", "公布の日")
  expect index.count(phrase) == 1
  expect index.top_acts(phrase, 2).map(hit => (hit.year, Int(hit.count))) == [(1900, 1)]
  expect index.count("この法") == 2 and index.count("律法") == 0
}

test "a run of digits in Chinese is one number" {
  index = Index.new([act(2020, ["本法自２０２１年1月1日起施行"])])
  expect index.count(each("2021年", "２０２１年", "1月1日", "施行")) == 1
  expect index.count(each("２１年", "21年")) == 0
}

test "a Thai phrase is found" {
  index = one_act(["พระราชบัญญัตินี้ให้ใช้บังคับ"])
  expect index.count(each("พระราชบัญญัติ", "บังคับ")) == 1
}

const scripts: List<Text> = ["Han", "Hiragana", "Katakana", "Thai", "Lao", "Khmer", "Myanmar"]

// Includes the letters that the script shares, except the apostrophe, the two half-width accents
// and the Thai and Lao "am".
fn letters_of(script: Str) -> List<Char> {
  ranges = unicode.property_ranges("scx={script}") else panic("no such script")
  var letters = List<Char>()
  for range in ranges.chunks(2) {
    for code in range[0]..=range[1] {
      c = Char.of(u32(code)) else panic("no such character")
      is_letter = unicode.is_letter(c) or unicode.category(c) is :letter_number
      if is_letter and c is not 'ʼ' | 'ﾞ' | 'ﾟ' | '\u{e33}' | '\u{eb3}' { letters.push(c) }
    }
  }

  letters
}

test "every letter of these scripts is a word by itself, whatever is beside it" {
  set_time_limit(120s)
  for letters in letters_of(scripts[each(0..scripts.size)]).chunks(5000) {
    index = one_act(letters.map(c => "a{c}{c}1"))
    for c in letters { expect index.count("a {c} {c} 1") > 0 }
    expect index.count("a 1") == 0
  }
}

test "a run of a script's own digits is still one number" {
  digits = each("๒๕๖", "໒໕໖", "២៥៦", "၂၅၆")
  index = one_act(["ปี{digits}ปี"])
  expect index.count(digits) == 1
  for digit in digits.chars { expect index.count("{digit}") == 0 }
}

// Some have accents, and are different words from the same letters without.
const samples = "法 律 〇 々 𠮷 の か が は\u{309a} カ ー ｶ ｶﾞ ﾊﾟ ก น นี้ กำ ກ ກົ ច ច្ ဥ ဒ ဒေ"

// A section has only a few different letters, so that runs recur.
fn any_sections(edit rng: Rng, longest: Size) -> List<List<Str>> {
  var few = samples.words().list()
  rng.shuffle(edit few)
  List.filled_by(4, _ => List.filled_by(rng.between(1, longest), _ => few[rng.below(4)]))
}

fn count_within(sections: [List<Str>], run: [Str]) -> Int {
  var count = 0
  for section in sections {
    for at in 0..section.size { count += Int(section[at..].starts_with(run)) }
  }

  count
}

test "any run of letters is found within a section, and never across two" (seed: u32) {
  var rng = random.new(seed)
  sections = any_sections(edit rng, if rng.chance(0.1) { 2000 } else { 8 })
  index = one_act(sections.map(section => section.join("")))
  all = sections.flatten()
  for section in sections {
    expect index.count(section.join("")) == count_within(sections, section)
  }

  for _ in 0..20 {
    run = all[rng.below(all.size)..].first_items(rng.between(1, 8))
    expect index.count(run.join("")) == count_within(sections, run)
  }
}

test "a letter keeps its accents" {
  index = one_act([samples.replace(" ", "")])
  for letter in samples.words() { expect index.count(letter) == 1 }
}
