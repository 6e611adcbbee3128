// Checks that a word is found however its accents were typed.

import acts { Index, NoWords }
import random { Rng }
import unicode
import ./helpers/laws { act, one_act }
import ./helpers/typing { any_text, chars_where }
import ./matching { expect_same_uses }

fn two_acts(older: Str, newer: Str) -> Index { Index.new([act(1950, [older]), act(1990, [newer])]) }

fn cited(index: Index, phrase: Str) -> List<Text> {
  index.page_of_uses(phrase, 0, Int.max_value(), 0).uses.map(it => "{it.start}-{it.end} {it.text}")
}

test "no answer depends on whether a character was typed whole or in parts" {
  set_time_limit(120s)
  var rng = random.new(1)
  for group in chars_where(c => unicode.nfd("{c}") != "{c}").chunks(10) {
    text = "toll {group.map(c => "{any_text(edit rng, 2)}{c}{any_text(edit rng, 2)}").join("")}"
    expect_same_uses(text, unicode.nfd(text))
    expect_same_uses(text, unicode.nfc(text))
  }
}

fn minister_prescribes() -> Index { two_acts("รัฐมนตรีก\u{e4d}\u{e32}หนด", "รัฐมนตรีก\u{e33}หนด") }

test "am is one accent, whether it's typed whole or in its two parts" {
  index = minister_prescribes()
  phrase = each("ก\u{e33}หนด", "ก\u{e4d}\u{e32}หนด")
  expect index.count(phrase) == 2 and index.earliest_use(phrase)?.year == 1950
  expect cited(index, phrase) == ["24-42 ก\u{e4d}\u{e32}หนด", "24-39 ก\u{e33}หนด"]
  expect index.count("หนด") == 2 and index.count(each("ก", "กาหนด")) == 0
}

test "so is Lao's" {
  expect one_act(["ກ\u{ecd}\u{eb2}ນົດ"]).count("ກ\u{eb3}ນົດ") == 1
}

test "am is an accent on any letter or digit, even with others between its parts" {
  (letter, am) = (each("a", "5", "๕", "法", "ກ"), each("\u{e33}", "\u{e4d}\u{e49}\u{e32}"))
  index = one_act(["{letter}{am}"])
  expect index.count("{letter}{am}") == 1 and index.count(each("{letter}", "\u{e32}")) == 0
}

test "a ring makes an am of just one aa, on its own letter and of its own script" {
  section = each("ก\u{e33}\u{e32}", "ก\u{e4d}\u{e32}\u{e32}", "ก\u{e4d}น\u{e32}", "ກ\u{ecd}\u{e32}")
  expect one_act([section]).count("\u{e32}") == 1
}

test "an am that's on no letter loses its ring, as it would any other accent" {
  index = one_act(["\u{e33} \u{e4d}\u{e32} \u{e32}"])
  expect cited(index, each("\u{e33}", "\u{e32}"))
    == ["0-3 \u{e33}", "7-10 \u{e32}", "11-14 \u{e32}"]
}

test "so a phrase that starts with am is found where the act has aa" {
  index = two_acts("ก\u{e32}หนด", "ก\u{e33}หนด")
  phrase = "\u{e33}หนด"
  expect index.count(phrase) == 1 and index.page_of_uses(phrase, 0, 9, 0).uses[0].year == 1950
  expect cited(index, phrase) == ["3-15 \u{e32}หนด"]
}

test "a width counts each part of am, and never cuts it from its letter" {
  index = minister_prescribes()
  (width, older, newer) = each((4, "", ""), (5, "", "ก\u{e33}"), (6, "ก\u{e4d}\u{e32}", "ก\u{e33}"))
  uses = index.page_of_uses("หนด", 0, 10, 9, width: width).uses
  expect uses.size == 2 and uses[0].before.text == older and uses[1].before.text == newer
}

test "no answer depends on whether am was typed whole or in parts, wherever it is" (seed: u32) {
  var rng = random.new(seed)
  am = each("\u{e33}", "\u{eb3}")
  drawn = List.filled_by(10, _ => any_text(edit rng, rng.below(3))).join(am)
  text = "{am}{am} 1,{am}5 a'{am}s £{am} {drawn}"
  expect_same_uses(text, text.replace(am, unicode.nfkd(am)))
}

test "a tone mark may be typed before or after the vowel above its letter" {
  index = two_acts("เจ้าของท\u{e48}\u{e35}ดิน", "เจ้าของท\u{e35}\u{e48}ดิน")
  phrase = each("ท\u{e35}\u{e48}ดิน", "ท\u{e48}\u{e35}ดิน")
  expect index.count(phrase) == 2 and index.earliest_use(phrase)?.year == 1950
  expect index.count(each("ท\u{e35}ดิน", "ท\u{e35}\u{e49}ดิน")) == 0
}

test "a tone mark may be typed before, within or after am" {
  water: List<Text> = [
    "น\u{e49}\u{e33}",
    "น\u{e33}\u{e49}",
    "น\u{e49}\u{e4d}\u{e32}",
    "น\u{e4d}\u{e49}\u{e32}",
    "น\u{e4d}\u{e32}\u{e49}",
  ]
  index = one_act([water.join(" ")])
  for phrase in water { expect index.count(phrase) == 5 }
  expect index.count(each("น\u{e33}", "น\u{e49}\u{e32}")) == 0
}

test "Lao's accents may be typed in any order too" {
  index = one_act(["ກ\u{ecd}\u{eb2}ນົດ ທ\u{ec8}\u{eb5}ດິນ"])
  expect index.count(each("ກ\u{eb3}ນົດ", "ທ\u{eb5}\u{ec8}ດິນ")) == 1
}

test "on another script's letter, or on a digit, their order still counts" {
  letter = each("a", "か", "ក", "က", "๕")
  (first, second) = each(("\u{301}", "\u{308}"), ("\u{e48}", "\u{e35}"))
  expect one_act(["{letter}{first}{second}"]).count("{letter}{second}{first}") == 0
}

fn is_mark(c: Char) -> Bool {
  unicode.category(c) is :nonspacing_mark | :spacing_mark | :enclosing_mark
}

fn is_thai_or_lao(c: Char) -> Bool { unicode.script(c) is :thai | :lao }

test "no answer depends on the order of the accents on a Thai or Lao letter" {
  set_time_limit(120s)
  var rng = random.new(1)
  marks = chars_where(is_mark)
  own = marks.filter(is_thai_or_lao)
  letters = chars_where(c => is_thai_or_lao(c) and unicode.is_letter(c))
  for at, mark in marks {
    letter = letters[at % letters.size]
    var accents = rng.sample(own, 3) + [mark]
    typed = "{letter}{Text.from_chars(accents)}"
    rng.shuffle(edit accents)
    retyped = unicode.nfd("{letter}{Text.from_chars(accents)}")
    expect one_act([typed]).count(retyped) == 1
  }
}

test "a full-width voicing mark is an accent, so gas isn't taken for dregs" {
  index = two_acts("カ\u{309b}ス事業", "ガス事業")
  expect index.count("ガス") == 2 and index.count("カス") == 0
  expect index.earliest_use("ガス")?.year == 1950
  expect cited(index, "ガス") == ["0-9 カ\u{309b}ス", "0-6 ガス"]
}

test "a voicing mark's width doesn't count, though its kana's does" {
  index = one_act(["ハ\u{309c}ン カ\u{ff9e}ス ｶ\u{ff9e}ｽ"])
  expect index.count(each("パン", "ガス", "ｶ\u{ff9e}ｽ")) == 1
  expect index.count(each("ハン", "バン")) == 0
}

// Unicode's own tables say which characters are forms of the two marks.
test "no answer depends on how a voicing mark was typed, wherever it is" {
  set_time_limit(120s)
  var rng = random.new(1)
  mark = each("\u{3099}", "\u{309a}")
  for form in chars_where(c => unicode.nfkd("{c}").trim() == mark) {
    drawn = List.filled_by(100, _ => any_text(edit rng, 2)).join("#")
    text = "# は# ハ#ン ﾊ#ﾝ a#a 1#1 £# {drawn}"
    expect_same_uses(text.replace("#", mark), text.replace("#", "{form}"))
  }
}

test "an accent or a stroke on a symbol isn't a word, or the start of one" {
  index = one_act(["where rate =\u{338} nil", "where rate=\u{338}nil"])
  expect index.count(each("rate ≠ nil", "nil")) == 2
  expect index.count("=\u{338}") fails NoWords {}
}

test "a stray accent after a comma or an apostrophe doesn't cut a word in two" {
  index = one_act(["a fine of 1,\u{301}500 pounds on the owner'\u{301}s toll"])
  expect cited(index, "1,500 pounds") == ["10-24 1,\u{301}500 pounds"]
  expect cited(index, "owner's") == ["32-41 owner'\u{301}s"]
  expect index.count(each("500 pounds", "owner")) == 0
}

test "nor does it join two words" {
  index = one_act(["1,\u{301} 500 and 2.\u{301}5"])
  expect index.count(each("500", "2.5")) == 1 and index.count("1,500") == 0
}

// Puts up to two of the accent wherever there's surely no letter or digit for it to be on.
fn with_strays(edit rng: Rng, text: Str, accent: Char) -> Text {
  var retyped = "{accent}"
  for c in text.chars {
    retyped.push_char(c)
    is_symbol = unicode.is_punctuation_or_symbol(c) and c is not '゛' | '゜'
    if is_symbol or c.is_space() or c is 'ʼ' | '²' | '\u{200b}' {
      retyped.add("{accent}".repeat(rng.below(3)))
    }
  }

  retyped
}

test "no accent changes an answer unless it's on a letter or a digit" {
  set_time_limit(120s)
  var rng = random.new(1)
  start = "Owner's 1,500.25 l’arrêté ownerʼs 1, 5 a'' £5 \u{e32} \u{e33} 1,\u{eb2}"
  for accent in chars_where(c => is_mark(c) or c is '゛' | '゜' | 'ﾞ' | 'ﾟ') {
    plain = "{start} {any_text(edit rng, 10)}"
    expect_same_uses(plain, with_strays(edit rng, plain, accent))
  }
}

// The rest is a model. It draws each word as a letter and its accents, and only then types it out,
// so it never has to split a text.

// Each row is one accent, typed in different ways.
const spellings: List<List<Text>> = [
  ["\u{e33}", "\u{e4d}\u{e32}"],
  ["\u{eb3}", "\u{ecd}\u{eb2}"],
  ["\u{e4d}"],
  ["\u{ecd}"],
  ["\u{e35}"],
  ["\u{e38}"],
  ["\u{e48}"],
  ["\u{eb5}"],
  ["\u{ec8}"],
  ["\u{301}"],
  ["\u{3099}", "\u{309b}", "\u{ff9e}"],
  ["\u{309a}", "\u{309c}", "\u{ff9f}"],
]

const model_letters = "กน\u{e32}ກ\u{eb2}かカハｶa5๕"

// `accents` has rows of the spellings, in order.
data Word { letter: Char, accents: List<Size> }

// `uses` cites and quotes each word.
data Section { text: Text = "", uses: List<Text> = [] }

// They have only a few different letters and accents, so that many are the same or nearly so.
fn any_words(edit rng: Rng) -> List<Word> {
  few_letters = rng.sample(model_letters.char_list(), 2)
  few_rows = rng.sample(List<Size>.filled_by(spellings.size, row => row), 3)
  List.filled_by(40, _ => Word {
    letter: few_letters[rng.below(2)],
    accents: List.filled_by(rng.below(4), _ => few_rows[rng.below(3)]).sorted(),
  })
}

// On a Thai or Lao letter, the accents come in any order, even between each other's parts.
fn Word.typed(self, edit rng: Rng) -> Text {
  is_any_order = @letter is 'ก' | 'น' | '\u{e32}' | 'ກ' | '\u{eb2}'
  var text = "{@letter}"
  var waiting = @accents.map(row => spellings[row][rng.below(spellings[row].size)].char_list())
  while not waiting.is_empty() {
    next = if is_any_order { rng.below(waiting.size) } else { 0 }
    if rng.chance(0.1) { text.add("\u{ad}") }
    text.push_char(waiting[next].remove(0))
    waiting.retain(parts => not parts.is_empty())
  }

  text
}

// Without one, it would join the word before, or finish an am that that word seems to start.
fn Word.needs_space_after(self, previous: Word) -> Bool {
  match @letter {
    'a' | '5' | '๕' => true
    '\u{e32}' => previous.accents.any(row => spellings[row][0] == "\u{e4d}")
    '\u{eb2}' => previous.accents.any(row => spellings[row][0] == "\u{ecd}")
    else => false
  }
}

fn typed(edit rng: Rng, words: [Word]) -> Section {
  var section = Section {}
  for at, word in words {
    if rng.chance(0.2) or (at > 0 and word.needs_space_after(words[at - 1])) {
      section.text.add(" ")
    }

    (start, text) = (section.text.size, word.typed(edit rng))
    section.text.add(text)
    section.uses.push("{start}-{section.text.size} {text}")
  }

  section
}

test "a word is found just where its letter has the same accents, and is quoted as typed" (
  seed: u32,
) {
  var rng = random.new(seed)
  words = any_words(edit rng)
  section = typed(edit rng, words)
  index = one_act([section.text])
  expect index.count(typed(edit rng, words).text) == 1
  for word in words {
    var expected = List<Text>()
    for at, other in words {
      if other == word { expected.push(section.uses[at]) }
    }

    expect cited(index, word.typed(edit rng)) == expected
  }
}
