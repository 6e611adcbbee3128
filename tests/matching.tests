// Checks what counts as the same word, however it was typed. Accents and the scripts that have no
// spaces are in files of their own.

import acts { Index, NoWords }
import random
import unicode
import ../index/words
import ./helpers/laws { act, one_act }
import ./helpers/typing { any_text, chars_where }

test "only whole words match, and uses may overlap" {
  index = one_act(["that that that contract of 1,500 pounds"])
  expect index.count("that that") == 2
  expect index.count(each("act", "contract o", "500 pounds", "that unheard")) == 0
}

test "a phrase runs past a full stop, and only a mark between digits holds a number together" {
  index = one_act(["He shall not pay. The toll is 1 500 euros, or £.50 a day."])
  expect index.count(each("not pay the toll", "500 euros", "£50")) == 1
  expect index.count(each("1,500", "1500")) == 0
}

test "most symbols are ignored, so different amounts and provisions can count as one" {
  index = one_act(["a load < 5 tons, at 1/2 per cent, under Art. 3¹"])
  expect index.count(each("load > 5 tons", "2 per cent", "Art. 3²")) == 1
}

test "a radical, a Turkish capital and a Roman numeral aren't the letters that they look like" {
  index = one_act(["東京都 \u{2f00}月 İPEK Part \u{2163}"])
  expect index.count(each("京都", "月")) == 1
  expect index.count(each("\u{4e00}月", "ipek", "Part IV")) == 0
}

// Two acts have one text, typed in two ways. Either way of asking for it, or for any of its words,
// has to find both acts equally.
pub fn expect_same_uses(first: Str, second: Str) {
  index = Index.new([act(1900, [first]), act(1901, [second])])
  for phrase in words.split(first) + words.split(second) + [first, second] {
    counts = index.top_acts(phrase, 2).map(hit => hit.count)
    expect counts.size == 2 and counts[0] == counts[1]
  }
}

test "an invisible character after a comma or an apostrophe doesn't cut a word in two" {
  index = one_act(["the owner'\u{ad}s fine of 1,\u{2060}500 pounds"])
  expect index.count(each("owner's fine", "1,500 pounds")) == 1
  expect index.count(each("owner", "500 pounds")) == 0
}

test "an invisible character isn't a word, or a letter of one" {
  index = one_act(["Acme™\u{fe0f} Limited pays har\u{34f}bour dues"])
  expect index.count(each("Acme Limited", "harbour dues")) == 1
  expect index.count("™\u{fe0f}") fails NoWords {}
}

test "no invisible character changes an answer, wherever it is" {
  set_time_limit(120s)
  var rng = random.new(1)
  for invisible in chars_where(c => unicode.is_default_ignorable(c) and c != '\u{200b}') {
    plain = "Owner's 1,500.25 l’arrêté £5 {any_text(edit rng, 10)}"
    var retyped = ""
    for c in plain.chars { retyped.add("{c}{"{invisible}".repeat(rng.below(3))}") }
    expect_same_uses(plain, retyped)
  }
}

test "a footnote mark doesn't hide the phrase before it" {
  index = Index.new([
    act(1847, ["The master shall pay harbour dues¹ on arrival."]),
    act(1964, ["Harbour dues rise."]),
  ])

  expect index.count("harbour dues") == 2
  expect index.earliest_use("harbour dues")?.year == 1847
  expect index.count("dues on arrival") == 1
}

test "a raised digit is no part of a number or a unit, and no word" {
  index = one_act(["A fine of £500¹² for 40 m²."])
  expect index.count(each("£500 for", "40 m", "40 m³")) == 1
  expect index.count("£50012") == 0
  expect index.count("²") fails NoWords {}
}

test "a raised letter or a circled digit is part of the word before it, and a symbol isn't" {
  index = one_act(["duesᵃ dues① dues* dues†"])
  expect index.count("dues") == 2
  expect index.page_of_uses("dues", 0, 9, 0).uses.map(it => (it.start, it.end))
    == [(16, 20), (22, 26)]
}

test "no footnote mark after a word changes an answer" (seed: u32) {
  var rng = random.new(seed)
  text = "Dues £1,500 {any_text(edit rng, 10)}"
  digits = "⁰¹²³⁴⁵⁶⁷⁸⁹".char_list()
  var at = 0
  for c in text.chars {
    at += c.utf8_size()
    is_inside_a_word = words.split(text[..at]) + words.split(text[at..]) != words.split(text)
    if is_inside_a_word { continue }
    mark = Text.from_chars(List.filled_by(rng.between(1, 3), _ => digits[rng.below(digits.size)]))
    expect_same_uses(text, "{text[..at]}{mark}{text[at..]}")
  }
}

test "every raised digit separates words as a space does, wherever it is" {
  var rng = random.new(1)
  text = "toll 1 ,5 1, 5 a 's a' s {any_text(edit rng, 300)}"
  for digit in "⁰¹²³⁴⁵⁶⁷⁸⁹".chars { expect_same_uses(text, text.replace(" ", "{digit}")) }
}

test "a full-width sign and a modifier apostrophe are the same as the plain ones" {
  index = one_act(["the ownerʼs 5％ share"])
  expect index.count(each("owner's 5% share", "5%", "owner's")) == 1
  expect index.count("owner") == 0
}

// Unicode's own tables say which characters are full-width, and what their plain forms are.
fn is_full_width(c: Char) -> Bool { c is '\u{ff00}'..='\u{ffef}' and unicode.char_width(c) == 2 }

test "each full-width letter, digit and sign is its plain form, and the rest separate words" {
  set_time_limit(120s)
  var rng = random.new(1)
  for wide in chars_where(is_full_width) {
    is_sign = unicode.category(wide) is :currency_symbol or wide is '％' | '＆'
    is_kept = is_sign or unicode.is_letter(wide) or unicode.is_digit(wide)
    plain: Text = if is_kept { unicode.nfkc("{wide}") } else { " " }
    drawn = List.filled_by(5, _ => any_text(edit rng, 2)).join("#")
    text = "# a#a 1#1 1,#.1 a'#'a #\u{301} é# 法#法 {drawn}"
    expect_same_uses(text.replace("#", plain), text.replace("#", "{wide}"))
  }
}

test "no answer depends on how an apostrophe was typed" (seed: u32) {
  var rng = random.new(seed)
  text = "'owner's' l'arrêté 5'5 a''a 法'法 {any_text(edit rng, 30)}"
  expect_same_uses(text, text.replace("'", each("’", "ʼ")))
}

test "a letter that has an apostrophe built in still matches its capitals" {
  expect_same_uses("ŉ wet", unicode.upper("ŉ wet"))
}
