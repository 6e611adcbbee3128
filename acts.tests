import random
import unicode
import ./index/words
import ./tests/helpers/laws { act, one_act }
import ./tests/helpers/typing { any_text, chars_where }

fn years_and_counts(hits: [Hit]) -> List<(Int, Int)> { hits.map(hit => (hit.year, Int(hit.count))) }

fn laws_to_rank() -> Index {
  Index.new([
    act(1990, ["Harbour dues are payable.", "The harbour dues, and the ferry tolls."]),
    act(1850, ["HARBOUR DUES; harbour dues"]),
    act(1920, ["harbour dues harbour dues harbour dues", "ferry tolls, ferry tolls"]),
    act(1801, ["The harbour master collects dues and ferry tolls."]),
    act(2004, ["No harbour dues."]),
  ])
}

test "acts are ranked by their counts, and a tie goes to the older" {
  index = laws_to_rank()
  ranking = index.top_acts("harbour dues", 10)
  expect years_and_counts(ranking) == [(1920, 3), (1850, 2), (1990, 2), (2004, 1)]
  expect ranking[0] == Hit { act: 2, title: "Act of 1920", year: 1920, count: 3 }
  expect index.count("harbour dues") == 8
  limit = each(0..=4)
  expect index.top_acts("harbour dues", limit) == ranking[..limit]
}

test "a tie within one year goes to the act that was listed first" {
  index = Index.new([act(1900, ["toll"]), act(1900, ["toll"]), act(1899, ["toll"])])
  expect index.top_acts("toll", 3).map(hit => hit.act) == [2, 0, 1]
}

test "the years narrow the ranking before the limit does" {
  index = laws_to_rank()
  expect years_and_counts(index.top_acts("harbour dues", 1, Years { first: 1921 })) == [(1990, 2)]
  expect years_and_counts(index.top_acts("harbour dues", 9, Years { last: 1850 })) == [(1850, 2)]
  expect index.top_acts("harbour dues", 9, Years { first: 1990, last: 1850 }).is_empty()
}

test "a ranking takes any limit that a page takes" {
  index = Index.new([act(1847, ["harbour dues"]), act(1964, ["harbour dues, harbour dues"])])
  limit = each((1 << 56) + 1, Int.max_value())
  expect years_and_counts(index.top_acts("harbour dues", limit)) == [(1964, 2), (1847, 1)]
  expect years_and_counts(index.top_acts("harbour dues", limit, Years { last: 1900 }))
    == [(1847, 1)]
  expect index.top_acts("harbour dues", 0).is_empty()
}

test "the earliest use is in the oldest act of the years asked for" {
  index = laws_to_rank()
  expect index.earliest_use("harbour dues")?.year == 1850
  expect index.earliest_use("harbour dues", Years { first: 1851 })?.year == 1920
  expect index.earliest_use("harbour dues", Years { last: 1849 }) is none
}

test "acts share two phrases even in different sections" {
  index = laws_to_rank()
  expect index.acts_sharing("harbour dues", "ferry tolls") == [
    SharedHit { act: 2, title: "Act of 1920", year: 1920, first_count: 3, second_count: 2 },
    SharedHit { act: 0, title: "Act of 1990", year: 1990, first_count: 2, second_count: 1 },
  ]

  expect index.acts_sharing("harbour dues", "harbour master").is_empty()
}

test "a phrase doesn't cross into the next section or act, whatever is typed between its words" {
  index = Index.new([act(1900, ["pay the", "toll at"]), act(1901, ["once"])])
  gap = each(" ", "\n", "\u{0}", " \u{0} ", " 0 ")
  expect index.count("the{gap}toll") == 0 and index.count("at{gap}once") == 0
  expect index.count("pay the") == 1 and index.count("toll at") == 1
}

test "only whole words match, and uses may overlap" {
  index = one_act(["that that that contract of 1,500 pounds"])
  expect index.count("that that") == 2
  expect index.count(each("act", "contract o", "500 pounds", "that unheard")) == 0
}

test "an invisible character after a comma or an apostrophe doesn't cut a word in two" {
  index = one_act(["the owner'\u{ad}s fine of 1,\u{2060}500 pounds"])
  expect index.count(each("owner's fine", "1,500 pounds")) == 1
  expect index.count(each("owner", "500 pounds")) == 0
}

test "an invisible character isn't a word, or a letter of one" {
  index = one_act(["Acme™\u{fe0f} Limited pays har\u{34f}bour dues"])
  expect index.count(each("Acme Limited", "harbour dues")) == 1
  expect index.count("™\u{fe0f}") fails NoWords {}
}

// Two acts have one text, typed in two ways. Either way of asking for it, or for any of its words,
// has to find both acts equally.
fn expect_same_uses(first: Str, second: Str) {
  index = Index.new([act(1900, [first]), act(1901, [second])])
  for phrase in words.split(first) + words.split(second) + [first, second] {
    counts = index.top_acts(phrase, 2).map(hit => hit.count)
    expect counts.size == 2 and counts[0] == counts[1]
  }
}

test "no invisible character changes an answer, wherever it is" {
  set_time_limit(120s)
  var rng = random.new(1)
  for invisible in chars_where(c => unicode.is_default_ignorable(c) and c != '\u{200b}') {
    plain = "Owner's 1,500.25 l’arrêté £5 {any_text(edit rng, 10)}"
    var retyped = ""
    for c in plain.chars { retyped.add("{c}{"{invisible}".repeat(rng.below(3))}") }
    expect_same_uses(plain, retyped)
  }
}

test "an accent or a stroke on a symbol isn't a word, or the start of one" {
  index = one_act(["where rate =\u{338} nil", "where rate=\u{338}nil"])
  expect index.count(each("rate ≠ nil", "nil")) == 2
  expect index.count("=\u{338}") fails NoWords {}
}

test "no answer depends on whether a character was typed whole or in parts" {
  set_time_limit(120s)
  var rng = random.new(1)
  for group in chars_where(c => unicode.nfd("{c}") != "{c}").chunks(10) {
    text = "toll {group.map(c => "{any_text(edit rng, 2)}{c}{any_text(edit rng, 2)}").join("")}"
    expect_same_uses(text, unicode.nfd(text))
    expect_same_uses(text, unicode.nfc(text))
  }
}

test "no answer depends on whether am was typed whole or in parts, wherever it is" (seed: u32) {
  var rng = random.new(seed)
  am = each("\u{e33}", "\u{eb3}")
  drawn = List.filled_by(10, _ => any_text(edit rng, rng.below(3))).join(am)
  text = "{am}{am} 1,{am}5 a'{am}s £{am} {drawn}"
  expect_same_uses(text, text.replace(am, unicode.nfkd(am)))
}

fn is_mark(c: Char) -> Bool {
  unicode.category(c) is :nonspacing_mark | :spacing_mark | :enclosing_mark
}

fn is_thai_or_lao(c: Char) -> Bool { unicode.script(c) is :thai | :lao }

test "no answer depends on the order of the accents on a Thai or Lao letter" {
  set_time_limit(120s)
  var rng = random.new(1)
  marks = chars_where(is_mark)
  own = marks.filter(is_thai_or_lao)
  letters = chars_where(c => is_thai_or_lao(c) and unicode.is_letter(c))
  for at, mark in marks {
    letter = letters[at % letters.size]
    var accents = rng.sample(own, 3) + [mark]
    typed = "{letter}{Text.from_chars(accents)}"
    rng.shuffle(edit accents)
    retyped = unicode.nfd("{letter}{Text.from_chars(accents)}")
    expect one_act([typed]).count(retyped) == 1
  }
}

// Puts up to two of the accent wherever there's surely no letter or digit for it to be on.
fn with_strays(edit rng: random.Rng, text: Str, accent: Char) -> Text {
  var retyped = "{accent}"
  for c in text.chars {
    retyped.push_char(c)
    is_symbol = unicode.is_punctuation_or_symbol(c) and c is not '゛' | '゜'
    if is_symbol or c.is_space() or c is 'ʼ' | '²' | '\u{200b}' {
      retyped.add("{accent}".repeat(rng.below(3)))
    }
  }

  retyped
}

test "no accent changes an answer unless it's on a letter or a digit" {
  set_time_limit(120s)
  var rng = random.new(1)
  start = "Owner's 1,500.25 l’arrêté ownerʼs 1, 5 a'' £5 \u{e32} \u{e33} 1,\u{eb2}"
  for accent in chars_where(c => is_mark(c) or c is '゛' | '゜' | 'ﾞ' | 'ﾟ') {
    plain = "{start} {any_text(edit rng, 10)}"
    expect_same_uses(plain, with_strays(edit rng, plain, accent))
  }
}

// Unicode's own tables say which characters are forms of the two marks.
test "no answer depends on how a voicing mark was typed, wherever it is" {
  set_time_limit(120s)
  var rng = random.new(1)
  mark = each("\u{3099}", "\u{309a}")
  for form in chars_where(c => unicode.nfkd("{c}").trim() == mark) {
    drawn = List.filled_by(100, _ => any_text(edit rng, 2)).join("#")
    text = "# は# ハ#ン ﾊ#ﾝ a#a 1#1 £# {drawn}"
    expect_same_uses(text.replace("#", mark), text.replace("#", "{form}"))
  }
}

test "a footnote mark doesn't hide the phrase before it" {
  index = Index.new([
    act(1847, ["The master shall pay harbour dues¹ on arrival."]),
    act(1964, ["Harbour dues rise."]),
  ])

  expect index.count("harbour dues") == 2
  expect index.earliest_use("harbour dues")?.year == 1847
  expect index.count("dues on arrival") == 1
}

test "a raised digit is no part of a number or a unit, and no word" {
  index = one_act(["A fine of £500¹² for 40 m²."])
  expect index.count(each("£500 for", "40 m", "40 m³")) == 1
  expect index.count("£50012") == 0
  expect index.count("²") fails NoWords {}
}

test "no footnote mark after a word changes an answer" (seed: u32) {
  var rng = random.new(seed)
  text = "Dues £1,500 {any_text(edit rng, 10)}"
  digits = "⁰¹²³⁴⁵⁶⁷⁸⁹".char_list()
  var at = 0
  for c in text.chars {
    at += c.utf8_size()
    is_inside_a_word = words.split(text[..at]) + words.split(text[at..]) != words.split(text)
    if is_inside_a_word { continue }
    mark = Text.from_chars(List.filled_by(rng.between(1, 3), _ => digits[rng.below(digits.size)]))
    expect_same_uses(text, "{text[..at]}{mark}{text[at..]}")
  }
}

test "every raised digit separates words as a space does, wherever it is" {
  var rng = random.new(1)
  text = "toll 1 ,5 1, 5 a 's a' s {any_text(edit rng, 300)}"
  for digit in "⁰¹²³⁴⁵⁶⁷⁸⁹".chars { expect_same_uses(text, text.replace(" ", "{digit}")) }
}

test "a Japanese phrase is found within a section, and not across two" {
  index =
    Index.new([act(1900, ["この法律は、公布の日から施行する。"]), act(1901, ["この法", "律は"])])
  phrase = each("法律", "公布の日")
  expect index.count(phrase) == 1 and years_and_counts(index.top_acts(phrase, 2)) == [(1900, 1)]
  expect index.count("この法") == 2 and index.count("律法") == 0
}

test "a run of digits in Chinese is one number" {
  index = Index.new([act(2020, ["本法自２０２１年1月1日起施行"])])
  expect index.count(each("2021年", "２０２１年", "1月1日", "施行")) == 1
  expect index.count(each("２１年", "21年")) == 0
}

test "a Thai phrase is found" {
  index = one_act(["พระราชบัญญัตินี้ให้ใช้บังคับ"])
  expect index.count(each("พระราชบัญญัติ", "บังคับ")) == 1
}

test "a full-width sign and a modifier apostrophe are the same as the plain ones" {
  index = one_act(["the ownerʼs 5％ share"])
  expect index.count(each("owner's 5% share", "5%", "owner's")) == 1
  expect index.count("owner") == 0
}

// Unicode's own tables say which characters are full-width, and what their plain forms are.
fn is_full_width(c: Char) -> Bool { c is '\u{ff00}'..='\u{ffef}' and unicode.char_width(c) == 2 }

test "each full-width letter, digit and sign is its plain form, and the rest separate words" {
  set_time_limit(120s)
  var rng = random.new(1)
  for wide in chars_where(is_full_width) {
    is_sign = unicode.category(wide) is :currency_symbol or wide is '％' | '＆'
    is_kept = is_sign or unicode.is_letter(wide) or unicode.is_digit(wide)
    plain: Text = if is_kept { unicode.nfkc("{wide}") } else { " " }
    drawn = List.filled_by(5, _ => any_text(edit rng, 2)).join("#")
    text = "# a#a 1#1 1,#.1 a'#'a #\u{301} é# 法#法 {drawn}"
    expect_same_uses(text.replace("#", plain), text.replace("#", "{wide}"))
  }
}

test "no answer depends on how an apostrophe was typed" (seed: u32) {
  var rng = random.new(seed)
  text = "'owner's' l'arrêté 5'5 a''a 法'法 {any_text(edit rng, 30)}"
  expect_same_uses(text, text.replace("'", each("’", "ʼ")))
}

test "a letter that has an apostrophe built in still matches its capitals" {
  expect_same_uses("ŉ wet", unicode.upper("ŉ wet"))
}

test "an index may have no acts, no sections or no words" {
  index = Index.new(each(List<Act>(), [act(1900, [])], [act(1900, ["", "..."])]))
  expect index.top_acts("toll", 5).is_empty()
  expect index.earliest_use("toll") is none
  expect index.acts_sharing("toll", "toll").is_empty()
}

test "a phrase with no words is refused" {
  index = laws_to_rank()
  blank = each("", " ", "; —")
  expect index.top_acts(blank, 5) fails NoWords {}
  expect index.earliest_use(blank) fails NoWords {}
  expect index.acts_sharing("unheard", blank) fails NoWords {}
}

test "too many words and sections are refused" {
  laws = [act(1900, ["one two", "three"])]
  expect build(laws, 5).count("three") == 1
  expect build(laws, 4) fails TooLarge { limit: 4 }
}

expect "{NoWords {}}" == "the phrase has no words"
expect "{TooLarge { limit: 4000 }}" == "the acts have over 4,000 words and sections"

test "a text that repeats itself at length is indexed too" {
  laws = [act(1900, ["toll ".repeat(2000), "ferry dues"]), act(1901, ["toll toll ferry dues"])]
  index = build(laws, shelf.max_size, Tuning { least_volume: each(1, 10_000) })
  expect years_and_counts(index.top_acts("toll toll", 5)) == [(1900, 1999), (1901, 1)]
  expect index.count("toll ".repeat(1500)) == 501 and index.count("ferry dues") == 2
}

test "a phrase of 5,000 words is found, and only in the act that has all of it" {
  all = List.filled_by(5000, at => "w{at + 1}")
  phrase = all.join(" ")
  index = Index.new([act(1900, [phrase]), act(1901, [all[..4999].join(" ")])])
  expect index.count(phrase) == 1
  expect years_and_counts(index.top_acts(phrase, 10)) == [(1900, 1)]
  expect index.earliest_use(phrase)?.year == 1900
  expect index.acts_sharing(phrase, "w1")
    == [SharedHit { act: 0, title: "Act of 1900", year: 1900, first_count: 1, second_count: 1 }]
}

// A use is found among the words that the reader numbered, and quoted by splitting the text again.
test "the law is never misquoted, whatever was typed" (seed: u32, other: Text) {
  var rng = random.new(seed)
  longest = if rng.chance(0.1) { 3000 } else { 40 }
  sections = List.filled_by(3, _ => any_text(edit rng, rng.below(longest))) + [other]
  index = one_act(sections)
  for number, section in sections {
    all = words.split(section)
    if all.is_empty() { continue }
    phrase = all[rng.below(all.size)..].first_items(rng.between(1, 3))
    page = index.page_of_uses(phrase.join(" "), 0, Int.max_value(), rng.below(4))
    expect page.uses.any(use => use.section == number)
    for use in page.uses {
      Use { start, end, before, text, after, .. } = use
      piece = sections[use.section][start - before.text.size..end + after.text.size]
      expect "{before.text}{text}{after.text}" == piece
      expect words.split(text) == phrase
    }
  }
}
