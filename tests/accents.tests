// Checks that a word is found however its accents were typed.

import acts { Act, Index }

// The first text is an act of 1950, and the second one of 1990.
fn two_acts(older: Str, newer: Str) -> Index {
  Index.new([
    Act { title: "Older", year: 1950, sections: [older] },
    Act { title: "Newer", year: 1990, sections: [newer] },
  ])
}

fn index_of(section: Str) -> Index {
  Index.new([Act { title: "Law", year: 1900, sections: [section] }])
}

fn cited(index: Index, phrase: Str) -> List<Text> {
  index.page_of_uses(phrase, 0, Int.max_value(), 0).uses.map(it => "{it.start}-{it.end} {it.text}")
}

fn minister_prescribes() -> Index { two_acts("รัฐมนตรีก\u{e4d}\u{e32}หนด", "รัฐมนตรีก\u{e33}หนด") }

test "am is one accent, whether it's typed whole or in its two parts" {
  index = minister_prescribes()
  phrase = each("ก\u{e33}หนด", "ก\u{e4d}\u{e32}หนด")
  expect index.count(phrase) == 2 and index.earliest_use(phrase)?.year == 1950
  expect cited(index, phrase) == ["24-42 ก\u{e4d}\u{e32}หนด", "24-39 ก\u{e33}หนด"]
  expect index.count("หนด") == 2 and index.count(each("ก", "กาหนด")) == 0
}

test "so is Lao's" {
  expect index_of("ກ\u{ecd}\u{eb2}ນົດ").count("ກ\u{eb3}ນົດ") == 1
}

test "a width counts each part of am, and never cuts it from its letter" {
  index = minister_prescribes()
  (width, older, newer) = each((4, "", ""), (5, "", "ก\u{e33}"), (6, "ก\u{e4d}\u{e32}", "ก\u{e33}"))
  uses = index.page_of_uses("หนด", 0, 10, 9, width: width).uses
  expect uses.size == 2 and uses[0].before.text == older and uses[1].before.text == newer
}
