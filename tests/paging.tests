// Compares pages with quoting by hand. Each word's bytes are noted as it's typed, so the model
// never has to split a text.

import acts { Act, Index, Page, Scope, Side, Use, Years }
import random { Rng }

// Each row is one word, typed in different ways.
const spellings: List<List<Text>> = [
  ["the", "The", "ＴＨＥ", "t\u{ad}he"],
  ["café", "CAFE\u{301}", "cafe\u{2060}\u{301}"],
  ["owner's", "Owner’s", "ownerʼs"],
  ["£", "￡"],
  ["1,500", "１,500"],
  ["が", "か\u{3099}"],
]

const gaps: List<Text> = [
  " ",
  " ",
  " ",
  ", ",
  ".\n",
  " (“",
  "—",
  "¹ ",
  "\u{ad} \u{feff}",
  "' '",
  "\u{200b}",
]

// `row` is its row of the spellings.
data Word { row: Size, start: Size, end: Size }
data Section { text: Text, words: List<Word> }
data Law { title: Text, year: Int, sections: List<Section> }

// The first rows are the commonest, so that phrases recur and overlap.
fn any_row(edit rng: Rng) -> Size { rng.below(rng.between(1, spellings.size)) }

fn any_gap(edit rng: Rng) -> Text { gaps[rng.below(gaps.size)] }

fn any_section(edit rng: Rng, length: Size) -> Section {
  var text = "", words = List<Word>()
  for at in 0..length {
    if at > 0 or rng.chance(0.5) { text.add(any_gap(edit rng)) }
    (row, start) = (any_row(edit rng), text.size)
    text.add(spellings[row][rng.below(spellings[row].size)])
    words.push(Word { row, start, end: text.size })
  }

  if rng.chance(0.5) { text.add(any_gap(edit rng)) }
  Section { text, words }
}

fn any_phrase(edit rng: Rng) -> Section { any_section(edit rng, rng.between(1, 3)) }

fn any_year(edit rng: Rng) -> Int { rng.between(1900, 1908) }

fn any_laws(edit rng: Rng, count: Size) -> List<Law> {
  List.filled_by(count, number => Law {
    title: "Law {number}",
    year: any_year(edit rng),
    sections: List.filled_by(rng.below(5), _ => any_section(edit rng, rng.below(12))),
  })
}

fn any_scope(edit rng: Rng, laws: [Law]) -> Scope {
  match rng.below(3) {
    0 => :act(rng.below(laws.size))
    1 => :years(Years { first: any_year(edit rng) - 2, last: any_year(edit rng) + 2 })
    else => :years(Years {})
  }
}

fn index_of(laws: [Law]) -> Index {
  Index.new(laws.map(law => Act {
    title: law.title,
    year: law.year,
    sections: law.sections.map(it => it.text),
  }))
}

fn is_in(scope: Scope, use: Use) -> Bool {
  match scope {
    :years(years) => years.first <= use.year <= years.last
    :act(act) => use.act == act
  }
}

// Takes the words that come before a use, or after it.
fn Section.before(self, words: [Word], start: Size, context: Size) -> Side {
  if words.size <= context { return Side { text: @text[..start], is_cut: false } }
  Side { text: @text[(words.last_items(context).first()?.start else start)..start], is_cut: true }
}

fn Section.after(self, words: [Word], end: Size, context: Size) -> Side {
  if words.size <= context { return Side { text: @text[end..], is_cut: false } }
  Side { text: @text[end..(words.first_items(context).last()?.end else end)], is_cut: true }
}

fn length_of(use: Use) -> Size {
  "{use.before.text}{use.text}{use.after.text}".char_list().size
}

// Takes one word off, so that the quotation stops at the next word in, which may be the use's own.
fn Section.shorten(self, edit use: Use) {
  from self

  if use.before.text.char_list().size > use.after.text.char_list().size {
    shown = @words.filter(word => use.start - use.before.text.size <= word.start < use.start)
    edge = shown.get(1)?.start else use.start
    use.before = Side { text: @text[edge..use.start], is_cut: @words.any(it => it.start < edge) }
  } else {
    shown = @words.filter(word => use.end < word.end <= use.end + use.after.text.size)
    edge = shown.get(shown.size - 2)?.end else use.end
    use.after = Side { text: @text[use.end..edge], is_cut: @words.any(it => it.end > edge) }
  }
}

fn plain_fit(laws: [Law], take use: Use, width: Size) -> Use {
  while length_of(use) > width and not (use.before.text.is_empty() and use.after.text.is_empty()) {
    laws[use.act].sections[use.section].shorten(edit use)
  }

  use
}

fn plain_uses(laws: [Law], phrase: Section, context: Size) -> List<Use> {
  rows = phrase.words.map(word => word.row)
  var uses = List<Use>()
  for act, law in laws {
    for number, section in law.sections {
      for at in 0..section.words.size {
        if section.words[at..].first_items(rows.size).map(word => word.row) != rows { continue }
        (start, end) = (section.words[at].start, section.words[at + rows.size - 1].end)
        uses.push(Use {
          act,
          title: law.title,
          year: law.year,
          section: number,
          start,
          end,
          before: section.before(section.words[..at], start, context),
          text: section.text[start..end],
          after: section.after(section.words[at + rows.size..], end, context),
        })
      }
    }
  }

  uses.sorted_by(use => use.year)
}

fn expect_plain_pages(edit rng: Rng, laws: [Law]) {
  index = index_of(laws)
  for length in [1, 1, 1, 2, 2, 3] {
    (phrase, context) = (any_section(edit rng, length), rng.below(5))
    all = plain_uses(laws, phrase, context)
    for _ in 0..5 {
      scope = any_scope(edit rng, laws)
      rest = all.filter(use => is_in(scope, use))
      (skip, limit) = (rng.below(rest.size + 2), rng.below(rest.size + 2))
      page = Page { total: rest.size, uses: rest[min(skip, rest.size)..].first_items(limit) }
      expect index.page_of_uses(phrase.text, skip, limit, context, scope) == page
    }
  }
}

test "a page is a part of the uses found by hand, and narrowing only removes some" (seed: u32) {
  var rng = random.new(seed)
  laws = any_laws(edit rng, rng.between(1, 40))
  expect_plain_pages(edit rng, laws)
}

test "so it is when the acts just fill the tree, or a phrase has thousands of uses" {
  var rng = random.new(1)
  laws = any_laws(edit rng, each(16, 32, 1024, 1100))
  expect_plain_pages(edit rng, laws)
}

test "a page with a width is what's left by taking words off by hand" (seed: u32) {
  var rng = random.new(seed)
  laws = any_laws(edit rng, rng.between(1, 20))
  index = index_of(laws)
  for length in [1, 1, 2, 3] {
    (phrase, context) = (any_section(edit rng, length), rng.below(12))
    (scope, skip) = (any_scope(edit rng, laws), rng.below(3))
    rest = plain_uses(laws, phrase, context).filter(use => is_in(scope, use))
    for _ in 0..5 {
      width = rng.below(70)
      uses = rest[min(skip, rest.size)..].map(use => plain_fit(laws, use, width))
      expect index.page_of_uses(phrase.text, skip, rest.size, context, scope, width)
        == Page { total: rest.size, uses }
    }
  }
}

test "paging gives every use once, and agrees with the other answers" (seed: u32) {
  var rng = random.new(seed)
  laws = any_laws(edit rng, rng.below(40))
  (index, phrase) = (index_of(laws), any_phrase(edit rng))
  var uses = List<Use>()
  loop {
    page = index.page_of_uses(phrase.text, uses.size, rng.between(1, 20), 1)
    expect page.total == index.count(phrase.text)
    if page.uses.is_empty() { break }
    uses.append(page.uses)
  }

  expect uses == plain_uses(laws, phrase, 1)
  expect uses.first()?.act == index.earliest_use(phrase.text)?.act
  ranking = index.top_acts(phrase.text, laws.size)
  for act in 0..laws.size {
    count = uses.count(use => use.act == act)
    expect count == (ranking.first_where(hit => hit.act == act)?.count else 0)
    expect count == index.sections_using(phrase.text, act).sum(hit => hit.count)
  }
}
