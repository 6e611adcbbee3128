// Examples of citing the sections that use a phrase, and of quoting its uses.

import acts { Act, Amount, Index, NoSuchAct, NoWords, Page, Scope, Use, Years }
import random
import ../index/words
import ./helpers/laws { one_act, shown }
import ./helpers/typing { any_text }

fn laws_to_quote() -> List<Act> {
  [
    Act {
      title: "Ports Act",
      year: 1964,
      sections: [
        "Harbour dues rise.",
        "",
        "No harbour-dues, or HARBOUR DUES¹ on ferries, are owed.",
      ],
    },
    Act {
      title: "Ferries Act",
      year: 1847,
      sections: ["Boats use the harbour", "Dues are fixed. A ferry pays “harbour dues”."],
    },
    Act { title: "Docks Act", year: 1964, sections: ["harbour dues"] },
  ]
}

fn sections(index: Index, phrase: Str, act: Int) -> List<(Int, Int)> {
  index.sections_using(phrase, act).map(hit => (Int(hit.section), Int(hit.count)))
}

test "an act's sections that use a phrase are listed in order, with their counts" {
  index = Index.new(laws_to_quote())
  expect sections(index, "harbour dues", 0) == [(0, 1), (2, 2)]
  expect sections(index, "harbour dues", 1) == [(1, 1)]
  expect sections(index, each("ferry", "zebra", "dues harbour"), 0).is_empty()
}

test "an act that isn't in the list is refused, even for a phrase that's never used" {
  index = Index.new(laws_to_quote())
  phrase = each("harbour dues", "zebra", "dues harbour")
  act = each(3, -1, Int.max_value())
  expect index.sections_using(phrase, act) fails NoSuchAct { .. }
  expect index.page_of_uses(phrase, 0, each(0, 10), 2, :act(act)) fails NoSuchAct { .. }
}

test "a phrase with no words is refused first" {
  index = Index.new(laws_to_quote())
  act = each(0, 3)
  expect index.sections_using("—", act) fails NoWords {}
  expect index.page_of_uses("—", 0, 10, 2, :act(act)) fails NoWords {}
  expect index.page_of_uses("—", 0, 0, 2) fails NoWords {}
}

expect Index.new([]).sections_using("toll", 0) fails NoSuchAct { act: 0 }
expect "{NoSuchAct { act: 3 }}" == "act 3 isn't in the list"

fn cited(page: Page) -> List<Text> {
  page.uses.map(it => "{it.act}.{it.section} {it.start}-{it.end} {shown(it)}")
}

test "uses are cited and quoted in reading order" {
  index = Index.new(laws_to_quote())
  page = index.page_of_uses("harbour dues", skip: 0, limit: 10, context: 2)
  expect page.total == 5
  expect cited(page) == [
    "1.1 32-44 …ferry pays “[harbour dues]”.",
    "0.0 0-12 [Harbour dues] rise.",
    "0.2 3-15 No [harbour-dues], or HARBOUR…",
    "0.2 20-32 …dues, or [HARBOUR DUES]¹ on ferries…",
    "2.0 0-12 [harbour dues]",
  ]

  expect page.uses[0].title == "Ferries Act" and page.uses[0].year == 1847
}

test "narrowing comes before skipping" {
  index = Index.new(laws_to_quote())
  late = index.page_of_uses("harbour dues", 2, 5, 0, :years(Years { first: 1900 }))
  expect late.total == 4
    and cited(late) == ["0.2 20-32 …[HARBOUR DUES]…", "2.0 0-12 [harbour dues]"]
  ports = index.page_of_uses("harbour dues", 1, 1, 0, :act(0))
  expect ports.total == 3 and cited(ports) == ["0.2 3-15 …[harbour-dues]…"]
}

test "a limit of 0, or skipping past the end, gives only the total" {
  index = Index.new(laws_to_quote())
  (skip, limit) = each((0, 0), (5, 10), (6, 10), (Int.max_value(), Int.max_value()))
  expect index.page_of_uses("harbour dues", skip, limit, 0) == Page { total: 5, uses: [] }
}

test "a phrase that isn't used in the scope has a total of 0" {
  index = Index.new(laws_to_quote())
  scope = each(
    Scope.act(0),
    Scope.years(Years { first: 1900 }),
    Scope.years(Years { first: 2000, last: 1800 }),
  )
  phrase = each("ferry", "zebra", "dues harbour")
  expect index.page_of_uses(phrase, 0, 10, 2, scope) == Page { total: 0, uses: [] }
}

test "a limit and a context may be of any size" {
  index = one_act(["(A toll, a toll!)"])
  page = index.page_of_uses("toll", 1, Int.max_value(), Int.max_value())
  expect cited(page) == ["0.0 11-15 (A toll, a [toll]!)"]
}

test "overlapping uses are each quoted" {
  index = one_act(["Toll, toll, toll."])
  expect cited(index.page_of_uses("toll toll", 0, 10, 0))
    == ["0.0 0-10 [Toll, toll]…", "0.0 6-16 …[toll, toll]."]
}

test "each letter of an unspaced script is a word of context" {
  index = one_act(["この法律は、公布の日から施行する。"])
  expect cited(index.page_of_uses("公布の日", 0, 10, 2)) == ["0.0 18-30 …律は、[公布の日]から…"]
}

test "a use has its last accent, and not an invisible character after that" {
  index = one_act(["The owner’s ５％ cafe\u{301}\u{ad} shut"])
  expect cited(index.page_of_uses("owner's 5% café", 0, 10, 1))
    == ["0.0 4-27 The [owner’s ５％ cafe\u{301}]\u{ad} shut"]
}

test "the index still quotes the acts after the caller has changed and dropped them" {
  var laws = laws_to_quote()
  index = Index.new(laws)
  laws[2].sections[0].insert(0, "no ")
  laws.clear()
  expect cited(index.page_of_uses("harbour dues", 4, 1, 1)) == ["2.0 0-12 [harbour dues]"]
}

// A use is found among the words that the reader numbered, and quoted by splitting the text again.
test "the law is never misquoted, whatever was typed" (seed: u32, other: Text) {
  var rng = random.new(seed)
  longest = if rng.chance(0.1) { 3000 } else { 40 }
  sections = List.filled_by(3, _ => any_text(edit rng, rng.below(longest))) + [other]
  index = one_act(sections)
  for number, section in sections {
    all = words.split(section)
    if all.is_empty() { continue }
    phrase = all[rng.below(all.size)..].first_items(rng.between(1, 3))
    page = index.page_of_uses(phrase.join(" "), 0, Int.max_value(), rng.below(4))
    expect page.uses.any(use => use.section == number)
    for use in page.uses {
      Use { start, end, before, text, after, .. } = use
      piece = sections[use.section][start - before.text.size..end + after.text.size]
      expect "{before.text}{text}{after.text}" == piece
      expect words.split(text) == phrase
    }
  }
}

// Quotes the one use of the phrase in a section.
fn fitted(section: Str, phrase: Str, context: Amount, width: Amount?) -> Text {
  one_act([section]).page_of_uses(phrase, 0, 10, context, width: width).uses.map(shown).join(" | ")
}

const ferry = "The owner of any ferry shall pay harbour dues to the collector on demand."

test "a width takes words off the longer side, and doesn't move the use" {
  index = one_act([ferry])
  (width, quotation) = each(
    (45, "…ferry shall pay [harbour dues] to the collector…"),
    (Int.max_value(), "…ferry shall pay [harbour dues] to the collector…"),
    (44, "…ferry shall pay [harbour dues] to the…"),
    (34, "…shall pay [harbour dues] to the…"),
    (20, "…pay [harbour dues] to…"),
  )
  expect cited(index.page_of_uses("harbour dues", 0, 10, 3, width: width))
    == ["0.0 33-45 {quotation}"]
  expect cited(index.page_of_uses("harbour dues", 0, 10, 3))
    == ["0.0 33-45 …ferry shall pay [harbour dues] to the collector…"]
}

test "a whole section that's too long loses words, and the punctuation beyond them" {
  expect fitted(ferry, "harbour dues", 100, 73)
    == "The owner of any ferry shall pay [harbour dues] to the collector on demand."
  expect fitted(ferry, "harbour dues", 100, 72)
    == "…owner of any ferry shall pay [harbour dues] to the collector on demand."
  expect fitted(ferry, "harbour dues", 100, 50)
    == "…any ferry shall pay [harbour dues] to the collector…"
}

test "when the sides are as long as each other, the word comes off the end" {
  expect fitted("one two toll six ten", "toll", 2, 19) == "one two [toll] six…"
  expect fitted("one two toll six ten", "toll", 2, 15) == "…two [toll] six…"
}

test "one side may have the room that the other doesn't need" {
  section = "Harbour dues are payable by the master of every vessel."
  expect fitted(section, "harbour dues", 100, 35) == "[Harbour dues] are payable by the…"
}

test "a side with no words loses its text in one step, and isn't said to be cut" {
  section = "A ferry pays “harbour dues”."
  expect fitted(section, "harbour dues", 5, 28) == "A ferry pays “[harbour dues]”."
  expect fitted(section, "harbour dues", 5, 20) == "…pays “[harbour dues]”."
  expect fitted(section, "harbour dues", 5, 19) == "…[harbour dues]”."
  expect fitted(section, "harbour dues", 5, 13) == "…[harbour dues]"
  expect fitted("((toll)", "toll", each(0, 5), 6) == "[toll])"
}

test "a width counts characters, and not bytes" {
  section = "この法律は、公布の日から施行する。"
  expect fitted(section, "公布の日", 9, 17) == "この法律は、[公布の日]から施行する。"
  expect fitted(section, "公布の日", 9, 10) == "…律は、[公布の日]から施…"
}

test "an accent, a footnote mark, a line break and an invisible character each count" {
  expect fitted("Caf\u{e9} owners pay dues", "dues", 3, 20) == "Caf\u{e9} owners pay [dues]"
  expect fitted("Cafe\u{301} owners pay dues", "dues", 3, 20) == "…owners pay [dues]"
  extra = each("¹", "\n", "\u{ad}")
  expect fitted("Caf\u{e9} owners{extra} pay dues", "dues", 3, 20) == "…owners{extra} pay [dues]"
}

test "a use that's longer than the width is given whole, with no context" {
  width = each(0, 1, 11, 12)
  expect fitted(ferry, "harbour dues", 3, width) == "…[harbour dues]…"
  expect fitted("(Harbour dues)", "harbour dues", 3, width) == "[Harbour dues]"
}

test "a quotation that's cut can show part of an amount" {
  expect fitted("a fine of 1 500 euros", "euros", 9, 10) == "…500 [euros]"
  expect fitted("the rate at -5 degrees or less", "degrees", 1, none) == "…5 [degrees] or…"
}
