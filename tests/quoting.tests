// Examples of citing the sections that use a phrase.

import acts { Act, Index, NoSuchAct, NoWords }

fn harbour_laws() -> List<Act> {
  [
    Act {
      title: "Ports Act",
      year: 1964,
      sections: [
        "Harbour dues rise.",
        "",
        "No harbour-dues, or HARBOUR DUES¹ on ferries, are owed.",
      ],
    },
    Act {
      title: "Ferries Act",
      year: 1847,
      sections: ["Boats use the harbour", "Dues are fixed. A ferry pays “harbour dues”."],
    },
    Act { title: "Docks Act", year: 1964, sections: ["harbour dues"] },
  ]
}

fn sections(index: Index, phrase: Str, act: Int) -> List<(Int, Int)> {
  index.sections_using(phrase, act).map(hit => (Int(hit.section), Int(hit.count)))
}

test "an act's sections that use a phrase are listed in order, with their counts" {
  index = Index.new(harbour_laws())
  expect sections(index, "harbour dues", 0) == [(0, 1), (2, 2)]
  expect sections(index, "harbour dues", 1) == [(1, 1)]
  expect sections(index, each("ferry", "zebra", "dues harbour"), 0).is_empty()
}

test "an act that isn't in the list is refused, even for a phrase that's never used" {
  index = Index.new(harbour_laws())
  phrase = each("harbour dues", "zebra", "dues harbour")
  act = each(3, -1, Int.max_value())
  expect index.sections_using(phrase, act) fails NoSuchAct { .. }
}

test "a phrase with no words is refused first" {
  index = Index.new(harbour_laws())
  act = each(0, 3)
  expect index.sections_using("—", act) fails NoWords {}
}

expect Index.new([]).sections_using("toll", 0) fails NoSuchAct { act: 0 }
expect "{NoSuchAct { act: 3 }}" == "act 3 isn't in the list"
