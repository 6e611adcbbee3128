import ./tests/helpers/laws { act }

fn years_and_counts(hits: [Hit]) -> List<(Int, Int)> { hits.map(hit => (hit.year, Int(hit.count))) }

fn laws_to_rank() -> Index {
  Index.new([
    act(1990, ["Harbour dues are payable.", "The harbour dues, and the ferry tolls."]),
    act(1850, ["HARBOUR DUES; harbour dues"]),
    act(1920, ["harbour dues harbour dues harbour dues", "ferry tolls, ferry tolls"]),
    act(1801, ["The harbour master collects dues and ferry tolls."]),
    act(2004, ["No harbour dues."]),
  ])
}

test "acts are ranked by their counts, and a tie goes to the older" {
  index = laws_to_rank()
  ranking = index.top_acts("harbour dues", 10)
  expect years_and_counts(ranking) == [(1920, 3), (1850, 2), (1990, 2), (2004, 1)]
  expect ranking[0] == Hit { act: 2, title: "Act of 1920", year: 1920, count: 3 }
  expect index.count("harbour dues") == 8
  limit = each(0..=4)
  expect index.top_acts("harbour dues", limit) == ranking[..limit]
}

test "a tie within one year goes to the act that was listed first" {
  index = Index.new([act(1900, ["toll"]), act(1900, ["toll"]), act(1899, ["toll"])])
  expect index.top_acts("toll", 3).map(hit => hit.act) == [2, 0, 1]
}

test "the years narrow the ranking before the limit does" {
  index = laws_to_rank()
  expect years_and_counts(index.top_acts("harbour dues", 1, Years { first: 1921 })) == [(1990, 2)]
  expect years_and_counts(index.top_acts("harbour dues", 9, Years { last: 1850 })) == [(1850, 2)]
  expect index.top_acts("harbour dues", 9, Years { first: 1990, last: 1850 }).is_empty()
}

test "a year may be any Int" {
  (last, first) = (Int.max_value(), Int.min_value())
  index = Index.new([act(last, ["toll toll"]), act(-44, ["toll toll"]), act(first, ["toll"])])
  expect index.top_acts("toll", 9).map(hit => (hit.act, hit.count)) == [(1, 2), (0, 2), (2, 1)]
  expect index.earliest_use("toll")?.act == 2
  expect index.top_acts("toll", 9, Years { first: last }).map(hit => hit.act) == [0]
  expect index.acts_sharing("toll", "toll toll", Years { last: 0 })
    == [SharedHit { act: 1, title: "Act of -44", year: -44, first_count: 2, second_count: 1 }]
}

test "a ranking takes any limit that a page takes" {
  index = Index.new([act(1847, ["harbour dues"]), act(1964, ["harbour dues, harbour dues"])])
  limit = each((1 << 56) + 1, Int.max_value())
  expect years_and_counts(index.top_acts("harbour dues", limit)) == [(1964, 2), (1847, 1)]
  expect years_and_counts(index.top_acts("harbour dues", limit, Years { last: 1900 }))
    == [(1847, 1)]
  expect index.top_acts("harbour dues", 0).is_empty()
}

test "the earliest use is in the oldest act of the years asked for" {
  index = laws_to_rank()
  expect index.earliest_use("harbour dues")?.year == 1850
  expect index.earliest_use("harbour dues", Years { first: 1851 })?.year == 1920
  expect index.earliest_use("harbour dues", Years { last: 1849 }) is none
}

test "acts share two phrases even in different sections" {
  index = laws_to_rank()
  expect index.acts_sharing("harbour dues", "ferry tolls") == [
    SharedHit { act: 2, title: "Act of 1920", year: 1920, first_count: 3, second_count: 2 },
    SharedHit { act: 0, title: "Act of 1990", year: 1990, first_count: 2, second_count: 1 },
  ]

  expect index.acts_sharing("harbour dues", "harbour master").is_empty()
}

test "a phrase doesn't cross into the next section or act, whatever is typed between its words" {
  index = Index.new([act(1900, ["pay the", "toll at"]), act(1901, ["once"])])
  gap = each(" ", "\n", "\u{0}", " \u{0} ", " 0 ")
  expect index.count("the{gap}toll") == 0 and index.count("at{gap}once") == 0
  expect index.count("pay the") == 1 and index.count("toll at") == 1
}

test "a title isn't searched" {
  index = Index.new([Act { title: "Harbour Dues Act", year: 1900, sections: ["No toll is owed."] }])
  expect index.count("harbour dues") == 0 and index.count("toll") == 1
  expect index.top_acts("harbour dues", 9).is_empty() and index.earliest_use("harbour dues") is none
}

test "an index may have no acts, no sections or no words" {
  index = Index.new(each(List<Act>(), [act(1900, [])], [act(1900, ["", "..."])]))
  expect index.top_acts("toll", 5).is_empty()
  expect index.earliest_use("toll") is none
  expect index.acts_sharing("toll", "toll").is_empty()
}

test "a phrase with no words is refused" {
  index = laws_to_rank()
  blank = each("", " ", "; —")
  expect index.top_acts(blank, 5) fails NoWords {}
  expect index.earliest_use(blank) fails NoWords {}
  expect index.acts_sharing("unheard", blank) fails NoWords {}
}

test "too many words and sections are refused" {
  laws = [act(1900, ["one two", "three"])]
  expect build(laws, 5).count("three") == 1
  expect build(laws, 4) fails TooLarge { limit: 4 }
}

expect "{NoWords {}}" == "the phrase has no words"
expect "{TooLarge { limit: 4000 }}" == "the acts have over 4,000 words and sections"

test "a text that repeats itself at length is indexed too" {
  laws = [act(1900, ["toll ".repeat(2000), "ferry dues"]), act(1901, ["toll toll ferry dues"])]
  index = build(laws, shelf.max_size, Tuning { least_volume: each(1, 10_000) })
  expect years_and_counts(index.top_acts("toll toll", 5)) == [(1900, 1999), (1901, 1)]
  expect index.count("toll ".repeat(1500)) == 501 and index.count("ferry dues") == 2
}

test "a phrase of 5,000 words is found, and only in the act that has all of it" {
  all = List.filled_by(5000, at => "w{at + 1}")
  phrase = all.join(" ")
  index = Index.new([act(1900, [phrase]), act(1901, [all[..4999].join(" ")])])
  expect index.count(phrase) == 1
  expect years_and_counts(index.top_acts(phrase, 10)) == [(1900, 1)]
  expect index.earliest_use(phrase)?.year == 1900
  expect index.acts_sharing(phrase, "w1")
    == [SharedHit { act: 0, title: "Act of 1900", year: 1900, first_count: 1, second_count: 1 }]
}
