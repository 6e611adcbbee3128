fn catalog_of(years: [Int]) -> Catalog {
  Catalog.new(years.map(year => Act { title: "Act of {year}", year, sections: [] }))
}

test "acts are listed by year, and those of one year in the order given" {
  catalog = catalog_of([1990, Int.max_value(), 1850, 1990, -44, 1850])
  expect catalog.entries.map(entry => entry.act) == [4, 2, 5, 0, 3, 1]
  for place, entry in catalog.entries { expect catalog.place_of(entry.act) == Place(place) }
  expect catalog.place_of(each(-1, 6)) is none
}

test "a range of years includes both of its ends, and may be empty" {
  catalog = catalog_of([Int.min_value(), 1850, 1850, 1990, Int.max_value()])
  expect catalog.passed_in(Years {}) == Span { start: 0, end: 5 }
  expect catalog.passed_in(Years { first: 1850, last: 1990 }) == Span { start: 1, end: 4 }
  expect catalog.passed_in(Years { first: 1851, last: 1989 }).is_empty()
  expect catalog.passed_in(Years { first: 2000, last: 1800 }).is_empty()
}
