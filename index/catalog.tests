fn catalog_of(years: [Int]) -> Catalog {
  Catalog.new(years.map(year => Act { title: "Act of {year}", year, sections: [] }))
}

test "acts are listed by year, and those of one year in the order given" {
  catalog = catalog_of([1990, Int.max_value(), 1850, 1990, -44, 1850])
  expect catalog.entries.map(entry => entry.act) == [4, 2, 5, 0, 3, 1]
}
