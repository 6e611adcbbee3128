test "each act's sections come back as they were typed" (acts: List<List<Text>>) {
  all = acts + [[], [""], ["", "ÿ\u{0}", ""]]
  archive = Archive.new(all.map(sections => sections[..]))
  for place, sections in all {
    expect archive.sections_of(Place(place)) == sections.map(it => it[..])
  }
}
