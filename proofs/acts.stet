// Why right tallies of places make right hits.

part of acts

spec fn Index.has_uses(self, words: List<u32>?, users: [u32]) -> Bool {
  every place: u32 { users.count_of(place) == @uses(words, place) }
}

spec fn Index.picks(self, years: Years, wanted: Span) -> Bool {
  every place, entry in @catalog.entries {
    (wanted.start <= place < wanted.end) == (years.first <= entry.year <= years.last)
  }
}

spec fn Index.names(self, tally: Tally, hit: Hit) -> Bool {
  @catalog.entries.get(tally.value) is some(entry)
    and hit.act == entry.act
    and hit.title == entry.title
    and hit.year == entry.year
    and hit.count == tally.count
}

proof fn users_occur(index: Index, words: List<u32>?, years: Years, users: [u32], wanted: Span) {
  require index.has_uses(words, users), index.picks(years, wanted)
  claim every place in 0..index.catalog.entries.size {
    index.is_user(words, years, place)
      == (place < wanted.end and answers.occurs(users, wanted, u32(place)))
  }
}

proof fn ranked_tallies_rank_acts(
  index: Index,
  words: List<u32>?,
  years: Years,
  users: [u32],
  wanted: Span,
  limit: Int,
  tallies: [Tally],
  hits: [Hit],
) {
  require index.has_uses(words, users),
    index.picks(years, wanted),
    answers.is_ranking(users, wanted, limit, tallies)
  require hits.size == tallies.size, every at, hit in hits { index.names(tallies[at], hit) }
  claim index.is_ranking(words, years, limit, hits)

  users_occur(index, words, years, users, wanted)
  prove every at, hit in hits {
    index.is_hit_at(words, years, tallies[at].value, hit) and index.is_hit(words, years, hit)
  }
}

proof fn tallied_spots_are_sections(
  index: Index,
  words: List<u32>?,
  place: Int,
  spots: [Spot],
  tallies: [Tally],
  hits: [SectionHit],
) {
  spec sections = spots.map(spot => spot.section)

  require scan.are_spots_at(spots, index.shelf.text_of(place), index.starts(words, place))
  require answers.is_lowest_first(tallies), tallies.sum(it => it.count) == index.uses(words, place)
  require every it in tallies { 0 < it.count and it.count == sections.count_of(it.value) }
  require every section in sections { answers.is_listed(tallies, section) }
  require hits == tallies.map(it => SectionHit { section: it.value, count: it.count })

  claim index.are_sections(words, place, hits)

  prove sections.map(it => Int(it))
    == index.starts(words, place).map(it => scan.section_at(index.shelf.text_of(place), it))
  prove every section: u32 {
    index.section_uses(words, place, section) == sections.count_of(section)
  } by {
    prove sections.map(it => Int(it)).count(it => it == section) == sections.count_of(section)
  }
}
