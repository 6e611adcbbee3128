// Why right tallies of places make right hits.

part of acts

spec fn Index.has_uses(self, words: List<u32>?, users: [u32]) -> Bool {
  every place: u32 { users.count_of(place) == @uses(words, place) }
}

spec fn Index.picks(self, years: Years, wanted: Span) -> Bool {
  every place, entry in @catalog.entries {
    (wanted.start <= place < wanted.end) == (years.first <= entry.year <= years.last)
  }
}

spec fn Index.names(self, tally: Tally, hit: Hit) -> Bool {
  @catalog.entries.get(tally.value) is some(entry)
    and hit.act == entry.act
    and hit.title == entry.title
    and hit.year == entry.year
    and hit.count == tally.count
}

proof fn users_occur(index: Index, words: List<u32>?, years: Years, users: [u32], wanted: Span) {
  require index.has_uses(words, users), index.picks(years, wanted)
  claim every place in 0..index.catalog.entries.size {
    index.is_user(words, years, place)
      == (place < wanted.end and answers.occurs(users, wanted, u32(place)))
  }
}

proof fn ranked_tallies_rank_acts(
  index: Index,
  words: List<u32>?,
  years: Years,
  users: [u32],
  wanted: Span,
  limit: Int,
  tallies: [Tally],
  hits: [Hit],
) {
  require index.has_uses(words, users),
    index.picks(years, wanted),
    answers.is_ranking(users, wanted, limit, tallies)
  require hits.size == tallies.size, every at, hit in hits { index.names(tallies[at], hit) }
  claim index.is_ranking(words, years, limit, hits)

  users_occur(index, words, years, users, wanted)
  prove every at, hit in hits {
    index.is_hit_at(words, years, tallies[at].value, hit) and index.is_hit(words, years, hit)
  }
}
