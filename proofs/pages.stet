// Why counting by the tree finds a page's part of the list of all uses.

part of acts

spec fn Index.picks_scope(self, scope: Scope, wanted: Span) -> Bool {
  wanted.end <= @catalog.entries.size and every place in 0..@catalog.entries.size {
    (wanted.start <= place < wanted.end) == @is_in(scope, place)
  }
}

// Whether reading any act finds as many uses as `users` has of it.
spec fn Index.reads_as(self, words: List<u32>?, users: [u32]) -> Bool {
  every place: u32 {
    if place < @catalog.entries.size { @starts(words, place).size == users.count_of(place) }
  }
}

// Whether the uses are those whose ordinals are from `first` on.
spec fn Index.quotes_from(
  self,
  words: List<u32>,
  first: Int,
  framing: Framing,
  uses: [Use],
) -> Bool {
  every at, use in uses {
    @all_sites(words).get(first + at) is some(site) and @quotes_site(site, words.size, framing, use)
  }
}

proof fn reading_finds_users(index: Index, words: List<u32>, users: [u32]) {
  require words.size > 0, not words.has(vocabulary.section_end), index.has_uses(words, users)
  claim index.reads_as(words, users)

  prove every place: u32 {
    if place < index.catalog.entries.size {
      index.starts(words, place).size == users.count_of(place)
    }
  } by {
    shelf.reading_agrees_with_counting(index.shelf, words, place)
  }
}

proof fn one_more_act(index: Index, words: List<u32>?, place: Int) {
  require place >= 0
  claim index.sites_before(words, place + 1)
    == index.sites_before(words, place) + index.sites_in(words, place)
}

proof fn tree_counts_sites(index: Index, words: List<u32>?, users: [u32], end: u32) {
  require index.reads_as(words, users), end <= index.catalog.entries.size
  decreases end
  claim index.sites_before(words, end).size == answers.number_below(users, end)

  if end > 0 {
    tree_counts_sites(index, words, users, end - 1)
    one_more_act(index, words, end - 1)
  }
}

proof fn older_sites_come_first(index: Index, words: List<u32>?, place: Int, end: Int) {
  require 0 <= place <= end
  decreases end
  claim index.sites_before(words, place).is_prefix_of(index.sites_before(words, end))

  if place < end { older_sites_come_first(index, words, place, end - 1) }
}

// The scope's sites come just after those of the older acts.
proof fn scope_is_one_run(index: Index, words: List<u32>?, scope: Scope, wanted: Span, end: Int) {
  require index.picks_scope(scope, wanted), 0 <= end <= index.catalog.entries.size
  decreases end
  claim index.sites_before(words, min(end, wanted.end))
    == index.sites_before(words, min(end, wanted.start))
      + index.only_in(scope, index.sites_before(words, end))

  if end > 0 {
    scope_is_one_run(index, words, scope, wanted, end - 1)
    more = index.sites_in(words, end - 1)
    prove every site in more { site.place == end - 1 }
    prove index.only_in(scope, more) == if index.is_in(scope, end - 1) { more } else { [] }
  }
}

// Whether the scope's sites are those whose ordinals are from `first` up to `end`.
spec fn Index.has_ordinals(self, words: List<u32>?, scope: Scope, first: Int, end: Int) -> Bool {
  (all, sites) = (@all_sites(words), @only_in(scope, @all_sites(words)))
  0 <= first <= end <= all.size
    and sites.size == end - first
    and every at, site in sites { site == all[first + at] }
}

proof fn tree_finds_scope(
  index: Index,
  words: List<u32>?,
  users: [u32],
  scope: Scope,
  wanted: Span,
) {
  require index.reads_as(words, users), index.picks_scope(scope, wanted)
  claim index.has_ordinals(
    words,
    scope,
    answers.number_below(users, wanted.start),
    answers.number_below(users, wanted.end),
  )

  scope_is_one_run(index, words, scope, wanted, index.catalog.entries.size)
  older_sites_come_first(index, words, wanted.end, index.catalog.entries.size)
  tree_counts_sites(index, words, users, wanted.start)
}

proof fn tree_finds_act(index: Index, words: List<u32>?, users: [u32], place: u32) {
  require index.reads_as(words, users), place < index.catalog.entries.size

  spec (first, starts) = (answers.number_below(users, place), index.starts(words, place))
  claim first + starts.size <= index.all_sites(words).size
  claim every at, position in starts {
    index.all_sites(words)[first + at] == Site { place, position }
  }

  tree_counts_sites(index, words, users, place)
  older_sites_come_first(index, words, place + 1, index.catalog.entries.size)
}

proof fn unused_phrase_has_no_sites(index: Index, words: List<u32>?, end: Int) {
  require if words is some(phrase) { phrase.size > 0 and not phrase.has(vocabulary.section_end) }
  require end <= index.catalog.entries.size
  decreases end
  claim if index.all_uses(words) == 0 { index.sites_before(words, end).size == 0 }

  if end > 0 {
    unused_phrase_has_no_sites(index, words, end - 1)
    if words is some(phrase) {
      shelf.reading_agrees_with_counting(index.shelf, phrase, end - 1)
    }
  }
}
