part of shortlists

spec fn tallies_of(acts: [u32], counts: [u32]) -> [Tally] {
  range_list(0, acts.size).map(at => Tally { value: item(acts, at), count: item(counts, at) })
}

// Whether the list's part of `all` is the start of the true ranking of its span of `users`.
spec fn Shortlist.is_right(self, users: [u32], all: [Tally]) -> Bool {
  if @span.end > users.size or @entries.end > all.size { return false }
  is_shortlist(
    users[@span.start..@span.end],
    all[@entries.start..@entries.end],
    @is_whole,
    @earliest,
  )
}

spec fn is_shortlist(values: [u32], best: [Tally], is_whole: Bool, earliest: Tally) -> Bool {
  opaque
  is_ranking(values, all_acts, best.size + Int(is_whole), best)
    and is_lowest(values, all_acts, earliest)
}

proof fn ranking_is_shortlist(
  values: [u32],
  range: Span,
  limit: Int,
  best: [Tally],
  earliest: Tally,
) {
  require is_ranking(values, range, limit, best), is_lowest(values, all_acts, earliest)
  require every value in values { range.has(value) }
  claim is_shortlist(values, best, best.size < limit, earliest)
}

// Whether `chosen` is the places from `start` up to `end` whose acts are wanted.
spec fn are_chosen(chosen: [u32], acts: [u32], wanted: Span, start: Int, end: Int) -> Bool {
  (every later, at in chosen {
    start <= at < end
      and wanted.has(item(acts, at))
      and every earlier in 0..later { chosen[earlier] < at }
  })
    and every at: u32 {
      if start <= at < end and wanted.has(item(acts, at)) { chosen.has(at) }
    }
}

proof fn chosen_are_ranking(
  lists: Shortlists,
  list: Shortlist,
  wanted: Span,
  limit: Int,
  chosen: [u32],
  end: Int,
  ranking: [Tally],
) {
  spec all = tallies_of(lists.acts.numbers, lists.counts.numbers)

  require list.is_right(lists.users, all), list.entries.start <= end <= list.entries.end
  require are_chosen(chosen, lists.acts.numbers, wanted, list.entries.start, end)
  require chosen.size == limit
    or (chosen.size < limit and list.is_whole and end == list.entries.end)
  require ranking.size == chosen.size, every k, at in chosen { all.get(at) == ranking[k] }

  claim is_ranking(lists.users[list.span.start..list.span.end], wanted, limit, ranking)

  (values, start) = (lists.users[list.span.start..list.span.end], list.entries.start)
  best = all[start..list.entries.end]
  unfold is_shortlist(values, best, list.is_whole, list.earliest)
  prove every k, it in ranking { it == best[chosen[k] - start] }
  prove every k, it in best {
    if wanted.has(it.value) and start + k < end {
      chosen.has(u32(start + k)) and is_listed(ranking, it.value)
    }
  }

  prove every value: u32 {
    if occurs(values, wanted, value) and not is_listed(ranking, value) {
      ranking.size == limit and every it in ranking { outranks(it, value, values.count_of(value)) }
    }
  } by {
    cases is_listed(best, value)
  }
}
