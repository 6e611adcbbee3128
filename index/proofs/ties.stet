// Why scanning masks for changes finds just the runs of a sorted group that are still tied.

part of key_sort

// Whether the groups are in order, and lie from `start` up to `end`.
spec fn are_apart(groups: [Span], start: Int, end: Int) -> Bool {
  every later, group in groups {
    start <= group.start
      and group.end <= end
      and every earlier in 0..later { groups[earlier].end <= group.start }
  }
}

spec fn together(groups: [Span], earlier: Int, later: Int) -> Bool {
  any group in groups { group.start <= earlier and later < group.end }
}

// For each item, whether it's in the group and tied with the next there.
spec fn Layout.tied_in(self, items: [u64], group: Span) -> [Bool] {
  range_list(0, max(group.end - 1, 0))
    .map(at => at >= group.start and @are_tied(items.get(at) else 0, items.get(at + 1) else 0))
}

spec fn is_set(flags: [Bool], at: Int) -> Bool { flags.get(at) else false }

spec fn changes_at(flags: [Bool], at: Int) -> Bool { is_set(flags, at) != is_set(flags, at - 1) }

// Whether `ties` is `before`, and then groups that lie from `start` up to `end`.
spec fn adds_groups(before: [Span], ties: [Span], start: Int, end: Int) -> Bool {
  before.is_prefix_of(ties)
    and are_apart(ties, 0, end)
    and every at in before.size..ties.size { start <= ties[at].start }
}

spec fn has_ties(before: [Span], ties: [Span], tied: [Bool], start: Int, end: Int) -> Bool {
  adds_groups(before, ties, start, end)
    and every at in start..end { together(ties, at, at + 1) == is_set(tied, at) }
}

// Whether the ties up to `done` are listed, but for a run from `start` that hasn't ended yet.
spec fn is_scan(
  before: [Span],
  ties: [Span],
  tied: [Bool],
  group: Span,
  start: Int,
  done: Int,
) -> Bool {
  if not is_set(tied, done - 1) {
    return group.start <= done and has_ties(before, ties, tied, group.start, min(done, group.end))
  }

  group.start <= start < done
    and has_ties(before, ties, tied, group.start, start)
    and every at in start..done { is_set(tied, at) }
}

proof fn scan_skips(
  before: [Span],
  ties: [Span],
  tied: [Bool],
  group: Span,
  start: Int,
  done: Int,
  later: Int,
) {
  require is_scan(before, ties, tied, group, start, done), done <= later
  require every at in done..later { not changes_at(tied, at) }
  decreases later - done
  claim is_scan(before, ties, tied, group, start, later)

  if done < later {
    scan_skips(before, ties, tied, group, start, done, later - 1)
  }
}

proof fn scan_turns(before: [Span], ties: [Span], tied: [Bool], group: Span, start: u32, at: u32) {
  require is_scan(before, ties, tied, group, start, at), changes_at(tied, at), tied.size < group.end
  claim if is_set(tied, at) {
    is_scan(before, ties, tied, group, at, at + 1)
  } else {
    is_scan(before, ties + [Span { start, end: at + 1 }], tied, group, start, at + 1)
  }
}

// Whether the group's items have been reordered, so that any two are tied or in order.
spec fn Layout.sorts_group(
  self,
  before: [u64],
  old_ties: [Span],
  items: [u64],
  ties: [Span],
  group: Span,
) -> Bool {
  reorders(before, items, group)
    and adds_groups(old_ties, ties, group.start, group.end)
    and every later in Int(group.start)..group.end {
      every earlier in Int(group.start)..later { @ties_or_settles(items, ties, earlier, later) }
    }
}

spec fn reorders<T: Exact>(before: [T], after: [T], group: Span) -> Bool {
  before.size == after.size
    and group.end <= after.size
    and is_permutation(after[group.start..group.end], before[group.start..group.end])
    and every at in 0..after.size {
      group.start <= at < group.end or identical(after[at], before[at])
    }
}

spec fn Layout.ties_or_settles(self, items: [u64], ties: [Span], earlier: Int, later: Int) -> Bool {
  (a, b) = (items.get(earlier) else 0, items.get(later) else 0)
  if together(ties, earlier, later) { @key(a) == @key(b) } else { @settles(a, b) }
}

proof fn one_key_is_sorted(
  layout: Layout,
  items: [u64],
  before: [Span],
  ties: [Span],
  group: Span,
) {
  require group.end <= items.size, are_apart(before, 0, group.start)
  require every it in items[group.start..group.end] {
    layout.key(it) == layout.key(items[group.start])
  }

  require ties
    == if group.length() >= 2 and layout.are_tied(items[group.start], items[group.start]) {
      before + [group]
    } else {
      before
    }

  claim layout.sorts_group(items, before, items, ties, group)

  if group.length() >= 2 {
    only_an_end_unties(layout, items[group.start], items[group.start])
  }
}

proof fn neighbors_decide_pair(
  layout: Layout,
  items: [u64],
  before: [Span],
  ties: [Span],
  group: Span,
  earlier: Int,
  later: Int,
) {
  require group.start <= earlier < later < group.end <= items.size
  require has_ties(before, ties, layout.tied_in(items, group), group.start, group.end)
  require every at in earlier..later { items[at] <= items[at + 1] }
  decreases later
  claim layout.ties_or_settles(items, ties, earlier, later)

  last = later - 1
  only_an_end_unties(layout, items[last], items[later])
  keys_sort_as_items(layout, items[last], items[last + 1])
  prove together(ties, last, last + 1) == is_set(layout.tied_in(items, group), last)
  if earlier < last {
    neighbors_decide_pair(layout, items, before, ties, group, earlier, last)
  }
}

proof fn ties_sort_group(
  layout: Layout,
  before: [u64],
  old_ties: [Span],
  items: [u64],
  ties: [Span],
  group: Span,
) {
  require reorders(before, items, group), items[group.start..group.end].is_sorted()
  require has_ties(old_ties, ties, layout.tied_in(items, group), group.start, group.end)
  claim layout.sorts_group(before, old_ties, items, ties, group)

  prove every later in Int(group.start)..group.end {
    every earlier in Int(group.start)..later { layout.ties_or_settles(items, ties, earlier, later) }
  } by {
    neighbors_decide_pair(layout, items, old_ties, ties, group, earlier, later)
  }
}
