// Why opening the largest branches first, and leaving the rest shut, gives the true ranking.

part of wavelet_tree

// Whether all the offers so far were true counts, and none was of a value from `start` up to `end`.
spec fn is_ready_for(leaders: Leaders, values: [u32], wanted: Span, start: Int, end: Int) -> Bool {
  are_different(leaders.offered) and every it in leaders.offered {
    is_tally(values, wanted, it) and not (start <= it.value < end)
  }
}

// Whether the leaders have gone on to judge the values from `start` up to `end`, and no others.
spec fn judges(
  before: Leaders,
  after: Leaders,
  values: [u32],
  wanted: Span,
  start: Int,
  end: Int,
) -> Bool {
  follows(before, after, values, wanted)
    and every it in after.offered {
      start <= it.value < end or is_listed(before.offered, it.value)
    }
    and every value: u32 {
      if start <= value < end and occurs(values, wanted, value) {
        after.has_judged(value, values.count_of(value))
      }
    }
}

spec fn follows(before: Leaders, after: Leaders, values: [u32], wanted: Span) -> Bool {
  after.limit == before.limit
    and after.cutoff <= before.cutoff
    and before.offered.is_prefix_of(after.offered)
    and is_ready_for(after, values, wanted, 0, 0)
}

spec fn covering(waiting: [(Branch, Height)], value: u32) -> Int {
  waiting.count(it => it.0.covers(it.1, value))
}

// Whether each value has been judged or is in a waiting branch, and none can be offered twice.
spec fn WaveletTree.is_search(
  self,
  waiting: [(Branch, Height)],
  leaders: Leaders,
  values: [u32],
  wanted: Span,
) -> Bool {
  opaque
  is_ready_for(leaders, values, wanted, 0, 0)
    and every it in waiting { @is_branch(it.0, it.1, :in_range(wanted), values) }
    and every it in leaders.offered { covering(waiting, it.value) == 0 }
    and every value: u32 { covering(waiting, value) <= 1 }
    and every value: u32 {
      if occurs(values, wanted, value) and covering(waiting, value) == 0 {
        leaders.has_judged(value, values.count_of(value))
      }
    }
}

proof fn search_starts(
  tree: WaveletTree,
  waiting: [(Branch, Height)],
  leaders: Leaders,
  values: [u32],
  wanted: Span,
) {
  require waiting.size == 1, leaders.offered.size == 0
  require tree.is_branch(waiting[0].0, waiting[0].1, :in_range(wanted), values)
  require every value in values { waiting[0].0.covers(waiting[0].1, value) }
  claim tree.is_search(waiting, leaders, values, wanted)
}

proof fn search_has(
  tree: WaveletTree,
  waiting: [(Branch, Height)],
  leaders: Leaders,
  values: [u32],
  wanted: Span,
  at: Int,
) {
  require tree.is_search(waiting, leaders, values, wanted), 0 <= at < waiting.size

  spec branch = waiting[at].0
  spec height = waiting[at].1
  claim tree.is_branch(branch, height, :in_range(wanted), values)
  claim is_ready_for(leaders, values, wanted, branch.lowest, branch.lowest + width(height))
}

proof fn search_judges(
  tree: WaveletTree,
  waiting: [(Branch, Height)],
  others: [(Branch, Height)],
  before: Leaders,
  after: Leaders,
  values: [u32],
  wanted: Span,
) {
  require tree.is_search(waiting, before, values, wanted), waiting.size > 0
  require is_permutation(others + [waiting[0]], waiting)
  require judges(
    before,
    after,
    values,
    wanted,
    waiting[0].0.lowest,
    waiting[0].0.lowest + width(waiting[0].1),
  )
  claim tree.is_search(others, after, values, wanted)
}

spec fn if_live(branch: Branch, height: Height) -> [(Branch, Height)] {
  if branch.is_live() { [(branch, height)] } else { [] }
}

proof fn search_splits(
  tree: WaveletTree,
  waiting: [(Branch, Height)],
  others: [(Branch, Height)],
  next: [(Branch, Height)],
  lower: Branch,
  upper: Branch,
  leaders: Leaders,
  values: [u32],
  wanted: Span,
) {
  require tree.is_search(waiting, leaders, values, wanted),
    waiting.size > 0,
    waiting[0].1 > twig_height

  spec height = waiting[0].1 - 1

  require is_permutation(others + [waiting[0]], waiting)
  require is_permutation(next, others + if_live(lower, height) + if_live(upper, height))
  require lower.lowest == waiting[0].0.lowest, upper.lowest == lower.lowest + width(height)
  require tree.is_branch(lower, height, :in_range(wanted), values),
    tree.is_branch(upper, height, :in_range(wanted), values)

  claim tree.is_search(next, leaders, values, wanted)

  no_value_outnumbers_its_branch(tree, lower.lowest, lower.span, height, values)
  no_value_outnumbers_its_branch(tree, upper.lowest, upper.span, height, values)
  prove every value: u32 {
    covering(waiting, value)
      == covering(others, value)
        + Int(lower.covers(height, value))
        + Int(upper.covers(height, value))
  }

  prove every value: u32 {
    covering(next, value)
      == covering(others, value)
        + Int(lower.is_live() and lower.covers(height, value))
        + Int(upper.is_live() and upper.covers(height, value))
  }
}

// If the largest waiting branch can't hold a leader, then nor can any other.
proof fn search_ends(
  tree: WaveletTree,
  waiting: [(Branch, Height)],
  leaders: Leaders,
  values: [u32],
  wanted: Span,
) {
  require tree.is_search(waiting, leaders, values, wanted)
  require every it in waiting { not leaders.may_take(it.0.at_best()) }
  claim leaders.has_judged_all(values, wanted)

  prove every it in waiting {
    every value: u32 {
      if it.0.covers(it.1, value) { leaders.has_judged(value, values.count_of(value)) }
    }
  }
}

spec fn are_apart(twigs: [Branch]) -> Bool {
  every later in 0..twigs.size {
    every earlier in 0..later { twigs[earlier].lowest + twig_size <= twigs[later].lowest }
  }
}

// What `is_row` says, in a form that doesn't go through the twigs in order.
spec fn WaveletTree.is_spread(
  self,
  twigs: [Branch],
  wanted: Span,
  values: [u32],
  start: Int,
  end: Int,
) -> Bool {
  are_apart(twigs)
    and start <= end
    and every it in twigs {
      @is_branch(it, twig_height, :in_range(wanted), values)
        and start <= it.lowest <= end - twig_size
    }
    and every value: u32 {
      if start <= value < end and occurs(values, wanted, value) {
        any it in twigs { it.covers(twig_height, value) }
      }
    }
}

proof fn row_is_spread(
  tree: WaveletTree,
  twigs: [Branch],
  wanted: Span,
  values: [u32],
  start: Int,
  end: Int,
) {
  require tree.is_row(twigs, twig_height, :in_range(wanted), values, start, end)
  claim tree.is_spread(twigs, wanted, values, start, end)

  if twigs.last() is some(last) {
    rest = twigs[..twigs.size - 1]

    row_is_spread(tree, rest, wanted, values, start, last.lowest)
  }
}

spec fn names(order: [u64], position: Int) -> Bool {
  any key in order { Tally.of_sort_key(key).value == position }
}

spec fn is_order_of(order: [u64], twigs: [Branch]) -> Bool {
  (every later in 0..order.size {
    every earlier in 0..later { order[earlier] < order[later] }
  })
    and every key in order {
      twigs.get(Tally.of_sort_key(key).value) is some(twig)
        and Tally.of_sort_key(key).count == twig.span.length()
    }
    and every position in 0..twigs.size { names(order, position) }
}

spec fn is_opened(twigs: [Branch], opened: [u64], value: u32) -> Bool {
  any key in opened {
    twigs.get(Tally.of_sort_key(key).value) is some(twig) and twig.covers(twig_height, value)
  }
}

spec fn has_opened(
  twigs: [Branch],
  opened: [u64],
  before: Leaders,
  after: Leaders,
  values: [u32],
  wanted: Span,
) -> Bool {
  follows(before, after, values, wanted)
    and every it in after.offered {
      is_opened(twigs, opened, it.value) or is_listed(before.offered, it.value)
    }
    and every value: u32 {
      if is_opened(twigs, opened, value) and occurs(values, wanted, value) {
        after.has_judged(value, values.count_of(value))
      }
    }
}

proof fn the_rest_are_judged(
  tree: WaveletTree,
  twigs: [Branch],
  order: [u64],
  opened: Int,
  before: Leaders,
  after: Leaders,
  values: [u32],
  wanted: Span,
  start: Int,
  end: Int,
) {
  require 0 <= opened <= order.size,
    is_order_of(order, twigs),
    tree.is_spread(twigs, wanted, values, start, end)
  require has_opened(twigs, order[..opened], before, after, values, wanted)
  require opened == order.size
    or not after.may_take(twigs[Tally.of_sort_key(order[opened]).value].at_best())
  claim judges(before, after, values, wanted, start, end)

  prove every at in opened..order.size {
    not after.may_take(twigs[Tally.of_sort_key(order[at]).value].at_best())
  }

  prove every position, twig in twigs {
    every value: u32 {
      if twig.covers(twig_height, value) and occurs(values, wanted, value) {
        after.has_judged(value, values.count_of(value))
      }
    }
  } by {
    prove names(order, position)
    no_value_outnumbers_its_branch(tree, twig.lowest, twig.span, twig_height, values)
  }
}
