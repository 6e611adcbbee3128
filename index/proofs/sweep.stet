// Why opening a branch a row at a time loses none of the values that are sought.

part of wavelet_tree

spec fn Sought.has(self, value: u32) -> Bool {
  match self {
    :in_range(wanted) => wanted.start <= value < wanted.end
    :also_in(other, span, wanted) =>
      span.end <= other.values.size and occurs(other.values[span.start..span.end], wanted, value)
    :listed(tallies) => is_listed(tallies, value)
  }
}

// Whether `share` is right for the branch from `lowest`.
spec fn Sought.is_share(self, lowest: u32, share: Span, height: Int) -> Bool {
  match self {
    :in_range(wanted) => Branch { ..no_branch, lowest, share }.has_share_of(wanted, height)
    :also_in(other, span, _) => span.end <= other.values.size
      and other.holds(lowest, share, height, other.values[span.start..span.end])
    :listed(tallies) => is_lowest_first(tallies)
      and share.end <= tallies.size
      and every at, it in tallies {
        (at < share.start) == (it.value < lowest)
          and (at < share.end or it.value >= lowest + width(height))
      }
  }
}

spec fn Sought.is_share_or_none(self, lowest: u32, share: Span, height: Int) -> Bool {
  if not share.is_empty() { return @is_share(lowest, share, height) }
  every value: u32 {
    not (lowest <= value < lowest + width(height) and @has(value))
  }
}

// Whether none of the values from `start` up to `end` is sought.
spec fn is_gap(sought: Sought, values: [u32], start: Int, end: Int) -> Bool {
  start <= end and every value: u32 {
    not (start <= value < end and values.count_of(value) > 0 and sought.has(value))
  }
}

spec data Bounds { start: Int, end: Int }

spec fn end_before(branches: [Branch], at: Int, height: Int, start: Int) -> Int {
  if branches.get(at - 1) is some(it) { it.lowest + width(height) } else { start }
}

spec fn WaveletTree.is_branch(
  self,
  branch: Branch,
  height: Int,
  sought: Sought,
  values: [u32],
) -> Bool {
  @holds(branch.lowest, branch.span, height, values)
    and sought.is_share(branch.lowest, branch.share, height)
}

// Whether the branches are in order, and have all that's sought from `start` up to `end`.
spec fn WaveletTree.is_row(
  self,
  branches: [Branch],
  height: Int,
  sought: Sought,
  values: [u32],
  start: Int,
  end: Int,
) -> Bool {
  opaque
  is_gap(sought, values, end_before(branches, branches.size, height, start), end)
    and every at, it in branches {
      @is_branch(it, height, sought, values)
        and is_gap(sought, values, end_before(branches, at, height, start), it.lowest)
    }
}

spec fn with_live(row: [Branch], branch: Branch) -> [Branch] {
  if branch.is_live() { row + [branch] } else { row }
}

proof fn holding_has_middle(tree: WaveletTree, branch: Branch, height: Height, values: [u32]) {
  require twig_height < height, tree.holds(branch.lowest, branch.span, height, values)
  claim branch.middle(height) == branch.lowest + width(height - 1)
}

// Where a twig's values start. After the last twig, that's above them all.
spec fn start_of(twigs: [Branch], at: Int) -> Int {
  if twigs.get(at) is some(twig) { twig.lowest } else { 1 << 33 }
}

proof fn nothing_between(
  tree: WaveletTree,
  twigs: [Branch],
  sought: Sought,
  values: [u32],
  at: Int,
) {
  spec end = width(tree.rows.size + twig_height)

  require tree.is_row(twigs, twig_height, sought, values, 0, end), -1 <= at < twigs.size
  require every value in values { value < end }

  claim if at >= 0 { tree.is_branch(twigs[at], twig_height, sought, values) }
  claim is_gap(sought, values, end_before(twigs, at + 1, twig_height, 0), start_of(twigs, at + 1))
}

spec fn are_shared_below(
  ours: [u32],
  theirs: [u32],
  wanted: Span,
  pairs: [(Tally, u32)],
  end: Int,
) -> Bool {
  pairs_are_lowest_first(pairs)
    and every it in pairs {
      it.0.value < end
        and is_tally(ours, wanted, it.0)
        and it.1 > 0
        and it.1 == theirs.count_of(it.0.value)
    }
    and every value: u32 {
      if value < end and occurs(ours, wanted, value) and occurs(theirs, wanted, value) {
        any it in pairs { it.0.value == value }
      }
    }
}

spec fn are_matches_below(
  tallies: [Tally],
  values: [u32],
  pairs: [(Tally, u32)],
  end: Int,
) -> Bool {
  pairs_are_lowest_first(pairs)
    and every it in pairs {
      it.0.value < end and tallies.has(it.0) and it.1 > 0 and it.1 == values.count_of(it.0.value)
    }
    and every tally in tallies {
      if tally.value < end and values.count_of(tally.value) > 0 {
        any it in pairs { it.0.value == tally.value }
      }
    }
}
