import random

// A list to build a tree from. Few kinds of value make ties, and many make a tall tree.
fn any_values(edit rng: random.Rng) -> List<u32> {
  kinds = [1, 2, 3, 8, 9, 70, 600, 10_000, 1 << 32][rng.below(9)]
  List.filled_by(rng.below(600), _ => u32(rng.below(kinds)))
}

fn tree_of(values: [u32]) -> WaveletTree { WaveletTree.new(values, Int(values.max() else 0) + 1) }

fn any_span(edit rng: random.Rng, size: Int) -> Span {
  (a, b) = (u32(rng.below(size + 1)), u32(rng.below(size + 1)))
  Span { start: min(a, b), end: max(a, b) }
}

// A range of values, which is often all of them.
fn any_wanted(edit rng: random.Rng, values: [u32]) -> Span {
  if rng.chance(0.4) { return Span { start: 0, end: u32.max_value() } }
  any_span(edit rng, (values.max() else 0).saturating_add(2))
}

// Counts each wanted value in the span by reading all of it, and lists them lowest first.
fn plain_tallies(values: [u32], span: Span, wanted: Span) -> List<Tally> {
  sorted = values[span.start..span.end].filter(it => wanted.start <= it < wanted.end).sorted()
  sorted.chunks_by(value => value).map(run => Tally { value: run[0], count: u32(run.size) })
}

test "the commonest values come first, and the lower one wins a tie" {
  tree = tree_of([5, 2, 7, 5, 2, 0, 7, 7])
  found = tree.most_frequent(Span { start: 0, end: 8 }, Span { start: 0, end: 8 }, 3)
  expect found.map(tally => (tally.value, tally.count)) == [(7, 3), (2, 2), (5, 2)]
}

test "an empty tree has no values" {
  expect tree_of([])
    .most_frequent(Span { start: 0, end: 0 }, Span { start: 0, end: 8 }, 3)
    .is_empty()
}

test "the most frequent values are those found by counting" (seed: u32, limit: u8) {
  var rng = random.new(seed)
  values = any_values(edit rng)
  span = any_span(edit rng, values.size)
  wanted = any_wanted(edit rng, values)
  ranked = plain_tallies(values, span, wanted).sorted_by(tally => (-Int(tally.count), tally.value))
  expect tree_of(values).most_frequent(span, wanted, limit) == ranked.first_items(limit)
}

test "the lowest value is the one found by counting" (seed: u32) {
  var rng = random.new(seed)
  values = any_values(edit rng)
  span = any_span(edit rng, values.size)
  wanted = any_wanted(edit rng, values)
  expect tree_of(values).lowest(span, wanted) == plain_tallies(values, span, wanted).first()
}

test "a tree can be large, and end anywhere in a word" {
  var rng = random.new(1)
  values = List.filled_by((1 << 17) + each(-1, 0, 1), _ => u32(rng.below(7)))
  span = Span { start: 1000, end: u32(values.size) }
  wanted = Span { start: 0, end: 7 }
  found = tree_of(values).most_frequent(span, wanted, 7)
  expect found.sorted_by(tally => tally.value) == plain_tallies(values, span, wanted)
}

test "the values that two spans share are those found by counting" (seed: u32) {
  var rng = random.new(seed)
  (ours, theirs) = (any_values(edit rng), any_values(edit rng))
  (our_span, their_span) = (any_span(edit rng, ours.size), any_span(edit rng, theirs.size))
  wanted = any_wanted(edit rng, ours)
  tallies = plain_tallies(ours, our_span, wanted)
  expected = tallies.filter_map(tally => {
    count = theirs[their_span.start..their_span.end].count(value => value == tally.value)
    if count > 0 { (tally, u32(count)) } else { none }
  })

  limit = Int((ours + theirs).max() else 0) + 1
  (our_tree, their_tree) = (WaveletTree.new(ours, limit), WaveletTree.new(theirs, limit))
  expect our_tree.in_both(our_span, their_tree, their_span, wanted) == expected
  expect their_tree.among(their_span, tallies) == expected
}

test "values are counted and picked as if the span were sorted" (seed: u32) {
  var rng = random.new(seed)
  values = any_values(edit rng)
  (tree, span) = (tree_of(values), any_span(edit rng, values.size))
  sorted = values[span.start..span.end].sorted()
  for n, value in sorted { expect tree.nth_lowest(span, n) == value }
  for bound in values + [0, 16, 128, 1024, u32.max_value()] {
    expect tree.count_below(span, bound) == sorted.partition_point(it => it < bound)
  }
}
