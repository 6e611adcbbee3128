import random

// A list to build a tree from. Few kinds of value make ties, and many make a tall tree.
fn any_values(edit rng: random.Rng) -> List<u32> {
  kinds = [1, 2, 3, 8, 9, 70, 1 << 32][rng.below(7)]
  List.filled_by(rng.below(600), _ => u32(rng.below(kinds)))
}

fn any_span(edit rng: random.Rng, size: Int) -> Span {
  (a, b) = (u32(rng.below(size + 1)), u32(rng.below(size + 1)))
  Span { start: min(a, b), end: max(a, b) }
}

// Counts each value in the span by reading all of it, and lists them lowest first.
fn plain_tallies(values: [u32], span: Span) -> List<Tally> {
  sorted = values[span.start..span.end].sorted()
  sorted.chunks_by(value => value).map(run => Tally { value: run[0], count: u32(run.size) })
}

test "the commonest values come first, and the lower one wins a tie" {
  tree = WaveletTree.new([5, 2, 7, 5, 2, 0, 7, 7])
  found = tree.most_frequent(Span { start: 0, end: 8 }, 3)
  expect found.map(tally => (tally.value, tally.count)) == [(7, 3), (2, 2), (5, 2)]
}

test "an empty tree has no values" {
  expect WaveletTree.new([]).most_frequent(Span { start: 0, end: 0 }, 3).is_empty()
}

test "the most frequent values are those found by counting" (seed: u32, limit: u8) {
  var rng = random.new(seed)
  values = any_values(edit rng)
  span = any_span(edit rng, values.size)
  ranked = plain_tallies(values, span).sorted_by(tally => (-Int(tally.count), tally.value))
  expect WaveletTree.new(values).most_frequent(span, limit) == ranked.first_items(limit)
}
