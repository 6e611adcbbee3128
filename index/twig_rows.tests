import random

test "it agrees with counting a value at a time" (seed: u32) {
  var rng = random.new(seed)
  values = List.filled_by(64 * rng.below(14), _ => u32(rng.below(40)))
  rows = TwigRows.new(values)
  for step in [1, 1, 1, 64, 256] {
    ends = [0, 1].map(_ => u32(rng.below(values.size / step + 1) * step)).sorted()
    var expected = [u32(0); twig_size]
    for value in values[ends[0]..ends[1]] { expected[value % twig_size] += 1 }
    expect rows.count(Span { start: ends[0], end: ends[1] }) == expected
  }
}
