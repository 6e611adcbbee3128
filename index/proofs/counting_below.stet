part of wavelet_tree

// Two lists that have as many of each value in a range have as many in the whole range.
proof fn ranges_agree(a: [u32], b: [u32], start: Int, end: Int) {
  require 0 <= start <= end <= 1 << 32
  require every value: u32 {
    if start <= value < end { a.count_of(value) == b.count_of(value) }
  }

  decreases end
  claim number_below(a, end) - number_below(a, start)
    == number_below(b, end) - number_below(b, start)

  if start < end {
    ranges_agree(a, b, start, end - 1)
    one_more_value(a, u32(end - 1))
  }
}

proof fn span_counts_branch(
  tree: WaveletTree,
  lowest: u32,
  span: Span,
  height: Int,
  values: [u32],
) {
  require tree.holds(lowest, span, height, values)
  claim number_below(values, lowest + width(height)) == number_below(values, lowest) + span.length()

  within = tree.level(height)[span.start..span.end]
  end = min(lowest + width(height), 1 << 32)
  prove every it in within { lowest <= it < end } by { count_of_positive(within, it) }
  ranges_agree(within, values, lowest, end)
}

proof fn twig_counts_one_more(counts: Counts, lowest: u32, values: [u32], k: Int) {
  require is_aligned(lowest, twig_height), are_counts_of(counts, lowest, values), 0 <= k < twig_size
  claim number_below(values, lowest + k + 1) == number_below(values, lowest + k) + counts[k]
}
