part of wavelet_tree

// The values, in the order that they have at that height.
spec fn level(rows: [Row], twigs: TwigRows, height: Int) -> [u32] {
  if rows.get(height - 1 - twig_height) is some(row) { row.values } else { twigs.values }
}

spec fn WaveletTree.level(self, height: Int) -> [u32] { level(@rows, @twigs, height) }

// Whether the branch's `share` has just those of its values that are wanted.
spec fn Branch.has_share_of(self, wanted: Span, height: Int) -> Bool {
  every value: u32 {
    if @covers(height, value) {
      (@share.start <= value < @share.end) == (wanted.start <= value < wanted.end)
    }
  }
}

// The number of values that a branch of that height covers.
spec fn width(height: Int) -> Int {
  claim result >= twig_size

  if height <= twig_height { twig_size } else { 2 * width(height - 1) }
}

proof fn width_is_power(height: Int) {
  require twig_height <= height <= 32
  claim width(height) == 1 << height

  if height > twig_height { width_is_power(height - 1) }
}

spec fn lower_half(values: [u32], bit: Int) -> [u32] { values.filter(it => not has_bit(it, bit)) }

spec fn upper_half(values: [u32], bit: Int) -> [u32] { values.filter(it => has_bit(it, bit)) }

// Whether `words` has that bit of each of the first `count` values.
spec fn are_bits_of(words: [u64], values: [u32], bit: Int, count: Int) -> Bool {
  count <= values.size
    and count <= 64 * words.size
    and every at in 0..count { has_bit(words[at / 64], at % 64) == has_bit(values[at], bit) }
}

spec fn Row.splits(self, bit: Int, next: [u32]) -> Bool {
  opaque
  are_bits_of(@bits.words, @values, bit, @values.size)
    and @zeros == lower_half(@values, bit).size
    and next == lower_half(@values, bit) + upper_half(@values, bit)
}

spec fn Branch.covers(self, height: Int, value: Int) -> Bool {
  @lowest <= value < @lowest + width(height)
}

// Whether a span at that height has just those of the values that are in the branch from `lowest`.
spec fn WaveletTree.holds(self, lowest: u32, span: Span, height: Int, values: [u32]) -> Bool {
  opaque
  twig_height <= height <= @rows.size + twig_height
    and is_aligned(lowest, height)
    and span.end <= @level(height).size
    and every value: u32 {
      @level(height)[span.start..span.end].count_of(value)
        == if lowest <= value < lowest + width(height) { values.count_of(value) } else { 0 }
    }
}

spec fn is_aligned(lowest: u32, height: Int) -> Bool { low_bits(lowest, height) == 0 }

proof fn root_holds_all(tree: WaveletTree, span: Span, values: [u32]) {
  require span.end <= tree.size, values == tree.values[span.start..span.end]
  claim tree.holds(0, span, tree.rows.size + twig_height, values)
}

proof fn no_value_outnumbers_its_branch(
  tree: WaveletTree,
  lowest: u32,
  span: Span,
  height: Int,
  values: [u32],
) {
  require tree.holds(lowest, span, height, values)
  claim every value: u32 {
    if lowest <= value < lowest + width(height) { values.count_of(value) <= span.length() }
  }
}

proof fn ones_count_upper_half(words: [u64], values: [u32], bit: Int, end: Int) {
  require are_bits_of(words, values, bit, values.size), 0 <= end <= values.size
  decreases end
  claim upper_half(values[..end], bit).size == ones_in(words, end)
  claim lower_half(values[..end], bit).size == end - ones_in(words, end)

  if end > 0 { ones_count_upper_half(words, values, bit, end - 1) }
}

// Whether two spans of the next row have the halves of the values.
spec fn are_halves(next: [u32], lower: Span, upper: Span, values: [u32], bit: Int) -> Bool {
  lower.end <= next.size
    and upper.end <= next.size
    and next[lower.start..lower.end] == lower_half(values, bit)
    and next[upper.start..upper.end] == upper_half(values, bit)
}

spec fn Row.leads_to(self, span: Span, lower: Span, upper: Span) -> Bool {
  (to_start, to_end) = (ones_in(@bits.words, span.start), ones_in(@bits.words, span.end))
  lower.start == span.start - to_start
    and lower.end == span.end - to_end
    and upper.start == @zeros + to_start
    and upper.end == @zeros + to_end
}

proof fn row_finds_halves(row: Row, bit: Int, next: [u32], span: Span, lower: Span, upper: Span) {
  require row.splits(bit, next), span.end <= row.values.size, row.leads_to(span, lower, upper)
  claim are_halves(next, lower, upper, row.values[span.start..span.end], bit)

  unfold row.splits(bit, next)
  (before, within, after) =
    (row.values[..span.start], row.values[span.start..span.end], row.values[span.end..])
  ones_count_upper_half(row.bits.words, row.values, bit, span.start)
  ones_count_upper_half(row.bits.words, row.values, bit, span.end)
  prove row.values[..span.end] == before + within and row.values == before + within + after
  prove lower_half(row.values, bit)
    == lower_half(before, bit) + lower_half(within, bit) + lower_half(after, bit)
  prove upper_half(row.values, bit)
    == upper_half(before, bit) + upper_half(within, bit) + upper_half(after, bit)
}

proof fn bit_picks_half(lowest: u32, height: Int, value: u32) {
  require twig_height < height <= 32, is_aligned(lowest, height)
  claim if lowest <= value < lowest + width(height) {
    has_bit(value, height - 1) == (value >= lowest + width(height - 1))
  }

  width_is_power(height)
  width_is_power(height - 1)
  prove if lowest <= value < lowest + (1 << height) {
    has_bit(value, height - 1) == (value >= lowest + (1 << (height - 1)))
  } by {
    cases height
  }
}

proof fn middle_is_halfway(branch: Branch, height: Height) {
  require twig_height < height, is_aligned(branch.lowest, height)
  claim branch.middle(height) == branch.lowest + width(height - 1)
  claim is_aligned(branch.lowest, height - 1) and is_aligned(branch.middle(height), height - 1)
}

proof fn halves_hold(
  tree: WaveletTree,
  branch: Branch,
  height: Height,
  lower: Span,
  upper: Span,
  values: [u32],
) {
  require twig_height < height, tree.holds(branch.lowest, branch.span, height, values)
  require tree.rows.get(height - 1 - twig_height) is some(row)
    and row.leads_to(branch.span, lower, upper)
  claim branch.middle(height) == branch.lowest + width(height - 1)
  claim tree.holds(branch.lowest, lower, height - 1, values)
  claim tree.holds(branch.middle(height), upper, height - 1, values)

  (next, middle) = (tree.level(height - 1), branch.middle(height))
  within = tree.level(height)[branch.span.start..branch.span.end]
  middle_is_halfway(branch, height)
  row_finds_halves(tree.rows[height - 1 - twig_height], height - 1, next, branch.span, lower, upper)
  prove every value: u32 {
    lower_half(within, height - 1).count_of(value)
        == (if branch.lowest <= value < middle { values.count_of(value) } else { 0 })
      and upper_half(within, height - 1).count_of(value)
        == if middle <= value < middle + width(height - 1) { values.count_of(value) } else { 0 }
  } by {
    bit_picks_half(branch.lowest, height, value)
  }
}

proof fn twig_counts_value(tree: WaveletTree, lowest: u32, span: Span, values: [u32], value: u32) {
  require tree.holds(lowest, span, twig_height, values)
  claim span.end <= tree.twigs.values.size
  claim if lowest <= value < lowest + twig_size {
    tree.twigs.values[span.start..span.end].count(it => it % twig_size == value - lowest)
      == values.count_of(value)
  }

  unfold tree.holds(lowest, span, twig_height, values)
  within = tree.twigs.values[span.start..span.end]
  prove every it in within { lowest <= it < lowest + twig_size } by {
    count_of_positive(within, it)
  }
}

spec fn are_counts_of(counts: Counts, lowest: u32, values: [u32]) -> Bool {
  every value: u32 {
    if lowest <= value < lowest + twig_size { counts[value - lowest] == values.count_of(value) }
  }
}

proof fn twig_counts_values(
  tree: WaveletTree,
  lowest: u32,
  span: Span,
  values: [u32],
  counts: Counts,
) {
  require tree.holds(lowest, span, twig_height, values), tree.twigs.are_counts(span, counts)
  claim are_counts_of(counts, lowest, values)

  prove every value: u32 {
    if lowest <= value < lowest + twig_size { counts[value - lowest] == values.count_of(value) }
  } by {
    twig_counts_value(tree, lowest, span, values, value)
  }
}

proof fn selecting_filters(
  out: [u32],
  at: Int,
  row: [u32; 16],
  mask: u64,
  bit: Int,
  is_upper: Bool,
  count: Int,
) {
  require has_selected(out, at, row, mask), 0 <= count <= 16, 0 <= at <= out.size
  require every k in 0..16 { has_bit(mask, k) == (has_bit(row[k], bit) == is_upper) }
  decreases count

  spec end = at + low_bits(mask, count).count_ones()
  claim end <= out.size
    and out[at..end]
      == if is_upper { upper_half(row[..count], bit) } else { lower_half(row[..count], bit) }

  if count > 0 {
    selecting_filters(out, at, row, mask, bit, is_upper, count - 1)
    one_more_bit(mask, count - 1)
    prove row[..count] == row[..count - 1] + [row[count - 1]]
  }
}

// Whether the first `done` values have gone to their halves, and the rest haven't moved.
spec fn is_dealt(
  all: [u32],
  bit: Int,
  done: Int,
  values: [u32],
  zeros: Int,
  spare: [u32],
  ones: Int,
) -> Bool {
  0 <= zeros
    and 0 <= ones <= spare.size
    and zeros + ones == done
    and done <= all.size
    and values.size == all.size
    and values[..zeros] == lower_half(all[..done], bit)
    and spare[..ones] == upper_half(all[..done], bit)
    and every at in done..all.size { values[at] == all[at] }
}
