// A wavelet tree holds a list of numbers, and says which of them occur in a span of the list, and
// how often, without reading that span.
//
// Each row holds one bit of every value, highest bit first, and so splits each branch's values into
// a lower and an upper half. The rows are laid out as in a wavelet matrix: the next row has all the
// lower halves and then all the upper ones. Opening a branch then takes just two lookups, and no
// table of where each branch starts. The last four rows are opened together (./twig_rows).

part proofs/wavelet_tree, proofs/sweep, proofs/most_frequent, proofs/counting_below

import masks
import cpu/simd512
import ./amount { Amount }
import ./answers {
  are_matches, are_shared, is_listed, is_lowest, is_lowest_first, is_ranking, is_tally,
  number_below, occurs, one_more_value, pairs_are_lowest_first,
}
import ./bit_row { BitRow, low_bits, one_more_bit, ones_in, set_bits }
import ./bit_positions { append_selected, has_selected }
import ./span { Span }
import ./tally { Leaders, Tally, are_different, sort_key_of, sort_best_first }
import ./twig_rows { Counts, TwigRows, twig_height, twig_size }

// A branch of up to this height is opened a row at a time, right down to its twigs. That lets the
// processor wait for many lookups at once.
const sweep_height = 12

type Bit = Int where 0 <= it < 32
type Height = Int where twig_height <= it <= 32

// `rows[n]` holds bit `twig_height + n` of each value, so the root's row is the last.
pub type WaveletTree {
  rows: List<Row>,
  twigs: TwigRows,
  pub readonly size: Size,
  pub readonly values: ProofOnly<List<u32>>,
}
  claim @size == @values.size
    and @values.is_prefix_of(level(@rows, @twigs, @rows.size + twig_height))
  claim every value in @values { value < width(@rows.size + twig_height) }
  claim @rows.size + twig_height <= 32
  claim every at, row in @rows {
    row.splits(twig_height + at, if at == 0 { @twigs.values } else { @rows[at - 1].values })
  }

type Row { bits: BitRow, zeros: u32, values: ProofOnly<List<u32>> }

// The values from `lowest` up, as many as its height allows. They occur at `span` of its row.
// `share` is the branch's part of whatever the question limits it to, which `Sought` says.
type Branch { lowest: u32, span: Span, share: Span }

const no_branch = Branch {
  lowest: 0,
  span: Span { start: 0, end: 0 },
  share: Span { start: 0, end: 0 },
}

pub fn WaveletTree.new(take values: List<u32>, limit: Size) -> WaveletTree {
  require every value in values { value < limit }
  claim result.values == values

  size = values.size
  spec given = values

  // The zeros that fill the last word are in no span that can be asked about.
  values.reserve_exact(values.size.round_up(64) - values.size)
  values.grow_to(values.size.round_up(64), 0)
  var rows = List<Row>(), words = List<u64>.filled(values.size / 64, 0)
  var spare = List<u32>.filled(values.size, 0)
  height = height_for(limit)
  spec padded = values
  for bit in reverse twig_height..height {
    invariant rows.size == height - bit and values.size == 64 * words.size
    invariant padded == if rows.size == 0 { values } else { rows[0].values }
    invariant every at, row in rows {
      row.splits(height - 1 - at, if at + 1 == rows.size { values } else { rows[at + 1].values })
    }

    spec before = values
    zeros = partition(edit values, bit, edit words, edit spare)
    row = Row { bits: BitRow.new(words), zeros: u32(zeros), values: proof_only(before) }
    rows.push(row)
  }

  rows.reverse()
  WaveletTree { rows, twigs: TwigRows.new(values), size, values: proof_only(given) }
}

fn height_for(limit: Size) -> Height {
  claim limit <= width(result)

  height: Height = max(max(limit - 1, 0).bit_width(), twig_height)
  height
}

// Packs one bit of each value into `words`. Then moves the values in which it's 0 before the rest,
// keeping each group in its order, and returns how many those are.
simd fn partition(edit values: [u32], bit: Bit, edit words: [u64], edit spare: [u32]) -> Int {
  proved require values.size == 64 * words.size
  claim are_bits_of(words, old values, bit, values.size)
  claim result == lower_half(old values, bit).size
  claim values == lower_half(old values, bit) + upper_half(old values, bit)

  var zeros = 0, ones = 0
  for at in 0..words.size {
    invariant is_dealt(old values, bit, at * 64, values, zeros, spare, ones)
    invariant are_bits_of(words, old values, bit, at * 64)

    var word: u64 = 0
    for quarter in 0..4 {
      invariant is_dealt(old values, bit, at * 64 + quarter * 16, values, zeros, spare, ones)
      invariant every k in 0..64 {
        has_bit(word, k) == (k < quarter * 16 and has_bit((old values)[at * 64 + k], bit))
      }

      spec done = at * 64 + quarter * 16
      var row = [u32(0); 16]
      row.copy_from(values[at * 64 + quarter * 16..][..16])
      prove row == (old values)[done..done + 16]
      prove (old values)[..done + 16] == (old values)[..done] + row
      mask = bits_of(row, bit)
      zeros = append_half(row, mask, bit, is_upper: false, edit values, zeros)
      ones = append_half(row, mask, bit, is_upper: true, edit spare, ones)
      prove every k in 0..64 {
        has_bit(word | (mask <<% (quarter * 16)), k)
          == (has_bit(word, k) or has_bit(mask, k - quarter * 16))
      }

      word |= mask << (quarter * 16)
    }

    words[at] = word
  }

  values[zeros..].copy_from(spare[..ones])
  zeros
}

inline fn bits_of(row: [u32; 16], bit: Bit) -> u64 {
  claim result <= 0xffff
    and every k in 0..64 { has_bit(result, k) == (k < 16 and has_bit(row[k], bit)) }

  tested_bit = u32(1) << bit
  prove every k in 0..16 { (row[k] & tested_bit != 0) == has_bit(row[k], bit) }
  masks.bitmask_x16(k => row[k] & tested_bit != 0)
}

// Writes one half of a row from `out[at]` on, and returns where that ends.
inline fn append_half(
  row: [u32; 16],
  mask: u64,
  bit: Bit,
  is_upper: Bool,
  edit out: [u32],
  at: Int,
) -> Int {
  proved require 0 <= at <= out.size,
    mask <= 0xffff,
    every k in 0..16 { has_bit(mask, k) == has_bit(row[k], bit) }
  claim at <= result <= out.size
    and out[..result]
      == (old out)[..at] + if is_upper { upper_half(row, bit) } else { lower_half(row, bit) }
  claim every later in at + 16..out.size { out[later] == (old out)[later] }

  chosen = if is_upper { mask } else { mask ^ 0xffff }
  prove every k in 0..16 { has_bit(chosen, k) == (has_bit(mask, k) == is_upper) }
  end = append_selected(row, chosen, edit out, at)
  proof selecting_filters(out, at, row, chosen, bit, is_upper, 16)
  end
}

// Returns the `limit` values that occur most in `span`, commonest first, and lowest first in a tie.
// Only the values in `wanted` are considered.
pub fn WaveletTree.most_frequent(self, span: Span, wanted: Span, limit: Amount) -> List<Tally> {
  require span.end <= @size

  spec values = @values[span.start..span.end]
  claim is_ranking(values, wanted, limit, result)

  if limit == 0 { return [] }
  proof root_holds_all(self, span, values)
  var leaders = Leaders.new(limit), waiting = Heap<(Branch, Height)>()
  waiting.push((Branch { lowest: 0, span, share: wanted }, @height()), opens_before)
  proof search_starts(self, waiting.items(), leaders, values, wanted)
  spec var items = waiting.items()
  while waiting.pop(opens_before) is some((branch, height)) and leaders.may_take(branch.at_best()) {
    invariant items == waiting.items() and is_heap(items, opens_before) and leaders.limit == limit
    invariant @is_search(items, leaders, values, wanted)

    proof search_has(self, items, leaders, values, wanted, 0)
    spec others = waiting.items()
    if height <= sweep_height {
      twigs = @sweep(branch, height, :in_range(wanted), proof_only(values))
      spec before = leaders
      spec bounds = Bounds { start: branch.lowest, end: branch.lowest + width(height) }
      @offer_twigs(twigs, edit leaders, proof_only(values), proof_only(wanted), proof_only(bounds))
      proof search_judges(self, items, others, before, leaders, values, wanted)
    } else {
      [lower, upper] = @halves_in_range(branch, height)
      proof halves_hold(self, branch, height, lower.span, upper.span, values)
      wait_if_live(edit waiting, lower, height - 1)
      wait_if_live(edit waiting, upper, height - 1)
      proof search_splits(
        self,
        items,
        others,
        waiting.items(),
        lower,
        upper,
        leaders,
        values,
        wanted,
      )
    }

    spec items = waiting.items()
  }

  proof search_ends(self, items, leaders, values, wanted)
  leaders.best_first()
}

inline fn wait_if_live(edit waiting: Heap<(Branch, Height)>, branch: Branch, height: Height) {
  proved require is_heap(waiting.items(), opens_before)
  claim is_heap(waiting.items(), opens_before)
  claim is_permutation(waiting.items(), (old waiting).items() + if_live(branch, height))

  if branch.is_live() { waiting.push((branch, height), opens_before) }
}

// No value in a branch is commoner than the whole branch, or lower than its lowest.
fn Branch.at_best(self) -> Tally { Tally { value: @lowest, count: @span.length() } }

fn opens_before(a: (Branch, Height), b: (Branch, Height)) -> Bool {
  a.0.at_best().sort_key() < b.0.at_best().sort_key()
}

// Opens the largest twigs first, until none of the rest could hold a leader.
simd fn WaveletTree.offer_twigs(
  self,
  twigs: [Branch],
  edit leaders: Leaders,
  values: ProofOnly<List<u32>>,
  wanted: ProofOnly<Span>,
  bounds: ProofOnly<Bounds>,
) {
  proved require @is_row(twigs, twig_height, :in_range(wanted), values, bounds.start, bounds.end)
  proved require is_ready_for(leaders, values, wanted, bounds.start, bounds.end)
  claim judges(old leaders, leaders, values, wanted, bounds.start, bounds.end)

  simd512.enable()
  proof row_is_spread(self, twigs, wanted, values, bounds.start, bounds.end)
  order = largest_first(twigs)
  spec var opened = 0
  for at, key in order {
    invariant opened == at and has_opened(twigs, order[..at], old leaders, leaders, values, wanted)

    twig = twigs[Tally.of_sort_key(key).value]
    if not leaders.may_take(twig.at_best()) { break }
    @offer_twig(twig, edit leaders, values, wanted)
    spec opened += 1
  }

  proof the_rest_are_judged(
    self,
    twigs,
    order,
    opened,
    old leaders,
    leaders,
    values,
    wanted,
    bounds.start,
    bounds.end,
  )
}

// Returns the sort key of each twig's size and position, best first.
inline fn largest_first(twigs: [Branch]) -> List<u64> {
  claim is_order_of(result, twigs)

  var order =
    List.filled_by(twigs.size, at => Tally { ..twigs[at].at_best(), value: u32(at) }.sort_key())
  prove every at, key in order {
    Tally.of_sort_key(key).value == at and Tally.of_sort_key(key).count == twigs[at].span.length()
  }

  sort_best_first(edit order)
  order
}

inline fn WaveletTree.offer_twig(
  self,
  twig: Branch,
  edit leaders: Leaders,
  values: ProofOnly<List<u32>>,
  wanted: ProofOnly<Span>,
) {
  proved require @is_branch(twig, twig_height, :in_range(wanted), values)
  proved require is_ready_for(leaders, values, wanted, twig.lowest, twig.lowest + twig_size)
  claim judges(old leaders, leaders, values, wanted, twig.lowest, twig.lowest + twig_size)

  counts = @twigs.count(twig.span)
  proof twig_counts_values(self, twig.lowest, twig.span, values, counts)
  contenders = twig.wanted_with(twig.share, counts, leaders.least_count())
  prove every value: u32 {
    if has_bit(contenders, value - twig.lowest) {
      occurs(values, wanted, value)
    } else if twig.covers(twig_height, value) and occurs(values, wanted, value) {
      sort_key_of(value, values.count_of(value)) >= leaders.cutoff
    }
  }

  for k in set_bits(contenders) {
    invariant judges(old leaders, leaders, values, wanted, twig.lowest, twig.lowest + _rest.done)

    leaders.offer(Tally { value: twig.lowest + k, count: counts[k] })
  }
}

// Returns the lowest wanted value that occurs in `span`. Only a branch that straddles an end of
// `wanted` can be a dead end, so this opens at most two branches in each row.
pub simd fn WaveletTree.lowest(self, span: Span, wanted: Span) -> Tally? {
  require span.end <= @size
  spec values = @values[span.start..span.end]
  claim is_lowest(values, wanted, result)

  simd512.enable()
  proof root_holds_all(self, span, values)
  var waiting = List<(Branch, Height)>()
  waiting.reserve(@height())
  waiting.push((Branch { lowest: 0, span, share: wanted }, @height()))
  while waiting.pop() is some((branch, height)) {
    invariant every it in waiting {
      @holds(it.0.lowest, it.0.span, it.1, values) and it.0.has_share_of(wanted, it.1)
    }

    invariant every later in 0..waiting.size {
      every earlier in 0..later {
        waiting[later].0.lowest + width(waiting[later].1) <= waiting[earlier].0.lowest
      }
    }

    invariant every value: u32 {
      if occurs(values, wanted, value) {
        any it in waiting { it.0.covers(it.1, value) }
      }
    }

    proof no_value_outnumbers_its_branch(self, branch.lowest, branch.span, height, values)
    if not branch.is_live() { continue }
    if height > twig_height {
      [lower, upper] = @halves_in_range(branch, height)
      proof halves_hold(self, branch, height, lower.span, upper.span, values)
      waiting.push((upper, height - 1))
      waiting.push((lower, height - 1))
      continue
    }

    counts = @twigs.count(branch.span)
    proof twig_counts_values(self, branch.lowest, branch.span, values, counts)
    present = branch.wanted_with(branch.share, counts, 1)
    prove every value: u32 {
      has_bit(present, value - branch.lowest)
        == (branch.covers(height, value) and occurs(values, wanted, value))
    }

    k = masks.first_set_bit(present)
    if k < twig_size {
      found = Tally { value: branch.lowest + u32(k), count: counts[k] }
      prove has_bit(present, found.value - branch.lowest) and occurs(values, wanted, found.value)
      prove every value: u32 {
        if occurs(values, wanted, value) { found.value <= value }
      }

      return found
    }
  }

  none
}

// Returns how many of the values in `span` are below `bound`. This opens one branch in each row.
pub fn WaveletTree.count_below(self, span: Span, bound: u32) -> Size {
  require span.end <= @size
  spec values = @values[span.start..span.end]
  claim result == number_below(values, bound)

  var branch = Branch { ..no_branch, span }, below: Size = 0
  for height in reverse twig_height..@height() {
    // The branch has the values that are still in question, and `below` counts the lower ones.
    invariant @holds(branch.lowest, branch.span, height, values)
    invariant below == number_below(values, branch.lowest) and branch.lowest <= bound
    invariant number_below(values, bound)
      == number_below(values, min(bound, branch.lowest + width(height)))

    [lower, upper] = @halves_in_range(branch, height + 1)
    proof halves_hold(self, branch, height + 1, lower.span, upper.span, values)
    if bound < upper.lowest {
      branch = lower
    } else {
      proof span_counts_branch(self, lower.lowest, lower.span, height, values)
      below += lower.span.length()
      branch = upper
    }
  }

  counts = @twigs.count(branch.span)
  proof twig_counts_values(self, branch.lowest, branch.span, values, counts)
  for k, count in counts {
    invariant below == number_below(values, min(bound, branch.lowest + k))

    if branch.lowest + k < bound { below += count }
  }

  below
}

// Returns the value that would be at `n`, from 0, if those in `span` were sorted.
pub fn WaveletTree.nth_lowest(self, span: Span, n: Size) -> u32 {
  require span.end <= @size, n < span.length()
  spec values = @values[span.start..span.end]
  claim number_below(values, result) <= n < number_below(values, result + 1)

  proof root_holds_all(self, span, values)
  var branch = Branch { ..no_branch, span }, below: Size = 0
  for height in reverse twig_height..@height() {
    // The branch has the values that are still in question, and `below` counts the lower ones.
    invariant @holds(branch.lowest, branch.span, height, values)
    invariant below == number_below(values, branch.lowest) and below <= n

    [lower, upper] = @halves_in_range(branch, height + 1)
    proof halves_hold(self, branch, height + 1, lower.span, upper.span, values)
    if n < below + lower.span.length() {
      branch = lower
    } else {
      proof span_counts_branch(self, lower.lowest, lower.span, height, values)
      below += lower.span.length()
      branch = upper
    }
  }

  counts = @twigs.count(branch.span)
  proof twig_counts_values(self, branch.lowest, branch.span, values, counts)
  for k, count in counts {
    invariant below == number_below(values, branch.lowest + k) and below <= n

    proof twig_counts_one_more(counts, branch.lowest, values, k)
    below += count
    if n < below { return branch.lowest + u32(k) }
  }

  panic("a twig has fewer values than its span")
}

// Returns the wanted values that occur both in `span` and in `other_span` of a tree with the same
// limit, lowest first. Each has its tally here, and its count there.
pub simd fn WaveletTree.in_both(
  self,
  span: Span,
  other: WaveletTree,
  other_span: Span,
  wanted: Span,
) -> List<(Tally, u32)> {
  require other.height() == @height(), span.end <= @size, other_span.end <= other.size
  spec ours = @values[span.start..span.end]
  spec theirs = other.values[other_span.start..other_span.end]
  claim are_shared(ours, theirs, wanted, result)

  simd512.enable()
  sought = Sought.also_in(other, other_span, wanted)
  twigs = @sweep(Branch { lowest: 0, span, share: other_span }, @height(), sought, proof_only(ours))

  var found = List<(Tally, u32)>()
  found.reserve(twigs.size * twig_size)
  for at, twig in twigs {
    invariant are_shared_below(ours, theirs, wanted, found, start_of(twigs, at))

    proof nothing_between(self, twigs, sought, ours, at)
    (counts, other_counts) = (@twigs.count(twig.span), other.twigs.count(twig.share))
    proof twig_counts_values(self, twig.lowest, twig.span, ours, counts)
    proof twig_counts_values(other, twig.lowest, twig.share, theirs, other_counts)
    present = twig.wanted_with(wanted, counts, 1) & at_least(other_counts, 1)

    prove every value: u32 {
      has_bit(present, value - twig.lowest)
        == (twig.covers(twig_height, value)
          and occurs(ours, wanted, value)
          and occurs(theirs, wanted, value))
    }

    for k in set_bits(present) {
      invariant _rest.mask == present and _rest.done <= twig_size
      invariant are_shared_below(ours, theirs, wanted, found, twig.lowest + _rest.done)

      found.push((Tally { value: twig.lowest + k, count: counts[k] }, other_counts[k]))
    }
  }

  found
}

// Takes tallies, lowest first, and returns those whose values occur in `span`, with their counts.
pub simd fn WaveletTree.among(self, span: Span, tallies: [Tally]) -> List<(Tally, u32)> {
  require span.end <= @size
  proved require is_lowest_first(tallies)
  spec values = @values[span.start..span.end]
  claim are_matches(tallies, values, result)

  simd512.enable()
  root = Branch { lowest: 0, span, share: Span { start: 0, end: u32(tallies.size) } }
  sought = Sought.listed(tallies)
  twigs = @sweep(root, @height(), sought, proof_only(values))

  var found = List<(Tally, u32)>()
  for at, twig in twigs {
    invariant are_matches_below(tallies, values, found, start_of(twigs, at))

    proof nothing_between(self, twigs, sought, values, at)
    counts = @twigs.count(twig.span)
    proof twig_counts_values(self, twig.lowest, twig.span, values, counts)
    spec var done = Int(twig.lowest)
    for listed in twig.share.start..twig.share.end {
      invariant done
        == if listed == twig.share.start { Int(twig.lowest) } else { tallies[listed - 1].value + 1 }

      invariant done <= twig.lowest + twig_size and are_matches_below(tallies, values, found, done)

      tally = tallies[listed]
      count = counts[tally.value - twig.lowest]
      if count > 0 { found.push((tally, count)) }
      spec done = tally.value + 1
    }
  }

  found
}

// Which values a question is about. That decides what a branch's `share` is a span of.
type Sought =
  | in_range(Span)  // Of the values themselves.
  // Of a row of this other tree. It has the question's span there, and then the wanted values.
  | also_in(read WaveletTree, Span, Span)
  | listed([Tally])  // Of these tallies, which are lowest first.

// Splits a branch's `share` between its halves.
inline fn Sought.divide(self, branch: Branch, height: Height) -> (Span, Span) {
  proved require twig_height < height, @is_share(branch.lowest, branch.share, height)
  proved require branch.middle(height) == branch.lowest + width(height - 1)
  claim @is_share_or_none(branch.lowest, result.0, height - 1)
  claim @is_share_or_none(branch.middle(height), result.1, height - 1)

  (whole, middle) = (branch.share, branch.middle(height))
  match self {
    :in_range(_) => whole.cut_at(middle)
    :also_in(other, span, wanted) => {
      (lower, upper) = other.split(whole, height)
      proof halves_hold(
        other,
        Branch { ..branch, span: whole },
        height,
        lower,
        upper,
        other.values[span.start..span.end],
      )
      (lower.kept_if(wanted.start < middle), upper.kept_if(wanted.end > middle))
    }
    :listed(tallies) => whole.cut_at(whole.partition_point(at => tallies[at].value < middle))
  }
}

// Returns a branch's live twigs, lowest first. `values` are those at the question's span.
inline fn WaveletTree.sweep(
  self,
  top: Branch,
  top_height: Height,
  sought: Sought,
  values: ProofOnly<List<u32>>,
) -> List<Branch> {
  proved require @holds(top.lowest, top.span, top_height, values),
    sought.is_share(top.lowest, top.share, top_height)
  spec end = top.lowest + width(top_height)
  claim @is_row(result, twig_height, sought, values, top.lowest, end)

  if not top.is_live() { return [] }
  var branches = List.filled(32, top), next = List.filled(32, no_branch), count: Size = 1
  for height in reverse twig_height..top_height {
    // The row's branches are in order, and nothing that's sought lies between them.
    invariant count <= branches.size
      and @is_row(branches[..count], height, sought, values, top.lowest, end)

    next.grow_to(2 * count, no_branch)
    count = @open_row(
      branches[..count],
      height + 1,
      sought,
      edit next,
      values,
      proof_only(Bounds { start: top.lowest, end }),
    )
    swap(edit branches, edit next)
  }

  branches.truncate(count)
  branches
}

// Writes the branches' live halves, and returns how many there are.
inline fn WaveletTree.open_row(
  self,
  branches: [Branch],
  height: Height,
  sought: Sought,
  edit next: [Branch],
  values: ProofOnly<List<u32>>,
  bounds: ProofOnly<Bounds>,
) -> Size {
  proved require twig_height < height,
    @is_row(branches, height, sought, values, bounds.start, bounds.end)
  claim result <= next.size
    and @is_row(next[..result], height - 1, sought, values, bounds.start, bounds.end)

  var kept: Size = 0
  for at, branch in branches {
    spec done = end_before(branches, at, height, bounds.start)

    invariant kept <= next.size
      and @is_row(next[..kept], height - 1, sought, values, bounds.start, done)

    proof holding_has_middle(self, branch, height, values)
    [lower, upper] = @halves(branch, height, sought.divide(branch, height))
    proof halves_hold(self, branch, height, lower.span, upper.span, values)
    lower.keep_if_live(edit next, edit kept)
    upper.keep_if_live(edit next, edit kept)
  }

  kept
}

// Writes it either way, so that the processor has no branch to guess.
inline fn Branch.keep_if_live(self, edit row: [Branch], edit kept: Size) {
  claim old kept < row.size
    and kept <= row.size
    and row[..kept] == with_live((old row)[..old kept], self)

  row[kept] = self
  kept += Int(@is_live())
}

fn WaveletTree.height(self) -> Height { @rows.size + twig_height }

// Splits a branch whose `share` is a range of values.
inline fn WaveletTree.halves_in_range(self, branch: Branch, height: Height) -> [Branch; 2] {
  @halves(branch, height, branch.share.cut_at(branch.middle(height)))
}

inline fn WaveletTree.halves(
  self,
  branch: Branch,
  height: Height,
  shares: (Span, Span),
) -> [Branch; 2] {
  (lower, upper) = @split(branch.span, height)
  [
    Branch { lowest: branch.lowest, span: lower, share: shares.0 },
    Branch { lowest: branch.middle(height), span: upper, share: shares.1 },
  ]
}

// Returns where a span's lower and upper values are in the next row, and starts loading those.
inline fn WaveletTree.split(self, span: Span, height: Height) -> (Span, Span) {
  claim @rows.get(height - 1 - twig_height) is some(it) and it.leads_to(span, result.0, result.1)

  row = @rows[height - 1 - twig_height]
  ones_to_start = row.bits.ones_before(span.start)
  ones_to_end = row.bits.ones_before(span.end)
  lower = Span { start: span.start - ones_to_start, end: span.end - ones_to_end }
  upper = Span { start: row.zeros + ones_to_start, end: row.zeros + ones_to_end }
  if @rows.get(height - 2 - twig_height) is some(below) {
    for position in [lower.start, lower.end, upper.start, upper.end] {
      below.bits.prefetch(position)
    }
  } else {
    for position in [lower.start, upper.start] { @twigs.prefetch(position) }
  }

  (lower, upper)
}

fn Branch.middle(self, height: Height) -> u32 { @lowest | (u32(1) << (height - 1)) }

// Whether a wanted value could occur in this branch.
fn Branch.is_live(self) -> Bool { not (@span.is_empty() | @share.is_empty()) }

// For a twig, a bit for each of its values that's wanted.
fn Branch.wanted_mask(self, wanted: Span) -> u64 {
  claim every k in 0..64 {
    has_bit(result, k) == (k < twig_size and wanted.start <= @lowest + k < wanted.end)
  }

  start = (Int(wanted.start) - @lowest).clamp(0, twig_size)
  end = (Int(wanted.end) - @lowest).clamp(0, twig_size)
  (u64(1) << end) - (u64(1) << start)
}

// For a twig, a bit for each wanted value that occurs at least `least` times.
inline fn Branch.wanted_with(self, wanted: Span, counts: Counts, least: u32) -> u64 {
  claim every k in 0..64 {
    has_bit(result, k)
      == (k < twig_size and wanted.start <= @lowest + k < wanted.end and counts[k] >= least)
  }

  at_least(counts, least) & @wanted_mask(wanted)
}

inline fn at_least(counts: Counts, least: u32) -> u64 {
  claim every k in 0..64 { has_bit(result, k) == (k < twig_size and counts[k] >= least) }

  masks.bitmask_x16(k => counts[k] >= least)
}
