// A wavelet tree holds a list of numbers, and says which of them occur in a span of the list, and
// how often, without reading that span.
//
// Each row holds one bit of every value, highest bit first, and so splits each branch's values into
// a lower and an upper half. The rows are laid out as in a wavelet matrix: the next row has all the
// lower halves and then all the upper ones. Opening a branch then takes just two lookups, and no
// table of where each branch starts. The last four rows are opened together (./twig_rows).

part proofs/wavelet_tree

import masks
import cpu/filters
import cpu/simd512
import sorted/numbers
import ./answers { is_lowest, occurs }
import ./bit_row { BitRow, low_bits, one_more_bit, ones_in, set_bits }
import ./span { Span }
import ./tally { Leaders, Tally }
import ./twig_rows { Counts, TwigRows, twig_height, twig_size }

// A branch of up to this height is opened a row at a time, right down to its twigs. That lets the
// processor wait for many lookups at once.
const sweep_height = 12

type Bit = Int where 0 <= it < 32
type Height = Int where twig_height <= it <= 32

// `rows[n]` holds bit `twig_height + n` of each value, so the root's row is the last.
pub type WaveletTree {
  rows: List<Row>,
  twigs: TwigRows,
  pub readonly size: Size,
  pub readonly values: ProofOnly<List<u32>>,
}
  claim @size == @values.size
    and @values.is_prefix_of(level(@rows, @twigs, @rows.size + twig_height))
  claim every value in @values { value < width(@rows.size + twig_height) }
  claim @rows.size + twig_height <= 32
  claim every at, row in @rows {
    row.splits(twig_height + at, if at == 0 { @twigs.values } else { @rows[at - 1].values })
  }

type Row { bits: BitRow, zeros: u32, values: ProofOnly<List<u32>> }

// The values from `lowest` up, as many as its height allows. They occur at `span` of its row.
// `wanted` is the branch's share of whatever the question limits it to.
type Branch { lowest: u32, span: Span, wanted: Span }

const no_branch = Branch {
  lowest: 0,
  span: Span { start: 0, end: 0 },
  wanted: Span { start: 0, end: 0 },
}

pub fn WaveletTree.new(take values: List<u32>, limit: Size) -> WaveletTree {
  require every value in values { value < limit }
  claim result.values == values

  size = values.size
  spec given = values

  // The zeros that fill the last word are in no span that can be asked about.
  values.reserve_exact(values.size.round_up(64) - values.size)
  values.grow_to(values.size.round_up(64), 0)
  var rows = List<Row>(), words = List<u64>.filled(values.size / 64, 0)
  var spare = List<u32>.filled(values.size, 0)
  height = height_for(limit)
  spec padded = values
  for bit in reverse twig_height..height {
    invariant rows.size == height - bit and values.size == 64 * words.size
    invariant padded == if rows.size == 0 { values } else { rows[0].values }
    invariant every at, row in rows {
      row.splits(height - 1 - at, if at + 1 == rows.size { values } else { rows[at + 1].values })
    }

    spec before = values
    zeros = partition(edit values, bit, edit words, edit spare)
    row = Row { bits: BitRow.new(words), zeros: u32(zeros), values: proof_only(before) }
    prove row.splits(bit, values) by { unfold row.splits(bit, values) }
    rows.push(row)
  }

  rows.reverse()
  WaveletTree { rows, twigs: TwigRows.new(values), size, values: proof_only(given) }
}

fn height_for(limit: Size) -> Height {
  claim limit <= width(result)

  height: Height = max(max(limit - 1, 0).bit_width(), twig_height)
  proof width_is_power(height)
  height
}

// Packs one bit of each value into `words`. Then moves the values in which it's 0 before the rest,
// keeping each group in its order, and returns how many those are.
simd fn partition(edit values: [u32], bit: Bit, edit words: [u64], edit spare: [u32]) -> Int {
  proved require values.size == 64 * words.size
  claim are_bits_of(words, old values, bit, values.size)
  claim result == lower_half(old values, bit).size
  claim values == lower_half(old values, bit) + upper_half(old values, bit)

  var zeros = 0, ones = 0
  for at in 0..words.size {
    invariant is_dealt(old values, bit, at * 64, values, zeros, spare, ones)
    invariant are_bits_of(words, old values, bit, at * 64)

    var word: u64 = 0
    for quarter in 0..4 {
      invariant is_dealt(old values, bit, at * 64 + quarter * 16, values, zeros, spare, ones)
      invariant every k in 0..64 {
        has_bit(word, k) == (k < quarter * 16 and has_bit((old values)[at * 64 + k], bit))
      }

      spec done = at * 64 + quarter * 16
      var row = [u32(0); 16]
      row.copy_from(values[at * 64 + quarter * 16..][..16])
      prove row == (old values)[done..done + 16]
      prove (old values)[..done + 16] == (old values)[..done] + row
      mask = bits_of(row, bit)
      zeros = append_half(row, mask, bit, is_upper: false, edit values, zeros)
      ones = append_half(row, mask, bit, is_upper: true, edit spare, ones)
      prove every k in 0..64 {
        has_bit(word | (mask <<% (quarter * 16)), k)
          == (has_bit(word, k) or has_bit(mask, k - quarter * 16))
      }

      word |= mask << (quarter * 16)
    }

    words[at] = word
  }

  values[zeros..].copy_from(spare[..ones])
  zeros
}

inline fn bits_of(row: [u32; 16], bit: Bit) -> u64 {
  claim result <= 0xffff
    and every k in 0..64 { has_bit(result, k) == (k < 16 and has_bit(row[k], bit)) }

  tested_bit = u32(1) << bit
  prove every k in 0..16 { (row[k] & tested_bit != 0) == has_bit(row[k], bit) }
  masks.bitmask_x16(k => row[k] & tested_bit != 0)
}

// Writes one half of a row from `out[at]` on, and returns where that ends.
inline fn append_half(
  row: [u32; 16],
  mask: u64,
  bit: Bit,
  is_upper: Bool,
  edit out: [u32],
  at: Int,
) -> Int {
  proved require 0 <= at <= out.size,
    mask <= 0xffff,
    every k in 0..16 { has_bit(mask, k) == has_bit(row[k], bit) }
  claim at <= result <= out.size
    and out[..result]
      == (old out)[..at] + if is_upper { upper_half(row, bit) } else { lower_half(row, bit) }
  claim every later in at + 16..out.size { out[later] == (old out)[later] }

  chosen = if is_upper { mask } else { mask ^ 0xffff }
  prove every k in 0..16 { has_bit(chosen, k) == (has_bit(mask, k) == is_upper) }
  end = append_selected(row, chosen, edit out, at)
  proof selecting_filters(out, at, row, chosen, bit, is_upper, 16)
  end
}

inline fn append_selected(row: [u32; 16], mask: u64, edit out: [u32], at: Int) -> Int {
  proved require 0 <= at <= out.size, mask <= 0xffff
  claim result == at + low_bits(mask, 16).count_ones()
  claim has_selected(out, at, row, mask)
  claim every other in 0..out.size { at <= other < at + 16 or out[other] == (old out)[other] }

  filters.append_selected_u32(row, mask, edit out, at)
}

// Returns the `limit` values that occur most in `span`, commonest first, and lowest first in a tie.
// Only the values in `wanted` are considered.
pub fn WaveletTree.most_frequent(self, span: Span, wanted: Span, limit: Size) -> List<Tally> {
  if limit == 0 { return [] }
  var leaders = Leaders.new(limit), waiting = Heap<(Branch, Height)>()
  waiting.push((Branch { lowest: 0, span, wanted }, @height()), opens_before)
  while waiting.pop(opens_before) is some((branch, height)) and leaders.may_take(branch.at_best()) {
    if height <= sweep_height {
      @offer_twigs(@sweep(branch, height, (range, middle, _) => range.cut_at(middle)), edit leaders)
      continue
    }

    for half in @halves_in_range(branch, height) {
      if half.is_live() { waiting.push((half, height - 1), opens_before) }
    }
  }

  leaders.best_first()
}

// No value in a branch is commoner than the whole branch, or lower than its lowest.
fn Branch.at_best(self) -> Tally { Tally { value: @lowest, count: @span.length() } }

fn opens_before(a: (Branch, Height), b: (Branch, Height)) -> Bool {
  a.0.at_best().rank() < b.0.at_best().rank()
}

// Opens the largest twigs first, until none of the rest could hold a leader.
simd fn WaveletTree.offer_twigs(self, twigs: [Branch], edit leaders: Leaders) {
  simd512.enable()
  var order =
    List.filled_by(twigs.size, at => Tally { ..twigs[at].at_best(), value: u32(at) }.rank())
  numbers.sort_u64s(edit order)
  for rank in order {
    twig = twigs[Tally.of_rank(rank).value]
    if not leaders.may_take(twig.at_best()) { break }
    counts = @twigs.count(twig.span)
    for k in set_bits(twig.wanted_with(counts, leaders.least_count())) {
      leaders.offer(Tally { value: twig.lowest + k, count: counts[k] })
    }
  }
}

// Returns the lowest wanted value that occurs in `span`. Only a branch that straddles an end of
// `wanted` can be a dead end, so this opens at most two branches in each row.
pub simd fn WaveletTree.lowest(self, span: Span, wanted: Span) -> Tally? {
  require span.end <= @size
  spec values = @values[span.start..span.end]
  claim is_lowest(values, wanted, result)

  simd512.enable()
  proof root_holds_all(self, span, values)
  var waiting = List<(Branch, Height)>()
  waiting.reserve(@height())
  waiting.push((Branch { lowest: 0, span, wanted }, @height()))
  while waiting.pop() is some((branch, height)) {
    invariant every it in waiting {
      @holds(it.0.lowest, it.0.span, it.1, values) and it.0.has_share_of(wanted, it.1)
    }

    invariant every later in 0..waiting.size {
      every earlier in 0..later {
        waiting[later].0.lowest + width(waiting[later].1) <= waiting[earlier].0.lowest
      }
    }

    invariant every value: u32 {
      if occurs(values, wanted, value) {
        any it in waiting { it.0.covers(it.1, value) }
      }
    }

    proof no_value_outnumbers_its_branch(self, branch.lowest, branch.span, height, values)
    if not branch.is_live() { continue }
    if height > twig_height {
      [lower, upper] = @halves_in_range(branch, height)
      proof halves_hold(self, branch, height, lower.span, upper.span, values)
      waiting.push((upper, height - 1))
      waiting.push((lower, height - 1))
      continue
    }

    counts = @twigs.count(branch.span)
    proof twig_counts_values(self, branch.lowest, branch.span, values, counts)
    present = branch.wanted_with(counts, 1)
    prove every value: u32 {
      has_bit(present, value - branch.lowest)
        == (branch.covers(height, value) and occurs(values, wanted, value))
    }

    k = masks.first_set_bit(present)
    if k < twig_size {
      found = Tally { value: branch.lowest + u32(k), count: counts[k] }
      prove has_bit(present, found.value - branch.lowest) and occurs(values, wanted, found.value)
      prove every value: u32 {
        if occurs(values, wanted, value) { found.value <= value }
      }

      return found
    }
  }

  none
}

// Returns the wanted values that occur both in `span` and in `other_span` of a tree with the same
// limit, lowest first. Each has its tally here, and its count there.
pub simd fn WaveletTree.in_both(
  self,
  span: Span,
  other: WaveletTree,
  other_span: Span,
  range: Span,
) -> List<(Tally, u32)> {
  require other.height() == @height()

  simd512.enable()
  twigs = @sweep(
    Branch { lowest: 0, span, wanted: other_span },
    @height(),
    (whole, middle, height) => {
      (lower, upper) = other.split(whole, height)
      (lower.kept_if(range.start < middle), upper.kept_if(range.end > middle))
    },
  )

  var found = List<(Tally, u32)>()
  found.reserve(twigs.size * twig_size)
  for twig in twigs {
    (counts, other_counts) = (@twigs.count(twig.span), other.twigs.count(twig.wanted))
    in_range = Branch { ..twig, wanted: range }.range_mask()
    for k in set_bits(at_least(counts, 1) & at_least(other_counts, 1) & in_range) {
      found.push((Tally { value: twig.lowest + k, count: counts[k] }, other_counts[k]))
    }
  }

  found
}

// Takes tallies, lowest first, and returns those whose values occur in `span`, with their counts.
pub simd fn WaveletTree.among(self, span: Span, tallies: [Tally]) -> List<(Tally, u32)> {
  simd512.enable()
  root = Branch { lowest: 0, span, wanted: Span { start: 0, end: u32(tallies.size) } }
  twigs = @sweep(root, @height(), (whole, middle, _) => {
    whole.cut_at(whole.partition_point(at => tallies[at].value < middle))
  })

  var found = List<(Tally, u32)>()
  for twig in twigs {
    counts = @twigs.count(twig.span)
    for tally in tallies[twig.wanted.start..twig.wanted.end] {
      count = counts[tally.value - twig.lowest]
      if count > 0 { found.push((tally, count)) }
    }
  }

  found
}

// Returns a branch's live twigs, lowest first. `share` splits a branch's `wanted` between its
// halves, given the upper half's lowest value and the branch's height.
inline fn WaveletTree.sweep(
  self,
  top: Branch,
  top_height: Height,
  share: fn(Span, u32, Height) -> (Span, Span),
) -> List<Branch> {
  if not top.is_live() { return [] }
  var branches = List.filled(32, top), next = List.filled(32, no_branch), count: Size = 1
  for height in reverse twig_height + 1..=top_height {
    next.grow_to(2 * count, no_branch)
    var kept: Size = 0
    for branch in branches[..count] {
      middle = branch.middle(height)
      for half in @halves(branch, height, share(branch.wanted, middle, height)) {
        next[kept] = half
        kept += Int(half.is_live())
      }
    }

    swap(edit branches, edit next)
    count = kept
  }

  branches.truncate(count)
  branches
}

fn WaveletTree.height(self) -> Height { @rows.size + twig_height }

// Splits a branch whose `wanted` is a range of values.
inline fn WaveletTree.halves_in_range(self, branch: Branch, height: Height) -> [Branch; 2] {
  @halves(branch, height, branch.wanted.cut_at(branch.middle(height)))
}

inline fn WaveletTree.halves(
  self,
  branch: Branch,
  height: Height,
  wanted: (Span, Span),
) -> [Branch; 2] {
  (lower, upper) = @split(branch.span, height)
  [
    Branch { lowest: branch.lowest, span: lower, wanted: wanted.0 },
    Branch { lowest: branch.middle(height), span: upper, wanted: wanted.1 },
  ]
}

// Returns where a span's lower and upper values are in the next row, and starts loading those.
inline fn WaveletTree.split(self, span: Span, height: Height) -> (Span, Span) {
  claim @rows.get(height - 1 - twig_height) is some(it) and it.leads_to(span, result.0, result.1)

  row = @rows[height - 1 - twig_height]
  ones_to_start = row.bits.ones_before(span.start)
  ones_to_end = row.bits.ones_before(span.end)
  lower = Span { start: span.start - ones_to_start, end: span.end - ones_to_end }
  upper = Span { start: row.zeros + ones_to_start, end: row.zeros + ones_to_end }
  if @rows.get(height - 2 - twig_height) is some(below) {
    for position in [lower.start, lower.end, upper.start, upper.end] {
      below.bits.prefetch(position)
    }
  } else {
    for position in [lower.start, upper.start] { @twigs.prefetch(position) }
  }

  (lower, upper)
}

fn Branch.middle(self, height: Height) -> u32 { @lowest | (u32(1) << (height - 1)) }

// Whether a wanted value could occur in this branch.
fn Branch.is_live(self) -> Bool { not (@span.is_empty() | @wanted.is_empty()) }

// For a twig whose `wanted` is a range of values, a bit for each of its values in that range.
fn Branch.range_mask(self) -> u64 {
  claim every k in 0..64 {
    has_bit(result, k) == (k < twig_size and @wanted.start <= @lowest + k < @wanted.end)
  }

  start = (Int(@wanted.start) - @lowest).clamp(0, twig_size)
  end = (Int(@wanted.end) - @lowest).clamp(0, twig_size)
  (u64(1) << end) - (u64(1) << start)
}

// For such a twig, a bit for each wanted value that occurs at least `least` times.
inline fn Branch.wanted_with(self, counts: Counts, least: u32) -> u64 {
  claim every k in 0..64 {
    has_bit(result, k)
      == (k < twig_size and @wanted.start <= @lowest + k < @wanted.end and counts[k] >= least)
  }

  at_least(counts, least) & @range_mask()
}

inline fn at_least(counts: Counts, least: u32) -> u64 {
  claim every k in 0..64 { has_bit(result, k) == (k < twig_size and counts[k] >= least) }

  masks.bitmask_x16(k => counts[k] >= least)
}
