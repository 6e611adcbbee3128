// A wavelet tree holds a list of numbers, and says which of them occur in a span of the list, and
// how often, without reading that span.
//
// Each row holds one bit of every value, highest bit first, and so splits each branch's values into
// a lower and an upper half. The rows are laid out as in a wavelet matrix: the next row has all the
// lower halves and then all the upper ones. Opening a branch then takes just two lookups, and no
// table of where each branch starts. The last four rows are opened together (./twig_rows).

import masks
import cpu/filters
import cpu/simd512
import sorted/numbers
import ./bit_row { BitRow, set_bits }
import ./span { Span }
import ./tally { Leaders, Tally }
import ./twig_rows { Counts, TwigRows, twig_height, twig_size }

// A branch of up to this height is opened a row at a time, right down to its twigs. That lets the
// processor wait for many lookups at once.
const sweep_height = 12

type Bit = Int where 0 <= it < 32
type Height = Int where twig_height <= it <= 32

// `rows[n]` holds bit `twig_height + n` of each value, so the root's row is the last.
pub type WaveletTree { rows: List<Row>, twigs: TwigRows }

type Row { bits: BitRow, zeros: u32 }

// The values from `lowest` up, as many as its height allows. They occur at `span` of its row.
// `wanted` is the branch's share of whatever the question limits it to.
type Branch { lowest: u32, span: Span, wanted: Span }

const no_branch = Branch {
  lowest: 0,
  span: Span { start: 0, end: 0 },
  wanted: Span { start: 0, end: 0 },
}

// Every value is below `limit`.
pub fn WaveletTree.new(take values: List<u32>, limit: Size) -> WaveletTree {
  // The zeros that fill the last word are in no span that can be asked about.
  values.reserve_exact(values.size.round_up(64) - values.size)
  values.grow_to(values.size.round_up(64), 0)
  var rows = List<Row>(), words = List<u64>.filled(values.size / 64, 0)
  var spare = List<u32>.filled(values.size, 0)
  for bit in reverse twig_height..max(limit - 1, 0).bit_width() {
    zeros = partition(edit values, bit, edit words, edit spare)
    rows.push(Row { bits: BitRow.new(words), zeros: u32(zeros) })
  }

  rows.reverse()
  WaveletTree { rows, twigs: TwigRows.new(values) }
}

// Packs one bit of each value into `words`. Then moves the values in which it's 0 before the rest,
// keeping each group in its order, and returns how many those are.
simd fn partition(edit values: [u32], bit: Bit, edit words: [u64], edit spare: [u32]) -> Int {
  var zeros = 0, ones = 0
  tested_bit = u32(1) << bit
  for at in 0..words.size {
    var word: u64 = 0
    for quarter in 0..4 {
      var row = [u32(0); 16]
      row.copy_from(values[at * 64 + quarter * 16..][..16])
      mask = u64(masks.bitmask_x16(k => row[k] & tested_bit != 0))
      zeros = filters.append_selected_u32(row, mask ^ 0xffff, edit values, zeros)
      ones = filters.append_selected_u32(row, mask, edit spare, ones)
      word |= mask << (quarter * 16)
    }

    words[at] = word
  }

  values[zeros..].copy_from(spare[..ones])
  zeros
}

// Returns the `limit` values that occur most in `span`, commonest first, and lowest first in a tie.
// Only the values in `wanted` are considered.
pub fn WaveletTree.most_frequent(self, span: Span, wanted: Span, limit: Size) -> List<Tally> {
  if limit == 0 { return [] }
  var leaders = Leaders.new(limit), waiting = Heap<(Branch, Height)>()
  waiting.push((Branch { lowest: 0, span, wanted }, @height()), opens_before)
  while waiting.pop(opens_before) is some((branch, height)) and leaders.may_take(branch.at_best()) {
    if height <= sweep_height {
      @offer_twigs(@sweep(branch, height, (range, middle, _) => range.cut_at(middle)), edit leaders)
      continue
    }

    for half in @halves_in_range(branch, height) {
      if half.is_live() { waiting.push((half, height - 1), opens_before) }
    }
  }

  leaders.best_first()
}

// No value in a branch is commoner than the whole branch, or lower than its lowest.
fn Branch.at_best(self) -> Tally { Tally { value: @lowest, count: @span.length() } }

fn opens_before(a: (Branch, Height), b: (Branch, Height)) -> Bool {
  a.0.at_best().rank() < b.0.at_best().rank()
}

// Opens the largest twigs first, until none of the rest could hold a leader.
simd fn WaveletTree.offer_twigs(self, twigs: [Branch], edit leaders: Leaders) {
  simd512.enable()
  var order =
    List.filled_by(twigs.size, at => Tally { ..twigs[at].at_best(), value: u32(at) }.rank())
  numbers.sort_u64s(edit order)
  for rank in order {
    twig = twigs[Tally.of_rank(rank).value]
    if not leaders.may_take(twig.at_best()) { break }
    counts = @twigs.count(twig.span)
    for k in set_bits(at_least(counts, leaders.least_count()) & twig.range_mask()) {
      leaders.offer(Tally { value: twig.lowest + k, count: counts[k] })
    }
  }
}

// Returns the lowest wanted value that occurs in `span`. Only a branch that straddles an end of
// `wanted` can be a dead end, so this opens at most two branches in each row.
pub simd fn WaveletTree.lowest(self, span: Span, wanted: Span) -> Tally? {
  simd512.enable()
  var waiting = List<(Branch, Height)>()
  waiting.reserve(@height())
  waiting.push((Branch { lowest: 0, span, wanted }, @height()))
  while waiting.pop() is some((branch, height)) {
    if not branch.is_live() { continue }
    if height > twig_height {
      [lower, upper] = @halves_in_range(branch, height)
      waiting.push((upper, height - 1))
      waiting.push((lower, height - 1))
      continue
    }

    counts = @twigs.count(branch.span)
    k = masks.first_set_bit(at_least(counts, 1) & branch.range_mask())
    if k < twig_size {
      return Tally { value: branch.lowest + u32(k), count: counts[k] }
    }
  }

  none
}

// Returns the wanted values that occur both in `span` and in `other_span` of a tree with the same
// limit, lowest first. Each has its tally here, and its count there.
pub simd fn WaveletTree.in_both(
  self,
  span: Span,
  other: WaveletTree,
  other_span: Span,
  range: Span,
) -> List<(Tally, u32)> {
  require other.height() == @height()

  simd512.enable()
  twigs = @sweep(
    Branch { lowest: 0, span, wanted: other_span },
    @height(),
    (whole, middle, height) => {
      (lower, upper) = other.split(whole, height)
      (lower.kept_if(range.start < middle), upper.kept_if(range.end > middle))
    },
  )

  var found = List<(Tally, u32)>()
  found.reserve(twigs.size * twig_size)
  for twig in twigs {
    (counts, other_counts) = (@twigs.count(twig.span), other.twigs.count(twig.wanted))
    in_range = Branch { ..twig, wanted: range }.range_mask()
    for k in set_bits(at_least(counts, 1) & at_least(other_counts, 1) & in_range) {
      found.push((Tally { value: twig.lowest + k, count: counts[k] }, other_counts[k]))
    }
  }

  found
}

// Takes tallies, lowest first, and returns those whose values occur in `span`, with their counts.
pub simd fn WaveletTree.among(self, span: Span, tallies: [Tally]) -> List<(Tally, u32)> {
  simd512.enable()
  root = Branch { lowest: 0, span, wanted: Span { start: 0, end: u32(tallies.size) } }
  twigs = @sweep(root, @height(), (whole, middle, _) => {
    whole.cut_at(whole.partition_point(at => tallies[at].value < middle))
  })

  var found = List<(Tally, u32)>()
  for twig in twigs {
    counts = @twigs.count(twig.span)
    for tally in tallies[twig.wanted.start..twig.wanted.end] {
      count = counts[tally.value - twig.lowest]
      if count > 0 { found.push((tally, count)) }
    }
  }

  found
}

// Returns a branch's live twigs, lowest first. `share` splits a branch's `wanted` between its
// halves, given the upper half's lowest value and the branch's height.
inline fn WaveletTree.sweep(
  self,
  top: Branch,
  top_height: Height,
  share: fn(Span, u32, Height) -> (Span, Span),
) -> List<Branch> {
  if not top.is_live() { return [] }
  var branches = List.filled(32, top), next = List.filled(32, no_branch), count: Size = 1
  for height in reverse twig_height + 1..=top_height {
    next.grow_to(2 * count, no_branch)
    var kept: Size = 0
    for branch in branches[..count] {
      middle = branch.middle(height)
      for half in @halves(branch, height, share(branch.wanted, middle, height)) {
        next[kept] = half
        kept += Int(half.is_live())
      }
    }

    swap(edit branches, edit next)
    count = kept
  }

  branches.truncate(count)
  branches
}

fn WaveletTree.height(self) -> Height { @rows.size + twig_height }

// Splits a branch whose `wanted` is a range of values.
inline fn WaveletTree.halves_in_range(self, branch: Branch, height: Height) -> [Branch; 2] {
  @halves(branch, height, branch.wanted.cut_at(branch.middle(height)))
}

inline fn WaveletTree.halves(
  self,
  branch: Branch,
  height: Height,
  wanted: (Span, Span),
) -> [Branch; 2] {
  (lower, upper) = @split(branch.span, height)
  [
    Branch { lowest: branch.lowest, span: lower, wanted: wanted.0 },
    Branch { lowest: branch.middle(height), span: upper, wanted: wanted.1 },
  ]
}

// Returns where a span's lower and upper values are in the next row, and starts loading those.
inline fn WaveletTree.split(self, span: Span, height: Height) -> (Span, Span) {
  row = @rows[height - 1 - twig_height]
  ones_to_start = row.bits.ones_before(span.start)
  ones_to_end = row.bits.ones_before(span.end)
  lower = Span { start: span.start - ones_to_start, end: span.end - ones_to_end }
  upper = Span { start: row.zeros + ones_to_start, end: row.zeros + ones_to_end }
  if @rows.get(height - 2 - twig_height) is some(below) {
    for position in [lower.start, lower.end, upper.start, upper.end] {
      below.bits.prefetch(position)
    }
  } else {
    for position in [lower.start, upper.start] { @twigs.prefetch(position) }
  }

  (lower, upper)
}

fn Branch.middle(self, height: Height) -> u32 { @lowest | (u32(1) << (height - 1)) }

// Whether a wanted value could occur in this branch.
fn Branch.is_live(self) -> Bool { not (@span.is_empty() | @wanted.is_empty()) }

// For a twig whose `wanted` is a range of values, a bit for each of its values in that range.
fn Branch.range_mask(self) -> u64 {
  start = (Int(@wanted.start) - @lowest).clamp(0, twig_size)
  end = (Int(@wanted.end) - @lowest).clamp(0, twig_size)
  (u64(1) << end) - (u64(1) << start)
}

inline fn at_least(counts: Counts, least: u32) -> u64 { masks.bitmask_x16(k => counts[k] >= least) }
