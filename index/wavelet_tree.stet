// A wavelet tree holds a list of numbers, and says which of them occur in a span of the list, and
// how often, without reading that span.
//
// Each row holds one bit of every value, highest bit first, and so splits each branch's values into
// a lower and an upper half. The rows are laid out as in a wavelet matrix: the next row has all the
// lower halves and then all the upper ones. Opening a branch then takes just two lookups, and no
// table of where each branch starts.

import parallel
import ./bit_row { BitRow }
import ./span { Span }

// How many values one core handles at a time while the tree is built.
const batch_size = 1 << 16

type Bit = Int where 0 <= it < 32

// `rows[n]` holds bit `n` of each value, so the root's row is the last.
pub type WaveletTree { rows: List<Row> }

type Row { bits: BitRow, zeros: u32 }

// A value, and the number of times that it occurs.
pub data Tally { value: u32, count: u32 }

// The 2^height values from `lowest` up. Their occurrences are at `span` in row `height - 1`.
type Branch { lowest: u32, height: u32, span: Span }

// Every value is below `limit`.
pub fn WaveletTree.new(take values: List<u32>, limit: Size) -> WaveletTree {
  require values.size <= u32.max_value()

  height = max(limit - 1, 0).bit_width()
  var rows = List<Row>(), next = List<u32>.filled(values.size, 0)
  for bit in reverse 0..height {
    row = Row.new(values, bit)
    if bit > 0 {
      partition(values, bit, row, edit next)
      swap(edit values, edit next)
    }

    rows.push(row)
  }

  rows.reverse()
  WaveletTree { rows }
}

fn Row.new(values: [u32], bit: Bit) -> Row {
  word_count = values.size.ceil_div(64)
  words = parallel.filled_by(word_count, at => gather_bits(values.chunk_up_to(at, 64), bit))
  bits = BitRow.new(words)
  Row { bits, zeros: u32(values.size) - bits.ones_before(u32(values.size)) }
}

// Packs one bit of each value into a word.
simd fn gather_bits(values: [u32], bit: Bit) -> u64 {
  require values.size <= 64

  var word: u64 = 0
  for at, value in values { word |= u64((value >> bit) & 1) << at }
  word
}

// Copies the values in which `bit` is 0 and then the rest, keeping each group in its order. The row
// says where each batch's zeros and ones belong, so the batches can be copied side by side.
fn partition(values: [u32], bit: Bit, row: Row, edit out: [u32]) {
  starts = List.filled_by(values.size.ceil_div(batch_size), batch => u32(batch * batch_size))
  zero_bounds = starts.map(start => Int(start - row.bits.ones_before(start)))
  one_bounds = starts.map(start => Int(row.zeros + row.bits.ones_before(start)))
  parallel.parts(edit out, zero_bounds + one_bounds + [values.size], (number, edit part) => {
    digit = u32(number / starts.size)
    fill_with_matches(edit part, values[starts[number % starts.size]..], bit, digit)
  })
}

// Fills `out` with the first values in which `bit` is `digit`. A branch on that couldn't be
// predicted, so every value is stored, and one that doesn't match is overwritten.
fn fill_with_matches(edit out: [u32], values: [u32], bit: Bit, digit: u32) {
  var filled: Size = 0
  for value in values {
    if filled >= out.size { break }
    out[filled] = value
    filled += Int((value >> bit) & 1 == digit)
  }
}

// Returns the `limit` values that occur most in `span`, commonest first, and lowest first in a tie.
// Only the values in `wanted` are considered.
pub fn WaveletTree.most_frequent(self, span: Span, wanted: Span, limit: Size) -> List<Tally> {
  var found = List<Tally>(), waiting = Heap<Branch>()
  root = @root(span)
  if root.may_hold(wanted) { waiting.push(root, opens_before) }
  while found.size < limit and waiting.pop(opens_before) is some(branch) {
    if branch.height == 0 {
      found.push(branch.tally())
      continue
    }

    for half in @halves(branch) {
      if not half.may_hold(wanted) { continue }
      @prefetch(half)
      waiting.push(half, opens_before)
    }
  }

  found
}

// No value in a branch is commoner than the whole branch, or lower than its lowest. So when a leaf
// comes first in this order, it outranks every value in the branches that are still waiting.
fn opens_before(a: Branch, b: Branch) -> Bool { a.priority() > b.priority() }

// Larger branches come first, and then lower ones. One number takes just one comparison.
fn Branch.priority(self) -> u64 { (u64(@span.length()) << 32) | u64(~@lowest) }

// Returns the lowest wanted value that occurs in `span`. Only a branch that straddles an end of
// `wanted` can be a dead end, so this opens at most two branches in each row.
pub fn WaveletTree.lowest(self, span: Span, wanted: Span) -> Tally? {
  var waiting: List<Branch> = [@root(span)]
  while waiting.pop() is some(branch) {
    if not branch.may_hold(wanted) { continue }
    if branch.height == 0 { return branch.tally() }
    [lower, upper] = @halves(branch)
    waiting.push(upper)
    waiting.push(lower)
  }

  none
}

// Returns the wanted values that occur in both spans, lowest first, with a tally for each span.
// `b` is a span of `other`, which has the same limit.
pub fn WaveletTree.in_both(
  self,
  a: Span,
  other: WaveletTree,
  b: Span,
  wanted: Span,
) -> List<(Tally, Tally)> {
  var pairs = List<(Branch, Branch)>(), next = List<(Branch, Branch)>()
  keep_if_shared(edit pairs, @root(a), other.root(b), wanted)

  // Going a row at a time lets the processor wait for many lookups at once.
  for _ in 0..@rows.size {
    next.clear()
    for (in_a, in_b) in pairs {
      [lower_a, upper_a] = @halves(in_a)
      [lower_b, upper_b] = other.halves(in_b)
      keep_if_shared(edit next, lower_a, lower_b, wanted)
      keep_if_shared(edit next, upper_a, upper_b, wanted)
    }

    swap(edit pairs, edit next)
  }

  pairs.map(((in_a, in_b)) => (in_a.tally(), in_b.tally()))
}

fn keep_if_shared(edit pairs: List<(Branch, Branch)>, a: Branch, b: Branch, wanted: Span) {
  if a.may_hold(wanted) and not b.span.is_empty() { pairs.push((a, b)) }
}

fn WaveletTree.root(self, span: Span) -> Branch {
  Branch { lowest: 0, height: u32(@rows.size), span }
}

// Splits a branch into its lower and upper values.
inline fn WaveletTree.halves(self, branch: Branch) -> [Branch; 2] {
  height = branch.height - 1
  row = @rows[height]
  Span { start, end } = branch.span
  ones_to_start = row.bits.ones_before(start)
  ones_to_end = row.bits.ones_before(end)
  lower = Span { start: start - ones_to_start, end: end - ones_to_end }
  upper = Span { start: row.zeros + ones_to_start, end: row.zeros + ones_to_end }
  [
    Branch { lowest: branch.lowest, height, span: lower },
    Branch { lowest: branch.lowest | (u32(1) << height), height, span: upper },
  ]
}

// Starts loading what it will take to open a branch, while the branch waits for its turn.
inline fn WaveletTree.prefetch(self, branch: Branch) {
  if branch.height == 0 { return }
  bits = @rows[branch.height - 1].bits
  bits.prefetch(branch.span.start)
  bits.prefetch(branch.span.end)
}

// Whether a wanted value could occur in this branch. For a leaf, that's whether one does.
fn Branch.may_hold(self, wanted: Span) -> Bool {
  end = Int(@lowest) + (Int(1) << @height)
  not @span.is_empty() and max(@lowest, wanted.start) < min(end, Int(wanted.end))
}

fn Branch.tally(self) -> Tally {
  require @height == 0

  Tally { value: @lowest, count: @span.length() }
}
