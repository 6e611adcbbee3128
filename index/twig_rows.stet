// The wavelet tree's last four rows. They stay in one order, side by side, so a *twig*, which is a
// branch of sixteen values, is halved four times at once by masking their bits.

import masks
import cpu/simd512
import ./span { Span }

pub const twig_height = 4
pub const twig_size = 1 << twig_height

// The totals so far are kept once in this many blocks.
const blocks_per_total = 4

// `flips[bit][value]` turns a row into the mask of the half that the value is in.
const flips = [flips_for(0), flips_for(1), flips_for(2), flips_for(3)]

fn flips_for(bit: Int) -> [u64; twig_size] {
  var row = [u64(0); twig_size]
  for value in 0..twig_size {
    if (value >> bit) & 1 == 0 { row[value] = u64.max_value() }
  }

  row
}

// How often each of a twig's values occurs.
pub type Counts = [u32; twig_size]

// 64 bits of each row.
type Block = [u64; twig_height]

pub type TwigRows { blocks: List<Block>, totals: List<Counts> }

// Keeps the lowest four bits of each value.
pub simd fn TwigRows.new(values: [u32]) -> TwigRows {
  require values.size % 64 == 0

  simd512.enable()
  var blocks = List<Block>.filled(values.size / 64, [0; twig_height])
  for at in 0..blocks.size {
    window = values[at * 64..at * 64 + 64]
    for bit in 0..twig_height {
      blocks[at][bit] = masks.bitmask_x64(k => window[k] & (u32(1) << bit) != 0)
    }
  }

  var totals = List<Counts>.filled(blocks.size / blocks_per_total + 1, [0; twig_size])
  var sums = [u64(0); twig_size]
  for at in 1..totals.size {
    for block in blocks.chunk(at - 1, blocks_per_total) { add(block, u64.max_value(), edit sums) }
    for k in 0..twig_size { totals[at][k] = u32(sums[k]) }
  }

  TwigRows { blocks, totals }
}

// Counts the values at the block's `chosen` positions.
inline fn add(block: Block, chosen: u64, edit sums: [u64; twig_size]) {
  [ones, twos, fours, eights] = block
  for value in 0..twig_size {
    low = (ones ^ flips[0][value]) & (twos ^ flips[1][value])
    high = (fours ^ flips[2][value]) & (eights ^ flips[3][value])
    sums[value] +%= u64((chosen & low & high).count_ones())
  }
}

// Reads at most `2 * blocks_per_total` blocks, however long the span is.
pub inline fn TwigRows.count(self, span: Span) -> Counts {
  step: u32 = 64 * blocks_per_total
  if span.length() <= step { return @count_each_block(span.start, span.end) }

  var counts = @count_each_block(span.end.round_down(step), span.end)
  before = @count_each_block(span.start.round_down(step), span.start)
  (from, to) = (@totals[span.start / step], @totals[span.end / step])
  for k in 0..twig_size { counts[k] = to[k] + counts[k] - (from[k] + before[k]) }
  counts
}

inline fn TwigRows.count_each_block(self, start: Int, end: Int) -> Counts {
  var sums = [u64(0); twig_size], chosen = u64.max_value() <<% (start & 63)
  for at in start / 64..(end + 63) / 64 {
    add(@blocks[at], chosen & (u64.max_value() >> max(at * 64 + 64 - end, 0)), edit sums)
    chosen = u64.max_value()
  }

  var counts = [u32(0); twig_size]
  for k in 0..twig_size { counts[k] = u32.wrap(sums[k]) }
  counts
}

pub inline fn TwigRows.prefetch(self, position: u32) { @blocks.prefetch(position / 64) }
