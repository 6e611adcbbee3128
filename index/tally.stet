// Counts of values, and the order in which they rank.

import masks
import sorted/numbers
import ./bit_row { each_bit }
import ./span { Span }

// Clearing and scanning this many counters takes about as long as sorting one value.
const counters_per_sort = 32

// A value, and the number of times that it occurs.
pub data Tally { value: u32, count: u32 }

// A lower rank is better: the commoner value comes first, and the lower one in a tie.
pub fn Tally.rank(self) -> u64 { (u64(~@count) << 32) | u64(@value) }

pub fn Tally.of_rank(rank: u64) -> Tally {
  Tally { value: u32.wrap(rank), count: ~u32(rank >> 32) }
}

// Keeps the best `limit` of the tallies that it's offered.
pub type Leaders {
  limit: Size where it > 0,
  ranks: List<u64> = [],
  cutoff: u64 = u64.max_value(),  // At least `limit` tallies rank this well or better.
}

pub fn Leaders.new(limit: Size) -> Leaders {
  var leaders = Leaders { limit }
  leaders.ranks.reserve(64)
  leaders
}

// If this is false, the tally isn't among the best.
pub fn Leaders.may_take(self, tally: Tally) -> Bool { tally.rank() < @cutoff }

// A tally with a lower count than this isn't among the best.
pub fn Leaders.least_count(self) -> u32 { max(Tally.of_rank(@cutoff).count, 1) }

pub inline fn Leaders.offer(edit self, tally: Tally) {
  if not @may_take(tally) { return }
  @ranks.push(tally.rank())
  if @ranks.size >= max(2 * @limit, 32) { @drop_losers() }
}

fn Leaders.drop_losers(edit self) {
  numbers.sort_u64s(edit @ranks)
  @ranks.truncate(@limit)
  @cutoff = @ranks[@limit - 1]
}

pub fn Leaders.best_first(take self) -> List<Tally> {
  numbers.sort_u64s(edit @ranks)
  @ranks.first_items(@limit).map(rank => Tally.of_rank(rank))
}

// Returns a tally of each different value, lowest first.
pub fn count_each(take values: List<u32>) -> List<Tally> {
  numbers.sort_u32s(edit values)
  var tallies = List.filled(values.size, Tally { value: 0, count: 0 })
  var last = -1, previous = -1, count: u32 = 0
  for value in values {
    is_repeat = value == previous
    last += Int(not is_repeat)
    count = count * u32(is_repeat) + 1
    tallies[last] = Tally { value, count }
    previous = value
  }

  tallies.truncate(last + 1)
  tallies
}

pub simd fn lowest_of(values: [u32]) -> Tally? {
  lowest = try values.min()
  Tally { value: lowest, count: u32(values.count(value => value == lowest)) }
}

// Returns the best `limit` tallies of the values, which are all in `range`.
pub fn best_of(values: [u32], range: Span, limit: Size) -> List<Tally> {
  if limit == 0 { return [] }
  if values.size <= 1 { return count_each(values) }
  var leaders = Leaders.new(limit)
  if range.length() > values.size * counters_per_sort {
    for tally in count_each(values) { leaders.offer(tally) }
  } else {
    var counts = List<u32>.filled(range.length().round_up(64), 0)
    for value in values { counts[value - range.start] += 1 }
    offer_counts(counts, range.start, edit leaders)
  }

  leaders.best_first()
}

// Takes the count of each value from `lowest` up.
simd fn offer_counts(counts: [u32], lowest: u32, edit leaders: Leaders) {
  for at in 0..counts.size by 64 {
    // A later value loses a tie, so it has to beat the cutoff's count.
    to_beat = Tally.of_rank(leaders.cutoff).count
    window = counts[at..at + 64]
    each_bit(masks.bitmask_x64(k => window[k] > to_beat), k => {
      leaders.offer(Tally { value: lowest + u32(at) + k, count: window[k] })
    })
  }
}
