// Counts of values, and the order in which they rank.

import sorted/numbers

// A value, and the number of times that it occurs.
pub data Tally { value: u32, count: u32 }

// A lower rank is better: the commoner value comes first, and the lower one in a tie.
pub fn Tally.rank(self) -> u64 { (u64(~@count) << 32) | u64(@value) }

pub fn Tally.of_rank(rank: u64) -> Tally {
  Tally { value: u32.wrap(rank), count: ~u32(rank >> 32) }
}

// Keeps the best `limit` of the tallies that it's offered.
pub type Leaders {
  limit: Size where it > 0,
  ranks: List<u64> = [],
  cutoff: u64 = u64.max_value(),  // At least `limit` tallies rank this well or better.
}

pub fn Leaders.new(limit: Size) -> Leaders {
  var leaders = Leaders { limit }
  leaders.ranks.reserve(64)
  leaders
}

// If this is false, the tally isn't among the best.
pub fn Leaders.may_take(self, tally: Tally) -> Bool { tally.rank() < @cutoff }

// A tally with a lower count than this isn't among the best.
pub fn Leaders.least_count(self) -> u32 { max(Tally.of_rank(@cutoff).count, 1) }

pub inline fn Leaders.offer(edit self, tally: Tally) {
  if not @may_take(tally) { return }
  @ranks.push(tally.rank())
  if @ranks.size >= max(2 * @limit, 32) { @drop_losers() }
}

fn Leaders.drop_losers(edit self) {
  numbers.sort_u64s(edit @ranks)
  @ranks.truncate(@limit)
  @cutoff = @ranks[@limit - 1]
}

pub fn Leaders.best_first(take self) -> List<Tally> {
  numbers.sort_u64s(edit @ranks)
  @ranks.first_items(@limit).map(rank => Tally.of_rank(rank))
}
