// Counts of values, and the order in which they rank.

part proofs/tally

import masks
import sorted/numbers
import ./amount { Amount }
import ./answers { is_listed, is_lowest, is_lowest_first, is_ranking, is_tally, occurs }
import ./bit_row { set_bits }
import ./span { Span }

// Clearing and scanning this many counters takes about as long as sorting one value.
const counters_per_sort = 32

// A value, and the number of times that it occurs.
pub data Tally { value: u32, count: u32 }

// A lower key is better: the commoner value comes first, and the lower one in a tie.
pub fn Tally.sort_key(self) -> u64 {
  claim result == sort_key_of(@value, @count)

  (u64(~@count) << 32) | u64(@value)
}

pub spec fn sort_key_of(value: Int, count: Int) -> Int {
  (u32.max_value() - count) * (1 << 32) + value
}

pub fn Tally.of_sort_key(key: u64) -> Tally {
  claim sort_key_of(result.value, result.count) == key

  Tally { value: u32.wrap(key), count: ~u32(key >> 32) }
}

// Keeps the best `limit` of the tallies that it's offered.
pub type Leaders {
  pub readonly limit: Amount where it > 0,
  keys: List<u64> = [],
  pub readonly cutoff: u64 = u64.max_value(),
  pub readonly offered: ProofOnly<List<Tally>> = proof_only([]),
}
  claim if are_different(@offered) { are_distinct(@keys) }
  claim every key in @keys { @offered.has(Tally.of_sort_key(key)) }
  // A tally is only dropped if at least `limit` others rank better.
  claim every it in @offered { @keys.has(it.sort_key()) or it.sort_key() >= @cutoff }
  claim @cutoff == u64.max_value()
    or (@keys.size >= @limit
      and @keys[@limit - 1] == @cutoff
      and every at in 0..@limit { @keys[at] <= @cutoff })

pub spec fn are_different(tallies: [Tally]) -> Bool {
  every later in 0..tallies.size {
    every earlier in 0..later { tallies[earlier].value != tallies[later].value }
  }
}

// Whether a value with this count has been offered, or would be turned away.
pub spec fn Leaders.has_judged(self, value: u32, count: Int) -> Bool {
  is_listed(@offered, value) or sort_key_of(value, count) >= @cutoff
}

// Whether all the offers were true counts, and no value that matters was passed over.
pub spec fn Leaders.has_judged_all(self, values: [u32], wanted: Span) -> Bool {
  are_different(@offered)
    and (every it in @offered { is_tally(values, wanted, it) })
    and every value: u32 {
      if occurs(values, wanted, value) { @has_judged(value, values.count_of(value)) }
    }
}

pub fn Leaders.new(limit: Amount) -> Leaders {
  claim result.limit == limit and result.offered.size == 0

  var leaders = Leaders { limit }
  leaders.keys.reserve(64)
  leaders
}

// If this is false, the tally isn't among the best.
pub fn Leaders.may_take(self, tally: Tally) -> Bool { tally.sort_key() < @cutoff }

// A tally with a lower count than this isn't among the best.
pub fn Leaders.least_count(self) -> u32 { max(Tally.of_sort_key(@cutoff).count, 1) }

pub inline fn Leaders.offer(edit self, tally: Tally) {
  claim @offered == old @offered + [tally]
  claim @limit == old @limit and @cutoff <= old @cutoff

  is_taken = @may_take(tally)
  @offered = proof_only(@offered + [tally])
  if not is_taken { return }
  @keys.push(tally.sort_key())
  if @keys.size / 2 >= max(@limit, 16) { @drop_losers() }
}

fn Leaders.drop_losers(edit self) {
  claim @offered == old @offered and @limit == old @limit and @cutoff <= old @cutoff

  sort_best_first(edit @keys)
  @keys.truncate(@limit)
  @cutoff = @keys[@limit - 1]
}

pub fn Leaders.best_first(take self) -> List<Tally> {
  claim every values: List<u32> {
    every wanted: Span {
      if @has_judged_all(values, wanted) { is_ranking(values, wanted, @limit, result) }
    }
  }

  sort_best_first(edit @keys)
  best = @keys.first_items(@limit).map(key => Tally.of_sort_key(key))
  prove every at, it in best { it.sort_key() == @keys[at] and it.sort_key() <= @cutoff }
  prove every it in @offered {
    best.has(it)
      or it.sort_key() >= @cutoff
      or (best.size == @limit and every kept in best { kept.sort_key() <= it.sort_key() })
  }

  best
}

pub fn sort_best_first(edit keys: [u64]) {
  claim is_permutation(keys, old keys)
  claim every later in 0..keys.size {
    every earlier in 0..later { keys[earlier] <= keys[later] }
  }

  claim if are_distinct(old keys) { are_distinct(keys) }
  claim every at in 0..keys.size {
    if every earlier in 0..at { (old keys)[earlier] <= (old keys)[at] } {
      keys[at] <= (old keys)[at]
    }
  }

  numbers.sort_u64s(edit keys)

  prove every at in 0..keys.size {
    if every earlier in 0..at { (old keys)[earlier] <= (old keys)[at] } {
      keys[at] <= (old keys)[at]
    }
  } by {
    sorting_keeps_bound(old keys, keys, at)
  }
}

// Returns a tally of each different value, lowest first.
pub fn count_each(take values: List<u32>) -> List<Tally> {
  claim is_lowest_first(result)
  claim every it in result { 0 < it.count and it.count == values.count_of(it.value) }
  claim every value in values { is_listed(result, value) }
  claim result.sum(it => it.count) == values.size

  numbers.sort_u32s(edit values)
  var tallies = List.filled(values.size, Tally { value: 0, count: 0 })
  var last = -1, previous = -1, count: u32 = 0
  for at, value in values {
    invariant -1 <= last < at
    invariant tallies[..last + 1].sum(it => it.count) == at
    invariant if at == 0 {
      previous == -1
    } else {
      last >= 0
        and previous == values[at - 1]
        and tallies[last] == Tally { value: values[at - 1], count }
    }

    invariant is_lowest_first(tallies[..last + 1])
    invariant every it in tallies[..last + 1] {
      0 < it.count and it.count == values[..at].count_of(it.value)
    }

    invariant every it in values[..at] { it <= previous and is_listed(tallies[..last + 1], it) }

    is_repeat = value == previous
    last += Int(not is_repeat)
    count = count * u32(is_repeat) + 1
    tallies[last] = Tally { value, count }
    previous = value
  }

  tallies.truncate(last + 1)
  tallies
}

pub simd fn lowest_of(values: [u32]) -> Tally? {
  claim every range: Span {
    if every value in values { range.has(value) } { is_lowest(values, range, result) }
  }

  lowest = try values.min()
  Tally { value: lowest, count: u32(values.count(value => value == lowest)) }
}

// Returns the best `limit` tallies of the values, which are all in `range`.
pub fn best_of(values: [u32], range: Span, limit: Amount) -> List<Tally> {
  claim if every value in values { range.has(value) } { is_ranking(values, range, limit, result) }

  if limit == 0 { return [] }
  if values.size <= 1 { return count_each(values) }
  var leaders = Leaders.new(limit)
  if range.length() > values.size * counters_per_sort {
    tallies = count_each(values)
    for at, tally in tallies {
      invariant leaders.offered == tallies[..at] and leaders.limit == limit

      leaders.offer(tally)
    }
  } else {
    var counts = List<u32>.filled(range.length().round_up(64), 0)
    for at, value in values {
      invariant every k, count in counts {
        if u32.of(range.start + k) is some(it) { count == values[..at].count_of(it) }
      }

      counts[value - range.start] += 1
    }

    offer_counts(counts, range.start, edit leaders)
  }

  prove if every value in values { range.has(value) } { leaders.has_judged_all(values, range) }
  leaders.best_first()
}

// Takes the count of each value from `lowest` up.
simd fn offer_counts(counts: [u32], lowest: u32, edit leaders: Leaders) {
  proved require leaders.offered.size == 0, counts.size % 64 == 0
  claim leaders.limit == old leaders.limit
    and leaders.has_judged_counts(counts, lowest, counts.size)

  for at in 0..counts.size by 64 {
    invariant leaders.limit == old leaders.limit and leaders.has_judged_counts(counts, lowest, at)

    // A later value loses a tie, so it has to beat the cutoff's count.
    to_beat = Tally.of_sort_key(leaders.cutoff).count
    window = counts[at..at + 64]
    contenders = masks.bitmask_x64(k => window[k] > to_beat)
    spec cutoff = leaders.cutoff
    prove every value: u32 {
      k = value - lowest - at
      if 0 <= k < 64 and counts[value - lowest] > 0 and not has_bit(contenders, k) {
        sort_key_of(value, counts[value - lowest]) >= cutoff
      }
    }

    for k in set_bits(contenders) {
      invariant _rest.mask == contenders and leaders.cutoff <= cutoff
      invariant leaders.limit == old leaders.limit
        and leaders.has_judged_counts(counts, lowest, at + _rest.done)

      leaders.offer(Tally { value: lowest + u32(at) + k, count: window[k] })
    }
  }
}
