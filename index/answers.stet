// What makes an answer right. Each way of answering a question is proved against these.
//
// `values` has the act of each use of a phrase, in any order, and a lower value is an older act.
// Only the values in `wanted` are asked about.

import ./span { Span }
import ./tally { Tally }

// The commoner value comes first, and the lower one in a tie.
pub spec fn beats(a: Tally, b: Tally) -> Bool { outranks(a, b.value, b.count) }

pub spec fn outranks(a: Tally, value: Int, count: Int) -> Bool {
  a.count > count or (a.count == count and a.value < value)
}

pub spec fn occurs(values: [u32], wanted: Span, value: u32) -> Bool {
  wanted.start <= value < wanted.end and values.count_of(value) > 0
}

pub spec fn number_below(values: [u32], bound: Int) -> Int { values.count(it => it < bound) }

pub spec fn is_tally(values: [u32], wanted: Span, found: Tally) -> Bool {
  occurs(values, wanted, found.value) and found.count == values.count_of(found.value)
}

pub spec fn is_listed(tallies: [Tally], value: u32) -> Bool {
  any it in tallies { it.value == value }
}

pub spec fn is_best_first(tallies: [Tally]) -> Bool {
  every later in 0..tallies.size {
    every earlier in 0..later { beats(tallies[earlier], tallies[later]) }
  }
}

pub spec fn is_lowest_first(tallies: [Tally]) -> Bool {
  every later in 0..tallies.size {
    every earlier in 0..later { tallies[earlier].value < tallies[later].value }
  }
}

// True counts, best first. A value is only left out if the list is full of better ones.
pub spec fn is_ranking(values: [u32], wanted: Span, limit: Int, ranking: [Tally]) -> Bool {
  ranking.size <= limit
    and is_best_first(ranking)
    and every it in ranking { is_tally(values, wanted, it) }
    and every value: u32 {
      if occurs(values, wanted, value) and not is_listed(ranking, value) {
        ranking.size == limit
          and every it in ranking { outranks(it, value, values.count_of(value)) }
      }
    }
}

// A true count, of a value with none below it. There's no answer only if no value occurs.
pub spec fn is_lowest(values: [u32], wanted: Span, answer: Tally?) -> Bool {
  (if answer is some(found) { is_tally(values, wanted, found) }) and every value: u32 {
    if occurs(values, wanted, value) { answer is some(found) and found.value <= value }
  }
}

// A true count of every value, lowest first.
pub spec fn are_all_tallies(values: [u32], wanted: Span, tallies: [Tally]) -> Bool {
  is_lowest_first(tallies)
    and every it in tallies { is_tally(values, wanted, it) }
    and every value: u32 {
      if occurs(values, wanted, value) { is_listed(tallies, value) }
    }
}

pub spec fn pairs_are_lowest_first(pairs: [(Tally, u32)]) -> Bool {
  every later in 0..pairs.size {
    every earlier in 0..later { pairs[earlier].0.value < pairs[later].0.value }
  }
}

// Just the values that are in both lists, lowest first, each with its true count in both.
pub spec fn are_shared(ours: [u32], theirs: [u32], wanted: Span, pairs: [(Tally, u32)]) -> Bool {
  pairs_are_lowest_first(pairs)
    and every it in pairs {
      is_tally(ours, wanted, it.0) and it.1 > 0 and it.1 == theirs.count_of(it.0.value)
    }
    and every value: u32 {
      if occurs(ours, wanted, value) and occurs(theirs, wanted, value) {
        any it in pairs { it.0.value == value }
      }
    }
}

// Just the tallies whose values are in the list, lowest first, each with its true count there.
pub spec fn are_matches(tallies: [Tally], values: [u32], pairs: [(Tally, u32)]) -> Bool {
  pairs_are_lowest_first(pairs)
    and every it in pairs {
      tallies.has(it.0) and it.1 > 0 and it.1 == values.count_of(it.0.value)
    }
    and every tally in tallies {
      if values.count_of(tally.value) > 0 {
        any it in pairs { it.0.value == tally.value }
      }
    }
}

// Counting allows just one ranking, so every way of answering gives the same list. A shorter one is
// the start of a longer one.
pub proof fn rankings_agree(
  values: [u32],
  wanted: Span,
  limit: Int,
  short: [Tally],
  larger: Int,
  long: [Tally],
) {
  require is_ranking(values, wanted, limit, short),
    is_ranking(values, wanted, larger, long),
    limit <= larger
  claim short == long[..min(limit, long.size)]

  rankings_start_alike(values, wanted, limit, short, larger, long, min(short.size, long.size))
}

proof fn rankings_start_alike(
  values: [u32],
  wanted: Span,
  limit: Int,
  a: [Tally],
  other_limit: Int,
  b: [Tally],
  count: Int,
) {
  require is_ranking(values, wanted, limit, a),
    is_ranking(values, wanted, other_limit, b),
    0 <= count <= min(a.size, b.size)
  decreases count
  claim every at in 0..count { a[at] == b[at] }

  if count > 0 {
    rankings_start_alike(values, wanted, limit, a, other_limit, b, count - 1)
  }
}

// Wanting fewer values only removes them from a ranking. The rest keep their counts and order.
pub proof fn narrowing_only_removes(
  values: [u32],
  wide: Span,
  narrow: Span,
  limit: Int,
  whole: [Tally],
  narrowed: [Tally],
) {
  require wide.start <= narrow.start, narrow.end <= wide.end
  require is_ranking(values, wide, whole.size + 1, whole),
    is_ranking(values, narrow, limit, narrowed)

  spec rest = whole.filter(it => narrow.has(it.value))
  claim narrowed == rest[..min(limit, rest.size)]

  rankings_agree(values, narrow, limit, narrowed, max(limit, rest.size), rest)
}

pub proof fn one_more_value(values: [u32], value: u32) {
  claim number_below(values, value + 1) == number_below(values, value) + values.count_of(value)

  if values.size > 0 { one_more_value(values[..values.size - 1], value) }
}
