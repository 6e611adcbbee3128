part of tally

pub spec fn are_distinct(keys: [u64]) -> Bool {
  every later in 0..keys.size {
    every earlier in 0..later { keys[earlier] != keys[later] }
  }
}

proof fn sorting_keeps_bound(before: [u64], after: [u64], at: Int) {
  require is_permutation(after, before), 0 <= at < before.size, after.size == before.size
  require every later in at..after.size { after[at] <= after[later] }
  require every earlier in 0..at { before[earlier] <= before[at] }
  claim after[at] <= before[at]

  bound = before[at]
  prove before[..at + 1].count(it => it <= bound) == at + 1
  prove after.count(it => it <= bound) >= at + 1
}

// Whether just the first `done` of the counts have been judged.
spec fn Leaders.has_judged_counts(self, counts: [u32], lowest: u32, done: Int) -> Bool {
  are_different(@offered)
    and (every it in @offered {
      0 <= it.value - lowest < done and counts.get(it.value - lowest) == it.count and it.count > 0
    })
    and every value: u32 {
      if value - lowest < done and counts.get(value - lowest) is some(count) and count > 0 {
        @has_judged(value, count)
      }
    }
}
