import random

test "the leaders are the first of all the tallies, sorted" (seed: u32) {
  var rng = random.new(seed)
  most = [2, 50, 1 << 32][rng.below(3)]
  var tallies = List.filled_by(rng.below(300), at => {
    Tally { value: u32(at), count: u32(rng.between(1, most - 1)) }
  })

  limit = rng.between(1, 60)
  expected = tallies.sorted_by(tally => -Int(tally.count))
  rng.shuffle(edit tallies)
  var leaders = Leaders.new(limit)
  for tally in tallies { leaders.offer(tally) }
  expect leaders.best_first() == expected.first_items(limit)
}

test "counters and sorting both give the plain counts" (seed: u32) {
  var rng = random.new(seed)
  range = Span { start: 7, end: u32([8, 60, 100_000][rng.below(3)]) }
  values =
    List.filled_by(rng.below(200), _ => range.start + u32(rng.below(min(range.length(), 90))))
  plain =
    values.sorted().chunks_by(it => it).map(run => Tally { value: run[0], count: u32(run.size) })
  limit = rng.below(40)
  expect count_each(values) == plain
  expect best_of(values, range, limit) == plain.sorted_by(it => -Int(it.count)).first_items(limit)
}
