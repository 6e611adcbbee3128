import random

test "the leaders are the first of all the tallies, sorted" (seed: u32) {
  var rng = random.new(seed)
  most = [2, 50, 1 << 32][rng.below(3)]
  var tallies = List.filled_by(rng.below(300), at => {
    Tally { value: u32(at), count: u32(rng.between(1, most - 1)) }
  })

  limit = rng.between(1, 60)
  expected = tallies.sorted_by(tally => -Int(tally.count))
  rng.shuffle(edit tallies)
  var leaders = Leaders.new(limit)
  for tally in tallies { leaders.offer(tally) }
  expect leaders.best_first() == expected.first_items(limit)
}
