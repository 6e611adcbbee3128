type ActSize = Int where 0 <= it <= 600

fn expect_each_position_in_its_act(sizes: [Int]) {
  var expected = List<u32>(), act_ends = List<Size>()
  for place, size in sizes {
    expected.grow_by(size, u32(place))
    act_ends.push(expected.size)
  }

  var found = List.filled_by(expected.size, at => u32(at))
  ActFinder.new(act_ends).turn_into_acts(edit found)
  expect found == expected
}

test "each position belongs to its own act" (sizes: List<ActSize>) {
  expect_each_position_in_its_act(sizes.map(size => Int(size)))
}

test "an act may be empty, or end at the edge of a region" {
  expect_each_position_in_its_act([0, 256 + each(-1, 0, 1), 0, 0, 1, 768, 0])
}
