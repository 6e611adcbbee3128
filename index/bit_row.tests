fn expect_plain_counts(words: [u64]) {
  row = BitRow.new(words)
  var ones: u32 = 0
  for position in 0..words.size * 64 {
    expect row.ones_before(u32(position)) == ones
    ones += u32((words[position / 64] >> (position % 64)) & 1)
  }

  expect row.ones_before(u32(words.size * 64)) == ones
}

test "it agrees with counting a bit at a time" (words: List<u64>) { expect_plain_counts(words) }

test "a row can end anywhere in a block" {
  word = each(0, 0x8000_0000_0000_0001, u64.max_value())
  expect_plain_counts(List<u64>.filled(each(0..13), word))
}
