import random

expect [0, 1, 2, 3, 256, 257].map(limit => Int(width_for(limit))) == [1, 1, 1, 2, 8, 9]
expect PackedList.of([0xabc, 0x123, 0xdef], 12).window(1) == 0x123d_ef00_0000_0000

test "numbers of every width come back as they went in" {
  width = each(1..=32)
  var rng = random.new(width)
  for size in 0..20 {
    numbers = List.filled_by(size, _ => u32(rng.below(Int(1) << width)))
    expect PackedList.of(numbers, width).list() == numbers
  }
}

test "a list can be built from several batches" {
  numbers = List.filled_by(each(0, batch_size, batch_size + 3), at => u32(at % 31))
  list = PackedList.filled_by(numbers.size, 5, proof_only(numbers), (start, count) => {
    numbers[start..start + count].list()
  })

  expect list.bytes == PackedList.of(numbers, 5).bytes and list.list() == numbers
}
