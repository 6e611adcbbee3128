import random

fn expect_plain_order(text: [u32]) {
  var order = List.filled_by(text.size, at => u32(at))
  order.sort_with((a, b) => text[a..] < text[b..])
  expect sort_suffixes(text) == order
}

expect sort_suffixes("banana".bytes.map(byte => u32(byte))) == [5, 3, 1, 0, 4, 2]
expect bucket_bounds([3, 0, 3, 1]) == [0, 1, 2, 2, 4]

test "every text of up to nine symbols of three kinds" {
  for size in 0..=9 {
    for number in 0..Int(3).pow(size) {
      expect_plain_order(List.filled_by(size, at => u32(number / Int(3).pow(at) % 3)))
    }
  }
}

test "texts that quote themselves" (seed: u32) {
  var rng = random.new(seed), text = List<u32>()
  kinds = 1 + rng.below(40)
  size = rng.below(500)
  while text.size < size {
    text.push(u32(rng.below(kinds)))
    if rng.chance(0.2) { text.append(copy text[rng.below(text.size)..]) }
  }

  expect_plain_order(text)
}

test "a Fibonacci word, which has to be shortened again and again" {
  var shorter: List<u32> = [0], text: List<u32> = [0, 1]
  while text.size < 2000 { (shorter, text) = (text, text + shorter) }
  expect_plain_order(text)
}
