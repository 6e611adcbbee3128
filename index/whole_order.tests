fn digits(number: Int, base: Int, count: Size) -> List<u32> {
  List.filled_by(count, at => u32(number / base.pow(at) % base))
}

test "the check passes a text's true order, and no other list" {
  for size in 0..=4 {
    for number in 0..Int(3).pow(size) {
      text = digits(number, 3, size)
      sorted = List.filled_by(size, at => u32(at)).sorted_by(at => text[at..])
      for guess in 0..(size + 1).pow(size) {
        order = digits(guess, size + 1, size)
        expect is_suffix_order(text, order) == (order == sorted)
      }
    }
  }
}

test "it sees a fault where two pieces meet" {
  text = List.filled_by(piece_size + 2, at => u32(at))
  var order = copy text
  expect is_suffix_order(text, order)
  at = piece_size + each(-1, 0, 1)
  order.swap(at - 1, at)
  expect not is_suffix_order(text, order)
}

test "a part has the positions and bounds of its words" {
  (positions, bounds) = WholeOrder.new([2, 1, 3, 2, 0]).part(Span { start: 2, end: 4 })
  expect positions == [3, 0, 2] and bounds == [0, 2, 3]
}
