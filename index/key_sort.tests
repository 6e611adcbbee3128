import random
import ./packed_list { Width }

// A text that quotes itself, and ends as every section does.
fn any_text(edit rng: random.Rng, size: Size) -> List<u32> {
  var text = List<u32>()
  kinds = 2 + rng.below(30)
  while text.size < size {
    text.push(u32(rng.below(kinds)))
    if rng.chance(0.1) {
      text.append(copy text[rng.below(text.size)..].first_items(40))
    }
  }

  text + [0]
}

fn rest_of_section(text: [u32], position: u32) -> [u32] {
  rest = text[position..]
  rest[..rest.find(0) else panic("the last section has no end")]
}

fn expect_plain_order(text: [u32], width: Width) {
  before =
    List.filled_by(text.size, at => u32(at)).filter(at => text[at] != 0).sorted_by(at => text[at])

  bounds =
    List.filled_by(Int(text.max() else 0) + 1, word => u32(before.count(at => text[at] <= word)))

  var positions = copy before
  expect sort(
    PackedList.of(text, width),
    edit positions,
    proof_only(1),
    bounds,
    budget: Int.max_value(),
  )
  expect positions.sorted() == before.sorted()
  expect positions.map(at => rest_of_section(text, at)).is_sorted()
}

test "positions are sorted by the rest of their sections" (seed: u32) {
  var rng = random.new(seed)
  expect_plain_order(any_text(edit rng, rng.below(500)), rng.between(5, 32))
}

test "a text can fill several blocks" {
  var rng = random.new(each(0..3))
  expect_plain_order(any_text(edit rng, 3 * block_size), 18)
}

test "a tie can end anywhere in a mask" {
  expect_plain_order(List<u32>.filled(each(60..70), 1) + [0], 32)
}

test "it gives up on a text that repeats itself for too long" {
  text = PackedList.of(List<u32>.filled(1000, 1) + [0], 18)
  var positions = List.filled_by(1000, at => u32(at))
  expect not sort(text, edit positions, proof_only(1), [0, 1000], budget: 5000)
}
