import random
import ../tests/helpers/typing { any_text }
import ./words { each_word }

fn expect_plain_numbers(sections: [Text]) {
  var numbers = Map<Text, u32>(), expected = List<u32>(), ends = List<Size>()
  for section in sections {
    each_word(section, word => expected.push(numbers.get_or_insert(word, u32(numbers.size + 1))))
    expected.push(section_end)
    ends.push(expected.size)
  }

  reading = read_acts([sections])
  expect reading.chunks.flatten() == expected and reading.size == expected.size
  expect reading.section_ends == ends
}

test "any text has the words that the plain rules give" (sections: List<Text>) {
  expect_plain_numbers(sections)
}

test "so does text that's full of marks, over several buffers" (seed: u32) {
  var rng = random.new(seed)
  expect_plain_numbers(List.filled_by(rng.below(30), _ => any_text(edit rng, rng.below(200))))
}

test "a section can be longer than the buffer, with or without spaces" {
  var rng = random.new(1)
  long = any_text(edit rng, buffer_size)
  expect_plain_numbers(["toll", long, "a {long.replace(" ", "\t")} b", long.replace(" ", "")])
}

test "a buffer can be filled to its last byte with signs, or with empty sections" {
  expect_plain_numbers(["$".repeat(buffer_size + each(-3..=1)), "a"])
  expect_plain_numbers(List.filled(buffer_size, ""))
}
