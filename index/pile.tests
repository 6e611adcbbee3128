import random

fn expect_each_position_once(text: [u32], word_count: Size, least: Size) {
  var expected = List.filled(word_count, List<u32>()), dealt = List<List<u32>>()
  for at, word in text {
    if word != section_end { expected[word].push(u32(at)) }
  }

  var piles = deal(PackedList.of(text, 14), word_count, least)
  for edit pile in piles {
    expect pile.words.start == dealt.size + 1
    (positions, bounds) = pile.take_positions(proof_only(text))
    for at in 1..bounds.size { dealt.push(positions[bounds[at - 1]..bounds[at]]) }
  }

  expect dealt == expected[1..]
}

test "the piles have every word's positions, in the order of the words" (seed: u32) {
  var rng = random.new(seed)
  word_count = 1 + rng.below(30)
  text = List.filled_by(rng.below(2000), _ => u32(rng.below(word_count)))
  expect_each_position_once(text, word_count, least: rng.below(1000))
}

test "a pile has no more words than a card can tell apart" {
  text = List.filled_by(2 * most_words + 2, word => u32(word))
  expect_each_position_once(text, text.size, least: 1_000_000)
}
