import random

test "a spot counts the sections with no words, and uses may overlap" {
  spots = spots_of([7, 7], [7, 0, 7, 7, 7, 0, 0, 5, 7, 7, 0])
  expect spots.map(it => (it.section, it.word)) == [(1, 0), (1, 1), (3, 1)]
}

// With so few words, a phrase often repeats its own start, and the text often nearly has it.
fn any_words(edit rng: random.Rng, size: Size) -> List<u32> {
  List.filled_by(size, _ => if rng.chance(0.7) { u32(1) } else { u32(2) })
}

test "the spots are those found by trying each word of each section" (seed: u32) {
  var rng = random.new(seed)
  sections = List.filled_by(rng.below(6), _ => any_words(edit rng, rng.below(100)))
  text = sections.flat_map(words => words + [section_end])
  for length in 1..=10 {
    phrase = any_words(edit rng, length)
    var expected = List<Spot>()
    for section, words in sections {
      for word in 0..words.size {
        if words[word..].starts_with(phrase) {
          expected.push(Spot { section: u32(section), word: u32(word) })
        }
      }
    }

    expect spots_of(phrase, text) == expected
  }
}
