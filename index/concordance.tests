// With so few words, a generated phrase often occurs.
type Word = u32 where it <= 3
type Phrase = List<Word> where 1 <= it.size <= 4

fn occurrences(text: [u32], phrase: [u32]) -> List<u32> {
  concordance = Concordance.new(PackedList.of(text, 2))
  span = concordance.find(phrase)
  concordance.positions[span.start..span.end].sorted()
}

test occurrences {
  [1, 2, 1, 2, 1], [1, 2, 1] => [0, 2]
  [1, 2], [1, 2, 3]          => []
  [1, 3], [2]                => []
  [1, 3], [0xffff_ffff]      => []
  [], [0]                    => []
}

test "it finds what a scan of the text finds" (words: List<Word>, wanted: Phrase) {
  text = words.map(word => u32(word))
  phrase = wanted.map(word => u32(word))
  positions = List.filled_by(text.size, at => u32(at))
  expect occurrences(text, phrase) == positions.filter(at => text[at..].starts_with(phrase))
}
