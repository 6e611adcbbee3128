import random { Rng }

fn any_words(edit rng: Rng) -> List<Text> {
  stems: List<Text> = ["", "toll", "é", "fifteenletterss"]
  List.filled_by(rng.below(300), _ => "{stems[rng.below(stems.size)]}{rng.below(60)}")
}

fn Vocabulary.number_of(self, word: Str) -> u32 { (@look_up(word) else return unknown)[0] }

test "words are numbered from 1, in the order that they first appear" (seed: u32) {
  var rng = random.new(seed), vocabulary = Vocabulary.new(), plain = Map<Text, u32>()
  for word in any_words(edit rng) {
    expect vocabulary.number_of(word) == (plain.get(word) else unknown)
    expect vocabulary.add(word) == plain.get_or_insert(word, u32(plain.size + 1))
  }
}

test "merging keeps the old numbers, and gives each new word its own" (seed: u32) {
  var rng = random.new(seed), merged = Vocabulary.new(), other = Vocabulary.new()
  (ours, theirs) = (any_words(edit rng), any_words(edit rng))
  our_numbers = ours.map(word => merged.add(word))
  their_numbers = theirs.map(word => other.add(word))
  renumbered = merged.add_all(other)
  expect ours.map(word => merged.number_of(word)) == our_numbers
  expect theirs.map(word => merged.number_of(word)) == their_numbers.map(it => renumbered[it])
  expect Set.of(our_numbers + renumbered).size == Set.of(ours + theirs).size + 1
}
