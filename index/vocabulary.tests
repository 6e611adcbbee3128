import random { Rng }
import ../tests/helpers/typing { any_text }

fn any_words(edit rng: Rng) -> List<Text> {
  stems: List<Text> = ["", "toll", "é", "fifteenletterss"]
  List.filled_by(rng.below(300), _ => "{stems[rng.below(stems.size)]}{rng.below(60)}")
}

test "words are numbered from 1, in the order that they first appear" (seed: u32) {
  var rng = random.new(seed), vocabulary = Vocabulary.new(), plain = Map<Text, u32>()
  for word in any_words(edit rng) {
    expect vocabulary.number_of(word) == (plain.get(word) else unknown)
    expect vocabulary.add(word) == plain.get_or_insert(word, u32(plain.size + 1))
  }
}

test "merging keeps the old numbers, and gives each new word its own" (seed: u32) {
  var rng = random.new(seed), merged = Vocabulary.new(), other = Vocabulary.new()
  (ours, theirs) = (any_words(edit rng), any_words(edit rng))
  our_numbers = ours.map(word => merged.add(word))
  their_numbers = theirs.map(word => other.add(word))
  renumbered = merged.add_all(other)
  expect ours.map(word => merged.number_of(word)) == our_numbers
  expect theirs.map(word => merged.number_of(word)) == their_numbers.map(it => renumbered[it])
  expect Set.of(our_numbers + renumbered).size == Set.of(ours + theirs).size + 1
}

fn expect_plain_look_up(phrase: Str) {
  var vocabulary = Vocabulary.new()
  numbers = words.split(phrase).map(word => vocabulary.add(word))
  expect vocabulary.look_up(phrase) == numbers
}

test "a phrase has the words that the plain rules give" (seed: u32) {
  var rng = random.new(seed)
  phrase = any_text(edit rng, rng.below(40))
  expect_plain_look_up(phrase)
  expect_plain_look_up(Text.from_chars(phrase.char_list().filter(c => Int(c) < 128)))
}

test "a phrase can end at the edge of a window" {
  expect_plain_look_up(each("Toll", "5%", "1.5", "1.").pad_start(each(58..66)))
}
