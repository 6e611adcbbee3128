const alphabet = "abcdefghijklmnopqrstuvwxyz0123456789.,'$%&"

test "changing any one character, or the length, changes the key" {
  var words = Set<Text>()
  for length in 1..=max_length {
    for at in 0..length {
      for c in alphabet.chars {
        words.add("{"a".repeat(at)}{c}{"a".repeat(length - at - 1)}")
      }
    }
  }

  keys = Set.of(words.map(word => WordKey.of_word(word)))
  expect keys.size == words.size and not keys.has(no_key)
}

test "other words have no key" {
  expect WordKey.of_word(each("", "é", "(1)", "a b", "A", "a".repeat(max_length + 1))) == no_key
}

test "a run has its word's key, whatever its case and whatever follows it" {
  text = " Owner's1,500ABCXYZabcxyz"
  length = each(1..20)
  expect key_of_run(text, 1, 1 + length) == WordKey.of_word(text[1..1 + length].lower_ascii())
  expect key_of_run("arrêté and so on", 0, 8) == no_key
}

fn key_of_run(text: Str, start: Int, end: Int) -> WordKey {
  require 0 <= start < end <= text.size, start + max_length <= text.size

  var keys = WordKeys.new()
  keys.load(text, [u32(start)], [u32(end)])
  keys.at(0)
}
