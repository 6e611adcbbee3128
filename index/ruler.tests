import random
import ../tests/helpers/typing { any_text }

fn ruler_of(text: Str) -> Ruler { Ruler.new(text, words.extents(text)) }

test "each code point is one character, however many bytes it has" {
  ruler = ruler_of("“cafe\u{301}\u{ad}”\n法𠀋¹.")
  expect ruler.extents.map(it => "{it.start}-{it.end}") == ["1-6", "9-10", "10-11"]
  expect ruler.size == 13
}

test "a word that has come off isn't put back, even if it would then fit" {
  // "an" goes while the text before is the longer, and then "gatehouse" has to go too.
  ruler = ruler_of("an old steam toll gatehouse")
  expect ruler.fit(3, 3, Reach { before: 3, after: 1 }, 17) == Reach { before: 2, after: 0 }
}

// Takes the words off one at a time, and counts the characters again after each.
fn plain_fit(text: Str, first: Size, last: Size, asked: Reach, width: Int) -> Reach {
  extents = words.extents(text)
  (start, end) = (extents[first].start, extents[last].end)
  following = extents.size - 1 - last
  var reach = asked
  loop {
    left = if reach.before < max(first, 1) { extents[first - reach.before].start } else { 0 }
    right = if reach.after < max(following, 1) {
      extents[last + reach.after].end
    } else {
      text.size
    }

    (before, after) = (text[left..start].char_count(), text[end..right].char_count())
    if before + after == 0 or before + text[start..end].char_count() + after <= width {
      return reach
    }

    if before > after { reach.before -= 1 } else { reach.after -= 1 }
  }
}

test "it stops where taking off a word at a time does, for every width" (seed: u32) {
  var rng = random.new(seed)
  text = any_text(edit rng, 40)
  (ruler, count) = (ruler_of(text), words.split(text).size)
  if count == 0 { return }
  first = rng.below(count)
  last = min(first + rng.below(3), count - 1)
  asked = Reach {
    before: rng.between(0, max(first, 1)),
    after: rng.between(0, max(count - 1 - last, 1)),
  }

  for width in 0..=text.char_count() {
    expect ruler.fit(first, last, asked, width) == plain_fit(text, first, last, asked, width)
  }
}
