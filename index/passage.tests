import random
import ../tests/helpers/typing { any_text }

fn shown(first: Size, length: Size, context: Amount) -> Text {
  Quotation { before, text, after, .. } =
    Passage.new("(1) Pay the toll, or else!", Framing { context }).quote(first, length)
  "{"…".repeat(Int(before.is_cut))}{before.text}[{text}]{after.text}{"…".repeat(Int(after.is_cut))}"
}

test "a side ends at its farthest word, or at the section's edge if it leaves no word out" {
  expect shown(2, 2, 0) == "…[the toll]…"
  expect shown(2, 2, 1) == "…Pay [the toll], or…"
  expect shown(2, 2, each(2, 3, Int.max_value())) == "(1) Pay [the toll], or else!"
  expect shown(0, 1, 0) == "([1]…"
  expect shown(5, 1, 0) == "…[else]!"
}

test "each text of a quotation has just its own words, however they were typed" (seed: u32) {
  var rng = random.new(seed)
  section = any_text(edit rng, 40)
  all = words.split(section)
  for first in 0..all.size {
    (length, context) = (rng.between(1, all.size - first), rng.below(4))
    Quotation { start, end, before, text, after } =
      Passage.new(section, Framing { context }).quote(first, length)
    (earlier, later) = (all[..first], all[first + length..])
    expect words.split(text) == all[first..first + length]
    expect words.split(before.text) == earlier.last_items(context)
    expect words.split(after.text) == later.first_items(context)
    expect before.is_cut == (earlier.size > context) and after.is_cut == (later.size > context)
    expect "{before.text}{text}{after.text}"
      == section[start - before.text.size..end + after.text.size]
  }
}

test "a width never cuts a word, or changes a quotation that fits" (seed: u32) {
  var rng = random.new(seed)
  section = any_text(edit rng, 40)
  (all, width) = (words.split(section), rng.below(60))
  for first in 0..all.size {
    (length, context) = (min(rng.between(1, 3), all.size - first), rng.below(12))
    fitted = Passage.new(section, Framing { context, width }).quote(first, length)
    whole = Passage.new(section, Framing { context }).quote(first, length)
    Quotation { before, text, after, .. } = fitted
    (earlier, later) = (words.split(before.text).size, words.split(after.text).size)
    expect text == whole.text
    expect words.split(joined(fitted)) == all[first - earlier..first + length + later]
    expect before.is_cut == (earlier < first)
      and after.is_cut == (first + length + later < all.size)
    expect joined(fitted).char_count() <= width or joined(fitted) == text
    if joined(whole).char_count() <= width { expect fitted == whole }
  }
}

fn joined(it: Quotation) -> Text { "{it.before.text}{it.text}{it.after.text}" }
