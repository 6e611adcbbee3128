part of concordance

spec fn are_guides(guides: [u64], bits: Shift, text: PackedList, positions: [u32]) -> Bool {
  every at, guide in guides { text.is_window(item(positions, at << bits) + 1, guide) }
}

// A search for a phrase, among the positions of its first word, which are from `start` up to `end`.
spec data Search { text: List<u32>, positions: List<u32>, phrase: List<u32>, start: Int, end: Int }

spec fn search_for(
  phrase: [u32],
  text: PackedList,
  positions: [u32],
  first_word: u32,
  word_bounds: [u32],
) -> Search {
  word = item(phrase, 0) - first_word
  Search {
    text: text.numbers,
    positions,
    phrase,
    start: item(word_bounds, word),
    end: item(word_bounds, word + 1),
  }
}

spec fn Concordance.search_for(self, phrase: [u32]) -> Search {
  search_for(phrase, @text, @positions.numbers, @first_word, @word_bounds)
}

// How the text at a place in the order compares with the phrase's first `length` words.
spec fn Search.order_at(self, at: Int, length: Int) -> Int {
  order(@text, item(@positions, at) + 1, @phrase, 1, length - 1)
}

// Whether the order reaches `level` somewhere in the range: 0 where the uses start, 1 where they
// end.
spec fn Search.brackets(self, range: Span, level: Int, length: Int) -> Bool {
  @start <= range.start
    and range.end <= @end
    and (range.start == @start or @order_at(range.start - 1, length) < level)
    and (range.end == @end or @order_at(range.end, length) >= level)
}

spec fn Search.is_between(self, starts: Span, ends: Span, length: Int) -> Bool {
  @brackets(starts, 0, length) and @brackets(ends, 1, length)
}

spec fn Search.ends_at(self, span: Span) -> Bool {
  @is_between(Span { ..span, end: span.start }, Span { ..span, start: span.end }, @phrase.size)
}

spec fn Bookmark.is_right(
  self,
  text: PackedList,
  positions: [u32],
  first_word: u32,
  word_bounds: [u32],
) -> Bool {
  @label.spells(@phrase, text.width)
    and not @phrase.has(section_end)
    and search_for(@phrase, text, positions, first_word, word_bounds).ends_at(@span)
}

proof fn more_words_narrow_it(search: Search, starts: Span, ends: Span, length: Int) {
  require search.is_between(starts, ends, length),
    1 <= length <= search.phrase.size,
    starts.start <= ends.end

  spec between = Span { start: starts.start, end: ends.end }
  claim search.is_between(between, between, search.phrase.size)

  rest = search.phrase.size - length
  order_joins(
    search.text,
    item(search.positions, starts.start - 1) + 1,
    search.phrase,
    1,
    length - 1,
    rest,
  )
  order_joins(search.text, item(search.positions, ends.end) + 1, search.phrase, 1, length - 1, rest)
}

proof fn guides_follow_order(
  sorted: Concordance,
  guides: [u64],
  bits: Shift,
  key: Key,
  phrase: [u32],
  length: Int,
) {
  require are_guides(guides, bits, sorted.text, sorted.positions.numbers),
    key.offset == 1,
    key.is_of(phrase, length, sorted.text.width)
  claim every at, guide in guides {
    sign_of(guide & key.mask, key.words) == sorted.search_for(phrase).order_at(at << bits, length)
  } by {
    phrase_key.key_sorts_as_words(
      sorted.text,
      item(sorted.positions.numbers, at << bits),
      guide,
      key,
      phrase,
      length,
    )
  }
}

// How the guide at a place in the order compares with the key, if there's one there.
spec fn guide_order(guides: [u64], bits: Shift, key: Key, at: Int) -> Int? {
  guide = try guides.get(at >> bits)
  if (at >> bits) << bits == at { sign_of(guide & key.mask, key.words) } else { none }
}

spec fn Search.is_before(self, edge: Edge, at: Int) -> Bool {
  @order_at(at, @phrase.size) < Int(edge)
}

proof fn edges_decide_place(sorted: Concordance, phrase: [u32], span: Span, at: Int) {
  spec search = sorted.search_for(phrase)

  require phrase.size > 0, not phrase.has(section_end), sorted.has_word(phrase[0])
  require search.ends_at(span), 0 <= at < search.positions.size

  claim (span.start <= at < span.end) == occurs_at(search.text, phrase, search.positions[at])

  (text, positions) = (search.text, search.positions)
  here = positions[at]
  prove every slot, it in positions {
    words_at(text, positions)[slot] == item(text, it)
      and (search.start <= slot < search.end) == (item(text, it) == phrase[0])
  }

  occurrence_ties(text, phrase, here)
  text_order.first_word_comes_first(text, here, phrase, 0, phrase.size)
  if search.start <= at < search.end {
    prove every other in search.start..search.end {
      if other < at {
        search.order_at(other, phrase.size) <= search.order_at(at, phrase.size)
      } else {
        search.order_at(other, phrase.size) >= search.order_at(at, phrase.size)
      }
    } by {
      if other != at {
        (a, b) = (positions[min(at, other)], positions[max(at, other)])
        unfold text_order.in_order(text, a, b)
        text_order.phrase_follows_order(text, a + 1, b + 1, phrase, 1)
      }
    }
  }
}

proof fn occurrence_ties(text: [u32], phrase: [u32], position: u32) {
  require phrase.size > 0, not phrase.has(section_end)
  claim occurs_at(text, phrase, position) == (order(text, position, phrase, 0, phrase.size) == 0)

  text_order.ties_agree(text, position, phrase, 0, phrase.size)
  if text_order.agree(text, position, phrase, 0, phrase.size) {
    prove item(text, position + (phrase.size - 1)) == item(phrase, 0 + (phrase.size - 1))
    prove position + phrase.size <= text.size
    prove every k, word in phrase {
      item(text, position + k) == item(phrase, 0 + k) and text[position..][k] == word
    }
  }
}

proof fn edges_hold_every_use(sorted: Concordance, phrase: [u32], span: Span) {
  require phrase.size > 0, not phrase.has(section_end), sorted.has_word(phrase[0])
  require sorted.search_for(phrase).ends_at(span)
  claim sorted.has_uses_at(span, phrase)

  (text, all) = (sorted.text.numbers, sorted.positions.numbers)
  prove every at, it in all { (span.start <= at < span.end) == occurs_at(text, phrase, it) } by {
    edges_decide_place(sorted, phrase, span, at)
  }
}
