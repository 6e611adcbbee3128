part of volume

proof fn picking_positions_picks_acts(
  ends: [u32],
  positions: [u32],
  acts: [u32],
  part: Span,
  wanted: Span,
  picked: [u32],
) {
  require every position: u32 {
    part.has(position) == (wanted.start <= act_at(ends, position) < wanted.end)
  }

  require are_acts_of(acts, ends, positions),
    are_acts_of(picked, ends, positions.filter(it => part.has(it)))
  claim picked == acts.filter(it => wanted.has(it))

  if positions.last() is some(last) {
    rest = positions.size - 1
    picking_positions_picks_acts(
      ends,
      positions[..rest],
      acts[..rest],
      part,
      wanted,
      picked[..picked.size - Int(part.has(last))],
    )
  }
}

// A list that has each use once has as many as a scan finds, in all and in any one act.
proof fn list_counts_as_scan(
  positions: [u32],
  text: [u32],
  ends: [u32],
  phrase: [u32],
  place: Int,
  end: Int,
) {
  require 0 <= end <= u32.max_value(),
    every it: u32 { positions.count_of(it) == Int(occurs_at(text, phrase, it)) }
  decreases end
  claim positions.count(it => it < end)
    == range_list(0, end).count(it => occurs_at(text, phrase, it))
  claim positions.count(it => it < end and act_at(ends, it) == place)
    == range_list(0, end).count(it => occurs_at(text, phrase, it) and act_at(ends, it) == place)

  if end > 0 {
    list_counts_as_scan(positions, text, ends, phrase, place, end - 1)
    one_more_position(positions, ends, place, end)
  }
}

proof fn one_more_position(positions: [u32], ends: [u32], place: Int, end: Int) {
  require 0 < end <= u32.max_value()

  spec more = positions.count_of(u32(end - 1))
  claim positions.count(it => it < end) == positions.count(it => it < end - 1) + more
  claim positions.count(it => it < end and act_at(ends, it) == place)
    == positions.count(it => it < end - 1 and act_at(ends, it) == place)
      + if act_at(ends, end - 1) == place { more } else { 0 }

  if positions.size > 0 {
    one_more_position(positions[..positions.size - 1], ends, place, end)
  }
}

proof fn uses_are_of_phrase(found: FoundPhrase, phrase: [u32]) {
  spec text = found.volume.concordance.text.numbers

  require found.volume.concordance.has_uses_at(found.span, phrase), phrase.size > 0

  claim found.are_of(text, found.finder.ends, phrase)

  (ends, positions) = (
    found.finder.ends,
    found.volume.concordance.positions.numbers[found.span.start..found.span.end],
  )
  prove every it in positions { it < text.size } by { count_of_positive(positions, it) }
  list_counts_as_scan(positions, text, ends, phrase, 0, text.size)
  prove found.users().map(it => Int(it)) == positions.map(it => act_at(ends, it))
  prove every place: u32 {
    found.users().count_of(place) == uses_in(text, ends, phrase, place)
  } by {
    list_counts_as_scan(positions, text, ends, phrase, place, text.size)
    count_same(
      positions,
      it => it < text.size and act_at(ends, it) == place,
      it => act_at(ends, it) == place,
    )
    prove found.users().map(it => Int(it)).count(it => it == place) == found.users().count_of(place)
  }
}
