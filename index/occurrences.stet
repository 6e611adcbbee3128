// Where a phrase occurs in the numbered text, as a scan of the whole text would find.

import ./document_array { act_at }
import ./packed_list { item }
import ./vocabulary { section_end }

pub spec fn occurs_at(text: [u32], phrase: [u32], position: Int) -> Bool {
  0 <= position <= text.size and phrase.is_prefix_of(text[position..])
}

pub spec fn uses_in_all(text: [u32], phrase: [u32]) -> Int {
  range_list(0, text.size).count(it => occurs_at(text, phrase, it))
}

// `ends` has the position at which each act ends.
pub spec fn uses_in(text: [u32], ends: [u32], phrase: [u32], place: Int) -> Int {
  range_list(0, text.size).count(it => occurs_at(text, phrase, it) and act_at(ends, it) == place)
}

// Whether that part of the text has no section's end in it, and is all in one act.
pub spec fn is_within_a_section(text: [u32], ends: [u32], start: Int, end: Int) -> Bool {
  every at in start..end {
    item(text, at) != section_end and act_at(ends, at) == act_at(ends, start)
  }
}

// Whether each act's text ends with a mark, if it has any.
pub spec fn are_closed(text: [u32], ends: [u32]) -> Bool {
  every end in ends { end == 0 or text.get(end - 1) == section_end }
}

pub spec fn act_text(text: [u32], ends: [u32], place: Int) -> [u32] {
  (start, end) = (ends.get(place - 1) else 0, ends.get(place) else 0)
  if start <= end <= text.size { text[start..end] } else { [] }
}
