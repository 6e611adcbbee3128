// Where a phrase occurs in the numbered text, as a scan of the whole text would find.

import ./document_array { act_at, never_fall }
import ./packed_list { item }
import ./vocabulary { section_end }

pub spec fn occurs_at(text: [u32], phrase: [u32], position: Int) -> Bool {
  0 <= position <= text.size and phrase.is_prefix_of(text[position..])
}

pub spec fn uses_in_all(text: [u32], phrase: [u32]) -> Int {
  range_list(0, text.size).count(it => occurs_at(text, phrase, it))
}

// `ends` has the position at which each act ends.
pub spec fn uses_in(text: [u32], ends: [u32], phrase: [u32], act: Int) -> Int {
  range_list(0, text.size).count(it => occurs_at(text, phrase, it) and act_at(ends, it) == act)
}

// No occurrence has a section's end in it, and so none runs on into the next act either.
pub proof fn no_use_crosses_an_end(text: [u32], ends: [u32], phrase: [u32], position: Int) {
  require occurs_at(text, phrase, position), not phrase.has(section_end)
  require never_fall(ends), every end in ends { item(text, end - 1) == section_end }
  claim every at in position..position + phrase.size { text[at] != section_end } by {
    prove text[at] == phrase[at - position]
  }

  claim every at in position..position + phrase.size { act_at(ends, at) == act_at(ends, position) }
}
