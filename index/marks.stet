// What it means for a numbered text to have a mark at the end of each section, and nowhere else.

import ./vocabulary { section_end }

pub spec fn marks_in(text: [u32]) -> Int { text.count_of(section_end) }

// Whether the text up to `end` is that many whole sections, each closed by its mark.
pub spec fn closes_sections(text: [u32], end: Int, count: Int) -> Bool {
  0 <= end <= text.size
    and (end == 0 or text[end - 1] == section_end)
    and marks_in(text[..end]) == count
}

pub spec fn are_section_ends(ends: [Size], text: [u32]) -> Bool {
  opaque
  marks_in(text) == ends.size and every at, end in ends { closes_sections(text, end, at + 1) }
}

pub spec fn sections_in(acts: [[Text]]) -> Int { acts.sum(sections => sections.size) }

// Whether each act ends with a mark, and has one for each of its sections.
pub spec fn are_act_ends(ends: [Size], text: [u32], acts: [[Text]]) -> Bool {
  ends.size == acts.size
    and (ends.last() else 0) == text.size
    and every at, end in ends { closes_sections(text, end, sections_in(acts[..at + 1])) }
}

// Whether the numbers are all those of words, in a vocabulary of that size.
pub spec fn are_words(numbers: [u32], word_count: Int) -> Bool {
  every number in numbers { section_end < number < word_count }
}

pub proof fn last_section_ends_text(ends: [Size], text: [u32]) {
  require are_section_ends(ends, text), (text.last() else section_end) == section_end
  claim (ends.last() else 0) == text.size
  claim every at, end in ends { closes_sections(text, end, at + 1) }
}
