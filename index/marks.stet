// What it means for a numbered text to have a mark at the end of each section, and nowhere else.

import ./vocabulary { section_end }

pub spec fn marks_in(text: [u32]) -> Int { text.count_of(section_end) }

// Whether the text up to `end` is that many whole sections, each closed by its mark.
pub spec fn closes_sections(text: [u32], end: Int, count: Int) -> Bool {
  0 <= end <= text.size
    and (end == 0 or text[end - 1] == section_end)
    and marks_in(text[..end]) == count
}

pub spec fn are_section_ends(ends: [Size], text: [u32]) -> Bool {
  opaque
  marks_in(text) == ends.size and every at, end in ends { closes_sections(text, end, at + 1) }
}

pub spec fn sections_in(acts: [[Text]]) -> Int { acts.sum(sections => sections.size) }

// Whether each act ends with a mark, and has one for each of its sections.
pub spec fn are_act_ends(ends: [Size], text: [u32], acts: [[Text]]) -> Bool {
  ends.size == acts.size
    and (ends.last() else 0) == text.size
    and every at, end in ends { closes_sections(text, end, sections_in(acts[..at + 1])) }
}

// Whether the numbers are all those of words, in a vocabulary of that size.
pub spec fn are_words(numbers: [u32], word_count: Int) -> Bool {
  every number in numbers { section_end < number < word_count }
}

pub proof fn closed_sections_stay(text: [u32], more: [u32], end: Int, count: Int) {
  require closes_sections(text, end, count)
  claim closes_sections(text + more, end, count)

  prove (text + more)[..end] == text[..end]
}

pub proof fn closed_sections_add_up(
  text: [u32],
  count: Int,
  more: [u32],
  end: Int,
  more_count: Int,
) {
  require closes_sections(text, text.size, count), closes_sections(more, end, more_count)
  claim closes_sections(text + more, text.size + end, count + more_count)

  prove (text + more)[..text.size + end] == text + more[..end]
}

pub proof fn words_end_no_section(ends: [Size], text: [u32], longer: [u32], word_count: Int) {
  require are_section_ends(ends, text),
    text.is_prefix_of(longer),
    are_words(longer[text.size..], word_count)
  claim are_section_ends(ends, longer)

  words = longer[text.size..]
  unfold are_section_ends(ends, text)
  prove longer == text + words and marks_in(words) == 0
  prove every at, end in ends { closes_sections(longer, end, at + 1) } by {
    closed_sections_stay(text, words, end, at + 1)
  }

  unfold are_section_ends(ends, longer)
}

pub proof fn mark_ends_section(ends: [Size], text: [u32], end: Size) {
  require are_section_ends(ends, text), end == text.size + 1
  claim are_section_ends(ends + [end], text + [section_end])

  unfold are_section_ends(ends, text)
  prove every at, it in ends { closes_sections(text + [section_end], it, at + 1) } by {
    closed_sections_stay(text, [section_end], it, at + 1)
  }

  unfold are_section_ends(ends + [end], text + [section_end])
}

pub proof fn last_section_ends_text(ends: [Size], text: [u32]) {
  require are_section_ends(ends, text), (text.last() else section_end) == section_end
  claim (ends.last() else 0) == text.size
  claim every at, end in ends { closes_sections(text, end, at + 1) }

  unfold are_section_ends(ends, text)
  last = ends.last() else 0
  prove text == text[..last] + text[last..] and marks_in(text[last..]) == 0
  count_of_positive(text[last..], section_end)
}
