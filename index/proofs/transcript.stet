part of transcript

spec fn are_chunks_of(chunks: [Chunk], renumbered: [List<u32>], text: [u32]) -> Bool {
  end_before(chunks, chunks.size) == text.size and every at, chunk in chunks {
    chunk.start == end_before(chunks, at) and chunk.is_part_of(text, renumbered)
  }
}

spec fn end_before(chunks: [Chunk], at: Int) -> Int {
  if chunks.get(at - 1) is some(chunk) { chunk.start + chunk.numbers.size } else { 0 }
}

spec fn Chunk.is_part_of(self, text: [u32], renumbered: [List<u32>]) -> Bool {
  @batch < renumbered.size
    and @start + @numbers.size <= text.size
    and every at in @start..@start + @numbers.size {
      text[at] == item(renumbered[@batch], @numbers[at - @start])
    }
}

spec fn renumbered_by(table: [u32], numbers: [u32]) -> [u32] {
  numbers.map(number => item(table, number))
}

// Whether the later ends and text are the earlier ones, and then those of the acts.
spec fn adds_acts(
  ends: [Size],
  text: [u32],
  later_ends: [Size],
  later_text: [u32],
  acts: [[Text]],
) -> Bool {
  ends.is_prefix_of(later_ends)
    and text.is_prefix_of(later_text)
    and later_ends.size == ends.size + acts.size
    and (if acts.size == 0 { text.size } else { later_ends[later_ends.size - 1] })
      == later_text.size
    and every at in ends.size..later_ends.size {
      closes_sections(
        later_text[text.size..],
        later_ends[at] - text.size,
        sections_in(acts[..at - ends.size + 1]),
      )
    }
}

proof fn act_ends_join(
  ends: [Size],
  text: [u32],
  earlier: [[Text]],
  later_ends: [Size],
  later_text: [u32],
  acts: [[Text]],
) {
  require are_act_ends(ends, text, earlier), adds_acts(ends, text, later_ends, later_text, acts)
  claim are_act_ends(later_ends, later_text, earlier + acts)
}

proof fn renumbering_keeps_ends(ends: [Size], text: [u32], other: [u32], acts: [[Text]]) {
  require are_act_ends(ends, text, acts), other.size == text.size
  require every at, number in text { (number == section_end) == (other[at] == section_end) }
  claim are_act_ends(ends, other, acts)

  prove every end in ends { marks_in(text[..end]) == marks_in(other[..end]) }
}
