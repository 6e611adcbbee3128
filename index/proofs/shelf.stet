part of shelf

// No use runs over an act's last mark, so reading one act finds as many as a scan of them all does.
proof fn act_has_its_uses(text: [u32], ends: [u32], phrase: [u32], place: Int, done: Int) {
  require never_fall(ends), are_closed(text, ends), 0 <= place < ends.size, 0 <= done <= text.size
  require phrase.size > 0, not phrase.has(section_end)
  decreases done

  spec (part, start) = (act_text(text, ends, place), Int(ends.get(place - 1) else 0))
  claim range_list(0, done).count(it => occurs_at(text, phrase, it) and act_at(ends, it) == place)
    == range_list(0, (done - start).clamp(0, part.size)).count(it => occurs_at(part, phrase, it))

  if done > 0 {
    act_has_its_uses(text, ends, phrase, place, done - 1)
    if start < done <= ends[place] {
      use_ends_before_mark(text, phrase, start, ends[place], done - 1)
    }
  }
}

proof fn use_ends_before_mark(text: [u32], phrase: [u32], start: Int, end: Int, position: Int) {
  require 0 <= start <= position < end <= text.size,
    text[end - 1] == section_end,
    not phrase.has(section_end)
  claim occurs_at(text, phrase, position) == occurs_at(text[start..end], phrase, position - start)
}
