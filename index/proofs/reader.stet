part of reader

spec fn are_missed(missed: [u32], numbers: [u32], end: Int) -> Bool {
  end <= 1 << 32 and rise_to(missed, end) and every run: u32 {
    missed.has(run) == (run < end and numbers.get(run) == unknown)
  }
}

// Whether the starts are in order, and include each end of a section below `end`, but no space.
spec fn are_starts(starts: [u32], bytes: [u8], end: Int) -> Bool {
  end <= 1 << 32 and rise_to(starts, bytes.size) and every position: u32 {
    if starts.has(position) {
      bytes.get(position) != ' '
    } else {
      not (lead_in <= position < end and is_end(bytes, position) and bytes.get(position - 1) == ' ')
    }
  }
}

proof fn window_adds_positions(before: [u32], after: [u32], mask: u64, at: Int) {
  require adds_positions(before, after, mask >> lead_in, at + lead_in, 64), runs.is_decided(mask)
  require rise_to(before, at + lead_in)
  claim every position: u32 {
    after.has(position) == (before.has(position) or has_bit(mask, position - at))
  }

  claim rise_to(after, at + lead_in + runs.decided_bytes)
}

proof fn window_adds_starts(before: [u32], after: [u32], mask: u64, bytes: [u8], at: Int) {
  require adds_positions(before, after, mask >> lead_in, at + lead_in, 64),
    0 <= at,
    at + 64 <= min(bytes.size, 1 << 32)
  require runs.are_start_bits(mask, bytes[at..at + 64]),
    rise_to(before, at + lead_in),
    are_starts(before, bytes, at + lead_in)

  spec end = at + lead_in + runs.decided_bytes
  claim rise_to(after, end) and are_starts(after, bytes, end)
}

spec fn is_end(bytes: [u8], at: Int) -> Bool { bytes.get(at) == end_byte }

spec fn ends_among(starts: [u32], bytes: [u8]) -> Int {
  starts.count(start => is_end(bytes, start))
}

// Whether each end of a section comes after a space, and so will start a run.
spec fn is_buffer(bytes: [u8]) -> Bool {
  bytes.size >= lead_in
    and bytes[0] == ' '
    and bytes[1] == ' '
    and bytes[bytes.size - 1] == ' '
    and every at in 1..bytes.size { bytes[at] != end_byte or bytes[at - 1] == ' ' }
}

proof fn each_end_starts_a_run(starts: [u32], bytes: [u8], end: Int) {
  require 0 <= end <= min(bytes.size, 1 << 32), rise_to(starts, end)
  require every at in 0..end {
    if is_end(bytes, at) { starts.has(u32(at)) }
  }

  claim ends_among(starts, bytes) == bytes[..end].count_of(end_byte)

  if starts.last() is some(last) {
    each_end_starts_a_run(starts[..starts.size - 1], bytes, last)
    prove every at in last + 1..end { not is_end(bytes, at) }
  }
}

proof fn runs_match_buffer(starts: [u32], buffer: [u8], padded: [u8]) {
  require is_buffer(buffer),
    buffer.is_prefix_of(padded),
    every at in buffer.size..padded.size { padded[at] == ' ' }
  require are_starts(starts, padded, buffer.size)
  claim ends_among(starts, padded) == buffer.count_of(end_byte)
  claim if buffer.size == lead_in { starts.size == 0 }
  claim if is_end(buffer, buffer.size - 2) { starts.last() is some(last) and is_end(padded, last) }

  each_end_starts_a_run(starts, padded, buffer.size)
}

// Whether the run's guess is in the vocabulary, and is no word if the run ends a section.
spec fn Reader.is_guessed(self, run: Int) -> Bool {
  0 <= run < min(@starts.size, @numbers.size)
    and @numbers[run] < @reading.vocabulary.size
    and if is_end(@buffer, @starts[run]) { @keys.has_no_key(run) and @numbers[run] == unknown }
}

proof fn guesses_are_words(reader: Reader, count: Int, misses: Int, at: Int, start: Int, end: Int) {
  require 0 <= at <= misses <= reader.missed.size,
    0 <= count <= min(reader.numbers.size, reader.starts.size)
  require are_missed(reader.missed[..misses], reader.numbers[..count], count)
  require every run in 0..count { reader.is_guessed(run) }
  require start == if at == 0 { 0 } else { reader.missed[at - 1] + 1 }
  require end == if at == misses { count } else { Int(reader.missed[at]) }
  claim start <= end <= count
    and are_words(reader.numbers[start..end], reader.reading.vocabulary.size)
  claim start == end or not is_end(reader.buffer, reader.starts[end - 1])
  claim ends_among(reader.starts[..end], reader.buffer)
    == ends_among(reader.starts[..start], reader.buffer)
}

spec fn Reading.has_more_words_than(self, before: Reading) -> Bool {
  @vocabulary.size >= before.vocabulary.size
    and @chunks == before.chunks
    and @size == before.size
    and @section_ends == before.section_ends
}

// Whether `text` is the earlier reading's, and then has the marks of the runs at `starts`.
spec fn Reading.follows(self, before: Reading, text: [u32], bytes: [u8], starts: [u32]) -> Bool {
  @section_ends.size == before.section_ends.size + ends_among(starts, bytes)
    and if starts.last() is some(last) {
      not is_end(bytes, last) or is_closed(text)
    } else {
      text == before.text()
    }
}

spec fn Reader.is_sound(self) -> Bool { @reading.is_sound() and is_buffer(@buffer) }

spec fn Reader.section_count(self) -> Int {
  @reading.section_ends.size + @buffer.count_of(end_byte)
}

spec fn Reader.is_closed(self) -> Bool {
  is_end(@buffer, @buffer.size - 2) or (@buffer.size == lead_in and is_closed(@reading.text()))
}

proof fn text_has_no_end_byte(text: Str) {
  claim every byte in text.bytes { byte != end_byte }
  claim text.bytes.count_of(end_byte) == 0

  prove is_utf8(text.bytes)
  prove every at in 0..text.size { text[at] != end_byte } by { unfold is_utf8(text.bytes) }
}
