// Turns sections into numbered words, a few thousand bytes at a time.

part proofs/reader

import masks
import ./marks { are_section_ends, are_words, sections_in }
import ./bit_positions { adds_positions, append_positions, rise_to }
import ./runs { lead_in }
import ./vocabulary { Vocabulary, section_end, unknown }
import ./word_key { WordKey, WordKeys, no_key }

// Small enough that every step finds the last one's work in the cache.
const buffer_size = 4096

// Room after the end of each list, so that a whole vector can be read or written there.
const margin = 128

// Stands for the end of a section. UTF-8 never has this byte.
const end_byte: u8 = 0xff

// The numbered words come in chunks, so that a growing list is never copied.
pub data Reading {
  vocabulary: Vocabulary = Vocabulary.new(),
  chunks: List<List<u32>> = [],
  section_ends: List<Size> = [],  // The number of words and marks up to each section's end.
  size: Size = 0,
}

pub spec fn Reading.text(self) -> [u32] { @chunks.flat_map(chunk => chunk) }

// Whether the reading's section ends and vocabulary are right for that text.
pub spec fn Reading.describes(self, text: [u32]) -> Bool {
  are_section_ends(@section_ends, text) and every number in text { number < @vocabulary.size }
}

pub spec fn Reading.is_sound(self) -> Bool { @size == @text().size and @describes(@text()) }

pub spec fn is_closed(text: [u32]) -> Bool { (text.last() else section_end) == section_end }

// Whether it has one mark for each section of those acts, and no word after the last.
pub spec fn Reading.is_of(self, acts: [[Text]]) -> Bool {
  @is_sound() and @section_ends.size == sections_in(acts) and is_closed(@text())
}

// Takes the acts that were read, and returns where each ends.
pub fn Reading.act_ends(self, acts: [[Text]]) -> List<Size> {
  proved require @is_of(acts)
  claim marks.are_act_ends(result, @text(), acts)

  proof marks.last_section_ends_text(@section_ends, @text())
  var ends = List<Size>(), sections_read = 0
  for at, sections in acts {
    invariant sections_read == sections_in(acts[..at])
      and 0 <= sections_read <= @section_ends.size
      and ends.size == at

    sections_read += sections.size
    ends.push(@section_ends[..sections_read].last() else 0)
  }

  ends
}

type Reader {
  reading: Reading = Reading {},
  buffer: List<u8> = List.filled(lead_in, ' '),  // Text that waits to be numbered.

  // These have an entry for each run in the buffer.
  starts: List<u32> = [],
  ends: List<u32> = [],
  keys: WordKeys = WordKeys.new(),
  numbers: List<u32> = [],
  missed: List<u32> = [],
}

// Takes the sections of each act.
pub fn read_acts(acts: [[Text]]) -> Reading {
  claim result.is_of(acts)

  var reader = Reader {}
  for done, sections in acts {
    invariant reader.is_sound()
      and reader.is_closed()
      and reader.section_count() == sections_in(acts[..done])

    for at, section in sections {
      invariant reader.is_sound()
        and reader.is_closed()
        and reader.section_count() == sections_in(acts[..done]) + at

      if sections.get(at + 4) is some(ahead) {
        for offset in 0..min(ahead.size, 512) by 64 { ahead.bytes.prefetch(offset) }
      }

      reader.add_section(section)
    }
  }

  reader.flush()
  reader.reading
}

fn Reader.add_section(edit self, section: Str) {
  proved require @is_sound()
  claim @is_sound() and @is_closed() and @section_count() == (old self).section_count() + 1

  var rest = section
  while rest.size > buffer_size {
    if rest.bytes[..buffer_size].find_last(' ') is some(space) {
      @add_bytes(rest[..space])
      rest = rest[space + 1..]
    } else {
      space = rest.find_or_end(' ')
      @add_unbuffered(rest[..space])
      rest = rest[space..]
    }
  }

  @add_bytes(rest)
  @buffer.extend([end_byte, ' '])
}

fn Reader.add_bytes(edit self, text: Str) {
  proved require @is_sound()
  claim @is_sound() and @section_count() == (old self).section_count()

  if @buffer.size + text.size > buffer_size { @flush() }
  proof text_has_no_end_byte(text)
  @buffer.extend(text)
  @buffer.push(' ')
}

fn Reader.add_unbuffered(edit self, text: Str) {
  proved require @is_sound()
  claim @is_sound() and @section_count() == (old self).section_count()

  @flush()
  var chunk = List<u32>()
  @reading.add_words(text, edit chunk)
  @reading.add_chunk(chunk)
}

fn Reading.add_chunk(edit self, take chunk: List<u32>) {
  proved require @size == @text().size, @describes(@text() + chunk)
  claim @text() == (old self).text() + chunk and @is_sound()

  @size += chunk.size
  @chunks.push(chunk)
}

fn Reader.flush(edit self) {
  proved require @is_sound()
  claim @is_sound()
    and @buffer == [' ', ' ']
    and @reading.section_ends.size == (old self).section_count()
  claim if (old self).is_closed() { is_closed(@reading.text()) }

  size = @buffer.size
  @buffer.grow_by(margin, ' ')
  @starts.grow_to(size + margin, 0)
  @ends.grow_to(size + margin, 0)
  count = find_runs(@buffer, size, edit @starts, edit @ends)
  proof runs_match_buffer(@starts[..count], old @buffer, @buffer)

  @numbers.grow_to(count + margin, unknown)
  @missed.grow_to(count + margin, 0)

  // allow(slow-guard): its checks are vector passes over a few hundred numbers.
  @keys.load(@buffer, @starts[..count], @ends[..count])
  @reading.vocabulary.guess_numbers(@keys, edit @numbers[..count])
  misses = find_missed(@numbers, count, edit @missed)
  @add_runs(count, misses)
  @buffer.truncate(lead_in)
}

// Numbers the runs that were missed. Each may have any number of words.
fn Reader.add_runs(edit self, count: Size, misses: Size) {
  proved require @reading.is_sound(),
    count <= @starts.size,
    count <= @numbers.size,
    misses <= @missed.size
  proved require are_missed(@missed[..misses], @numbers[..count], count)
  proved require every run in 0..count { @is_guessed(run) }
  claim @reading.is_sound() and @buffer == old @buffer
  claim @reading.follows(old @reading, @reading.text(), @buffer, (old @starts)[..count])

  var chunk = List<u32>(), copied: Size = 0
  chunk.reserve_exact(count + count / 32)
  for run in @missed[..misses] { @reading.vocabulary.prefetch(@keys.at(run)) }
  for at, run in @missed[..misses] {
    invariant @reading.vocabulary.size >= old @reading.vocabulary.size
    invariant @reading.follows(old @reading, @reading.text() + chunk, @buffer, @starts[..copied])

    proof guesses_are_words(old self, count, misses, at, copied, run)
    @reading.copy_words(@numbers[copied..run], edit chunk)
    copied = Int(run) + 1
    key = @keys.at(run)
    if key != no_key {
      @reading.add_key(key, edit chunk)
    } else if @buffer[@starts[run]] == end_byte {
      @reading.close_section(edit chunk)
    } else {
      text = @buffer[@starts[run]..@ends[run]].utf8() else panic("a run ended inside a character")
      @reading.add_words(text, edit chunk)
    }
  }

  proof guesses_are_words(old self, count, misses, misses, copied, count)
  @reading.copy_words(@numbers[copied..count], edit chunk)
  @reading.add_chunk(chunk)
}

// Each of these adds to `chunk`, which will be the reading's next.
inline fn Reading.copy_words(self, numbers: [u32], edit chunk: List<u32>) {
  proved require @describes(@text() + chunk), are_words(numbers, @vocabulary.size)
  claim chunk == old chunk + numbers and @describes(@text() + chunk)

  chunk.extend(numbers)
}

inline fn Reading.add_key(edit self, key: WordKey, edit chunk: List<u32>) {
  proved require @describes(@text() + chunk), key != no_key
  claim @describes(@text() + chunk) and @has_more_words_than(old self)

  chunk.push(@vocabulary.add_key(key))
}

fn Reading.add_words(edit self, text: Str, edit chunk: List<u32>) {
  proved require @describes(@text() + chunk)
  claim @describes(@text() + chunk) and @has_more_words_than(old self)

  @vocabulary.add_each(text, edit chunk)
}

inline fn Reading.close_section(edit self, edit chunk: List<u32>) {
  proved require @describes(@text() + chunk), @size == @text().size
  claim chunk == old chunk + [section_end] and @describes(@text() + chunk)
  claim @section_ends.size == old @section_ends.size + 1

  chunk.push(section_end)
  end: Size = @size + chunk.size
  @section_ends.push(end)
}

// Writes where each run in the first `size` bytes starts and ends, and returns how many there are.
simd fn find_runs(bytes: [u8], size: Size, edit starts: [u32], edit ends: [u32]) -> Size {
  claim result <= starts.size and are_starts(starts[..result], bytes, size)

  var start_count = 0, end_count = 0
  spec var done = lead_in
  for at in 0..size by runs.decided_bytes {
    invariant done == at + lead_in

    (start_bits, end_bits) = runs.edges(bytes[at..at + 64])
    first = u32(at + lead_in)
    spec (earlier_starts, earlier_ends) = (starts[..start_count], ends[..end_count])
    start_count = append_positions(start_bits >> lead_in, first, edit starts, start_count)
    end_count = append_positions(end_bits >> lead_in, first, edit ends, end_count)
    proof window_adds_positions(earlier_ends, ends[..end_count], end_bits, at)
    proof window_adds_starts(earlier_starts, starts[..start_count], start_bits, bytes, at)
    spec done += runs.decided_bytes
  }

  start_count
}

// Lists the runs whose numbers are still unknown, and returns how many those are.
simd fn find_missed(numbers: [u32], count: Size, edit missed: [u32]) -> Size {
  require count <= numbers.size
  claim result <= missed.size and are_missed(missed[..result], numbers[..count], count)

  var misses = 0
  spec var done = 0
  for at in 0..count by 64 {
    invariant done == at

    window = numbers[at..at + 64]
    in_use = u64.max_value() >> max(at + 64 - count, 0)
    unknowns = masks.bitmask_x64(k => window[k] == unknown)
    prove every k in 0..64 {
      has_bit(unknowns & in_use, k) == (at + k < count and window[k] == unknown)
    }

    misses = append_positions(unknowns & in_use, u32(at), edit missed, misses)
    prove every run in missed[..misses] { missed[..misses].has(run) and run < count }
    spec done += 64
  }

  misses
}
