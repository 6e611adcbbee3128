// Turns sections into numbered words, a few thousand bytes at a time.

import masks
import cpu/filters
import ./runs { lead_in }
import ./vocabulary { Vocabulary, section_end, unknown }
import ./word_key { WordKeys, no_key }
import ./words { each_word }

// Small enough that every step finds the last one's work in the cache.
const buffer_size = 4096

// Room after the end of each list, so that a whole vector can be read or written there.
const margin = 128

// Stands for the end of a section. UTF-8 never has this byte.
const end_byte: u8 = 0xff

// The numbered words come in pages, so that a growing list is never copied.
pub data Reading {
  vocabulary: Vocabulary = Vocabulary.new(),
  pages: List<List<u32>> = [],
  section_ends: List<Size> = [],  // The number of words and marks up to each section's end.
  size: Size = 0,
}

type Reader {
  reading: Reading = Reading {},
  buffer: List<u8> = List.filled(lead_in, ' '),  // Text that waits to be numbered.

  // These have an entry for each run in the buffer.
  starts: List<u16> = [],
  ends: List<u16> = [],
  keys: WordKeys = WordKeys.new(),
  numbers: List<u32> = [],
  missed: List<u16> = [],
}

// Takes the sections of each act.
pub fn read_acts(acts: [[Text]]) -> Reading {
  var reader = Reader {}
  for sections in acts {
    for at, section in sections {
      if sections.get(at + 4) is some(ahead) {
        for offset in 0..min(ahead.size, 512) by 64 { ahead.bytes.prefetch(offset) }
      }

      reader.add_section(section)
    }
  }

  reader.flush()
  reader.reading
}

fn Reader.add_section(edit self, section: Str) {
  var rest = section
  while rest.size > buffer_size {
    if rest.bytes[..buffer_size].find_last(' ') is some(space) {
      @add_bytes(rest[..space])
      rest = rest[space + 1..]
    } else {
      space = rest.find_or_end(' ')
      @add_unbuffered(rest[..space])
      rest = rest[space..]
    }
  }

  @add_bytes(rest)
  @buffer.extend([end_byte, ' '])
}

fn Reader.add_bytes(edit self, bytes: [u8]) {
  if @buffer.size + bytes.size > buffer_size { @flush() }
  @buffer.extend(bytes)
  @buffer.push(' ')
}

fn Reader.add_unbuffered(edit self, text: Str) {
  @flush()
  var page = List<u32>()
  each_word(text, word => page.push(@reading.vocabulary.add(word)))
  @reading.add_page(page)
}

fn Reading.add_page(edit self, take page: List<u32>) {
  @size += page.size
  @pages.push(page)
}

fn Reader.flush(edit self) {
  size = @buffer.size
  @buffer.grow_by(margin, ' ')
  @starts.grow_to(size + margin, 0)
  @ends.grow_to(size + margin, 0)
  count = find_runs(@buffer, size, edit @starts, edit @ends)

  @numbers.grow_to(count + margin, unknown)
  @missed.grow_to(count + margin, 0)

  // allow(slow-guard): its check is one vector pass over a few hundred numbers.
  @keys.load(@buffer, @starts[..count], @ends[..count])
  @reading.vocabulary.guess_numbers(@keys, edit @numbers[..count])
  misses = find_missed(@numbers, count, edit @missed)
  @reading.add_page(@finish_page(count, misses))
  @buffer.truncate(lead_in)
}

// Numbers the runs that were missed. Each may have any number of words.
fn Reader.finish_page(edit self, count: Size, misses: Size) -> List<u32> {
  var page = List<u32>(), copied: Size = 0
  page.reserve_exact(count + count / 32)
  for run in @missed[..misses] { @reading.vocabulary.prefetch(@keys.at(run)) }
  for run in @missed[..misses] {
    page.extend(@numbers[copied..run])
    copied = Int(run) + 1
    key = @keys.at(run)
    if key != no_key {
      page.push(@reading.vocabulary.add_key(key))
    } else if @buffer[@starts[run]] == end_byte {
      page.push(section_end)
      @reading.section_ends.push(@reading.size + page.size)
    } else {
      text = @buffer[@starts[run]..@ends[run]].utf8() else panic("a run ended inside a character")
      each_word(text, word => page.push(@reading.vocabulary.add(word)))
    }
  }

  page.extend(@numbers[copied..count])
  page
}

// Writes where each run in the first `size` bytes starts and ends, and returns how many there are.
simd fn find_runs(bytes: [u8], size: Size, edit starts: [u16], edit ends: [u16]) -> Size {
  var start_count = 0, end_count = 0
  for at in 0..size by runs.decided_bytes {
    (start_bits, end_bits) = runs.edges(bytes[at..at + 64])
    start_count = append_places(start_bits, u16(at), edit starts, start_count)
    end_count = append_places(end_bits, u16(at), edit ends, end_count)
  }

  start_count
}

// Writes the places of a mask's set bits from `places[count]` on, and returns the new count.
inline fn append_places(mask: u64, first: u16, edit places: [u16], count: Int) -> Int {
  require first <= 2 * buffer_size

  var low = [u16(0); 32], high = [u16(0); 32]
  for k in 0..32 { low[k] = first + u16(k) }
  for k in 0..32 { high[k] = first + 32 + u16(k) }
  middle = filters.append_selected_u16(low, mask & 0xffff_ffff, edit places, count)
  filters.append_selected_u16(high, mask >> 32, edit places, middle)
}

// Lists the runs whose numbers are still unknown, and returns how many those are.
simd fn find_missed(numbers: [u32], count: Size, edit missed: [u16]) -> Size {
  var misses = 0
  for at in 0..count by 64 {
    window = numbers[at..at + 64]
    in_use = u64.max_value() >> max(at + 64 - count, 0)
    unknowns = masks.bitmask_x64(k => window[k] == unknown)
    misses = append_places(unknowns & in_use, u16(at), edit missed, misses)
  }

  misses
}
