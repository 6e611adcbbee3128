// The text of all the acts, as one list of numbered words.

import parallel
import ./packed_list { PackedList, width_for }
import ./reader { Reading }
import ./vocabulary { Vocabulary }

// Enough batches to keep the cores busy. Each one's vocabulary has to be merged, so more cost time.
const batch_count = 4

// Words from position `start` on, as their batch numbered them.
type Page { start: Size, batch: Size, numbers: List<u32> }

pub type Transcript {
  pub vocabulary: Vocabulary = Vocabulary.new(),
  pub readonly act_ends: List<Size> = [],  // Where each act ends in the text.
  pub readonly size: Size = 0,
  pages: List<Page> = [],
  renumbered: List<List<u32>> = [],  // For each batch, a table from its numbers to the final ones.
}

// Takes the sections of each act. Batches of acts are read side by side, and then joined.
pub fn Transcript.new(acts: [[Text]]) -> Transcript {
  batches = acts.chunks(acts.size / batch_count + 1).list()
  readings = parallel.map(batches, batch => reader.read_acts(batch))
  var whole = Transcript {}
  for at, reading in take readings { whole.append(batches[at], reading) }
  whole
}

fn Transcript.append(edit self, acts: [[Text]], take reading: Reading) {
  var sections_read = 0
  for sections in acts {
    sections_read += sections.size
    @act_ends.push(@size + (reading.section_ends[..sections_read].last() else 0))
  }

  for numbers in take reading.pages {
    start = @size
    @size += numbers.size
    @pages.push(Page { start, batch: @renumbered.size, numbers })
  }

  if @renumbered.is_empty() {
    @vocabulary = take reading.vocabulary
    @renumbered.push(List.filled_by(@vocabulary.size, number => u32(number)))
  } else {
    @renumbered.push(@vocabulary.add_all(reading.vocabulary))
  }
}

// Returns the whole text, and frees the pages that it was made from.
pub fn Transcript.take_text(edit self) -> PackedList {
  pages = @pages.take()
  PackedList.filled_by(@size, width_for(@vocabulary.size), (start, edit out) => {
    var filled: Size = 0
    for page in pages[pages.partition_point(it => it.start <= start) - 1..] {
      if filled == out.size { break }
      numbers = page.numbers[start + filled - page.start..].first_items(out.size - filled)
      renumber(numbers, @renumbered[page.batch], edit out[filled..filled + numbers.size])
      filled += numbers.size
    }
  })
}

fn renumber(numbers: [u32], renumbered: [u32], edit out: [u32]) {
  require out.size == numbers.size

  for at, number in numbers { out[at] = renumbered[number] }
}
