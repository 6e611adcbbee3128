// The text of all the acts, as one list of numbered words.

import parallel
import ./reader { Reading }
import ./vocabulary { Vocabulary }

// Enough batches to keep the cores busy. Each one's vocabulary has to be merged, so more cost time.
const batch_count = 4

pub data Transcript {
  vocabulary: Vocabulary = Vocabulary.new(),
  text: List<u32> = [],
  act_ends: List<Size> = [],  // Where each act ends in `text`.
}

// Takes the sections of each act. Batches of acts are read side by side, and then joined.
pub fn Transcript.new(acts: [[Text]]) -> Transcript {
  batches = acts.chunks(acts.size / batch_count + 1).list()
  readings = parallel.map(batches, batch => reader.read_acts(batch))
  var whole = Transcript {}
  whole.text.reserve(readings.sum(reading => reading.size))
  for at, reading in readings { whole.append(batches[at], reading) }
  whole
}

fn Transcript.append(edit self, acts: [[Text]], reading: Reading) {
  var sections_read = 0
  for sections in acts {
    sections_read += sections.size
    @act_ends.push(@text.size + (reading.section_ends[..sections_read].last() else 0))
  }

  renumbered = @vocabulary.add_all(reading.vocabulary)
  for page in reading.pages {
    for number in page { @text.push(renumbered[number]) }
  }
}
