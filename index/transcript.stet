// The text of all the acts, as one list of numbered words.

import parallel
import ./vocabulary { Vocabulary, section_end }
import ./words { each_word }

// Enough batches to keep the cores busy. Each one's vocabulary has to be merged, so more cost time.
const batch_count = 16

pub data Transcript {
  vocabulary: Vocabulary = Vocabulary.new(),
  text: List<u32> = [],
  act_ends: List<Size> = [],  // Where each act ends in `text`.
}

// Takes the sections of each act. Batches of acts are read side by side, and then joined.
pub fn Transcript.new(acts: [[Text]]) -> Transcript {
  batch_size = acts.size / batch_count + 1
  parts = parallel.map(acts.chunks(batch_size).list(), batch => {
    var part = Transcript {}
    for sections in batch { part.add_act(sections) }
    part
  })

  var whole = Transcript {}
  whole.text.reserve(parts.sum(part => part.text.size))
  for part in take parts { whole.append(part) }
  whole
}

fn Transcript.add_act(edit self, sections: [Text]) {
  for section in sections {
    each_word(section, word => @text.push(@vocabulary.add(word)))
    @text.push(section_end)
  }

  @act_ends.push(@text.size)
}

fn Transcript.append(edit self, other: Transcript) {
  for end in other.act_ends { @act_ends.push(@text.size + end) }
  renumbered = @vocabulary.add_all(other.vocabulary)
  for number in other.text { @text.push(renumbered[number]) }
}
