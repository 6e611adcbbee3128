// The text of all the acts, as one list of numbered words.

import ./vocabulary { Vocabulary, section_end }
import ./words { each_word }

pub data Transcript {
  vocabulary: Vocabulary = Vocabulary.new(),
  text: List<u32> = [],
  act_ends: List<Size> = [],  // Where each act ends in `text`.
}

pub fn Transcript.add_act(edit self, sections: [Text]) {
  for section in sections {
    each_word(section, word => @text.push(@vocabulary.add(word)))
    @text.push(section_end)
  }

  @act_ends.push(@text.size)
}
