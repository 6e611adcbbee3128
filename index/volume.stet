// The part of the index that covers the phrases which begin with some range of words.

import ./concordance { Concordance }
import ./document_array { ActFinder }
import ./packed_list { PackedList }
import ./span { Span }
import ./tally { Tally }
import ./wavelet_tree { WaveletTree }

pub type Volume { concordance: Concordance, tree: WaveletTree }

// Takes the sorted positions of the words from `first_word` on, and where each word's start.
pub fn Volume.new(
  text: PackedList,
  finder: ActFinder,
  first_word: u32,
  take word_bounds: List<u32>,
  take positions: List<u32>,
) -> Volume {
  sorted = Concordance.new(text, first_word, word_bounds, positions)
  finder.turn_into_acts(edit positions)
  Volume { concordance: sorted, tree: WaveletTree.new(positions, finder.act_count()) }
}

pub fn Volume.find(self, text: PackedList, phrase: [u32]) -> Span {
  @concordance.find(text, phrase)
}

// The occurrences of one phrase. Each question about them considers only the acts in `wanted`.
pub data Uses { volume: read Volume, span: Span }

pub fn Uses.top_acts(self, wanted: Span, limit: Size) -> List<Tally> {
  @volume.tree.most_frequent(@span, wanted, limit)
}

pub fn Uses.earliest(self, wanted: Span) -> Tally? { @volume.tree.lowest(@span, wanted) }

pub fn Uses.shared_with(self, other: Uses, wanted: Span) -> List<(Tally, u32)> {
  @volume.tree.in_both(@span, other.volume.tree, other.span, wanted)
}
