// The part of the index that covers the phrases which begin with some range of words.

import ./answers { is_lowest_first }
import ./concordance { Concordance, common_uses }
import ./document_array { ActFinder }
import ./packed_list { PackedList }
import ./shortlists { Shortlists }
import ./span { Span }
import ./tally { Tally }
import ./wavelet_tree { WaveletTree }

// Each row of the tree costs a wait for memory, so it's quicker to read this many uses, or fewer.
const few_uses = 512

// Longer phrases get no shortlists, since one word over and over would make too many.
const longest_common = 8

pub type Volume { concordance: Concordance, shortlists: Shortlists, tree: WaveletTree }

// Takes the sorted positions of the words from `first_word` on, and where each word's start.
pub fn Volume.new(
  text: PackedList,
  finder: ActFinder,
  first_word: u32,
  take word_bounds: List<u32>,
  take positions: List<u32>,
) -> Volume {
  var sorted = Concordance.new(text, first_word, word_bounds, positions)
  finder.turn_into_acts(edit positions)
  common = sorted.common_phrases(text, common_uses, longest_common)
  sorted.set_bookmarks(text, common)
  lists = Shortlists.new(positions, finder.act_count(), Set.of(common.map(it => it.span)).keys())
  Volume {
    concordance: sorted,
    shortlists: lists,
    tree: WaveletTree.new(positions, finder.act_count()),
  }
}

pub fn Volume.find(self, text: PackedList, phrase: [u32]) -> Span {
  @concordance.find(text, phrase)
}

// The occurrences of one phrase. Each question about them considers only the acts in `wanted`.
pub data Uses { volume: read Volume, finder: read ActFinder, span: Span }

pub fn Uses.top_acts(self, wanted: Span, limit: Size) -> List<Tally> {
  if @span.length() > common_uses
      and @volume.shortlists.top_acts(@span, wanted, limit) is some(best) {
    return best
  }

  if @span.length() <= few_uses { return tally.best_of(@acts(wanted), wanted, limit) }
  @volume.tree.most_frequent(@span, wanted, limit)
}

pub fn Uses.earliest(self, wanted: Span) -> Tally? {
  if @span.length() <= few_uses { return tally.lowest_of(@acts(wanted)) }
  @volume.shortlists.earliest(@span, wanted) else @volume.tree.lowest(@span, wanted)
}

// Returns each act that has both phrases, with its count of this one and then of the other.
pub fn Uses.shared_with(self, other: Uses, wanted: Span) -> List<(Tally, u32)> {
  if min(@span.length(), other.span.length()) > few_uses {
    return @volume.tree.in_both(@span, other.volume.tree, other.span, wanted)
  }

  if @span.length() <= other.span.length() { return other.among(@tallies(wanted)) }
  @among(other.tallies(wanted)).map(((theirs, count)) => (Tally { ..theirs, count }, theirs.count))
}

// Takes another phrase's tallies, oldest first, and returns those whose acts have this phrase too.
fn Uses.among(self, tallies: [Tally]) -> List<(Tally, u32)> {
  proved require is_lowest_first(tallies)

  if tallies.is_empty() { return [] }
  if @span.length() > few_uses { return @volume.tree.among(@span, tallies) }
  ours = @tallies(Span { start: tallies[0].value, end: tallies[tallies.size - 1].value + 1 })
  tallies.filter_map(theirs => {
    nearest = try ours.get(ours.partition_point(it => it.value < theirs.value))
    if nearest.value == theirs.value { (theirs, nearest.count) } else { none }
  })
}

fn Uses.tallies(self, wanted: Span) -> List<Tally> { tally.count_each(@acts(wanted)) }

// Returns the act of each use, so it's only for a phrase that has few.
fn Uses.acts(self, wanted: Span) -> List<u32> {
  require @span.length() <= few_uses

  var found = @volume.concordance.positions_in(@span, @finder.positions_of(wanted))
  @finder.turn_into_acts(edit found)
  found
}
