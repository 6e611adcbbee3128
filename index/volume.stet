// The part of the index that covers the phrases which begin with some range of words.

part proofs/volume

import ./amount { Amount }
import ./answers {
  are_all_tallies, are_matches, are_shared, is_lowest, is_lowest_first, is_ranking, number_below,
}
import ./catalog { Place }
import ./concordance { Concordance, common_uses }
import ./document_array { ActFinder, act_at, are_acts_of }
import ./occurrences { occurs_at, uses_in, uses_in_all }
import ./packed_list { PackedList }
import ./shortlists { Shortlists }
import ./span { Span }
import ./tally { Tally }
import ./vocabulary { section_end }
import ./wavelet_tree { WaveletTree }

// Each row of the tree costs a wait for memory, so it's quicker to read this many uses, or fewer.
const few_uses = 512

// Longer phrases get no shortlists, since one word over and over would make too many.
const longest_common = 8

pub type Volume {
  pub readonly concordance: Concordance,
  shortlists: Shortlists,
  tree: WaveletTree,
  pub readonly act_ends: ProofOnly<List<u32>>,
}
  // The three ways of answering all have the same act for each position.
  claim are_acts_of(@tree.values, @act_ends, @concordance.positions.numbers)
  claim @shortlists.users == @tree.values

// Takes the sorted positions of the words from `first_word` on, and where each word's start.
pub fn Volume.new(
  text: PackedList,
  finder: ActFinder,
  first_word: u32,
  take word_bounds: List<u32>,
  take positions: List<u32>,
) -> Volume {
  proved require concordance.is_sorted(positions, text.numbers, first_word, word_bounds)
  claim result.is_for(text, finder)

  var sorted = Concordance.new(text, first_word, word_bounds, positions)
  finder.turn_into_acts(edit positions)
  common = sorted.common_phrases(text, common_uses, longest_common)
  sorted.set_bookmarks(text, common)
  lists = Shortlists.new(positions, finder.act_count(), Set.of(common.map(it => it.span)).keys())
  Volume {
    concordance: sorted,
    shortlists: lists,
    tree: WaveletTree.new(positions, finder.act_count()),
    act_ends: proof_only(finder.ends),
  }
}

pub spec fn Volume.is_for(self, text: PackedList, finder: ActFinder) -> Bool {
  identical(@concordance.text, text) and @act_ends == finder.ends
}

pub fn Volume.find(self, text: PackedList, finder: ActFinder, phrase: [u32]) -> FoundPhrase {
  from self, finder
  proved require @is_for(text, finder),
    packed_list.all_fit(phrase, text.width),
    not phrase.has(section_end)
  require not phrase.is_empty()
  claim result.are_of(text.numbers, finder.ends, phrase)

  found = FoundPhrase { volume: self, finder, span: @concordance.find(text, phrase) }
  proof uses_are_of_phrase(found, phrase)
  found
}

// Where a phrase's uses are in its volume. It doesn't list them, and answers questions about them
// by that span. Each question considers only the acts in `wanted`.
pub type FoundPhrase { volume: read Volume, finder: read ActFinder, pub readonly span: Span }
  where span.end <= volume.tree.size
  claim @finder.ends == @volume.act_ends

// The place of each use's act.
pub spec fn FoundPhrase.users(self) -> [u32] { @volume.tree.values[@span.start..@span.end] }

// Whether each act has as many uses here as a scan of the text for the phrase would find.
pub spec fn FoundPhrase.are_of(self, text: [u32], act_ends: [u32], phrase: [u32]) -> Bool {
  @span.length() == uses_in_all(text, phrase) and every place: u32 {
    @users().count_of(place) == uses_in(text, act_ends, phrase, place)
  }
}

pub fn FoundPhrase.top_acts(self, wanted: Span, limit: Amount) -> List<Tally> {
  claim is_ranking(@users(), wanted, limit, result)

  if @span.length() > common_uses
      and @volume.shortlists.top_acts(@span, wanted, limit) is some(best) {
    return best
  }

  if @span.length() <= few_uses { return tally.best_of(@acts(wanted), wanted, limit) }
  @volume.tree.most_frequent(@span, wanted, limit)
}

pub fn FoundPhrase.earliest(self, wanted: Span) -> Tally? {
  claim is_lowest(@users(), wanted, result)

  if @span.length() <= few_uses { return tally.lowest_of(@acts(wanted)) }
  @volume.shortlists.earliest(@span, wanted) else @volume.tree.lowest(@span, wanted)
}

// Returns how many of the uses are in older acts. The place may be just past the newest.
pub fn FoundPhrase.count_before(self, place: Place) -> Size {
  claim result == number_below(@users(), Int(place))

  @volume.tree.count_below(@span, u32(place))
}

// Finds the act of the use that has `ordinal` others before it in reading order.
pub fn FoundPhrase.place_of_use(self, ordinal: Size) -> Place {
  claim number_below(@users(), Int(result)) <= ordinal < number_below(@users(), Int(result) + 1)

  Place(@volume.tree.nth_lowest(@span, ordinal))
}

// Returns each act that has both phrases, with its count of this one and then of the other.
pub fn FoundPhrase.shared_with(self, other: FoundPhrase, wanted: Span) -> List<(Tally, u32)> {
  claim are_shared(@users(), other.users(), wanted, result)

  if min(@span.length(), other.span.length()) > few_uses {
    return @volume.tree.in_both(@span, other.volume.tree, other.span, wanted)
  }

  if @span.length() <= other.span.length() { return other.among(@tallies(wanted)) }
  @among(other.tallies(wanted)).map(((theirs, count)) => (Tally { ..theirs, count }, theirs.count))
}

// Takes another phrase's tallies, oldest first, and returns those whose acts have this phrase too.
fn FoundPhrase.among(self, tallies: [Tally]) -> List<(Tally, u32)> {
  proved require is_lowest_first(tallies)
  claim are_matches(tallies, @users(), result)

  if tallies.is_empty() { return [] }
  if @span.length() > few_uses { return @volume.tree.among(@span, tallies) }
  ours = @tallies(Span { start: tallies[0].value, end: tallies[tallies.size - 1].value + 1 })
  var found = List<(Tally, u32)>()
  for at, theirs in tallies {
    invariant are_matches(tallies[..at], @users(), found)

    count = count_in(ours, theirs.value)
    if count > 0 { found.push((theirs, count)) }
  }

  found
}

fn count_in(tallies: [Tally], place: u32) -> u32 {
  proved require is_lowest_first(tallies)
  claim every it in tallies { it.value != place or it.count == result }
  claim result == 0 or answers.is_listed(tallies, place)

  nearest = tallies.get(tallies.partition_point(it => it.value < place)) else return 0
  if nearest.value == place { nearest.count } else { 0 }
}

fn FoundPhrase.tallies(self, wanted: Span) -> List<Tally> {
  proved require @span.length() <= few_uses
  claim are_all_tallies(@users(), wanted, result)

  tally.count_each(@acts(wanted))
}

// Returns the act of each use, so it's only for a phrase that has few.
fn FoundPhrase.acts(self, wanted: Span) -> List<u32> {
  require @span.length() <= few_uses
  proved require @span.length() <= few_uses
  claim every place in result { wanted.has(place) }
  claim every place: u32 {
    if wanted.has(place) { result.count_of(place) == @users().count_of(place) }
  }

  part = @finder.positions_of(wanted)
  var found = @volume.concordance.positions_in(@span, part)
  @finder.turn_into_acts(edit found)
  spec positions = @volume.concordance.positions.numbers[@span.start..@span.end]
  proof picking_positions_picks_acts(@finder.ends, positions, @users(), part, wanted, found)
  found
}
