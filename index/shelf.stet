// The sorted positions and their wavelet tree, cut into volumes by first word as a dictionary is.
// All of a phrase's occurrences are in one volume, and each volume is built by one core.

part proofs/shelf

import parallel
import ./catalog { Place }
import ./document_array { ActFinder, act_at, never_fall }
import ./key_sort
import ./marks { are_words }
import ./occurrences { act_text, are_closed, occurs_at, uses_in }
import ./packed_list { PackedList }
import ./pile { Pile }
import ./scan { Spot, are_spots_at, plain_starts }
import ./span { Span }
import ./suffix_array
import ./vocabulary { section_end }
import ./volume { FoundPhrase, Volume }
import ./whole_order { WholeOrder }

pub const max_size = suffix_array.max_size

// A volume's sort by keys is given up once it has read this many, by either measure.
const keys_per_position = 64
const keys_per_word_of_text = 4

pub type Shelf {
  pub readonly text: PackedList,
  pub readonly finder: ActFinder,
  first_words: List<u32>,
  volumes: List<Volume>,
  pub readonly word_count: ProofOnly<Size>,
}
  claim @word_count <= 1 << @text.width
  claim every it in @volumes { it.is_for(@text, @finder) }
  claim are_closed(@text.numbers, @finder.ends)

// Sizes that change the speed, and never an answer. Tests make them small.
pub data Tuning { least_volume: Size = 1 << 15 }

// Every word of the text is below `word_count`.
pub fn Shelf.new(
  take text: PackedList,
  word_count: Size,
  act_ends: [Size],
  tuning: Tuning,
) -> Shelf {
  require text.size <= max_size, word_count <= Int(1) << text.width
  proved require every end in act_ends { end == 0 or text.numbers.get(end - 1) == section_end }
  claim result.word_count == word_count and result.text.numbers == text.numbers
  claim result.finder.ends.map(it => Size(it)) == act_ends

  finder = ActFinder.new(act_ends)
  var piles = pile.deal(text, word_count, tuning.least_volume)
  var built = List<Volume?>.filled(piles.size, none)
  parallel.each_index(piles.size, at => {
    invariant every later in at..piles.size { piles[later].is_dealt_from(text.numbers) }
    invariant every it in built {
      if it is some(made) { made.is_for(text, finder) }
    }

    built[at] = sort_by_keys(text, finder, edit piles[at])
  })

  if built.any(it => it is none) { sort_the_rest(text, finder, piles, edit built) }

  var volumes = List<Volume>()
  for it in take built { volumes.push(it else panic("a volume wasn't built")) }
  Shelf {
    text,
    finder,
    first_words: piles.map(it => it.words.start),
    volumes,
    word_count: proof_only(word_count),
  }
}

// Returns none if the text repeats itself so much that sorting all its suffixes would be quicker.
fn sort_by_keys(text: PackedList, finder: ActFinder, edit cards: Pile) -> Volume? {
  proved require cards.is_dealt_from(text.numbers)
  claim if result is some(made) { made.is_for(text, finder) }

  var (positions, bounds) = cards.take_positions(proof_only(text.numbers))
  is_mostly_one_word = cards.words.length() == 1 and positions.size > text.size / 2
  if is_mostly_one_word { return none }
  budget = min(keys_per_position * positions.size, keys_per_word_of_text * Int(text.size))
  if not key_sort.sort(text, edit positions, proof_only(cards.words.start), bounds, budget) {
    return none
  }

  Volume.new(text, finder, cards.words.start, bounds, positions)
}

// This takes linear time whatever the text, but most of it is on one core.
fn sort_the_rest(text: PackedList, finder: ActFinder, piles: [Pile], edit built: [Volume?]) {
  proved require every it in built {
    if it is some(made) { made.is_for(text, finder) }
  }

  claim every it in built {
    if it is some(made) { made.is_for(text, finder) }
  }

  whole = WholeOrder.new(text.list())
  built.parallel_each((at, edit slot) => {
    if slot is not none { return }
    range = piles[at].words
    (positions, bounds) = whole.part(range)
    slot = Volume.new(text, finder, range.start, bounds, positions)
  })
}

// Takes the numbers of a phrase's words, and returns none if it's never used.
pub fn Shelf.find(self, take phrase: List<u32>) -> FoundPhrase? {
  require not phrase.is_empty()
  proved require are_words(phrase, @word_count)
  claim if result is some(found) {
    found.are_of(@text.numbers, @finder.ends, phrase)
  } else {
    occurrences.uses_in_all(@text.numbers, phrase) == 0
  }

  its_volume = @volumes[@first_words.partition_point(word => word <= phrase[0]) - 1]
  found = its_volume.find(@text, @finder, phrase)
  if found.span.is_empty() { none } else { found }
}

pub spec fn Shelf.text_of(self, place: Int) -> [u32] {
  act_text(@text.numbers, @finder.ends, place)
}

// Reads through one act, and returns where it uses the phrase, in order.
pub fn Shelf.spots_of(self, phrase: [u32], place: Place) -> List<Spot> {
  claim Int(place) < @finder.ends.size
  claim are_spots_at(result, @text_of(Int(place)), plain_starts(phrase, @text_of(Int(place))))

  part = @finder.positions_of(Span.only(u32(place)))
  scan.spots_of(phrase, List.filled_by(part.length(), at => @text.get(part.start + at)))
}

pub proof fn reading_agrees_with_counting(shelf: Shelf, phrase: [u32], place: Int) {
  require phrase.size > 0, not phrase.has(section_end), 0 <= place < shelf.finder.ends.size
  claim plain_starts(phrase, shelf.text_of(place)).size
    == uses_in(shelf.text.numbers, shelf.finder.ends, phrase, place)

  act_has_its_uses(shelf.text.numbers, shelf.finder.ends, phrase, place, shelf.text.size)
}
