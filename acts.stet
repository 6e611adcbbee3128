// An index that ranks acts by how often they use a phrase, without visiting each occurrence.
//
// Every word position is sorted by the text that follows it, so a phrase's occurrences are one span
// of that order. A wavelet tree records each position's act, and answers questions about a span.
//
// A phrase is matched by whole words, within one section. Case and punctuation are ignored.

pub module

part paging, promises, proofs/acts, proofs/pages

import ./index/amount
import ./index/answers
import ./index/archive { Archive }
import ./index/catalog { Catalog, Place }
import ./index/marks
import ./index/occurrences
import ./index/passage { Framing, Passage, Quotation }
import ./index/scan { Spot }
import ./index/shelf { Shelf, Tuning }
import ./index/shortening { Typed }
import ./index/span { Span }
import ./index/tally { Tally }
import ./index/transcript { Transcript }
import ./index/vocabulary { Vocabulary }
import ./index/volume { FoundPhrase }
import ./index/words { extents }

// An act has a `title`, a `year` and a list of `sections`. Only the sections are searched.
pub type Act = catalog.Act

// The years from `first` to `last`, including both. `Years { first: 1950 }` is 1950 and later.
pub type Years = catalog.Years

// An act that uses a phrase `count` times. `act` is its position in the list given to `Index.new`.
pub data Hit { act: Size, title: Str, year: Int, count: Size }

// An act that uses two phrases, with the number of times that it uses each.
pub data SharedHit { act: Size, title: Str, year: Int, first_count: Size, second_count: Size }

// A section that uses a phrase `count` times. `section` is its position in its act.
pub data SectionHit { section: Size, count: Size }

// Any number from 0 up.
pub type Amount = amount.Amount

// The acts that a page is taken from: those of some years, or the one at a position in the list.
pub type Scope = years(Years) | act(Int)

// The `text` on one side of a use. If it `is_cut`, the section has more words on that side.
pub type Side = passage.Side

// One use of a phrase, as it was typed. `text` is its section's bytes from `start` up to `end`.
pub data Use {
  act: Size,
  title: Str,
  year: Int,
  section: Size,
  start: Size,
  end: Size,
  before: Side,
  text: Str,
  after: Side,
}

// `total` counts all the uses in the scope, whether or not they're on this page.
pub data Page { total: Size, uses: List<Use> }

// The phrase was empty, or had only spaces and punctuation, which aren't indexed.
pub data NoWords {}

NoWords is Shown {
  fn text(self) -> Text { "the phrase has no words" }
}

// The list given to `Index.new` had no act at that position.
pub data NoSuchAct { act: Int }

NoSuchAct is Shown {
  fn text(self) -> Text { "act {@act} isn't in the list" }
}

// The acts have more words and sections than the index has positions for.
pub data TooLarge { limit: Size }

TooLarge is Shown {
  fn text(self) -> Text {
    "the acts have over {@limit.with_commas()} words and sections"
  }
}

pub type Index { catalog: Catalog, vocabulary: Vocabulary, shelf: Shelf, archive: Archive }
  claim @shelf.word_count == @vocabulary.size
  claim @shelf.finder.ends.size == @catalog.entries.size

// Indexes the acts, which can be in any order. Of two in the same year, the first counts as older.
pub fn Index.new(acts: [Act]) -> Index fails TooLarge {
  claim if succeeds { result.is_of(acts) }
  claim if succeeds { result.shelf.text.size == text_size(acts) }

  // The limit is README.md's. It's written out here, so that the code can't lower it.
  claim fails == (text_size(acts) > 2_147_483_647)

  build(acts, shelf.max_size)
}

fn build(acts: [Act], limit: Size, tuning: Tuning = Tuning {}) -> Index fails TooLarge {
  claim if succeeds { result.is_of(acts) }
  claim if succeeds { result.shelf.text.size == text_size(acts) }
  claim fails == (text_size(acts) > limit)

  by_age = Catalog.new(acts)
  whole = transcribe(acts, by_age)
  if whole.size > limit { fail TooLarge { limit } }

  act_ends = copy whole.act_ends
  (text, words) = whole.finish()
  volumes = Shelf.new(text, words.size, act_ends, tuning)

  // This comes last, so that it can use the memory that the sort has freed.
  originals = Archive.new(sections_by_age(acts, by_age))
  Index { catalog: by_age, vocabulary: words, shelf: volumes, archive: originals }
}

fn transcribe(acts: [Act], by_age: Catalog) -> Transcript {
  Transcript.new(sections_by_age(acts, by_age))
}

fn sections_by_age(acts: [Act], by_age: Catalog) -> List<[Text]> {
  from acts

  by_age.entries.map(entry => acts[entry.act].sections[..])
}

// Returns the number of times that the phrase is used, in all the acts together.
pub fn Index.count(self, phrase: Str) -> Size fails NoWords {
  spec words = @vocabulary.look_up(phrase)
  claim if words?.size == 0 { fails } else { succeeds and result == @all_uses(words) }

  found = @find(phrase) else return 0
  found.span.length()
}

// Returns up to `limit` acts that use the phrase, most uses first, and oldest first in a tie.
pub fn Index.top_acts(self, phrase: Str, limit: Amount, years: Years = Years {}) -> List<Hit>
    fails NoWords {
  spec words = @vocabulary.look_up(phrase)
  claim if words?.size == 0 { fails } else { succeeds and @is_ranking(words, years, limit, result) }

  found = @find(phrase) else return []
  wanted = @catalog.passed_in(years)
  best = found.top_acts(wanted, limit)
  hits = best.map(tally => @hit(tally))
  proof ranked_tallies_rank_acts(self, words, years, found.users(), wanted, limit, best, hits)
  hits
}

// Returns the oldest act that uses the phrase, or none if no act of those years does.
pub fn Index.earliest_use(self, phrase: Str, years: Years = Years {}) -> Hit? fails NoWords {
  spec words = @vocabulary.look_up(phrase)
  claim if words?.size == 0 { fails } else { succeeds and @is_earliest(words, years, result) }

  found = try @find(phrase)
  wanted = @catalog.passed_in(years)
  @hit(try found.earliest(wanted))
}

// Returns every act that uses both phrases, oldest first. They needn't be in the same section.
pub fn Index.acts_sharing(self, first: Str, second: Str, years: Years = Years {}) -> List<SharedHit>
    fails NoWords {
  spec first_words = @vocabulary.look_up(first)
  spec second_words = @vocabulary.look_up(second)
  claim if first_words?.size == 0 or second_words?.size == 0 {
    fails
  } else {
    succeeds and @are_sharing(first_words, second_words, years, result)
  }

  (some(first_found), some(second_found)) = (@find(first), @find(second)) else return []
  wanted = @catalog.passed_in(years)
  proof users_occur(self, first_words, years, first_found.users(), wanted)
  proof users_occur(self, second_words, years, second_found.users(), wanted)
  pairs = first_found.shared_with(second_found, wanted)
  pairs.map(((of_first, second_count)) => {
    Hit { act, title, year, count } = @hit(of_first)
    SharedHit { act, title, year, first_count: count, second_count }
  })
}

// Returns each section of an act that uses the phrase, in order. This reads through the act.
pub fn Index.sections_using(self, phrase: Str, act: Int) -> List<SectionHit>
    fails NoWords | NoSuchAct {
  spec numbered = @vocabulary.look_up(phrase)
  claim if numbered?.size == 0 {
    fails NoWords
  } else if not @has_act(act) {
    fails NoSuchAct
  } else {
    succeeds
      and @catalog.place_of(act) is some(place)
      and @are_sections(numbered, Int(place), result)
  }

  (some(words), place) = (@words_of(phrase), @place_of(act)) else return []
  spots = @shelf.spots_of(words, place)
  tallies = tally.count_each(spots.map(spot => spot.section))
  hits = tallies.map(it => SectionHit { section: it.value, count: it.count })
  proof shelf.reading_agrees_with_counting(@shelf, words, Int(place))
  proof tallied_spots_are_sections(self, numbered, Int(place), spots, tallies, hits)
  hits
}

// Skips some of the phrase's uses in the scope, and quotes up to `limit` more, each with `context`
// words on either side. They're in reading order, oldest act first. Only the cited acts are read.
//
// A quotation of over `width` characters loses context until it fits. The use itself is never cut.
pub fn Index.page_of_uses(
  self,
  phrase: Str,
  skip: Amount,
  limit: Amount,
  context: Amount,
  scope: Scope = :years(Years {}),
  width: Amount? = none,
) -> Page fails NoWords | NoSuchAct {
  spec words = @vocabulary.look_up(phrase)
  claim if words?.size == 0 {
    fails NoWords
  } else if scope is :act(act) and not @has_act(act) {
    fails NoSuchAct
  } else {
    succeeds and @is_page(words, skip, limit, context, scope, width, result)
  }

  empty = Page { total: 0, uses: [] }
  (some(used), places) = (@used_phrase(phrase), @places_in(scope)) else return empty
  (first, end) = @ordinals_in(used, places, proof_only(scope))
  start = first + min(skip, end - first)
  uses = @quote_across_acts(used, start, min(limit, end - start), Framing { context, width })
  Page { total: end - first, uses }
}

fn Index.place_of(self, act: Int) -> Place fails NoSuchAct {
  @catalog.place_of(act) else fail NoSuchAct { act }
}

// Returns none if no act has one of the phrase's words.
inline fn Index.words_of(self, phrase: Str) -> List<u32>? fails NoWords {
  words = try @vocabulary.look_up(phrase)
  if words.is_empty() { fail NoWords {} }
  words
}

fn Index.find(self, phrase: Str) -> FoundPhrase? fails NoWords {
  spec numbered = @vocabulary.look_up(phrase)
  claim fails == (numbered?.size == 0)
  claim if succeeds {
    if result is some(found) {
      @has_uses(numbered, found.users()) and found.span.length() == @all_uses(numbered)
    } else {
      @all_uses(numbered) == 0
        and every place in 0..@catalog.entries.size { @uses(numbered, place) == 0 }
    }
  }

  @shelf.find(try @words_of(phrase))
}

fn Index.hit(self, tally: Tally) -> Hit {
  claim @names(tally, result)

  entry = @catalog.at(Place(tally.value))
  Hit { act: entry.act, title: entry.title, year: entry.year, count: tally.count }
}
