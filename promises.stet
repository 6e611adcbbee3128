// The terms in which acts.stet claims its answers.
//
// `words` is a phrase as the vocabulary numbered it, or none if no act has one of its words. An
// act's *place* is its position in the catalog, which is oldest first.

part of acts

// Whether the index lists these acts, and has a copy of each section and one mark for it.
spec fn Index.is_of(self, acts: [Act]) -> Bool {
  @catalog.is_of(acts)
    and @archive.sections.size == acts.size
    and (every place, entry in @catalog.entries {
      @archive.sections[place] == sections_of(acts, entry.act)
    })
    and marks.are_act_ends(
      @shelf.finder.ends.map(end => Size(end)),
      @shelf.text.numbers,
      @catalog.entries.map(entry => sections_of(acts, entry.act)),
    )
}

// The number of words that are read in the acts, and one more for each section.
spec fn text_size(acts: [Act]) -> Int { transcribe(acts, Catalog.new(acts)).size }

spec fn sections_of(acts: [Act], act: Int) -> [Text] {
  if acts.get(act) is some(it) { it.sections } else { [] }
}

// The uses that a scan of the whole text finds, in one act and in all of them.
spec fn Index.uses(self, words: List<u32>?, place: Int) -> Int {
  phrase = words else return 0
  occurrences.uses_in(@shelf.text.numbers, @shelf.finder.ends, phrase, place)
}

spec fn Index.all_uses(self, words: List<u32>?) -> Int {
  phrase = words else return 0
  occurrences.uses_in_all(@shelf.text.numbers, phrase)
}

// Whether the act at that place is of those years, and uses the phrase.
spec fn Index.is_user(self, words: List<u32>?, years: Years, place: Int) -> Bool {
  @catalog.entries.get(place) is some(entry)
    and years.first <= entry.year <= years.last
    and @uses(words, place) > 0
}

// Whether the hit is that act's, with its true count.
spec fn Index.is_hit_at(self, words: List<u32>?, years: Years, place: Int, hit: Hit) -> Bool {
  @is_user(words, years, place)
    and hit.count == @uses(words, place)
    and @catalog.entries.get(place) is some(entry)
    and hit.act == entry.act
    and hit.title == entry.title
    and hit.year == entry.year
}

spec fn Index.is_hit(self, words: List<u32>?, years: Years, hit: Hit) -> Bool {
  any place in 0..@catalog.entries.size { @is_hit_at(words, years, place, hit) }
}

spec fn Hit.is_older_than(self, year: Int, act: Int) -> Bool {
  @year < year or (@year == year and @act < act)
}

spec fn Hit.outranks(self, count: Int, year: Int, act: Int) -> Bool {
  @count > count or (@count == count and @is_older_than(year, act))
}

// True hits, best first. An act that uses the phrase is only left out for `limit` better ones.
spec fn Index.is_ranking(self, words: List<u32>?, years: Years, limit: Int, hits: [Hit]) -> Bool {
  hits.size <= limit
    and every at, hit in hits {
      @is_hit(words, years, hit)
        and every earlier in 0..at { hits[earlier].outranks(hit.count, hit.year, hit.act) }
    }
    and every place, entry in @catalog.entries {
      if @is_user(words, years, place) and not (any hit in hits { hit.act == entry.act }) {
        hits.size == limit
          and every hit in hits { hit.outranks(@uses(words, place), entry.year, entry.act) }
      }
    }
}

// A true hit, with no older act of those years that uses the phrase. It's none only if no act does.
spec fn Index.is_earliest(self, words: List<u32>?, years: Years, answer: Hit?) -> Bool {
  (if answer is some(hit) { @is_hit(words, years, hit) })
    and every place, entry in @catalog.entries {
      if @is_user(words, years, place) {
        answer is some(hit) and (hit.act == entry.act or hit.is_older_than(entry.year, entry.act))
      }
    }
}

spec fn SharedHit.with_count(self, count: Size) -> Hit {
  Hit { act: @act, title: @title, year: @year, count }
}

// Every act that uses both phrases and no other, oldest first, with both of its true counts.
spec fn Index.are_sharing(
  self,
  first: List<u32>?,
  second: List<u32>?,
  years: Years,
  hits: [SharedHit],
) -> Bool {
  (every at, hit in hits {
    (any place in 0..@catalog.entries.size {
      @is_hit_at(first, years, place, hit.with_count(hit.first_count))
        and @is_hit_at(second, years, place, hit.with_count(hit.second_count))
    }) and every earlier in 0..at { hits[earlier].with_count(0).is_older_than(hit.year, hit.act) }
  })
    and every place, entry in @catalog.entries {
      if @is_user(first, years, place) and @is_user(second, years, place) {
        any hit in hits { hit.act == entry.act }
      }
    }
}

spec fn Index.has_act(self, act: Int) -> Bool { 0 <= act < @catalog.entries.size }

// The positions in one act's text at which the phrase starts, in order.
spec fn Index.starts(self, words: List<u32>?, place: Int) -> [Int] {
  phrase = words else return []
  scan.plain_starts(phrase, @shelf.text_of(place))
}

spec fn Index.section_uses(self, words: List<u32>?, place: Int, section: Int) -> Int {
  @starts(words, place).map(it => scan.section_at(@shelf.text_of(place), it)).count_of(section)
}

// Just the sections that use the phrase, in order, with true counts that add up to the act's.
spec fn Index.are_sections(self, words: List<u32>?, place: Int, hits: [SectionHit]) -> Bool {
  hits.sum(hit => hit.count) == @uses(words, place)
    and (every at, hit in hits {
      hit.count > 0
        and hit.count == @section_uses(words, place, hit.section)
        and every earlier in 0..at { hits[earlier].section < hit.section }
    })
    and every section: u32 {
      if @section_uses(words, place, section) > 0 {
        any hit in hits { hit.section == section }
      }
    }
}

// Where a use starts: its act's place, and its position in that act's text.
spec data Site { place: Int, position: Int }

spec fn Index.sites_in(self, words: List<u32>?, place: Int) -> [Site] {
  opaque
  @starts(words, place).map(position => Site { place, position })
}

spec fn Index.sites_before(self, words: List<u32>?, place: Int) -> [Site] {
  if place <= 0 {
    []
  } else {
    @sites_before(words, place - 1) + @sites_in(words, place - 1)
  }
}

// Every use of the phrase, once each, in reading order.
spec fn Index.all_sites(self, words: List<u32>?) -> [Site] {
  @sites_before(words, @catalog.entries.size)
}

spec fn Index.is_in(self, scope: Scope, place: Int) -> Bool {
  entry = @catalog.entries.get(place) else return false
  match scope {
    :years(years) => years.first <= entry.year <= years.last
    :act(act) => entry.act == act
  }
}

spec fn Index.only_in(self, scope: Scope, sites: [Site]) -> [Site] {
  sites.filter(site => @is_in(scope, site.place))
}

// Whether the use cites that section of that act, and quotes `length` of its words from `word` on.
// This leaves no choice in any of its fields, so they can't depend on the scope or on the page.
spec fn Index.quotes(
  self,
  place: Int,
  section: Int,
  word: Int,
  length: Int,
  framing: Framing,
  use: Use,
) -> Bool {
  opaque
  Use { start, end, before, text, after, .. } = use
  Framing { context, width } = framing
  quotation = Quotation { start, end, before, text, after }
  @catalog.entries.get(place) is some(entry)
    and use.act == entry.act
    and use.title == entry.title
    and use.year == entry.year
    and use.section == section
    and @archive.sections.get(place) is some(sections)
    and sections.get(section) is some(typed)
    and quotation.is_piece_of(typed.bytes)
    and if width is some(most) {
      quotation.is_shortened(
        Typed { bytes: typed.bytes, extents: extents(typed) },
        word,
        word + length - 1,
        context,
        most,
      ) and quotation.is_printable(extents(typed), most)
    } else {
      quotation.covers(extents(typed), typed.size, word, word + length - 1, context)
    }
}

spec fn Index.quotes_site(self, site: Site, length: Int, framing: Framing, use: Use) -> Bool {
  text = @shelf.text_of(site.place)
  (section, word) = (scan.section_at(text, site.position), scan.word_at(text, site.position))
  @quotes(site.place, section, word, length, framing, use)
}

// What's left of the list of all uses after narrowing it, then skipping, and then limiting.
spec fn Index.is_page(
  self,
  words: List<u32>?,
  skip: Amount,
  limit: Amount,
  context: Amount,
  scope: Scope,
  width: Amount?,
  page: Page,
) -> Bool {
  sites = @only_in(scope, @all_sites(words))
  page.total == sites.size
    and page.uses.size == min(limit, max(sites.size - skip, 0))
    and every at, use in page.uses {
      @quotes_site(sites[skip + at], words?.size else 0, Framing { context, width }, use)
    }
}

// No use of a phrase has the end of a section in it, or runs on into the next act.
pub proof fn no_use_crosses_an_end(index: Index, acts: [Act], phrase: Str, position: Int) {
  spec text = index.shelf.text.numbers
  spec ends = index.shelf.finder.ends

  require index.is_of(acts)

  claim if index.vocabulary.look_up(phrase) is some(words)
      and occurrences.occurs_at(text, words, position) {
    occurrences.is_within_a_section(text, ends, position, position + words.size)
  }
}

// The list that's paged through has as many uses of each act as the ranking counts.
pub proof fn pages_agree_with_counts(index: Index, phrase: Str, place: Int) {
  require 0 <= place < index.catalog.entries.size

  spec words = index.vocabulary.look_up(phrase)
  claim words?.size == 0 or index.sites_in(words, place).size == index.uses(words, place)

  if words is some(numbers) and numbers.size > 0 {
    shelf.reading_agrees_with_counting(index.shelf, numbers, place)
  }
}
