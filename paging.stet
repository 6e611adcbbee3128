// Finds the uses that are on a page, and quotes them.
//
// A use's *ordinal* is the number that come before it in reading order, in all the acts. A scope is
// one run of ordinals, and so is a page. The tree finds both without visiting any use.

part of acts

// A phrase that some act uses. The tree counts it by `found`, and an act is read for its `words`.
type UsedPhrase { words: List<u32>, found: FoundPhrase }

// Returns none if no act uses the phrase.
inline fn Index.used_phrase(self, phrase: Str) -> UsedPhrase? fails NoWords {
  spec numbered = @vocabulary.look_up(phrase)
  claim fails == (numbered?.size == 0)
  claim if succeeds {
    if result is some(used) {
      numbered == used.words and @reads_as(used.words, used.found.users())
    } else {
      @all_sites(numbered).size == 0
    }
  }

  proof if numbered?.size != 0 {
    unused_phrase_has_no_sites(self, numbered, @catalog.entries.size)
  }

  words = try @words_of(phrase)
  found = try @shelf.find(words)

  // The tree counts as many uses in an act as reading that act will find.
  proof reading_finds_users(self, words, found.users())
  UsedPhrase { words, found }
}

fn Index.places_in(self, scope: Scope) -> Span fails NoSuchAct {
  claim fails == (scope is :act(act) and not @has_act(act))
  claim if succeeds { @picks_scope(scope, result) }

  match scope {
    :years(years) => @catalog.passed_in(years)
    :act(act) => Span.only(u32(@place_of(act)))
  }
}

// Returns the first ordinal in the scope, and the one after its last. `places` are the scope's.
fn Index.ordinals_in(
  self,
  used: UsedPhrase,
  places: Span,
  scope: ProofOnly<Scope>,
) -> (Size, Size) {
  proved require @reads_as(used.words, used.found.users()), @picks_scope(scope, places)
  claim @has_ordinals(used.words, scope, result.0, result.1)

  proof tree_finds_scope(self, used.words, used.found.users(), scope, places)
  (used.found.count_before(Place(places.start)), used.found.count_before(Place(places.end)))
}

// Quotes `count` uses from the ordinal `first` on, in however many acts they are.
fn Index.quote_across_acts(
  self,
  used: UsedPhrase,
  first: Size,
  count: Size,
  framing: Framing,
) -> List<Use> {
  from self
  proved require @reads_as(used.words, used.found.users())
  claim result.size == count and @quotes_from(used.words, first, framing, result)

  var uses = List<Use>()
  while uses.size < count {
    // The uses so far have the ordinals from `first` on.
    invariant uses.size <= count and @quotes_from(used.words, first, framing, uses)

    uses.append(@quote_within_act(used, first + uses.size, count - uses.size, framing))
  }

  uses
}

// Quotes up to `limit` uses from the ordinal `first` on, and stops at the end of that use's act.
fn Index.quote_within_act(
  self,
  used: UsedPhrase,
  first: Size,
  limit: Size,
  framing: Framing,
) -> List<Use> {
  from self
  proved require @reads_as(used.words, used.found.users())
  claim result.size <= limit and first + result.size <= @all_sites(used.words).size
  claim @quotes_from(used.words, first, framing, result)

  place = used.found.place_of_use(first)
  spots = @shelf.spots_of(used.words, place)
  proof tree_finds_act(self, used.words, used.found.users(), u32(place))
  rest = spots[first - used.found.count_before(place)..]
  @quote_spots(place, rest.first_items(limit), used.words.size, framing)
}

// Returns a use of `length` words for each of the spots in one act. No section is split twice.
fn Index.quote_spots(
  self,
  place: Place,
  spots: [Spot],
  length: Size,
  framing: Framing,
) -> List<Use> {
  from self
  claim result.size == spots.size
  claim every at, use in result {
    @quotes(Int(place), spots[at].section, spots[at].word, length, framing, use)
  }

  entry = @catalog.at(place)
  sections = @archive.sections_of(place)
  var uses = List<Use>()
  groups = spots.chunks_by(spot => spot.section)
  for number, group in groups {
    invariant uses.size == groups[..number].flat_map(it => it).size and uses.size <= spots.size
    invariant every at, use in uses {
      @quotes(Int(place), spots[at].section, spots[at].word, length, framing, use)
    }

    spec done = uses.size
    prove spots
      == groups[..number].flat_map(it => it) + group + groups[number + 1..].flat_map(it => it)
    prove every it in group { it.section == group[0].section }
    section = group[0].section
    source = Passage.new(sections[section], framing)
    for within, spot in group {
      invariant uses.size == done + within
      invariant every at, use in uses {
        @quotes(Int(place), spots[at].section, spots[at].word, length, framing, use)
      }

      Quotation { start, end, before, text, after } = source.quote(spot.word, length)
      uses.push(Use {
        act: entry.act,
        title: entry.title,
        year: entry.year,
        section,
        start,
        end,
        before,
        text,
        after,
      })
    }
  }

  uses
}
