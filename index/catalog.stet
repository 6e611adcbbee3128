// The acts' titles and years, oldest first.
//
// An act has two numbers. `act` is always its position in the caller's list, and `place` is its
// position here. The rest of the index knows only places, so a lower number is an older act, and a
// range of years is a span of numbers.

import ./span { Span }

pub data Act { title: Text, year: Int, sections: List<Text> }

// The years from `first` to `last`, including both. Leave either out for no limit on that side.
pub data Years { first: Int = Int.min_value(), last: Int = Int.max_value() }

// It has a type of its own, because taking it for an `act` would cite the wrong law. Spans, tallies
// and the tree hold the plain numbers.
pub type Place = distinct u32

pub data Entry { act: Size, title: Text, year: Int }

// A year, and the place of its first act. There are few of these, so they stay in the cache.
type YearStart { year: Int, place: Size }

pub type Catalog {
  pub readonly entries: List<Entry>,
  year_starts: List<YearStart>,
  places: List<u32>,  // The place of each act of the caller's list.
}
  claim every later in 0..@entries.size {
    every earlier in 0..later { is_older(@entries[earlier], @entries[later]) }
  }
  claim are_starts_of(@year_starts, @entries)
  claim are_places_in(@places, @entries)

spec fn are_places_in(places: [u32], entries: [Entry]) -> Bool {
  places.size == entries.size
    and (every act, place in places { entries.get(place)?.act == act })
    and every place, entry in entries { places.get(entry.act) is some(it) and it == place }
}

// The starts are in order, and each is the first of a run of entries that have its year.
spec fn are_starts_of(starts: [YearStart], entries: [Entry]) -> Bool {
  place_at(starts, 0, entries.size) == 0
    and every later in 0..starts.size {
      every earlier in 0..later { starts[earlier].year < starts[later].year }
    }
    and every at, start in starts {
      end = place_at(starts, at + 1, entries.size)
      start.place < end <= entries.size
        and entries[start.place].year == start.year
        and entries[end - 1].year == start.year
    }
}

fn place_at(starts: [YearStart], at: Int, size: Size) -> Size { starts.get(at)?.place else size }

spec fn is_older(a: Entry, b: Entry) -> Bool {
  a.year < b.year or (a.year == b.year and a.act < b.act)
}

pub spec fn Catalog.is_of(self, acts: [Act]) -> Bool {
  @entries.size == acts.size and every entry in @entries {
    entry.act < acts.size
      and entry.title == acts[entry.act].title
      and entry.year == acts[entry.act].year
  }
}

pub fn Catalog.new(acts: [Act]) -> Catalog {
  claim result.is_of(acts)

  var entries = List<Entry>()
  for at, act in acts {
    entries.push(Entry { act: at, title: act.title, year: act.year })
  }

  entries.sort_by(entry => (entry.year, entry.act))
  Catalog { year_starts: year_starts(entries), places: places_of(entries), entries }
}

fn places_of(entries: [Entry]) -> List<u32> {
  proved require every act in 0..entries.size {
    any entry in entries { entry.act == act }
  }

  proved require every later in 0..entries.size {
    every earlier in 0..later { entries[earlier].act != entries[later].act }
  }

  claim are_places_in(result, entries)

  var places = List<u32>.filled(entries.size, 0)
  for place, entry in entries { places[entry.act] = u32(place) }

  places
}

fn year_starts(entries: [Entry]) -> List<YearStart> {
  proved require every at in 1..entries.size { entries[at - 1].year <= entries[at].year }
  claim are_starts_of(result, entries)

  var starts = List<YearStart>()
  for place, entry in entries {
    invariant are_starts_of(starts, entries[..place])

    if place == 0 or entries[place - 1].year != entry.year {
      starts.push(YearStart { year: entry.year, place })
    }
  }

  starts
}

// Returns the places of the acts that were passed in those years.
pub fn Catalog.passed_in(self, years: Years) -> Span {
  claim result.end <= @entries.size
  claim every at, entry in @entries {
    (result.start <= at < result.end) == (years.first <= entry.year <= years.last)
  }

  first = @year_starts.partition_point(it => it.year < years.first)
  after = @year_starts.partition_point(it => it.year <= years.last)
  start = place_at(@year_starts, first, @entries.size)
  end = place_at(@year_starts, after, @entries.size)
  Span { start: u32(start), end: u32(max(start, end)) }
}

// Takes a position in the caller's list, and returns none if there's no act there.
pub fn Catalog.place_of(self, act: Int) -> Place? {
  claim (result is none) == (act < 0 or act >= @entries.size)
  claim if result is some(place) {
    Int(place) < @entries.size
      and every at, entry in @entries { (entry.act == act) == (at == Int(place)) }
  }

  Place(try @places.get(act))
}

pub fn Catalog.at(self, place: Place) -> read Entry { @entries[Int(place)] }
