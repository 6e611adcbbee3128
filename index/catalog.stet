// The acts' titles and years, oldest first. The wavelet tree knows an act by its place here, so a
// lower number is an older act, and a range of years is a span of numbers.

import ./span { Span }

pub data Act { title: Text, year: Int, sections: List<Text> }

// The years from `first` to `last`, including both. Leave either out for no limit on that side.
pub data Years { first: Int = Int.min_value(), last: Int = Int.max_value() }

// `act` is the position that the act had in the caller's list.
pub data Entry { act: Size, title: Text, year: Int }

pub type Catalog { pub readonly entries: List<Entry> }
  claim every later in 0..@entries.size {
    every earlier in 0..later { is_older(@entries[earlier], @entries[later]) }
  }

spec fn is_older(a: Entry, b: Entry) -> Bool {
  a.year < b.year or (a.year == b.year and a.act < b.act)
}

pub fn Catalog.new(acts: [Act]) -> Catalog {
  claim result.entries.size == acts.size
  claim every entry in result.entries {
    entry.act < acts.size
      and entry.title == acts[entry.act].title
      and entry.year == acts[entry.act].year
  }

  var entries = List<Entry>()
  for at, act in acts {
    entries.push(Entry { act: at, title: act.title, year: act.year })
  }

  entries.sort_by(entry => (entry.year, entry.act))
  Catalog { entries }
}

// Returns the places of the acts that were passed in those years.
pub fn Catalog.passed_in(self, years: Years) -> Span {
  claim every at, entry in @entries {
    (result.start <= at < result.end) == (years.first <= entry.year <= years.last)
  }

  start = @entries.partition_point(entry => entry.year < years.first)
  count = @entries[start..].partition_point(entry => entry.year <= years.last)
  Span { start: u32(start), end: u32(start + count) }
}
