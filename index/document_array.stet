// Turns positions in the text into the numbers of the acts that they're in.

import ./span { Span }

type Shift = Int where 0 <= it < 32

// The positions come in no useful order, so a table with an entry for each would miss the cache
// every time. This has one for each page of the text, and an average act has four to eight pages.
pub type ActFinder { ends: List<u32>, page_bits: Shift, first_on_page: List<u32> }

// `act_ends` has the position at which each act ends, in order.
pub fn ActFinder.new(act_ends: [Size]) -> ActFinder {
  average = (act_ends.last() else 0) / max(act_ends.size, 1)
  page_bits = max(average.bit_width() - 3, 0)
  var first_on_page = List<u32>()
  for act, end in act_ends {
    first_on_page.grow_to(end.ceil_div(1 << page_bits), u32(act))
  }

  ActFinder { ends: act_ends.map(end => u32(end)), page_bits, first_on_page }
}

pub fn ActFinder.act_count(self) -> Size { @ends.size }

// Returns the part of the text that a range of acts takes up.
pub fn ActFinder.positions_of(self, acts: Span) -> Span {
  Span { start: @ends[..acts.start].last() else 0, end: @ends[..acts.end].last() else 0 }
}

// Replaces each position with its act. Every position is in some act.
pub simd fn ActFinder.turn_into_acts(self, edit positions: [u32]) {
  for edit position in positions {
    var act = Int(@first_on_page[position >> @page_bits])
    act += Int(@ends[act] <= position)
    if @ends[act] <= position { act = @search(position) }
    position = u32(act)
  }
}

fn ActFinder.search(self, position: u32) -> Int {
  page = position >> @page_bits
  first = @first_on_page[page]
  last = @first_on_page.get(page + 1) else u32(@ends.size)
  first + @ends[first..last].partition_point(end => end <= position)
}
