// Turns positions in the text into the numbers of the acts that they're in.

import ./span { Span }

// So that an offset in a page, or its size, fits in a u16.
const most_page_bits = 15

type PageBits = Int where 0 <= it <= most_page_bits

// The first act on a page of the text, and where it and the next act end on that page.
type Page { act: u32, first_end: u16, second_end: u16 }

// The positions come in no useful order, so a table with an entry for each would miss the cache
// every time. This has one for each page, and an average act has four to eight pages.
pub type ActFinder { ends: List<u32>, page_bits: PageBits, pages: List<Page> }

// `act_ends` has the position at which each act ends, in order.
pub fn ActFinder.new(act_ends: [Size]) -> ActFinder {
  average = (act_ends.last() else 0) / max(act_ends.size, 1)
  page_bits = (average.bit_width() - 3).clamp(0, most_page_bits)
  page_size = Int(1) << page_bits
  var pages = List<Page>()
  for act, end in act_ends {
    next_end = act_ends.get(act + 1) else end
    for start in pages.size * page_size..end by page_size {
      first_end = u16(min(end - start, page_size))
      pages.push(Page {
        act: u32(act),
        first_end,
        second_end: u16(min(next_end - start, page_size)),
      })
    }
  }

  ActFinder { ends: act_ends.map(end => u32(end)), page_bits, pages }
}

pub fn ActFinder.act_count(self) -> Size { @ends.size }

// Returns the part of the text that a range of acts takes up.
pub fn ActFinder.positions_of(self, acts: Span) -> Span {
  Span { start: @ends[..acts.start].last() else 0, end: @ends[..acts.end].last() else 0 }
}

// Replaces each position with its act. Every position is in some act.
pub simd fn ActFinder.turn_into_acts(self, edit positions: [u32]) {
  offset_mask = (u32(1) << @page_bits) - 1
  for edit position in positions {
    page = @pages[position >> @page_bits]
    offset = position & offset_mask
    position = if offset < page.second_end {
      page.act + u32(offset >= page.first_end)
    } else {
      @search(position)
    }
  }
}

fn ActFinder.search(self, position: u32) -> u32 {
  number = position >> @page_bits
  first = @pages[number].act
  last = @pages.get(number + 1)?.act else u32(@ends.size)
  first + u32(@ends[first..last].partition_point(end => end <= position))
}
