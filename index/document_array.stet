// Turns positions in the text into the numbers of the acts that they're in.

import parallel

// The positions come in no useful order, so a table with an entry for each would miss the cache
// every time. One with an entry for each page of this many is small enough to stay there.
const page_size = 256

// `act_ends` has the position at which each act ends, in order. Every position is in some act.
pub fn acts_at(positions: [u32], act_ends: [Size]) -> List<u32> {
  var first_on_page = List<u32>()
  for act, end in act_ends { first_on_page.grow_to(end.ceil_div(page_size), u32(act)) }
  parallel.map(positions, position => {
    var act = first_on_page[position / page_size]
    while act_ends[act] <= position { act += 1 }
    act
  })
}
