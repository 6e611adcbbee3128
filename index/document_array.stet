// Turns positions in the text into the places (./catalog) of the acts that they're in.

import ./span { Span }

// So that an offset in a region, or its size, fits in a u16.
const most_region_bits = 15

type RegionBits = Int where 0 <= it <= most_region_bits

// The place of the first act in a region of the text, and where it and the next act end there.
type Region { place: u32, first_end: u16, second_end: u16 }

// The positions come in no useful order, so a table with an entry for each would miss the cache
// every time. This has one for each region, and an average act has four to eight regions.
pub type ActFinder { pub readonly ends: List<u32>, region_bits: RegionBits, regions: List<Region> }
  claim never_fall(@ends)
  claim every number, region in @regions {
    region.is_right(@ends, number << @region_bits, 1 << @region_bits)
  }

// The act that a position is in, which is the first that ends after it.
pub spec fn act_at(ends: [u32], position: Int) -> Int {
  opaque

  claim 0 <= result <= ends.size
  claim if never_fall(ends) {
    every place, end in ends { (place < result) == (end <= position) }
  }

  ends.find_where(end => end > position) else ends.size
}

pub spec fn never_fall(ends: [u32]) -> Bool {
  every later in 0..ends.size {
    every earlier in 0..later { ends[earlier] <= ends[later] }
  }
}

pub spec fn are_acts_of(acts: [u32], ends: [u32], positions: [u32]) -> Bool {
  acts.size == positions.size and every at, place in acts { place == act_at(ends, positions[at]) }
}

spec fn Region.is_right(self, ends: [u32], start: Int, size: Int) -> Bool {
  @place < ends.size
    and (ends.get(@place - 1) else 0) <= start < ends[@place]
    and @first_end == min(ends[@place] - start, size)
    and @second_end == min((ends.get(@place + 1) else ends[@place]) - start, size)
}

// `act_ends` has the position at which each act ends, in order.
pub fn ActFinder.new(act_ends: [Size]) -> ActFinder {
  require act_ends.is_sorted()
  claim result.ends.size == act_ends.size
    and every place, end in act_ends { result.ends[place] == end }

  ends = act_ends.map(end => u32(end))
  prove never_fall(ends)
  average = (act_ends.last() else 0) / max(act_ends.size, 1)
  region_bits = (average.bit_width() - 3).clamp(0, most_region_bits)
  region_size = Int(1) << region_bits
  var regions = List<Region>()
  for place, end in act_ends {
    invariant regions.size << region_bits >= (ends.get(place - 1) else 0)
    invariant every number, region in regions {
      region.is_right(ends, number << region_bits, region_size)
    }

    next_end = act_ends.get(place + 1) else end
    while regions.size << region_bits < end {
      invariant regions.size << region_bits >= (ends.get(place - 1) else 0)
      invariant every number, region in regions {
        region.is_right(ends, number << region_bits, region_size)
      }

      start = regions.size << region_bits
      first_end = u16(min(end - start, region_size))
      regions.push(Region {
        place: u32(place),
        first_end,
        second_end: u16(min(next_end - start, region_size)),
      })
    }
  }

  ActFinder { ends, region_bits, regions }
}

pub fn ActFinder.act_count(self) -> Size { @ends.size }

// Returns the part of the text that a range of acts takes up.
pub fn ActFinder.positions_of(self, acts: Span) -> Span {
  claim every position: u32 {
    result.has(position) == (acts.start <= act_at(@ends, position) < acts.end)
  }

  Span { start: @ends[..acts.start].last() else 0, end: @ends[..acts.end].last() else 0 }
}

// Replaces each position with its act. Every position is in some act.
pub simd fn ActFinder.turn_into_acts(self, edit positions: [u32]) {
  claim are_acts_of(positions, @ends, old positions)

  for edit position in positions { position = @place(position) }
}

inline fn ActFinder.place(self, position: u32) -> u32 {
  claim result == act_at(@ends, position)

  region = @regions[position >> @region_bits]
  offset = position & ((u32(1) << @region_bits) - 1)
  if offset < region.second_end {
    region.place + u32(offset >= region.first_end)
  } else {
    @search(position)
  }
}

fn ActFinder.search(self, position: u32) -> u32 {
  claim result == act_at(@ends, position)

  number = position >> @region_bits
  first = @regions[number].place
  last = @regions.get(number + 1)?.place else u32(@ends.size)
  first + u32(@ends[first..last].partition_point(end => end <= position))
}
