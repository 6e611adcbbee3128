// Sorts the positions of a text by what follows each, with induced sorting (SA-IS, by Nong, Zhang
// and Chan). It takes linear time however much the text repeats itself, as laws do.
//
// A position is *rising* if its suffix sorts before the next position's, and otherwise *falling*,
// as the last one is. A *valley* is a rising position just after a falling one. (The paper calls
// these S, L and LMS.) Once the valleys are in order, two passes put everything else in order.

// While it's being sorted, a position has this bit set if the position before it is rising.
const after_rising: u32 = 1 << 31

// That leaves 31 bits for the position.
pub const max_size = (1 << 31) - 1

// How many entries ahead a pass starts loading the text that it will need.
const lookahead = 32

// Returns every position of `text`, in the order of their suffixes.
pub fn sort_suffixes(text: [u32]) -> List<u32> {
  require text.size <= max_size

  var order = List<u32>.filled(text.size, 0)
  sort_into(text, edit order)
  order
}

// The sorted suffixes that begin with symbol `s` are at `result[s]..result[s + 1]`.
pub fn bucket_bounds(text: [u32]) -> List<u32> {
  highest = text.max() else return [0]
  var bounds = List<u32>.filled(Int(highest) + 2, 0)
  for symbol in text { bounds[Int(symbol) + 1] += 1 }
  for at in 1..bounds.size { bounds[at] += bounds[at - 1] }
  bounds
}

fn sort_into(text: [u32], edit order: [u32]) {
  require order.size == text.size

  if text.is_empty() { return }
  bounds = bucket_bounds(text)
  valleys = sort_stretches(text, bounds, edit order)

  // allow(may-not-terminate): each level at least halves the text, so there are at most 31.
  sort_valleys(text, edit order[..valleys], edit order[valleys..])

  // Move the sorted valleys to the ends of their buckets. None moves left, so none is overwritten.
  order[valleys..].fill(0)
  var ends = copy bounds[1..]
  for at in reverse 0..valleys {
    if at >= lookahead { text.prefetch(order[at - lookahead]) }
    valley = replace(edit order[at], 0)
    order[step_back(edit ends[text[valley]])] = valley
  }

  induce(text, bounds, edit order, keep: :everything)
}

// A valley's *stretch* is the text from it up to and including the next valley. This puts the
// valleys at the front of `order`, sorted by just their stretches, and returns how many there are.
fn sort_stretches(text: [u32], bounds: [u32], edit order: [u32]) -> Size {
  order.fill(0)
  var ends = copy bounds[1..]
  each_valley_backward(text, valley => { order[step_back(edit ends[text[valley]])] = valley })
  induce(text, bounds, edit order, keep: :valleys)
  drop_zeros(edit order)
}

// Finishes sorting valleys that are in the order of their stretches. The ranks of the stretches
// make a text that's at most half as long, and whose suffixes sort as the valleys' do.
fn sort_valleys(text: [u32], edit valleys: [u32], edit scratch: [u32]) {
  if rank_stretches(text, valleys, edit scratch) == valleys.size { return }
  var left = drop_zeros(edit scratch[..text.size / 2])
  sort_into(scratch[..left], edit valleys)

  // Turn positions in the short text back into positions in this one.
  each_valley_backward(text, valley => {
    left -= 1
    scratch[left] = valley
  })

  for edit valley in valleys { valley = scratch[valley] }
}

// Ranks the stretches from 1, with one rank for equal ones, and returns the highest rank. No two
// valleys are neighbors, so each has `slots[valley / 2]` for its rank. The other slots become 0.
fn rank_stretches(text: [u32], valleys: [u32], edit slots: [u32]) -> u32 {
  // A slot first holds where its stretch ends.
  slots.fill(0)
  var end = u32(text.size)
  each_valley_backward(text, valley => {
    slots[valley / 2] = end
    end = valley + 1
  })

  // The text's last stretch may share a rank. It still sorts first, as it ends the short text too.
  var rank: u32 = 0, previous = text[..0]
  for at, valley in valleys {
    if valleys.get(at + lookahead) is some(ahead) {
      slots.prefetch(ahead / 2)
      text.prefetch(ahead)
    }

    stretch = text[valley..slots[valley / 2]]
    if stretch != previous { rank += 1 }
    slots[valley / 2] = rank
    previous = stretch
  }

  rank
}

// What `induce` leaves in the order. It sets any other entry to 0.
type Kept = everything | valleys

// Given the valleys at the ends of their buckets, sorts the falling positions and then the rising
// ones, each from the position after it. Nothing is before position 0, so 0 also marks a gap.
inline fn induce(text: [u32], bounds: [u32], edit order: [u32], keep: Kept) {
  var starts = copy bounds
  place_falling(text, u32(text.size - 1), edit starts, edit order)
  for at in 0..order.size {
    if at + lookahead < order.size { text.prefetch(order[at + lookahead] & ~after_rising) }
    entry = order[at]
    if 0 < entry < after_rising {
      if keep is :valleys { order[at] = 0 }
      place_falling(text, entry - 1, edit starts, edit order)
    }
  }

  var ends = copy bounds[1..]
  for at in reverse 0..order.size {
    if at >= lookahead { text.prefetch(order[at - lookahead] & ~after_rising) }
    entry = order[at]
    if entry > after_rising {
      position = entry - after_rising
      order[at] = if keep is :valleys { 0 } else { position }
      place_rising(text, position - 1, edit ends, edit order)
    }
  }
}

inline fn place_falling(text: [u32], position: u32, edit starts: [u32], edit order: [u32]) {
  symbol = text[position]
  is_after_rising = position > 0 and text[position - 1] < symbol
  order[starts[symbol]] = if is_after_rising { position | after_rising } else { position }
  starts[symbol] += 1
}

inline fn place_rising(text: [u32], position: u32, edit ends: [u32], edit order: [u32]) {
  symbol = text[position]
  is_after_rising = position > 0 and text[position - 1] <= symbol
  slot = step_back(edit ends[symbol])
  order[slot] = if is_after_rising { position | after_rising } else { position }
}

inline fn step_back(edit end: u32) -> u32 {
  end -= 1
  end
}

inline fn each_valley_backward(text: [u32], visit: fn(u32)) {
  var is_rising = false
  for at in reverse 1..text.size {
    is_after_rising = Int(text[at - 1]) < Int(text[at]) + Int(is_rising)
    if is_rising and not is_after_rising { visit(u32(at)) }
    is_rising = is_after_rising
  }
}

// Moves the entries that aren't 0 to the front, and returns how many there are.
fn drop_zeros(edit entries: [u32]) -> Size {
  var kept: Size = 0
  for at in 0..entries.size {
    entry = entries[at]
    entries[kept] = entry
    kept += Int(entry != 0)
  }

  kept
}
