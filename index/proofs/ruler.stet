// Why the ruler's searches end where taking off a word at a time does.

part of ruler

proof fn chars_add_up(typed: Typed, start: Int, end: Int) {
  require 0 <= start <= end <= typed.bytes.size
  decreases end - start
  claim typed.chars(0, end) == typed.chars(0, start) + typed.chars(start, end)

  if start < end { chars_add_up(typed, start, end - 1) }
}

// Whether a side with more words is never shorter, and one with none is empty.
spec fn sides_grow(typed: Typed, first: Int, last: Int) -> Bool {
  typed.before(first, 0) == 0
    and typed.after(last, 0) == 0
    and (every few: Int, many: Int {
      if 0 <= few <= many { typed.before(first, few) <= typed.before(first, many) }
    })
    and every few: Int, many: Int {
      if 0 <= few <= many { typed.after(last, few) <= typed.after(last, many) }
    }
}

proof fn before_is_difference(typed: Typed, first: Int, words: Int) {
  require typed.is_in_order(), 0 <= first < typed.extents.size, words >= 0
  claim typed.before(first, words)
    == typed.chars(0, typed.left(first, 0)) - typed.chars(0, typed.left(first, words))

  chars_add_up(typed, typed.left(first, words), typed.left(first, 0))
}

proof fn after_is_difference(typed: Typed, last: Int, words: Int) {
  require typed.is_in_order(), 0 <= last < typed.extents.size, words >= 0
  claim typed.after(last, words)
    == typed.chars(0, typed.right(last, words)) - typed.chars(0, typed.right(last, 0))

  chars_add_up(typed, typed.right(last, 0), typed.right(last, words))
}

proof fn ordered_sides_grow(typed: Typed, first: Int, last: Int) {
  require typed.is_in_order(), 0 <= first <= last < typed.extents.size
  claim sides_grow(typed, first, last)

  prove every few: Int, many: Int {
    if 0 <= few <= many { typed.before(first, few) <= typed.before(first, many) }
  } by {
    chars_add_up(typed, typed.left(first, many), typed.left(first, few))
  }

  prove every few: Int, many: Int {
    if 0 <= few <= many { typed.after(last, few) <= typed.after(last, many) }
  } by {
    chars_add_up(typed, typed.right(last, few), typed.right(last, many))
  }
}

// Whether the steps pass through this reach, if they go on for long enough. They do if each side's
// last loss came when it was the one to lose a word.
spec fn is_on_the_way(
  typed: Typed,
  first: Int,
  last: Int,
  asked: Reach,
  before: Int,
  after: Int,
) -> Bool {
  0 <= before <= asked.before
    and 0 <= after <= asked.after
    and (after == asked.after or typed.before(first, before) <= typed.after(last, after + 1))
    and (before == asked.before or typed.after(last, after) < typed.before(first, before + 1))
}

// Whether it's on the way and fits, and the reach that's one step earlier doesn't.
spec fn is_stop(typed: Typed, first: Int, last: Int, asked: Reach, room: Int, stop: Reach) -> Bool {
  (before, after) = (typed.before(first, stop.before), typed.after(last, stop.after))
  (more_before, more_after) =
    (typed.before(first, stop.before + 1), typed.after(last, stop.after + 1))
  is_on_the_way(typed, first, last, asked, stop.before, stop.after)
    and before + after <= room
    and if stop.before < asked.before and (stop.after == asked.after or more_before <= more_after) {
      more_before + after > room
    } else {
      stop.after == asked.after or before + more_after > room
    }
}

proof fn steps_reach_stop(
  typed: Typed,
  first: Int,
  last: Int,
  asked: Reach,
  room: Int,
  stop: Reach,
  before: Int,
  after: Int,
) {
  require sides_grow(typed, first, last), is_stop(typed, first, last, asked, room, stop)
  require is_on_the_way(typed, first, last, asked, before, after)
  require before >= stop.before, after >= stop.after
  decreases before + after
  claim typed.shortened(first, last, before, after, room) == (Int(stop.before), Int(stop.after))

  if before > stop.before or after > stop.after {
    if typed.before(first, before) > typed.after(last, after) {
      steps_reach_stop(typed, first, last, asked, room, stop, before - 1, after)
    } else {
      steps_reach_stop(typed, first, last, asked, room, stop, before, after - 1)
    }
  }
}
