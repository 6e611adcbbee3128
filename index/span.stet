// The numbers from `start` up to `end`, which is left out.
pub data Span { start: u32, end: u32 } where start <= end

pub fn Span.only(number: u32) -> Span { Span { start: number, end: number + 1 } }

pub fn Span.length(self) -> u32 { @end - @start }

pub fn Span.is_empty(self) -> Bool { @start == @end }

// A number below `start` wraps round to a large one, so this takes one comparison.
pub fn Span.has(self, number: u32) -> Bool {
  claim result == (@start <= number < @end)

  number -% @start < @length()
}

// Returns the first number that isn't `before`, or else `end`. Those that are have to come first.
pub inline fn Span.partition_point(self, before: fn(u32) -> Bool) -> u32 {
  claim @start <= result <= @end
  claim result == @start or before(result - 1)
  claim result == @end or not before(result)

  var first = Int(@start), left = Int(@length())
  while left > 0 {
    invariant @start <= first and 0 <= left and first + left <= @end
    invariant first == @start or before(u32(first - 1)) or (left > 0 and before(u32(first)))
    invariant first + left == @end or not before(u32(first + left))

    half = left / 2
    first += (left - half) * Int(before(u32(first + half)))
    left = half
  }

  u32(first)
}

// Returns the numbers below `middle`, and the rest. Either part may be empty.
pub fn Span.cut_at(self, middle: u32) -> (Span, Span) {
  cut = middle.clamp(@start, @end)
  (Span { start: @start, end: cut }, Span { start: cut, end: @end })
}

// Returns this span or an empty one.
pub fn Span.kept_if(self, is_kept: Bool) -> Span {
  Span { start: @start, end: if is_kept { @end } else { @start } }
}
