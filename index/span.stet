// The numbers from `start` up to `end`, which is left out.
pub data Span { start: u32, end: u32 } where start <= end

pub const empty_span = Span { start: 0, end: 0 }

pub fn Span.length(self) -> u32 { @end - @start }

pub fn Span.is_empty(self) -> Bool { @start == @end }
