// Quotes some of a section's words, with the words around them, exactly as they were typed.

import ./words { Extent }

// A number that a caller chooses, of words or of uses. Unlike a Size, it may be the largest Int.
pub type Amount = Int where it >= 0

// The text on one side of a use. If it `is_cut`, the section has more words on that side.
pub data Side { text: Str, is_cut: Bool }

// `text` is the section's bytes from `start` up to `end`.
pub data Quotation { start: Size, end: Size, before: Side, text: Str, after: Side }

// A section that has been split into words once, so that each quotation takes constant time.
pub type Passage { pub readonly text: Str, extents: List<Extent> }

pub fn Passage.new(text: Str) -> Passage { Passage { text, extents: words.extents(text) } }

// Quotes `length` words from word `first` on, with up to `context` more on each side.
pub fn Passage.quote(self, first: Size, length: Size, context: Amount) -> Quotation {
  last = first + length - 1
  (start, end) = (@extents[first].start, @extents[last].end)
  (cuts_before, cuts_after) = (context < first, context < @extents.size - 1 - last)
  left_edge = if cuts_before { @extents[first - context].start } else { 0 }
  right_edge = if cuts_after { @extents[last + context].end } else { @text.size }
  Quotation {
    start,
    end,
    before: Side { text: @text[left_edge..start], is_cut: cuts_before },
    text: @text[start..end],
    after: Side { text: @text[end..right_edge], is_cut: cuts_after },
  }
}
