// How far a quotation runs on each side of its use, counted in words.

import ./amount { Amount }

// A side that reaches 0 words has no text. One that reaches all of the section's words on that side
// runs to the section's edge.
pub data Reach { before: Size, after: Size }

// Takes how many words the section has on each side of the use.
pub fn Reach.of_context(context: Amount, preceding: Size, following: Size) -> Reach {
  Reach { before: side_reach(context, preceding), after: side_reach(context, following) }
}

// A side with no words may still have text, such as a bracket. That's quoted even for a context of
// 0, and a width takes it off in one step. So it counts as one word.
fn side_reach(context: Amount, available: Size) -> Size {
  if available == 0 { 1 } else { min(available, context) }
}

// Takes how many words a side reaches, and how many the section has on that side.
pub fn runs_to_edge(words: Size, available: Int) -> Bool { words > 0 and words >= available }
