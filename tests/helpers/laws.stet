// Makes small bodies of law for the tests and the scripts, and writes out their quotations.

import acts { Act, Index, Use }

pub fn act(year: Int, take sections: List<Text>) -> Act {
  Act { title: "Act of {year}", year, sections }
}

pub fn one_act(take sections: List<Text>) -> Index { Index.new([act(1900, sections)]) }

// Puts the use in brackets, and "…" on each side that's cut.
pub fn shown(use: Use) -> Text {
  (opening, closing) = ("…".repeat(Int(use.before.is_cut)), "…".repeat(Int(use.after.is_cut)))
  "{opening}{use.before.text}[{use.text}]{use.after.text}{closing}"
}
