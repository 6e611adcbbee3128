// Cuts text into *runs*, by applying the rules of ./words for ASCII to a window of 64 bytes at
// once. A run that's all ASCII is one word. A byte beyond ASCII is taken for both a letter and a
// digit, so no word is ever cut in two, and ./words has to split the runs that have one.

import masks

// Whether a byte starts or ends a run depends on the two before it and the one after. So a window
// decides only the bytes between those.
pub const lead_in = 2
pub const decided_bytes = 61

// Returns a bit for each decided byte that starts a run, and for each that comes just after one.
pub inline fn edges(window: [u8]) -> (u64, u64) {
  require window.size == 64

  in_word = word_bytes(window)
  signs = masks.bitmask_x64(k => window[k] -% '$' <= '&' - '$')
  starts = (in_word & ~(in_word <<% 1)) | signs
  ends = ((in_word <<% 1) & ~in_word) | (signs <<% 1)
  decided = ((u64(1) << decided_bytes) - 1) << lead_in
  (starts & decided, ends & decided)
}

inline fn word_bytes(window: [u8]) -> u64 {
  require window.size == 64

  beyond_ascii = masks.bitmask_x64(k => window[k] >= 0x80)
  letters = masks.bitmask_x64(k => (window[k] | 0x20) -% 'a' < 26) | beyond_ascii
  digits = masks.bitmask_x64(k => window[k] -% '0' < 10) | beyond_ascii
  points = masks.bitmask_x64(k => window[k] == '.') | masks.bitmask_x64(k => window[k] == ',')
  apostrophes = masks.bitmask_x64(k => window[k] == '\'')
  letters | digits | (points & between(digits)) | (apostrophes & between(letters))
}

inline fn between(mask: u64) -> u64 { (mask <<% 1) & (mask >> 1) }
