// Cuts text into *runs*, by applying the rules of ./words for ASCII to a window of 64 bytes at
// once. A run that's all ASCII is one word. A byte beyond ASCII is taken for both a letter and a
// digit, so no word is ever cut in two, and ./words has to split the runs that have one.

import masks

// Whether a byte starts or ends a run depends on the two before it and the one after. So a window
// decides only the bytes between those.
pub const lead_in = 2
pub const decided_bytes = 61

// Returns a bit for each decided byte that starts a run, and for each that comes just after one.
pub inline fn edges(window: [u8]) -> (u64, u64) {
  require window.size == 64
  claim are_start_bits(result.0, window) and is_decided(result.1)

  in_word = word_bytes(window)
  signs = masks.bitmask_x64(k => window[k] -% '$' <= '&' - '$')
  starts = (in_word & ~(in_word <<% 1)) | signs
  ends = ((in_word <<% 1) & ~in_word) | (signs <<% 1)
  decided = ((u64(1) << decided_bytes) - 1) << lead_in

  (starts & decided, ends & decided)
}

pub spec fn is_decided(mask: u64) -> Bool {
  every k in 0..64 {
    lead_in <= k < lead_in + decided_bytes or not has_bit(mask, k)
  }
}

// No run starts at a space, and one does at each byte beyond ASCII that follows a space.
pub spec fn are_start_bits(mask: u64, window: [u8]) -> Bool {
  window.size == 64 and is_decided(mask) and every k in lead_in..lead_in + decided_bytes {
    if has_bit(mask, k) {
      window[k] != ' '
    } else {
      not (window[k] >= 0x80 and window[k - 1] == ' ')
    }
  }
}

inline fn word_bytes(window: [u8]) -> u64 {
  require window.size == 64
  claim every k in 0..64 {
    if has_bit(result, k) { window[k] != ' ' } else { window[k] < 0x80 }
  }

  beyond_ascii = masks.bitmask_x64(k => window[k] >= 0x80)
  letters = masks.bitmask_x64(k => (window[k] | 0x20) -% 'a' < 26) | beyond_ascii
  digits = masks.bitmask_x64(k => window[k] -% '0' < 10) | beyond_ascii
  points = masks.bitmask_x64(k => window[k] == '.') | masks.bitmask_x64(k => window[k] == ',')
  apostrophes = masks.bitmask_x64(k => window[k] == '\'')
  letters | digits | (points & between(digits)) | (apostrophes & between(letters))
}

inline fn between(mask: u64) -> u64 { (mask <<% 1) & (mask >> 1) }
