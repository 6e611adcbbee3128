// A hash table that's filled once. Unlike a Map, it reads one place in memory to find an entry.

// At most half of the slots are used, so every search meets an empty one.
pub type FixedTable<Entry: Plain + Copy> { slots: List<Entry?> }

pub spec fn FixedTable.entries(self) -> [Entry?] { @slots }

pub fn FixedTable.new(entries: [Entry], hash_of: fn(Entry) -> u64) -> FixedTable<Entry> {
  claim every slot in result.entries() {
    if slot is some(kept) {
      any entry in entries { identical(entry, kept) }
    }
  }

  var made = FixedTable { slots: List<Entry?>.filled(2 * entries.size + 1, none) }
  for entry in entries {
    at = made.slot_for(hash_of(entry), _ => false)
    made.slots[at] = entry
  }

  made
}

// The hash needn't be well mixed.
inline fn FixedTable.home(self, hash: u64) -> Int {
  Int(((hash ^ (hash >> 32)) *% 0x9e37_79b9_7f4a_7c15).mul_high(u64(@slots.size)))
}

inline fn FixedTable.slot_for(self, hash: u64, is_wanted: fn(Entry) -> Bool) -> Int {
  var at = @home(hash)
  while @slots[at] is some(entry) and not is_wanted(entry) {
    at = if at + 1 == @slots.size { 0 } else { at + 1 }
  }

  at
}

pub inline fn FixedTable.find(self, hash: u64, is_wanted: fn(Entry) -> Bool) -> Entry? {
  claim any slot in @entries() { identical(slot, result) }
  claim if result is some(entry) { is_wanted(entry) }

  @slots[@slot_for(hash, is_wanted)]
}
