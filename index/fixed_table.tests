test "it finds just what it was given, even if the hashes collide" (entries: List<u8>, kinds: u8) {
  modulus = u64(kinds) + 1
  made = FixedTable.new(entries, entry => u64(entry) % modulus)
  for wanted in u8(0)..=255 {
    found = made.find(u64(wanted) % modulus, entry => entry == wanted)
    expect found == entries.first_where(entry => entry == wanted)
  }
}
