// Gives each different word a number.

import masks
import ./runs { lead_in }
import ./word_key { WordKey, WordKeys, no_key }
import ./words

// This follows every section in the numbered text. No phrase contains it, so none can cross it.
pub const section_end: u32 = 0

// No word has this number, so it marks an empty slot, or a word that wasn't found.
pub const unknown = section_end

// A phrase of up to this many bytes fits in one window (./runs), so vector code may read it. Only
// `look_up`'s claim uses this. It's README.md's number, written out so that the code can't raise
// it.
const longest_short_phrase = 60

// `rest` has the key's high part above the word's number.
type Slot { low: u64 = 0, rest: u64 = 0 }

pub type Vocabulary {
  // A hash table with linear probing. Its size is a power of two, and it's never full.
  slots: List<Slot> where it.size > 0,
  keyless: Map<Text, u32>,
  pub readonly size: Size where it > section_end,  // Every number is below this.

  // The key of each number's word. The mark has an empty slot's, and a keyless word has `no_key`.
  pub readonly keys: ProofOnly<List<WordKey>> = proof_only([WordKey { low: 0, high: 0 }]),
}
  claim @keys.size == @size and @keys[section_end] == WordKey { low: 0, high: 0 }
  // No word has the mark's number, and a word with a key shares its number with no other.
  claim every slot in @slots { slot.agrees_with(@keys) }
  claim every _, number in @keyless { section_end < number < @size and @keys[number] == no_key }
  // Every other number has a word.
  claim every number in 1..@size {
    has_number(@slots, number) or any _, other in @keyless { other == number }
  }
  // A search never stops at an empty slot before it gets to its word.
  claim @slots.size & (@slots.size - 1) == 0 and are_reachable(@slots)

spec fn are_reachable(slots: [Slot]) -> Bool {
  slots.size > 0 and every at, slot in slots {
    slot.number() == unknown or are_filled(slots, home(slots.size, slot.key()), at)
  }
}

// Whether every slot from `start` up to `end` is in use. They may go around the end of the table.
spec fn are_filled(slots: [Slot], start: Int, end: Int) -> Bool {
  every at, slot in slots {
    is_passed = if start <= end { start <= at < end } else { start <= at or at < end }
    if is_passed { slot.number() != unknown }
  }
}

spec fn has_number(slots: [Slot], number: Int) -> Bool {
  any slot in slots { slot.number() == number }
}

spec fn Slot.agrees_with(self, keys: [WordKey]) -> Bool {
  @key() != no_key and @number() < keys.size and keys[@number()] == @key()
}

// Whether a number stands for the word that has this key.
pub spec fn Vocabulary.stands_for(self, number: u32, key: WordKey) -> Bool {
  section_end < number < @keys.size and key != no_key and @keys[number] == key
}

pub spec fn Vocabulary.has(self, word: Str) -> Bool {
  key = WordKey.of_word(word)
  if key == no_key { @keyless.has(word) } else { @has_key(key) }
}

spec fn Vocabulary.has_key(self, key: WordKey) -> Bool {
  any number in 1..@keys.size { @keys[number] == key }
}

pub spec fn Vocabulary.is_number_of(self, word: Str, number: u32) -> Bool {
  key = WordKey.of_word(word)
  if key == no_key { @keyless.get(word) == number } else { @stands_for(number, key) }
}

// Whether it has each word's number, in order. It's none only if some word was never added.
pub spec fn Vocabulary.are_numbers_of(self, phrase: [Text], numbers: List<u32>?) -> Bool {
  found = numbers else return any word in phrase { not @has(word) }
  found.size == phrase.size and every at, word in phrase { @is_number_of(word, found[at]) }
}

pub fn Vocabulary.new() -> Vocabulary {
  Vocabulary { slots: List.filled(16, Slot {}), keyless: Map(), size: 1 }
}

fn Slot.new(key: WordKey, number: u32) -> Slot {
  claim result.key() == key and result.number() == number

  Slot { low: key.low, rest: (u64(key.high) << 32) | u64(number) }
}

fn Slot.number(self) -> u32 { u32.wrap(@rest) }

fn Slot.key(self) -> WordKey { WordKey { low: @low, high: u32(@rest >> 32) } }

inline fn home(slot_count: Int, key: WordKey) -> Int { Int(key.hash()) & (slot_count - 1) }

inline fn next_slot(slot_count: Int, at: Int) -> Int {
  proved require 0 <= at < slot_count, slot_count & (slot_count - 1) == 0
  claim result == if at + 1 == slot_count { 0 } else { at + 1 }

  (at + 1) & (slot_count - 1)
}

// Returns the slot that has the key, or else the empty one where it belongs.
inline fn Vocabulary.slot_for(self, key: WordKey) -> Int {
  claim 0 <= result < @slots.size and are_filled(@slots, home(@slots.size, key), result)
  claim @slots[result].key() == key or @slots[result].number() == unknown
  claim if key != no_key and @has_key(key) { @slots[result].number() != unknown }

  var at = home(@slots.size, key)
  while @slots[at].key() != key and @slots[at].number() != unknown {
    invariant every end, slot in @slots {
      if slot.number() != unknown and slot.key() == key { are_filled(@slots, at, end) }
    }

    at = next_slot(@slots.size, at)
  }

  at
}

// Starts loading the first few slots that the key could be in.
pub inline fn Vocabulary.prefetch(self, key: WordKey) {
  first = home(@slots.size, key)
  @slots.prefetch(first)
  @slots.prefetch(first + 4)
}

// Writes each key's number if it's in the first slot that's tried, and otherwise `unknown`.
pub simd fn Vocabulary.guess_numbers(self, keys: WordKeys, edit numbers: [u32]) {
  claim every run, number in numbers { number == unknown or @stands_for(number, keys.at(run)) }

  lows = keys.lows[..numbers.size]
  highs = keys.highs[..numbers.size]
  hashes = keys.hashes[..numbers.size]
  slots = @slots[..]
  last = slots.size - 1
  for hash in hashes { slots.prefetch(Int(hash) & last) }
  for run in 0..numbers.size {
    at = Int(hashes[run]) & last
    rest = slots[at].rest
    found = (slots[at].low == lows[run]) & (rest >> 32 == highs[run])
    numbers[run] = if found { u32.wrap(rest) } else { unknown }
  }
}

// Returns a word's number, giving it the next one if it's new.
pub fn Vocabulary.add(edit self, word: Str) -> u32 {
  claim section_end < result < @size and (old @keys).is_prefix_of(@keys)
  claim @has(word) and @is_number_of(word, result)

  key = WordKey.of_word(word)
  if key != no_key { return @add_key(key) }
  number = @keyless.get_or_insert(word, u32(@size))
  if number == @size {
    @keys = proof_only(@keys + [no_key])
    @size += 1
  }

  number
}

// Appends the number of each of a text's words.
pub fn Vocabulary.add_each(edit self, text: Str, edit numbers: List<u32>) {
  claim @size >= old @size and (old numbers).is_prefix_of(numbers)
  claim every at in old numbers.size..numbers.size { section_end < numbers[at] < @size }

  words.each_word(text, word => numbers.push(@add(word)))
}

pub fn Vocabulary.add_key(edit self, key: WordKey) -> u32 {
  proved require key != no_key
  claim @stands_for(result, key) and (old @keys).is_prefix_of(@keys)

  at = @slot_for(key)
  if @slots[at].number() != unknown { return @slots[at].number() }
  number = u32(@size)
  @slots[at] = Slot.new(key, number)
  @keys = proof_only(@keys + [key])
  @size += 1
  if (@size - @keyless.size) * 8 > @slots.size * 5 { @grow() }
  number
}

// Of two words that want one slot, the earlier gets it, since that's likely the commoner.
fn Vocabulary.grow(edit self) {
  claim @keys == old @keys

  smaller = replace(edit @slots, List.filled(@slots.size * 2, Slot {}))
  for moved, slot in smaller {
    var moving = copy slot, at = home(@slots.size, slot.key())
    while moving.number() != unknown {
      invariant every it in smaller[..=moved] {
        it.number() == unknown or it.number() == moving.number() or has_number(@slots, it.number())
      }

      invariant moving.agrees_with(@keys) and every it in @slots { it.agrees_with(@keys) }
      invariant are_reachable(@slots)
      invariant moving.number() == unknown
        or are_filled(@slots, home(@slots.size, moving.key()), at)

      if not (unknown < @slots[at].number() < moving.number()) {
        swap(edit moving, edit @slots[at])
      }

      at = next_slot(@slots.size, at)
    }
  }
}

// Adds the words of `other`, and returns a table from their numbers there to their numbers here.
pub fn Vocabulary.add_all(edit self, other: Vocabulary) -> List<u32> {
  claim result.size == other.size

  // The mark stays the mark, and no word becomes one.
  claim every number, new in result { (new == section_end) == (number == section_end) }

  var renumbered = List.filled(other.size, section_end), new_words = List<Slot>()
  for at, slot in other.slots {
    invariant every it in new_words { it.number() != unknown and it.agrees_with(other.keys) }
    invariant every it in other.slots[..at] {
      it.number() == unknown or renumbered[it.number()] != section_end or new_words.has(it)
    }

    if slot.number() == unknown { continue }
    number = @slots[@slot_for(slot.key())].number()
    renumbered[slot.number()] = number
    if number == unknown { new_words.push(slot) }
  }

  // Adding them in the order of their slots would pile them up in one part of the table.
  new_words.sort_by_int(slot => slot.number())
  for at, slot in new_words {
    invariant renumbered[section_end] == section_end
    invariant every it in other.slots {
      it.number() == unknown or renumbered[it.number()] != section_end or new_words[at..].has(it)
    }

    renumbered[slot.number()] = @add_key(slot.key())
  }

  for word, number in other.keyless {
    invariant renumbered[section_end] == section_end
    invariant every it in other.slots {
      it.number() == unknown or renumbered[it.number()] != section_end
    }

    invariant every key, it in other.keyless { _rest.has(key) or renumbered[it] != section_end }

    renumbered[number] = @add(word)
  }

  renumbered
}

// Returns the numbers of a phrase's words, or none if one of them was never added.
pub fn Vocabulary.look_up(self, phrase: Str) -> List<u32>? {
  claim if result is some(found) { not found.has(section_end) }
  claim if result is some(found) {
    every number in found { number < @size }
  }

  // However long a phrase is, every word counts. A short one is only tested to be read this way.
  claim if phrase.size > longest_short_phrase { @are_numbers_of(words.split(phrase), result) }

  numbers = @look_up_short(phrase) else words.split(phrase).map(word => @number_of(word))
  if numbers.has(unknown) { none } else { numbers }
}

fn Vocabulary.number_of(self, word: Str) -> u32 {
  claim result < @size
  claim if @has(word) { @is_number_of(word, result) } else { result == unknown }

  key = WordKey.of_word(word)
  if key == no_key { @keyless.get(word) else unknown } else { @slots[@slot_for(key)].number() }
}

// Returns none unless the phrase fits in one window, and each of its runs has a key.
simd fn Vocabulary.look_up_short(self, phrase: Str) -> List<u32>? {
  claim if result is some(found) {
    phrase.size < runs.decided_bytes and every number in found { number < @size }
  }

  if phrase.size >= runs.decided_bytes { return none }
  var bytes = [u8(' '); 80]
  bytes[lead_in..lead_in + phrase.size].copy_from(phrase)

  // Every word's slot is on its way from memory before the first is read.
  var (starts, ends) = runs.edges(bytes[..64])
  var keys = List.filled(starts.count_ones(), no_key)
  for edit key in keys {
    (start, end) = (masks.first_set_bit(starts), masks.first_set_bit(ends))
    (starts, ends) = (masks.clear_first_set_bit(starts), masks.clear_first_set_bit(ends))
    key = WordKey.of_run(bytes.load_le64(start), bytes.load_le64(start + 8), end - start)
    if key == no_key { return none }
    @prefetch(key)
  }

  keys.map(key => @slots[@slot_for(key)].number())
}
