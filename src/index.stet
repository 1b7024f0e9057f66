// An open-addressed hash table that finds a pair's place in the dense array.
//
// It probes linearly and is never more than half full. A removal moves later entries back into the
// gap and leaves no tombstone, so lookups stay short however many pairs have come and gone. A slot
// holds only a place, so the calls that need to know whose it is take a function, key_at.

import ./robots { Capacity, Robot }

// Any other slot holds a place plus 1.
const vacant: u32 = 0

// 2^64 divided by the golden ratio. The top bits of a product with it depend on the whole key.
const multiplier: u64 = 0x9e37_79b9_7f4a_7c15

// Only the first 2^bits slots are in use, so a table that's mostly empty stays in the cache.
pub type Index { slots: List<u32>, bits: Bits }

type Bits = Int where 1 <= it < 32

pub inline fn key_of(a: Robot, b: Robot) -> u64 { (u64(min(a, b)) << 32) | u64(max(a, b)) }

// A pair has one key whichever robot is named first, and shares it with no other pair.
pub proof fn keys_identify_pairs(a: Robot, b: Robot, c: Robot, d: Robot) {
  claim (key_of(a, b) == key_of(c, d)) == ((a == c and b == d) or (a == d and b == c))
}

pub fn Index.new(capacity: Capacity) -> Index {
  Index { slots: List.filled(1 << u64(max(2 * capacity - 1, 1)).bit_width(), vacant), bits: 1 }
}

// Call this before the index is to hold `count` keys, since a search only stops at a vacant slot.
// It spreads places 0..size over enough slots to be a quarter full, or else over all that there
// are.
pub inline fn Index.make_room(edit self, count: Size, size: Size, key_at: fn(u32) -> u64) {
  wanted = min(4 * count, @slots.size)
  if wanted <= 1 << @bits { return }
  @slots[..1 << @bits].fill(vacant)
  @bits = u64(wanted - 1).bit_width()
  for place in u32(0)..u32(size) { @add(key_at(place), place, key_at) }
}

pub inline fn Index.prefetch(self, key: u64) { @slots.prefetch(@home_of(key)) }

pub inline fn Index.get(self, key: u64, key_at: fn(u32) -> u64) -> u32? {
  content = @slots[@slot_for(key, key_at)]
  if content == vacant { none } else { content - 1 }
}

pub inline fn Index.add(edit self, key: u64, place: u32, key_at: fn(u32) -> u64) {
  edit content = @slots[@slot_for(key, key_at)]
  if content != vacant { panic("two robots have one encounter at a time") }
  content = place + 1
}

// Follows a pair that has moved in the dense array.
pub inline fn Index.move(edit self, key: u64, from: u32, to: u32) {
  @slots[@slot_with(key, from)] = to + 1
}

pub inline fn Index.remove(edit self, key: u64, place: u32, key_at: fn(u32) -> u64) {
  var gap = @slot_with(key, place), slot = @wrap(gap + 1)
  while @slots[slot] != vacant {
    // An entry has to fill the gap if a search for it would pass through there.
    if @wrap(slot - @home_of(key_at(@slots[slot] - 1))) >= @wrap(slot - gap) {
      @slots[gap] = @slots[slot]
      gap = slot
    }

    slot = @wrap(slot + 1)
  }

  @slots[gap] = vacant
}

// Returns the slot that has the key, or else the vacant one where it would go.
inline fn Index.slot_for(self, key: u64, key_at: fn(u32) -> u64) -> Int {
  var slot = @home_of(key)
  while @slots[slot] != vacant and key_at(@slots[slot] - 1) != key { slot = @wrap(slot + 1) }
  slot
}

inline fn Index.slot_with(self, key: u64, place: u32) -> Int {
  var slot = @home_of(key)
  while Int(@slots[slot]) != Int(place) + 1 {
    if @slots[slot] == vacant { panic("every open encounter is in the index") }
    slot = @wrap(slot + 1)
  }

  slot
}

inline fn Index.wrap(self, slot: Int) -> Int { slot & ((1 << @bits) - 1) }

inline fn Index.home_of(self, key: u64) -> Int { Int((key *% multiplier) >> (64 - @bits)) }
