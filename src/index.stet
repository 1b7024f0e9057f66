// An open-addressed hash table that finds a pair's place in the dense array.
//
// It probes linearly and is never more than half full. A removal moves later entries back into the
// gap and leaves no tombstone, so lookups stay short however many pairs have come and gone.

import ./robots { Capacity, Robot }

// This is the key of robot 0 with itself, which is never a pair.
const vacant: u64 = 0

// 2^64 divided by the golden ratio. The top bits of a product with it depend on the whole key.
const multiplier: u64 = 0x9e37_79b9_7f4a_7c15

// The keys are apart from the places, because most lookups only ask whether a pair is there.
pub type Index { keys: List<u64>, places: List<u32>, shift: Shift }

type Shift = Int where 0 <= it < 64

pub inline fn key_of(a: Robot, b: Robot) -> u64 { (u64(min(a, b)) << 32) | u64(max(a, b)) }

// A pair has one key whichever robot is named first, and shares it with no other pair.
pub proof fn keys_identify_pairs(a: Robot, b: Robot, c: Robot, d: Robot) {
  claim (key_of(a, b) == key_of(c, d)) == ((a == c and b == d) or (a == d and b == c))
  claim if a != b { key_of(a, b) != vacant }
}

// The caller has to keep to the capacity, since a search only stops at a vacant slot.
pub fn Index.new(capacity: Capacity) -> Index {
  bits = u64(max(2 * capacity - 1, 1)).bit_width()
  Index {
    keys: List.filled(1 << bits, vacant),
    places: List.filled(1 << bits, u32(0)),
    shift: 64 - bits,
  }
}

pub inline fn Index.has(self, key: u64) -> Bool { @keys[@slot_for(key)] != vacant }

pub inline fn Index.prefetch(self, key: u64) { @keys.prefetch(@home_of(key)) }

pub fn Index.get(self, key: u64) -> u32? {
  slot = @slot_for(key)
  if @keys[slot] == vacant { none } else { @places[slot] }
}

// Adds the key, or changes its place.
pub fn Index.put(edit self, key: u64, place: u32) {
  require key != vacant

  slot = @slot_for(key)
  @keys[slot] = key
  @places[slot] = place
}

// Removes the key and returns its place, or returns none if it isn't there.
pub fn Index.remove(edit self, key: u64) -> u32? {
  var gap = @slot_for(key)
  if @keys[gap] == vacant { return none }
  place = @places[gap]
  mask = @keys.size - 1
  var slot = (gap + 1) & mask
  while @keys[slot] != vacant {
    // An entry has to fill the gap if a search for it would pass through there.
    if ((slot - @home_of(@keys[slot])) & mask) >= ((slot - gap) & mask) {
      @keys[gap] = @keys[slot]
      @places[gap] = @places[slot]
      gap = slot
    }

    slot = (slot + 1) & mask
  }

  @keys[gap] = vacant
  place
}

// Returns the slot that has the key, or else the vacant one where it would go.
inline fn Index.slot_for(self, key: u64) -> Int {
  var slot = @home_of(key)
  while @keys[slot] != key and @keys[slot] != vacant { slot = (slot + 1) & (@keys.size - 1) }
  slot
}

inline fn Index.home_of(self, key: u64) -> Int { Int((key *% multiplier) >> @shift) }
