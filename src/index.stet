// An open-addressed hash table that finds a pair's place in the dense array.
//
// It probes linearly and is never more than half full. A removal moves later entries back into the
// gap and leaves no tombstone, so lookups stay short however many pairs have come and gone. A slot
// holds only a place, so the calls that need to know whose it is take a function, key_at.

import ./robots { Capacity, Robot }

// Any other slot holds a place plus 1.
const vacant: u32 = 0

// 2^64 divided by the golden ratio. The top bits of a product with it depend on the whole key.
const multiplier: u64 = 0x9e37_79b9_7f4a_7c15

// Only the first 2^bits slots are in use, so a table that's mostly empty stays in the cache.
pub type Index {
  slots: List<u32>,
  // This is only public so that a test in encounters.tests can read it.
  pub readonly bits: Bits,
  entries: ProofOnly<SpecMap<u32, Entry>>,
}

// What the proofs know of a place that's in the index.
data Entry { key: u64, slot: Int }

type Bits = Int where 1 <= it < 32

pub inline fn key_of(a: Robot, b: Robot) -> u64 { (u64(min(a, b)) << 32) | u64(max(a, b)) }

// A pair has one key whichever robot is named first, and shares it with no other pair.
pub proof fn keys_identify_pairs(a: Robot, b: Robot, c: Robot, d: Robot) {
  claim (key_of(a, b) == key_of(c, d)) == ((a == c and b == d) or (a == d and b == c))
}

pub fn Index.new(capacity: Capacity) -> Index {
  claim result.is_valid()
  claim every place: u32 { result.key(place) is none }

  Index {
    slots: List.filled(1 << u64(max(2 * capacity - 1, 1)).bit_width(), vacant),
    bits: 1,
    entries: proof_only(SpecMap()),
  }
}

// Call this before the index is to hold `count` keys, since a search only stops at a vacant slot.
// It spreads places 0..size over enough slots to be a quarter full, or else over all that there
// are.
pub inline fn Index.make_room(edit self, count: Size, size: Size, key_at: fn(u32) -> u64) {
  proved require @is_valid(), @agrees_with(key_at)
  proved require every place: u32 { (@key(place) is not none) == (place < size) }
  claim @is_valid(), 1 << @bits >= min(4 * count, @slots.size)
  claim every place: u32 { @key(place) == (old self).key(place) }

  wanted = min(4 * count, @slots.size)
  if wanted <= 1 << @bits { return }
  @slots[..1 << @bits].fill(vacant)
  @entries = proof_only(SpecMap())
  @bits = u64(wanted - 1).bit_width()
  for place in u32(0)..u32(size) {
    invariant @is_valid()
    invariant every other: u32 {
      @key(other) == if other < place { (old self).key(other) } else { none }
    }

    @add(key_at(place), place, key_at)
  }
}

// Takes an empty index back to the slots that a new one uses.
pub fn Index.shrink(edit self) {
  proved require @is_valid(), every place: u32 { @key(place) is none }
  claim @is_valid(), every place: u32 { @key(place) is none }

  @bits = 1
}

pub inline fn Index.prefetch(self, key: u64) { @slots.prefetch(@home_of(key)) }

pub inline fn Index.get(self, key: u64, key_at: fn(u32) -> u64) -> u32? {
  proved require @is_valid(), @agrees_with(key_at)
  claim if result is some(place) { @key(place) == key }
  claim every place: u32 {
    if @key(place) == key { result == place }
  }

  content = @slots[@slot_for(key, key_at)]
  if content == vacant { none } else { content - 1 }
}

pub inline fn Index.add(edit self, key: u64, place: u32, key_at: fn(u32) -> u64) {
  proved require @is_valid(), @agrees_with(key_at), @key(place) is none
  claim @is_valid()
  claim every other: u32 {
    @key(other) == if other == place { some(key) } else { (old self).key(other) }
  }

  // This only holds because a key that's already there is a panic.
  claim every other: u32 { (old self).key(other) != key }

  slot = @slot_for(key, key_at)
  if @slots[slot] != vacant { panic("two robots have one encounter at a time") }
  @slots[slot] = place + 1
  @entries = proof_only(@entries.with_entry(place, Entry { key, slot }))
}

// Follows a pair that has moved in the dense array.
pub inline fn Index.move(edit self, key: u64, from: u32, to: u32) {
  proved require @is_valid(), @key(from) == key, @key(to) is none
  claim @is_valid(), @key(from) is none, @key(to) == key
  claim every other: u32 {
    other == from or other == to or @key(other) == (old self).key(other)
  }

  slot = @slot_with(key, from)
  @slots[slot] = to + 1
  @entries = proof_only(@entries.without(from).with_entry(to, Entry { key, slot }))
}

pub inline fn Index.remove(edit self, key: u64, place: u32, key_at: fn(u32) -> u64) {
  proved require @is_valid(), @agrees_with(key_at)
  claim @is_valid()
  claim every other: u32 {
    @key(other) == if other == place { none } else { (old self).key(other) }
  }

  var gap = @slot_with(key, place), slot = @wrap(gap + 1)
  @entries = proof_only(@entries.without(place))
  while @slots[slot] != vacant {
    invariant 0 <= gap < 1 << @bits, 0 <= slot < 1 << @bits, @slots[gap] != vacant
    invariant every other: u32 {
      @key(other) == if other == place { none } else { (old self).key(other) }
    }

    invariant @lists_slots_but(gap), @finds_entries()

    // No search for an entry that has been passed over goes through the gap.
    invariant every _, entry in @entries {
      entry.slot != gap
        and not (is_between(gap, entry.slot, slot)
          and is_between(home(entry.key, @bits), gap, entry.slot))
    }

    // An entry has to fill the gap if a search for it would pass through there.
    if @wrap(slot - @home_of(key_at(@slots[slot] - 1))) >= @wrap(slot - gap) {
      spec moved = u32(@slots[slot] - 1)
      @entries = proof_only(
        if slot == gap {
          @entries
        } else {
          @entries.with_entry(moved, Entry { key: @entries[moved].key, slot: gap })
        }
      )
      @slots[gap] = @slots[slot]
      gap = slot
    }

    slot = @wrap(slot + 1)
  }

  @slots[gap] = vacant
}

// Returns the slot that has the key, or else the vacant one where it would go.
inline fn Index.slot_for(self, key: u64, key_at: fn(u32) -> u64) -> Int {
  proved require @is_valid(), @agrees_with(key_at)
  claim 0 <= result < 1 << @bits, @reaches(key, result)
  claim if @slots[result] != vacant { @key(@slots[result] - 1) == key }
  claim every _, entry in @entries {
    if entry.key == key { entry.slot == result }
  }

  var slot = @home_of(key)
  while @slots[slot] != vacant and key_at(@slots[slot] - 1) != key {
    invariant 0 <= slot < 1 << @bits, @reaches(key, slot)
    invariant every _, entry in @entries {
      if entry.key == key { not is_between(home(key, @bits), entry.slot, slot) }
    }

    slot = @wrap(slot + 1)
  }

  slot
}

inline fn Index.slot_with(self, key: u64, place: u32) -> Int {
  claim 0 <= result < 1 << @bits, result < @slots.size, @slots[result] == place + 1

  var slot = @home_of(key)
  while Int(@slots[slot]) != Int(place) + 1 {
    if @slots[slot] == vacant { panic("every open encounter is in the index") }
    slot = @wrap(slot + 1)
  }

  slot
}

inline fn Index.wrap(self, slot: Int) -> Int {
  spec size = 1 << @bits
  claim 0 <= result < size
  claim if 0 <= slot < size { result == slot }
  claim if -size <= slot < 0 { result == slot + size }
  claim if slot == size { result == 0 }

  slot & ((1 << @bits) - 1)
}

inline fn Index.home_of(self, key: u64) -> Int {
  claim result == home(key, @bits), 0 <= result < 1 << @bits

  Int(scrambled(key) >> (64 - @bits))
}

// One product would send evenly spaced keys to evenly spaced slots, which for some numberings of
// the robots are all the same few. Two still pile up now and then.
inline fn scrambled(key: u64) -> u64 { stirred(stirred(key)) *% multiplier }

inline fn stirred(word: u64) -> u64 {
  product = word *% multiplier
  product ^ (product >> 32)
}

// The claims above are written in these terms.

// The key of the pair at a place, if that's in the index.
pub spec fn Index.key(self, place: u32) -> u64? {
  if @entries.get(place) is some(entry) { entry.key } else { none }
}

pub spec fn Index.is_valid(self) -> Bool {
  (any bits in @bits..32 { @slots.size == 1 << bits })
    and 1 << @bits <= @slots.size
    and @lists_slots_but(-1)
    and @finds_entries()
    and every a, first in @entries {
      every b, second in @entries {
        if first.key == second.key { a == b }
      }
    }
}

pub spec fn Index.agrees_with(self, key_at: fn(u32) -> u64) -> Bool {
  every place, entry in @entries { key_at(place) == entry.key }
}

// Every slot that's in use, apart from a gap that's being filled, is some entry's.
spec fn Index.lists_slots_but(self, gap: Int) -> Bool {
  every slot, content in @slots {
    if content != vacant and slot != gap {
      @entries.get(content - 1) is some(entry) and entry.slot == slot
    }
  }
}

spec fn Index.finds_entries(self) -> Bool {
  every place, entry in @entries {
    0 <= entry.slot < 1 << @bits
      and entry.slot < @slots.size
      and @slots[entry.slot] == place + 1
      and @reaches(entry.key, entry.slot)
  }
}

// A search for the key meets no vacant slot before this one.
spec fn Index.reaches(self, key: u64, slot: Int) -> Bool {
  every at in 0..@slots.size {
    if at < 1 << @bits and is_between(home(key, @bits), at, slot) { @slots[at] != vacant }
  }
}

// Whether a search that starts at `from` passes `at` before it gets to `to`.
spec fn is_between(from: Int, at: Int, to: Int) -> Bool {
  if from <= to { from <= at < to } else { from <= at or at < to }
}

spec fn home(key: u64, bits: Bits) -> Int {
  opaque

  claim 0 <= result < 1 << bits

  Int(scrambled(key) >> (64 - bits))
}
