import random

// An index of the keys at some places.
type Keyed { index: Index, keys: List<u64> }

fn Keyed.new(capacity: Capacity) -> Keyed {
  var keyed = Keyed { index: Index.new(capacity), keys: List.filled(100, u64(0)) }
  keyed.index.make_room(capacity, 0, _ => 0)
  keyed
}

fn Keyed.get(self, key: u64) -> u32? { @index.get(key, place => @keys[place]) }

fn Keyed.put(edit self, key: u64, place: u32) {
  @keys[place] = key
  if @get(key) is some(from) {
    @index.move(key, from, place)
  } else {
    @index.add(key, place, other => @keys[other])
  }
}

fn Keyed.remove(edit self, key: u64) -> u32? {
  place = try @get(key)
  @index.remove(key, place, other => @keys[other])
  place
}

test "a pair is found whichever robot is named first" {
  var index = Keyed.new(1)
  index.put(key_of(7, 3), 5)
  expect index.get(key_of(3, 7)) == 5 and index.get(key_of(3, 8)) is none
  expect index.remove(key_of(3, 7)) == 5 and index.get(key_of(7, 3)) is none
}

test "a robot with itself is never found" { expect Keyed.new(each(0, 1)).get(key_of(0, 0)) is none }

test "a removal closes up a run that wraps around the end" {
  var index = Keyed.new(4)
  keys =
    List.filled_by(100, n => key_of(0, u32(n + 1))).filter(key => index.index.home_of(key) == 7)
  for place in 0..4 { index.put(keys[place], u32(place)) }
  removed = each(0..4)
  expect index.remove(keys[removed]) == u32(removed)
  for place in 0..4 {
    expect index.get(keys[place]) == if place == removed { none } else { some(u32(place)) }
  }
}

test "it agrees with a Map while it's kept nearly full" (seed: u32) {
  var rng = random.new(seed), index = Keyed.new(8), model = Map<u64, u32>()
  keys = List.filled_by(12, n => key_of(u32(n), u32(rng.between(12, 1000))))
  for step in 0..60 {
    key = keys[rng.below(keys.size)]
    if model.size == 8 or rng.chance(0.2) {
      expect index.remove(key) == model.swap_remove(key)
    } else {
      index.put(key, u32(step))
      model[key] = u32(step)
    }

    expect keys.all(k => index.get(k) == model.get(k))
    expect index.index.slots.count(content => content != vacant) == model.size
  }
}

test "it keeps every key as it spreads out, and is never more than half full" {
  var index = Index.new(100)
  key_at = List.filled_by(100, n => key_of(u32(n), 1000))
  for size in 0..100 {
    index.make_room(size + 1, size, place => key_at[place])
    index.add(key_at[size], u32(size), place => key_at[place])
    expect 2 * (size + 1) <= 1 << index.bits
    for n in 0..=size {
      expect index.get(key_at[n], place => key_at[place]) == u32(n)
    }
  }
}

// Returns how many slots a search passes over before it finds one of the keys, on average.
fn steps_for_each(keys: [u64]) -> Int {
  var index = Index.new(keys.size)
  index.make_room(keys.size, 0, place => keys[place])
  for place, key in keys { index.add(key, u32(place), other => keys[other]) }
  steps =
    keys.sum(key => index.wrap(index.slot_for(key, place => keys[place]) - index.home_of(key)))
  steps / keys.size
}

test "a queue of robots whose numbers are 321 apart doesn't pile up" {
  expect steps_for_each(List.filled_by(1000, n => key_of(u32(321 * n), u32(321 * (n + 1))))) <= 3
}

type First = Int where 0 <= it < 1 << 29
type Step = Int where 1 <= it <= 1 << 20

// These fill the index to its limit of a half, where keys at random take half a step each.
test "searches are short, however regularly the robots are numbered" (
  a: First,
  b: First,
  step: Step,
  other_step: Step,
) {
  for b_step in [Int(step), Int(other_step), 0] {
    keys = Set.of(List.filled_by(512, n => key_of(u32(a + n * step), u32(b + n * b_step))))
    expect steps_for_each(keys.keys()) <= 3
  }
}
