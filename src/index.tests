import random

test "a pair is found whichever robot is named first" {
  var index = Index.new(1)
  index.put(key_of(7, 3), 5)
  expect index.get(key_of(3, 7)) == 5 and not index.has(key_of(3, 8))
  expect index.remove(key_of(3, 7)) == 5 and not index.has(key_of(7, 3))
}

test "a robot with itself is never found" {
  var index = Index.new(each(0, 1))
  expect not index.has(key_of(0, 0))
  expect index.get(key_of(0, 0)) is none and index.remove(key_of(0, 0)) is none
}

test "a removal closes up a run that wraps around the end" {
  var index = Index.new(4)
  keys = List.filled_by(100, n => key_of(0, u32(n + 1))).filter(key => index.home_of(key) == 7)
  for place in 0..4 { index.put(keys[place], u32(place)) }
  removed = each(0..4)
  expect index.remove(keys[removed]) == u32(removed)
  for place in 0..4 {
    expect index.get(keys[place]) == if place == removed { none } else { some(u32(place)) }
  }
}

test "it agrees with a Map while it's kept nearly full" (seed: u32) {
  var rng = random.new(seed), index = Index.new(8), model = Map<u64, u32>()
  keys = List.filled_by(12, n => key_of(u32(n), u32(rng.between(12, 1000))))
  for step in 0..60 {
    key = keys[rng.below(keys.size)]
    if model.size == 8 or rng.chance(0.2) {
      expect index.remove(key) == model.swap_remove(key)
    } else {
      index.put(key, u32(step))
      model[key] = u32(step)
    }

    expect keys.all(k => index.get(k) == model.get(k) and index.has(k) == model.has(k))
    expect index.keys.count(k => k != vacant) == model.size
  }
}
