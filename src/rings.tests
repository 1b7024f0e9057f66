import random

// Each wait is a yielder and its leader.
fn rings_among(count: Capacity, waits: [(Robot, Robot)]) -> List<List<Robot>> {
  var pairs = Pairs.new(count, waits.size), finder = RingFinder.new(count, waits.size)
  for (yielder, leader) in waits {
    pair = Pair { leader, yielder, started: 0 }
    pairs.insert(pair)
    finder.note_beginning(pair, pairs)
  }

  finder.update(pairs)
  rings = finder.rings()
  List.filled_by(rings.size, ring => rings.robots(ring).list())
}

test "a single loop is listed in the order that its robots wait" {
  [ring] = rings_among(4, [(0, 2), (3, 0), (1, 3), (2, 1)]) else panic("there's one ring")
  start = ring.find(0) else panic("robot 0 is in it")
  expect ring[start..] + ring[..start] == [0, 2, 1, 3]
}

test "three robots that have a ranking aren't a ring" {
  expect rings_among(3, [(0, 1), (1, 2), (0, 2)]).is_empty()
}

test "a robot that waits on a ring, or that a ring waits on, isn't in it" {
  expect rings_among(5, [(3, 0), (0, 1), (1, 2), (2, 0), (2, 4)]) == [[0, 1, 2]]
}

test "loops that share a robot are one ring" {
  rings = rings_among(5, [(0, 1), (1, 2), (2, 0), (0, 3), (3, 4), (4, 0)])
  expect rings.map(ring => ring.sorted()) == [[0, 1, 2, 3, 4]]
}

test "a ring that waits on another stays apart from it" {
  rings = rings_among(6, [(0, 1), (1, 2), (2, 0), (3, 4), (4, 5), (5, 3), (0, 3)])
  expect rings.map(ring => ring.sorted()).sorted() == [[0, 1, 2], [3, 4, 5]]
}

test "a ring can be longer than any recursion could follow" {
  count = 100_000
  waits = List.filled_by(count, n => (u32(n), u32((n + 1) % count)))
  expect rings_among(count, waits).map(ring => ring.size) == [count]
}

// Returns the robots that each one waits on, directly or through others, as bits.
fn plain_reach(count: Size, pairs: [Pair]) -> List<u64> {
  var reach = List.filled(count, u64(0))
  for pair in pairs { reach[pair.yielder] |= u64(1) << pair.leader }
  for via in 0..count {
    for from in 0..count {
      if (reach[from] >> via) & 1 == 1 { reach[from] |= reach[via] }
    }
  }

  reach
}

fn expect_plain_rings(rings: Rings, count: Size, pairs: [Pair]) {
  reach = plain_reach(count, pairs)
  var in_rings = 0, firsts = 0
  for robot in u32(0)..u32(count) {
    expected = List
      .filled_by(count, other => u32(other))
      .filter(other => (reach[robot] >> other) & (reach[other] >> robot) & 1 == 1)
    expect rings.has(robot) == not expected.is_empty()
    ring = rings.robots(rings.find(robot) else continue)
    expect ring.sorted() == expected
    in_rings += 1
    firsts += Int(robot == ring[0])
    inside = pairs.filter(pair => ring.has(pair.leader) and ring.has(pair.yielder))
    if inside.size == ring.size {
      expect inside.all(pair => {
        ring.find(pair.leader) == ring.find(pair.yielder).map(at => (at + 1) % ring.size)
      })
    }
  }

  expect rings.size == firsts and rings.all_robots().size == in_rings
}

// Robots only meet their neighbors, so there are several rings, of which a search sees some.
test "rings are kept, split and merged, however many changes come between searches" (seed: u32) {
  var rng = random.new(seed), pairs = Pairs.new(24, 276), finder = RingFinder.new(24, 276)
  neighbors = rng.between(2, 11)
  for _ in 0..25 {
    for _ in 0..[1, 1, 3, 10, 100][rng.below(5)] {
      a = u32(rng.below(24))
      b = u32((a + rng.between(1, neighbors)) % 24)
      if pairs.place_of(a, b) is some(place) {
        if rng.chance(0.5) { continue }
        pair = pairs.all()[place]
        pairs.remove(place)
        finder.note_ending(pair, pairs)
      } else {
        (leader, yielder) = if rng.chance(0.5) { (a, b) } else { (b, a) }
        pair = Pair { leader, yielder, started: 0 }
        pairs.insert(pair)
        finder.note_beginning(pair, pairs)
      }
    }

    finder.update(pairs)
    expect_plain_rings(finder.rings(), 24, pairs.all())
  }
}
