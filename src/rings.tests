import ./pairs { Pair }

// Each wait is a yielder and its leader.
fn rings_among(count: Capacity, waits: [(Robot, Robot)]) -> List<List<Robot>> {
  var pairs = Pairs.new(count, waits.size), finder = RingFinder.new(count)
  for (yielder, leader) in waits {
    pairs.insert(Pair { leader, yielder, started: 0 })
    finder.note_beginning(yielder)
  }

  rings = finder.rings(pairs)
  List.filled_by(rings.size, ring => rings.robots(ring).list())
}

test "a single loop is listed in the order that its robots wait" {
  expect rings_among(4, [(0, 2), (3, 0), (1, 3), (2, 1)]) == [[0, 2, 1, 3]]
}

test "three robots that have a ranking aren't a ring" {
  expect rings_among(3, [(0, 1), (1, 2), (0, 2)]).is_empty()
}

test "a robot that waits on a ring, or that a ring waits on, isn't in it" {
  expect rings_among(5, [(3, 0), (0, 1), (1, 2), (2, 0), (2, 4)]) == [[0, 1, 2]]
}

test "loops that share a robot are one ring" {
  rings = rings_among(5, [(0, 1), (1, 2), (2, 0), (0, 3), (3, 4), (4, 0)])
  expect rings.map(ring => ring.sorted()) == [[0, 1, 2, 3, 4]]
}

test "a ring that waits on another stays apart from it" {
  rings = rings_among(6, [(0, 1), (1, 2), (2, 0), (3, 4), (4, 5), (5, 3), (0, 3)])
  expect rings.map(ring => ring.sorted()).sorted() == [[0, 1, 2], [3, 4, 5]]
}

test "a ring can be longer than any recursion could follow" {
  count = 100_000
  waits = List.filled_by(count, n => (u32(n), u32((n + 1) % count)))
  expect rings_among(count, waits).map(ring => ring.size) == [count]
}
