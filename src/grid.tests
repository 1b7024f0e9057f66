import random

fn expect_all_found_once(positions: [Position], near: Distance) {
  var grid = Grid.new(positions.size)
  var found = List<(Robot, Robot)>()
  var plain = List<(Robot, Robot)>()
  robots = List.filled_by(positions.size, n => u32(n))
  grid.each_near_batch(robots, positions, near, batch => {
    for (a, b) in batch { found.push((min(a, b), max(a, b))) }
  })

  for a in robots {
    for b in robots[a + 1..] {
      if is_within(positions[a], positions[b], near) { plain.push((a, b)) }
    }
  }

  expect found.sorted() == plain
}

test "any positions give the plain search's pairs" (positions: [Position], near: Distance) {
  expect_all_found_once(positions, near)
}

// This takes a block of cells through every bucket, so that each run wraps around somewhere.
test "neighbors on all sides are found once, wherever their buckets fall" {
  near: Distance = each(1, 2)
  for left in -40..40 {
    for bottom in -3..3 {
      block = List.filled_by(16, n => Position { x: i32(left + n % 4), y: i32(bottom + n / 4) })
      expect_all_found_once(block, near)
    }
  }
}

test "robots on one spot all meet" {
  expect_all_found_once(List.filled(each(0..36), Position { x: 7, y: -7 }), 10)
}

test "the floor's edges don't join up" {
  ends = [i32.min_value(), i32.min_value() + 1, -1, 0, i32.max_value() - 1, i32.max_value()]
  corners = ends.flat_map(x => ends.map(y => Position { x, y }))
  expect_all_found_once(corners, each(1, 2, 1 << 30, (1 << 31) - 1))
}

test "a few hundred robots, from packed to sparse" {
  var rng = random.new(1)
  reach = each(300, 1000, 5000)
  positions = List.filled_by(300, _ => {
    Position { x: i32(rng.between(-reach, reach)), y: i32(rng.between(-reach, reach)) }
  })

  expect_all_found_once(positions, 100)
}
