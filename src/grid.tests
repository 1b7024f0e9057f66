import random
import ./packing { lanes }

// No pair is open, so this returns every one that the grid doesn't pass over.
fn Grid.look(edit self, fleet: Fleet, positions: [Position]) -> List<Meeting> {
  room = fleet.size * fleet.size / 2
  var meetings = List.filled(room, (u32(0), u32(0)))
  survey = @survey(fleet, positions)
  count = @list_meetings(survey, fleet, positions, Pairs.new(0, room), edit meetings)
  @finish()
  meetings[..count].map(((a, b)) => (min(a, b), max(a, b)))
}

fn expect_all_found_once(positions: [Position], near: Distance) {
  var grid = Grid.new(near, positions.size, 0), fleet = Fleet.new(positions.size)
  var plain = List<(Robot, Robot)>()
  robots = List.filled_by(positions.size, n => u32(n))
  grid.handful = 0
  for robot in robots { fleet.add(robot) }
  for a in robots {
    for b in robots[a + 1..] {
      if is_within(positions[a], positions[b], near) { plain.push((a, b)) }
    }
  }

  expect grid.look(fleet, positions).sorted() == plain
}

test "any positions give the plain search's pairs" (positions: [Position], near: Distance) {
  expect_all_found_once(positions, near)
}

// This takes a block of cells through every bucket, so that each run wraps around somewhere.
test "neighbors on all sides are found once, wherever their buckets fall" {
  near: Distance = each(1, 2)
  for left in -40..40 {
    for bottom in -3..3 {
      block = List.filled_by(16, n => Position { x: i32(left + n % 4), y: i32(bottom + n / 4) })
      expect_all_found_once(block, near)
    }
  }
}

// One robot is so far off that the strips are hashed. The block then goes through every bucket, so
// that the list of entries is cut at every place.
test "neighbors on all sides are found once, when the floor is too large for a plain grid" {
  near: Distance = each(1, 2, 3)
  for left in -70..70 {
    var block = List.filled_by(16, n => Position { x: i32(left + n % 4), y: i32(left + n / 4) })
    block.push(Position { x: 1 << 30, y: -(1 << 30) })
    expect_all_found_once(block, near)
  }
}

// The sort needs an empty bucket. Here the strips are hashed, and nearly every robot and its ghost
// have a bucket each.
test "a row that's spread over as many buckets as it can fill is still sorted" {
  var row = List.filled_by(each(40..128), n => Position { x: i32(n), y: 0 })
  row.push(Position { x: 1 << 30, y: 1 << 30 })
  expect_all_found_once(row, 1)
}

test "pairs at just the distance are told from those just past it, when packing rounds" {
  scale = i32(each(1, 819, 820, 1001, 65_536, 400_000_000))
  for shift in i32(0)..40 {
    corner = Position { x: shift + 3 * scale, y: shift - 4 * scale }
    past = Position { x: shift - 3 * scale, y: shift + 4 * scale + 1 }
    expect_all_found_once([Position { x: shift, y: shift }, corner, past], 5 * scale)
  }
}

test "robots that have the same packed position don't meet" {
  lattice = List.filled_by(25, n => Position { x: i32(n % 5 * 65_536), y: i32(n / 5 * 65_536) })
  expect_all_found_once(lattice, 100)
}

test "robots on one spot all meet" {
  expect_all_found_once(List.filled(each(0..36), Position { x: 7, y: -7 }), 10)
}

test "the floor's edges don't join up" {
  ends = [i32.min_value(), i32.min_value() + 1, -1, 0, i32.max_value() - 1, i32.max_value()]
  corners = ends.flat_map(x => ends.map(y => Position { x, y }))
  expect_all_found_once(corners, each(1, 2, 1 << 30, (1 << 31) - 1))
}

test "a few hundred robots, from packed to sparse" {
  var rng = random.new(1)
  reach = each(300, 1000, 5000)
  positions = List.filled_by(300, _ => {
    Position { x: i32(rng.between(-reach, reach)), y: i32(rng.between(-reach, reach)) }
  })

  expect_all_found_once(positions, 100)
}

test "a pair that stays near is reported once, through many sorts" {
  var grid = Grid.new(100, 40, 40), fleet = Fleet.new(40), reports = 0
  for robot in u32(0)..40 { fleet.add(robot) }
  for now in 0..100 {
    positions =
      List.filled_by(40, n => Position { x: i32(n / 2 * 500), y: i32(n % 2 * 90 + 6 * now) })
    reports += grid.look(fleet, positions).size
  }

  expect reports == 20
}

// The second call relies on the first one's order, so this tries the very ends of the slack.
test "two robots that close in from as far as the order allows still meet" {
  near: Distance = each(8, 9)
  (dx, dy) = each((1, 0), (0, 1))
  for start in 0..70 {
    var grid = Grid.new(near, 40, 40), fleet = Fleet.new(40), found = List<(Robot, Robot)>()
    for robot in u32(0)..40 { fleet.add(robot) }
    slack = Int(grid.anchors.slack)
    for closer in [0, slack] {
      // The rest are lined up across the path, so that they come between the two in the order.
      positions = List.filled_by(40, n => {
        along = start + [closer, near + 2 * slack - closer, near][min(n, 2)]
        across = if n < 2 { 0 } else { n % 8 * 2 + 10 }
        Position { x: i32(along * dx + across * dy), y: i32(along * dy + across * dx) }
      })

      expect not found.has((0, 1))
      found.extend(grid.look(fleet, positions))
    }

    expect found.count(pair => pair == (0, 1)) == 1
  }
}

test "a crowd that needs more tiles than there's room for is compared in parts, in every call" {
  var grid = Grid.new(100, 150, 0), fleet = Fleet.new(150)
  for robot in u32(0)..150 { fleet.add(robot) }
  for spacing in [1000, 0, 0, 1000] {
    positions = List.filled_by(150, n => Position { x: i32(n * spacing), y: 0 })
    found = grid.look(fleet, positions)
    expect grid.is_current == (spacing > 0)
    expect Set.of(found).size == found.size
      and found.size == if spacing == 0 { 150 * 149 / 2 } else { 0 }
  }
}

test "a crowd is given up on as soon as its ghosts alone are too many pairs" {
  var grid = Grid.new(100, 200, 10), fleet = Fleet.new(200)
  var meetings = List.filled(200 * 200, (u32(0), u32(0)))
  for robot in u32(0)..200 { fleet.add(robot) }
  positions = List.filled(200, Position { x: 0, y: 0 })
  survey = grid.survey(fleet, positions)
  open = Pairs.new(200, 10)
  expect grid.list_meetings(survey, fleet, positions, open, edit meetings) fails TooManyPairs {}
  expect meetings[0] == (0, 0)
}

// Returns how many entries each robot is compared with, on average, if no two robots are near.
fn comparisons_for_each(positions: [Position], near: Distance) -> Int {
  var grid = Grid.new(near, positions.size, 0), fleet = Fleet.new(positions.size)
  for robot in 0..positions.size { fleet.add(u32(robot)) }
  survey = grid.survey(fleet, positions)
  var meetings = List<Meeting>()
  expect grid.list_meetings(survey, fleet, positions, Pairs.new(0, 0), edit meetings) == 0
  grid.strips.depths[..grid.strips.rows()].sum(depth => Int(depth) * lanes) / positions.size
}

test "a row of robots that are 65,536 apart aren't all compared with one another" {
  row = List.filled_by(2000, n => Position { x: i32(n * 65_536), y: 0 })
  expect comparisons_for_each(row, 1) <= 32
}

// Each of these gives a robot's place in units of the spacing, from 0 up to the count.
table Shape {
  row
  column
  diagonal
  lattice
  two_rows
}

fn Shape.place(self, n: Int, count: Int) -> (Int, Int) {
  match self {
    :row => (n, 0)
    :column => (0, n)
    :diagonal => (n, count - n)
    :lattice => (n % count.isqrt(), n / count.isqrt())
    :two_rows => (n / 2, n % 2)
  }
}

// The buckets are picked by fixed arithmetic, so some spacing or other is bound to fill a few of
// them. It mustn't be a round one, in binary or in decimal.
test "robots that are spread out evenly are each compared with only a few others" {
  (shape, count, near) = (each(Shape.all), each(300, 1000), each(1, 10, 1000))
  places = List.filled_by(count, n => shape.place(n, count))
  extent = places.map(((x, y)) => max(x, y)).max() else 0
  spacings = [1, 3, 1000].flat_map(unit => List.filled_by(32, k => unit << k))
    + List.filled_by(10, k => 10.pow(k))
  for spacing in spacings {
    if spacing < 4 * near or spacing * extent >= 1 << 32 { continue }
    positions = places.map(((x, y)) => {
      Position { x: i32(x * spacing - (1 << 31)), y: i32(y * spacing - (1 << 31)) }
    })

    expect comparisons_for_each(positions, near) <= 32
  }
}

// A grid that kept a wider reach or coarser packing would still be right, but slower.
test "a grid that starts over is tuned just as a new one is" (first: Distance, second: Distance) {
  var grid = Grid.new(first, 0, 0)
  grid.start_over(second)
  expect grid == Grid.new(second, 0, 0)
}
