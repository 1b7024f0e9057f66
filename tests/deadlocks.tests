// Who waits on whom, who is stuck and who backs off, on small floors whose answers are known.

import encounters { Position, Ranges, Robot, Table }

// Each wait is a yielder and its leader.
type Floor { table: Table, positions: List<Position>, waits: List<(Robot, Robot)> }

fn at(x: i32, y: i32) -> Position { Position { x, y } }

fn Floor.new(positions: [Position], waits: [(Robot, Robot)], max_pairs: Int = 20) -> Floor {
  var floor = Floor {
    table: Table.new(Ranges { near: 1000, clear: 1500 }, 12, max_pairs),
    positions,
    waits,
  }

  for robot in 0..positions.size { floor.table.add(u32(robot)) }
  floor.tick()
  expect floor.table.pairs().size == waits.size
  floor
}

fn Floor.tick(edit self) { _ = @table.tick(0, @positions, (a, b) => @waits.has((b, a))) }

fn Floor.move(edit self, robot: Robot, to: Position) {
  @positions[robot] = to
  @tick()
}

fn Floor.expect_stuck(edit self, robots: [Robot]) {
  for robot in u32(0)..20 { expect @table.is_stuck(robot) == robots.has(robot) }
  expect @table.stuck().sorted() == robots
}

fn crossing(max_pairs: Int = 20) -> Floor {
  Floor.new(
    [at(0, 0), at(600, 0), at(0, 600), at(-900, 0), at(-1800, 0), at(1500, 0)],
    [(0, 1), (1, 2), (2, 0), (3, 0), (4, 3), (1, 5)],
    max_pairs,
  )
}

test "a robot's leaders and yielders are listed" {
  table = crossing().table
  expect table.leaders_of(1).list().sorted() == [2, 5]
  expect table.yielders_to(0).list().sorted() == [2, 3]
  expect table.leaders_of(5).count() == 0 and table.yielders_to(4).count() == 0
}

test "one list can be read in the middle of another" {
  table = crossing().table
  var second_hand = List<Robot>()
  for robot in table.yielders_to(0) {
    for other in table.yielders_to(robot) { second_hand.push(other) }
  }

  expect second_hand.sorted() == [1, 4]
}

test "a number that isn't in the table has nothing to do with anyone" {
  var table = crossing().table
  number = each(9, 12, Robot.max_value())
  expect table.leaders_of(number).count() == 0 and table.yielders_to(number).count() == 0
  expect not table.is_stuck(number)
}

test "a robot can have more leaders than it has slots" {
  var table = Table.new(Ranges { near: 1000, clear: 1500 }, 10, 45)
  numbers = List.filled_by(10, n => u32(n))
  for robot in numbers { table.add(robot) }
  _ = table.tick(0, List.filled(10, at(0, 0)), (a, b) => a < b)
  for robot in numbers {
    expect table.leaders_of(robot).list().sorted() == numbers[..robot]
    expect table.yielders_to(robot).list().sorted() == numbers[robot + 1..]
  }
}

test "a ring and the queue behind it are stuck, and a robot that it waits on isn't" {
  var floor = crossing()
  expect floor.table.rings().all_robots().sorted() == [0, 1, 2]
  floor.expect_stuck([0, 1, 2, 3, 4])
}

test "who is stuck follows each tick and removal" {
  var floor = crossing()
  floor.expect_stuck([0, 1, 2, 3, 4])
  floor.move(4, at(-5000, 0))
  floor.expect_stuck([0, 1, 2, 3])
  _ = floor.table.remove(3)
  floor.expect_stuck([0, 1, 2])
  floor.move(0, at(0, -950))
  floor.expect_stuck([])
}

test "the table can be read while going through the stuck robots" {
  var table = crossing().table, waits = 0
  for robot in table.stuck() { waits += table.leaders_of(robot).count() }
  expect waits == 6
}

test "editing the list of stuck robots spoils nothing" {
  var floor = crossing()
  for edit robot in floor.table.stuck() { robot = 5 }
  floor.expect_stuck([0, 1, 2, 3, 4])
}
