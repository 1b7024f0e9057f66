// Who waits on whom, who is stuck and who backs off, on small floors whose answers are known.

import encounters { Pair, Position, Ranges, Robot, Table }
import /support/fixtures { at, circular, lower_first, table_of, triangle }

// Each wait is a yielder and its leader.
type Floor { table: Table, positions: List<Position>, waits: List<(Robot, Robot)> }

fn Floor.new(positions: [Position], waits: [(Robot, Robot)], max_pairs: Int = 20) -> Floor {
  var floor = Floor { table: table_of(positions.size, max_pairs, max_robots: 12), positions, waits }
  floor.tick()
  expect floor.table.pairs().size == waits.size
  floor
}

fn Floor.tick(edit self) { _ = @table.tick(0, @positions, (a, b) => @waits.has((b, a))) }

fn Floor.move(edit self, robot: Robot, to: Position) {
  @positions[robot] = to
  @tick()
}

fn Floor.expect_stuck(edit self, robots: [Robot]) {
  for robot in u32(0)..20 { expect @table.is_stuck(robot) == robots.has(robot) }
  expect @table.stuck().sorted() == robots
}

fn Floor.expect_backing_off(self, robots: [Robot]) {
  for robot in u32(0)..20 { expect @table.is_backing_off(robot) == robots.has(robot) }
  expect @table.backing_off().sorted() == robots
}

fn equal_costs(_robot: Robot) -> Int { 7 }

fn zero_is_cheapest(robot: Robot) -> Int { Int(robot != 0) }

fn crossing(max_pairs: Int = 20) -> Floor {
  Floor.new(
    [at(0, 0), at(600, 0), at(0, 600), at(-900, 0), at(-1800, 0), at(1500, 0)],
    [(0, 1), (1, 2), (2, 0), (3, 0), (4, 3), (1, 5)],
    max_pairs,
  )
}

test "a robot's leaders and yielders are listed" {
  table = crossing().table
  expect table.leaders_of(1).list().sorted() == [2, 5]
  expect table.yielders_to(0).list().sorted() == [2, 3]
  expect table.leaders_of(5).count() == 0 and table.yielders_to(4).count() == 0
}

test "one list can be read in the middle of another" {
  table = crossing().table
  var second_hand = List<Robot>()
  for robot in table.yielders_to(0) {
    for other in table.yielders_to(robot) { second_hand.push(other) }
  }

  expect second_hand.sorted() == [1, 4]
}

test "a number that isn't in the table has nothing to do with anyone" {
  var table = crossing().table
  number = each(9, 12, Robot.max_value())
  expect table.leaders_of(number).count() == 0 and table.yielders_to(number).count() == 0
  expect table.plan(equal_costs) == [:chosen(2)]
  expect not table.is_stuck(number) and not table.is_backing_off(number)
}

test "a robot can have more leaders than it has slots" {
  var table = table_of(10, 45)
  numbers = List.filled_by(10, n => u32(n))
  _ = table.tick(0, List.filled(10, at(0, 0)), lower_first)
  for robot in numbers {
    expect table.leaders_of(robot).list().sorted() == numbers[..robot]
    expect table.yielders_to(robot).list().sorted() == numbers[robot + 1..]
  }
}

test "a ring and the queue behind it are stuck, and a robot that it waits on isn't" {
  var floor = crossing()
  expect floor.table.with_rings(rings => rings.all_robots().sorted()) == [0, 1, 2]
  floor.expect_stuck([0, 1, 2, 3, 4])
  floor.expect_backing_off([])
}

test "rings that have been found can be read until a tick, a removal or reserve changes the table" {
  var table = crossing(max_pairs: 6).table
  match each(0..4) {
    0 => table.find_rings()
    1 => table.find_stuck()
    2 => _ = table.is_stuck(0)
    else => _ = table.plan(equal_costs)
  }

  expect table.tick(1, [at(0, 0); 6], lower_first) fails :too_many_pairs
  expect table.remove(9) fails :unknown_robot(9)
  table.add(9)
  table.set_ranges(Ranges { near: 1, clear: 2 })
  expect table.rings().all_robots().sorted() == [0, 1, 2]
  expect table.rings().robots(0).sum(robot => table.leaders_of(robot).count()) == 4
}

data Deadlock { robots: Int }

test "a failure passes through with_rings" {
  var table = crossing().table
  expect table.with_rings(rings => {
    if rings.size > 0 { fail Deadlock { robots: rings.all_robots().size } }
  }) fails Deadlock { robots: 3 }
}

test "who is stuck follows each tick and removal" {
  var floor = crossing()
  floor.expect_stuck([0, 1, 2, 3, 4])
  floor.move(4, at(-5000, 0))
  floor.expect_stuck([0, 1, 2, 3])
  _ = floor.table.remove(3)
  floor.expect_stuck([0, 1, 2])
  floor.move(0, at(0, -950))
  floor.expect_stuck([])
}

test "the table can be read while going through the stuck robots" {
  var table = crossing().table, waits = 0
  table.find_stuck()
  for robot in table.stuck() { waits += table.leaders_of(robot).count() }
  expect waits == 6
  expect table.stuck().count(robot => table.rings().has(robot)) == 3
}

test "a choice stands when costs change, and changes no encounter, ring or stuck robot" {
  var floor = crossing()
  before = copy floor.table.pairs()
  expect floor.table.plan(equal_costs) == [:chosen(2)]
  expect floor.table.plan(zero_is_cheapest).is_empty()
  floor.expect_backing_off([2])
  expect floor.table.pairs() == before and floor.table.rings().all_robots().sorted() == [0, 1, 2]
  floor.expect_stuck([0, 1, 2, 3, 4])
}

test "the loop's cheapest is chosen, and not a cheaper robot outside it" {
  var table = crossing().table
  costs =
    each([5, -2, 5, -9, -9, -9], [Int.max_value(), Int.min_value(), Int.min_value() + 1, 0, 0, 0])
  expect table.plan(robot => costs[robot]) == [:chosen(1)]
}

test "a robot backs off until a plan finds nobody waiting on it" {
  var floor = crossing()
  expect floor.table.plan(zero_is_cheapest) == [:chosen(0)]
  floor.move(0, at(0, -950))
  floor.table.find_rings()
  expect floor.table.pair(0, 2) is none and floor.table.rings().size == 0
  floor.expect_stuck([])
  expect floor.table.plan(equal_costs).is_empty()
  floor.move(0, at(0, -1250))
  expect floor.table.pair(0, 3) is none
  floor.expect_backing_off([0])
  expect floor.table.plan(equal_costs) == [:released(0)]
  expect floor.table.leaders_of(0).list() == [1]
  expect floor.table.plan(equal_costs).is_empty()
  floor.expect_backing_off([])
}

fn two_loops() -> Floor {
  Floor.new(
    [at(0, 0), at(800, 300), at(800, -300), at(-800, 300), at(-800, -300)],
    [(0, 1), (1, 2), (2, 0), (0, 3), (3, 4), (4, 0)],
  )
}

test "one robot does for two loops that share it" {
  var table = two_loops().table
  expect table.with_rings(rings => rings.size) == 1 and table.plan(zero_is_cheapest) == [:chosen(0)]
}

test "each loop of a ring gets its own robot, if the one that they share is costly" {
  var table = two_loops().table
  decisions = table.plan(robot => if robot == 0 { 9 } else { 1 })
  expect decisions == [:chosen(2), :chosen(4)] or decisions == [:chosen(4), :chosen(2)]
}

test "a removal drops a back-off with no release, and the number's next robot starts free" {
  var floor = crossing()
  expect floor.table.plan(equal_costs) == [:chosen(2)]
  expect floor.table.remove(2).size == 2
  floor.expect_stuck([])
  floor.expect_backing_off([])
  if each(false, true) { expect floor.table.plan(equal_costs).is_empty() }
  floor.table.add(2)
  floor.tick()
  floor.expect_backing_off([])
  expect floor.table.plan(zero_is_cheapest) == [:chosen(0)]
}

test "a plan's releases come before its choices" {
  var floor = crossing()
  expect floor.table.plan(equal_costs) == [:chosen(2)]
  for robot in u32(6)..9 { floor.table.add(robot) }
  floor.positions.extend([at(9000, 0), at(9600, 0), at(9000, 600)])
  floor.waits.extend([(6, 7), (7, 8), (8, 6)])
  floor.move(2, at(0, 1400))
  expect floor.table.plan(equal_costs) == [:released(2), :chosen(8)]
  floor.expect_stuck([6, 7, 8])
}

test "refused calls and a larger table keep every back-off" {
  var floor = crossing(max_pairs: 6)
  expect floor.table.plan(equal_costs) == [:chosen(2)]
  for step in 0..4 {
    match step {
      0 => expect floor.table.tick(1, [at(0, 0); 6], lower_first) fails :too_many_pairs
      1 => expect floor.table.tick(1, [at(0, 0)], lower_first) fails :no_position(1)
      2 => expect floor.table.add(2) fails :number_in_use(2)
      else => floor.table.reserve(max_robots: 20, max_pairs: 15)
    }

    floor.expect_backing_off([2])
    floor.expect_stuck([0, 1, 2, 3, 4])
    expect floor.table.plan(zero_is_cheapest).is_empty()
  }
}

test "editing a plan spoils nothing" {
  var floor = crossing()
  for edit decision in floor.table.plan(equal_costs) { decision = :released(2) }
  floor.expect_backing_off([2])
  expect floor.table.plan(equal_costs).is_empty()
}

test "a table with no room has an empty plan" {
  var table = table_of(0, 0)
  table.find_stuck()
  expect table.plan(equal_costs).is_empty() and table.stuck().is_empty() and not table.is_stuck(0)
}

fn deadlocked_triangle() -> Table {
  var table = table_of(3, 3)
  _ = table.tick(0, triangle, circular)
  table
}

test "what was found can still be read after calls that change no encounter" {
  var table = deadlocked_triangle()
  table.find_stuck()
  table.reserve(max_robots: 3, max_pairs: 1)
  expect table.tick(1, triangle[..1], circular) fails :no_position(1)
  table.set_ranges(Ranges { near: 1, clear: 2 })
  expect table.stuck().sorted() == [0, 1, 2] and table.rings().all_robots().sorted() == [0, 1, 2]
}

test "the stuck robots can still be read after asking for the rings or a plan" {
  var table = deadlocked_triangle()
  table.find_stuck()
  match each(0..3) {
    0 => table.find_rings()
    1 => table.with_rings(_ => {})
    else => _ = table.plan(equal_costs)
  }

  expect table.stuck().sorted() == [0, 1, 2]
}

test "a removal from a copy leaves the original's deadlock as it was" {
  var table = deadlocked_triangle()
  expect table.plan(equal_costs) == [:chosen(2)]
  var other = copy table
  expect other.remove(2).size == 2
  other.find_stuck()
  expect other.pairs().size == 1 and other.rings().size == 0
  expect other.stuck().is_empty() and other.backing_off().is_empty()
  table.find_stuck()
  expect table.pairs().size == 3 and table.rings().size == 1
  expect table.stuck().sorted() == [0, 1, 2] and table.backing_off() == [2]
}

test "narrower ranges break a ring at the next tick, and the plan after that releases its robot" {
  var table = deadlocked_triangle()
  expect table.plan(equal_costs) == [:chosen(2)]
  table.set_ranges(Ranges { near: 400, clear: 700 })
  expect table.plan(equal_costs).is_empty()
  expect table.tick(1, triangle, circular) == [:ended(Pair { leader: 2, yielder: 1, started: 0 })]
  table.find_stuck()
  expect table.rings().size == 0 and table.stuck().is_empty() and table.backing_off() == [2]
  expect table.plan(equal_costs) == [:released(2)]
  expect table.leaders_of(2).list() == [0]
}
