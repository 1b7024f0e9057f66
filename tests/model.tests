// Runs the table beside a plain version that's written from SPEC.md and NOTES.md, and shares no
// code with it.

import encounters { Decision, Distance, Event, Pair, Position, Ranges, Robot, Table }
import random

type Model {
  ranges: Ranges,
  max_pairs: Int,
  robots: List<Robot> = [],
  pairs: List<Pair> = [],
  backing: List<Robot> = [],
}

fn is_farther(a: Position, b: Position, distance: Int) -> Bool {
  dx = i128(a.x) - i128(b.x)
  dy = i128(a.y) - i128(b.y)
  dx * dx + dy * dy > i128(distance) * i128(distance)
}

fn involves(pair: Pair, robot: Robot) -> Bool { pair.leader == robot or pair.yielder == robot }

// A fickle rule, which would change right of way if it were asked again.
fn goes_first(now: Int, a: Robot, b: Robot) -> Bool { (now + 3 * Int(a) + 5 * Int(b)) % 7 < 3 }

// Returns the pairs that a tick should leave, if there were room for them all.
fn Model.pairs_after(self, now: Int, positions: [Position]) -> List<Pair> {
  var pairs = @pairs.filter(pair => {
    not is_farther(positions[pair.leader], positions[pair.yielder], @ranges.clear)
  })

  for a in @robots {
    for b in @robots {
      if a >= b or is_farther(positions[a], positions[b], @ranges.near) { continue }
      if @pairs.any(pair => involves(pair, a) and involves(pair, b)) { continue }
      (leader, yielder) = if goes_first(now, a, b) { (a, b) } else { (b, a) }
      pairs.push(Pair { leader, yielder, started: now })
    }
  }

  pairs
}

fn Model.leaders_of(self, robot: Robot) -> List<Robot> {
  @pairs.filter(pair => pair.yielder == robot).map(pair => pair.leader).sorted()
}

fn Model.yielders_to(self, robot: Robot) -> List<Robot> {
  @pairs.filter(pair => pair.leader == robot).map(pair => pair.yielder).sorted()
}

// Returns the robots that one waits on, directly or through others.
fn Model.awaited_by(self, robot: Robot) -> Set<Robot> {
  var awaited = Set<Robot>(), to_visit: List<Robot> = [robot]
  while to_visit.pop() is some(next) {
    for pair in @pairs {
      if pair.yielder == next and not awaited.has(pair.leader) {
        awaited.add(pair.leader)
        to_visit.push(pair.leader)
      }
    }
  }

  awaited
}

fn in_order(pairs: [Pair]) -> List<Pair> { pairs.sorted_by(pair => (pair.leader, pair.yielder)) }

// Follows the events as a caller would. Each ending has to match an open beginning exactly, and two
// robots can't begin again, in either order, until they have ended.
fn follow(edit open: List<Pair>, events: [Event]) {
  for event in events {
    match event {
      :began(pair) => {
        expect not open.any(other => involves(other, pair.leader) and involves(other, pair.yielder))
        open.push(pair)
      }
      :ended(pair) => _ = open.remove(open.find(pair) else panic("an ending has no beginning"))
    }
  }
}

type Trial {
  table: Table,
  model: Model,
  followed: List<Pair> = [],
  // If there are any, one of these is set before every tick. They take turns of a few ticks each.
  schedule: List<Ranges> = [],
}

fn Trial.new(ranges: Ranges, max_robots: Int, max_pairs: Int) -> Trial {
  Trial { table: Table.new(ranges, max_robots, max_pairs), model: Model { ranges, max_pairs } }
}

fn Trial.add_or_remove(edit self, robot: Robot) {
  if @model.robots.has(robot) {
    expect @table.add(robot) fails :number_in_use(_)
    follow(edit @followed, @table.remove(robot))
    @model.robots.retain(other => other != robot)
    @model.pairs.retain(pair => not involves(pair, robot))
    @model.backing.retain(other => other != robot)
  } else {
    expect @table.remove(robot) fails :unknown_robot(_)
    @table.add(robot)
    @model.robots.push(robot)
  }
}

fn Trial.make_room(edit self, more_robots: Int, more_pairs: Int) {
  max_robots = @table.max_robots() + more_robots
  @model.max_pairs += more_pairs
  @table.reserve(max_robots, @model.max_pairs)
  expect @table.max_robots() == max_robots and @table.max_pairs() == @model.max_pairs
}

fn Trial.set_ranges(edit self, ranges: Ranges) {
  @table.set_ranges(ranges)
  @model.ranges = ranges
  expect @table.ranges == ranges and @table.max_pairs() == @model.max_pairs
}

fn Trial.tick(edit self, now: Int, positions: [Position]) {
  if not @schedule.is_empty() { @set_ranges(@schedule[now / 4 % @schedule.size]) }
  expected = @model.pairs_after(now, positions)
  if expected.size > @model.max_pairs {
    expect @table.tick(
      now,
      positions,
      (_, _) => panic("a refused tick asked"),
    ) fails :too_many_pairs
    return
  }

  var asked = 0
  events = @table.tick(now, positions, (a, b) => {
    asked += 1
    expect a < b
    goes_first(now, a, b)
  })

  follow(edit @followed, events)
  expect asked == expected.count(pair => not @model.pairs.has(pair))
  expect events.count(event => event is :began(_)) == asked
  expect events.is_sorted_by(event => event is :began(_))
  @model.pairs = expected
  @expect_one_stops(positions)
}

// The harm to avoid, whatever the model says: two robots that are close, and neither stops.
fn Trial.expect_one_stops(self, positions: [Position]) {
  moving = @model.robots.filter(robot => not @table.is_waiting(robot))
  for at, a in moving {
    expect moving[..at].all(b => is_farther(positions[a], positions[b], @model.ranges.near))
  }
}

fn Trial.compare(edit self) {
  expect @table.ranges == @model.ranges

  // Nobody is left waiting on a robot that has gone.
  expect @table.pairs().all(pair => @table.has(pair.leader) and @table.has(pair.yielder))
  expect in_order(@table.pairs()) == in_order(@model.pairs)
  expect in_order(@followed) == in_order(@model.pairs)
  expect @table.backing_off().sorted() == @model.backing.sorted()
  for pair in @model.pairs {
    expect @table.pair(pair.leader, pair.yielder) == pair
    expect @table.pair(pair.yielder, pair.leader) == pair
  }

  for robot in u32(0)..u32(@table.max_robots()) {
    expect @table.has(robot) == @model.robots.has(robot)
    expect @table.is_waiting(robot) == @model.pairs.any(pair => pair.yielder == robot)
    expect @table.is_backing_off(robot) == @model.backing.has(robot)
    expect @table.leaders_of(robot).list().sorted() == @model.leaders_of(robot)
    expect @table.yielders_to(robot).list().sorted() == @model.yielders_to(robot)
  }
}

fn Trial.compare_rings(edit self) {
  awaited = List.filled_by(@table.max_robots(), robot => @model.awaited_by(u32(robot)))
  @table.find_rings()
  rings = @table.rings()
  var distinct_rings = Set<List<Robot>>()
  for robot in u32(0)..u32(awaited.size) {
    expected = awaited[robot].keys().filter(other => awaited[other].has(robot)).sorted()
    expect rings.has(robot) == not expected.is_empty()
    ring = rings.find(robot) else continue
    expect rings.robots(ring).sorted() == expected
    distinct_rings.add(expected)
  }

  expect rings.size == distinct_rings.size
  expect rings.all_robots().sorted() == distinct_rings.keys().flatten().sorted()
  for ring in 0..rings.size { @model.expect_waiting_order(rings.robots(ring)) }
}

// A robot that's in a ring waits on itself, through the others.
fn Trial.compare_stuck(edit self) {
  numbers = List.filled_by(@table.max_robots(), robot => u32(robot))
  awaited = numbers.map(robot => @model.awaited_by(robot))
  expected = numbers.filter(robot => awaited[robot].any(other => awaited[other].has(other)))
  expect numbers.filter(robot => @table.is_stuck(robot)) == expected
  expect @table.stuck().sorted() == expected
}

// A ring with no more pairs than robots is a single loop, in which each waits on the next.
fn Model.expect_waiting_order(self, ring: [Robot]) {
  inside = @pairs.filter(pair => ring.has(pair.leader) and ring.has(pair.yielder))
  if inside.size > ring.size { return }
  for at, robot in ring {
    expect inside.any(pair => pair.yielder == robot and pair.leader == ring[(at + 1) % ring.size])
  }
}

// Whether the robot is in a loop of robots that aren't backing off, and that all pass a test.
fn Model.has_free_loop(self, robot: Robot, passes: fn(Robot) -> Bool) -> Bool {
  pairs = @pairs.filter(pair => not @backing.has(pair.leader) and passes(pair.leader))
  Model { ..self, pairs }.awaited_by(robot).has(robot)
}

// Loops may be taken in any order, so this judges a plan in place of making its own.
fn Model.follow_plan(edit self, decisions: [Decision], costs: [Int]) {
  unawaited = @backing.filter(robot => @yielders_to(robot).is_empty())
  expect unawaited.all(robot => decisions[..unawaited.size].has(:released(robot)))
  @backing.retain(robot => not unawaited.has(robot))
  for decision in decisions[unawaited.size..] {
    :chosen(robot) = decision else panic("a release is late or needless")
    expect @has_free_loop(robot, other => {
      costs[other] > costs[robot] or (costs[other] == costs[robot] and other <= robot)
    })

    @backing.push(robot)
  }

  expect not @robots.any(robot => @has_free_loop(robot, _ => true))
}

fn Trial.plan(edit self, seed: Int) {
  var rng = random.new(seed), asked = List<Robot>(), twin = copy @table
  spread = [0, 1, 1000][rng.below(3)]
  costs = List.filled_by(@table.max_robots(), _ => rng.between(-spread, spread))
  in_rings = @model.robots.filter(robot => @model.awaited_by(robot).has(robot))
  expected_asks = in_rings.filter(robot => not @model.backing.has(robot))
  decisions = copy @table.plan(robot => {
    asked.push(robot)
    costs[robot]
  })

  @model.follow_plan(decisions, costs)
  expect asked.sorted() == expected_asks.sorted()
  expect twin.plan(robot => costs[robot]) == decisions
  @compare()
}

// Returns a coordinate within reach of another, without leaving the floor.
fn nearby(edit rng: random.Rng, from: i32, reach: Int) -> i32 {
  low = max(Int(from) - reach, Int(i32.min_value()))
  i32(rng.between(low, min(Int(from) + reach, Int(i32.max_value()))))
}

fn scattered(edit rng: random.Rng, from: Position, reach: Int) -> Position {
  Position { x: nearby(edit rng, from.x, reach), y: nearby(edit rng, from.y, reach) }
}

// Robots wander around a center, and now and then one comes or goes, or the table grows.
fn wander(edit trial: Trial, seed: u32, center: Position, reach: Int, steps: Int) {
  var rng = random.new(seed)
  count = trial.table.max_robots()
  var positions = List.filled_by(count, _ => scattered(edit rng, center, reach))
  for robot in 0..count { trial.add_or_remove(u32(robot)) }
  for now in 0..steps {
    if rng.chance(0.3) {
      trial.add_or_remove(u32(rng.below(positions.size)))
    } else if rng.chance(0.15) {
      (more_robots, more_pairs) = [(0, 2), (0, 2), (1, 0), (3, 2)][rng.below(4)]
      trial.make_room(more_robots, more_pairs)
      for _ in 0..more_robots {
        trial.add_or_remove(u32(positions.size))
        positions.push(scattered(edit rng, center, reach))
      }
    } else {
      for edit position in positions {
        position = scattered(edit rng, position, trial.model.ranges.near.ceil_div(3))
      }

      trial.tick(now, positions)
    }

    trial.compare()

    // Changes pile up between one search for rings and the next.
    if rng.chance(0.5) { trial.compare_rings() }
    if now % 3 != 0 { trial.compare_stuck() }
    if now % 4 == 1 { trial.plan(Int(seed) + now) }
  }
}

type Few = Int where 0 <= it <= 20

test "a small group agrees with the model, anywhere on the floor and at any scale" (
  seed: u32,
  center: Position,
  ranges: Ranges,
  max_pairs: Few,
) {
  var trial = Trial.new(ranges, 8, max_pairs)
  wander(edit trial, seed, center, ranges.near, 20)
}

test "a handful agrees with the model" (
  seed: u32,
  center: Position,
  ranges: Ranges,
  max_pairs: Few,
) {
  var trial = Trial.new(ranges, 5, max_pairs)
  wander(edit trial, seed, center, ranges.near, 20)
}

test "a crowd agrees with the model" {
  near: Distance = each(1, 5, 1000, 1024)
  var trial = Trial.new(Ranges { near, clear: near + near.ceil_div(2) }, 60, 600)
  wander(edit trial, 1, Position { x: 0, y: 0 }, near * each(2, 6), 30)
}

// Neighbors in a grid make long loops that overlap. Robots step out and back in, to be released.
test "plans for a packed grid agree with the model" (seed: u32) {
  var rng = random.new(seed), trial = Trial.new(Ranges { near: 10, clear: 11 }, 25, 72)
  gap = [7, 10][rng.below(2)]
  for robot in u32(0)..25 { trial.add_or_remove(robot) }
  for _ in 0..3 {
    positions = List.filled_by(25, n => {
      Position {
        x: i32(n % 5 * gap),
        y: i32(if rng.chance(0.1) { n * 100 + 100 } else { n / 5 * gap }),
      }
    })

    trial.tick(rng.below(7), positions)
    trial.plan(rng.below(1_000_000))
    trial.compare_stuck()
  }
}

// Returns a coordinate that has moved by a step, and stops at the floor's edge.
fn moved(from: i32, step: Int) -> i32 {
  i32((Int(from) + step).clamp(Int(i32.min_value()), Int(i32.max_value())))
}

// Robots keep their headings, slowly enough that the table carries its work over between ticks. Now
// and then some leave and come back, or jump. A jump of 2^16 or more can leave a robot's low bits
// as they were.
fn cruise(edit trial: Trial, seed: u32, center: Position, numbers: [Robot], ticks: Int) {
  var rng = random.new(seed)
  near = trial.model.ranges.near
  speed = near.ceil_div(rng.between(4, 24))
  reach = near * rng.between(1, numbers.size.isqrt())
  var positions = List.filled_by(numbers.size, _ => scattered(edit rng, center, reach))
  steps = numbers.map(_ => scattered(edit rng, Position { x: 0, y: 0 }, speed))
  for robot in numbers { trial.add_or_remove(robot) }
  for now in 0..ticks {
    for _ in 0..[0, 0, 0, 1, 1, 2, numbers.size][rng.below(7)] {
      at = rng.below(numbers.size)
      match rng.below(5) {
        0 => trial.add_or_remove(numbers[at])
        1 | 2 => for _ in 0..2 { trial.add_or_remove(numbers[at]) }
        3 => positions[at] = scattered(edit rng, center, reach)
        else =>
          positions[at].x = moved(positions[at].x, rng.between(-1, 1) * (1 << rng.between(16, 24)))
      }
    }

    var by_number = List.filled(Int(trial.model.robots.max() else 0) + 1, center)
    for at, edit position in positions {
      position = Position { x: moved(position.x, steps[at].x), y: moved(position.y, steps[at].y) }
      if numbers[at] < by_number.size { by_number[numbers[at]] = position }
    }

    trial.tick(now, by_number)
    trial.compare()
  }

  trial.compare_rings()
}

test "a few cruising robots agree with the model, anywhere on the floor and at any scale" (
  seed: u32,
  center: Position,
  ranges: Ranges,
  max_pairs: Few,
) {
  var trial = Trial.new(ranges, 70, max_pairs)
  cruise(edit trial, seed, center, [0, 1, 2, 5, 40, 63, 64, 65, 69], 20)
}

test "a cruising crowd agrees with the model" {
  near: Distance = each(3, 1000, 4096, 1_000_000)
  clear = each(near + 1, near + near / 2, near * 40)
  var trial = Trial.new(Ranges { near, clear }, 150, 1300)
  cruise(edit trial, u32(clear), Position { x: 0, y: 0 }, List.filled_by(50, n => u32(3 * n)), 30)
}

// Returns a point in some direction from the origin that's as far as it can be within the distance,
// or else a little farther out.
fn at_the_edge(edit rng: random.Rng, distance: Int, slope: Int) -> (Int, Int) {
  across = distance * slope / 100
  ((distance * distance - across * across).isqrt() + [0, 0, 0, 1, 1, 4][rng.below(6)], across)
}

// Couples hover at the very edges of near and clear, where rounding matters, while the whole fleet
// drifts, so that it's often sorted between one side of an edge and the other.
fn hover(edit trial: Trial, seed: u32, couples: Int, ticks: Int) {
  var rng = random.new(seed), center = Position { x: 0, y: 0 }
  (near, clear) = (trial.model.ranges.near, trial.model.ranges.clear)
  slopes = List.filled_by(couples, _ => [0, 0, 1, -30, 70][rng.below(5)])
  var edges = List.filled(couples, near)
  for robot in 0..2 * couples { trial.add_or_remove(u32(robot)) }
  for now in 0..ticks {
    if rng.chance(0.4) { center = scattered(edit rng, center, near * 3 / 4) }
    var positions = List<Position>()
    for couple, edit edge in edges {
      if rng.chance(0.05) { edge = near + clear - edge }
      (along, across) = at_the_edge(edit rng, edge, slopes[couple])
      (dx, dy) = [(along, across), (across, along), (-along, across), (across, -along)][couple % 4]
      home = Position { ..center, x: moved(center.x, couple * (3 * clear + 1)) }
      positions.extend([home, Position { x: moved(home.x, dx), y: moved(home.y, dy) }])
    }

    trial.tick(now, positions)
    trial.compare()
  }
}

// Packing starts to round at a near of 4096, and a packed gap wraps at 2^15 times the rounding.
test "couples at the edges of near and clear agree with the model" {
  (near, wrap) = each((7, 1 << 15), (4095, 1 << 15), (4096, 1 << 16), (1_000_000, 1 << 23))
  clear = each(near + 1, near + near / 2, wrap - 3 * near - 300, wrap - 300, wrap - 1, wrap)
  var trial = Trial.new(Ranges { near, clear }, 16, 8)
  hover(edit trial, u32(clear), 8, 60)
}

test "couples at the edges of any ranges agree with the model" (seed: u32, ranges: Ranges) {
  var trial = Trial.new(ranges, 12, 66)
  hover(edit trial, seed, 6, 15)
}

test "a small group agrees with the model, while the ranges change to any others" (
  seed: u32,
  center: Position,
  ranges: Ranges,
  others: [Ranges; 2],
  max_pairs: Few,
) {
  var trial = Trial { ..Trial.new(ranges, 8, max_pairs), schedule: [ranges, others[0], others[1]] }
  wander(edit trial, seed, center, ranges.near, 20)
}

// Each of near and clear goes up and down, alone and with the other. The widest are often refused.
test "a cruising crowd agrees with the model, while the ranges change" {
  unit = each(1, 500, 1500, 500_000)
  schedule = [(2, 3), (3, 4), (3, 200), (3, 4), (1, 4), (9, 10), (1, 2), (2, 200)].map(
    ((near, clear)) => Ranges { near: near * unit, clear: clear * unit }
  )
  var trial = Trial { ..Trial.new(schedule[0], 150, each(300, 1300)), schedule }
  cruise(edit trial, u32(unit), Position { x: 0, y: 0 }, List.filled_by(50, n => u32(3 * n)), 40)
}

// The table sorts its robots and lays out its pairs afresh, some time after many have gone.
test "a crowd that has thinned out agrees with the model, through a long quiet spell" {
  var rng = random.new(each(1, 2)), trial = Trial.new(Ranges { near: 4000, clear: 4500 }, 40, 780)
  positions = List.filled_by(40, _ => scattered(edit rng, Position { x: 0, y: 0 }, 1500))
  for robot in u32(0)..40 { trial.add_or_remove(robot) }
  trial.tick(0, positions)
  if each(false, true) {
    for robot in 0..40 by 2 { trial.add_or_remove(u32(robot)) }
  } else {
    trial.set_ranges(Ranges { near: 1000, clear: 1500 })
  }

  for now in 1..75 {
    if now == 70 { trial.add_or_remove(1) }
    if now == 72 { trial.set_ranges(Ranges { near: 2000, clear: 2001 }) }
    trial.tick(now, positions)
    if now % 30 != 1 and now < 62 { continue }
    trial.compare()
    trial.compare_rings()
    trial.compare_stuck()
  }

  trial.plan(0)
}

test "couples at the edges of the ranges agree with the model, after a spell under others" (
  seed: u32,
  ranges: Ranges,
  other: Ranges,
) {
  var trial = Trial { ..Trial.new(ranges, 12, 66), schedule: [other, ranges] }
  hover(edit trial, seed, 6, 16)
}
