// Times ten minutes of a busy floor, as a control loop would use the table. Four robots in five
// drive back and forth along a grid of aisles, and the fifth crisscrosses a crowded pickup area.
// Distances are in millimeters.

import encounters { Position, Ranges, Robot, Table }
import io
import math { tau }
import random

const robot_count = 10_000
const max_pairs = 40_000
const ticks = 12_000
const ranges = Ranges { near: 1000, clear: 1500 }
const floor_side = 240_000
const aisle_spacing = 3000
const area_count = 20
const area_side = 10_000

// Each robot bounces around in a square, whose lowest corner is its home.
type Floor {
  positions: List<Position> = [],
  steps: List<Position> = [],
  homes: List<Position> = [],
  sides: List<u32> = [],
}

fn at(x: Int, y: Int) -> Position { Position { x: i32(x), y: i32(y) } }

fn whole(x: F64) -> Int { x.round().to_int() else panic("a length is finite") }

fn Floor.new() -> Floor {
  var rng = random.new(1), floor = Floor {}
  areas = List.filled_by(area_count, n => at(19_000 + n % 5 * 48_000, 25_000 + n / 5 * 60_000))
  floor.positions.reserve_exact(robot_count)
  floor.steps.reserve_exact(robot_count)
  floor.homes.reserve_exact(robot_count)
  floor.sides.reserve_exact(robot_count)
  for robot in 0..robot_count {
    speed = rng.between(25, 60)
    if robot % 5 == 4 {
      area = areas[rng.below(area_count)]
      heading = rng.float() * tau
      start = at(area.x + rng.below(area_side), area.y + rng.below(area_side))
      step = at(whole(heading.cos() * F64(speed)), whole(heading.sin() * F64(speed)))
      floor.add(start, step, area, area_side)
    } else {
      aisle = rng.below(floor_side / aisle_spacing) * aisle_spacing + aisle_spacing / 2
      along = rng.below(floor_side)
      step = if rng.chance(0.5) { speed } else { -speed }
      if rng.chance(0.5) {
        floor.add(at(along, aisle), at(step, 0), at(0, 0), floor_side)
      } else {
        floor.add(at(aisle, along), at(0, step), at(0, 0), floor_side)
      }
    }
  }

  floor
}

fn Floor.add(edit self, start: Position, step: Position, home: Position, side: Int) {
  @positions.push(start)
  @steps.push(step)
  @homes.push(home)
  @sides.push(u32(side))
}

simd fn drive(edit positions: [Position], edit steps: [Position], homes: [Position], sides: [u32]) {
  require steps.size == positions.size, homes.size == positions.size, sides.size == positions.size

  for robot in 0..positions.size {
    x = bounced(positions[robot].x -% homes[robot].x, steps[robot].x, sides[robot])
    y = bounced(positions[robot].y -% homes[robot].y, steps[robot].y, sides[robot])
    steps[robot] = Position { x, y }
    positions[robot] = Position { x: positions[robot].x +% x, y: positions[robot].y +% y }
  }
}

// Turns a step around if it would leave the square.
inline fn bounced(offset: i32, step: i32, side: u32) -> i32 {
  if u32.wrap(offset +% step) < side { step } else { 0 -% step }
}

// This doesn't depend on the order in which it's asked, so any two builds can be compared.
fn coin_toss(now: Int, a: Robot, b: Robot) -> Bool {
  mixed = (u64(now) << 40 | u64(a) << 20 | u64(b)) *% 0x9e37_79b9_7f4a_7c15
  ((mixed ^ (mixed >> 32)) *% 0xd6e8_feb8_6659_fd93) >> 63 == 0
}

type Totals {
  pairs: Int = 0,
  events: Int = 0,
  event_sum: Int = 0,
  rings: Int = 0,
  in_rings: Int = 0,
  ring_sum: Int = 0,
  waiting: Int = 0,
  removed_pairs: Int = 0,
}

table Part {
  driving
  tick
  events
  rings
  reading_rings
  is_waiting
  remove_and_add
}

type Stopwatch { last: MonotonicTime, spent: List<Duration> }

fn Stopwatch.charge(edit self, part: Part) {
  now = Clock.monotonic()
  @spent[Int(part)] += now - @last
  @last = now
}

fn main() {
  var floor = Floor.new(), table = Table.new(ranges, robot_count, max_pairs), totals = Totals {}
  var watch = Stopwatch { last: Clock.monotonic(), spent: List.filled(Part.all.size, 0s) }
  for robot in 0..robot_count { table.add(u32(robot)) }
  for now in 0..ticks {
    drive(edit floor.positions, edit floor.steps, floor.homes, floor.sides)
    watch.charge(:driving)
    events = table.tick(now, floor.positions, (a, b) => coin_toss(now, a, b))
    watch.charge(:tick)
    totals.events += events.size
    for event in events {
      totals.event_sum += match event {
        :began(pair) => Int(pair.leader)
        :ended(pair) => Int(pair.yielder) + now - pair.started
      }
    }

    totals.pairs += table.pairs().size
    watch.charge(:events)
    rings = table.rings()
    watch.charge(:rings)
    totals.rings += rings.size
    for ring in 0..rings.size {
      robots = rings.robots(ring)
      totals.in_rings += robots.size
      totals.ring_sum += robots.size * robots.sum(robot => Int(robot))
    }

    watch.charge(:reading_rings)
    var waiting = 0
    for robot in u32(0)..robot_count { waiting += Int(table.is_waiting(robot)) }
    totals.waiting += waiting
    watch.charge(:is_waiting)
    leaver = u32(now * 7919 % robot_count)
    totals.removed_pairs += table.remove(leaver).size
    table.add(leaver)
    watch.charge(:remove_and_add)
  }

  Console.print("Each tick: {totals.pairs / ticks} pairs, {totals.events / ticks} events")
  Console.print("and {totals.in_rings / ticks} robots in {totals.rings / ticks} rings")
  Console.print(
    "Sums: {totals.event_sum} {totals.ring_sum} {totals.waiting} {totals.removed_pairs}"
  )
  for part in Part.all {
    micros = watch.spent[Int(part)].float_seconds() * 1e6 / F64(ticks)
    io.print_error("{part.name.pad_end(16)}{micros.to_fixed(1).pad_start(7)} us")
  }
}
