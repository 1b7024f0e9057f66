// A busy floor. Four robots in five drive back and forth along a grid of aisles, and the fifth
// crisscrosses a crowded pickup area. Distances are in millimeters.

import encounters { Position, Ranges, Robot }
import math { tau }
import random
import /support/fixtures { at }

pub const robot_count = 10_000
pub const max_pairs = 40_000
pub const ranges = Ranges { near: 1000, clear: 1500 }
const floor_side = 240_000
const aisle_spacing = 3000
const area_count = 20
const area_side = 10_000

// Each robot bounces around in a square, whose lowest corner is its home.
pub type Floor {
  pub readonly positions: List<Position> = [],
  steps: List<Position> = [],
  homes: List<Position> = [],
  sides: List<u32> = [],
}

fn whole(x: F64) -> Int { x.round().to_int() else panic("a length is finite") }

pub fn Floor.new() -> Floor {
  var rng = random.new(1), floor = Floor {}
  areas = List.filled_by(area_count, n => at(19_000 + n % 5 * 48_000, 25_000 + n / 5 * 60_000))
  floor.positions.reserve_exact(robot_count)
  floor.steps.reserve_exact(robot_count)
  floor.homes.reserve_exact(robot_count)
  floor.sides.reserve_exact(robot_count)
  for robot in 0..robot_count {
    speed = rng.between(25, 60)
    if robot % 5 == 4 {
      area = areas[rng.below(area_count)]
      heading = rng.float() * tau
      start = at(area.x + rng.below(area_side), area.y + rng.below(area_side))
      step = at(whole(heading.cos() * F64(speed)), whole(heading.sin() * F64(speed)))
      floor.add(start, step, area, area_side)
    } else {
      aisle = rng.below(floor_side / aisle_spacing) * aisle_spacing + aisle_spacing / 2
      along = rng.below(floor_side)
      step = if rng.chance(0.5) { speed } else { -speed }
      if rng.chance(0.5) {
        floor.add(at(along, aisle), at(step, 0), at(0, 0), floor_side)
      } else {
        floor.add(at(aisle, along), at(0, step), at(0, 0), floor_side)
      }
    }
  }

  floor
}

fn Floor.add(edit self, start: Position, step: Position, home: Position, side: Int) {
  @positions.push(start)
  @steps.push(step)
  @homes.push(home)
  @sides.push(u32(side))
}

pub fn Floor.drive(edit self) { drive(edit @positions, edit @steps, @homes, @sides) }

simd fn drive(edit positions: [Position], edit steps: [Position], homes: [Position], sides: [u32]) {
  require steps.size == positions.size, homes.size == positions.size, sides.size == positions.size

  for robot in 0..positions.size {
    x = bounced(positions[robot].x -% homes[robot].x, steps[robot].x, sides[robot])
    y = bounced(positions[robot].y -% homes[robot].y, steps[robot].y, sides[robot])
    steps[robot] = Position { x, y }
    positions[robot] = Position { x: positions[robot].x +% x, y: positions[robot].y +% y }
  }
}

// Turns a step around if it would leave the square.
inline fn bounced(offset: i32, step: i32, side: u32) -> i32 {
  if u32.wrap(offset +% step) < side { step } else { 0 -% step }
}

// This doesn't depend on the order in which it's asked, so any two builds can be compared.
pub fn coin_toss(now: Int, a: Robot, b: Robot) -> Bool {
  mixed = (u64(now) << 40 | u64(a) << 20 | u64(b)) *% 0x9e37_79b9_7f4a_7c15
  ((mixed ^ (mixed >> 32)) *% 0xd6e8_feb8_6659_fd93) >> 63 == 0
}
