// The tables, positions and rules for right of way that tests, scripts and benchmarks share.

import encounters { Capacity, Position, Ranges, Robot, Table }

pub const usual = Ranges { near: 1000, clear: 1500 }

// Makes a table whose robots are numbered from 0 up. Unless max_robots is larger than their count,
// it has room for no more.
pub fn table_of(
  count: Capacity,
  max_pairs: Capacity,
  ranges: Ranges = usual,
  max_robots: Capacity = 0,
) -> Table {
  var table = Table.new(ranges, max(count, max_robots), max_pairs)
  for robot in 0..count { table.add(u32(robot)) }
  table
}

pub fn at(x: Int, y: Int) -> Position { Position { x: i32(x), y: i32(y) } }

// With the usual ranges, each of these is near the other two.
pub const triangle = [at(0, 0), at(600, 0), at(0, 600)]

pub fn lower_first(a: Robot, b: Robot) -> Bool { a < b }

pub fn higher_first(a: Robot, b: Robot) -> Bool { a > b }

// Each robot waits on the next number, and goes before any higher one. So among three robots, 0
// waits on 1, 1 on 2, and 2 on 0.
pub fn circular(a: Robot, b: Robot) -> Bool { b != a + 1 }
