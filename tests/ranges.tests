// Changing the ranges during a shift, on floors whose answers are known.

import encounters { Event, Pair, Position, Ranges, Table }
import /support/fixtures { at, higher_first, lower_first, table_of, usual }

const wide = Ranges { near: 2000, clear: 2500 }
const narrow = Ranges { near: 400, clear: 600 }

// With more than a handful of robots, the table carries its work over from tick to tick.
fn small_or_large_table() -> Table { table_of(each(2, 40), 1) }

// Robot 1 is the gap to the right of robot 0. Any others stand well away from them and each other.
fn with_gap(table: Table, gap: Int) -> List<Position> {
  List.filled_by(table.max_robots(), n => {
    if n < 2 { at(n * gap - 1000, 0) } else { at(0, n * 10_000) }
  })
}

// Ticks once for each gap, and says what each tick reported.
fn reports(edit table: Table, gaps: [Int]) -> List<Text> {
  var reported = List<Text>()
  for gap in gaps {
    events = table.tick(0, with_gap(table, gap), lower_first)
    reported.push(events.map(event => if event is :began(_) { "began" } else { "ended" }).join(" "))
  }

  reported
}

test "wider ranges are read back, and ticks go by them" {
  var table = small_or_large_table()
  table.set_ranges(wide)
  expect table.ranges == wide
  expect reports(edit table, [2001, 2000, 2500, 2501]) == ["", "began", "", "ended"]
}

test "after narrower ranges are set, the earlier ones count for nothing" {
  var table = small_or_large_table()
  expect reports(edit table, [900, 1600]) == ["began", "ended"]
  table.set_ranges(narrow)
  expect reports(edit table, [900, 401, 400, 600, 601]) == ["", "", "began", "", "ended"]
}

test "the last ranges that were set before a tick count" {
  var table = small_or_large_table()
  table.set_ranges(wide)
  table.set_ranges(narrow)
  expect table.ranges == narrow
  expect reports(edit table, [1800, 900, 400]) == ["", "", "began"]
}

test "setting the ranges keeps the robots and the room, and making room keeps the ranges" {
  var table = table_of(2, 1)
  table.set_ranges(wide)
  expect table.max_robots() == 2 and table.max_pairs() == 1 and table.has(0) and table.has(1)
  table.reserve(max_robots: 5, max_pairs: 4)
  expect table.ranges == wide
  expect reports(edit table, [1800]) == ["began"]
}

test "a refused tick keeps the ranges" {
  var table = table_of(3, 1)
  positions = [at(0, 0), at(1800, 0), at(3600, 0)]
  table.set_ranges(wide)
  expect table.tick(0, positions, lower_first) fails :too_many_pairs
  expect table.ranges == wide
  table.reserve(max_pairs: 2)
  expect table.tick(0, positions, lower_first) == [
    :began(Pair { leader: 0, yielder: 1, started: 0 }),
    :began(Pair { leader: 1, yielder: 2, started: 0 }),
  ]
}

test "the narrowest and widest ranges can be set" {
  var table = table_of(2, 1)
  table.set_ranges(Ranges { near: 1, clear: 2 })
  expect reports(edit table, [2, 1, 2, 3]) == ["", "began", "", "ended"]
  table.set_ranges(Ranges { near: 2_147_483_646, clear: 2_147_483_647 })
  expect reports(edit table, [2_147_483_647, 2_147_483_646, 2_147_483_647, 2_147_483_648])
    == ["", "began", "", "ended"]
}

test "an open encounter keeps its right of way and start time, until it's past the new clear" {
  var table = small_or_large_table()
  pair = Pair { leader: 1, yielder: 0, started: 7 }
  expect table.tick(7, with_gap(table, 500), higher_first) == [:began(pair)]
  table.set_ranges(each(narrow, wide))
  expect table.pairs() == [pair]
  expect reports(edit table, [500, table.ranges.clear]) == ["", ""] and table.pairs() == [pair]
  expect table.tick(8, with_gap(table, table.ranges.clear + 1), lower_first) == [:ended(pair)]
}

test "robots that stand still meet and part as the ranges change, even after a refused tick" {
  var table = small_or_large_table()
  expect reports(edit table, [5000, 5000]) == ["", ""]
  table.set_ranges(Ranges { near: 5000, clear: 6000 })
  if each(false, true) {
    expect table.tick(0, [at(0, 0)], lower_first) fails :no_position(1)
  }

  expect reports(edit table, [5000, 5000]) == ["began", ""]
  table.set_ranges(usual)
  expect table.is_waiting(1)
  expect reports(edit table, [5000, 5000]) == ["ended", ""]
}

// Packed, these two robots are on the same spot.
test "lowering only clear ends an encounter whose robots are standing far apart" {
  var table = small_or_large_table()
  table.set_ranges(Ranges { ..usual, clear: 100_000 })
  expect reports(edit table, [0, 65_536, 65_536]) == ["began", "", ""]
  table.set_ranges(usual)
  expect reports(edit table, [65_536]) == ["ended"]
}

fn beginnings(events: [Event]) -> Int { events.count(event => event is :began(_)) }

// The quiet ticks give the table time to lay out the few pairs that are left, in a smaller index.
test "encounters outlast a spell with very wide ranges, and a second spell has as much room" {
  var table = table_of(1000, 500_000)
  positions = List.filled_by(1000, n => at(n * 1200, 0))
  very_wide = Ranges { near: 2_000_000, clear: 2_000_001 }
  table.set_ranges(very_wide)
  expect beginnings(table.tick(1, positions, lower_first)) == 499_500
  table.set_ranges(usual)
  expect table.tick(2, positions, higher_first).count(event => event is :ended(_)) == 498_501
  for _ in 0..200 { expect table.tick(8, positions, higher_first).is_empty() }
  for leader in u32(0)..999 {
    pair = Pair { leader, yielder: leader + 1, started: 1 }
    expect table.pair(leader, leader + 1) == pair and table.pair(leader + 1, leader) == pair
  }

  table.set_ranges(very_wide)
  expect beginnings(table.tick(9, positions, higher_first)) == 498_501
}
