import ./support/fixtures { circular, higher_first, lower_first, table_of }

const ranges = Ranges { near: 100, clear: 150 }

fn in_line(xs: [i32]) -> List<Position> { xs.map(x => Position { x, y: 0 }) }

test "an encounter begins at near, and ends only past clear" {
  var table = table_of(2, 1, ranges)
  pair = Pair { leader: 1, yielder: 0, started: 2 }
  expect table.tick(1, in_line([0, 101]), higher_first).is_empty()
  expect table.tick(2, in_line([0, 100]), higher_first) == [:began(pair)]
  expect table.tick(3, in_line([0, 150]), higher_first).is_empty()
  expect table.pair(0, 1) == pair and table.pair(1, 0) == pair and table.pairs() == [pair]
  expect table.tick(4, in_line([0, 151]), higher_first) == [:ended(pair)]
  expect table.tick(5, in_line([0, 101]), higher_first).is_empty()
  expect table.pair(0, 1) is none and table.pairs().is_empty()
}

test "right of way holds while robots jitter and swap sides, and the rule changes its mind" {
  var table = table_of(2, 1, ranges)
  _ = table.tick(0, in_line([0, 99]), lower_first)
  for now, x in [i32(101), 99, 140, 0, -99, -150] {
    expect table.tick(now + 1, in_line([0, x]), higher_first).is_empty()
    expect table.pairs() == [Pair { leader: 0, yielder: 1, started: 0 }]
  }
}

test "a second meeting gets a new start time and a new decision" {
  var table = table_of(2, 1, ranges)
  _ = table.tick(0, in_line([0, 0]), lower_first)
  _ = table.tick(1, in_line([0, 500]), lower_first)
  expect table.tick(2, in_line([0, 0]), higher_first)
    == [:began(Pair { leader: 1, yielder: 0, started: 2 })]
}

test "robots that pass each other between ticks don't meet, and the time may repeat or go back" {
  var table = table_of(2, 1)
  pair = Pair { leader: 1, yielder: 0, started: 5 }
  expect table.tick(5, in_line([0, -1001]), higher_first).is_empty()
  expect table.tick(5, in_line([0, 1001]), higher_first).is_empty()
  expect table.tick(5, in_line([0, 1000]), higher_first) == [:began(pair)]
  expect table.tick(5, in_line([0, 1501]), higher_first) == [:ended(pair)]
  expect table.tick(-9, in_line([0, 1000]), higher_first) == [:began(Pair { ..pair, started: -9 })]
}

test "a full table can end one encounter and begin another in the same tick" {
  var table = table_of(3, 1, ranges)
  _ = table.tick(0, in_line([0, 50, 900]), lower_first)
  expect table.tick(1, in_line([0, 850, 900]), lower_first) == [
    :ended(Pair { leader: 0, yielder: 1, started: 0 }),
    :began(Pair { leader: 1, yielder: 2, started: 1 }),
  ]
}

test "a tick with too many pairs changes nothing and decides nothing" {
  var table = table_of(4, 2, ranges), asked = 0
  _ = table.tick(0, in_line([0, 50, 900, 2000]), lower_first)
  expect table.tick(1, in_line([0, 850, 900, 950]), (_, _) => {
    asked += 1
    true
  }) fails :too_many_pairs

  expect asked == 0 and table.pairs() == [Pair { leader: 0, yielder: 1, started: 0 }]
}

test "a number has to be free and in range" {
  var table = table_of(2, 1, ranges)
  expect table.add(1) fails :number_in_use(1)
  expect table.add(2) fails :number_too_large(2)
  expect table.has(1) and not table.has(2)
}

test "only the robots in the table need positions" {
  var table = Table.new(ranges, 10, 5)
  table.add(2)
  expect table.tick(0, in_line([0, 0]), lower_first) fails :no_position(2)
  expect table.tick(0, in_line([0, 0, 0]), lower_first).is_empty()
}

test "a table with no room still ticks" {
  var table = table_of(each(0, 1), 0, ranges)
  expect table.tick(0, in_line([0]), lower_first).is_empty()
  expect table.pair(0, 0) is none and table.pair(7, 0xffff_ffff) is none
}

test "a robot waits until its last leader is clear" {
  var table = table_of(3, 3, ranges)
  _ = table.tick(0, in_line([-90, 90, 0]), lower_first)
  expect table.is_waiting(2) and not table.is_waiting(0) and not table.is_waiting(99)
  _ = table.tick(1, in_line([-900, 90, 0]), lower_first)
  expect table.is_waiting(2)
  _ = table.tick(2, in_line([-900, 900, 0]), lower_first)
  expect not table.is_waiting(2)
}

test "removing a robot ends the pairs that it leads and yields in, and no others" {
  var table = table_of(3, 3, ranges)
  _ = table.tick(0, in_line([0, 10, 20]), lower_first)
  expect table.remove(1) == [
    :ended(Pair { leader: 1, yielder: 2, started: 0 }),
    :ended(Pair { leader: 0, yielder: 1, started: 0 }),
  ]

  expect table.pairs() == [Pair { leader: 0, yielder: 2, started: 0 }]
  expect table.tick(1, in_line([0, 10, 20]), lower_first).is_empty()
  expect table.remove(1) fails :unknown_robot(1)
  expect table.remove(99) fails :unknown_robot(99)
}

test "a robot that reuses a number inherits nothing, even on the same spot" {
  var table = table_of(2, 1, ranges)
  _ = table.tick(0, in_line([0, 10]), lower_first)
  expect table.remove(1).size == 1
  table.add(1)
  expect table.pair(0, 1) is none and not table.is_waiting(1)
  expect table.tick(1, in_line([0, 10]), higher_first)
    == [:began(Pair { leader: 1, yielder: 0, started: 1 })]
}

test "a ring stays flagged until one of its robots is clear or is removed" {
  var table = table_of(3, 3, ranges)
  expect table.with_rings(rings => rings.size) == 0
  _ = table.tick(0, in_line([0, 10, 20]), circular)
  table.find_rings()
  expect table.rings().size == 1 and table.rings().robots(0).sorted() == [0, 1, 2]
  _ = table.tick(1, in_line([0, 10, 150]), lower_first)
  table.find_rings()
  expect table.rings().find(2) == 0 and not table.rings().has(99)
  if each(true, false) {
    _ = table.tick(2, in_line([0, 10, 151]), lower_first)
  } else {
    _ = table.remove(1)
  }

  table.find_rings()
  expect table.rings().size == 0 and not table.rings().has(0)
}

test "a refused tick can be repeated in a larger table, which keeps its decisions and rings" {
  var table = table_of(4, 3, ranges)
  _ = table.tick(0, in_line([0, 10, 20, 900]), circular)
  before = copy table.pairs()
  expect table.tick(1, in_line([0, 10, 20, 120]), lower_first) fails :too_many_pairs
  table.reserve(max_pairs: 4)
  expect table.max_robots() == 4 and table.max_pairs() == 4 and table.pairs() == before
  expect table.with_rings(rings => rings.robots(0).sorted()) == [0, 1, 2]
  expect table.tick(1, in_line([0, 10, 20, 120]), lower_first)
    == [:began(Pair { leader: 2, yielder: 3, started: 1 })]
}

test "reserve makes room for higher numbers, and never shrinks a table" {
  var table = table_of(2, 5, ranges)
  table.reserve(max_robots: 3, max_pairs: 1)
  table.add(2)
  expect table.has(0) and table.max_robots() == 3 and table.max_pairs() == 5
  table.reserve(max_robots: 1)
  expect table.has(2) and table.max_robots() == 3 and table.max_pairs() == 5
}

// These fleets are more than a handful, and have ticked before, so their positions are packed.
test "a robot that jumps to where its packed position is the same still ends its encounter" {
  var table = table_of(40, 40, ranges)
  var positions = in_line(List.filled_by(40, n => i32(n / 2 * 1000)))
  expect table.tick(0, positions, lower_first).size == 20
  expect table.tick(1, positions, lower_first).is_empty()

  // It may already have been moved in with another two, so that it's out of the order.
  if each(false, true) {
    positions[1].x = 1000
    expect table.tick(2, positions, lower_first).size == 3
  }

  pairs = table.pairs().count(pair => pair.leader == 1 or pair.yielder == 1)
  home = positions[1]
  positions[1].y += 65_536
  expect table.tick(3, positions, lower_first).count(event => event is :ended(_)) == pairs
  positions[1] = home
  expect table.tick(4, positions, lower_first).count(event => event is :began(_)) == pairs
}

test "a refused tick loses no beginning, when it's repeated after a removal makes room" {
  var table = table_of(40, 1, ranges), positions = in_line(List.filled_by(40, n => i32(n * 120)))
  expect table.tick(0, positions, lower_first).is_empty()
  (positions[0].x, positions[39].x) = (30, 39 * 120 - 30)
  expect table.tick(1, positions, lower_first) fails :too_many_pairs
  _ = table.remove(39)
  expect table.tick(1, positions, lower_first)
    == [:began(Pair { leader: 0, yielder: 1, started: 1 })]
}

// The move along y has the robots sorted again, which also notes the pairs that are near by then.
test "a pair that was just past near at a sort begins as soon as it's near" {
  var table = table_of(12, 12, Ranges { near: 10_000, clear: 15_000 })
  var positions = in_line(List.filled_by(12, n => i32(if n == 1 { 10_001 } else { n * 50_000 })))
  expect table.tick(0, positions, lower_first).is_empty()
  for edit position in positions { position.y += 5000 }
  expect table.tick(1, positions, lower_first).is_empty()
  positions[1].x = 10_000
  expect table.tick(2, positions, lower_first)
    == [:began(Pair { leader: 0, yielder: 1, started: 2 })]
}

test "a small step past clear ends an encounter, where a packed gap would wrap around" {
  var table = table_of(8, 8, Ranges { near: 1000, clear: 32_767 })
  var positions = List.filled_by(8, n => Position { x: 0, y: i32(max(n - 1, 0) * 5000) })
  pair = Pair { leader: 0, yielder: 1, started: 0 }
  positions[1].x = 1000
  expect table.tick(0, positions, lower_first) == [:began(pair)]
  positions[1].x = 32_700
  expect table.tick(1, positions, lower_first).is_empty()
  positions[1].x = 32_900
  expect table.tick(2, positions, lower_first) == [:ended(pair)]
}

// No claim rules out a needless refusal, or a panic. At y = 0 every robot has a ghost too.
test "a crowd is accepted in just enough room, and refused in any less" {
  (count, y) = (each(3, 7, 8, 33, 65), i32(each(0, 400)))
  needed = count * (count - 1) / 2
  together = List.filled(count, Position { x: 0, y })
  apart = List.filled_by(count, n => Position { x: i32(n * 151), y })
  var table = table_of(count, needed - 1, ranges)
  if each(false, true) { expect table.tick(0, apart, circular).is_empty() }
  expect table.tick(1, together, circular) fails :too_many_pairs
  table.reserve(max_pairs: needed)
  for now in 1..3 {
    expect table.tick(now, together, circular).size == needed
    expect table.with_rings(rings => rings.all_robots().size) == count
    expect table.tick(now, together, circular).is_empty()
    expect table.tick(now, apart, circular).size == needed
  }
}

// Something that happens to the robots from one number up to another, or to the whole table.
type Episode = add(u8, u8) | remove(u8, u8) | tick(u8) | wide_ranges(u8) | gathering(u8)

// Robots stand still in a row, apart from the first few, which are in a heap.
fn parked(heap: u8) -> List<Position> {
  in_line(List.filled_by(256, n => i32(if n < heap / 4 { 0 } else { n * 400 })))
}

// Returns a table with a past, and one that only ever had its robots, both 100 ticks later.
fn settled_tables(past: [Episode], positions: [Position]) -> (Table, Table) {
  var used = table_of(256, 40_000, ranges), fresh = Table.new(ranges, 256, 40_000)
  _ = used.tick(0, positions, lower_first)
  for episode in past {
    match episode {
      :add(first, count) => for robot in u32(first)..min(u32(first) + count, 256) {
        if not used.has(robot) { used.add(robot) }
      }
      :remove(first, count) => for robot in u32(first)..min(u32(first) + count, 256) {
        if used.has(robot) { _ = used.remove(robot) }
      }
      :tick(count) => for _ in 0..count { _ = used.tick(0, positions, lower_first) }
      :wide_ranges(extra) => {
        used.set_ranges(Ranges { near: 100 + 20 * Int(extra), clear: 6000 })
        _ = used.tick(0, positions, lower_first)
        used.set_ranges(ranges)
      }
      :gathering(heap) => _ = used.tick(0, parked(heap), lower_first)
    }
  }

  for robot in u32(0)..256 {
    if used.has(robot) { fresh.add(robot) }
  }

  for _ in 0..100 {
    _ = used.tick(0, positions, lower_first)
    _ = fresh.tick(0, positions, lower_first)
  }

  (used, fresh)
}

// What a tick goes through, in place of a time. A handful of robots aren't sorted at all.
fn Table.work(self) -> Int {
  @fleet.blocks().size
    + @open.size / 16
    + if @grid.is_current { @grid.strips.rows() + @grid.tiles.size } else { 0 }
}

test "100 ticks after any past, a tick has at most twice the work and index of a new table" (
  past: [Episode; 4],
  heap: u8,
) {
  (used, fresh) = settled_tables(past, parked(heap))
  expect used.work() <= 2 * fresh.work()

  // A lookup takes no more steps in a larger index, but misses the cache more often.
  expect 1 << used.open.index.bits <= 2 << fresh.open.index.bits
}
