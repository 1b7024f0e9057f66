// Runs a million robots through layouts whose answers are known. Regular ones like these are the
// likeliest to pile up in a hash table, so each prints how long it took.

import encounters { Position, Ranges, Robot }
import /support/checks { check_count }
import /support/fixtures { at, table_of }

const count = 1_000_000
const side = 1000
const ranges = Ranges { near: 1024, clear: 1536 }

// Each robot waits on the next higher number, unless that's the other end of the fleet.
fn goes_first(a: Robot, b: Robot) -> Bool { a == 0 and b == count - 1 }

fn try_layout(name: Str, pairs: Int, in_rings: Int, place: fn(Int) -> Position) {
  var table = table_of(count, pairs, ranges), endings = 0
  positions = List.filled_by(count, place)
  start = Clock.monotonic()
  check_count("{name}: beginnings", table.tick(0, positions, goes_first).size, pairs)
  check_count("{name}: events at rest", table.tick(1, positions, goes_first).size, 0)
  check_count(
    "{name}: robots in rings",
    table.with_rings(rings => rings.all_robots().size),
    in_rings,
  )
  for robot in 0..count { endings += table.remove(u32(robot)).size }
  check_count("{name}: endings", endings, pairs)
  check_count("{name}: rings left", table.with_rings(rings => rings.size), 0)
  Console.print("{name}: {Clock.monotonic() - start}")
}

// Goes out along one row and back along another, which only touch at their ends.
fn around_a_loop(n: Int) -> Position {
  half = count / 2
  along = (n % half) * 1000
  if n == half - 1 { return at(along - 1000, 1000) }
  if n == count - 1 { return at(0, 1000) }
  if n < half { at(along, 0) } else { at((half - 2) * 1000 - along, 2000) }
}

// This would be half a trillion pairs, so the tick has to give up as soon as the table is full.
fn try_one_spot() {
  var table = table_of(count, count, ranges)
  start = Clock.monotonic()
  events = table.tick(0, List.filled(count, at(0, 0)), goes_first).size catch :too_many_pairs { 0 }
  check_count("one spot: events", events, 0)
  check_count("one spot: pairs", table.pairs().size, 0)
  Console.print("one spot: {Clock.monotonic() - start}")
}

fn main() {
  try_layout("row", count - 1, 0, n => at(n * 1024, 0))
  try_layout("column", count - 1, 0, n => at(0, -n * 1024))
  try_layout("diagonal", count - 1, 0, n => at(n * 700, -n * 700))
  try_layout("packed", 2 * side * (side - 1), 0, n => at(n % side * 1024, n / side * 1024))
  try_layout("spread", 0, 0, n => at(n % side * (1 << 20), n / side * (1 << 20)))
  try_layout("one loop", count, count, around_a_loop)
  try_one_spot()
}
