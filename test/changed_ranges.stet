// Changes the ranges of a million robots, which stand 2000 apart in a square grid. If anything in
// the table stayed tuned for its first ranges, its answers could be right and still take hours.

import encounters { Position, Ranges, Table }
import /support/checks { check_count, check_speed }
import /support/fixtures { at, lower_first, table_of, usual }

const count = 1_000_000
const side = 1000
const neighbors = 2 * side * (side - 1)

fn count_events(edit table: Table, positions: [Position]) -> Int {
  table.tick(0, positions, lower_first).size
}

// Times 100 ticks of a table whose ranges are set before each, and of one that was made with them.
// They take turns, so that a busy machine slows both. Sorting afresh in every tick would be too
// slow.
fn compare_speeds(positions: [Position]) {
  var changed = table_of(count, neighbors, Ranges { near: 1_000_000, clear: 1_500_000 })
  var fixed = table_of(count, neighbors), changed_time = 0s, fixed_time = 0s
  for _ in 0..100 {
    start = Clock.monotonic()
    changed.set_ranges(usual)
    check_count("events with changed ranges", count_events(edit changed, positions), 0)
    middle = Clock.monotonic()
    check_count("events with fixed ranges", count_events(edit fixed, positions), 0)
    changed_time += middle - start
    fixed_time += Clock.monotonic() - middle
  }

  Console.print("100 ticks: {changed_time} with the ranges set before each, {fixed_time} without")
  check_speed("ticks with the ranges set before each", changed_time, fixed_time * 3 / 2)
}

fn change(edit table: Table, positions: [Position], ranges: Ranges, events: Int) {
  start = Clock.monotonic()
  table.set_ranges(ranges)
  check_count("events after a change", count_events(edit table, positions), events)
  middle = Clock.monotonic()
  check_count("events at rest", count_events(edit table, positions), 0)
  Console.print(
    "{ranges.near}, {ranges.clear}: {middle - start}, then {Clock.monotonic() - middle}"
  )
}

fn main() {
  positions = List.filled_by(count, n => at(n % side * 2000, n / side * 2000))
  compare_speeds(positions)
  var table = table_of(count, neighbors)
  change(edit table, positions, Ranges { near: 1999, clear: 2500 }, 0)
  change(edit table, positions, Ranges { near: 2000, clear: 2500 }, neighbors)
  change(edit table, positions, Ranges { near: 1, clear: 2000 }, 0)

  // Every two robots are near, so the tick has to give up as soon as the table is full.
  table.set_ranges(Ranges { near: 2_147_483_646, clear: 2_147_483_647 })
  events = count_events(edit table, positions) catch :too_many_pairs { 0 }
  check_count("events with the widest ranges", events, 0)
  check_count("pairs after a refusal", table.pairs().size, neighbors)
  change(edit table, positions, usual, neighbors)
}
