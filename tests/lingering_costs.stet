// Times tables that once had far more to do against ones that never did. The two take turns, and
// the median turn counts, so that a busy machine doesn't decide the result.
//
// test/lingering_costs.sh runs this. If it were in test/ itself, it would get a development build.
// build.

import encounters { Pair, Position, Ranges, Table }
import /bench/floor { Floor, coin_toss, robot_count }
import /support/checks { check, check_speed }
import /support/fixtures { at, higher_first, table_of, usual }

// This many ticks may be slow.
const settling_ticks = 100

// Each turn has the time of the table with a past, and then that of the other.
fn compare(what: Str, turns: [(Duration, Duration)], max_percent: Int) {
  percents = turns.map(((used, fresh)) => 100 * used.micros() / max(fresh.micros(), 1))
  percent = percents.sorted()[turns.size / 2]
  Console.print("{what}: ticks take {percent}% of the time")
  check_speed("{what}, in percent", percent, max_percent)
}

fn time_quiet_ticks(edit table: Table, positions: [Position], ticks: Int) -> Duration {
  start = Clock.monotonic()
  for _ in 0..ticks {
    check("no events", table.tick(8, positions, higher_first).is_empty())
  }

  Clock.monotonic() - start
}

fn shrink_a_fleet(count: Int) {
  var positions = List.filled_by(count, n => at(n % 1000 * 2000, n / 1000 * 2000))
  var shrunk = table_of(count, count), fresh = table_of(100, count, max_robots: count)
  pair = Pair { leader: 1, yielder: 0, started: 7 }
  positions[1].x = 900
  check("one beginning", shrunk.tick(7, positions, higher_first) == [:began(pair)])
  _ = fresh.tick(7, positions, higher_first)
  for robot in 100..count { _ = shrunk.remove(u32(robot)) }
  positions[1].x = 1200
  turns = List.filled_by(10, _ => {
    used = time_quiet_ticks(edit shrunk, positions, settling_ticks)
    (used, time_quiet_ticks(edit fresh, positions, settling_ticks))
  })

  check("the encounter is kept", shrunk.pairs() == [pair])
  compare("{count} robots cut to 100", turns[1..], 200)
  shrunk.add(100)
  positions[100] = at(198_000, 1000)
  check(
    "robot 100 meets 99",
    shrunk.tick(9, positions, higher_first)
      == [:began(Pair { leader: 100, yielder: 99, started: 9 })],
  )
}

// Ticks once with a wider near, and returns how many encounters began.
fn have_a_spell(edit table: Table, near: Int, positions: [Position]) -> Int {
  before = table.ranges
  table.set_ranges(Ranges { near, clear: near + 500 })
  began = table.tick(0, positions, higher_first).size
  table.set_ranges(before)
  began
}

fn time_busy_tick(edit table: Table, now: Int, floor: Floor) -> Duration {
  start = Clock.monotonic()
  _ = table.tick(now, floor.positions, (a, b) => coin_toss(now, a, b))
  Clock.monotonic() - start
}

fn widen_on_a_busy_floor(speed: Int) {
  var changed = table_of(robot_count, 16_000_000), floor = Floor.new()
  var fresh = table_of(robot_count, 16_000_000)
  check("the spell's encounters", have_a_spell(edit changed, 60_000, floor.positions) == 7_852_958)
  turns = List.filled_by(130, turn => {
    var changed_time = 0s, fresh_time = 0s
    for now in turn * settling_ticks..(turn + 1) * settling_ticks {
      for _ in 0..speed { floor.drive() }

      // The one that goes second finds the positions in the cache.
      if now % 2 == 0 { changed_time += time_busy_tick(edit changed, now, floor) }
      fresh_time += time_busy_tick(edit fresh, now, floor)
      if now % 2 == 1 { changed_time += time_busy_tick(edit changed, now, floor) }
    }

    (changed_time, fresh_time)
  })

  compare("a spell on a busy floor, at {speed} times the speed", turns[1..], 110)
}

// The encounters that outlast the spell never end, so nothing else would put them back in order.
fn widen_for_a_parked_fleet() {
  count = 1_000_000
  positions = List.filled_by(count, n => at(n % 1000 * 1000, n / 1000 * 1000))
  var changed = table_of(count, 16_000_000), fresh = table_of(count, 16_000_000)
  changed.set_ranges(Ranges { near: 1000, clear: 1300 })
  fresh.set_ranges(changed.ranges)
  _ = have_a_spell(edit changed, 3000, positions)
  _ = changed.tick(0, positions, higher_first)
  _ = fresh.tick(0, positions, higher_first)
  check("the same encounters", changed.pairs().size == fresh.pairs().size)
  turns = List.filled_by(2 * settling_ticks, _ => {
    (time_quiet_ticks(edit changed, positions, 1), time_quiet_ticks(edit fresh, positions, 1))
  })

  compare("a spell for a parked fleet", turns[settling_ticks..], 110)
}

fn main() {
  for count in [10_000, 1_000_000] { shrink_a_fleet(count) }
  for speed in [1, 5] { widen_on_a_busy_floor(speed) }
  widen_for_a_parked_fleet()
}
