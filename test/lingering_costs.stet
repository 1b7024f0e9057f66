// Times tables that once had far more to do against ones that never did. The two take turns, and
// the median turn counts, so that a busy machine doesn't decide the result.

import encounters { Pair, Position, Ranges, Robot, Table }

const usual = Ranges { near: 1000, clear: 1500 }

// This many ticks may be slow.
const settling_ticks = 100

data WrongAnswer { what: Text }
data TooSlow { what: Text, percent: Int }

fn check(what: Str, is_right: Bool) {
  if not is_right { fail WrongAnswer { what } }
}

fn table_of(count: Int, max_robots: Int, max_pairs: Int) -> Table {
  var table = Table.new(usual, max_robots, max_pairs)
  for robot in 0..count { table.add(u32(robot)) }
  table
}

fn higher_first(a: Robot, b: Robot) -> Bool { a > b }

// Each turn has the time of the table with a past, and then that of the other.
fn compare(what: Str, turns: [(Duration, Duration)], max_percent: Int) {
  percents = turns.map(((used, fresh)) => 100 * used.micros() / max(fresh.micros(), 1))
  percent = percents.sorted()[turns.size / 2]
  Console.print("{what}: ticks take {percent}% of the time")
  if percent > max_percent { fail TooSlow { what, percent } }
}

fn time_quiet_ticks(edit table: Table, positions: [Position], ticks: Int) -> Duration {
  start = Clock.monotonic()
  for _ in 0..ticks {
    check("no events", table.tick(8, positions, higher_first).is_empty())
  }

  Clock.monotonic() - start
}

fn shrink_a_fleet(count: Int) {
  var positions = List.filled_by(count, n => {
    Position { x: i32(n % 1000 * 2000), y: i32(n / 1000 * 2000) }
  })

  var shrunk = table_of(count, count, count), fresh = table_of(100, count, count)
  pair = Pair { leader: 1, yielder: 0, started: 7 }
  positions[1].x = 900
  check("one beginning", shrunk.tick(7, positions, higher_first) == [:began(pair)])
  _ = fresh.tick(7, positions, higher_first)
  for robot in 100..count { _ = shrunk.remove(u32(robot)) }
  positions[1].x = 1200
  turns = List.filled_by(10, _ => {
    used = time_quiet_ticks(edit shrunk, positions, settling_ticks)
    (used, time_quiet_ticks(edit fresh, positions, settling_ticks))
  })

  check("the encounter is kept", shrunk.pairs() == [pair])
  compare("{count} robots cut to 100", turns[1..], 200)
  shrunk.add(100)
  positions[100] = Position { x: 198_000, y: 1000 }
  check(
    "robot 100 meets 99",
    shrunk.tick(9, positions, higher_first)
      == [:began(Pair { leader: 100, yielder: 99, started: 9 })],
  )
}

fn main() {
  for count in [10_000, 1_000_000] { shrink_a_fleet(count) }
}
