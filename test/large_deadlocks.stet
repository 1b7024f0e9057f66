// Finds the stuck robots among a million, and plans their way out. In some of these layouts, many
// loops share a long stretch, so a plan that walked around each would take hours. Each prints how
// long the table took.

import encounters { Robot, Table }
import /support/checks { check_count, check_speed }
import /support/fixtures { at, circular, higher_first, table_of, triangle }

const count = 1_000_000
const side = 1000

// Returns a table that has had one tick. A place is in whole steps, and robots meet if they're one
// step apart.
fn ticked_at(place: fn(Int) -> (Int, Int), goes_first: fn(Robot, Robot) -> Bool) -> Table {
  var table = table_of(count, 2 * count)
  positions = List.filled_by(count, n => {
    (x, y) = place(n)
    at(x * 1000, y * 1000)
  })

  _ = table.tick(0, positions, goes_first)
  table
}

// Returns how many robots never get to move, if those that are backing off get out of the way, and
// so does each of the rest once its leaders have.
fn left_waiting(table: Table) -> Int {
  var leaders = List.filled_by(count, n => {
    table.leaders_of(u32(n)).filter(leader => not table.is_backing_off(leader)).size
  })

  var ready = List.filled_by(count, n => u32(n)).filter(robot => leaders[robot] == 0)
  while ready.pop() is some(robot) {
    if table.is_backing_off(robot) { continue }
    for yielder in table.yielders_to(robot) {
      leaders[yielder] -= 1
      if leaders[yielder] == 0 { ready.push(yielder) }
    }
  }

  leaders.count(left => left > 0)
}

// Returns the number of robots that were stuck, and that were chosen.
fn untangle(name: Str, edit table: Table, cost: fn(Robot) -> Int) -> (Int, Int) {
  var start = Clock.monotonic(), flagged = 0
  for robot in 0..count { flagged += Int(table.is_stuck(u32(robot))) }
  stuck = table.stuck().size
  searching = Clock.monotonic() - start
  check_count("{name}: flagged", flagged, stuck)
  check_count("{name}: stuck", stuck, left_waiting(table))
  start = Clock.monotonic()
  chosen = table.plan(cost).size
  planning = Clock.monotonic() - start
  check_count("{name}: backing off", table.backing_off().size, chosen)
  check_count("{name}: left waiting", left_waiting(table), 0)
  check_count("{name}: a second plan", table.plan(cost).size, 0)
  Console.print("{name}: {stuck} stuck in {searching}, {chosen} chosen in {planning}")
  (stuck, chosen)
}

fn around_a_square(n: Int) -> (Int, Int) {
  edge = count / 4
  along = n % edge
  [(along, 0), (edge, along), (edge - along, edge), (0, edge - along)][n / edge]
}

fn try_one_loop() {
  var table = ticked_at(around_a_square, (a, b) => a == 0 and b == count - 1)
  check_count("one loop: stuck", untangle("one loop", edit table, _ => 0).0, count)
  check_count("one loop: chosen", table.backing_off().sum(robot => Int(robot) + 1), count)
  check_count("one loop: the last is chosen", Int(table.is_backing_off(count - 1)), 1)
  _ = table.remove(count - 1)
  table.find_stuck()
  check_count("one loop: left over", table.stuck().size + table.backing_off().size, 0)
}

// The first four robots stand in a square, and wait on one another.
fn try_a_queue() {
  var table = ticked_at(
    n => if n < 4 { [(0, 1), (1, 1), (1, 0), (0, 0)][n] } else { (3 - n, 0) },
    (a, b) => b == a + 1,
  )
  (stuck, chosen) = untangle("queue", edit table, robot => -Int(robot))
  check_count("queue: stuck", stuck, count)
  check_count("queue: chosen", chosen, 1)
}

// One rail waits to the left and the other to the right. The first rung leads back, so each of the
// others closes a loop through it. Only their middle robots are cheap, so each has to be chosen.
fn try_a_ladder(is_reversed: Bool) {
  var table = ticked_at(
    n => (n / 3, n % 3),
    (a, b) => {
      is_reversed != if b == a + 3 { a % 3 == 2 } else { a < 3 }
    },
  )

  // Every other rung goes, so that no two touch.
  for robot in 4..count by 6 { _ = table.remove(u32(robot)) }
  (_, chosen) = untangle("ladder", edit table, robot => Int(robot < 3 or robot % 3 != 1))
  check_count("ladder: chosen", chosen, count / 6)
}

fn scrambled(n: u64) -> u64 {
  mixed = n *% 0x9e37_79b9_7f4a_7c15
  ((mixed ^ (mixed >> 32)) *% 0xd6e8_feb8_6659_fd93) >> 32
}

fn try_a_grid(name: Str, goes_first: fn(Robot, Robot) -> Bool) {
  packed = ticked_at(n => (n % side, n / side), goes_first)
  for has_ties in [true, false] {
    var table = copy packed
    _ = untangle(name, edit table, robot => if has_ties { 0 } else { Int(scrambled(robot)) })
  }
}

// Reads the stuck robots by index, and checks that they're those from `first` up, all in rings.
fn read_by_index(edit table: Table, first: Int) {
  var times_read = List.filled(count, 0)
  start = Clock.monotonic()
  table.find_stuck()
  for place in 0..table.stuck().size {
    robot = table.stuck()[place]
    times_read[robot] += Int(table.rings().has(robot))
    if place % 1000 == 0 {
      check_speed("reading by index", Clock.monotonic() - start, 500ms)
    }
  }

  Console.print("triangles: read by index in {Clock.monotonic() - start}")
  check_count("triangles: stuck", table.stuck().size, count - 1 - first)
  check_count(
    "triangles: read once",
    times_read[first..count - 1].count(times => times == 1),
    count - 1 - first,
  )
}

fn try_triangles() {
  var table = table_of(count - 1, count, max_robots: count)
  positions = List.filled_by(count, n => {
    corner = triangle[n % 3]
    at(n / 3 % side * 4000 + corner.x, n / 3 / side * 4000 + corner.y)
  })

  _ = table.tick(0, positions, circular)
  read_by_index(edit table, 0)
  _ = table.remove(0)
  read_by_index(edit table, 3)
}

// No ring forms, but the new pairs might have closed one, so the search goes down the whole line.
fn try_a_line() {
  positions = List.filled_by(count, n => at(n * 1000, 0))
  var line = ticked_at(n => (n, 0), higher_first)
  check_count("line: rings", line.with_rings(rings => rings.size), 0)
  _ = line.remove(1)
  line.add(1)
  check_count("line: beginnings", line.tick(1, positions, higher_first).size, 2)
  for call in ["rings", "stuck robots", "plan"] {
    var table = copy line
    start = Clock.monotonic()
    found = match call {
      "rings" => table.with_rings(rings => rings.size)
      "stuck robots" => {
        table.find_stuck()
        table.stuck().size
      }
      else => table.plan(_ => 0).size
    }

    Console.print("line: no {call} in {Clock.monotonic() - start}")
    check_count("line: {call}", found, 0)
  }
}

fn main() {
  try_a_line()
  try_triangles()
  try_one_loop()
  try_a_queue()
  for is_reversed in [false, true] { try_a_ladder(is_reversed) }
  try_a_grid("coin tosses", (a, b) => scrambled(u64(a) * count + b) % 2 == 0)
  try_a_grid("one-way streets", (a, b) => (if b == a + 1 { a / side } else { a + 1 }) % 2 == 0)
}
