// Finds the stuck robots among a million, and plans their way out. In some of these layouts, many
// loops share a long stretch, so a plan that walked around each would take hours. Each prints how
// long the table took.

import encounters { Position, Ranges, Robot, Table }

const count = 1_000_000
const side = 1000

data WrongAnswer { what: Text, expected: Int, found: Int }
data TooSlow { what: Text, limit: Duration }

fn check(what: Str, found: Int, expected: Int) {
  if found != expected { fail WrongAnswer { what, expected, found } }
}

// A place is in whole steps, and robots meet if they're one step apart.
fn fleet(place: fn(Int) -> (Int, Int), goes_first: fn(Robot, Robot) -> Bool) -> Table {
  var table = Table.new(Ranges { near: 1000, clear: 1500 }, count, 2 * count)
  for robot in 0..count { table.add(u32(robot)) }
  positions = List.filled_by(count, n => {
    (x, y) = place(n)
    Position { x: i32(x * 1000), y: i32(y * 1000) }
  })

  _ = table.tick(0, positions, goes_first)
  table
}

// Returns how many robots never get to move, if those that are backing off get out of the way, and
// so does each of the rest once its leaders have.
fn left_waiting(table: Table) -> Int {
  var leaders = List.filled_by(count, n => {
    table.leaders_of(u32(n)).filter(leader => not table.is_backing_off(leader)).size
  })

  var ready = List.filled_by(count, n => u32(n)).filter(robot => leaders[robot] == 0)
  while ready.pop() is some(robot) {
    if table.is_backing_off(robot) { continue }
    for yielder in table.yielders_to(robot) {
      leaders[yielder] -= 1
      if leaders[yielder] == 0 { ready.push(yielder) }
    }
  }

  leaders.count(left => left > 0)
}

// Returns the number of robots that were stuck, and that were chosen.
fn untangle(name: Str, edit table: Table, cost: fn(Robot) -> Int) -> (Int, Int) {
  var start = Clock.monotonic(), flagged = 0
  for robot in 0..count { flagged += Int(table.is_stuck(u32(robot))) }
  stuck = table.stuck().size
  searching = Clock.monotonic() - start
  check("{name}: flagged", flagged, stuck)
  check("{name}: stuck", stuck, left_waiting(table))
  start = Clock.monotonic()
  chosen = table.plan(cost).size
  planning = Clock.monotonic() - start
  check("{name}: backing off", table.backing_off().size, chosen)
  check("{name}: left waiting", left_waiting(table), 0)
  check("{name}: a second plan", table.plan(cost).size, 0)
  Console.print("{name}: {stuck} stuck in {searching}, {chosen} chosen in {planning}")
  (stuck, chosen)
}

fn around_a_square(n: Int) -> (Int, Int) {
  edge = count / 4
  along = n % edge
  [(along, 0), (edge, along), (edge - along, edge), (0, edge - along)][n / edge]
}

fn try_one_loop() {
  var table = fleet(around_a_square, (a, b) => a == 0 and b == count - 1)
  check("one loop: stuck", untangle("one loop", edit table, _ => 0).0, count)
  check("one loop: chosen", table.backing_off().sum(robot => Int(robot) + 1), count)
  check("one loop: the last is chosen", Int(table.is_backing_off(count - 1)), 1)
  _ = table.remove(count - 1)
  table.find_stuck()
  check("one loop: left over", table.stuck().size + table.backing_off().size, 0)
}

// The first four robots stand in a square, and wait on one another.
fn try_a_queue() {
  var table = fleet(
    n => if n < 4 { [(0, 1), (1, 1), (1, 0), (0, 0)][n] } else { (3 - n, 0) },
    (a, b) => b == a + 1,
  )
  (stuck, chosen) = untangle("queue", edit table, robot => -Int(robot))
  check("queue: stuck", stuck, count)
  check("queue: chosen", chosen, 1)
}

// One rail waits to the left and the other to the right. The first rung leads back, so each of the
// others closes a loop through it. Only their middle robots are cheap, so each has to be chosen.
fn try_a_ladder(is_reversed: Bool) {
  var table = fleet(
    n => (n / 3, n % 3),
    (a, b) => {
      is_reversed != if b == a + 3 { a % 3 == 2 } else { a < 3 }
    },
  )

  // Every other rung goes, so that no two touch.
  for robot in 4..count by 6 { _ = table.remove(u32(robot)) }
  (_, chosen) = untangle("ladder", edit table, robot => Int(robot < 3 or robot % 3 != 1))
  check("ladder: chosen", chosen, count / 6)
}

fn scrambled(n: u64) -> u64 {
  mixed = n *% 0x9e37_79b9_7f4a_7c15
  ((mixed ^ (mixed >> 32)) *% 0xd6e8_feb8_6659_fd93) >> 32
}

fn try_a_grid(name: Str, goes_first: fn(Robot, Robot) -> Bool) {
  packed = fleet(n => (n % side, n / side), goes_first)
  for has_ties in [true, false] {
    var table = copy packed
    _ = untangle(name, edit table, robot => if has_ties { 0 } else { Int(scrambled(robot)) })
  }
}

// Reads the stuck robots by index, and checks that they're those from `first` up, all in rings.
fn read_by_index(edit table: Table, first: Int) {
  var times_read = List.filled(count, 0)
  (start, limit) = (Clock.monotonic(), 500ms)
  table.find_stuck()
  for at in 0..table.stuck().size {
    robot = table.stuck()[at]
    times_read[robot] += Int(table.rings().has(robot))
    if at % 1000 == 0 and Clock.monotonic() - start > limit {
      fail TooSlow { what: "reading by index", limit }
    }
  }

  Console.print("triangles: read by index in {Clock.monotonic() - start}")
  check("triangles: stuck", table.stuck().size, count - 1 - first)
  check(
    "triangles: read once",
    times_read[first..count - 1].count(times => times == 1),
    count - 1 - first,
  )
}

fn try_triangles() {
  var table = Table.new(Ranges { near: 1000, clear: 1500 }, count, count)
  for robot in u32(0)..count - 1 { table.add(robot) }
  positions = List.filled_by(count, n => {
    (x, y) = [(0, 0), (600, 0), (0, 600)][n % 3]
    Position { x: i32(n / 3 % side * 4000 + x), y: i32(n / 3 / side * 4000 + y) }
  })

  _ = table.tick(0, positions, (a, b) => b != a + 1)
  read_by_index(edit table, 0)
  _ = table.remove(0)
  read_by_index(edit table, 3)
}

// No ring forms, but the new pairs might have closed one, so the search goes down the whole line.
fn try_a_line() {
  positions = List.filled_by(count, n => Position { x: i32(n * 1000), y: 0 })
  var line = fleet(n => (n, 0), (a, b) => a > b)
  check("line: rings", line.with_rings(rings => rings.size), 0)
  _ = line.remove(1)
  line.add(1)
  check("line: beginnings", line.tick(1, positions, (a, b) => a > b).size, 2)
  for call in ["rings", "stuck robots", "plan"] {
    var table = copy line
    start = Clock.monotonic()
    found = match call {
      "rings" => table.with_rings(rings => rings.size)
      "stuck robots" => {
        table.find_stuck()
        table.stuck().size
      }
      else => table.plan(_ => 0).size
    }

    Console.print("line: no {call} in {Clock.monotonic() - start}")
    check("line: {call}", found, 0)
  }
}

fn main() {
  try_a_line()
  try_triangles()
  try_one_loop()
  try_a_queue()
  for is_reversed in [false, true] { try_a_ladder(is_reversed) }
  try_a_grid("coin tosses", (a, b) => scrambled(u64(a) * count + b) % 2 == 0)
  try_a_grid("one-way streets", (a, b) => (if b == a + 1 { a / side } else { a + 1 }) % 2 == 0)
}
