// Finds the stuck robots among a million, and plans their way out. In some of these layouts, many
// loops share a long stretch, so a plan that walked around each would take hours. Each prints how
// long the table took.

import encounters { Position, Ranges, Robot, Table }

const count = 1_000_000
const side = 1000

data WrongAnswer { what: Text, expected: Int, found: Int }

fn check(what: Str, found: Int, expected: Int) {
  if found != expected { fail WrongAnswer { what, expected, found } }
}

// A place is in whole steps, and robots meet if they're one step apart.
fn fleet(place: fn(Int) -> (Int, Int), goes_first: fn(Robot, Robot) -> Bool) -> Table {
  var table = Table.new(Ranges { near: 1000, clear: 1500 }, count, 2 * count)
  for robot in 0..count { table.add(u32(robot)) }
  positions = List.filled_by(count, n => {
    (x, y) = place(n)
    Position { x: i32(x * 1000), y: i32(y * 1000) }
  })

  _ = table.tick(0, positions, goes_first)
  table
}

// Returns how many robots never get to move, if those that are backing off get out of the way, and
// so does each of the rest once its leaders have.
fn left_waiting(table: Table) -> Int {
  var leaders = List.filled_by(count, n => {
    table.leaders_of(u32(n)).filter(leader => not table.is_backing_off(leader)).size
  })

  var ready = List.filled_by(count, n => u32(n)).filter(robot => leaders[robot] == 0)
  while ready.pop() is some(robot) {
    if table.is_backing_off(robot) { continue }
    for yielder in table.yielders_to(robot) {
      leaders[yielder] -= 1
      if leaders[yielder] == 0 { ready.push(yielder) }
    }
  }

  leaders.count(left => left > 0)
}

// Returns the number of robots that were stuck, and that were chosen.
fn untangle(name: Str, edit table: Table, cost: fn(Robot) -> Int) -> (Int, Int) {
  var start = Clock.monotonic(), flagged = 0
  for robot in 0..count { flagged += Int(table.is_stuck(u32(robot))) }
  stuck = table.stuck().size
  searching = Clock.monotonic() - start
  check("{name}: flagged", flagged, stuck)
  check("{name}: stuck", stuck, left_waiting(table))
  start = Clock.monotonic()
  chosen = table.plan(cost).size
  planning = Clock.monotonic() - start
  check("{name}: backing off", table.backing_off().size, chosen)
  check("{name}: left waiting", left_waiting(table), 0)
  check("{name}: a second plan", table.plan(cost).size, 0)
  Console.print("{name}: {stuck} stuck in {searching}, {chosen} chosen in {planning}")
  (stuck, chosen)
}

fn around_a_square(n: Int) -> (Int, Int) {
  edge = count / 4
  along = n % edge
  [(along, 0), (edge, along), (edge - along, edge), (0, edge - along)][n / edge]
}

fn try_one_loop() {
  var table = fleet(around_a_square, (a, b) => a == 0 and b == count - 1)
  check("one loop: stuck", untangle("one loop", edit table, _ => 0).0, count)
  check("one loop: chosen", table.backing_off().sum(robot => Int(robot) + 1), count)
  check("one loop: the last is chosen", Int(table.is_backing_off(count - 1)), 1)
  _ = table.remove(count - 1)
  check("one loop: left over", table.stuck().size + table.backing_off().size, 0)
}

// The first four robots stand in a square, and wait on one another.
fn try_a_queue() {
  var table = fleet(
    n => if n < 4 { [(0, 1), (1, 1), (1, 0), (0, 0)][n] } else { (3 - n, 0) },
    (a, b) => b == a + 1,
  )
  (stuck, chosen) = untangle("queue", edit table, robot => -Int(robot))
  check("queue: stuck", stuck, count)
  check("queue: chosen", chosen, 1)
}

// One rail waits to the left and the other to the right. The first rung leads back, so each of the
// others closes a loop through it. Only their middle robots are cheap, so each has to be chosen.
fn try_a_ladder(is_reversed: Bool) {
  var table = fleet(
    n => (n / 3, n % 3),
    (a, b) => {
      is_reversed != if b == a + 3 { a % 3 == 2 } else { a < 3 }
    },
  )

  // Every other rung goes, so that no two touch.
  for robot in 4..count by 6 { _ = table.remove(u32(robot)) }
  (_, chosen) = untangle("ladder", edit table, robot => Int(robot < 3 or robot % 3 != 1))
  check("ladder: chosen", chosen, count / 6)
}

fn scrambled(n: u64) -> u64 {
  mixed = n *% 0x9e37_79b9_7f4a_7c15
  ((mixed ^ (mixed >> 32)) *% 0xd6e8_feb8_6659_fd93) >> 32
}

fn try_a_grid(name: Str, goes_first: fn(Robot, Robot) -> Bool) {
  packed = fleet(n => (n % side, n / side), goes_first)
  for has_ties in [true, false] {
    var table = copy packed
    _ = untangle(name, edit table, robot => if has_ties { 0 } else { Int(scrambled(robot)) })
  }
}

fn main() {
  try_one_loop()
  try_a_queue()
  for is_reversed in [false, true] { try_a_ladder(is_reversed) }
  try_a_grid("coin tosses", (a, b) => scrambled(u64(a) * count + b) % 2 == 0)
  try_a_grid("one-way streets", (a, b) => (if b == a + 1 { a / side } else { a + 1 }) % 2 == 0)
}
