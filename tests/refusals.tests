// Which refusal a call gets, and how it reads.

import encounters { Refusal, Table }
import /support/fixtures { at, lower_first, table_of, usual }

// Makes a call, and returns its refusal as text.
fn refusal_of(call: fn() fails Refusal) -> Text {
  call() catch refusal { return "{refusal}" }
  "it wasn't refused"
}

test "each refusal says what's wrong" {
  var table = table_of(2, 0, max_robots: 3)
  expect refusal_of(() => table.add(3)) == "robot 3's number isn't below the table's max_robots"
  expect refusal_of(() => table.add(1)) == "robot 1 is already in the table"
  expect refusal_of(() => { _ = table.remove(2) }) == "robot 2 isn't in the table"
  expect refusal_of(() => { _ = table.tick(0, [at(0, 0)], lower_first) })
    == "the positions end before robot 1's"
  expect refusal_of(() => { _ = table.tick(0, [at(0, 0); 2], lower_first) })
    == "there would be more encounters than the table's max_pairs"
}

test "a tick is refused for the lowest robot that has no position, before it is for room" {
  var table = Table.new(usual, 300, 0)
  for robot in [u32(200), 70, 3, 2] { table.add(robot) }
  expect table.tick(0, [at(0, 0); 10], lower_first) fails :no_position(70)
  expect table.tick(0, [at(0, 0); 71], lower_first) fails :no_position(200)
  expect table.tick(0, [at(0, 0); 201], lower_first) fails :too_many_pairs
}
