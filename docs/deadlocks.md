# Finding a deadlock, and getting out of it

This page has examples of the calls that [README.md](../README.md) describes.

## Reading the rings and the stuck robots

`with_rings` finds the rings and passes them to your closure, which can't use the table.

```stet
table.with_rings(rings => {
  for ring in 0..rings.size { Console.print("a ring: {rings.robots(ring)}") }
})
```

To read the rings and the table together, make two calls.

```stet
table.find_rings()
for robot in table.rings().all_robots() {
  Console.print("{robot} is in a ring, and holds up {table.yielders_to(robot).count()}")
}
```

The stuck robots are those that are in a ring or wait on one. `find_stuck()` finds them, and the rings too. After that, `stuck()` and `rings()` take constant time, so you can read the list with a `for` or by index.

```stet
table.find_stuck()
for robot in table.stuck() {
  if not table.rings().has(robot) { Console.print("{robot} is queued behind a ring") }
}
```

You can read what was found until the next tick, removal or enlargement of the table. A refused call, `add` and `set_ranges` leave it readable. `is_stuck` counts as `find_stuck`, and `with_rings` and `plan` count as `find_rings`.

## Backing off

Call `plan` after each tick, and move the robots that it has told to back off. The table remembers who they are, so they don't dither.

```stet
import fleet/encounters { Position, Ranges, Table }

fn main() {
  var table = Table.new(Ranges { near: 1000, clear: 1500 }, max_robots: 3, max_pairs: 3)
  var positions = [Position { x: 0, y: 0 }, Position { x: 600, y: 0 }, Position { x: 0, y: 600 }]
  loads = [5, 9, 2]  // The lighter a robot's load, the less it costs to back off.
  for robot in u32(0)..3 { table.add(robot) }
  for now in 0..5 {
    _ = table.tick(now, positions, (a, b) => b != a + 1)  // 0 waits on 1, 1 on 2, and 2 on 0.
    for decision in table.plan(robot => loads[robot]) {
      match decision {
        :released(robot) => Console.print("{now}: {robot} is released")
        :chosen(robot) => Console.print("{now}: {robot} backs off")
      }
    }

    for robot in u32(0)..3 {
      if table.is_backing_off(robot) {
        positions[robot].y += 400  // Move it away from those in table.yielders_to(robot).
      } else if not table.is_waiting(robot) {
        positions[robot].x += 400  // Drive on.
      }
    }
  }
}
```
```text
0: 2 backs off
2: 2 is released
```

A chosen robot keeps backing off until a plan releases it or you remove it, even once its ring has broken or the costs have changed.

The demo has four robots deadlock at a crossing, and use a plan to get out of it: `stet build demo/main.stet -o tmp/demo && tmp/demo`.
