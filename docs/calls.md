# The calls

This page sums up each call. [encounters.stet](../encounters.stet) has what each one promises, and [README.md](../README.md) has the limits.

| Call | What it does |
|-|-|
| `Table.new(ranges, max_robots, max_pairs)` | Allocates all the room that the table needs. Robots' numbers are below `max_robots`. |
| `add(robot)` | Adds a robot, which takes part from the next tick. |
| `tick(now, positions, goes_first)` | Returns the endings, and then the beginnings. |
| `remove(robot)` | Returns the endings of all the robot's encounters, drops any back-off with no release, and frees its number. |
| `pair(a, b)`, `pairs()` | Return one open encounter, in either order, or all of them. Each has a `leader`, a `yielder` and the time it `started`. |
| `has(robot)`, `is_waiting(robot)` | Say whether a robot is in the table, and whether it yields to any other. |
| `with_rings(look)` | Returns `look(rings)`. The rings have `size`, `robots(ring)`, `find(robot)`, `has(robot)` and `all_robots()`. |
| `find_rings()`, `rings()` | Find the same rings, and then return them. |
| `leaders_of(robot)`, `yielders_to(robot)` | Go through those that a robot waits on directly, and those that wait directly on it. Use them in a `for`, or call `list()`, which allocates. |
| `is_stuck(robot)` | Says whether a robot is in a ring or waits on one, however indirectly. |
| `find_stuck()`, `stuck()` | Find all the robots that are stuck, and then list them. |
| `plan(cost)` | Returns the releases, and then the choices. It asks `cost(robot)`, which is any `Int`, of each robot that's in a ring and isn't backing off. |
| `is_backing_off(robot)`, `backing_off()` | Say whether a robot is backing off, and list all that are. |
| `set_ranges(ranges)`, `ranges` | Set the ranges that ticks go by from now on, and read them back. |
| `reserve(max_robots:, max_pairs:)` | Makes the table larger, and keeps all that's in it. |

Events, rings, plans and lists are borrowed from the table, so use or copy them before the next `tick`, `add`, `remove`, `with_rings`, `find_rings`, `is_stuck`, `find_stuck`, `plan`, `set_ranges` or `reserve`. Nothing that the table returns can spoil its later answers: an edit either doesn't compile or does no harm.

## Changing the ranges

`table.set_ranges(Ranges { near: 1500, clear: 2000 })` sets both ranges, up or down, and `table.ranges` reads them back. Ticks go by them until you set them again. You can make the call before every tick, since it does nothing if they're the same.

The call itself begins and ends no encounter. One that's open keeps its right of way and start time until a tick finds it past the new `clear`. Wider ranges mean more encounters in the same room, so the next tick may fail with `:too_many_pairs`.
