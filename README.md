# encounters

A table of nearby robot pairs. Give it the robots' positions each tick, and it tells you which encounters have begun and ended. Right of way is decided once, when two robots meet, and holds until they're clearly apart, so they don't dither. It also flags rings of robots that are all waiting on one another, says who is stuck behind them, and plans who should back off.

Add it to a program with `stet add PATH/TO/THIS/FOLDER fleet/encounters`.

```stet
import fleet/encounters { Position, Ranges, Table }

fn main() {
  // An encounter begins at 1000 mm or less, and ends past 1500 mm.
  var table = Table.new(Ranges { near: 1000, clear: 1500 }, max_robots: 16, max_pairs: 120)
  table.add(0)
  table.add(1)
  for now, gap in [i32(1200), 990, 1010, 980, 1600] {
    positions = [Position { x: 0, y: 0 }, Position { x: gap, y: 0 }]  // Robot n's is at [n].

    // The closure says whether a goes before b. It's asked once for each encounter.
    for event in table.tick(now, positions, (a, b) => a < b) {
      match event {
        :began(pair) => Console.print("{now}: {pair.yielder} waits for {pair.leader}")
        :ended(pair) => Console.print("{now}: the encounter from tick {pair.started} is over")
      }
    }

    table.with_rings(rings => {
      for ring in 0..rings.size { Console.print("{now}: a ring: {rings.robots(ring)}") }
    })
  }
}
```
```text
1: 1 waits for 0
4: the encounter from tick 1 is over
```

## Reading the rings and the stuck robots

`with_rings` is one call, which finds the rings and passes them to your closure. The closure can't use the table. To read the two together, make two calls:

```stet
table.find_rings()
for robot in table.rings().all_robots() {
  Console.print("{robot} is in a ring, and holds up {table.yielders_to(robot).count()}")
}
```

The stuck robots are those that are in a ring or wait on one. `find_stuck()` finds them, and the rings too. After that, `stuck()` and `rings()` take constant time, so you can read the list with a `for` or by index.

```stet
table.find_stuck()
for robot in table.stuck() {
  if not table.rings().has(robot) { Console.print("{robot} is queued behind a ring") }
}
```

**If you leave out `find_rings()`, `rings()` panics, and if you leave out `find_stuck()`, `stuck()` does.** Neither ever returns an answer that's out of date. A new table needs the call, and so does one that has since been ticked, had a robot removed or been made larger, even if no ring changed. So a loop that forgets it stops on its first pass, and not at its first deadlock. A refused call, `add` and `set_ranges` leave what was found readable. `is_stuck` counts as `find_stuck`, and `with_rings` and `plan` count as `find_rings`.

## Getting out of a deadlock

Call `plan` after each tick, and move the robots that it has told to back off. The table remembers who they are, so they don't dither.

```stet
import fleet/encounters { Position, Ranges, Table }

fn main() {
  var table = Table.new(Ranges { near: 1000, clear: 1500 }, max_robots: 3, max_pairs: 3)
  var positions = [Position { x: 0, y: 0 }, Position { x: 600, y: 0 }, Position { x: 0, y: 600 }]
  loads = [5, 9, 2]  // The lighter a robot's load, the less it costs to back off.
  for robot in u32(0)..3 { table.add(robot) }
  for now in 0..5 {
    _ = table.tick(now, positions, (a, b) => b != a + 1)  // 0 waits on 1, 1 on 2, and 2 on 0.
    for decision in table.plan(robot => loads[robot]) {
      match decision {
        :released(robot) => Console.print("{now}: {robot} is released")
        :chosen(robot) => Console.print("{now}: {robot} backs off")
      }
    }

    for robot in u32(0)..3 {
      if table.is_backing_off(robot) {
        positions[robot].y += 400  // Move it away from those in table.yielders_to(robot).
      } else if not table.is_waiting(robot) {
        positions[robot].x += 400  // Drive on.
      }
    }
  }
}
```
```text
0: 2 backs off
2: 2 is released
```

A plan first releases each robot that's backing off and that nobody now waits on. Then, for as long as some loop of waiting has no robot backing off, it chooses one such loop's cheapest robot, or in a tie its highest number. That needn't be the fewest robots that would do. A chosen robot keeps backing off until a plan releases it or you remove it, even once its ring has broken or costs have changed.

**The table can't promise that a floor clears,** since you move the robots. Backing off changes no encounter or right of way, so a ring lasts until one of its robots really gets clear. A robot that has no room to back into stays stuck, and one that moves may meet others and form a new ring.

The demo has four robots deadlock at a crossing, and use a plan to get out of it: `stet build demo/main.stet -o tmp/demo && tmp/demo`.

## Changing the ranges

`table.set_ranges(Ranges { near: 1500, clear: 2000 })` sets both ranges, up or down, and `table.ranges` reads them back. Ticks go by them until you set them again. You can make the call before every tick, since it does nothing if they're the same.

The call itself begins and ends no encounter. One that's open keeps its right of way and start time until a tick finds it past the new `clear`. Wider ranges mean more encounters in the same room, so the next tick may fail with `:too_many_pairs`.

## Calls

| Call | What it does |
|-|-|
| `Table.new(ranges, max_robots, max_pairs)` | Allocates all the room that the table needs. Robots' numbers are below `max_robots`. |
| `add(robot)` | Adds a robot, which takes part from the next tick. |
| `tick(now, positions, goes_first)` | Returns the endings, and then the beginnings. |
| `remove(robot)` | Returns the endings of all the robot's encounters, drops any back-off with no release, and frees its number. |
| `pair(a, b)`, `pairs()` | Return one open encounter, in either order, or all of them. Each has a `leader`, a `yielder` and the time it `started`. |
| `has(robot)`, `is_waiting(robot)` | Say whether a robot is in the table, and whether it yields to any other. |
| `with_rings(look)` | Returns `look(rings)`. The rings have `size`, `robots(ring)`, `find(robot)`, `has(robot)` and `all_robots()`. |
| `find_rings()`, `rings()` | Find the same rings, and then return them. |
| `leaders_of(robot)`, `yielders_to(robot)` | Go through those that a robot waits on directly, and those that wait directly on it. Use them in a `for`, or call `list()`, which allocates. |
| `is_stuck(robot)` | Says whether a robot is in a ring or waits on one, however indirectly. |
| `find_stuck()`, `stuck()` | Find all the robots that are stuck, and then list them. |
| `plan(cost)` | Returns the releases, and then the choices. It asks `cost(robot)`, which is any `Int`, of each robot that's in a ring and isn't backing off. |
| `is_backing_off(robot)`, `backing_off()` | Say whether a robot is backing off, and list all that are. |
| `set_ranges(ranges)`, `ranges` | Set the ranges that ticks go by from now on, and read them back. |
| `reserve(max_robots:, max_pairs:)` | Makes the table larger, and keeps all that's in it. |

Events, rings, plans and lists are borrowed from the table, so use or copy them before the next `tick`, `add`, `remove`, `with_rings`, `find_rings`, `is_stuck`, `find_stuck`, `plan`, `set_ranges` or `reserve`. Nothing that the table returns can spoil its later answers: an edit either doesn't compile or does no harm. Positions are pairs of `i32`, and times are `Int`, in any units.

`add`, `remove` and `tick` can fail with a `Refusal`. If a tick would leave more than `max_pairs` encounters, it fails with `:too_many_pairs` and makes no decisions, so call `reserve` and repeat it before any robot moves. A table for n robots never needs more than n(n - 1)/2.

## Speed

These times are for one core of an Intel Xeon with AVX-512, with `near` at 1 m and a coin toss for right of way. With only AVX2, a tick takes a quarter to a half longer.

bench/busy_floor.stet runs ten minutes of a warehouse: 12,000 ticks of 10,000 robots, with about 8,600 pairs open and 400 events in each tick. It takes 0.85 s in all. A `tick` takes 37 µs, `find_rings` takes 26 µs, and asking `is_waiting` of every robot takes 0.2 µs. The program peaks at 2.6 MB, or about 5.5 MB once Linux has moved its unused room into huge pages.

bench/main.stet has robots driving across an open floor:

| Robots | Floor for each | Open pairs | `tick` | `find_rings` | `remove` |
|-:|-:|-:|-:|-:|-:|
| 100 | 10 m² | 30 | 0.5 µs | under 0.1 µs | under 0.1 µs |
| 100 | 1 m² | 210 | 1.3 µs | 1.2 µs | 0.1 µs |
| 10,000 | 10 m² | 2,100 | 30 µs | 1 µs | under 0.1 µs |
| 10,000 | 1 m² | 22,000 | 0.13 ms | 0.14 ms | 0.1 µs |
| 1,000,000 | 10 m² | 210,000 | 15 ms | 0.5 ms | 0.1 µs |
| 1,000,000 | 1 m² | 2,100,000 | 65 ms | 75 ms | 1 µs |

Those are averages. The table sorts its robots by position, and sorts them again when several have moved about three quarters of `near`, so that tick takes two or three times as long. If robots move that far in every tick, 10,000 of them take about 0.35 ms. Numbers that are close together are quicker than scattered ones. bench/odd_loads.stet times cases like these.

Robots that you remove go on costing time for up to 64 ticks, and the last of those sorts the rest again. From then on, a tick takes at most twice as long as in a table that only ever had the rest, and usually no longer. test/lingering_costs.sh compares the two.

`set_ranges` takes constant time. After a real change, the next tick sorts the robots afresh, which for a million that stand still takes about four times as long as usual. From 100 ticks after a change, ticks are as quick as in a table that was made with those ranges, however many encounters the old ones opened. test/changed_ranges.stet and test/lingering_costs.sh compare the two.

If the number of open encounters falls by over a quarter, for any reason, and stays down for 64 ticks, the last of those lays the rest out afresh. That tick takes about 0.1 µs longer for each that's still open, which is 1 ms for the busy floor, or a quarter of a second for 2 million.

The table's hashes are fixed, so someone who chooses positions or numbers to defeat them can make a tick slow, though not wrong.

### What asking can cost at worst

**After any tick or removal, asking for the rings, the stuck robots or a plan can take time for the whole table, even if the answer is empty.** Each begins with the search for rings, and whichever you call first pays for it.

- **The search for rings** takes O(`max_robots` + open pairs) at worst. It starts from each encounter since the last search that may have closed a loop or broken one, and visits everyone that those robots wait on, however indirectly. It also goes over every ring that it keeps. After a tick, one new encounter near the back of a long queue is enough to take it down the whole queue. After a removal, so is a broken ring that waited on that queue. If `max_robots` such changes have piled up, it starts from every number. The first search after `reserve` counts every encounter as new. Asking again takes constant time until the next tick or removal.
- **`find_stuck` and `is_stuck`** add time for all the stuck robots and their pairs, once after each tick or removal, however little it changed.
- **`plan`** adds time for each robot that's backing off, and O(p log p) for the p pairs of all the robots in rings, however the loops overlap. It does that on every call, even if nothing has changed.

For a million robots with up to 2 million pairs, allow these times, after a tick or a removal alike. A line in which each waits on the next has no ring, and can still take about 25 ms for any of the three, or 0.2 s if it's shuffled.

| | Search for rings | Added for the stuck robots | Added for a plan |
|-|-:|-:|-:|
| Neighbors have close numbers | 0.1 s | 0.1 s | 1 s |
| Numbers are shuffled | 0.2 s | 0.2 s | 2.5 s |

test/large_deadlocks.stet has a million robots in a line, triangles, a loop, a queue, a ladder and packed grids. A caller who asks for none of this pays for no search, and only for its room. The stuck robots and the plan take 72 bytes for each robot, when the table is made or enlarged. In a large table that takes no memory until it's used.

## What's proved

These hold for any positions, ranges and order of calls, within the limits that are listed after them.

- **No beginning or ending is late.** After a tick that isn't refused, every two robots within `near` are in an encounter, so one of them is waiting. No two that are past `clear` are in one.
- **None is early or repeated.** A tick only begins an encounter for two robots in the table that are within `near` and aren't already in one together. It only ends one that's open and past `clear`. No event comes twice, and the endings come first.
- **The pairs change just as the events say.** So right of way and the start time stay fixed. A beginning has the tick's time, and the leader that your rule chose.
- **Removing a robot** ends all its pairs, with one ending for each, and leaves the others as they were. A robot that reuses its number inherits none.
- **`pair(a, b)` and `is_waiting` agree with `pairs()`,** whichever robot is named first, and `pairs()` lists each encounter once.
- **The rings are exactly the groups of robots that wait on one another,** with each robot listed once, however many changes come between searches, and whatever you do with what the table lends. That goes for every call of `rings()` that returns, so none is out of date. Asking for them changes no robot or encounter.
- **`leaders_of` and `yielders_to`** give just the robots that `pairs()` says, each once.
- **A robot is called stuck exactly when it's in a ring or waits, however indirectly, on a robot in one.** Every call of `stuck()` that returns lists just those, each once. Asking changes no robot, encounter or back-off.
- **After a plan, every loop of waiting has a robot backing off.** Each choice was the cheapest robot of a loop that had none at that point, and in a tie the highest number.
- **A robot backs off until a plan finds nobody waiting on it, or it's removed.** So each choice has at most one release. A robot that reuses its number starts free, and `backing_off()` lists each robot once.
- **A plan does just what it reports.** Its releases come before its choices, and none comes twice. It changes no robot or encounter.
- **A refused call changes no robot, encounter, ring or back-off,** and all of the above still holds afterward. `add` is refused just when the number is taken or too large, and `remove` just when it isn't in the table, and the refusal says why. A tick is refused with `:no_position` just when a robot has no position, and names the lowest such robot.
- **Each tick goes by the ranges that were last set,** or else those that the table was made with, and `ranges` reads back the same. No other call changes them, even a refused tick or `reserve`. Setting them changes no robot, encounter, ring, back-off or room, and setting the same ones changes nothing at all.
- **`reserve`** keeps every robot, pair and back-off, and gives the room that was asked for.
- **Only `new`, `reserve` and `list()` allocate or free memory,** of all that's listed under Calls. That's for a native build, and doesn't count your closures or copies that you keep.

The claims are in encounters.stet, and proved.stet ties them to what `tick`, `remove`, `with_rings` and `plan` return. They rest on proofs of the index, the chains, the searches for near pairs, rings and stuck robots, and the planner, whose lemmas are in src/proofs/.

### Where the proofs stop

- **Panics and endless loops.** The proofs are about calls that return, and don't show that every call does.
- **Refusals for room.** It isn't proved that a tick fails with `:too_many_pairs` only when room has really run out.
- **Rules that are checked on every call.** A tick panics if it would begin the same encounter twice, or one of a robot with itself. `rings()` and `stuck()` panic if their search has been left out. The proofs rely on those, and on a few such checks in the search for rings and in a plan.
- **Your rule and your costs.** The proofs let them give any answers, but use stand-ins that look each answer up in a list. If yours change something as they run, as drawing a random number does, it isn't proved that the leader is the one your rule chose, or that a plan chooses and releases as described.

## What's only tested

These are tested against a plain model in tests/model.tests, and by the tests beside each module. The built package also runs the busy floor beside a plain version, in test/busy_floor.stet, and a million robots go through layouts with known answers, in test/large_fleets.stet, test/large_deadlocks.stet, test/changed_ranges.stet and test/lingering_costs.sh.

- A tick is only refused with `:too_many_pairs` if it would leave more than `max_pairs` encounters.
- Calls finish, and none of the checks above fails.
- Your rule is asked just once for each encounter, and not in a refused tick.
- A plan asks each cost just once, and only of the robots that could be chosen. The same calls give the same plan.
- Assigning to the rings or the stuck list doesn't compile, and nor does keeping either past a tick. test/spoiled_answers.sh tries those, and leaves out the searches.
- From 100 ticks after a fleet is cut to 100, ticks take at most twice as long as in a table that only had those. From 100 ticks after a spell with wide ranges, they're within 10% of an unchanged table's, on the busy floor and for a million robots that stand still. For other pasts, the tests count a tick's work and don't time it.
- Ticks whose ranges are set each time take at most half as long again as usual, for a million robots that stand still. Reading a million stuck robots by index takes under half a second. The other times of plans and searches are printed, but not checked against the section on speed.
- A ring that's a single loop is listed in the order that its robots wait.
- Robots that are evenly numbered don't pile up in the index, and those that are a round distance apart are each compared with only a few others.

Indexes and sums that the compiler can't prove safe are checked at run time. So are the arguments' ranges: a call panics unless `1 <= near < clear < 2^31`, each capacity is from 0 to 2^30, and a ring's number is below `size`. `new` and `reserve` stop the program if the system won't give them the memory.
