# encounters

Robots dither if they decide afresh who should yield every time they look around. This Stet package decides once. You give its table the robots' positions each tick, and it tells you which encounters have begun and ended. Right of way holds from the moment that two robots meet until they're clearly apart. The table can also find robots that are deadlocked, and plan who should back off.

## A first program

Add the package to your program with `stet add PATH/TO/THIS/FOLDER fleet/encounters`. Then put this in src/main.stet, and run it with `stet run src/main.stet`.

```stet
import fleet/encounters { Position, Ranges, Table }

fn main() {
  // An encounter begins at 1000 mm or less, and ends past 1500 mm.
  var table = Table.new(Ranges { near: 1000, clear: 1500 }, max_robots: 16, max_pairs: 120)
  table.add(0)
  table.add(1)
  for now, gap in [i32(1200), 990, 1010, 980, 1600] {
    positions = [Position { x: 0, y: 0 }, Position { x: gap, y: 0 }]  // Robot n's is at [n].

    // The closure says whether a goes before b.
    for event in table.tick(now, positions, (a, b) => a < b) {
      match event {
        :began(pair) => Console.print("{now}: {pair.yielder} waits for {pair.leader}")
        :ended(pair) => Console.print("{now}: the encounter from tick {pair.started} is over")
      }
    }
  }
}
```
```text
1: 1 waits for 0
4: the encounter from tick 1 is over
```

You choose the robots' numbers and the rule for right of way. The table asks that rule once for each encounter, with the lower number first. In your control loop, stop each robot for which `table.is_waiting(robot)` is true, and call `remove(robot)` when one leaves the floor.

`set_ranges` changes the ranges at any time, and an open encounter then lasts until a tick finds it past the new `clear`. [docs/calls.md](docs/calls.md) lists every call. Events and lists are borrowed from the table, so use or copy them before you next change it or search it.

## Deadlocks

A *ring* is a group of robots that all wait on one another, and a robot is *stuck* if it's in a ring or waits on one, however indirectly. Call `find_rings()` and then `rings()`, or `find_stuck()` and then `stuck()`.

**If you leave out the search, `rings()` or `stuck()` panics,** so that you never get an answer that's out of date. A new table needs the search, and so does one that has since been ticked, had a robot removed or been made larger, even if no ring changed.

`plan(cost)` first releases each robot that's backing off and that nobody now waits on. Then, while some loop of waiting has no robot backing off, it chooses that loop's cheapest robot, or in a tie its highest number. That needn't be the fewest robots that would do.

**A plan can't promise a clear floor,** since it's you who moves the robots. A ring lasts until one of its robots really gets clear or is removed. A robot that has no room to back into stays stuck, and one that moves may form a new ring. [docs/deadlocks.md](docs/deadlocks.md) has examples and a demo.

## Limits

- Positions are pairs of `i32` and times are `Int`, in any units.
- A call panics unless `1 <= near < clear < 2^31`, `max_robots` and `max_pairs` are each from 0 to 2^30, and a ring's number is below the rings' `size`.
- `add` is refused if the number is taken or isn't below `max_robots`, and `remove` if it isn't in the table. A tick is refused with `:no_position` if a robot has no position, and names the lowest such robot.
- A tick that would leave more than `max_pairs` encounters is refused with `:too_many_pairs`, as may happen after you widen the ranges. Call `reserve`, and repeat the tick before any robot moves. A table for n robots never needs room for more than n(n - 1)/2.
- `new` and `reserve` stop the program if the system won't give them the memory.

## What it costs

On a busy floor of 10,000 robots, a tick takes about 37 µs, and finding the rings takes about 26 µs. [docs/speed.md](docs/speed.md) has the measurements and the other cases.

- **Grow a table by doubling,** since `reserve` builds it again. Reaching 10,000 robots and 5,000 encounters one at a time took 2.7 s, against 6 ms by doubling.
- **Little room for encounters can slow ticks, even with none open.** For 10,000 parked robots 1050 apart, with `near` at 1000, a tick took 68 µs with room for 100, and 24 µs with room for 10,000.
- **Asking for the rings, the stuck robots or a plan can take time for the whole table,** after any tick or removal, even if the answer is empty. The searches take O(`max_robots` + open pairs) at worst, and every plan adds O(p log p) for the p pairs of the robots in rings. For a million robots with 2 million pairs, allow 0.2 s for the rings, 0.2 s more for the stuck robots, and 2.5 s more for a plan.
- **The table's hashes are fixed,** so someone who chooses positions or numbers to defeat them can make a tick slow, though not wrong.

## What's proved

These hold for any positions, ranges and order of calls within the limits. The claims are in encounters.stet and proved.stet, and `stet prove` checks them.

- **Encounters begin and end on time.** A tick that isn't refused begins one for just those robots that are within `near` and don't have one together, and ends just those that are past `clear`. It goes by the ranges that were last set. No event comes twice, and the endings come first.
- **The pairs change just as the events say,** so right of way and the start time stay fixed. A beginning has the tick's time, and the leader that your rule chose.
- **Removing a robot ends all its pairs and no others.** A robot that reuses its number inherits no encounter or back-off.
- **The table's answers agree.** `pair`, `is_waiting`, `leaders_of` and `yielders_to` all match `pairs()`. The rings and the stuck robots are exactly as described above, and are never out of date. No list has an entry twice.
- **A plan releases and chooses as described above, and does just what it reports.** Afterward every loop of waiting has a robot backing off. A robot only stops backing off when a plan releases it or it's removed.
- **Other calls lose nothing.** Searches, plans, `set_ranges` and `reserve` change no robot or encounter, and `reserve` gives the room that you ask for. Setting the same ranges again changes nothing at all.
- **A refused call changes no robot, encounter or back-off.** Apart from `:too_many_pairs`, each refusal comes just when the limits above say.
- **Only `new` and `reserve` allocate or free memory** in a native build, apart from your own closures and any lists or copies that you make.

The proofs are about calls that return, and don't show that every call does. They rely on a few rules that are checked on every call, such as that a search hasn't been left out and that no encounter begins twice. Indexes and sums that the compiler can't prove safe are checked too. If your rule or your costs change something as they run, as drawing a random number does, it isn't proved that the leader is the one you chose, or that a plan chooses and releases as described.

## What's only tested

`stet test --scripts` runs the table beside plain models, and takes a million robots through layouts whose answers are known. These things are tested, and not proved.

- Calls finish, and none of the table's own checks fails.
- A tick is only refused with `:too_many_pairs` when room has really run out.
- Your rule is asked just once for each encounter, and never in a refused tick. A plan asks for a cost just once for each robot that's in a ring and isn't backing off, and the same calls give the same plan.
- A ring that's a single loop is listed in the order that its robots wait.
- The compiler refuses code that assigns to the rings or the stuck list, or that keeps either past a tick.
- From 100 ticks after a fleet is cut to 100 robots, ticks take at most twice as long as in a table that only had those. From 100 ticks after a spell with wide ranges, they take at most 10% longer than in an unchanged table.
- For a million parked robots, setting the same ranges before each tick adds at most half to its time. Reading a million stuck robots by index takes under half a second.
- Evenly numbered or evenly spaced robots don't pile up in the hashes.

The other times on this page were measured, but no test checks them.
