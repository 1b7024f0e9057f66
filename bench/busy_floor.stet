// Times ten minutes of a busy floor, as a control loop would use the table.

import io
import ./floor { Floor, coin_toss, max_pairs, ranges, robot_count }
import /support/fixtures { table_of }

const ticks = 12_000

type Totals {
  pairs: Int = 0,
  events: Int = 0,
  event_sum: Int = 0,
  rings: Int = 0,
  in_rings: Int = 0,
  ring_sum: Int = 0,
  waiting: Int = 0,
  removed_pairs: Int = 0,
}

table Part {
  driving
  tick
  events
  rings
  reading_rings
  is_waiting
  remove_and_add
}

type Stopwatch { last: MonotonicTime, spent: List<Duration> }

fn Stopwatch.charge(edit self, part: Part) {
  now = Clock.monotonic()
  @spent[Int(part)] += now - @last
  @last = now
}

fn main() {
  var floor = Floor.new(), table = table_of(robot_count, max_pairs, ranges), totals = Totals {}
  var watch = Stopwatch { last: Clock.monotonic(), spent: List.filled(Part.all.size, 0s) }
  for now in 0..ticks {
    floor.drive()
    watch.charge(:driving)
    events = table.tick(now, floor.positions, (a, b) => coin_toss(now, a, b))
    watch.charge(:tick)
    totals.events += events.size
    for event in events {
      totals.event_sum += match event {
        :began(pair) => Int(pair.leader)
        :ended(pair) => Int(pair.yielder) + now - pair.started
      }
    }

    totals.pairs += table.pairs().size
    watch.charge(:events)
    table.find_rings()
    rings = table.rings()
    watch.charge(:rings)
    totals.rings += rings.size
    for ring in 0..rings.size {
      robots = rings.robots(ring)
      totals.in_rings += robots.size
      totals.ring_sum += robots.size * robots.sum(robot => Int(robot))
    }

    watch.charge(:reading_rings)
    var waiting = 0
    for robot in u32(0)..robot_count { waiting += Int(table.is_waiting(robot)) }
    totals.waiting += waiting
    watch.charge(:is_waiting)
    leaver = u32(now * 7919 % robot_count)
    totals.removed_pairs += table.remove(leaver).size
    table.add(leaver)
    watch.charge(:remove_and_add)
  }

  Console.print("Each tick: {totals.pairs / ticks} pairs, {totals.events / ticks} events")
  Console.print("and {totals.in_rings / ticks} robots in {totals.rings / ticks} rings")
  Console.print(
    "Sums: {totals.event_sum} {totals.ring_sum} {totals.waiting} {totals.removed_pairs}"
  )
  for part in Part.all {
    micros = watch.spent[Int(part)].float_seconds() * 1e6 / F64(ticks)
    io.print_error("{part.name.pad_end(16)}{micros.to_fixed(1).pad_start(7)} us")
  }
}
