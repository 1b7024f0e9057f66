// Runs the busy floor through the built package, beside a plain version that compares every two
// robots. It goes on for long enough that the table sorts its robots several times.

import encounters { Event, Pair, Position, Robot }
import /bench/floor { Floor, coin_toss, max_pairs, ranges, robot_count }
import /support/checks { check }
import /support/fixtures { table_of }

const ticks = 50

type Model { pairs: Map<(Robot, Robot), Pair> = Map() }

fn is_within(a: Position, b: Position, distance: Int) -> Bool {
  (dx, dy) = (Int(a.x) - Int(b.x), Int(a.y) - Int(b.y))
  dx * dx + dy * dy <= distance * distance
}

fn Model.end_where(edit self, is_over: fn(Pair) -> Bool) -> List<Event> {
  events = @pairs.values().filter(is_over).map(pair => Event.ended(pair))
  @pairs.retain((_, pair) => not is_over(pair))
  events
}

fn Model.tick(edit self, now: Int, positions: [Position]) -> List<Event> {
  var events = @end_where(pair => {
    not is_within(positions[pair.leader], positions[pair.yielder], ranges.clear)
  })

  for a in u32(0)..robot_count {
    for b in a + 1..robot_count {
      if not is_within(positions[a], positions[b], ranges.near) or @pairs.has((a, b)) { continue }
      (leader, yielder) = if coin_toss(now, a, b) { (a, b) } else { (b, a) }
      @pairs[(a, b)] = Pair { leader, yielder, started: now }
      events.push(:began(Pair { leader, yielder, started: now }))
    }
  }

  events
}

// Returns, for each robot, the robots that it waits on, directly or through others.
fn Model.awaited(self) -> List<Set<Robot>> {
  var leaders = List.filled(robot_count, List<Robot>())
  for _, pair in @pairs { leaders[pair.yielder].push(pair.leader) }
  leaders.map(first => {
    var awaited = Set<Robot>(), to_visit = copy first
    while to_visit.pop() is some(next) {
      if not awaited.has(next) { to_visit.extend(leaders[next]) }
      awaited.add(next)
    }

    awaited
  })
}

fn in_order(events: [Event]) -> List<(Bool, Robot, Robot, Int)> {
  events
    .map(event => match event {
      :began(pair) | :ended(pair) => (event is :began(_), pair.leader, pair.yielder, pair.started)
    })
    .sorted()
}

fn main() {
  var floor = Floor.new(), table = table_of(robot_count, max_pairs, ranges), model = Model {}
  for now in 0..ticks {
    floor.drive()
    events = in_order(table.tick(now, floor.positions, (a, b) => coin_toss(now, a, b)))
    check("tick {now}: events", events == in_order(model.tick(now, floor.positions)))
    awaited = model.awaited()
    waiting = List.filled_by(robot_count, robot => table.is_waiting(u32(robot)))
    check("tick {now}: waiting", waiting == awaited.map(robots => not robots.is_empty()))
    table.find_rings()
    rings = table.rings()
    for robot in u32(0)..robot_count {
      ring = rings.find(robot).map(number => rings.robots(number).sorted()) else []
      check(
        "tick {now}: rings",
        ring == awaited[robot].keys().filter(other => awaited[other].has(robot)).sorted(),
      )
    }

    leaver = u32(now * 7919 % robot_count)
    ended = model.end_where(pair => pair.leader == leaver or pair.yielder == leaver)
    check("tick {now}: removal", in_order(table.remove(leaver)) == in_order(ended))
    table.add(leaver)
  }
}
