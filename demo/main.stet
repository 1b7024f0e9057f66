// Four tray robots reach a crossing together. Each gives way to the one on its right, so they all
// stop. The table plans for one of them to back off, and they get through. Distances are in
// millimeters.

import encounters { Event, Position, Ranges, Rings, Robot, Table }

const ranges = Ranges { near: 2000, clear: 2400 }
const speed: i32 = 100
const lane_offset: i32 = 400
const corridor_length: i32 = 3000

// A robot's number is its place here. Each has the next one coming from its right.
const carts = [
  Cart { tray: "Soup", heading_x: 0, heading_y: 1 },
  Cart { tray: "Salad", heading_x: -1, heading_y: 0 },
  Cart { tray: "Pasta", heading_x: 0, heading_y: -1 },
  Cart { tray: "Cake", heading_x: 1, heading_y: 0 },
]

type Cart { tray: Str, heading_x: i32, heading_y: i32 }

// A cart keeps to the right of its corridor. Its progress is 0 in the middle of the crossing.
fn Cart.position(self, progress: i32) -> Position {
  Position {
    x: @heading_x * progress + @heading_y * lane_offset,
    y: @heading_y * progress - @heading_x * lane_offset,
  }
}

// Whoever is further along goes first. In a tie, it's the one that comes from the other's right.
fn goes_first(a: Robot, b: Robot, progress: [i32]) -> Bool {
  if progress[a] != progress[b] { return progress[a] > progress[b] }
  carts[a].heading_x * carts[b].heading_y <= carts[a].heading_y * carts[b].heading_x
}

// The table's order of endings, and of beginnings, means nothing, so they're told by yielder.
fn telling_order(event: Event) -> (Int, Robot) {
  match event {
    :ended(pair) => (0, pair.yielder)
    :began(pair) => (1, pair.yielder)
  }
}

fn report(now: Int, events: [Event]) {
  for event in events.sorted_by(telling_order) {
    match event {
      :began(pair) => say(now, "{carts[pair.yielder].tray} waits for {carts[pair.leader].tray}")
      :ended(pair) => {
        waited = (now - pair.started).with_noun("tick", "ticks")
        say(now, "{carts[pair.yielder].tray} is clear of {carts[pair.leader].tray} after {waited}")
      }
    }
  }
}

// A ring may be listed from any of its robots, so it's told from the one that backs off.
fn report_choice(now: Int, chosen: Robot, rings: Rings) {
  var ring = copy rings.robots(rings.find(chosen) else panic("a chosen robot is in a ring"))
  ring.rotate_left(ring.find(chosen) else panic("a robot is in its own ring"))
  trays = ring.map(robot => carts[robot].tray).join(", ")
  say(now, "RING of {trays}: {carts[chosen].tray} backs off")
}

fn say(now: Int, news: Str) { Console.print("{now.text().pad_start(3)}  {news}") }

fn main() {
  var table = Table.new(ranges, max_robots: carts.size, max_pairs: 6)
  var progress = [-corridor_length; 4], positions = [Position { x: 0, y: 0 }; 4]
  var delivered = 0, now = 0
  for robot in 0..carts.size { table.add(u32(robot)) }
  while delivered < carts.size {
    for robot, cart in carts { positions[robot] = cart.position(progress[robot]) }
    report(now, table.tick(now, positions, (a, b) => goes_first(a, b, progress)))

    // Right of way never changes, so the way out of a ring is to end an encounter. Backing off
    // costs every cart the same, so the plan chooses the highest number.
    for decision in copy table.plan(_ => 0) {
      if decision is :chosen(robot) { table.with_rings(rings => report_choice(now, robot, rings)) }
    }

    for robot in u32(0)..u32(carts.size) {
      if not table.has(robot) { continue }
      if table.is_backing_off(robot) {
        progress[robot] -= speed
      } else if progress[robot] >= corridor_length {
        say(now, "{carts[robot].tray} is delivered")
        report(now, table.remove(robot))
        delivered += 1
      } else if not table.is_waiting(robot) {
        progress[robot] += speed
      }
    }

    now += 1
  }
}
