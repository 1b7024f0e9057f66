// Times the table on fleets of several sizes. Robots drive straight across a square floor and
// bounce off its walls, at 1 m/s and 20 ticks a second. Distances are in millimeters.

import encounters { Position }
import math { tau }
import random
import /support/fixtures { table_of }

const step_length = 50.0
const warm_up_ticks = 40

type Fleet { side: i32, positions: List<Position>, steps: List<Position> }

fn Fleet.new(count: Int, square_meters_each: F64) -> Fleet {
  var rng = random.new(1)
  side = whole((F64(count) * square_meters_each).sqrt() * 1000.0)
  positions =
    List.filled_by(count, _ => Position { x: i32(rng.below(side)), y: i32(rng.below(side)) })
  steps = List.filled_by(count, _ => {
    heading = rng.float() * tau
    Position { x: whole(heading.cos() * step_length), y: whole(heading.sin() * step_length) }
  })

  Fleet { side, positions, steps }
}

fn whole(x: F64) -> i32 { i32(x.to_int() else panic("a length is finite")) }

fn Fleet.drive(edit self) {
  for robot, edit position in @positions {
    edit step = @steps[robot]
    if not 0 <= position.x + step.x < @side { step.x = -step.x }
    if not 0 <= position.y + step.y < @side { step.y = -step.y }
    position = Position { x: position.x + step.x, y: position.y + step.y }
  }
}

fn measure(count: Int, square_meters_each: F64) {
  var fleet = Fleet.new(count, square_meters_each), table = table_of(count, 4 * count)
  var coin = random.new(2), ticking = 0s, searching = 0s, events = 0
  ticks = max(5_000_000 / count, 10)
  for now in -warm_up_ticks..ticks {
    fleet.drive()
    start = Clock.monotonic()
    happened = table.tick(now, fleet.positions, (_, _) => coin.chance(0.5)).size
    ticked = Clock.monotonic()
    table.find_rings()
    if now < 0 { continue }
    searching += Clock.monotonic() - ticked
    ticking += ticked - start
    events += happened
  }

  pairs = table.pairs().size
  in_rings = table.rings().all_robots().size
  start = Clock.monotonic()
  for robot in 0..count { _ = table.remove(u32(robot)) }
  removing = Clock.monotonic() - start
  print_row([
    count.with_commas(),
    "{square_meters_each}",
    pairs.with_commas(),
    (events / ticks).with_commas(),
    in_rings.with_commas(),
    micros_each(ticking, ticks),
    micros_each(searching, ticks),
    micros_each(removing, count),
  ])
}

fn micros_each(total: Duration, count: Int) -> Text {
  (total.float_seconds() * 1e6 / F64(count)).to_fixed(2)
}

fn print_row(cells: [Text]) {
  Console.print(cells.map(cell => cell.pad_start(12)).join(""))
}

fn main() {
  print_row([
    "robots", "m2 each", "pairs", "events", "in rings", "tick, us", "rings, us", "remove, us",
  ])
  for count in [100, 10_000, 100_000, 1_000_000] {
    for square_meters_each in [10.0, 1.0] { measure(count, square_meters_each) }
  }
}
