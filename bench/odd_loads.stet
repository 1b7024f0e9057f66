// Times loads that are unlike a busy floor, and in which little carries over from tick to tick.
// Each also prints a sum of its answers that doesn't depend on their order, to compare builds by.

import encounters { Position, Ranges, Table }
import random

// Robots shuffle about at random, starting in a square.
type Load {
  name: Str,
  robots: Int = 10_000,
  ticks: Int = 500,
  side: Int = 200_000,
  step: Int = 50,
  ranges: Ranges = Ranges { near: 1000, clear: 1500 },
  max_pairs: Int = 40_000,
  // The gap between one robot's number and the next.
  numbering: Int = 1,
  // How many robots jump to anywhere in the square on each tick.
  jumpers: Int = 0,
  has_outlier: Bool = false,
}

const loads = [
  Load { name: "tiny", robots: 4, ticks: 500_000, side: 3000, step: 2, max_pairs: 6 },
  Load { name: "tiny and fast", robots: 4, ticks: 500_000, side: 3000, jumpers: 4, max_pairs: 6 },
  Load { name: "parked", step: 0 },
  Load { name: "fast", step: 900 },
  Load { name: "one jumper", jumpers: 1 },
  Load { name: "all jump", jumpers: 20_000 },
  Load { name: "one far away", has_outlier: true },
  Load { name: "sparse numbers", robots: 1000, side: 60_000, numbering: 1000 },
  Load { name: "wide clear", ranges: Ranges { near: 1000, clear: 100_000 } },
  Load {
    name: "micrometers",
    side: 200_000_000,
    step: 50_000,
    ranges: Ranges { near: 1_000_000, clear: 1_500_000 },
  },
  Load { name: "a heap", robots: 500, side: 2000, max_pairs: 125_000 },
]

fn measure(load: Load) {
  numbers = load.robots * load.numbering
  var rng = random.new(1), table = Table.new(load.ranges, numbers, load.max_pairs)
  var positions = List.filled_by(numbers, _ => anywhere(edit rng, load.side)), spent = 0s, sum = 0
  for robot in 0..numbers by load.numbering { table.add(u32(robot)) }
  for now in 0..load.ticks {
    for robot in 0..numbers by load.numbering {
      positions[robot].x += i32(rng.between(-load.step, load.step))
      positions[robot].y += i32(rng.between(-load.step, load.step))
    }

    for _ in 0..load.jumpers {
      positions[rng.below(load.robots) * load.numbering] = anywhere(edit rng, load.side)
    }

    if load.has_outlier {
      positions[0] = Position { x: i32.max_value() / 2, y: i32.min_value() / 2 }
    }

    start = Clock.monotonic()
    sum += table.tick(now, positions, (a, b) => (now + Int(a) * 3 + Int(b) * 5) % 7 < 3).size
    sum += table.with_rings(rings => rings.size + rings.all_robots().size)
    spent += Clock.monotonic() - start
  }

  sum += table.pairs().sum(pair => Int(pair.leader) + pair.started)
  micros = (spent.float_seconds() * 1e6 / F64(load.ticks)).to_fixed(2)
  Console.print("{load.name.pad_end(16)}{micros.pad_start(9)} us{sum.text().pad_start(12)}")
}

fn anywhere(edit rng: random.Rng, side: Int) -> Position {
  Position { x: i32(rng.below(side)), y: i32(rng.below(side)) }
}

fn main() {
  for load in loads { measure(load) }
}
