// Finds the robots that are near each other, without comparing every two.
//
// The floor is cut into square cells at least `near` wide, so a robot's neighbors are in its own
// cell or the eight around it. Cells are hashed to buckets, and the robots are sorted by bucket.
// Only a cell's row is scrambled, so cells side by side get buckets side by side. Each robot then
// has two short runs of the sorted robots to look through: the rest of its cell with the cell to
// its right, and the three cells above. Its other neighbors find it from their side.

import ./geometry { Distance, Position, is_within }
import ./robots { Capacity, Robot }

// 2^64 divided by the golden ratio. Each row starts 0.618 of the way around the buckets from the
// last one.
const row_multiplier: u64 = 0x9e37_79b9_7f4a_7c15

// With 32 buckets or more, three rows in a line start over two buckets from each other. So two
// robots that are near each other can't meet in a second run, and be reported twice.
const min_bits = 5

type Bits = Int where min_bits <= it <= 31

// Bucket b's robots are at starts[b]..starts[b + 1] in the three sorted lists.
pub type Grid { starts: List<u32>, robots: List<Robot>, xs: List<i32>, ys: List<i32> }

// How positions map to buckets. Multiplying by scale and dropping 32 bits stands in for dividing by
// the width of a cell.
type Layout { scale: u32, bits: Bits }

pub fn Grid.new(max_robots: Capacity) -> Grid {
  Grid {
    starts: List.filled((1 << bits_for(max_robots)) + 3, u32(0)),
    robots: List.filled(max_robots, u32(0)),
    xs: List.filled(max_robots, i32(0)),
    ys: List.filled(max_robots, i32(0)),
  }
}

// Calls visit once for every two of the robots that are within `near` of each other.
pub fn Grid.each_near_pair<E>(
  edit self,
  robots: [Robot],
  positions: [Position],
  near: Distance,
  visit: fn(Robot, Robot) fails E,
) fails E {
  layout = Layout { scale: scale_for(near), bits: bits_for(robots.size) }
  @sort(layout, robots, positions)
  buckets = 1 << layout.bits
  for at in 0..robots.size {
    here = Position { x: @xs[at], y: @ys[at] }
    column = cell_of(here.x, layout.scale)
    row = cell_of(here.y, layout.scale)
    own = layout.bucket(column, row)
    above = layout.bucket(column -% 1, row + 1)
    @scan(at, at + 1, @starts[own + 2], near, visit)
    @scan(at, @starts[above], @starts[above + 3], near, visit)

    // A run that passes the last bucket goes on from the first.
    if own + 2 > buckets { @scan(at, 0, @starts[own + 2 - buckets], near, visit) }
    if above + 3 > buckets { @scan(at, 0, @starts[above + 3 - buckets], near, visit) }
  }
}

inline fn Grid.scan<E>(
  self,
  at: Int,
  from: Int,
  to: Int,
  near: Distance,
  visit: fn(Robot, Robot) fails E,
) fails E {
  here = Position { x: @xs[at], y: @ys[at] }
  for other in from..to {
    if is_within(here, Position { x: @xs[other], y: @ys[other] }, near) {
      visit(@robots[at], @robots[other])
    }
  }
}

// A counting sort by bucket. The starts past the last bucket are left at the end of the robots.
fn Grid.sort(edit self, layout: Layout, robots: [Robot], positions: [Position]) {
  edit starts = @starts[..(1 << layout.bits) + 3]
  starts.fill(0)
  for robot in robots { starts[layout.bucket_at(positions[robot])] += 1 }
  var total: u32 = 0
  for edit start in starts {
    total += start
    start = total
  }

  for robot in robots {
    position = positions[robot]
    edit start = starts[layout.bucket_at(position)]
    start -= 1
    @robots[start] = robot
    @xs[start] = position.x
    @ys[start] = position.y
  }
}

// There are at least two buckets for each robot.
fn bits_for(count: Capacity) -> Bits { max(u64(max(2 * count - 1, 0)).bit_width(), min_bits) }

// Rounding down makes a cell a little wider than `near`, and never narrower.
fn scale_for(near: Distance) -> u32 { u32(0xffff_ffff / near) }

inline fn cell_of(coordinate: i32, scale: u32) -> u64 {
  (u64(Int(coordinate) + (1 << 31)) * u64(scale)) >> 32
}

inline fn Layout.bucket(self, column: u64, row: u64) -> Int {
  Int((((row *% row_multiplier) >> (64 - @bits)) +% column) & ((u64(1) << @bits) - 1))
}

inline fn Layout.bucket_at(self, position: Position) -> Int {
  @bucket(cell_of(position.x, @scale), cell_of(position.y, @scale))
}
