// Finds the robots that are near each other, without comparing every two.
//
// The floor is cut into square cells at least `near` wide, so a robot's neighbors are in its own
// cell or the eight around it. Cells are hashed to buckets, and the robots are sorted by bucket.
// Only a cell's row is scrambled, so cells side by side get buckets side by side. Each robot then
// has two short runs of the sorted robots to look through: the rest of its cell with the cell to
// its right, and the three cells above. Its other neighbors find it from their side.

import ./geometry { Distance, Position, is_within }
import ./robots { Capacity, Robot }

// 2^64 divided by the golden ratio. Each row starts 0.618 of the way around the buckets from the
// last one.
const row_multiplier: u64 = 0x9e37_79b9_7f4a_7c15

// With 32 buckets or more, three rows in a line start over two buckets from each other. So two
// robots that are near each other can't meet in a second run, and be reported twice.
const min_bits = 5

// How many robots are compared at once. The lists of coordinates have this much padding at the end.
const lanes = 8

const batch_size = 128

type Batch { pairs: [(Robot, Robot); batch_size] = [(0, 0); batch_size], size: Size = 0 }

type Bits = Int where min_bits <= it <= 31

// Bucket b's robots are at starts[b]..starts[b + 1] in the three sorted lists.
pub type Grid { starts: List<u32>, robots: List<Robot>, xs: List<i32>, ys: List<i32> }

// How positions map to buckets. Multiplying by scale and dropping 32 bits stands in for dividing by
// the width of a cell.
type Layout { scale: u32, bits: Bits }

pub fn Grid.new(max_robots: Capacity) -> Grid {
  Grid {
    starts: List.filled((1 << bits_for(max_robots)) + 3, u32(0)),
    robots: List.filled(max_robots, u32(0)),
    xs: List.filled(max_robots + lanes, i32(0)),
    ys: List.filled(max_robots + lanes, i32(0)),
  }
}

// Gives visit every two of the robots that are within `near` of each other, once. They come in
// batches, so that visit can fetch what it needs for many of them at a time.
pub fn Grid.each_near_batch<E>(
  edit self,
  robots: [Robot],
  positions: [Position],
  near: Distance,
  visit: fn([(Robot, Robot)]) fails E,
) fails E {
  layout = Layout { scale: scale_for(near), bits: bits_for(robots.size) }
  @sort(layout, robots, positions)
  @sweep(layout, robots.size, near, visit)
}

simd fn Grid.sweep<E>(
  self,
  layout: Layout,
  count: Size,
  near: Distance,
  visit: fn([(Robot, Robot)]) fails E,
) fails E {
  var batch = Batch {}
  buckets = 1 << layout.bits
  for at in 0..count {
    column = cell_of(@xs[at], layout.scale)
    row = cell_of(@ys[at], layout.scale)
    own = layout.bucket(column, row)
    above = layout.bucket(column -% 1, row + 1)
    @scan(at, at + 1, @starts[own + 2], near, edit batch, visit)
    @scan(at, @starts[above], @starts[above + 3], near, edit batch, visit)

    // A run that passes the last bucket goes on from the first.
    if own + 2 > buckets {
      @scan(at, 0, @starts[own + 2 - buckets], near, edit batch, visit)
    }

    if above + 3 > buckets {
      @scan(at, 0, @starts[above + 3 - buckets], near, edit batch, visit)
    }
  }

  visit(batch.pairs[..batch.size])
}

// Adds the pairs that one robot makes with a run of others. Even an empty run gets one pass, since
// a branch on its length would be hard to predict.
inline fn Grid.scan<E>(
  self,
  at: Size,
  start: Size,
  end: Size,
  near: Distance,
  edit batch: Batch,
  visit: fn([(Robot, Robot)]) fails E,
) fails E {
  here = Position { x: @xs[at], y: @ys[at] }
  var from = start
  loop {
    var hits = @in_square(from, here, near) & ((u32(1) << min(end - from, lanes)) - 1)
    while hits != 0 {
      other = from + hits.trailing_zeros()
      hits &= hits - 1
      batch.pairs[batch.size] = (@robots[at], @robots[other])
      batch.size += Int(is_within(here, Position { x: @xs[other], y: @ys[other] }, near))
      if batch.size == batch_size {
        visit(batch.pairs)
        batch.size = 0
      }
    }

    from += lanes
    if from >= end { break }
  }
}

// Returns a bit for each of the next few robots, which is set if it's in the square that reaches
// `near` from the center. The square wraps around the floor's edges, so this only rules robots out.
inline fn Grid.in_square(self, from: Size, center: Position, near: Distance) -> u32 {
  xs = @xs[from..from + lanes]
  ys = @ys[from..from + lanes]
  var hits: u32 = 0
  for lane in 0..lanes {
    is_hit = is_in_band(xs[lane], center.x, near) & is_in_band(ys[lane], center.y, near)
    hits |= if is_hit { u32(1) << lane } else { 0 }
  }

  hits
}

inline fn is_in_band(coordinate: i32, center: i32, near: Distance) -> Bool {
  u32.wrap(coordinate) -% (u32.wrap(center) -% u32(near)) <= u32(2 * near)
}

// A counting sort by bucket. The starts past the last bucket are left at the end of the robots.
fn Grid.sort(edit self, layout: Layout, robots: [Robot], positions: [Position]) {
  edit starts = @starts[..(1 << layout.bits) + 3]
  starts.fill(0)
  for robot in robots { starts[layout.bucket_at(positions[robot])] += 1 }
  var total: u32 = 0
  for edit start in starts {
    total += start
    start = total
  }

  for robot in robots {
    position = positions[robot]
    edit start = starts[layout.bucket_at(position)]
    start -= 1
    @robots[start] = robot
    @xs[start] = position.x
    @ys[start] = position.y
  }
}

// There are at least two buckets for each robot.
fn bits_for(count: Capacity) -> Bits { max(u64(max(2 * count - 1, 0)).bit_width(), min_bits) }

// Rounding down makes a cell a little wider than `near`, and never narrower.
fn scale_for(near: Distance) -> u32 { u32(0xffff_ffff / near) }

inline fn cell_of(coordinate: i32, scale: u32) -> u64 {
  (u64(Int(coordinate) + (1 << 31)) * u64(scale)) >> 32
}

// Robots that are near each other are never more than one column or row apart.
pub proof fn neighbors_are_in_touching_cells(a: i32, b: i32, near: Distance) {
  require Int(b) - Int(a) <= near
  claim cell_of(b, scale_for(near)) <= cell_of(a, scale_for(near)) + 1
}

inline fn Layout.bucket(self, column: u64, row: u64) -> Int {
  Int((((row *% row_multiplier) >> (64 - @bits)) +% column) & ((u64(1) << @bits) - 1))
}

inline fn Layout.bucket_at(self, position: Position) -> Int {
  @bucket(cell_of(position.x, @scale), cell_of(position.y, @scale))
}
