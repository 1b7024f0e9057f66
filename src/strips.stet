// Sorts the robots so that any two within `reach` of each other come close together in one list.
//
// The floor is cut into horizontal strips, and each strip into narrow columns. A robot has an entry
// in its own strip, and if it's within reach of the strip below, a ghost entry there too. So any
// two that are within reach along both axes share a strip, and are only a few columns apart in it.

part proofs/layout

import cpu/simd
import cpu/simd512
import ./geometry { Position, is_in_square }
import ./packing { bits_where, lanes }
import ./robots { Capacity, Fleet, Robot, block_size, bits_of }
import ./room { room_for_numbers }

// An entry is a robot's number, with two flags above it.
pub type Entry = u32

const in_odd_strip: u32 = 1 << 30
const is_ghost: u32 = 1 << 31

pub inline fn robot_of(entry: Entry) -> Robot { entry & (in_odd_strip - 1) }

// Two robots that are within reach can have four pairs of entries, and this is true for just one:
// the one in which both are in the same strip, and that strip is home to at least one of them.
pub inline fn is_their_meeting(a: Entry, b: Entry) -> Bool {
  ((a ^ b) & in_odd_strip) | (a & b & is_ghost) == 0
}

pub inline fn are_ghosts(a: Entry, b: Entry) -> Bool { a & b & is_ghost != 0 }

pub type Reach = Int where 1 <= it < 1 << 32

// 2^32 divided by the golden ratio. When strips are hashed, each starts 0.618 of the way around the
// buckets from the last one.
const golden: u32 = 0x9e37_79b9

pub type Strips {
  reach: Reach,
  // Where each bucket's entries end.
  ends: List<u32>,
  pub readonly entries: List<Entry>,
  pub readonly size: Size,
  // For each row of `lanes` entries, how far ahead of itself any of them has to look.
  pub readonly depths: List<u32>,
}

type Shift = Int where 0 <= it < 32

// How positions map to buckets, each of which is a column of a strip. If the box around the fleet
// has too many of those, the strips are hashed, and may overlap or wrap around the buckets.
type Layout {
  column_shift: Shift,
  strip_shift: Shift,
  // A robot has a ghost if it's at most this far from the bottom of its strip.
  ghost_height: u32,
  span: u32,
  buckets: Size,
  stride: u32,
  hash_shift: Shift,
  origin: u32,
  mask: u32,
}

// The entries' list is a whole number of rows, and its last row is only there to be looked ahead
// to.
pub fn room_for_entries(max_robots: Capacity) -> Size {
  (2 * max_robots).round_up(lanes) + 2 * lanes
}

pub fn Strips.new(reach: Reach, max_robots: Capacity) -> Strips {
  Strips {
    reach,
    ends: room_for_numbers(max_buckets(max_robots)),
    entries: room_for_numbers(room_for_entries(max_robots)),
    size: 0,
    depths: List.filled(room_for_entries(max_robots) / lanes, u32(0)),
  }
}

// It's a power of two that's more than the number of entries, so some bucket is always empty.
fn max_buckets(robots: Size) -> Size { 1 << u64(2 * robots + 32).bit_width() }

pub fn Strips.rows(self) -> Size { @size.ceil_div(lanes) }

// `positions` has to cover the fleet's blocks in full. `scratch` is as long as the entries' list.
pub simd fn Strips.sort(edit self, fleet: Fleet, positions: [Position], edit scratch: [u32]) {
  simd512.enable()
  (low, high) = corners_of(fleet, positions)
  layout = layout_for(@reach, fleet.size, low, high)
  edit ends = @ends[..layout.buckets]
  ends.fill(0)
  layout.each_entry(fleet, positions, (_, bucket) => { ends[bucket] += 1 })

  // The list starts after an empty bucket, so no robot has to look from its end back to its start.
  first = (ends.find_last(0) else panic("a bucket is empty")) + 1
  @size = count_to_starts(edit ends[..first], count_to_starts(edit ends[first..], 0))
  layout.each_entry(fleet, positions, (entry, bucket) => {
    at = ends[bucket]
    ends[bucket] = at + 1
    @entries[at] = entry
    scratch[at] = bucket
  })

  scratch[@size..@size + lanes].fill(0)
  measure_depths(layout, ends, scratch, edit @depths[..@rows()])
}

// Replaces each bucket's count by where it starts, and returns where the last one ends.
inline fn count_to_starts(edit counts: [u32], start: u32) -> u32 {
  var total = start
  for edit count in counts { total += replace(edit count, total) }
  total
}

simd fn measure_depths(layout: Layout, ends: [u32], buckets: [u32], edit depths: [u32]) {
  require 0 < ends.size <= 1 << 32

  simd512.enable()
  simd.enable_gathers()
  for row, edit depth in depths {
    own = buckets[row * lanes..row * lanes + lanes]
    var last = [u32(0); lanes], end = [u32(0); lanes], deepest: u32 = 0
    for k in 0..lanes { last[k] = (own[k] +% layout.span) & layout.mask }
    for k in 0..lanes { end[k] = ends[last[k]] }
    next = u32(row * lanes + 1)
    for k in 0..lanes {
      deepest = max(deepest, max(end[k], next +% u32(k)) -% (next +% u32(k)))
    }

    depth = deepest
  }
}

// Coordinates are moved up by 2^31, so that they're never negative.
inline fn unsigned(coordinate: i32) -> u32 {
  claim result == coordinate + (1 << 31)

  u32.wrap(coordinate) ^ (1 << 31)
}

// Robots that are within reach are never more than a span of columns apart.
pub proof fn neighbors_are_within_a_span(a: i32, b: i32, reach: Reach, shift: Shift) {
  require Int(b) - Int(a) <= reach
  claim Int(unsigned(b) >> shift) <= Int(unsigned(a) >> shift) + span_for(reach, shift)
}

fn span_for(reach: Reach, column_shift: Shift) -> Int { reach.ceil_div(1 << column_shift) }

// Picks the narrowest columns that the buckets have room for, from about an eighth of the reach up.
fn layout_for(reach: Reach, robots: Size, low: Position, high: Position) -> Layout {
  claim result.is_made_for(reach, low, high)

  bits = u64(reach - 1).bit_width()
  buckets = max_buckets(robots)

  // Its columns are as wide as the reach, so that one empty bucket is a whole span.
  hashed = Layout {
    column_shift: min(bits, 31),
    strip_shift: min(bits + 1, 31),
    ghost_height: u32(reach - 1),
    span: 1,
    buckets,
    stride: golden,
    hash_shift: 32 - u64(buckets - 1).bit_width(),
    origin: 0,
    mask: u32(buckets - 1),
  }

  if robots == 0 { return hashed }

  // There's a spare strip for the lowest ghosts, and an empty span of columns after each strip.
  bottom = Int(unsigned(low.y) >> hashed.strip_shift) - 1
  strips = Int(unsigned(high.y) >> hashed.strip_shift) - bottom + 1
  for column_shift in max(bits - 3, 0)..=hashed.column_shift {
    span = span_for(reach, column_shift)
    left = unsigned(low.x) >> column_shift
    stride = Int(unsigned(high.x) >> column_shift) - left + 1 + span
    if stride > buckets / strips { continue }
    return Layout {
      ..hashed,
      column_shift,
      span: u32(span),
      buckets: strips * stride,
      stride: u32(stride),
      hash_shift: 0,
      origin: u32.wrap(bottom * stride + left),
      mask: u32.max_value(),
    }
  }

  hashed
}

// Returns the lowest and highest corners of the box around the fleet.
inline fn corners_of(fleet: Fleet, positions: [Position]) -> (Position, Position) {
  claim every robot: Robot {
    if fleet.has(robot) {
      robot < positions.size and is_in_box(positions[robot], result.0, result.1)
    }
  }

  var low = Position { x: i32.max_value(), y: i32.max_value() }
  var high = Position { x: i32.min_value(), y: i32.min_value() }
  for turn, block in fleet.blocks() {
    invariant every robot: Robot {
      if fleet.has(robot) and fleet.is_before(robot, turn) {
        robot < positions.size and is_in_box(positions[robot], low, high)
      }
    }

    row = positions[Int(block) * block_size..Int(block) * block_size + block_size]
    (low, high) = widened(low, high, fleet.bits[block], row)
  }

  (low, high)
}

// Returns the corners of the box around a smaller box and a block's robots.
inline fn widened(
  low: Position,
  high: Position,
  present: u64,
  row: [Position],
) -> (Position, Position) {
  claim result.0.x <= low.x, result.0.y <= low.y, high.x <= result.1.x, high.y <= result.1.y
  claim every k, position in row {
    if has_bit(present, k) { is_in_box(position, result.0, result.1) }
  }

  var left = low.x, bottom = low.y, right = high.x, top = high.y
  if present == u64.max_value() {
    for at, position in row {
      invariant left <= low.x, bottom <= low.y, high.x <= right, high.y <= top
      invariant every earlier in row[..at] {
        left <= earlier.x <= right and bottom <= earlier.y <= top
      }

      (left, right) = (min(left, position.x), max(right, position.x))
      (bottom, top) = (min(bottom, position.y), max(top, position.y))
    }
  } else {
    for lane in bits_of(present) {
      invariant _rest.word == present,
        left <= low.x,
        bottom <= low.y,
        high.x <= right,
        high.y <= top
      invariant every k, earlier in row {
        if has_bit(present, k) and k < _rest.position() {
          left <= earlier.x <= right and bottom <= earlier.y <= top
        }
      }

      (left, right) = (min(left, row[lane].x), max(right, row[lane].x))
      (bottom, top) = (min(bottom, row[lane].y), max(top, row[lane].y))
    }
  }

  (Position { x: left, y: bottom }, Position { x: right, y: top })
}

inline fn Layout.bucket(self, column: u32, strip: u32) -> u32 {
  (((strip *% @stride) >> @hash_shift) +% column -% @origin) & @mask
}

inline fn Layout.each_entry(self, fleet: Fleet, positions: [Position], visit: fn(Entry, u32)) {
  var entries = [u32(0); block_size], homes = [u32(0); block_size], below = [u32(0); block_size]
  var heights = [u32(0); block_size]
  for block in fleet.blocks() {
    row = positions[Int(block) * block_size..Int(block) * block_size + block_size]
    for k in 0..block_size {
      column = unsigned(row[k].x) >> @column_shift
      strip = unsigned(row[k].y) >> @strip_shift
      entries[k] = (block *% block_size +% u32(k)) | ((strip & 1) <<% 30)
      homes[k] = @bucket(column, strip)
      below[k] = @bucket(column, strip -% 1)
      heights[k] = if strip == 0 {
        u32.max_value()
      } else {
        unsigned(row[k].y) -% (strip <<% @strip_shift)
      }
    }

    ghosts = bits_where(k => heights[k] <= @ghost_height)
    for k in bits_of(fleet.bits[block]) { visit(entries[k], homes[k]) }
    for k in bits_of(fleet.bits[block] & ghosts) {
      visit(entries[k] ^ (in_odd_strip | is_ghost), below[k])
    }
  }
}

// The claims above are written in these terms.

spec fn is_in_box(position: Position, low: Position, high: Position) -> Bool {
  low.x <= position.x <= high.x and low.y <= position.y <= high.y
}

// Which strip or column a coordinate is in.
spec fn cell(coordinate: i32, shift: Shift) -> u32 { unsigned(coordinate) >> shift }

spec fn Layout.is_made_for(self, reach: Reach, low: Position, high: Position) -> Bool {
  @ghost_height == reach - 1
    and (reach <= 1 << @strip_shift or @strip_shift == 31)
    and @span >= 1
    and (@span == span_for(reach, @column_shift)
      or (@span == 1 and (reach <= 1 << @column_shift or @column_shift == 31)))
    and (@is_hashed() or @is_plain(low, high))
}

spec fn Layout.is_hashed(self) -> Bool {
  @span == 1 and @mask == @buckets - 1 and any bits in 0..33 { @buckets == 1 << bits }
}

spec fn Layout.is_plain(self, low: Position, high: Position) -> Bool {
  bottom = Int(cell(low.y, @strip_shift)) - 1
  left = cell(low.x, @column_shift)
  @hash_shift == 0
    and @mask == u32.max_value()
    and @buckets <= 1 << 32
    and @stride == cell(high.x, @column_shift) - left + 1 + @span
    and @buckets == (cell(high.y, @strip_shift) - bottom + 1) * @stride
    and @origin == (bottom * @stride + left).floor_mod(1 << 32)
}

// The strip of a robot's own entry, or of its ghost.
spec fn Layout.strip(self, position: Position, is_a_ghost: Bool) -> u32 {
  cell(position.y, @strip_shift) -% u32(is_a_ghost)
}

spec fn Layout.has_ghost(self, position: Position) -> Bool {
  strip = cell(position.y, @strip_shift)
  strip != 0 and unsigned(position.y) - (strip << @strip_shift) <= @ghost_height
}

// The bucket of a robot's own entry, or of its ghost if it has one.
spec fn Layout.key(self, position: Position, is_a_ghost: Bool) -> u32? {
  opaque

  if is_a_ghost and not @has_ghost(position) { return none }
  @bucket(cell(position.x, @column_shift), @strip(position, is_a_ghost))
}

// The last bucket that an entry has to look at.
spec fn Layout.last(self, bucket: u32) -> u32 {
  opaque

  (bucket +% @span) & @mask
}

// A look only wraps around the end of the buckets if it's just one long.
spec fn Layout.is_bucket(self, bucket: u32) -> Bool {
  if bucket + @span < @buckets {
    @span >= 1 and @last(bucket) == bucket + @span
  } else {
    @span == 1 and bucket == @buckets - 1 and @last(bucket) == 0
  }
}

spec fn Layout.sees(self, from: u32, to: u32) -> Bool {
  to == from or to == @last(from) or from <= to <= @last(from)
}

// Whether two robots' entries are in one strip, and the first looks as far as the second.
spec fn Layout.joins(self, a: Position, a_is_ghost: Bool, b: Position, b_is_ghost: Bool) -> Bool {
  @strip(a, a_is_ghost) == @strip(b, b_is_ghost)
    and @key(a, a_is_ghost) is some(from)
    and @key(b, b_is_ghost) is some(to)
    and @sees(from, to)
}
