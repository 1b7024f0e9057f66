// Sorts the robots so that any two within `reach` of each other come close together in one list.
//
// The floor is cut into horizontal strips, and each strip into narrow columns. A robot has an entry
// in its own strip, and if it's within reach of the strip below, a ghost entry there too. So any
// two that are within reach along both axes share a strip, and are only a few columns apart in it.

part proofs/layout, proofs/sorting

import cpu/simd
import cpu/simd512
import ./geometry { Position, is_in_square }
import ./packing { bits_where, gathered, lanes }
import ./robots { Capacity, Fleet, Robot, block_size, bits_of }
import ./room { room_for_numbers }

// An entry is a robot's number, with two flags above it.
pub type Entry = u32

const in_odd_strip: u32 = 1 << 30
const is_ghost: u32 = 1 << 31

// What differs between a robot's own entry and its ghost.
const ghost_flags = in_odd_strip | is_ghost

pub inline fn robot_of(entry: Entry) -> Robot { entry & (in_odd_strip - 1) }

// Two robots that are within reach can have four pairs of entries, and this is true for just one:
// the one in which both are in the same strip, and that strip is home to at least one of them.
pub inline fn is_their_meeting(a: Entry, b: Entry) -> Bool {
  ((a ^ b) & in_odd_strip) | (a & b & is_ghost) == 0
}

pub inline fn are_ghosts(a: Entry, b: Entry) -> Bool { a & b & is_ghost != 0 }

pub type Reach = Int where 1 <= it < 1 << 32

// 2^32 divided by the golden ratio. When strips are hashed, each starts 0.618 of the way around the
// buckets from the last one.
const golden: u32 = 0x9e37_79b9

// 2^32 times a quarter of the square root of 15, which is about 0.97. Each x is scaled by that
// fraction, so that no column's width is a round number. A strip's columns may wrap around the
// buckets, and robots that are a round distance apart would otherwise land in the same few.
const squeeze: u64 = 0xf7de_f58a

pub type Strips {
  pub readonly reach: Reach,
  // Where each bucket's entries end.
  ends: List<u32>,
  pub readonly entries: List<Entry>,
  pub readonly size: Size,
  // For each row of `lanes` entries, how far ahead of itself any of them has to look.
  pub readonly depths: List<u32>,
}
  claim @size <= u32.max_value()

type Shift = Int where 0 <= it < 32
type Height = u32 where it < u32.max_value()

// How positions map to buckets, each of which is a column of a strip. If the box around the fleet
// has too many of those, the strips are hashed, and may overlap or wrap around the buckets.
type Layout {
  column_shift: Shift,
  strip_shift: Shift,
  // A robot has a ghost if it's at most this far from the bottom of its strip.
  ghost_height: Height,
  span: u32,
  buckets: Size,
  stride: u32,
  hash_shift: Shift,
  origin: u32,
  mask: u32,
}

// The entries and buckets of a block's robots, with a bit for each that has a ghost in the one
// below.
type Row {
  entries: [Entry; block_size],
  homes: [u32; block_size],
  below: [u32; block_size],
  ghosts: u64,
}

// The entries' list is a whole number of rows, and its last row is only there to be looked ahead
// to.
pub fn room_for_entries(max_robots: Capacity) -> Size {
  (2 * max_robots).round_up(lanes) + 2 * lanes
}

pub fn Strips.new(reach: Reach, max_robots: Capacity) -> Strips {
  claim result.reach == reach

  Strips {
    reach,
    ends: room_for_numbers(max_buckets(max_robots)),
    entries: room_for_numbers(room_for_entries(max_robots)),
    size: 0,
    depths: List.filled(room_for_entries(max_robots) / lanes, u32(0)),
  }
}

// This applies from the next sort.
pub fn Strips.set_reach(edit self, reach: Reach) { @reach = reach }

// It's a power of two that's more than the number of entries, so some bucket is always empty.
fn max_buckets(robots: Size) -> Size { 1 << u64(2 * robots + 32).bit_width() }

pub fn Strips.rows(self) -> Size { @size.ceil_div(lanes) }

// `positions` has to cover the fleet's blocks in full. `scratch` is as long as the entries' list.
pub simd fn Strips.sort(edit self, fleet: Fleet, positions: [Position], edit scratch: [u32]) {
  claim @reach == old @reach
  claim every a: Robot {
    every b: Robot {
      if a != b
          and fleet.has(a)
          and fleet.has(b)
          and a < positions.size
          and b < positions.size
          and is_in_square(positions[a], positions[b], @reach) {
        @brings_together(a, b)
      }
    }
  }

  simd512.enable()
  (low, high) = corners_of(fleet, positions)
  layout = layout_for(@reach, fleet.size, low, high)
  spec keys = layout.keys(fleet, positions)
  proof layout.keys_are_buckets(@reach, low, high, fleet, positions)
  edit ends = @ends[..layout.buckets]
  ends.fill(0)
  layout.count_entries(fleet, positions, edit ends)

  // The list starts after an empty bucket, so no robot has to look from its end back to its start.
  first = (ends.find_last(0) else panic("a bucket is empty")) + 1
  proof if layout.span > 1 { tally_of_none(keys, u32(layout.buckets - 1), keys.size) }
  @size = lay_out(edit ends, first)
  spec starts = ends
  proof slots_are_in_their_buckets(keys, starts, first, @size)
  layout.place_entries(fleet, positions, edit ends, edit @entries, edit scratch)
  scratch[@size..@size + lanes].fill(0)
  measure_depths(layout, ends, scratch, edit @depths[..@rows()])
  prove every a: Robot {
    every b: Robot {
      if a != b
          and fleet.has(a)
          and fleet.has(b)
          and a < positions.size
          and b < positions.size
          and is_in_square(positions[a], positions[b], @reach) {
        @brings_together(a, b)
      }
    }
  } by {
    if positions[a].x <= positions[b].x {
      @neighbors_meet(layout, low, high, fleet, positions, starts, first, scratch, a, b)
    } else {
      @neighbors_meet(layout, low, high, fleet, positions, starts, first, scratch, b, a)
    }
  }
}

// Replaces each bucket's count by where it starts, going around from the first one. It returns
// where the last one ends.
inline fn lay_out(edit counts: [u32], first: Size) -> u32 {
  claim every a, count in old counts { counts[a] + count <= result }
  claim every a, count in old counts {
    every b in 0..counts.size {
      if comes_before(a, b, first) { counts[a] + count <= counts[b] }
    }
  }

  count_to_starts(edit counts[..first], count_to_starts(edit counts[first..], 0))
}

inline fn count_to_starts(edit counts: [u32], start: u32) -> u32 {
  claim start <= result
  claim every a, count in old counts { start <= counts[a] and counts[a] + count <= result }
  claim every a, count in old counts {
    every b in a + 1..counts.size { counts[a] + count <= counts[b] }
  }

  var total = start
  for edit count in counts { total += replace(edit count, total) }

  total
}

simd fn measure_depths(layout: Layout, ends: [u32], buckets: [u32], edit depths: [u32]) {
  require 0 < ends.size <= 1 << 32
  claim every at in 0..depths.size * lanes {
    layout.is_deep_enough(depths[at / lanes], ends, buckets, at)
  }

  simd512.enable()
  simd.enable_gathers()
  for row, edit depth in depths { depth = layout.depth_of(row * lanes, ends, buckets) }
}

inline fn Layout.depth_of(self, start: Size, ends: [u32], buckets: [u32]) -> u32 {
  require start + lanes <= u32.max_value()
  claim every at in start..start + lanes { @is_deep_enough(result, ends, buckets, at) }

  own = buckets[start..start + lanes]
  var last = [u32(0); lanes], deepest: u32 = 0
  for k in 0..lanes { last[k] = @last_from(own[k]) }
  end = gathered(ends, last)
  next = u32(start + 1)
  for k in 0..lanes {
    invariant every j in 0..k { end[j] <= next + j + deepest }

    deepest = max(deepest, max(end[k], next +% u32(k)) -% (next +% u32(k)))
  }

  deepest
}

inline fn Layout.last_from(self, bucket: u32) -> u32 {
  claim result == @last(bucket)

  (bucket +% @span) & @mask
}

// Coordinates are moved up by 2^31, so that they're never negative.
inline fn unsigned(coordinate: i32) -> u32 {
  claim result == coordinate + (1 << 31)

  u32.wrap(coordinate) ^ (1 << 31)
}

inline fn column_of(x: i32, shift: Shift) -> u32 {
  u32((u64(unsigned(x)) * squeeze) >> 32) >> shift
}

// Robots that are within reach are never more than a span of columns apart.
pub proof fn neighbors_are_within_a_span(a: i32, b: i32, reach: Reach, shift: Shift) {
  require Int(b) - Int(a) <= reach
  claim Int(column_of(b, shift)) <= Int(column_of(a, shift)) + span_for(reach, shift)
}

fn span_for(reach: Reach, column_shift: Shift) -> Int { reach.ceil_div(1 << column_shift) }

// Picks the narrowest columns that the buckets have room for, from about an eighth of the reach up.
fn layout_for(reach: Reach, robots: Size, low: Position, high: Position) -> Layout {
  claim result.is_made_for(reach, low, high)

  bits = u64(reach - 1).bit_width()
  buckets = max_buckets(robots)

  // Its columns are as wide as the reach, so that one empty bucket is a whole span.
  hashed = Layout {
    column_shift: min(bits, 31),
    strip_shift: min(bits + 1, 31),
    ghost_height: u32(reach - 1),
    span: 1,
    buckets,
    stride: golden,
    hash_shift: 32 - u64(buckets - 1).bit_width(),
    origin: 0,
    mask: u32(buckets - 1),
  }

  if robots == 0 { return hashed }

  // There's a spare strip for the lowest ghosts, and an empty span of columns after each strip.
  bottom = Int(unsigned(low.y) >> hashed.strip_shift) - 1
  strips = Int(unsigned(high.y) >> hashed.strip_shift) - bottom + 1
  for column_shift in max(bits - 3, 0)..=hashed.column_shift {
    span = span_for(reach, column_shift)
    left = column_of(low.x, column_shift)
    stride = Int(column_of(high.x, column_shift)) - left + 1 + span
    if stride > buckets / strips { continue }
    return Layout {
      ..hashed,
      column_shift,
      span: u32(span),
      buckets: strips * stride,
      stride: u32(stride),
      hash_shift: 0,
      origin: u32.wrap(bottom * stride + left),
      mask: u32.max_value(),
    }
  }

  hashed
}

// Returns the lowest and highest corners of the box around the fleet.
inline fn corners_of(fleet: Fleet, positions: [Position]) -> (Position, Position) {
  claim is_around(fleet, positions, result.0, result.1)

  var low = Position { x: i32.max_value(), y: i32.max_value() }
  var high = Position { x: i32.min_value(), y: i32.min_value() }
  for block in fleet.blocks() {
    row = positions[Int(block) * block_size..Int(block) * block_size + block_size]
    (low, high) = widened(low, high, fleet.bits[block], row)
  }

  (low, high)
}

// Returns the corners of the box around a smaller box and a block's robots.
inline fn widened(
  low: Position,
  high: Position,
  present: u64,
  row: [Position],
) -> (Position, Position) {
  claim result.0.x <= low.x, result.0.y <= low.y, high.x <= result.1.x, high.y <= result.1.y
  claim every k, position in row {
    if has_bit(present, k) { is_in_box(position, result.0, result.1) }
  }

  var left = low.x, bottom = low.y, right = high.x, top = high.y
  if present == u64.max_value() {
    for position in row {
      (left, right) = (min(left, position.x), max(right, position.x))
      (bottom, top) = (min(bottom, position.y), max(top, position.y))
    }
  } else {
    for lane in bits_of(present) {
      invariant every k, earlier in row {
        if has_bit(present, k) and k < _rest.position() {
          left <= earlier.x <= right and bottom <= earlier.y <= top
        }
      }

      (left, right) = (min(left, row[lane].x), max(right, row[lane].x))
      (bottom, top) = (min(bottom, row[lane].y), max(top, row[lane].y))
    }
  }

  (Position { x: left, y: bottom }, Position { x: right, y: top })
}

inline fn Layout.bucket(self, column: u32, strip: u32) -> u32 {
  (((strip *% @stride) >> @hash_shift) +% column -% @origin) & @mask
}

// Adds the number of entries in each bucket to its count.
inline fn Layout.count_entries(self, fleet: Fleet, positions: [Position], edit counts: [u32]) {
  spec keys = @keys(fleet, positions)
  claim has_counted(counts, old counts, keys, keys.size)

  for turn, block in fleet.blocks() {
    invariant has_counted(counts, old counts, keys, turn * turn_size)

    row = @row(block, positions)
    present = fleet.bits[block]
    count_lanes(
      present,
      row.homes,
      edit counts,
      proof_only(Progress { keys, starts: old counts, at: turn * turn_size }),
    )
    count_lanes(
      present & row.ghosts,
      row.below,
      edit counts,
      proof_only(Progress { keys, starts: old counts, at: turn * turn_size + block_size }),
    )
  }
}

inline fn count_lanes(
  wanted: u64,
  buckets: [u32; block_size],
  edit counts: [u32],
  done: ProofOnly<Progress>,
) {
  proved require has_keys(done.keys, done.at, wanted, buckets),
    has_counted(counts, done.starts, done.keys, done.at)
  claim has_counted(counts, done.starts, done.keys, done.at + block_size)

  spec var next = done.at
  for k in bits_of(wanted) {
    invariant _rest.word == wanted, done.at <= next <= done.at + _rest.position()
    invariant every id in next..done.at + _rest.position() { done.keys[id] is none }
    invariant has_counted(counts, done.starts, done.keys, next)

    proof tally_steps(done.keys, next, done.at + k)
    counts[buckets[k]] += 1
    spec next = done.at + k + 1
  }
}

// Writes each entry, and its bucket, at the end of that bucket's entries so far.
inline fn Layout.place_entries(
  self,
  fleet: Fleet,
  positions: [Position],
  edit ends: [u32],
  edit entries: [Entry],
  edit buckets: [u32],
) {
  spec keys = @keys(fleet, positions)
  spec values = @values(fleet, positions)
  proved require has_distinct_slots(keys, ends)
  claim has_counted(ends, old ends, keys, keys.size),
    has_placed(entries, buckets, old ends, keys, values, keys.size)

  for turn, block in fleet.blocks() {
    row = @row(block, positions)
    proof @row_has_keys(fleet, positions, turn, row)
    present = fleet.bits[block]
    place_lanes(
      present,
      row.homes,
      row.entries,
      0,
      edit ends,
      edit entries,
      edit buckets,
      proof_only(Progress { keys, values, starts: old ends, at: turn * turn_size }),
    )
    place_lanes(
      present & row.ghosts,
      row.below,
      row.entries,
      ghost_flags,
      edit ends,
      edit entries,
      edit buckets,
      proof_only(Progress { keys, values, starts: old ends, at: turn * turn_size + block_size }),
    )
  }
}

inline fn place_lanes(
  wanted: u64,
  row_buckets: [u32; block_size],
  row_entries: [Entry; block_size],
  flags: u32,
  edit ends: [u32],
  edit entries: [Entry],
  edit buckets: [u32],
  done: ProofOnly<Progress>,
) {
  proved require has_keys(done.keys, done.at, wanted, row_buckets),
    has_values(done.values, done.at, wanted, row_entries, flags)
  proved require has_distinct_slots(done.keys, done.starts),
    has_counted(ends, done.starts, done.keys, done.at)
  proved require has_placed(entries, buckets, done.starts, done.keys, done.values, done.at)
  claim has_counted(ends, done.starts, done.keys, done.at + block_size)
  claim has_placed(entries, buckets, done.starts, done.keys, done.values, done.at + block_size)

  spec var next = done.at
  for k in bits_of(wanted) {
    invariant _rest.word == wanted, done.at <= next <= done.at + _rest.position()
    invariant every id in next..done.at + _rest.position() { done.keys[id] is none }
    invariant has_counted(ends, done.starts, done.keys, next)
    invariant has_placed(entries, buckets, done.starts, done.keys, done.values, next)

    proof tally_steps(done.keys, next, done.at + k)
    bucket = row_buckets[k]
    at = ends[bucket]
    ends[bucket] = at + 1
    entries[at] = row_entries[k] ^ flags
    buckets[at] = bucket
    spec next = done.at + k + 1
  }
}

inline fn Layout.row(self, block: u32, positions: [Position]) -> Row {
  claim @is_row(result, block, positions)

  row = positions[Int(block) * block_size..Int(block) * block_size + block_size]
  var entries = [u32(0); block_size], homes = [u32(0); block_size], below = [u32(0); block_size]
  var heights = [u32(0); block_size]
  for k in 0..block_size {
    (entries[k], homes[k], below[k], heights[k]) = @lane(block *% block_size +% u32(k), row[k])
  }

  Row { entries, homes, below, ghosts: bits_where(k => heights[k] <= @ghost_height) }
}

// Returns a robot's entry, its bucket, the bucket below, and how high it is in its strip.
inline fn Layout.lane(self, robot: Robot, position: Position) -> (Entry, u32, u32, u32) {
  claim @is_lane(result.0, result.1, result.2, result.3 <= @ghost_height, robot, position)

  column = column_of(position.x, @column_shift)
  strip = unsigned(position.y) >> @strip_shift
  height = if strip == 0 {
    u32.max_value()
  } else {
    unsigned(position.y) -% (strip <<% @strip_shift)
  }

  (robot | ((strip & 1) <<% 30), @bucket(column, strip), @bucket(column, strip -% 1), height)
}

// The claims above are written in these terms.

// Whether two robots have entries that count as their meeting, and the first looks as far ahead as
// the second.
pub spec fn Strips.brings_together(self, a: Robot, b: Robot) -> Bool {
  any at in 0..@size {
    any ahead in at + 1..@size { @is_meeting(at, ahead, a, b) and @looks_from(at, ahead) }
  }
}

pub spec fn Strips.looks_from(self, at: Int, ahead: Int) -> Bool {
  0 <= at < ahead < @size and at / lanes < @depths.size and ahead - at <= @depths[at / lanes]
}

pub spec fn Strips.is_meeting(self, at: Int, ahead: Int, a: Robot, b: Robot) -> Bool {
  0 <= at < @entries.size
    and 0 <= ahead < @entries.size
    and is_their_meeting(@entries[at], @entries[ahead])
    and ((robot_of(@entries[at]) == a and robot_of(@entries[ahead]) == b)
      or (robot_of(@entries[at]) == b and robot_of(@entries[ahead]) == a))
}

spec fn is_in_box(position: Position, low: Position, high: Position) -> Bool {
  low.x <= position.x <= high.x and low.y <= position.y <= high.y
}

// Which strip a coordinate is in.
spec fn strip_of(y: i32, shift: Shift) -> u32 { unsigned(y) >> shift }

spec fn Layout.is_made_for(self, reach: Reach, low: Position, high: Position) -> Bool {
  @ghost_height == reach - 1
    and (reach <= 1 << @strip_shift or @strip_shift == 31)
    and @span >= 1
    and (@span == span_for(reach, @column_shift)
      or (@span == 1 and (reach <= 1 << @column_shift or @column_shift == 31)))
    and (@is_hashed() or @is_plain(low, high))
}

spec fn Layout.is_hashed(self) -> Bool {
  @span == 1 and @mask == @buckets - 1 and any bits in 0..33 { @buckets == 1 << bits }
}

spec fn Layout.is_plain(self, low: Position, high: Position) -> Bool {
  bottom = Int(strip_of(low.y, @strip_shift)) - 1
  left = column_of(low.x, @column_shift)
  @hash_shift == 0
    and @mask == u32.max_value()
    and @buckets <= 1 << 32
    and @stride == column_of(high.x, @column_shift) - left + 1 + @span
    and @buckets == (strip_of(high.y, @strip_shift) - bottom + 1) * @stride
    and @origin == (bottom * @stride + left).floor_mod(1 << 32)
}

// The strip of a robot's own entry, or of its ghost.
spec fn Layout.strip(self, position: Position, is_a_ghost: Bool) -> u32 {
  strip_of(position.y, @strip_shift) -% u32(is_a_ghost)
}

spec fn Layout.has_ghost(self, position: Position) -> Bool {
  strip = strip_of(position.y, @strip_shift)
  strip != 0 and unsigned(position.y) - (strip << @strip_shift) <= @ghost_height
}

// The bucket of a robot's own entry, or of its ghost if it has one.
spec fn Layout.key(self, position: Position, is_a_ghost: Bool) -> u32? {
  opaque

  if is_a_ghost and not @has_ghost(position) { return none }
  @bucket(column_of(position.x, @column_shift), @strip(position, is_a_ghost))
}

// The last bucket that an entry has to look at.
spec fn Layout.last(self, bucket: u32) -> u32 {
  opaque

  (bucket +% @span) & @mask
}

// A look only wraps around the end of the buckets if it's just one long.
spec fn Layout.is_bucket(self, bucket: u32) -> Bool {
  if bucket + @span < @buckets {
    @span >= 1 and @last(bucket) == bucket + @span
  } else {
    @span == 1 and bucket == @buckets - 1 and @last(bucket) == 0
  }
}

spec fn Layout.sees(self, from: u32, to: u32) -> Bool {
  to == from or to == @last(from) or from <= to <= @last(from)
}

// Whether two robots' entries are in one strip, and the first looks as far as the second.
spec fn Layout.joins(self, a: Position, a_is_ghost: Bool, b: Position, b_is_ghost: Bool) -> Bool {
  @strip(a, a_is_ghost) == @strip(b, b_is_ghost)
    and @key(a, a_is_ghost) is some(from)
    and @key(b, b_is_ghost) is some(to)
    and @sees(from, to)
}
