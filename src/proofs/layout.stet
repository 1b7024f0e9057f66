// Why two robots that are within reach have entries in one strip, a few buckets apart.

part of strips

// Robots that are within reach share a strip, through at most one ghost, and the one on the left
// looks as far as the other.
proof fn Layout.joins_neighbors(
  self,
  reach: Reach,
  low: Position,
  high: Position,
  a: Position,
  b: Position,
) {
  require @is_made_for(reach, low, high), is_in_box(a, low, high), is_in_box(b, low, high)
  require is_in_square(a, b, reach), a.x <= b.x
  claim @joins(a, false, b, false) or @joins(a, true, b, false) or @joins(a, false, b, true)

  if a.y <= b.y { @shares_a_strip(reach, a, b) } else { @shares_a_strip(reach, b, a) }
  a_is_ghost = @strip(a, false) > @strip(b, false)
  @columns_are_within_a_span(reach, a.x, b.x)
  @entry_is_in_the_box(low, high, a, a_is_ghost)
  @sees_along_a_strip(
    low,
    high,
    @strip(a, a_is_ghost),
    column_of(a.x, @column_shift),
    column_of(b.x, @column_shift),
  )
}

proof fn Layout.has_a_bucket_for(
  self,
  reach: Reach,
  low: Position,
  high: Position,
  position: Position,
  is_a_ghost: Bool,
) {
  require @is_made_for(reach, low, high), is_in_box(position, low, high)
  claim if @key(position, is_a_ghost) is some(bucket) { @is_bucket(bucket) }

  if is_a_ghost and not @has_ghost(position) { return }
  column = column_of(position.x, @column_shift)
  @sees_along_a_strip(low, high, @strip(position, is_a_ghost), column, column)
}

proof fn Layout.shares_a_strip(self, reach: Reach, lower: Position, upper: Position) {
  require @ghost_height == reach - 1, reach <= 1 << @strip_shift or @strip_shift == 31
  require 0 <= upper.y - lower.y <= reach
  claim @strip(upper, false) == @strip(lower, false)
    or (@has_ghost(upper) and @strip(upper, false) == @strip(lower, false) + 1)
}

proof fn Layout.columns_are_within_a_span(self, reach: Reach, a: i32, b: i32) {
  require @span == span_for(reach, @column_shift)
    or (@span == 1 and (reach <= 1 << @column_shift or @column_shift == 31))
  require 0 <= b - a <= reach
  claim 0 <= column_of(b, @column_shift) - column_of(a, @column_shift) <= @span

  // This is the plain layout's case. A hashed one's columns are as wide as the reach.
  neighbors_are_within_a_span(a, b, reach, @column_shift)
}

spec fn Layout.has_cell(self, low: Position, high: Position, strip: u32, column: u32) -> Bool {
  strip_of(low.y, @strip_shift) - 1 <= strip <= strip_of(high.y, @strip_shift)
    and column_of(low.x, @column_shift) <= column <= column_of(high.x, @column_shift)
}

proof fn Layout.entry_is_in_the_box(
  self,
  low: Position,
  high: Position,
  position: Position,
  is_a_ghost: Bool,
) {
  require is_in_box(position, low, high), not is_a_ghost or @has_ghost(position)
  claim @has_cell(low, high, @strip(position, is_a_ghost), column_of(position.x, @column_shift))
}

proof fn Layout.sees_along_a_strip(
  self,
  low: Position,
  high: Position,
  strip: u32,
  from: u32,
  to: u32,
) {
  require @is_hashed() or @is_plain(low, high), @span >= 1, 0 <= to - from <= @span
  require @has_cell(low, high, strip, from), @has_cell(low, high, strip, to)
  claim @is_bucket(@bucket(from, strip)), @sees(@bucket(from, strip), @bucket(to, strip))

  if @is_hashed() {
    start = ((strip *% @stride) >> @hash_shift) +% from -% @origin
    prove every bits in 0..33 {
      if @buckets == 1 << bits { steps_around(start, @mask) }
    } by {
      masks_wrap(start, @mask, bits)
    }

    prove steps_around(start, @mask)
  } else {
    @counts_along_strips(low, high, strip, from)
  }
}

spec fn steps_around(n: u32, mask: u32) -> Bool {
  n & mask <= mask
    and (n +% 1) & mask == ((n & mask) +% 1) & mask
    and (n +% 1) & mask == if n & mask == mask { 0 } else { (n & mask) + 1 }
}

proof fn masks_wrap(n: u32, mask: u32, bits: Int) {
  require 0 <= bits <= 32, mask == (1 << bits) - 1
  claim steps_around(n, mask)
}

// In a plain layout, the wrapping arithmetic comes out exact.
proof fn Layout.counts_along_strips(self, low: Position, high: Position, strip: u32, column: u32) {
  require @is_plain(low, high), @has_cell(low, high, strip, column)

  spec bottom = Int(strip_of(low.y, @strip_shift)) - 1
  spec left = column_of(low.x, @column_shift)
  claim @bucket(column, strip) == (strip - bottom) * @stride + column - left
  claim @bucket(column, strip) + @span < @buckets

  wraps_cancel(strip * @stride, column, bottom * @stride + left, strip *% @stride, @origin)
}

proof fn wraps_cancel(start: Int, column: u32, origin: Int, low_start: u32, low_origin: u32) {
  require low_start == start.floor_mod(1 << 32), low_origin == origin.floor_mod(1 << 32)
  require 0 <= start + column - origin < 1 << 32
  claim low_start +% column -% low_origin == start + column - origin
}
