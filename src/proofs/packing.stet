// Why the limits on a packed gap are right, however packing rounds.

part of packing

proof fn Packing.limits_hold(self, distance: Distance) {
  require distance <= @range()

  spec rounded = distance >> @shift
  spec low = max(rounded - 2, 0)
  claim @is_possible(
    if @shift == 0 { distance * distance } else { (rounded + 3) * (rounded + 3) },
    distance,
  )
  claim @is_certain(if @shift == 0 { distance * distance } else { low * low - 1 }, distance)

  prove every a: Position {
    every b: Position { @limits_hold_for(a, b, distance) }
  } by {
    @compare(a, b, distance)
  }
}

spec fn Packing.limits_hold_for(self, a: Position, b: Position, distance: Distance) -> Bool {
  gap = gap_of(@packed(a), @packed(b))
  rounded = distance >> @shift
  low = max(rounded - 2, 0)
  possible = if @shift == 0 { distance * distance } else { (rounded + 3) * (rounded + 3) }
  certain = if @shift == 0 { distance * distance } else { low * low - 1 }
  if is_close(a, b, distance) {
    gap <= possible
  } else {
    gap > certain or not is_in_square(a, b, @range())
  }
}

proof fn Packing.compare(self, a: Position, b: Position, distance: Distance) {
  require distance <= @range()
  claim @limits_hold_for(a, b, distance)

  if not is_in_square(a, b, @range()) { return }
  unit = 1 << @shift
  rounded = distance >> @shift
  dx = (a.x >> @shift) - (b.x >> @shift)
  dy = (a.y >> @shift) - (b.y >> @shift)
  rounds_by_under_a_unit(a.x, b.x, @shift)
  @gap_is_exact(a, b)
  if @shift == 0 { return }
  if is_close(a, b, distance) {
    rounded_is_small(a.x - b.x, a.y - b.y, dx, dy, unit, distance, rounded + 1)
  } else if rounded > 2 and dx * dx + dy * dy <= (rounded - 2) * (rounded - 2) {
    exact_is_small(a.x - b.x, a.y - b.y, dx, dy, unit, distance, rounded - 2)
  }
}

proof fn rounds_by_under_a_unit(a: i32, b: i32, shift: Shift) {
  spec gap = (a >> shift) - (b >> shift)
  claim -(1 << shift) < a - b - gap * (1 << shift) < 1 << shift
  claim if -(0x7fff << shift) <= a - b <= 0x7fff << shift { -0x7fff <= gap <= 0x7fff }
}

// Dropping the high bits does no harm if the gaps fit in the rest.
proof fn Packing.gap_is_exact(self, a: Position, b: Position) {
  spec dx = (a.x >> @shift) - (b.x >> @shift)
  spec dy = (a.y >> @shift) - (b.y >> @shift)

  require -0x7fff <= dx <= 0x7fff, -0x7fff <= dy <= 0x7fff

  claim gap_of(@packed(a), @packed(b)) == dx * dx + dy * dy

  halves_subtract(a.x >> @shift, a.y >> @shift, b.x >> @shift, b.y >> @shift)
}

proof fn halves_subtract(x1: i32, y1: i32, x2: i32, y2: i32) {
  spec a = (u32.wrap(x1) & 0xffff) | (u32.wrap(y1) <<% 16)
  spec b = (u32.wrap(x2) & 0xffff) | (u32.wrap(y2) <<% 16)

  require -0x7fff <= x1 - x2 <= 0x7fff, -0x7fff <= y1 - y2 <= 0x7fff

  claim i16.wrap(a) -% i16.wrap(b) == x1 - x2 by bits
  claim i16.wrap(a >> 16) -% i16.wrap(b >> 16) == y1 - y2 by bits
}

proof fn rounded_is_small(x: Int, y: Int, dx: Int, dy: Int, unit: Int, distance: Int, units: Int) {
  require -unit < x - dx * unit < unit, -unit < y - dy * unit < unit
  require x * x + y * y <= distance * distance, 0 <= distance <= units * unit
  claim dx * dx + dy * dy <= (units + 2) * (units + 2)

  a_step_adds_little(x, y, dx * unit, dy * unit, unit, distance)
  squares_grow(distance + 2 * unit, (units + 2) * unit)
}

proof fn exact_is_small(x: Int, y: Int, dx: Int, dy: Int, unit: Int, distance: Int, units: Int) {
  require -unit < x - dx * unit < unit, -unit < y - dy * unit < unit
  require dx * dx + dy * dy <= units * units, 0 <= units, (units + 2) * unit <= distance
  claim x * x + y * y <= distance * distance

  a_step_adds_little(dx * unit, dy * unit, x, y, unit, units * unit)
}

// A move of up to `step` along each axis takes a point at most two steps farther from the origin.
proof fn a_step_adds_little(x: Int, y: Int, to_x: Int, to_y: Int, step: Int, radius: Int) {
  require -step <= to_x - x <= step, -step <= to_y - y <= step
  require 0 <= radius, x * x + y * y <= radius * radius
  claim to_x * to_x + to_y * to_y <= (radius + 2 * step) * (radius + 2 * step)

  square_after_step(x, to_x, step, radius)
}

proof fn square_after_step(from: Int, to: Int, step: Int, radius: Int) {
  require -step <= to - from <= step, 0 <= radius, from * from <= radius * radius
  claim to * to <= from * from + 2 * radius * step + step * step
}

proof fn squares_grow(a: Int, b: Int) {
  require 0 <= a <= b
  claim a * a <= b * b
}
