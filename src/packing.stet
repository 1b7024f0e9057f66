// Positions packed into 32 bits, so that a few vector instructions compare 16 pairs of them.
//
// A coordinate keeps only 16 bits, so robots that are far apart can seem close, and it loses its
// lowest bits if `near` is large. So packed positions only rule pairs out, and is_within decides.

part proofs/packing

import masks
import ./geometry { Distance, Position, close_is_in_square, is_close, is_in_square }

pub type Packed = u32

// How many packed positions are compared at once.
pub const lanes = 16

// How many low bits a coordinate loses. What's left of `near` is under 2^12.
pub type Packing { shift: Shift }

type Shift = Int where 0 <= it < 20

// Limits on a squared_gap, for one distance. Two robots that are within the distance always have a
// gap of at most `possible`. If they have a gap of at most `certain`, they're within it, or else
// they're over `range` apart along an axis.
pub data Limits { certain: i32, possible: i32 }

pub fn Packing.new(near: Distance) -> Packing {
  claim result.range() >= 7 * near

  Packing { shift: max(u64(near).bit_width() - 12, 0) }
}

pub inline fn Packing.pack(self, position: Position) -> Packed {
  claim result == @packed(position)

  (u32.wrap(position.x >> @shift) & 0xffff) | (u32.wrap(position.y >> @shift) <<% 16)
}

// The greatest difference between two coordinates that packing doesn't wrap around.
pub fn Packing.range(self) -> Int { 0x7fff << @shift }

pub fn Packing.limits(self, distance: Distance) -> Limits {
  require distance <= @range()

  // What Limits says is true of any two positions.
  claim @is_possible(result.possible, distance), @is_certain(result.certain, distance)

  proof @limits_hold(distance)
  if @shift == 0 {
    return Limits { certain: i32(distance * distance), possible: i32(distance * distance) }
  }

  // Each gap is off by less than 1, so the distance is off by less than 2.
  (low, high) = (max((distance >> @shift) - 2, 0), (distance >> @shift) + 3)
  Limits { certain: i32(low * low - 1), possible: i32(high * high) }
}

// This compiles to a subtraction and a dot product.
pub inline fn squared_gap(a: Packed, b: Packed) -> i32 {
  claim result == gap_of(a, b)

  dx = i32(i16.wrap(a) -% i16.wrap(b))
  dy = i32(i16.wrap(a >> 16) -% i16.wrap(b >> 16))
  (dx * dx) +% (dy * dy)
}

// Returns the packed positions of a row of robots.
pub inline fn gathered(packed: [Packed], robots: [u32]) -> [Packed; lanes] {
  claim every k in 0..lanes { k < robots.size and packed.get(robots[k]) == result[k] }

  var numbers = [u32(0); lanes], found = [u32(0); lanes]
  for k in 0..lanes { numbers[k] = robots[k] }
  for k in 0..lanes { found[k] = packed[numbers[k]] }
  found
}

// Returns a bit for each of 64 tests of 32-bit numbers. It's much quicker than masks.bitmask_x64,
// which narrows them to bytes first.
pub inline fn bits_where(test: fn(Int) -> Bool) -> u64 {
  claim every k in 0..64 { has_bit(result, k) == test(k) }

  var bits: u64 = 0
  for row in 0..64 / lanes {
    invariant every k in 0..64 { has_bit(bits, k) == (k < row * lanes and test(k)) }

    bits |= u64(masks.bitmask_x16(k => test(row * lanes + k))) << (row * lanes)
  }

  bits
}

// The claims above are written in these terms.

pub spec fn Packing.is_possible(self, limit: Int, distance: Int) -> Bool {
  every a: Position {
    every b: Position {
      if is_close(a, b, distance) { gap_of(@packed(a), @packed(b)) <= limit }
    }
  }
}

pub spec fn Packing.is_certain(self, limit: Int, distance: Int) -> Bool {
  every a: Position {
    every b: Position {
      if gap_of(@packed(a), @packed(b)) <= limit and is_in_square(a, b, @range()) {
        is_close(a, b, distance)
      }
    }
  }
}

// Other proofs only need to know that these two give the same answer each time.
pub spec fn Packing.packed(self, position: Position) -> Packed {
  opaque

  (u32.wrap(position.x >> @shift) & 0xffff) | (u32.wrap(position.y >> @shift) <<% 16)
}

pub spec fn gap_of(a: Packed, b: Packed) -> i32 {
  opaque

  dx = i32(i16.wrap(a) -% i16.wrap(b))
  dy = i32(i16.wrap(a >> 16) -% i16.wrap(b >> 16))
  i32(dx * dx) +% i32(dy * dy)
}
