// Positions and distances. They're whole numbers, so every comparison is exact and gives the same
// answer on every machine.

// A point on the floor, in a unit of the caller's choice, such as millimeters.
pub data Position { x: i32, y: i32 }

pub type Distance = Int where 1 <= it < 1 << 31

// Whether the straight line from a to b is no longer than the distance.
pub inline fn is_within(a: Position, b: Position, distance: Distance) -> Bool {
  claim result == (squared_distance(a, b) <= distance * distance)
  claim result == is_close(a, b, distance)
  claim never panics

  // A gap can have 32 bits, and its square wouldn't fit. One that's past the distance already
  // settles the answer, so it's cut down to just past it, which needs no branch.
  dx = min((Int(a.x) - Int(b.x)).abs(), distance + 1)
  dy = min((Int(a.y) - Int(b.y)).abs(), distance + 1)
  dx * dx <= distance * distance - dy * dy
}

pub spec fn squared_distance(a: Position, b: Position) -> Int {
  (Int(a.x) - Int(b.x)) * (Int(a.x) - Int(b.x)) + (Int(a.y) - Int(b.y)) * (Int(a.y) - Int(b.y))
}

// Most proofs only need to know that this gives the same answer each time.
pub spec fn is_close(a: Position, b: Position, distance: Int) -> Bool {
  opaque

  squared_distance(a, b) <= distance * distance
}

// Whether two robots both have positions, and are no farther apart than the distance.
pub spec fn are_within(positions: [Position], a: u32, b: u32, distance: Int) -> Bool {
  a < positions.size and b < positions.size and is_close(positions[a], positions[b], distance)
}

pub proof fn closeness_is_mutual(a: Position, b: Position, distance: Int) {
  about is_close(a, b, distance)
  claim is_close(a, b, distance) == is_close(b, a, distance)
}

// Whether two points are no more than `limit` apart along either axis.
pub spec fn is_in_square(a: Position, b: Position, limit: Int) -> Bool {
  -limit <= a.x - b.x <= limit and -limit <= a.y - b.y <= limit
}

pub proof fn close_is_within_more(a: Position, b: Position, distance: Int, more: Int) {
  require 0 <= distance <= more, is_close(a, b, distance)
  claim is_close(a, b, more)
}

pub proof fn close_is_in_square(a: Position, b: Position, distance: Int) {
  about is_close(a, b, distance)
  claim if distance >= 0 and is_close(a, b, distance) { is_in_square(a, b, distance) }
}
