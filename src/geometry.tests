const origin = Position { x: 0, y: 0 }

test "a point at exactly the distance is within it" {
  expect is_within(origin, Position { x: 300, y: -400 }, 500)
  expect not is_within(origin, Position { x: 300, y: -401 }, 500)
}

test "opposite corners of the floor are far apart" {
  low = Position { x: i32.min_value(), y: i32.min_value() }
  high = Position { x: i32.max_value(), y: i32.max_value() }
  expect not is_within(low, high, each(1, (1 << 31) - 1))
}

test "it agrees with wide arithmetic" (a: Position, b: Position, distance: Distance) {
  dx = i128(a.x) - i128(b.x)
  dy = i128(a.y) - i128(b.y)
  expect is_within(a, b, distance) == (dx * dx + dy * dy <= i128(distance) * i128(distance))
}
