import random
import ./geometry { is_within }

test "the limits are right for robots at about the distance, in any direction" (
  seed: u32,
  near: Distance,
) {
  var rng = random.new(seed)
  packing = Packing.new(near)
  for _ in 0..50 {
    distance = if rng.chance(0.5) { near } else { min(rng.between(near, packing.range()), 1 << 30) }
    limits = packing.limits(distance)
    dx = rng.between(-distance, distance)
    dy = (distance * distance - dx * dx).isqrt() + rng.between(-1, 1)
    (x, y) = (rng.between(-1000, 1000) * 1021, rng.between(-1000, 1000) * 1021)
    a = Position { x: i32(x - dx / 2), y: i32(y - dy / 2) }
    b = Position { x: i32(a.x + dx), y: i32(a.y + dy) }
    gap = squared_gap(packing.pack(a), packing.pack(b))
    if is_within(a, b, distance) {
      expect gap <= limits.possible
    } else if dy <= packing.range() {
      expect gap > limits.certain
    }
  }
}
