// Follows how far the robots have moved since they were sorted.
//
// A robot's anchor is where it was then, and its place in the order is good for as long as it stays
// within `slack` of there along both axes. A robot that has left, or is new, is a stray. One that
// has left is adrift until the next sort, and its anchor just follows it from tick to tick.

import cpu/simd512
import ./geometry { Position, is_in_square }
import ./packing { Packed, Packing, bits_where }
import ./robots { Capacity, Fleet, Robot, bit_of, block_of, block_size, blocks_for, bits_of }

// Each stray is compared with the whole fleet. With more than this, it's quicker to sort again.
const max_strays = 32

// A block with no more robots than this takes them one at a time, to touch less memory.
const sparse_block = 4

const origin = Position { x: 0, y: 0 }

pub type Anchors {
  pub readonly slack: u32,
  // These two are by robots' numbers, and cover whole blocks. `packed` has this tick's positions.
  pub readonly points: List<Position>,
  pub readonly packed: List<Packed>,
  blocks: List<Block>,
  // How many ticks ago the robots were sorted.
  age: Size,
  strays: [Robot; max_strays],
  stray_count: Size,
}
  claim @points.size == @blocks.size * block_size,
    @packed.size == @points.size,
    @stray_count <= max_strays

// Each of these has a bit for each robot in a block.
type Block {
  // It was sorted, and hasn't left its anchor since.
  anchored: u64 = 0,
  // It was in the last tick, and hasn't been removed since.
  seen: u64 = 0,
  // In this tick it's both of those, and so isn't a stray.
  steady: u64 = 0,
}

// What a tick's positions mean for the order.
pub data Survey {
  // The order has to be made again before it can be used, as when there are too many strays.
  starts_over: Bool = false,
  // If this is false, no robot has moved more than twice the slack along an axis since the last
  // tick.
  has_jumps: Bool = false,
  // The strays that will still be strays in the next tick.
  adrift: Size = 0,
  // The robots that will leave their anchors in the next tick, if they keep up their speed.
  leaving: Size = 0,
}

pub fn Anchors.new(slack: u32, max_robots: Capacity) -> Anchors {
  claim result.slack == slack, result.points.size == blocks_for(max_robots) * block_size
  claim every robot: Robot { result.of(robot).is_clear() }

  Anchors {
    slack,
    points: List.filled(blocks_for(max_robots) * block_size, origin),
    packed: List.filled(blocks_for(max_robots) * block_size, u32(0)),
    blocks: List.filled(blocks_for(max_robots), Block {}),
    age: 0,
    strays: [0; max_strays],
    stray_count: 0,
  }
}

// The robots have to be sorted again after this.
pub fn Anchors.set_slack(edit self, slack: u32) { @slack = slack }

pub fn Anchors.strays(self) -> [Robot] { @strays[..@stray_count] }

pub inline fn Anchors.is_steady(self, robot: Robot) -> Bool {
  claim result == @of(robot).is_steady

  @blocks[block_of(robot)].steady & bit_of(robot) != 0
}

// Call this once the robot has left the fleet. It keeps its anchor, in case its number comes back
// at the same place. But no tick looks at a block that's empty, so that has to be left clear.
pub fn Anchors.note_removal(edit self, fleet: Fleet, robot: Robot) {
  claim @has_dropped(old self, fleet, robot)

  edit block = @blocks[block_of(robot)]
  if fleet.bits[block_of(robot)] == 0 { block = Block {} } else { block.seen &= ~bit_of(robot) }
}

// Anchors every robot where it is now.
pub simd fn Anchors.reset(edit self, fleet: Fleet, positions: [Position]) {
  proved require @fits(fleet), fleet.is_below(positions.size)
  claim @fits(fleet), @strays().is_empty()
  claim every robot: Robot { @of(robot).is_reset(fleet.has(robot), positions.get(robot)) }

  simd512.enable()
  tail = padded_tail(positions)
  for turn, number in fleet.blocks() {
    invariant every robot: Robot {
      if fleet.is_before(robot, turn) {
        @of(robot).is_reset(fleet.has(robot), positions.get(robot))
      } else {
        @of(robot) == (old self).of(robot)
      }
    }

    @reset_block(number, fleet.bits[number], row_of(positions, tail, number))
  }

  (@age, @stray_count) = (0, 0)
}

inline fn Anchors.reset_block(edit self, number: u32, present: u64, row: [Position]) {
  claim every robot: Robot {
    if block_of(robot) == number {
      @of(robot).is_reset(has_bit(present, robot % block_size), row.get(robot % block_size))
    } else {
      @of(robot) == (old self).of(robot)
    }
  }

  edit points = @points.chunk(number, block_size)
  for k in 0..block_size { points[k] = row[k] }
  @blocks[number] = Block { anchored: present, seen: present, steady: present }
}

// Packs a tick's positions, and lists the strays.
pub simd fn Anchors.survey(
  edit self,
  fleet: Fleet,
  positions: [Position],
  packing: Packing,
) -> Survey {
  proved require @fits(fleet), fleet.is_below(positions.size)
  claim @fits(fleet), every stray in @strays() { fleet.has(stray) }
  claim every robot: Robot {
    @has_surveyed(old self, robot, fleet.has(robot), positions.get(robot), packing, result)
  }

  simd512.enable()
  (@age, @stray_count) = (@age + 1, 0)
  warning = @slack - u32(Int(@slack) / (@age + 1))
  tail = padded_tail(positions)
  var survey = Survey {}
  for turn, number in fleet.blocks() {
    invariant every stray in @strays() { fleet.has(stray) }
    invariant every robot: Robot {
      if fleet.is_before(robot, turn) {
        @has_surveyed(old self, robot, fleet.has(robot), positions.get(robot), packing, survey)
      } else {
        @of(robot) == (old self).of(robot)
      }
    }

    row = row_of(positions, tail, number)
    @survey_block(number, fleet.bits[number], row, packing, warning, edit survey)
  }

  survey
}

inline fn Anchors.survey_block(
  edit self,
  number: u32,
  present: u64,
  row: [Position],
  packing: Packing,
  warning: u32,
  edit survey: Survey,
) {
  proved require row.size == block_size
  proved require every robot: Robot {
    if block_of(robot) == number and @of(robot).is_seen { has_bit(present, robot % block_size) }
  }

  claim survey.starts_over or not (old survey).starts_over,
    survey.has_jumps or not (old survey).has_jumps
  claim (old self).strays().is_prefix_of(@strays())
  claim every stray in @strays() {
    (old self).strays().has(stray) or has_bit(present, stray - number * block_size)
  }

  claim every robot: Robot {
    if block_of(robot) == number {
      @has_surveyed(
        old self,
        robot,
        has_bit(present, robot % block_size),
        row[robot % block_size],
        packing,
        survey,
      )
    } else {
      @of(robot) == (old self).of(robot)
    }
  }

  (outside, warned) = measure(
    present,
    row,
    @points.chunk(number, block_size),
    @slack,
    warning,
    packing,
    edit @packed.chunk(number, block_size),
  )
  before = @blocks[number]
  block = before.after_tick(present, outside)
  @blocks[number] = block
  survey.leaving += (block.steady & warned).count_ones()
  strays = present & ~block.steady

  prove every k in 0..64 {
    if has_bit(outside, k) and has_bit(before.seen, k) { outside & before.seen != 0 }
  }

  if strays == 0 { return }
  if outside & before.seen != 0 { survey.has_jumps = true }
  adrift = strays & ~block.anchored

  survey.adrift += adrift.count_ones()
  if strays.count_ones() > max_strays - @stray_count {
    survey.starts_over = true
    return
  }

  @add_strays(number, strays)
  follow(adrift, row, edit @points.chunk(number, block_size))
}

// Packs a block's positions. It returns the robots that are more than the slack from their anchors,
// and those that are past the warning.
inline fn measure(
  present: u64,
  row: [Position],
  points: [Position],
  slack: u32,
  warning: u32,
  packing: Packing,
  edit packed: [Packed],
) -> (u64, u64) {
  proved require row.size == block_size, points.size == block_size, packed.size == block_size
  claim every k in 0..64 {
    has_bit(result.0, k) == (has_bit(present, k) and not is_in_square(row[k], points[k], slack))
  }

  claim every k in 0..64 {
    if has_bit(present, k) { packed[k] == packing.packed(row[k]) }
  }

  if present.count_ones() <= sparse_block {
    var outside: u64 = 0, warned: u64 = 0
    for k in bits_of(present) {
      invariant _rest.word == present
      invariant every j in 0..64 {
        has_bit(outside, j)
          == (j < _rest.position()
            and has_bit(present, j)
            and not is_in_square(row[j], points[j], slack))
      }

      invariant every j in 0.._rest.position() {
        if has_bit(present, j) { packed[j] == packing.packed(row[j]) }
      }

      packed[k] = packing.pack(row[k])
      outside |= u64(drift(row[k], points[k]) > slack) << k
      warned |= u64(drift(row[k], points[k]) > warning) << k
    }

    return (outside, warned)
  }

  var drifts = [u32(0); block_size]
  for k in 0..block_size {
    invariant every j in 0..k {
      packed[j] == packing.packed(row[j])
        and (drifts[j] <= slack) == is_in_square(row[j], points[j], slack)
    }

    packed[k] = packing.pack(row[k])
    drifts[k] = drift(row[k], points[k])
  }

  (present & bits_where(k => drifts[k] > slack), bits_where(k => drifts[k] > warning))
}

inline fn Block.after_tick(self, present: u64, outside: u64) -> Block {
  claim result.seen == present
  claim every k in 0..64 {
    has_bit(result.anchored, k) == (has_bit(@anchored, k) and not has_bit(outside, k))
  }

  claim every k in 0..64 {
    has_bit(result.steady, k)
      == (has_bit(present, k) and has_bit(result.anchored, k) and has_bit(@seen, k))
  }

  anchored = @anchored & ~outside
  Block { anchored, seen: present, steady: present & anchored & @seen }
}

inline fn Anchors.add_strays(edit self, number: u32, strays: u64) {
  claim (old self).strays().is_prefix_of(@strays())
  claim every robot: Robot {
    @strays().has(robot)
      == ((old self).strays().has(robot) or has_bit(strays, robot - number * block_size))
  }

  for k in bits_of(strays) {
    invariant every robot: Robot {
      @strays().has(robot)
        == ((old self).strays().has(robot)
          or (has_bit(strays, robot - number * block_size)
            and robot - number * block_size < _rest.position()))
    }

    @strays[@stray_count] = u32(Int(number) * block_size + k)
    @stray_count += 1
  }
}

inline fn follow(adrift: u64, row: [Position], edit points: [Position]) {
  proved require row.size == block_size, points.size == block_size
  claim every k in 0..64 {
    points[k] == if has_bit(adrift, k) { row[k] } else { (old points)[k] }
  }

  for k in bits_of(adrift) {
    invariant every j in 0..64 {
      points[j]
        == if has_bit(adrift, j) and j < _rest.position() { row[j] } else { (old points)[j] }
    }

    points[k] = row[k]
  }
}

inline fn drift(a: Position, b: Position) -> u32 {
  claim result == max(max(a.x - b.x, b.x - a.x), max(a.y - b.y, b.y - a.y))

  max(gap(a.x, b.x), gap(a.y, b.y))
}

// The subtraction can't wrap once it's read as unsigned.
inline fn gap(a: i32, b: i32) -> u32 { u32.wrap(max(a, b)) -% u32.wrap(min(a, b)) }

// Returns the positions that follow the last whole block, filled out to the size of one.
inline fn padded_tail(positions: [Position]) -> [Position; block_size] {
  claim is_tail_of(positions, result)

  var tail = [origin; block_size]
  size = positions.size % block_size
  tail[..size].copy_from(positions[positions.size - size..])
  tail
}

// Returns a position for every number in a block.
inline fn row_of(positions: [Position], tail: [Position], block: u32) -> [Position] {
  proved require is_tail_of(positions, tail)
  claim result.size == block_size
  claim every robot: Robot {
    if block_of(robot) == block and robot < positions.size {
      result[robot % block_size] == positions[robot]
    }
  }

  start = Int(block) * block_size
  if start + block_size <= positions.size { positions[start..start + block_size] } else { tail }
}

// The claims above are written in these terms.

// All that's kept for one robot's number.
pub spec data Anchor {
  point: Position,
  packed: Packed,
  is_anchored: Bool,
  is_seen: Bool,
  is_steady: Bool,
}

pub spec fn Anchors.of(self, robot: Robot) -> Anchor {
  if block_of(robot) >= @blocks.size {
    return Anchor { point: origin, packed: 0, is_anchored: false, is_seen: false, is_steady: false }
  }

  block = @blocks[block_of(robot)]
  Anchor {
    point: @points[robot],
    packed: @packed[robot],
    is_anchored: has_bit(block.anchored, robot % block_size),
    is_seen: has_bit(block.seen, robot % block_size),
    is_steady: has_bit(block.steady, robot % block_size),
  }
}

pub spec fn Anchor.is_clear(self) -> Bool { not (@is_anchored or @is_seen or @is_steady) }

pub spec fn Anchor.is_reset(self, is_present: Bool, position: Position?) -> Bool {
  if is_present {
    @is_anchored and @is_seen and @is_steady and position == @point
  } else {
    @is_clear()
  }
}

pub spec fn Anchors.fits(self, fleet: Fleet) -> Bool {
  @blocks.size == fleet.bits.size and every robot: Robot {
    (fleet.has(robot) or not @of(robot).is_seen)
      and (fleet.has_block_of(robot) or @of(robot).is_clear())
  }
}

pub spec fn Anchors.has_dropped(self, before: Anchors, fleet: Fleet, robot: Robot) -> Bool {
  @slack == before.slack and @blocks.size == before.blocks.size and every other: Robot {
    if block_of(other) == block_of(robot) and not fleet.has_block_of(robot) {
      @of(other).is_clear()
    } else {
      @of(other)
        == Anchor { ..before.of(other), is_seen: other != robot and before.of(other).is_seen }
    }
  }
}

// What a survey does for one number.
pub spec fn Anchors.has_surveyed(
  self,
  before: Anchors,
  robot: Robot,
  is_present: Bool,
  position: Position?,
  packing: Packing,
  survey: Survey,
) -> Bool {
  (was, now) = (before.of(robot), @of(robot))
  now.is_seen == is_present
    and now.is_steady == (is_present and now.is_anchored and was.is_seen)
    and (not now.is_anchored or (was.is_anchored and now.point == was.point))
    and (not is_present
      or (position is some(here)
        and now.packed == packing.packed(here)
        and (survey.has_jumps or not was.is_seen or is_in_square(here, was.point, @slack))
        and (survey.starts_over
          or (is_in_square(here, now.point, @slack) and (now.is_steady or @strays().has(robot))))))
}

spec fn is_tail_of(positions: [Position], tail: [Position]) -> Bool {
  size = positions.size % block_size
  tail.size == block_size and tail[..size] == positions[positions.size - size..]
}
