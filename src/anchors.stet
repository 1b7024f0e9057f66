// Follows how far the robots have moved since they were sorted.
//
// A robot's anchor is where it was then, and its place in the order is good for as long as it stays
// within `slack` of there along both axes. A robot that has left, or is new, is a stray. One that
// has left is adrift until the next sort, and its anchor just follows it from tick to tick.

import cpu/simd512
import ./geometry { Position }
import ./packing { Packed, Packing, bits_where }
import ./robots { Capacity, Fleet, Robot, bit_of, block_of, block_size, blocks_for, bits_of }

// Each stray is compared with the whole fleet. With more than this, it's quicker to sort again.
const max_strays = 32

// A block with no more robots than this takes them one at a time, to touch less memory.
const sparse_block = 4

const origin = Position { x: 0, y: 0 }

pub type Anchors {
  pub readonly slack: u32,
  // These two are by robots' numbers, and cover whole blocks. `packed` has this tick's positions.
  pub readonly points: List<Position>,
  pub readonly packed: List<Packed>,
  blocks: List<Block>,
  // How many ticks ago the robots were sorted.
  age: Size,
  strays: [Robot; max_strays],
  stray_count: Size,
}

// Each of these has a bit for each robot in a block.
type Block {
  // It was sorted, and hasn't left its anchor since.
  anchored: u64 = 0,
  // It was in the last tick, and hasn't been removed since.
  seen: u64 = 0,
  // In this tick it's both of those, and so isn't a stray.
  steady: u64 = 0,
}

// What a tick's positions mean for the order.
pub data Survey {
  // The order has to be made again before it can be used, as when there are too many strays.
  starts_over: Bool = false,
  // If this is false, no robot has moved more than twice the slack along an axis since the last
  // tick.
  has_jumps: Bool = false,
  // The strays that will still be strays in the next tick.
  adrift: Size = 0,
  // The robots that will leave their anchors in the next tick, if they keep up their speed.
  leaving: Size = 0,
}

pub fn Anchors.new(slack: u32, max_robots: Capacity) -> Anchors {
  Anchors {
    slack,
    points: List.filled(blocks_for(max_robots) * block_size, origin),
    packed: List.filled(blocks_for(max_robots) * block_size, u32(0)),
    blocks: List.filled(blocks_for(max_robots), Block {}),
    age: 0,
    strays: [0; max_strays],
    stray_count: 0,
  }
}

pub fn Anchors.strays(self) -> [Robot] { @strays[..@stray_count] }

pub inline fn Anchors.is_steady(self, robot: Robot) -> Bool {
  @blocks[block_of(robot)].steady & bit_of(robot) != 0
}

// Call this once the robot has left the fleet. It keeps its anchor, in case its number comes back
// at the same place. But no tick looks at a block that's empty, so that has to be left clear.
pub fn Anchors.note_removal(edit self, fleet: Fleet, robot: Robot) {
  edit block = @blocks[block_of(robot)]
  if fleet.bits[block_of(robot)] == 0 { block = Block {} } else { block.seen &= ~bit_of(robot) }
}

// Anchors every robot where it is now.
pub simd fn Anchors.reset(edit self, fleet: Fleet, positions: [Position]) {
  simd512.enable()
  each_block(fleet, positions, (number, row) => {
    edit points = @points.chunk(number, block_size)
    for k in 0..block_size { points[k] = row[k] }
    present = fleet.bits[number]
    @blocks[number] = Block { anchored: present, seen: present, steady: present }
  })

  (@age, @stray_count) = (0, 0)
}

// Packs a tick's positions, and lists the strays.
pub simd fn Anchors.survey(
  edit self,
  fleet: Fleet,
  positions: [Position],
  packing: Packing,
) -> Survey {
  simd512.enable()
  (@age, @stray_count) = (@age + 1, 0)
  warning = @slack - u32(Int(@slack) / (@age + 1))
  var survey = Survey {}, drifts = [u32(0); block_size]
  each_block(fleet, positions, (number, row) => {
    edit points = @points.chunk(number, block_size)
    edit packed = @packed.chunk(number, block_size)
    present = fleet.bits[number]
    var outside: u64 = 0, warned: u64 = 0
    if present.count_ones() <= sparse_block {
      for k in bits_of(present) {
        packed[k] = packing.pack(row[k])
        outside |= u64(drift(row[k], points[k]) > @slack) << k
        warned |= u64(drift(row[k], points[k]) > warning) << k
      }
    } else {
      for k in 0..block_size {
        packed[k] = packing.pack(row[k])
        drifts[k] = drift(row[k], points[k])
      }

      outside = present & bits_where(k => drifts[k] > @slack)
      warned = bits_where(k => drifts[k] > warning)
    }

    edit block = @blocks[number]
    seen = replace(edit block.seen, present)
    block.anchored &= ~outside
    block.steady = present & block.anchored & seen
    survey.leaving += (block.steady & warned).count_ones()
    strays = present & ~block.steady
    if strays == 0 { return }
    if outside & seen != 0 { survey.has_jumps = true }
    survey.adrift += (strays & ~block.anchored).count_ones()
    if strays.count_ones() > max_strays - @stray_count {
      survey.starts_over = true
      return
    }

    for k in bits_of(strays) {
      @strays[@stray_count] = u32(number * block_size + k)
      @stray_count += 1
    }

    for k in bits_of(strays & ~block.anchored) { points[k] = row[k] }
  })

  survey
}

inline fn drift(a: Position, b: Position) -> u32 { max(gap(a.x, b.x), gap(a.y, b.y)) }

// The subtraction can't wrap once it's read as unsigned.
inline fn gap(a: i32, b: i32) -> u32 { u32.wrap(max(a, b)) -% u32.wrap(min(a, b)) }

// Gives visit each of the fleet's blocks, with a position for every number in it.
inline fn each_block(fleet: Fleet, positions: [Position], visit: fn(Int, [Position])) {
  var padded = [origin; block_size]
  for block in fleet.blocks() {
    start = Int(block) * block_size
    if start + block_size <= positions.size {
      visit(block, positions[start..start + block_size])
    } else {
      padded[..positions.size - start].copy_from(positions[start..])
      visit(block, padded)
    }
  }
}
