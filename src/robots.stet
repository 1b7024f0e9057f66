// Robots' numbers, and the set of those that are in a table.

pub type Robot = u32

// How many robots or pairs there's room for. The limit lets every link between them be a u32.
pub type Capacity = Int where 0 <= it <= 1 << 30

// Robots are handled in blocks of consecutive numbers, with a bit for each.
pub const block_size = 64

pub fn blocks_for(capacity: Capacity) -> Size { capacity.ceil_div(block_size) }

pub inline fn block_of(robot: Robot) -> u32 { robot / block_size }

pub inline fn bit_of(robot: Robot) -> u64 { u64(1) << (robot % block_size) }

pub inline fn each_bit<E>(bits: u64, visit: fn(Int) fails E) fails E {
  var rest = bits
  while rest != 0 {
    visit(rest.trailing_zeros())
    rest &= rest - 1
  }
}

// A set of the numbers below a capacity. The blocks that have members are listed, so visiting them
// costs nothing for the rest.
pub type Fleet {
  pub readonly capacity: Capacity,
  pub readonly size: Size,
  pub readonly bits: List<u64>,
  listed: List<u32>,
  listed_count: Size,
  // Where each block that has members is in `listed`.
  places: List<u32>,
}

pub fn Fleet.new(capacity: Capacity) -> Fleet {
  Fleet {
    capacity,
    size: 0,
    bits: List.filled(blocks_for(capacity), u64(0)),
    listed: List.filled(blocks_for(capacity), u32(0)),
    listed_count: 0,
    places: List.filled(blocks_for(capacity), u32(0)),
  }
}

pub fn Fleet.blocks(self) -> [u32] { @listed[..@listed_count] }

pub fn Fleet.has(self, robot: Robot) -> Bool {
  robot < @capacity and @bits[block_of(robot)] & bit_of(robot) != 0
}

pub fn Fleet.each(self, visit: fn(Robot)) {
  for block in @blocks() {
    each_bit(@bits[block], lane => visit(u32(block * block_size + lane)))
  }
}

// Returns the lowest member whose number is at least `start`.
pub fn Fleet.first_from(self, start: Size) -> Robot? {
  var first: Robot? = none
  for block in @blocks() {
    skipped = max(start - Int(block) * block_size, 0)
    if skipped >= block_size or @bits[block] >> skipped == 0 { continue }
    robot = u32(Int(block) * block_size + skipped + (@bits[block] >> skipped).trailing_zeros())
    first = min(robot, first else robot)
  }

  first
}

pub fn Fleet.add(edit self, robot: Robot) {
  require robot < @capacity, not @has(robot)

  block = block_of(robot)
  if @bits[block] == 0 {
    @places[block] = u32(@listed_count)
    @listed[@listed_count] = block
    @listed_count += 1
  }

  @bits[block] |= bit_of(robot)
  @size += 1
}

pub fn Fleet.remove(edit self, robot: Robot) {
  require @has(robot)

  block = block_of(robot)
  @bits[block] &= ~bit_of(robot)
  @size -= 1
  if @bits[block] != 0 { return }
  @listed_count -= 1
  last = @listed[@listed_count]
  @listed[@places[block]] = last
  @places[last] = @places[block]
}
