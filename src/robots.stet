// Robots' numbers, and the set of those that are in a table.

pub type Robot = u32

// How many robots or pairs there's room for. The limit lets every link between them be a u32.
pub type Capacity = Int where 0 <= it <= 1 << 30

// Robots are handled in blocks of consecutive numbers, with a bit for each.
pub const block_size = 64

pub fn blocks_for(capacity: Capacity) -> Size { capacity.ceil_div(block_size) }

pub inline fn block_of(robot: Robot) -> u32 { robot / block_size }

pub inline fn bit_of(robot: Robot) -> u64 { u64(1) << (robot % block_size) }

// Goes through the positions of a word's bits, from the lowest up.
pub type Bits { pub readonly word: ProofOnly<u64>, rest: u64 }
  claim every k in 0..64 {
    has_bit(@rest, k) == (has_bit(@word, k) and k >= @rest.trailing_zeros())
  }

pub inline fn bits_of(word: u64) -> Bits { Bits { word: proof_only(word), rest: word } }

pub Bits is Iterator {
  inline fn next(edit self) -> Int? {
    claim @word == old @word
    claim if result is some(k) {
      k == (old self).position() and has_bit(@word, k)
    } else {
      (old self).position() == 64 and @position() == 64
    }

    claim if result is some(k) {
      k < @position() and every j in k + 1..@position() { not has_bit(@word, j) }
    }

    if @rest == 0 { return none }
    k = @rest.trailing_zeros()
    @rest &= @rest - 1
    k
  }
}

// Every bit below this one has been visited, and no other has.
pub spec fn Bits.position(self) -> Int { @rest.trailing_zeros() }

// A set of the numbers below a capacity. The blocks that have members are listed, so visiting them
// costs nothing for the rest.
pub type Fleet {
  pub readonly capacity: Capacity,
  pub readonly size: Size,
  pub readonly bits: List<u64>,
  listed: List<u32>,
  listed_count: Size,
  // Where each block that has members is in `listed`.
  places: List<u32>,
}
  claim @bits.size == blocks_for(@capacity), @listed.size == @bits.size, @places.size == @bits.size
  claim @listed_count <= @listed.size
  claim every at in 0..@listed_count {
    @listed[at] < @bits.size and @bits[@listed[at]] != 0 and @places[@listed[at]] == at
  }
  claim every block, word in @bits {
    if word != 0 {
      @places[block] < @listed_count and @listed[@places[block]] == block
    }
  }
  claim every block, word in @bits {
    every k in 0..block_size {
      if has_bit(word, k) { block * block_size + k < @capacity }
    }
  }

pub fn Fleet.new(capacity: Capacity) -> Fleet {
  claim result.capacity == capacity, every robot: Robot { not result.has(robot) }

  Fleet {
    capacity,
    size: 0,
    bits: List.filled(blocks_for(capacity), u64(0)),
    listed: List.filled(blocks_for(capacity), u32(0)),
    listed_count: 0,
    places: List.filled(blocks_for(capacity), u32(0)),
  }
}

pub fn Fleet.blocks(self) -> [u32] { @listed[..@listed_count] }

pub fn Fleet.has(self, robot: Robot) -> Bool {
  claim result
    == (block_of(robot) < @bits.size and has_bit(@bits[block_of(robot)], robot % block_size))

  robot < @capacity and @bits[block_of(robot)] & bit_of(robot) != 0
}

// Lists the members, and returns how many there are.
pub inline fn Fleet.list(self, edit robots: [Robot]) -> Size {
  claim result <= robots.size, every robot: Robot { robots[..result].has(robot) == @has(robot) }

  var count = 0
  for turn, block in @blocks() {
    invariant every robot: Robot {
      robots[..count].has(robot) == (@has(robot) and @is_before(robot, turn))
    }

    for lane in bits_of(@bits[block]) {
      invariant every robot: Robot {
        robots[..count].has(robot)
          == (@has(robot) and @is_before_lane(robot, turn, _rest.position()))
      }

      robots[count] = u32(block * block_size + lane)
      count += 1
    }
  }

  count
}

// Returns the lowest member whose number is at least `start`.
pub fn Fleet.first_from(self, start: Size) -> Robot? {
  claim if result is some(robot) { @has(robot) and robot >= start }
  claim every robot: Robot {
    if @has(robot) and robot >= start { result is some(first) and first <= robot }
  }

  var first: Robot? = none
  for at, block in @blocks() {
    invariant every robot: Robot {
      if @has(robot) and robot >= start and @is_before(robot, at) {
        first is some(lowest) and lowest <= robot
      }
    }

    skipped = max(start - Int(block) * block_size, 0)
    if skipped >= block_size or @bits[block] >> skipped == 0 { continue }
    robot = u32(Int(block) * block_size + skipped + (@bits[block] >> skipped).trailing_zeros())
    first = min(robot, first else robot)
  }

  first
}

pub fn Fleet.add(edit self, robot: Robot) {
  require robot < @capacity, not @has(robot)
  claim @capacity == old @capacity
  claim every other: Robot { @has(other) == (other == robot or (old self).has(other)) }
  claim every other: Robot { @has_block_of(other) or not (old self).has_block_of(other) }

  block = block_of(robot)
  if @bits[block] == 0 {
    @places[block] = u32(@listed_count)
    @listed[@listed_count] = block
    @listed_count += 1
  }

  @bits[block] |= bit_of(robot)
  @size += 1
}

pub fn Fleet.remove(edit self, robot: Robot) {
  require @has(robot)
  claim @capacity == old @capacity
  claim every other: Robot { @has(other) == (other != robot and (old self).has(other)) }
  claim every other: Robot {
    block_of(other) == block_of(robot) or @has_block_of(other) == (old self).has_block_of(other)
  }

  block = block_of(robot)
  @bits[block] &= ~bit_of(robot)
  @size -= 1
  if @bits[block] != 0 { return }
  @listed_count -= 1
  last = @listed[@listed_count]
  @listed[@places[block]] = last
  @places[last] = @places[block]
}

// Where a member's block comes in blocks().
pub spec fn Fleet.turn_of(self, robot: Robot) -> Int { @places.get(block_of(robot)) else 0 }

// Whether the number is in one of the first few of blocks().
pub spec fn Fleet.is_before(self, robot: Robot, turn: Int) -> Bool {
  @has_block_of(robot) and @places[block_of(robot)] < turn
}

// The same, or in one of the first few lanes of the next block.
pub spec fn Fleet.is_before_lane(self, robot: Robot, turn: Int, lane: Int) -> Bool {
  @is_before(robot, if robot % block_size < lane { turn + 1 } else { turn })
}

pub spec fn Fleet.has_block_of(self, robot: Robot) -> Bool {
  block_of(robot) < @bits.size and @bits[block_of(robot)] != 0
}

pub spec fn Fleet.is_below(self, end: Int) -> Bool {
  every robot: Robot { not @has(robot) or robot < end }
}
