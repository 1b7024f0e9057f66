// The leaders that each robot waits on, laid out for the search for rings.
//
// A robot has six slots for its leaders, which the search reads without a branch. The few robots
// that have more leaders keep the rest of their pairs in a chain.

import ./chains { Chains }
import ./robots { Capacity, Robot }

pub const slot_count = 6
const overflowing = slot_count + 1

pub type Waits {
  // A slot that isn't in use holds the robot itself.
  pub readonly slots: List<[Robot; slot_count]>,
  // How many slots each robot uses, or `overflowing` if it has a chain too.
  counts: List<u8>,
  pub readonly overflow: Chains,
}

pub fn Waits.new(max_robots: Capacity, max_pairs: Capacity) -> Waits {
  Waits {
    slots: List.filled_by(max_robots, robot => [u32(robot); slot_count]),
    counts: List.filled(max_robots, u8(0)),
    overflow: Chains.new(max_robots, max_pairs),
  }
}

pub inline fn Waits.is_waiting(self, robot: Robot) -> Bool {
  robot < @counts.size and @counts[robot] != 0
}

inline fn Waits.overflows(self, robot: Robot) -> Bool { @counts[robot] == overflowing }

// `place` is where the pair is in the dense array.
pub inline fn Waits.add(edit self, yielder: Robot, leader: Robot, place: u32) {
  count = @counts[yielder]
  if count < slot_count {
    @slots[yielder][count] = leader
    @counts[yielder] = count + 1
  } else {
    @overflow.link(yielder, place)
    @counts[yielder] = overflowing
  }
}

// leader_at gives the leader of the pair at a place.
pub inline fn Waits.remove(
  edit self,
  yielder: Robot,
  leader: Robot,
  place: u32,
  leader_at: fn(u32) -> Robot,
) {
  slot = @slot_of(yielder, leader)
  if not @overflows(yielder) {
    last = @counts[yielder] - 1
    @slots[yielder][slot] = @slots[yielder][last]
    @slots[yielder][last] = yielder
    @counts[yielder] = last
    return
  }

  if slot == slot_count {
    @overflow.unlink(place)
  } else {
    promoted = @overflow.first(yielder) else panic("a robot that overflows has a chain")
    @slots[yielder][slot] = leader_at(promoted)
    @overflow.unlink(promoted)
  }

  @counts[yielder] = slot_count + u8(not @overflow.is_empty(yielder))
}

// Follows a pair that has moved in the dense array.
pub inline fn Waits.move(edit self, yielder: Robot, leader: Robot, from: u32, to: u32) {
  if @overflows(yielder) and @slot_of(yielder, leader) == slot_count { @overflow.move(from, to) }
}

// Returns slot_count if the leader isn't in a slot.
inline fn Waits.slot_of(self, yielder: Robot, leader: Robot) -> Int {
  var matches: u32 = 1 << slot_count
  for slot in 0..slot_count { matches |= u32(@slots[yielder][slot] == leader) << slot }
  matches.trailing_zeros()
}
