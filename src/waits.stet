// The leaders that each robot waits on, laid out for the search for rings.
//
// A robot has six slots for its leaders, which the search reads without a branch. The few robots
// that have more leaders keep the rest of their pairs in a chain.

import ./chains { Chains }
import ./robots { Capacity, Robot }

pub const slot_count = 6
const overflowing = slot_count + 1

pub type Waits {
  // A slot that isn't in use holds the robot itself.
  pub readonly slots: List<[Robot; slot_count]>,
  // How many slots each robot uses, or `overflowing` if it has a chain too.
  counts: List<u8>,
  pub readonly overflow: Chains,
  by_place: ProofOnly<SpecMap<u32, Wait>>,
}

// What the proofs know of the pair at a place.
pub data Wait { yielder: Robot, leader: Robot }

pub fn Waits.new(max_robots: Capacity, max_pairs: Capacity) -> Waits {
  claim result.is_valid(), result.slots.size == max_robots, result.overflow.max_pairs() == max_pairs
  claim every place: u32 { result.at(place) is none }

  Waits {
    slots: List.filled_by(max_robots, robot => [u32(robot); slot_count]),
    counts: List.filled(max_robots, u8(0)),
    overflow: Chains.new(max_robots, max_pairs),
    by_place: proof_only(SpecMap()),
  }
}

pub inline fn Waits.is_waiting(self, robot: Robot) -> Bool {
  claim if @is_valid() and result { @has(robot, @slots[robot][0]) }
  claim if @is_valid() and not result {
    every leader: Robot { not @has(robot, leader) }
  }

  robot < @counts.size and @counts[robot] != 0
}

inline fn Waits.overflows(self, robot: Robot) -> Bool { @counts[robot] == overflowing }

// `place` is where the pair is in the dense array.
pub inline fn Waits.add(edit self, yielder: Robot, leader: Robot, place: u32) {
  proved require @is_valid(), place < @overflow.max_pairs(), @at(place) is none
  proved require yielder != leader, not @has(yielder, leader)
  claim @is_valid(), @overflow.has_room_of(old @overflow), @at(place) == Wait { yielder, leader }
  claim every other: u32 { other == place or @at(other) == (old self).at(other) }

  @by_place = proof_only(@by_place.with_entry(place, Wait { yielder, leader }))
  count = @counts[yielder]
  if count < slot_count {
    @slots[yielder][count] = leader
    @counts[yielder] = count + 1
  } else {
    @overflow.link(yielder, place)
    @counts[yielder] = overflowing
  }
}

// leader_at gives the leader of the pair at a place.
pub inline fn Waits.remove(
  edit self,
  yielder: Robot,
  leader: Robot,
  place: u32,
  leader_at: fn(u32) -> Robot,
) {
  proved require @is_valid(), @at(place) == Wait { yielder, leader }
  proved require every other, wait in @by_place { leader_at(other) == wait.leader }
  claim @is_valid(), @overflow.has_room_of(old @overflow), @at(place) is none
  claim every other: u32 { other == place or @at(other) == (old self).at(other) }

  spec before = self
  prove @is_valid_for(yielder)
  @by_place = proof_only(@by_place.without(place))
  prove every a: Robot {
    every b: Robot {
      @has(a, b) == (before.has(a, b) and not (a == yielder and b == leader))
    }
  }

  slot = @slot_of(yielder, leader)
  if not @overflows(yielder) {
    last = @counts[yielder] - 1
    @slots[yielder][slot] = @slots[yielder][last]
    @slots[yielder][last] = yielder
    @counts[yielder] = last

    return
  }

  if slot == slot_count {
    @overflow.unlink(place)
  } else {
    promoted = @overflow.first(yielder) else panic("a robot that overflows has a chain")
    @slots[yielder][slot] = leader_at(promoted)
    @overflow.unlink(promoted)
    prove @at(promoted) == Wait { yielder, leader: @slots[yielder][slot] }
    prove not before.is_in_a_slot(Wait { yielder, leader: @slots[yielder][slot] })
    prove every other, wait in @by_place {
      @is_in_a_slot(wait) == (other == promoted or before.is_in_a_slot(wait))
    }
  }

  @counts[yielder] = slot_count + u8(not @overflow.is_empty(yielder))
  prove every robot: Robot {
    if robot < @slots.size and robot != yielder { @is_valid_for(robot) }
  }
}

// Follows a pair that has moved in the dense array.
pub inline fn Waits.move(edit self, yielder: Robot, leader: Robot, from: u32, to: u32) {
  proved require @is_valid(), @at(from) == Wait { yielder, leader }
  proved require to < @overflow.max_pairs(), @at(to) is none
  claim @is_valid(),
    @overflow.has_room_of(old @overflow),
    @at(from) is none,
    @at(to) == Wait { yielder, leader }
  claim every other: u32 {
    other == from or other == to or @at(other) == (old self).at(other)
  }

  @by_place = proof_only(@by_place.without(from).with_entry(to, Wait { yielder, leader }))
  if @overflows(yielder) and @slot_of(yielder, leader) == slot_count { @overflow.move(from, to) }
}

// Returns slot_count if the leader isn't in a slot.
inline fn Waits.slot_of(self, yielder: Robot, leader: Robot) -> Int {
  claim 0 <= result <= slot_count, yielder < @slots.size
  claim if result < slot_count { @slots[yielder][result] == leader }
  claim every slot in 0..result { @slots[yielder][slot] != leader }

  var matches: u32 = 1 << slot_count
  for slot in 0..slot_count { matches |= u32(@slots[yielder][slot] == leader) << slot }
  matches.trailing_zeros()
}

// The claims above are written in these terms.

pub spec fn Waits.at(self, place: u32) -> Wait? { @by_place.get(place) }

pub spec fn Waits.has(self, yielder: Robot, leader: Robot) -> Bool {
  any _, wait in @by_place { wait.yielder == yielder and wait.leader == leader }
}

pub spec fn Waits.is_in_a_slot(self, wait: Wait) -> Bool {
  wait.yielder < @slots.size
    and any slot in 0..slot_count { @slots[wait.yielder][slot] == wait.leader }
}

pub spec fn Waits.is_valid(self) -> Bool {
  @overflow.is_valid()
    and @slots.size == @counts.size
    and @slots.size == @overflow.max_robots()
    and (every robot: Robot {
      if robot < @slots.size { @is_valid_for(robot) }
    })
    and (every place: u32 {
      if @overflow.owner(place) is not none { @by_place.has(place) }
    })
    and (every place, wait in @by_place {
      wait.yielder < @slots.size
        and wait.yielder != wait.leader
        and @overflow.owner(place) == if @is_in_a_slot(wait) { none } else { some(wait.yielder) }
    })
    and every a, first in @by_place {
      every b, second in @by_place {
        if first == second { a == b }
      }
    }
}

spec fn Waits.is_valid_for(self, robot: Robot) -> Bool {
  require robot < @slots.size, robot < @counts.size

  @counts[robot] <= overflowing
    and (@counts[robot] == overflowing) == (any place: u32 { @overflow.owner(place) == robot })
    and every slot in 0..slot_count {
      if slot < @counts[robot] {
        @has(robot, @slots[robot][slot])
          and every other in 0..slot { @slots[robot][other] != @slots[robot][slot] }
      } else {
        @slots[robot][slot] == robot
      }
    }
}

// A robot's leaders are in its slots, or if those are full, in its chain.
pub proof fn Waits.has_leaders_of(self, robot: Robot) {
  require @is_valid(), robot < @slots.size
  claim every leader in @slots[robot] { leader == robot or @has(robot, leader) }
  claim every place: u32 {
    if @overflow.owner(place) == robot { @at(place) is some(wait) and wait.yielder == robot }
  }

  claim every place: u32 {
    if @at(place) is some(wait) and wait.yielder == robot {
      @is_in_a_slot(wait)
        or (@overflow.owner(place) == robot and @slots[robot][slot_count - 1] != robot)
    }
  }
}
