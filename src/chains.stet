// For each robot, a list of places in the dense array of pairs. A place is in at most one list.
//
// The lists are doubly linked. A list's head counts as the node before its first, and they all end
// at one spare node, so every change takes constant time and has no special case.

import ./robots { Capacity, Robot }

// A node is the position of its link to the next node, which its link to the previous one follows.
// The spare node comes first, then the heads, which have no second link, and then the places.
pub type Chains { links: List<u32>, first_place: u32 }

const end: u32 = 0
const first_head = 2

pub fn Chains.new(max_robots: Capacity, max_pairs: Capacity) -> Chains {
  Chains {
    links: List.filled(first_head + max_robots + 2 * max_pairs, end),
    first_place: u32(first_head + max_robots),
  }
}

pub inline fn Chains.is_empty(self, robot: Robot) -> Bool { @links[head_of(robot)] == end }

pub inline fn Chains.first(self, robot: Robot) -> u32? { @place_of(@links[head_of(robot)]) }

pub inline fn Chains.after(self, place: u32) -> u32? { @place_of(@links[@node_of(place)]) }

pub inline fn Chains.link(edit self, robot: Robot, place: u32) {
  @attach(place, head_of(robot), @links[head_of(robot)])
}

pub inline fn Chains.unlink(edit self, place: u32) {
  (previous, next) = @neighbors(place)
  @links[previous] = u32(next)
  @links[next + 1] = u32(previous)
}

// Follows a pair that has moved to a place that's in no list.
pub inline fn Chains.move(edit self, from: u32, to: u32) {
  (previous, next) = @neighbors(from)
  @attach(to, previous, next)
}

inline fn Chains.attach(edit self, place: u32, previous: Int, next: Int) {
  node = @node_of(place)
  @links[previous] = u32(node)
  @links[next + 1] = u32(node)
  @links[node] = u32(next)
  @links[node + 1] = u32(previous)
}

inline fn Chains.neighbors(self, place: u32) -> (Int, Int) {
  (@links[@node_of(place) + 1], @links[@node_of(place)])
}

inline fn head_of(robot: Robot) -> Int { first_head + Int(robot) }

inline fn Chains.node_of(self, place: u32) -> Int { Int(@first_place) + 2 * Int(place) }

inline fn Chains.place_of(self, node: u32) -> u32? {
  if node == end { none } else { (node - @first_place) / 2 }
}
