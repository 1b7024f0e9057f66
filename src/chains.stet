// For each robot, a list of places in the dense array of pairs. A place is in at most one list.
//
// The lists are circular and doubly linked, and each has a node of its own as its head, so every
// change takes constant time and has no special case.

import ./robots { Capacity, Robot }

// Robot n's head is node n, and the places' nodes come after all the heads.
pub type Chains { nodes: List<Node>, heads: u32 }

type Node { previous: u32, next: u32 }

pub fn Chains.new(max_robots: Capacity, max_pairs: Capacity) -> Chains {
  Chains {
    nodes: List.filled_by(max_robots + max_pairs, n => Node { previous: u32(n), next: u32(n) }),
    heads: u32(max_robots),
  }
}

pub fn Chains.first(self, robot: Robot) -> u32? { @place_of(@nodes[robot].next) }

pub fn Chains.after(self, place: u32) -> u32? { @place_of(@nodes[@heads + place].next) }

pub fn Chains.link(edit self, robot: Robot, place: u32) {
  @attach(place, Node { previous: robot, next: @nodes[robot].next })
}

pub fn Chains.unlink(edit self, place: u32) {
  node = @nodes[@heads + place]
  @nodes[node.previous].next = node.next
  @nodes[node.next].previous = node.previous
}

// Follows a pair that has moved to a place that's in no list.
pub fn Chains.move(edit self, from: u32, to: u32) { @attach(to, @nodes[@heads + from]) }

fn Chains.attach(edit self, place: u32, take node: Node) {
  at = @heads + place
  @nodes[node.previous].next = at
  @nodes[node.next].previous = at
  @nodes[at] = node
}

fn Chains.place_of(self, node: u32) -> u32? {
  if node < @heads { none } else { node - @heads }
}
