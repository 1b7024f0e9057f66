// For each robot, a list of places in the dense array of pairs. A place is in at most one list.
//
// The lists are doubly linked. A list's head counts as the node before its first, and they all end
// at one spare node, so every change takes constant time and has no special case.

import ./robots { Capacity, Robot }

// A node is the position of its link to the next node, which its link to the previous one follows.
// The spare node comes first, then the heads, which have no second link, and then the places.
pub type Chains { links: List<u32>, first_place: u32, nodes: ProofOnly<List<Node>> }

// What the proofs know of a node. Ranks fall along a list, so it can't be a loop.
spec data Node { owner: Robot?, rank: Int }

const end: u32 = 0
const first_head = 2

pub fn Chains.new(max_robots: Capacity, max_pairs: Capacity) -> Chains {
  claim result.is_valid(), result.max_robots() == max_robots, result.max_pairs() == max_pairs
  claim every place: u32 { result.owner(place) is none }

  Chains {
    links: List.filled(first_head + max_robots + 2 * max_pairs, end),
    first_place: u32(first_head + max_robots),
    nodes: proof_only(
      range_list(0, first_head + max_robots + 2 * max_pairs).map(node => {
        Node {
          owner: if first_head <= node < first_head + max_robots {
            u32(node - first_head)
          } else {
            none
          },
          rank: 0,
        }
      })
    ),
  }
}

pub inline fn Chains.is_empty(self, robot: Robot) -> Bool {
  claim if @is_valid() and robot < @max_robots() {
    result == not any place: u32 { @owner(place) == robot }
  }

  @links[head_of(robot)] == end
}

pub inline fn Chains.first(self, robot: Robot) -> u32? {
  claim if @is_valid() and robot < @max_robots() {
    (if result is some(place) { @owner(place) == robot }) and every place: u32 {
      if @owner(place) == robot { @is_from(result, place) }
    }
  }

  @place_of(@links[head_of(robot)])
}

pub inline fn Chains.after(self, place: u32) -> u32? {
  claim if @is_valid() and @owner(place) is some(robot) {
    (if result is some(next) { @owner(next) == robot and not @is_from(next, place) })
      and every other: u32 {
        if @owner(other) == robot {
          @is_from(result, other) == (other != place and @is_from(place, other))
        }
      }
  }

  @place_of(@links[@node_of(place)])
}

pub inline fn Chains.link(edit self, robot: Robot, place: u32) {
  proved require @is_valid(), robot < @max_robots(), place < @max_pairs(), @owner(place) is none
  claim @is_valid(), @has_room_of(old self)
  claim every other: u32 {
    @owner(other) == if other == place { some(robot) } else { (old self).owner(other) }
  }

  first = @links[head_of(robot)]
  @nodes = proof_only(
    @nodes.with_item_at(@node_of(place), Node { owner: robot, rank: @nodes[first].rank + 1 })
  )
  @attach(place, head_of(robot), first)
}

pub inline fn Chains.unlink(edit self, place: u32) {
  proved require @is_valid(), @owner(place) is not none
  claim @is_valid(), @has_room_of(old self)
  claim every other: u32 {
    @owner(other) == if other == place { none } else { (old self).owner(other) }
  }

  (previous, next) = @neighbors(place)
  @links[previous] = u32(next)
  @links[next + 1] = u32(previous)
  @nodes = proof_only(@nodes.with_item_at(@node_of(place), Node { owner: none, rank: 0 }))
}

// Follows a pair that has moved to a place that's in no list.
pub inline fn Chains.move(edit self, from: u32, to: u32) {
  proved require @is_valid(), @owner(from) is not none, to < @max_pairs(), @owner(to) is none
  claim @is_valid(),
    @has_room_of(old self),
    @owner(from) is none,
    @owner(to) == (old self).owner(from)
  claim every other: u32 {
    other == from or other == to or @owner(other) == (old self).owner(other)
  }

  (previous, next) = @neighbors(from)
  @attach(to, previous, next)
  @nodes = proof_only(
    @nodes
      .with_item_at(@node_of(to), @nodes[@node_of(from)])
      .with_item_at(@node_of(from), Node { owner: none, rank: 0 })
  )
}

inline fn Chains.attach(edit self, place: u32, previous: Int, next: Int) {
  node = @node_of(place)
  @links[previous] = u32(node)
  @links[next + 1] = u32(node)
  @links[node] = u32(next)
  @links[node + 1] = u32(previous)
}

inline fn Chains.neighbors(self, place: u32) -> (Int, Int) {
  (@links[@node_of(place) + 1], @links[@node_of(place)])
}

inline fn head_of(robot: Robot) -> Int { first_head + Int(robot) }

inline fn Chains.node_of(self, place: u32) -> Int { Int(@first_place) + 2 * Int(place) }

inline fn Chains.place_of(self, node: u32) -> u32? {
  if node == end { none } else { (node - @first_place) / 2 }
}

// The claims above are written in these terms.

pub spec fn Chains.max_robots(self) -> Int { @first_place - first_head }

pub spec fn Chains.max_pairs(self) -> Int { (@links.size - @first_place) / 2 }

pub spec fn Chains.has_room_of(self, other: Chains) -> Bool {
  @first_place == other.first_place and @links.size == other.links.size
}

// The robot whose list has the place.
pub spec fn Chains.owner(self, place: u32) -> Robot? { @owner_of(@first_place + 2 * place) }

// Whether a walk that has got to `start` has yet to leave a place of the same list.
pub spec fn Chains.is_from(self, start: u32?, place: u32) -> Bool {
  start is some(at)
    and (at == place or @rank_of(@first_place + 2 * place) < @rank_of(@first_place + 2 * at))
}

spec fn Chains.owner_of(self, node: Int) -> Robot? {
  if 0 <= node < @nodes.size { @nodes[node].owner } else { none }
}

spec fn Chains.rank_of(self, node: Int) -> Int {
  if 0 <= node < @nodes.size { @nodes[node].rank } else { 0 }
}

spec fn Chains.is_listed(self, node: Int) -> Bool {
  node >= @first_place and @owner_of(node) is not none
}

// Whether two nodes are in one list, in this order.
spec fn Chains.precedes(self, a: Int, b: Int) -> Bool {
  @is_listed(b) and @owner_of(a) == @owner_of(b) and (a < @first_place or @rank_of(a) > @rank_of(b))
}

pub spec fn Chains.is_valid(self) -> Bool {
  first_head <= @first_place <= @links.size
    and @links.size == @nodes.size
    and @links.size < 1 << 32
    and (every node in 0..@first_place {
      if node < first_head {
        @nodes[node].owner is none
      } else {
        @nodes[node].owner is some(robot) and robot == node - first_head
      }
    })
    and (every node in 0..@nodes.size {
      if @is_listed(node) {
        (node - @first_place) % 2 == 0
          and node + 1 < @links.size
          and @precedes(@links[node + 1], node)
          and @links[@links[node + 1]] == node
      }
    })
    and (every node in 0..@nodes.size {
      if @nodes[node].owner is not none and @links[node] != end {
        @precedes(node, @links[node]) and @links[@links[node] + 1] == node
      }
    })
    // A link skips nothing.
    and every a in 0..@nodes.size {
      every b in 0..@nodes.size {
        if @precedes(a, b) {
          @links[a] != end and (@links[a] == b or @precedes(@links[a], b))
        }
      }
    }
}
