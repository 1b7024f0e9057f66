// Queues of robots, in which each waits on the one ahead of it. They can be cut and joined
// anywhere, and one that closes into a loop can name the loop's cheapest robot.
//
// Many loops can share one long stretch, so walking around each would take quadratic time. Instead
// each queue is a splay tree, in order from front to back, and a call takes logarithmic time on
// average.

part proofs/queues

import ./graph { Graph, all_numbers, among, are_mutual, is_in_a_ring, paths_join, reaches }
import ./robots { Capacity, Robot }
import ./room { room_for }
import ./roster { Roster }

const nobody = Robot.max_value()

// Each member is in one queue.
pub type Queues { members: Roster, nodes: List<Node>, pub readonly graph: ProofOnly<Graph> }

// `ahead` and `behind` are the node's children. `last` and `cheapest` sum up its subtree.
type Node {
  cost: Int,
  parent: Robot,
  ahead: Robot,
  behind: Robot,
  last: Robot,
  cheapest: Robot,
  span: ProofOnly<Span>,
}

// What the proofs know of a subtree.
spec data Span { first: Robot, size: Int }

pub fn Queues.new(max_robots: Capacity) -> Queues {
  unused = Node {
    cost: 0,
    parent: 0,
    ahead: 0,
    behind: 0,
    last: 0,
    cheapest: 0,
    span: proof_only(Span { first: 0, size: 0 }),
  }

  Queues {
    members: Roster.new(max_robots),
    nodes: room_for(max_robots, unused, 32),
    graph: proof_only(SpecSet()),
  }
}

// Starts with no queues. The graph tells the proofs who waits on whom.
pub inline fn Queues.start(edit self, graph: ProofOnly<Graph>) {
  claim @is_valid(), @is_empty(), identical(@graph, graph)

  @members.clear()
  @graph = graph
}

pub inline fn Queues.has(self, robot: Robot) -> Bool { @members.has(robot) }

// Adds a robot, in a queue of its own.
pub fn Queues.add(edit self, robot: Robot, cost: Int) {
  require not @has(robot)
  proved require @is_valid()
  claim @is_valid(), @cost(robot) == cost
  claim every other: Robot { @has(other) == (other == robot or (old self).has(other)) }
  claim every other: Robot { other == robot or @cost(other) == (old self).cost(other) }

  prove every other: Robot {
    if @has(other) { @has(@node(other).cheapest) }
  } by {
    @names_members(other)
  }

  @members.add(robot)
  @nodes[robot] = Node {
    cost,
    parent: nobody,
    ahead: nobody,
    behind: nobody,
    last: robot,
    cheapest: robot,
    span: proof_only(Span { first: robot, size: 1 }),
  }
}

// Returns the last robot of some queue, if there are any. Until a robot is added or removed, it's
// always the queue of the same member.
pub fn Queues.any_last(edit self) -> Robot? {
  proved require @is_valid()
  claim @is_valid(), @has_members_of(old self)
  claim if result is some(last) { @has(last) } else { @is_empty() }

  member = try @members.all().last()
  @splay(member)
  proof @names_members(member)
  @nodes[member].last
}

// Takes a queue's last robot, and one that waits on it. The yielder joins that queue, and brings
// along those behind it. But if it's in that queue already, they form a loop. Then the queue is cut
// ahead of the yielder, and this returns the loop's cheapest robot.
pub fn Queues.extend(edit self, last: Robot, yielder: Robot) -> Robot? {
  proved require @is_valid(),
    @has(last),
    @has(yielder),
    last != yielder,
    @graph.has((yielder, last))
  claim @is_valid(), @has_members_of(old self)
  claim if result is some(robot) {
    @has(robot) and is_in_a_ring(among(@graph, @no_cheaper_than(robot)), robot)
  }

  @splay(last)
  @splay(yielder)
  @cut_ahead_of(yielder)
  if @nodes[yielder].last == last {
    proof @closes_a_loop(yielder)
    return @nodes[yielder].cheapest
  }

  @join(last, yielder)
  none
}

// Removes a robot, which cuts its queue in two.
pub fn Queues.remove(edit self, robot: Robot) {
  proved require @is_valid(), @has(robot)
  claim @is_valid(), every other: Robot { @cost(other) == (old self).cost(other) }
  claim every other: Robot { @has(other) == (other != robot and (old self).has(other)) }

  @splay(robot)
  @set_parent(@nodes[robot].ahead, nobody)
  @set_parent(@nodes[robot].behind, nobody)
  @members.remove(robot)
}

fn Queues.cut_ahead_of(edit self, root: Robot) {
  proved require @is_valid(), @has(root), @node(root).parent == nobody
  claim @is_valid(),
    @has_members_of(old self),
    @node(root).parent == nobody,
    @node(root).ahead == nobody

  @set_parent(@nodes[root].ahead, nobody)
  @nodes[root].ahead = nobody
  @sum_up(root)
}

// Both robots are roots.
fn Queues.join(edit self, last: Robot, first: Robot) {
  require @nodes[last].parent == nobody, @nodes[last].last == last
  proved require @is_valid(), @has(last), @has(first), last != first, @graph.has((first, last))
  proved require @node(first).parent == nobody, @node(first).ahead == nobody
  claim @is_valid(), @has_members_of(old self)

  @nodes[last].parent = first
  @nodes[first].ahead = last
  @sum_up(first)
}

// Makes a robot the root of its tree.
fn Queues.splay(edit self, robot: Robot) {
  proved require @is_valid(), @has(robot)
  claim @is_valid(), @has_members_of(old self), @node(robot).parent == nobody

  while @nodes[robot].parent != nobody {
    parent = @nodes[robot].parent
    above = @nodes[parent].parent
    if above != nobody {
      is_straight = (@nodes[parent].ahead == robot) == (@nodes[above].ahead == parent)
      @rotate(if is_straight { parent } else { robot })
    }

    @rotate(robot)
  }
}

// Lifts a robot above its parent, and keeps the queue's order.
fn Queues.rotate(edit self, robot: Robot) {
  require @nodes[robot].parent != nobody
  proved require @is_valid(), @has(robot)
  claim @is_valid(), @has_members_of(old self)

  proof @has_distinct_relatives(robot)
  parent = @nodes[robot].parent
  @swap_with_parent(robot)
  @sum_up(parent)
  @sum_up(robot)
  prove @has_links_rotated(old self, robot)
  prove @is_summed_up(parent) and @is_summed_up(robot)
  proof @rotation_keeps_it_valid(old self, robot)
}

inline fn Queues.swap_with_parent(edit self, robot: Robot) {
  proved require @can_rotate(robot)
  claim @has_members_of(old self), @has_links_rotated(old self, robot)

  Node { parent, ahead, behind, .. } = @nodes[robot]
  above = @nodes[parent].parent
  if @nodes[parent].ahead == robot {
    @set_parent(behind, parent)
    @nodes[parent].ahead = behind
    @nodes[robot].behind = parent
  } else {
    @set_parent(ahead, parent)
    @nodes[parent].behind = ahead
    @nodes[robot].ahead = parent
  }

  @nodes[parent].parent = robot
  @nodes[robot].parent = above
  if above == nobody { return }
  edit node = @nodes[above]
  if node.ahead == parent { node.ahead = robot } else { node.behind = robot }
}

inline fn Queues.set_parent(edit self, child: Robot, parent: Robot) {
  if child != nobody { @nodes[child].parent = parent }
}

inline fn Queues.sum_up(edit self, robot: Robot) {
  spec was = (old self).node(robot)
  claim @has_members_of(old self), @nodes.size == old @nodes.size
  claim every other: Robot {
    other == robot or identical(@node(other), (old self).node(other))
  }

  claim @node(robot).parent == was.parent,
    @node(robot).ahead == was.ahead,
    @node(robot).behind == was.behind
  claim if was.ahead != robot and was.behind != robot and (old self).span_of(robot).size >= 1 {
    @is_summed_up(robot)
  }

  Node { ahead, behind, .. } = @nodes[robot]
  @nodes[robot].last = if behind == nobody { robot } else { @nodes[behind].last }
  @nodes[robot].cheapest = @cheapest_with(@cheapest_with(robot, ahead), behind)
  @nodes[robot].span = proof_only(@span_of(robot))
}

// Returns the cheapest among a robot and a subtree. In a tie, that's the highest number.
inline fn Queues.cheapest_with(self, robot: Robot, subtree: Robot) -> Robot {
  if subtree == nobody { return robot }
  other = @nodes[subtree].cheapest
  if (@nodes[other].cost, robot) < (@nodes[robot].cost, other) { other } else { robot }
}

// The claims above are written in these terms.

pub spec fn Queues.cost(self, robot: Robot) -> Int { @node(robot).cost }

pub spec fn Queues.is_empty(self) -> Bool {
  every robot: Robot { not @has(robot) }
}

// Whether they have the same members, at the same costs.
pub spec fn Queues.has_members_of(self, other: Queues) -> Bool {
  identical(@members, other.members) and every robot: Robot { @cost(robot) == other.cost(robot) }
}

// Whether a is chosen before b, given their costs.
pub spec fn is_cheaper(a: Robot, a_cost: Int, b: Robot, b_cost: Int) -> Bool {
  a_cost < b_cost or (a_cost == b_cost and a > b)
}

pub spec fn Queues.no_cheaper_than(self, robot: Robot) -> SpecSet<Robot> {
  opaque

  claim every other: Robot {
    result.has(other) == (@has(other) and not @is_cheaper(other, robot))
  }

  all_numbers().filter(other => @has(other) and not @is_cheaper(other, robot))
}

pub spec fn Queues.is_valid(self) -> Bool {
  opaque

  every robot: Robot {
    if @has(robot) { @is_linked(robot) and @is_summed_up(robot) }
  }
}
