// Queues of robots, in which each waits on the one ahead of it. They can be cut and joined
// anywhere, and one that closes into a loop can name the loop's cheapest robot.
//
// Many loops can share one long stretch, so walking around each would take quadratic time. Instead
// each queue is a splay tree, in order from front to back, and a call takes logarithmic time on
// average.

import ./robots { Capacity, Robot }
import ./room { room_for }
import ./roster { Roster }

const nobody = Robot.max_value()

// Each member is in one queue.
pub type Queues { members: Roster, nodes: List<Node> }

// `ahead` and `behind` are the node's children. `last` and `cheapest` sum up its subtree.
type Node { cost: Int, parent: Robot, ahead: Robot, behind: Robot, last: Robot, cheapest: Robot }

pub fn Queues.new(max_robots: Capacity) -> Queues {
  unused = Node { cost: 0, parent: 0, ahead: 0, behind: 0, last: 0, cheapest: 0 }
  Queues { members: Roster.new(max_robots), nodes: room_for(max_robots, unused, 32) }
}

pub inline fn Queues.has(self, robot: Robot) -> Bool { @members.has(robot) }

// Adds a robot, in a queue of its own.
pub fn Queues.add(edit self, robot: Robot, cost: Int) {
  require not @has(robot)

  @members.add(robot)
  @nodes[robot] = Node {
    cost,
    parent: nobody,
    ahead: nobody,
    behind: nobody,
    last: robot,
    cheapest: robot,
  }
}

// Returns the last robot of some queue, if there are any. Until a robot is added or removed, it's
// always the queue of the same member.
pub fn Queues.any_last(edit self) -> Robot? {
  member = try @members.all().last()
  @splay(member)
  @nodes[member].last
}

// Takes a queue's last robot, and one that waits on it. The yielder joins that queue, and brings
// along those behind it. But if it's in that queue already, they form a loop. Then the queue is cut
// ahead of the yielder, and this returns the loop's cheapest robot.
pub fn Queues.extend(edit self, last: Robot, yielder: Robot) -> Robot? {
  @splay(last)
  @splay(yielder)
  @cut_ahead_of(yielder)
  if @nodes[yielder].last == last { return @nodes[yielder].cheapest }
  @join(last, yielder)
  none
}

// Removes a robot, which cuts its queue in two.
pub fn Queues.remove(edit self, robot: Robot) {
  @splay(robot)
  for child in [@nodes[robot].ahead, @nodes[robot].behind] { @set_parent(child, nobody) }
  @members.remove(robot)
}

fn Queues.cut_ahead_of(edit self, root: Robot) {
  @set_parent(@nodes[root].ahead, nobody)
  @nodes[root].ahead = nobody
  @sum_up(root)
}

// Both robots are roots.
fn Queues.join(edit self, last: Robot, first: Robot) {
  require @nodes[last].parent == nobody, @nodes[last].last == last

  @nodes[last].parent = first
  @nodes[first].ahead = last
  @sum_up(first)
}

// Makes a robot the root of its tree.
fn Queues.splay(edit self, robot: Robot) {
  while @nodes[robot].parent != nobody {
    parent = @nodes[robot].parent
    above = @nodes[parent].parent
    if above != nobody {
      is_straight = (@nodes[parent].ahead == robot) == (@nodes[above].ahead == parent)
      @rotate(if is_straight { parent } else { robot })
    }

    @rotate(robot)
  }
}

// Lifts a robot above its parent, and keeps the queue's order.
fn Queues.rotate(edit self, robot: Robot) {
  parent = @nodes[robot].parent
  above = @nodes[parent].parent
  if @nodes[parent].ahead == robot {
    @set_parent(@nodes[robot].behind, parent)
    @nodes[parent].ahead = @nodes[robot].behind
    @nodes[robot].behind = parent
  } else {
    @set_parent(@nodes[robot].ahead, parent)
    @nodes[parent].behind = @nodes[robot].ahead
    @nodes[robot].ahead = parent
  }

  @nodes[parent].parent = robot
  @nodes[robot].parent = above
  if above != nobody {
    edit node = @nodes[above]
    if node.ahead == parent { node.ahead = robot } else { node.behind = robot }
  }

  @sum_up(parent)
  @sum_up(robot)
}

inline fn Queues.set_parent(edit self, child: Robot, parent: Robot) {
  if child != nobody { @nodes[child].parent = parent }
}

inline fn Queues.sum_up(edit self, robot: Robot) {
  Node { ahead, behind, .. } = @nodes[robot]
  @nodes[robot].last = if behind == nobody { robot } else { @nodes[behind].last }
  @nodes[robot].cheapest = @cheapest_with(@cheapest_with(robot, ahead), behind)
}

// Returns the cheapest among a robot and a subtree. In a tie, that's the highest number.
inline fn Queues.cheapest_with(self, robot: Robot, subtree: Robot) -> Robot {
  if subtree == nobody { return robot }
  other = @nodes[subtree].cheapest
  if (@nodes[other].cost, robot) < (@nodes[robot].cost, other) { other } else { robot }
}
