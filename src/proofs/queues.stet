// Why the robot that's named for a loop is in one, and is its cheapest.
//
// Each node only has to agree with its children, so a rotation keeps that. By induction, a subtree
// is then a path of waits from its last robot to its first.

part of queues

spec fn Queues.node(self, robot: Robot) -> Node {
  @nodes.get(robot) else Node {
    cost: 0,
    parent: nobody,
    ahead: nobody,
    behind: nobody,
    last: robot,
    cheapest: robot,
    span: proof_only(Span { first: robot, size: 1 }),
  }
}

spec fn Queues.is_cheaper(self, a: Robot, b: Robot) -> Bool { is_cheaper(a, @cost(a), b, @cost(b)) }

spec fn Queues.is_linked(self, robot: Robot) -> Bool {
  Node { parent, ahead, behind, .. } = @node(robot)
  robot < @nodes.size
    and robot != nobody
    and (parent == nobody
      or (@has(parent) and (@node(parent).ahead == robot or @node(parent).behind == robot)))
    and (ahead == nobody
      or (@has(ahead)
        and ahead != behind
        and @node(ahead).parent == robot
        and @graph.has((robot, @node(ahead).last))))
    and (behind == nobody
      or (@has(behind)
        and @node(behind).parent == robot
        and @graph.has((@node(behind).span.first, robot))))
}

spec fn Queues.is_summed_up(self, robot: Robot) -> Bool {
  node = @node(robot)
  node.span == @span_of(robot)
    and node.span.size >= 1
    and node.last == (if node.behind == nobody { robot } else { @node(node.behind).last })
    and node.cheapest == @least_with(@least_with(robot, node.ahead), node.behind)
}

spec fn Queues.sums_up_as(self, robot: Robot, other: Node) -> Bool {
  node = @node(robot)
  node.span == other.span and node.last == other.last and node.cheapest == other.cheapest
}

spec fn Queues.span_of(self, robot: Robot) -> Span {
  Node { ahead, behind, .. } = @node(robot)
  Span {
    first: if ahead == nobody { robot } else { @node(ahead).span.first },
    size: @size_of(ahead) + 1 + @size_of(behind),
  }
}

spec fn Queues.size_of(self, subtree: Robot) -> Int {
  if subtree == nobody { 0 } else { @node(subtree).span.size }
}

spec fn Queues.least_with(self, robot: Robot, subtree: Robot) -> Robot {
  if subtree != nobody and @is_cheaper(@node(subtree).cheapest, robot) {
    @node(subtree).cheapest
  } else {
    robot
  }
}

// Whether the robots that a rotation moves are all different.
spec fn Queues.can_rotate(self, robot: Robot) -> Bool {
  Node { parent, ahead, behind, .. } = @node(robot)
  above = @node(parent).parent
  parent != robot
    and above != robot
    and above != parent
    and ahead != robot
    and ahead != parent
    and behind != robot
    and behind != parent
    and (above == nobody
      or (above != ahead
        and above != behind
        and (@node(above).ahead == parent) != (@node(above).behind == parent)))
}

// Sizes grow toward the root, so no robot is its own ancestor.
proof fn Queues.has_distinct_relatives(self, robot: Robot) {
  spec node = @node(robot)

  require @is_valid(), @has(robot), node.parent != nobody

  spec parent = @node(node.parent)
  claim @is_linked(robot), @is_summed_up(robot), @is_linked(node.parent), @is_summed_up(node.parent)
  claim every child in [node.ahead, node.behind, parent.ahead, parent.behind] {
    0 <= @size_of(child) < parent.span.size
  }

  claim @size_of(node.ahead) < node.span.size, @size_of(node.behind) < node.span.size
  claim @can_rotate(robot), parent.parent == nobody or @size_of(parent.parent) > parent.span.size
}

// Whether the robot has been lifted above its parent, and only those two are summed up afresh.
spec fn Queues.has_links_rotated(self, before: Queues, robot: Robot) -> Bool {
  was = before.node(robot)
  parent = was.parent
  above = before.node(parent).parent
  is_ahead = before.node(parent).ahead == robot
  moved = if is_ahead { was.behind } else { was.ahead }
  @nodes.size == before.nodes.size and every other: Robot {
    now = @node(other)
    then = before.node(other)
    if other == robot {
      now.parent == above
        and (now.ahead, now.behind)
          == if is_ahead { (was.ahead, parent) } else { (parent, was.behind) }
    } else if other == parent {
      now.parent == robot
        and (now.ahead, now.behind)
          == if is_ahead { (moved, then.behind) } else { (then.ahead, moved) }
    } else {
      @sums_up_as(other, then)
        and now.parent == (if other == moved and moved != nobody { parent } else { then.parent })
        and now.ahead
          == (if other == above and above != nobody and then.ahead == parent {
            robot
          } else {
            then.ahead
          })
        and now.behind
          == (if other == above and above != nobody and then.behind == parent {
            robot
          } else {
            then.behind
          })
    }
  }
}

proof fn Queues.rotation_keeps_it_valid(self, before: Queues, robot: Robot) {
  spec parent = before.node(robot).parent

  require before.is_valid(), before.has(robot), parent != nobody
  require @has_members_of(before),
    identical(@graph, before.graph),
    @has_links_rotated(before, robot)
  require @is_summed_up(parent), @is_summed_up(robot)

  claim @is_valid()

  before.has_distinct_relatives(robot)
  prove @sums_up_as(robot, before.node(parent)) by { cases before.node(parent).ahead == robot }
  prove @is_linked(robot) and @is_linked(parent) by { cases before.node(parent).ahead == robot }
  prove every other: Robot {
    if @has(other) and other != robot and other != parent {
      @is_linked(other) and @is_summed_up(other)
    }
  } by {
    prove before.is_linked(other) and before.is_summed_up(other)
    cases other == before.node(parent).parent
  }
}

proof fn Queues.names_members(self, robot: Robot) {
  require @is_valid(), @has(robot)
  claim @has(@node(robot).last), @has(@node(robot).cheapest)
  decreases @node(robot).span.size

  if @node(robot).ahead != nobody { @names_members(@node(robot).ahead) }
  if @node(robot).behind != nobody { @names_members(@node(robot).behind) }
}

// A subtree is a path by way of its cheapest robot, and passes none that's cheaper than `bound`.
proof fn Queues.is_a_path(self, robot: Robot, bound: Robot) {
  require @is_valid(), @has(robot), not @is_cheaper(@node(robot).cheapest, bound)

  spec node = @node(robot)
  spec waits = among(@graph, @no_cheaper_than(bound))
  claim @has(node.cheapest), @no_cheaper_than(bound).has(node.span.first)
  claim reaches(waits, node.last, node.cheapest), reaches(waits, node.cheapest, node.span.first)

  decreases node.span.size

  prove @is_linked(robot) and @is_summed_up(robot)
  if node.ahead != nobody {
    ahead = @node(node.ahead)
    @is_a_path(node.ahead, bound)
    paths_join(waits, robot, ahead.last, ahead.cheapest)
    paths_join(waits, robot, ahead.cheapest, ahead.span.first)
  }

  if node.behind != nobody {
    behind = @node(node.behind)
    @is_a_path(node.behind, bound)
    paths_join(waits, behind.cheapest, behind.span.first, robot)
    paths_join(waits, behind.last, behind.cheapest, robot)
  }

  paths_join(waits, node.last, robot, node.cheapest)
  paths_join(waits, node.cheapest, robot, node.span.first)
}

proof fn Queues.closes_a_loop(self, first: Robot) {
  spec node = @node(first)

  require @is_valid(),
    @has(first),
    node.ahead == nobody,
    node.last != first,
    @graph.has((first, node.last))

  spec waits = among(@graph, @no_cheaper_than(node.cheapest))
  claim @has(node.cheapest), is_in_a_ring(waits, node.cheapest)

  @is_a_path(first, node.cheapest)
  paths_join(waits, first, node.last, node.cheapest)
  paths_join(waits, node.cheapest, first, node.last)

  // The two ends differ, so at least one isn't the cheapest itself, and is in a ring with it.
  prove are_mutual(waits, node.cheapest, first) and are_mutual(waits, node.cheapest, node.last)
}
