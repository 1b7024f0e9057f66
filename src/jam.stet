// Finds the stuck robots, which are in a ring or wait on one, directly or through others.

import ./graph {
  Graph, all_numbers, are_those_in_rings, is_in_a_ring, paths_join, paths_stay_in, reaches,
  reaches_a_ring,
}
import ./neighbors { yielders_to }
import ./pairs { Pairs, is_graph_of }
import ./robots { Robot }
import ./roster { Roster }

// Spreads out from the rings, to those that wait on them. The list is its own queue of work.
pub fn search(in_rings: [Robot], pairs: Pairs, graph: ProofOnly<Graph>, edit found: Roster) {
  proved require pairs.is_valid(), is_graph_of(graph, pairs), are_those_in_rings(graph, in_rings)
  claim are_the_stuck(found, graph)

  found.clear()
  for at, robot in in_rings {
    invariant every other: Robot { found.has(other) == in_rings[..at].has(other) }

    found.add(robot)
  }

  var visited = 0
  while visited < found.size {
    invariant every robot: Robot {
      if found.has(robot) { reaches_a_ring(graph, robot) }
    }

    invariant every leader in found.all()[..visited] {
      every yielder: Robot {
        if pairs.waits_on(yielder, leader) { found.has(yielder) }
      }
    }

    leader = found.all()[visited]
    add_yielders(leader, pairs, edit found)
    proof yielders_are_stuck_too(graph, leader)
    visited += 1
  }

  proof has_all_the_stuck(found, graph)
}

inline fn add_yielders(leader: Robot, pairs: Pairs, edit found: Roster) {
  proved require pairs.is_valid()
  claim (old found).all().is_prefix_of(found.all())
  claim every robot: Robot {
    found.has(robot) == ((old found).has(robot) or pairs.waits_on(robot, leader))
  }

  for yielder in yielders_to(pairs, leader) {
    invariant every robot: Robot {
      if _rest.has_left(robot) { pairs.waits_on(robot, leader) }
    }

    invariant every robot: Robot {
      found.has(robot)
        == ((old found).has(robot) or (pairs.waits_on(robot, leader) and not _rest.has_left(robot)))
    }

    found.add(yielder)
  }
}

// The claims above are written in these terms.

pub spec fn are_the_stuck(found: Roster, graph: Graph) -> Bool {
  every robot: Robot { found.has(robot) == reaches_a_ring(graph, robot) }
}

proof fn yielders_are_stuck_too(graph: Graph, leader: Robot) {
  claim every yielder: Robot {
    if graph.has((yielder, leader)) and reaches_a_ring(graph, leader) {
      reaches_a_ring(graph, yielder)
    }
  }

  prove every yielder: Robot {
    every other: Robot {
      if graph.has((yielder, leader)) and reaches(graph, leader, other) {
        reaches(graph, yielder, other)
      }
    }
  } by {
    paths_join(graph, yielder, leader, other)
  }
}

// No edge leads from a robot that wasn't found to one that was, so no path does.
proof fn has_all_the_stuck(found: Roster, graph: Graph) {
  require every robot: Robot {
    if is_in_a_ring(graph, robot) { found.has(robot) }
  }

  require every a: Robot {
    every b: Robot {
      if graph.has((a, b)) and found.has(b) { found.has(a) }
    }
  }

  claim every robot: Robot {
    if reaches_a_ring(graph, robot) { found.has(robot) }
  }

  rest = all_numbers().filter(robot => not found.has(robot))
  prove every a: Robot {
    every b: Robot {
      if reaches(graph, a, b) and found.has(b) { found.has(a) }
    }
  } by {
    paths_stay_in(graph, rest, a, b)
  }
}
