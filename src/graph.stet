// Who waits on whom, directly or through others. It's only for proofs, so none of it is compiled.

import ./robots { Robot }

// Each edge is a yielder and its leader.
pub type Graph = SpecSet<(Robot, Robot)>

spec data Steps { count: Int }

// Whether a is b, or waits on it, directly or through others.
pub spec fn reaches(graph: Graph, a: Robot, b: Robot) -> Bool {
  opaque

  any steps: Steps { reaches_in(graph, a, b, steps.count) }
}

spec fn reaches_in(graph: Graph, a: Robot, b: Robot, steps: Int) -> Bool {
  decreases steps

  a == b
    or (steps > 0 and any next: Robot {
      graph.has((a, next)) and reaches_in(graph, next, b, steps - 1)
    })
}

pub spec fn are_mutual(graph: Graph, a: Robot, b: Robot) -> Bool {
  reaches(graph, a, b) and reaches(graph, b, a)
}

pub spec fn is_in_a_ring(graph: Graph, robot: Robot) -> Bool {
  any other: Robot { other != robot and are_mutual(graph, robot, other) }
}

// Whether the robot is in a ring, or waits on one that is, directly or through others.
pub spec fn reaches_a_ring(graph: Graph, robot: Robot) -> Bool {
  any other: Robot { reaches(graph, robot, other) and is_in_a_ring(graph, other) }
}

// Whether the list has just the robots that are in rings.
pub spec fn are_those_in_rings(graph: Graph, robots: [Robot]) -> Bool {
  every robot: Robot { robots.has(robot) == is_in_a_ring(graph, robot) }
}

// The waits of just some robots. Its loops are those that pass through no others.
pub spec fn among(graph: Graph, robots: SpecSet<Robot>) -> Graph {
  opaque

  claim every a: Robot {
    every b: Robot { result.has((a, b)) == (graph.has((a, b)) and robots.has(a)) }
  }

  graph.filter(edge => robots.has(edge.0))
}

pub spec fn all_numbers() -> SpecSet<Robot> {
  opaque

  claim every robot: Robot { result.has(robot) }

  numbers = range_list(0, 1 << 32).map(number => u32(number))
  prove every robot: Robot { numbers[robot] == robot }
  SpecSet.of(numbers)
}

// Whether no edge leaves the set.
pub spec fn is_closed(graph: Graph, set: SpecSet<Robot>) -> Bool {
  every a: Robot {
    every b: Robot {
      if graph.has((a, b)) and set.has(a) { set.has(b) }
    }
  }
}

proof fn steps_suffice(graph: Graph, a: Robot, b: Robot, steps: Steps) {
  claim if reaches_in(graph, a, b, steps.count) { reaches(graph, a, b) }
}

pub proof fn an_edge_reaches(graph: Graph, a: Robot, b: Robot) {
  about reaches(graph, a, b)
  claim if a == b or graph.has((a, b)) { reaches(graph, a, b) }

  prove reaches_in(graph, b, b, 0)
  steps_suffice(graph, a, b, Steps { count: 1 })
}

proof fn an_edge_leads_on(graph: Graph, a: Robot, next: Robot, b: Robot) {
  require graph.has((a, next)), reaches(graph, next, b)
  claim reaches(graph, a, b)

  unfold reaches(graph, next, b)
  prove every steps: Steps {
    if reaches_in(graph, next, b, steps.count) { reaches(graph, a, b) }
  } by {
    steps_suffice(graph, a, b, Steps { count: max(steps.count, 0) + 1 })
  }
}

proof fn steps_stay_in(graph: Graph, set: SpecSet<Robot>, a: Robot, b: Robot, steps: Int) {
  require is_closed(graph, set), set.has(a), reaches_in(graph, a, b, steps)
  claim set.has(b)
  decreases steps

  if a == b { return }
  prove every next: Robot {
    if graph.has((a, next)) and reaches_in(graph, next, b, steps - 1) { set.has(b) }
  } by {
    steps_stay_in(graph, set, next, b, steps - 1)
  }
}

// The other proofs' inductions over paths all go through this.
pub proof fn paths_stay_in(graph: Graph, set: SpecSet<Robot>, a: Robot, b: Robot) {
  require is_closed(graph, set)
  claim if set.has(a) and reaches(graph, a, b) { set.has(b) }

  if not set.has(a) { return }
  prove every steps: Steps {
    if reaches_in(graph, a, b, steps.count) { set.has(b) }
  } by {
    steps_stay_in(graph, set, a, b, steps.count)
  }
}

pub proof fn paths_join(graph: Graph, a: Robot, b: Robot, c: Robot) {
  claim if reaches(graph, a, b) and reaches(graph, b, c) { reaches(graph, a, c) }

  // No edge leads from a robot that can't reach c to one that can.
  cut_off = all_numbers().filter(robot => not reaches(graph, robot, c))
  prove every from: Robot {
    every to: Robot {
      if graph.has((from, to)) and reaches(graph, to, c) { reaches(graph, from, c) }
    }
  } by {
    if graph.has((from, to)) and reaches(graph, to, c) { an_edge_leads_on(graph, from, to, c) }
  }

  paths_stay_in(graph, cut_off, a, b)
}

// If each edge of one graph is a path in another, so is each path.
pub proof fn paths_carry_over(graph: Graph, other: Graph, a: Robot, b: Robot) {
  require every from: Robot {
    every to: Robot {
      if graph.has((from, to)) { reaches(other, from, to) }
    }
  }

  claim if reaches(graph, a, b) { reaches(other, a, b) }

  reached = all_numbers().filter(robot => reaches(other, a, robot))
  prove every from: Robot {
    every to: Robot {
      if graph.has((from, to)) and reached.has(from) { reached.has(to) }
    }
  } by {
    paths_join(other, a, from, to)
  }

  paths_stay_in(graph, reached, a, b)
}

// A path either does without one edge, or goes to its yielder and on from its leader.
pub proof fn paths_split_at(
  graph: Graph,
  rest: Graph,
  yielder: Robot,
  leader: Robot,
  a: Robot,
  b: Robot,
) {
  require every from: Robot {
    every to: Robot {
      if graph.has((from, to)) { rest.has((from, to)) or (from == yielder and to == leader) }
    }
  }

  claim if reaches(graph, a, b) {
    reaches(rest, a, b) or (reaches(rest, a, yielder) and reaches(rest, leader, b))
  }

  reached = all_numbers().filter(
    robot => reaches(rest, a, robot) or (reaches(rest, a, yielder) and reaches(rest, leader, robot))
  )
  prove every from: Robot {
    every to: Robot {
      if graph.has((from, to)) and reached.has(from) { reached.has(to) }
    }
  } by {
    paths_join(rest, a, from, to)
  }

  paths_stay_in(graph, reached, a, b)
}

pub proof fn paths_start_with_an_edge(graph: Graph, a: Robot, b: Robot) {
  claim if a != b and reaches(graph, a, b) {
    any next: Robot { graph.has((a, next)) and reaches(graph, next, b) }
  }
}

pub proof fn paths_end_with_an_edge(graph: Graph, a: Robot, b: Robot) {
  claim if a != b and reaches(graph, a, b) {
    any last: Robot { graph.has((last, b)) }
  }

  if not any last: Robot { graph.has((last, b)) } {
    paths_stay_in(graph, all_numbers().without(b), a, b)
  }
}

// A ring is still in one when there are more edges.
pub proof fn rings_carry_over(graph: Graph, larger: Graph) {
  require every a: Robot {
    every b: Robot {
      if graph.has((a, b)) { larger.has((a, b)) }
    }
  }

  claim every robot: Robot {
    if is_in_a_ring(graph, robot) { is_in_a_ring(larger, robot) }
  }

  prove every a: Robot {
    every b: Robot {
      if reaches(graph, a, b) { reaches(larger, a, b) }
    }
  } by {
    paths_carry_over(graph, larger, a, b)
  }
}

// A robot in a ring is waited on by another that's in one.
pub proof fn rings_have_yielders(graph: Graph, robot: Robot) {
  require is_in_a_ring(graph, robot)
  claim any yielder: Robot { graph.has((yielder, robot)) and is_in_a_ring(graph, yielder) }

  if any yielder: Robot { graph.has((yielder, robot)) and is_in_a_ring(graph, yielder) } { return }

  // Otherwise no path that leaves the robot could come back.
  away = all_numbers().filter(other => other != robot and reaches(graph, robot, other))
  prove every a: Robot {
    every b: Robot {
      if graph.has((a, b)) and away.has(a) { away.has(b) }
    }
  } by {
    paths_join(graph, robot, a, b)
  }

  prove every other: Robot { other == robot or not are_mutual(graph, robot, other) } by {
    paths_stay_in(graph, away, other, robot)
  }
}
