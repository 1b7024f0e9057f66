// Why a plan follows the rules, and leaves no loop without a robot that's backing off.
//
// A free loop is one that has no such robot. All of its robots stay in the queues until one is
// chosen.

part of planner

spec fn Planner.is_under_way(self, pairs: Pairs) -> Bool {
  @queues.is_valid() and is_graph_of(@queues.graph, pairs) and every robot: Robot {
    if @queues.has(robot) { not @backing.has(robot) and @has_missed_nobody(robot, pairs) }
  }
}

// The yielders that the robot has passed over have all left the queues.
spec fn Planner.has_missed_nobody(self, robot: Robot, pairs: Pairs) -> Bool {
  robot < @places.size
    and (if @places[robot] is some(place) { pairs.by_leader.owner(place) == robot })
    and every place: u32 {
      if place < pairs.size
          and pairs.by_leader.owner(place) == robot
          and @queues.has(pairs.all()[place].yielder) {
        pairs.by_leader.is_from(@places[robot], place)
      }
    }
}

spec fn Planner.is_free(self, robots: SpecSet<Robot>) -> Bool {
  every robot: Robot { not (robots.has(robot) and @backing.has(robot)) }
}

spec fn Planner.has_every_free_loop(self) -> Bool {
  every robots: SpecSet<Robot> {
    every robot: Robot {
      if is_in_a_ring(among(@queues.graph, robots), robot) and @is_free(robots) {
        @queues.has(robot)
      }
    }
  }
}

proof fn is_among(graph: Graph, robots: SpecSet<Robot>, robot: Robot) {
  claim if is_in_a_ring(among(graph, robots), robot) {
    robots.has(robot) and is_waited_on(robot, graph)
  }

  if not is_in_a_ring(among(graph, robots), robot) { return }
  rings_have_yielders(among(graph, robots), robot)
}

proof fn Planner.starts_with_every_free_loop(self, in_rings: [Robot]) {
  require has_the_rings(in_rings, @queues.graph)
  require every robot: Robot {
    @queues.has(robot) == (in_rings.has(robot) and not @backing.has(robot))
  }

  claim @has_every_free_loop()

  prove every robots: SpecSet<Robot> {
    every robot: Robot {
      if is_in_a_ring(among(@queues.graph, robots), robot) {
        in_rings.has(robot) and robots.has(robot)
      }
    }
  } by {
    rings_carry_over(among(@queues.graph, robots), @queues.graph)
    is_among(@queues.graph, robots, robot)
  }
}

proof fn Planner.is_in_no_free_loop(self, robot: Robot) {
  require @has_every_free_loop()
  require every other: Robot {
    not (@queues.has(other) and @queues.graph.has((other, robot)))
  }

  claim every robots: SpecSet<Robot> {
    if is_in_a_ring(among(@queues.graph, robots), robot) { not @is_free(robots) }
  } by {
    rings_have_yielders(among(@queues.graph, robots), robot)
  }
}

// Whether there's one release for each robot that has stopped backing off.
spec fn are_releases(decisions: [Decision], before: [Robot], after: [Robot]) -> Bool {
  has_no_repeats(decisions)
    and (every decision in decisions { decision is :released(_) })
    and every robot: Robot {
      decisions.has(:released(robot)) == (before.has(robot) and not after.has(robot))
    }
}

// `start` is the queues as they were lined up.
spec fn are_choices(decisions: [Decision], start: Queues, before: [Robot], after: [Robot]) -> Bool {
  has_no_repeats(decisions)
    and (every robot: Robot {
      after.has(robot) == (before.has(robot) or decisions.has(:chosen(robot)))
    })
    and every at, decision in decisions {
      decision is :chosen(robot)
        and any robots: SpecSet<Robot> { is_choice(robot, robots, decisions, at, start) }
    }
}

spec fn is_choice(
  robot: Robot,
  robots: SpecSet<Robot>,
  decisions: [Decision],
  at: Int,
  start: Queues,
) -> Bool {
  robots.has(robot) and is_in_a_ring(among(start.graph, robots), robot) and every other: Robot {
    if robots.has(other) {
      start.has(other)
        and not is_cheaper(other, start.cost(other), robot, start.cost(robot))
        and every i in 0..decisions.size { i >= at or decisions[i] != :chosen(other) }
    }
  }
}

proof fn adds_a_choice(
  earlier: [Decision],
  decisions: [Decision],
  robot: Robot,
  robots: SpecSet<Robot>,
  start: Queues,
  before: [Robot],
  backed: [Robot],
  after: [Robot],
) {
  require are_choices(earlier, start, before, backed), decisions == earlier + [:chosen(robot)]
  require every other: Robot { after.has(other) == (other == robot or backed.has(other)) }
  require is_in_a_ring(among(start.graph, robots), robot)
  require every other: Robot {
    if robots.has(other) {
      start.has(other)
        and not backed.has(other)
        and not is_cheaper(other, start.cost(other), robot, start.cost(robot))
    }
  }

  claim are_choices(decisions, start, before, after)

  is_among(start.graph, robots, robot)
}

proof fn makes_a_plan(
  decisions: [Decision],
  releases: Size,
  start: Queues,
  before: [Robot],
  kept: [Robot],
  after: [Robot],
  cost: fn(Robot) -> Int,
) {
  require releases <= decisions.size, are_releases(decisions[..releases], before, kept)
  require every robot: Robot {
    kept.has(robot) == (before.has(robot) and is_waited_on(robot, start.graph))
  }

  require are_choices(decisions[releases..], start, kept, after)
  require every robot: Robot {
    if start.has(robot) { not kept.has(robot) and start.cost(robot) == cost(robot) }
  }

  claim is_a_plan(decisions, start.graph, before, after, cost)
  claim every robot in after { is_waited_on(robot, start.graph) }

  prove every robots: SpecSet<Robot> {
    every robot: Robot {
      if is_in_a_ring(among(start.graph, robots), robot) { is_waited_on(robot, start.graph) }
    }
  } by {
    is_among(start.graph, robots, robot)
  }
}
