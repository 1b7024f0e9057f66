// Chooses robots to back off, so that every loop of waiting has one, and later releases them.
//
// Each robot of a ring starts in a queue of its own. A queue grows at its back, by a robot that
// waits on its last one, until that closes a loop or there's none left. A robot leaves the queues
// when it's chosen, or when none that's still in them waits on it, and the plan ends when all have.

part proofs/planner

import ./graph { Graph, among, is_in_a_ring, rings_carry_over, rings_have_yielders }
import ./lists { has_no_repeats }
import ./pairs { Pairs, is_graph_of }
import ./queues { Queues, is_cheaper }
import ./robots { Capacity, Robot }
import ./room { room_for }
import ./roster { Roster }

pub type Decision = released(Robot) | chosen(Robot)

pub type Planner {
  // The robots that are backing off. All the rest is scratch space.
  pub backing: Roster,
  queues: Queues,
  // For each robot in a queue, how far it has got along the chain of pairs that it leads.
  places: List<u32?>,
}

pub fn Planner.new(max_robots: Capacity) -> Planner {
  claim result.backing.size == 0, result.max_robots() == max_robots

  Planner {
    backing: Roster.new(max_robots),
    queues: Queues.new(max_robots),
    places: room_for<u32?>(max_robots, none, 8),
  }
}

// Writes the releases and then the choices, and returns how many there are in all. A robot that's
// released is in no loop, so there's at most one for each robot.
pub fn Planner.plan(
  edit self,
  in_rings: [Robot],
  pairs: Pairs,
  graph: ProofOnly<Graph>,
  cost: fn(Robot) -> Int,
  edit decisions: [Decision],
) -> Size {
  proved require pairs.is_valid(), @max_robots() == pairs.max_robots()
  proved require every robot in @backing.all() { robot < pairs.max_robots() }
  proved require is_graph_of(graph, pairs), has_the_rings(in_rings, graph)
  claim result <= decisions.size, @max_robots() == (old self).max_robots()
  claim is_a_plan(decisions[..result], graph, (old @backing).all(), @backing.all(), cost)
  claim is_in_every_loop(@backing.all(), graph)
  claim every robot in @backing.all() { is_waited_on(robot, graph) }

  releases = release(edit @backing, pairs, graph, edit decisions)
  spec kept = @backing.all()
  @line_up(in_rings, pairs, graph, cost)
  spec lined_up = @queues
  proof @starts_with_every_free_loop(in_rings)
  choices = @choose(pairs, edit decisions[releases..])
  proof makes_a_plan(
    decisions[..releases + choices],
    releases,
    lined_up,
    (old @backing).all(),
    kept,
    @backing.all(),
    cost,
  )
  releases + choices
}

fn release(
  edit backing: Roster,
  pairs: Pairs,
  graph: ProofOnly<Graph>,
  edit decisions: [Decision],
) -> Size {
  spec before = (old backing).all()
  proved require pairs.is_valid(), is_graph_of(graph, pairs)
  proved require every robot in backing.all() { robot < pairs.max_robots() }
  claim result <= decisions.size, are_releases(decisions[..result], before, backing.all())
  claim every robot: Robot {
    backing.has(robot) == (before.has(robot) and is_waited_on(robot, graph))
  }

  prove every pair in pairs.all() { graph.has((pair.yielder, pair.leader)) }
  var count = 0

  // This goes backward, since a removal moves the last robot.
  for at in reverse 0..backing.size {
    invariant at <= backing.size, backing.all()[..at] == before[..at]
    invariant every robot: Robot {
      backing.has(robot)
        == (before[..at].has(robot) or (before.has(robot) and is_waited_on(robot, graph)))
    }

    robot = backing.all()[at]
    if pairs.is_awaited(robot) { continue }
    backing.remove(robot)
    decisions[count] = :released(robot)
    count += 1
  }

  count
}

fn Planner.line_up(
  edit self,
  in_rings: [Robot],
  pairs: Pairs,
  graph: ProofOnly<Graph>,
  cost: fn(Robot) -> Int,
) {
  proved require pairs.is_valid(), is_graph_of(graph, pairs), @max_robots() == pairs.max_robots()
  claim @is_under_way(pairs), @max_robots() == (old self).max_robots()
  claim identical(@backing, old @backing), identical(@queues.graph, graph)
  claim every robot: Robot {
    @queues.has(robot) == (in_rings.has(robot) and not @backing.has(robot))
  }

  claim every robot: Robot {
    if @queues.has(robot) { @queues.cost(robot) == cost(robot) }
  }

  @queues.start(graph)
  proof pairs.lists_each_pair()
  for at, robot in in_rings {
    invariant @is_under_way(pairs), @max_robots() == (old self).max_robots()
    invariant every other: Robot {
      @queues.has(other) == (in_rings[..at].has(other) and not @backing.has(other))
    }

    invariant every other: Robot {
      if @queues.has(other) { @queues.cost(other) == cost(other) }
    }

    invariant every other: Robot {
      if @queues.has(other) { @places[other] == pairs.by_leader.first(other) }
    }

    if @backing.has(robot) { continue }
    @queues.add(robot, cost(robot))
    @places[robot] = pairs.by_leader.first(robot)
  }
}

fn Planner.choose(edit self, pairs: Pairs, edit decisions: [Decision]) -> Size {
  spec start = old @queues
  proved require pairs.is_valid(), @is_under_way(pairs), @has_every_free_loop()
  claim result <= decisions.size, @max_robots() == (old self).max_robots()
  claim are_choices(decisions[..result], start, (old @backing).all(), @backing.all())
  claim is_in_every_loop(@backing.all(), start.graph)

  var count = 0
  proof pairs.lists_each_wait()
  while @queues.any_last() is some(last) {
    invariant @is_under_way(pairs), @max_robots() == (old self).max_robots()
    invariant every robot: Robot {
      if @queues.has(robot) {
        start.has(robot) and @queues.cost(robot) == start.cost(robot)
      }
    }

    invariant 0 <= count <= decisions.size,
      are_choices(decisions[..count], start, (old @backing).all(), @backing.all())
    invariant @has_every_free_loop()

    yielder = @next_yielder(last, pairs) else {
      proof @is_in_no_free_loop(last)
      @queues.remove(last)
      continue
    }

    cheapest = @queues.extend(last, yielder) else continue
    spec robots = @queues.no_cheaper_than(cheapest)
    spec earlier = decisions[..count]
    spec backed = @backing.all()
    @queues.remove(cheapest)
    @backing.add(cheapest)
    decisions[count] = :chosen(cheapest)
    count += 1
    proof adds_a_choice(
      earlier,
      decisions[..count],
      cheapest,
      robots,
      start,
      (old @backing).all(),
      backed,
      @backing.all(),
    )
  }

  count
}

// Returns a robot that's still in a queue and waits on this one. It keeps returning the same one
// until that has left, so no pair is passed over twice.
fn Planner.next_yielder(edit self, robot: Robot, pairs: Pairs) -> Robot? {
  proved require pairs.is_valid(), @is_under_way(pairs), @queues.has(robot)
  claim @is_under_way(pairs), @max_robots() == (old self).max_robots()
  claim if result is some(yielder) { @queues.has(yielder) and pairs.waits_on(yielder, robot) }
  claim if result is none {
    every other: Robot { not (@queues.has(other) and pairs.waits_on(other, robot)) }
  }

  proof pairs.lists_each_pair()
  while @places[robot] is some(place) {
    yielder = pairs.all()[place].yielder
    if @queues.has(yielder) { return yielder }
    @places[robot] = pairs.by_leader.after(place)
  }

  none
}

// The claims above are written in these terms.

pub spec fn Planner.max_robots(self) -> Int { @places.size }

// Whether the decisions follow the rules, where `before` and `after` are who is backing off.
pub spec fn is_a_plan(
  decisions: [Decision],
  graph: Graph,
  before: [Robot],
  after: [Robot],
  cost: fn(Robot) -> Int,
) -> Bool {
  has_no_repeats(decisions)
    and (every j in 0..decisions.size {
      every i in 0..j { decisions[i] is :released(_) or decisions[j] is :chosen(_) }
    })
    and (every robot: Robot {
      decisions.has(:released(robot)) == (before.has(robot) and not is_waited_on(robot, graph))
    })
    and (every robot: Robot { after.has(robot) == backs_off(robot, before, decisions) })
    and every at, decision in decisions {
      if decision is :chosen(robot) {
        // It's in a loop of robots that weren't yet backing off, and that are no cheaper.
        any robots: SpecSet<Robot> {
          robots.has(robot) and is_in_a_ring(among(graph, robots), robot) and every other: Robot {
            if robots.has(other) {
              not backs_off(other, before, decisions[..at])
                and not is_cheaper(other, cost(other), robot, cost(robot))
            }
          }
        }
      }
    }
}

// Whether a robot is backing off once these decisions have been made.
pub spec fn backs_off(robot: Robot, before: [Robot], decisions: [Decision]) -> Bool {
  decisions.has(:chosen(robot)) or (before.has(robot) and not decisions.has(:released(robot)))
}

// Whether any robots that have a loop among them include one that's backing off.
pub spec fn is_in_every_loop(backing: [Robot], graph: Graph) -> Bool {
  every robots: SpecSet<Robot> {
    every robot: Robot {
      if is_in_a_ring(among(graph, robots), robot) {
        any other in backing { robots.has(other) }
      }
    }
  }
}

pub spec fn has_the_rings(robots: [Robot], graph: Graph) -> Bool {
  every robot: Robot {
    if is_in_a_ring(graph, robot) { robots.has(robot) }
  }
}

pub spec fn is_waited_on(robot: Robot, graph: Graph) -> Bool {
  any yielder: Robot { graph.has((yielder, robot)) }
}
