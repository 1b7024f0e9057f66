// This file is only here for its proofs, and the package's users can't import it. A function that
// returns a part of the table can't have claims, so they're made about these calls of it.

import ./encounters { Capacity, Decision, Event, Position, Ranges, Robot, Table }
import ./src/geometry { are_within }
import ./src/graph { reaches_a_ring }
import ./src/lists { has_no_repeats }

// Everything that a control loop calls, with a rule that may give any answers.
pub fn run_one_cycle(
  edit table: Table,
  ranges: Ranges,
  now: Int,
  positions: [Position],
  answers: [List<Bool>],
  costs: [Int],
  a: Robot,
  b: Robot,
) {
  claim never allocates
  claim never frees

  table.add(a)
  table.set_ranges(ranges)
  _ = table.tick(now, positions, (c, d) => answers[c][d])
  _ = (table.has(a), table.is_waiting(a), table.pair(a, b), table.pairs())
  _ = (table.max_robots(), table.max_pairs())
  _ = table.with_rings(found => found.size)
  table.find_rings()
  rings = table.rings()
  _ = (rings.has(a), rings.all_robots())
  if rings.find(a) is some(ring) { _ = rings.robots(ring) }
  for leader in table.leaders_of(a) { _ = table.is_backing_off(leader) }
  for yielder in table.yielders_to(a) { _ = table.is_backing_off(yielder) }
  _ = table.is_stuck(a)
  table.find_stuck()
  _ = table.stuck()
  _ = table.plan(robot => cost_in(costs, robot))
  _ = table.backing_off()
  _ = table.remove(b)
}

// What `advance` claims is true of `tick`, with the caller's own arguments.
pub fn tick(
  edit table: Table,
  now: Int,
  positions: [Position],
  answers: [List<Bool>],
) -> List<Event> {
  claim if succeeds {
    table.follows(old table, result) and (old table).are_due(result, now, positions)
  }

  claim if succeeds {
    every event in result { is_as_answered(event, answers) }
  }

  claim if succeeds {
    table.has_every_near_pair(positions) and every pair in table.pairs() {
      are_within(positions, pair.leader, pair.yielder, table.ranges.clear)
    }
  }

  claim keeps_all_but(:pairs, old table, table)
  claim if fails { table.pairs() == (old table).pairs() }
  claim succeeds or fails :no_position(_) or fails :too_many_pairs
  claim (fails :no_position(_)) == any robot: Robot { table.has(robot) and robot >= positions.size }
  claim if fails :no_position(robot) { table.is_first_from(robot, positions.size) }

  // The harm to avoid: two robots are near each other, and neither is told to wait.
  claim if succeeds {
    every a: Robot {
      every b: Robot {
        if a != b
            and table.has(a)
            and table.has(b)
            and are_within(positions, a, b, table.ranges.near) {
          table.is_waiting(a) or table.is_waiting(b)
        }
      }
    }
  }

  // And the opposite: a robot waits, though nobody is anywhere near it.
  claim if succeeds {
    every a: Robot {
      if table.is_waiting(a) {
        any b: Robot {
          b != a and table.has(b) and are_within(positions, a, b, table.ranges.clear)
        }
      }
    }
  }

  events = copy table.tick(now, positions, (a, b) => answers[a][b])
  proof table.pairs_are_of_two_robots()
  events
}

// The same for `remove` and `withdraw`. A robot that then takes the number inherits nothing.
pub fn replace_robot(edit table: Table, robot: Robot) -> List<Event> {
  claim if (old table).has(robot) { succeeds } else { fails :unknown_robot(robot) }
  claim if fails { identical(table, old table) }
  claim table.has_robots_of(old table), table.has_limits_of(old table)
  claim every other: Robot {
    table.is_backing_off(other) == (other != robot and (old table).is_backing_off(other))
  }

  claim if succeeds {
    table.has_ended(old table, result, robot) and not table.is_waiting(robot)
  }

  claim if succeeds {
    every other: Robot { table.pair(robot, other) is none }
  }

  events = copy table.remove(robot)
  table.add(robot)
  events
}

// A tick goes by the ranges that were just set, whatever the table had before.
pub fn tick_with(
  edit table: Table,
  ranges: Ranges,
  now: Int,
  positions: [Position],
  answers: [List<Bool>],
) {
  claim table.ranges == ranges

  // The harm to avoid: the floor is wet, and two robots drive on since the old ranges allowed it.
  claim if succeeds {
    every a: Robot {
      every b: Robot {
        if a != b and table.has(a) and table.has(b) and are_within(positions, a, b, ranges.near) {
          table.is_waiting(a) or table.is_waiting(b)
        }
      }
    }
  }

  // Or two robots lose their right of way before they're clear, or one waits on after they are.
  claim if succeeds {
    every pair in (old table).pairs() {
      table.pairs().has(pair) == are_within(positions, pair.leader, pair.yielder, ranges.clear)
    }
  }

  table.set_ranges(ranges)
  _ = tick(edit table, now, positions, answers)
}

// Asking for the rings breaks none of them.
pub fn look_at_rings(edit table: Table) {
  claim keeps_all_but(:nothing, old table, table)

  table.with_rings(_ => {})
}

// Going through a robot's leaders gives each of them once.
pub fn list_leaders(table: Table, robot: Robot) -> List<Robot> {
  claim has_no_repeats(result),
    every other: Robot { result.has(other) == table.waits_on(robot, other) }

  var listed = List<Robot>()
  for leader in table.leaders_of(robot) {
    invariant has_no_repeats(listed), every other in listed { not _rest.has_left(other) }
    invariant every other: Robot {
      (listed.has(other) or _rest.has_left(other)) == table.waits_on(robot, other)
    }

    listed.push(leader)
  }

  listed
}

// The same for its yielders.
pub fn list_yielders(table: Table, robot: Robot) -> List<Robot> {
  claim has_no_repeats(result),
    every other: Robot { result.has(other) == table.waits_on(other, robot) }

  var listed = List<Robot>()
  for yielder in table.yielders_to(robot) {
    invariant has_no_repeats(listed), every other in listed { not _rest.has_left(other) }
    invariant every other: Robot {
      (listed.has(other) or _rest.has_left(other)) == table.waits_on(other, robot)
    }

    listed.push(yielder)
  }

  listed
}

// `stuck` lists just the stuck robots, each once, and changes no robot or encounter.
pub fn list_stuck(edit table: Table) -> List<Robot> {
  claim keeps_all_but(:nothing, old table, table)
  claim has_no_repeats(result)
  claim every robot: Robot { result.has(robot) == reaches_a_ring(table.waits(), robot) }

  table.find_stuck()
  copy table.stuck()
}

// What `make_plan` claims is true of `plan`, with the caller's own costs.
pub fn plan(edit table: Table, costs: [Int]) -> List<Decision> {
  claim keeps_all_but(:back_offs, old table, table)
  claim table.has_planned(old table, result, robot => cost_in(costs, robot))
  claim table.has_a_back_off_in_every_loop()

  // The harm to avoid: three robots wait on one another, and none is told to back off.
  claim every a: Robot {
    every b: Robot {
      every c: Robot {
        if table.waits_on(a, b) and table.waits_on(b, c) and table.waits_on(c, a) {
          table.is_backing_off(a) or table.is_backing_off(b) or table.is_backing_off(c)
        }
      }
    }
  }

  // And dithering: a robot stops backing off while another needs it to, or it's told the same
  // twice.
  claim every a: Robot {
    every b: Robot {
      if (old table).is_backing_off(a) and table.waits_on(b, a) { table.is_backing_off(a) }
    }
  }

  claim every decision in result {
    match decision {
      :released(robot) => (old table).is_backing_off(robot) and not table.is_backing_off(robot)
      :chosen(robot) => table.is_backing_off(robot) and not (old table).is_backing_off(robot)
    }
  }

  decisions = copy table.plan(robot => cost_in(costs, robot))
  proof table.has_a_back_off_in_every_triangle()
  decisions
}

pub fn list_backing_off(table: Table) -> [Robot] {
  claim has_no_repeats(result),
    every robot: Robot { result.has(robot) == table.is_backing_off(robot) }

  table.backing_off()
}

// A claim may ask the cost of any number, so this has one for each.
fn cost_in(costs: [Int], robot: Robot) -> Int { costs.get(robot) else 0 }

pub type Call =
  | add(Robot)
  | remove(Robot)
  | tick(Int, List<Position>)
  | reserve(Capacity, Capacity)
  | set_ranges(Ranges)
  | find_rings
  | is_stuck(Robot)
  | find_stuck
  // After this, the caller overwrites the list that it was lent.
  | plan(List<Int>, Decision)

fn make(call: Call, edit table: Table, answers: [List<Bool>]) {
  claim table.ranges == if call is :set_ranges(ranges) { ranges } else { old table.ranges }

  match call {
    :add(robot) => table.add(robot)
    :remove(robot) => _ = table.remove(robot)
    :tick(now, positions) => _ = table.tick(now, positions, (a, b) => answers[a][b])
    :reserve(max_robots, max_pairs) => table.reserve(max_robots, max_pairs)
    :set_ranges(ranges) => table.set_ranges(ranges)
    :find_rings => table.find_rings()
    :is_stuck(robot) => _ = table.is_stuck(robot)
    :find_stuck => table.find_stuck()
    :plan(costs, junk) => table.plan(robot => cost_in(costs, robot)).fill(junk)
  }
}

// After any calls, whether they succeed or are refused, the ranges are those that were last set.
// The claims on `tick` are in terms of them.
pub fn ranges_after(first: Ranges, calls: [Call], answers: [List<Bool>]) -> Ranges {
  claim result == last_set(first, calls)

  var table = Table.new(first, 0, 0)
  for call in calls {
    make(call, edit table, answers) catch _ { continue }
  }

  table.ranges
}

// The rings are right after any calls, whether they succeed or are refused.
pub fn rings_are_right(ranges: Ranges, calls: [Call], answers: [List<Bool>]) -> ProofOnly<Bool> {
  claim result

  var table = Table.new(ranges, 0, 0)
  for call in calls {
    make(call, edit table, answers) catch _ { continue }
  }

  rings = table.with_rings(found => copy found)
  proof_only(
    rings.are_right_for(table.waits()) and every a: Robot {
      every b: Robot {
        table.waits().has((a, b))
          == table.pairs().any(pair => pair.yielder == a and pair.leader == b)
      }
    }
  )
}

// The claims above are written in these terms.

spec type Change = nothing | pairs | back_offs

// Whether the robots, the ranges and the room are as they were, and so are the pairs and the
// back-offs, apart from the one that's named.
spec fn keeps_all_but(change: Change, before: Table, after: Table) -> Bool {
  after.has_robots_of(before)
    and after.has_limits_of(before)
    and (change is :pairs or after.pairs() == before.pairs())
    and (change is :back_offs or after.has_back_offs_of(before))
}

// Whether a beginning's leader is the one that the rule chose, when asked with the lower number
// first. A tick that's missing an answer doesn't return.
spec fn is_as_answered(event: Event, answers: [List<Bool>]) -> Bool {
  if event is :began(pair) {
    (low, high) = (min(pair.leader, pair.yielder), max(pair.leader, pair.yielder))
    if low < answers.size and high < answers[low].size {
      answers[low][high] == (pair.leader == low)
    }
  }
}

spec fn last_set(first: Ranges, calls: [Call]) -> Ranges {
  last = calls.last() else return first
  if last is :set_ranges(ranges) { ranges } else { last_set(first, calls[..calls.size - 1]) }
}
