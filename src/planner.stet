// Chooses robots to back off, so that every loop of waiting has one, and later releases them.
//
// Each robot of a ring starts in a queue of its own. A queue grows at its back, by a robot that
// waits on its last one, until that closes a loop or there's none left. A robot leaves the queues
// when it's chosen, or when none that's still in them waits on it, and the plan ends when all have.

import ./pairs { Pairs }
import ./queues { Queues }
import ./rings { Rings }
import ./robots { Capacity, Robot }
import ./room { room_for }
import ./roster { Roster }

pub type Decision = released(Robot) | chosen(Robot)

pub type Planner {
  // The robots that are backing off. All the rest is scratch space.
  pub backing: Roster,
  queues: Queues,
  // For each robot in a queue, how far it has got along the chain of pairs that it leads.
  places: List<u32?>,
}

pub fn Planner.new(max_robots: Capacity) -> Planner {
  Planner {
    backing: Roster.new(max_robots),
    queues: Queues.new(max_robots),
    places: room_for<u32?>(max_robots, none, 8),
  }
}

// Writes the releases and then the choices, and returns how many there are in all. A robot that's
// released is in no loop, so there's at most one for each robot.
pub fn Planner.plan(
  edit self,
  rings: Rings,
  pairs: Pairs,
  cost: fn(Robot) -> Int,
  edit decisions: [Decision],
) -> Size {
  releases = @release(pairs, edit decisions)
  @line_up(rings, pairs, cost)
  releases + @choose(pairs, edit decisions[releases..])
}

fn Planner.release(edit self, pairs: Pairs, edit decisions: [Decision]) -> Size {
  var count = 0

  // This goes backward, since a removal moves the last robot.
  for at in reverse 0..@backing.size {
    robot = @backing.all()[at]
    if pairs.is_awaited(robot) { continue }
    @backing.remove(robot)
    decisions[count] = :released(robot)
    count += 1
  }

  count
}

fn Planner.line_up(edit self, rings: Rings, pairs: Pairs, cost: fn(Robot) -> Int) {
  for robot in rings.all_robots() {
    if @backing.has(robot) { continue }
    @queues.add(robot, cost(robot))
    @places[robot] = pairs.by_leader.first(robot)
  }
}

fn Planner.choose(edit self, pairs: Pairs, edit decisions: [Decision]) -> Size {
  var count = 0
  while @queues.any_last() is some(last) {
    yielder = @next_yielder(last, pairs) else {
      @queues.remove(last)
      continue
    }

    cheapest = @queues.extend(last, yielder) else continue
    @queues.remove(cheapest)
    @backing.add(cheapest)
    decisions[count] = :chosen(cheapest)
    count += 1
  }

  count
}

// Returns a robot that's still in a queue and waits on this one. It keeps returning the same one
// until that has left, so no pair is passed over twice.
fn Planner.next_yielder(edit self, robot: Robot, pairs: Pairs) -> Robot? {
  while @places[robot] is some(place) {
    yielder = pairs.all()[place].yielder
    if @queues.has(yielder) { return yielder }
    @places[robot] = pairs.by_leader.after(place)
  }

  none
}
