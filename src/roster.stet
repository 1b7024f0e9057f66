// A set of robots that's also a list of them. Every change takes constant time, even clearing it.

import ./robots { Capacity, Robot }
import ./room { room_for_numbers }

pub type Roster {
  members: List<Robot>,
  pub readonly size: Size,
  // Where each member is in `members`. Another robot's place may be anything.
  places: List<u32>,
}
  claim @size <= @members.size <= 1 << 30, @places.size == @members.size
  claim every at in 0..@size { @members[at] < @places.size and @places[@members[at]] == at }

pub fn Roster.new(max_robots: Capacity) -> Roster {
  claim result.size == 0

  Roster { members: room_for_numbers(max_robots), size: 0, places: room_for_numbers(max_robots) }
}

pub fn Roster.all(self) -> [Robot] { @members[..@size] }

// An empty roster answers without touching its room, which then takes no memory.
pub inline fn Roster.has(self, robot: Robot) -> Bool {
  claim result == @all().has(robot)

  @size > 0
    and robot < @places.size
    and @places[robot] < @size
    and @members[@places[robot]] == robot
}

// Adds a robot at the end of the list, unless it's there already.
pub inline fn Roster.add(edit self, robot: Robot) {
  claim @all() == if (old self).has(robot) { (old self).all() } else { (old self).all() + [robot] }
  claim every other: Robot { @has(other) == (other == robot or (old self).has(other)) }

  if @has(robot) { return }
  @places[robot] = u32(@size)
  @members[@size] = robot
  @size += 1
}

// Removes a robot, if it's there, and moves the last one into its place.
pub inline fn Roster.remove(edit self, robot: Robot) {
  claim every other: Robot { @has(other) == (other != robot and (old self).has(other)) }

  if not @has(robot) { return }
  @size -= 1
  last = @members[@size]
  @members[@places[robot]] = last
  @places[last] = @places[robot]
}

pub fn Roster.clear(edit self) { @size = 0 }
