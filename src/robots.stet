// Robots' numbers, and sets of them.

pub type Robot = u32

// How many robots or pairs there's room for. The limit lets every link between them be a u32.
pub type Capacity = Int where 0 <= it <= 1 << 30

// A set of the numbers below a capacity. Its members are kept together, so visiting them costs
// nothing for the numbers that aren't in use.
pub type RobotSet { members: List<Robot>, places: List<u32>, pub readonly size: Size }
  claim @members.size <= absent

const absent: u32 = 0xffff_ffff

pub fn RobotSet.new(capacity: Capacity) -> RobotSet {
  RobotSet {
    members: List.filled(capacity, u32(0)),
    places: List.filled(capacity, absent),
    size: 0,
  }
}

pub fn RobotSet.capacity(self) -> Size { @places.size }

pub fn RobotSet.all(self) -> [Robot] { @members[..@size] }

pub fn RobotSet.has(self, robot: Robot) -> Bool {
  robot < @places.size and @places[robot] != absent
}

pub fn RobotSet.add(edit self, robot: Robot) {
  if @places[robot] != absent { return }
  @places[robot] = u32(@size)
  @members[@size] = robot
  @size += 1
}

pub fn RobotSet.remove(edit self, robot: Robot) {
  require @has(robot)

  @size -= 1
  last = @members[@size]
  @members[@places[robot]] = last
  @places[last] = @places[robot]
  @places[robot] = absent
}

pub fn RobotSet.clear(edit self) {
  for robot in @members[..@size] { @places[robot] = absent }
  @size = 0
}
