// Finds the rings of robots that all wait on one another.
//
// Each pair is an edge from its yielder to its leader, and a ring is a strongly connected component
// of more than one robot. The search is Gabow's path-based one, with its own stacks in place of
// recursion, since a queue can be as long as the fleet.

import ./pairs { Pairs }
import ./robots { Capacity, Robot, RobotSet }

// The rings at one moment. Loops that share a robot count as one ring, so no robot is in two.
pub type Rings {
  pub readonly size: Size,
  // Ring n is members[bounds[n]..bounds[n + 1]].
  members: List<Robot>,
  bounds: List<u32>,
  ring_numbers: List<u32>,
}

const no_ring: u32 = 0xffff_ffff

// Returns the robots of one ring. If it's a single loop, each waits on the next, and the last on
// the first.
pub fn Rings.robots(self, ring: Size) -> [Robot] {
  require ring < @size

  @members[@bounds[ring]..@bounds[ring + 1]]
}

// Returns the number of the robot's ring, which is below size, if it's in one.
pub fn Rings.find(self, robot: Robot) -> Size? {
  ring = try @ring_numbers.get(robot)
  if ring == no_ring { none } else { Int(ring) }
}

pub fn Rings.has(self, robot: Robot) -> Bool { @find(robot) is not none }

// Returns every robot that's in a ring.
pub fn Rings.all_robots(self) -> [Robot] { @members[..@bounds[@size]] }

fn Rings.clear(edit self) {
  for robot in @members[..@bounds[@size]] { @ring_numbers[robot] = no_ring }
  @size = 0
}

fn Rings.add(edit self, ring: [Robot]) {
  start = Int(@bounds[@size])
  @members[start..start + ring.size].copy_from(ring)
  for robot in ring { @ring_numbers[robot] = u32(@size) }
  @size += 1
  @bounds[@size] = u32(start + ring.size)
}

// A loop either has a pair that's new since the last search, or was part of a ring then. So a
// search starts only from those suspects, and never sees most of a fleet that's running freely.
pub type RingFinder {
  found: Rings,
  is_stale: Bool,
  suspects: RobotSet,
  // For each robot, its place in `unsettled`, or one of the two marks below.
  marks: List<u32>,
  // The robots that have been reached, but whose component isn't complete.
  unsettled: Stack<Robot>,
  // The places in `unsettled` where a component may start.
  cuts: Stack<u32>,
  path: Stack<Step>,
}

const unseen: u32 = 0xffff_ffff
const settled: u32 = 0xffff_fffe

// A robot on the search's path, and the place of the next of its pairs to follow.
type Step { robot: Robot, next: u32? }

pub fn RingFinder.new(max_robots: Capacity) -> RingFinder {
  RingFinder {
    found: Rings {
      size: 0,
      members: List.filled(max_robots, u32(0)),
      // Two robots have only one pair, so a ring takes at least three.
      bounds: List.filled(max_robots / 3 + 1, u32(0)),
      ring_numbers: List.filled(max_robots, no_ring),
    },
    is_stale: false,
    suspects: RobotSet.new(max_robots),
    marks: List.filled(max_robots, unseen),
    unsettled: Stack.new(max_robots, u32(0)),
    cuts: Stack.new(max_robots, u32(0)),
    path: Stack.new(max_robots, Step { robot: 0, next: none }),
  }
}

pub fn RingFinder.note_beginning(edit self, yielder: Robot) {
  @suspects.add(yielder)
  @is_stale = true
}

pub fn RingFinder.note_ending(edit self) { @is_stale = true }

// Returns the rings, after searching again if any pair has begun or ended.
pub fn RingFinder.rings(edit self, pairs: Pairs) -> edit Rings {
  if @is_stale { @search(pairs) }
  @found
}

fn RingFinder.search(edit self, pairs: Pairs) {
  @found.clear()
  for at in 0..@suspects.size {
    root = @suspects.all()[at]
    if @marks[root] == unseen { @search_from(root, pairs) }
  }

  for robot in @suspects.all() { @marks[robot] = unseen }
  @suspects.clear()
  for robot in @found.all_robots() { @suspects.add(robot) }
  @is_stale = false
}

fn RingFinder.search_from(edit self, root: Robot, pairs: Pairs) {
  @enter(root, pairs)
  while @path.size > 0 {
    place = @path.top().next else {
      @leave()
      continue
    }

    @path.top().next = pairs.by_yielder.after(place)
    leader = pairs.all()[place].leader
    if @marks[leader] == unseen {
      @enter(leader, pairs)
    } else {
      // An unsettled leader closes a loop, so everything reached since then is in its component.
      // The mark of a settled one is above every cut.
      while @cuts.top() > @marks[leader] { @cuts.size -= 1 }
    }
  }
}

inline fn RingFinder.enter(edit self, robot: Robot, pairs: Pairs) {
  @suspects.add(robot)  // This is how the search knows which marks to reset.
  @marks[robot] = u32(@unsettled.size)
  @cuts.push(@marks[robot])
  @unsettled.push(robot)
  @path.push(Step { robot, next: pairs.by_yielder.first(robot) })
}

// Steps back from a robot whose pairs have all been followed. If a component starts there, it's now
// complete.
inline fn RingFinder.leave(edit self) {
  start = @marks[@path.top().robot]
  @path.size -= 1
  if @cuts.top() != start { return }
  @cuts.size -= 1
  component = @unsettled.items[start..@unsettled.size]
  for robot in component { @marks[robot] = settled }
  if component.size > 1 { @found.add(component) }
  @unsettled.size = start
}

// A List's push may allocate, so this has all of its room from the start.
type Stack<T: Plain> { items: List<T>, size: Size }

fn Stack.new(capacity: Capacity, filler: T) -> Stack<T> {
  Stack { items: List.filled(capacity, filler), size: 0 }
}

fn Stack.top(self) -> edit T { @items[@size - 1] }

fn Stack.push(edit self, take item: T) {
  @items[@size] = item
  @size += 1
}
