// The open encounters, in a dense array. The index finds a pair by its two robots, and the chains
// and the waits find all of one robot's pairs.

import ./chains { Chains }
import ./index { Index, key_of }
import ./robots { Capacity, Robot }
import ./waits { Waits }

// Two robots in an encounter. The leader has right of way, and the yielder waits for it.
pub data Pair { leader: Robot, yielder: Robot, started: Int }

// Fills the room that isn't in use.
pub const no_pair = Pair { leader: 0, yielder: 0, started: 0 }

pub type Pairs {
  items: List<Pair>,
  pub readonly size: Size,
  index: Index,
  pub readonly by_leader: Chains,
  pub readonly waits: Waits,
}
  tested claim @size <= @items.size

pub fn Pairs.new(max_robots: Capacity, max_pairs: Capacity) -> Pairs {
  Pairs {
    items: List.filled(max_pairs, no_pair),
    size: 0,
    index: Index.new(max_pairs),
    by_leader: Chains.new(max_robots, max_pairs),
    waits: Waits.new(max_robots, max_pairs),
  }
}

pub fn Pairs.capacity(self) -> Size { @items.size }

pub fn Pairs.all(self) -> [Pair] { @items[..@size] }

pub inline fn Pairs.has(self, a: Robot, b: Robot) -> Bool { @index.has(key_of(a, b)) }

// Starts to load the memory that `has` will read.
pub inline fn Pairs.prefetch(self, a: Robot, b: Robot) { @index.prefetch(key_of(a, b)) }

pub fn Pairs.get(self, a: Robot, b: Robot) -> Pair? { @items[try @index.get(key_of(a, b))] }

// Returns one of the robot's pairs, if it has any.
pub fn Pairs.any_with(self, robot: Robot) -> Pair? {
  if @by_leader.first(robot) is some(place) { return @items[place] }
  if @waits.is_waiting(robot) { @get(robot, @waits.slots[robot][0]) } else { none }
}

pub fn Pairs.insert(edit self, pair: Pair) {
  require @size < @items.size
  tested claim @all() == (old self).all() + [pair]

  if @has(pair.leader, pair.yielder) { panic("two robots have one encounter at a time") }
  place = u32(@size)
  @items[place] = pair
  @index.put(key_of(pair.leader, pair.yielder), place)
  @by_leader.link(pair.leader, place)
  @waits.add(pair.yielder, pair.leader, place)
  @size += 1
}

// Removes a pair that's there, and moves the last one into its place.
pub fn Pairs.remove(edit self, a: Robot, b: Robot) {
  tested claim @size == old @size - 1
  tested claim every pair in @all() { (old self).all().has(pair) }

  place = @index.remove(key_of(a, b)) else panic("only an open encounter is ended")
  @by_leader.unlink(place)
  @waits.remove(@items[place].yielder, @items[place].leader, place, other => @items[other].leader)
  @size -= 1
  if place == @size { return }
  last = @items[@size]
  @items[place] = last
  @index.put(key_of(last.leader, last.yielder), place)
  @by_leader.move(u32(@size), place)
  @waits.move(last.yielder, last.leader, u32(@size), place)
}
