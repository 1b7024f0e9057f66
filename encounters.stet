// A table of nearby robot pairs, which reports when encounters begin and end, and keeps each
// right-of-way decision steady in between.
//
// This file has the calls and what they promise, and src/table/ has their workings. `tick`,
// `remove` and `plan` lend a part of the table, so they can't have claims. Their comments give
// their promises in words, and the claims about them are in proved.stet.

pub module

part src/table/tick, src/table/changes, src/table/plan, src/proofs/table

import ./src/geometry { are_within, close_is_within_more }
import ./src/graph {
  Graph, among, are_mutual, are_those_in_rings, is_in_a_ring, paths_join, reaches_a_ring,
}
import ./src/grid { Grid, Meeting, are_the_new, is_apart }
import ./src/jam { are_the_stuck }
import ./src/lists { has_no_repeats }
import ./src/neighbors
import ./src/pairs { Pairs, no_pair }
import ./src/planner { Planner, is_a_plan, is_in_every_loop }
import ./src/rings { RingFinder }
import ./src/robots { Fleet }
import ./src/room { room_for }
import ./src/roster { Roster }

pub type Position = geometry.Position
pub type Distance = geometry.Distance
pub type Robot = robots.Robot
pub type Capacity = robots.Capacity
pub type Pair = pairs.Pair
pub type Rings = rings.Rings
pub type Decision = planner.Decision
pub type Leaders = neighbors.Leaders
pub type Yielders = neighbors.Yielders

// An encounter begins when two robots are `near` apart or less, and ends when they're more than
// `clear` apart. The margin between the two keeps it from flickering, so make it wider than the
// noise in your positions.
pub data Ranges { near: Distance, clear: Distance } where near < clear

pub type Event = began(Pair) | ended(Pair)

pub type Refusal =
  | number_too_large(Robot)
  | number_in_use(Robot)
  | unknown_robot(Robot)
  | no_position(Robot)
  | too_many_pairs

Refusal is Shown {
  fn text(self) -> Text {
    match self {
      :number_too_large(robot) => "robot {robot}'s number isn't below the table's max_robots"
      :number_in_use(robot) => "robot {robot} is already in the table"
      :unknown_robot(robot) => "robot {robot} isn't in the table"
      :no_position(robot) => "the positions end before robot {robot}'s"
      :too_many_pairs => "there would be more encounters than the table's max_pairs"
    }
  }
}

// What has been found since the last tick or removal. This goes by the calls, and not by whether a
// ring changed, so that a caller who forgets to search finds out before a deadlock.
type Found = nothing | rings | rings_and_stuck

pub type Table {
  pub readonly ranges: Ranges,
  fleet: Fleet,
  open: Pairs,
  grid: Grid,
  finder: RingFinder,
  stuck_robots: Roster,
  found: Found,
  planner: Planner,
  events: List<Event>,
  // The last plan, which the caller is lent. Nothing here reads it.
  decisions: List<Decision>,
  // Where a tick's endings are in the dense array, from the lowest place up.
  ending_places: List<u32>,
  // The robots of a tick's beginnings.
  meetings: List<Meeting>,
}
  // The index, the chains and the waits agree with the dense array.
  claim @open.is_valid(), @open.max_robots() == @fleet.capacity, @grid.near == @ranges.near
  // What the grid carries over is true, after every call and every refusal.
  claim @grid.fits(@fleet), @grid.tracks(@open, @ranges.clear)
  // No robot that has been removed is in an encounter.
  claim every pair in @open.all() { @fleet.has(pair.leader) and @fleet.has(pair.yielder) }
  // Nor is one backing off.
  claim every robot in @planner.backing.all() { @fleet.has(robot) }
  claim @planner.max_robots() == @fleet.capacity
  // What the searches build on is true of these pairs, whatever a caller does with what it's lent.
  claim @finder.agrees_with(@open)
  // What has been found is right.
  claim if @found is not :nothing { @finder.rings().are_right_for(@finder.graph) }
  claim if @found is :rings_and_stuck { are_the_stuck(@stuck_robots, @finder.graph) }
  // Only a plan or a removal changes who is backing off. A method that lends a part of the table to
  // edit can't have claims, so proved.stet covers those.
  claim every method except [tick, remove, plan, make_plan, withdraw] {
    @has_back_offs_of(old self)
  }
  // The ranges stay until they're set again.
  claim every method except [tick, remove, plan, set_ranges] { @ranges == old @ranges }

// Makes an empty table for robots whose numbers are below max_robots.
pub fn Table.new(ranges: Ranges, max_robots: Capacity, max_pairs: Capacity) -> Table {
  claim result.ranges == ranges, result.max_robots() == max_robots, result.max_pairs() == max_pairs
  claim result.pairs().is_empty(), every robot: Robot { not result.has(robot) }
  claim result.backing_off().is_empty()

  Table {
    ranges,
    fleet: Fleet.new(max_robots),
    open: Pairs.new(max_robots, max_pairs),
    grid: Grid.new(ranges.near, max_robots, max_pairs),
    finder: RingFinder.new(max_robots, max_pairs),
    stuck_robots: Roster.new(max_robots),
    found: :nothing,
    planner: Planner.new(max_robots),
    // One tick can end a full table of encounters and begin as many. Room that's filled with zeros
    // takes no memory until it's used.
    events: List.filled(2 * max_pairs, Event.began(no_pair)),
    decisions: room_for(max_robots, Decision.released(0), 8),
    ending_places: List.filled(max_pairs + 1, u32(0)),
    meetings: room_for(max_pairs, (u32(0), u32(0)), 8),
  }
}

// Adds a robot, which takes part from the next tick.
pub fn Table.add(edit self, robot: Robot) fails Refusal {
  claim fails == (robot >= (old self).max_robots() or (old self).has(robot))
  claim if robot >= (old self).max_robots() { fails :number_too_large(robot) }
  claim if (old self).has(robot) { fails :number_in_use(robot) }
  claim if fails { identical(self, old self) } else { @has(robot) }
  claim @pairs() == (old self).pairs(), @has_limits_of(old self)
  claim every other: Robot { other == robot or @has(other) == (old self).has(other) }

  if robot >= @max_robots() { fail :number_too_large(robot) }
  if @has(robot) { fail :number_in_use(robot) }
  @fleet.add(robot)
}

// Takes the robots' positions, with robot n's at positions[n], and returns the encounters that have
// ended and then those that have begun. The events last until the table is next changed.
//
// goes_first(a, b) says whether a has right of way over b. It's asked once for each new encounter,
// with the lower number first. `now` is stored as the encounter's start, in any unit that you like.
//
// It ends just the open encounters that are past `clear`, and begins one for each two robots that
// are within `near` and have none. No event comes twice, and the pairs change just as they say.
//
// It's refused with :no_position for the lowest robot that has none, or else with :too_many_pairs,
// after which you can call reserve and repeat it. A tick that's refused changes nothing and doesn't
// call goes_first.
pub fn Table.tick(
  edit self,
  now: Int,
  positions: [Position],
  goes_first: fn(Robot, Robot) -> Bool,
) -> edit [Event] fails Refusal {
  count = @advance(now, positions, goes_first)
  @lay_out_if_due()
  @events[..count]
}

// Removes a robot and returns the endings of all its encounters, which no tick will repeat. It
// stops backing off, with no release, and its number is free. Every other encounter and back-off
// stays. The events last until the table is next changed.
//
// It's refused with :unknown_robot if the robot isn't in the table, and then changes nothing.
pub fn Table.remove(edit self, robot: Robot) -> edit [Event] fails Refusal {
  count = @withdraw(robot)
  @events[..count]
}

pub fn Table.has(self, robot: Robot) -> Bool { @fleet.has(robot) }

// Returns the open encounters, in no particular order.
pub fn Table.pairs(self) -> [Pair] { @open.all() }

// Returns two robots' encounter, whichever is named first.
pub fn Table.pair(self, a: Robot, b: Robot) -> Pair? {
  // It agrees with pairs().
  claim if result is some(pair) { @pairs().has(pair) and pair.joins(a, b) }
  claim every pair in @pairs() {
    if pair.joins(a, b) { result == pair }
  }

  @open.get(a, b)
}

// Whether the robot yields in any encounter.
pub inline fn Table.is_waiting(self, robot: Robot) -> Bool {
  claim result == any pair in @pairs() { pair.yielder == robot }

  @open.is_waiting(robot)
}

// Goes through the robots that this one waits on directly, in no particular order.
pub fn Table.leaders_of(self, robot: Robot) -> Leaders {
  claim every leader: Robot { result.has_left(leader) == @waits_on(robot, leader) }

  neighbors.leaders_of(@open, robot)
}

// Goes through the robots that wait directly on this one, in no particular order.
pub fn Table.yielders_to(self, robot: Robot) -> Yielders {
  claim every yielder: Robot { result.has_left(yielder) == @waits_on(yielder, robot) }

  neighbors.yielders_to(@open, robot)
}

// Finds the rings, passes them to `look`, and returns what that does. To read the table along with
// them, call find_rings and then rings.
pub fn Table.with_rings<T: Owned, E>(edit self, look: fn(Rings) -> T fails E) -> T fails E {
  @find_rings()
  look(@rings())
}

// Finds the rings of robots that all wait on one another. No tick does this search, so a caller
// that never asks doesn't pay for it. After any change it may go through the whole table.
pub inline fn Table.find_rings(edit self) {
  claim identical(self, Table { ..old self, finder: @finder, found: @found })
  claim @has_found_rings(), @has_found_stuck() == (old self).has_found_stuck()
  claim are_those_in_rings(@waits(), @finder.rings().all_robots())

  @finder.update(@open)
  if @found is :nothing { @found = :rings }
}

// Returns the rings, which have to have been found since the last tick, removal or reserve. It
// can't find them itself, since a method that edits the table could only lend them for editing.
pub fn Table.rings(self) -> read Rings {
  require @has_found_rings(), "call find_rings first, and again after a tick, a removal or reserve"
  claim result.are_right_for(@waits())

  @finder.rings()
}

// Whether the robot is in a ring, or waits on one, directly or through others. The first question
// after a change does the search, and the rest take constant time.
pub fn Table.is_stuck(edit self, robot: Robot) -> Bool {
  claim identical(self, Table {
    ..old self,
    finder: @finder,
    stuck_robots: @stuck_robots,
    found: @found,
  })

  claim result == reaches_a_ring(@waits(), robot), @has_found_stuck()

  @find_stuck()
  @stuck_robots.has(robot)
}

// Finds the stuck robots, and the rings too.
pub inline fn Table.find_stuck(edit self) {
  claim identical(self, Table {
    ..old self,
    finder: @finder,
    stuck_robots: @stuck_robots,
    found: @found,
  })

  claim @has_found_stuck()

  if @has_found_stuck() { return }
  @find_rings()
  jam.search(@finder.rings().all_robots(), @open, @finder.graph, edit @stuck_robots)
  @found = :rings_and_stuck
}

// Returns the robots that are stuck, in no particular order and in constant time. They have to have
// been found since the last tick, removal or reserve.
pub fn Table.stuck(self) -> [Robot] {
  require @has_found_stuck(), "call find_stuck first, and again after a tick, a removal or reserve"
  claim every robot: Robot { result.has(robot) == reaches_a_ring(@waits(), robot) }

  @stuck_robots.all()
}

// Releases each robot that's backing off and that nobody waits on. Then, while some loop of waiting
// has no robot backing off, it chooses that loop's cheapest, or in a tie its highest number. It
// returns the releases, and then the choices in the order that they were made. They last until the
// table is next changed.
//
// Afterward every loop has a robot backing off. A plan changes no robot or encounter.
//
// cost(robot) is asked once for each robot that's in a ring and isn't backing off.
pub fn Table.plan(edit self, cost: fn(Robot) -> Int) -> edit [Decision] {
  count = @make_plan(cost)
  @decisions[..count]
}

// Whether a plan has chosen the robot, and it hasn't been released or removed since.
pub fn Table.is_backing_off(self, robot: Robot) -> Bool {
  claim result == @backing_off().has(robot), if result { @has(robot) }

  @planner.backing.has(robot)
}

// Returns the robots that are backing off, in no particular order.
pub fn Table.backing_off(self) -> [Robot] { @planner.backing.all() }

// Sets the ranges that ticks go by from now on. Open encounters stay until a tick finds them past
// the new `clear`. Setting the ranges that the table already has costs nothing.
pub fn Table.set_ranges(edit self, ranges: Ranges) {
  claim identical(self, Table { ..old self, ranges, grid: @grid })
  claim if ranges == old @ranges { identical(self, old self) }

  if ranges == @ranges { return }
  @ranges = ranges

  // This is needed even if `near` is the same, since what the grid carries over rests on `clear`.
  @grid.start_over(ranges.near)
}

// Raises either limit or both, and keeps every robot, encounter and back-off. It never lowers one.
// This is the only method that allocates.
pub fn Table.reserve(edit self, max_robots: Capacity = 0, max_pairs: Capacity = 0) {
  claim @max_robots() == max(max_robots, (old self).max_robots())
  claim @max_pairs() == max(max_pairs, (old self).max_pairs())
  claim @pairs() == (old self).pairs(), @has_robots_of(old self)

  if max_robots <= @max_robots() and max_pairs <= @max_pairs() { return }
  self = @enlarged(max(max_robots, @max_robots()), max(max_pairs, @max_pairs()))
}

pub fn Table.max_robots(self) -> Size { @fleet.capacity }

pub fn Table.max_pairs(self) -> Size { @open.capacity() }

// The claims above, and those in proved.stet, are written in these terms.

inline fn Table.has_found_rings(self) -> Bool { @found is not :nothing }

inline fn Table.has_found_stuck(self) -> Bool { @found is :rings_and_stuck }

// Who waits on whom, for every claim about rings, stuck robots and plans.
pub spec fn Table.waits(self) -> Graph {
  claim every a: Robot {
    every b: Robot { result.has((a, b)) == @waits_on(a, b) }
  }

  @finder.graph
}

pub spec fn Table.waits_on(self, yielder: Robot, leader: Robot) -> Bool {
  any pair in @pairs() { pair.yielder == yielder and pair.leader == leader }
}

pub spec fn Table.has_planned(
  self,
  before: Table,
  decisions: [Decision],
  cost: fn(Robot) -> Int,
) -> Bool {
  is_a_plan(decisions, @waits(), before.backing_off(), @backing_off(), cost)
}

pub spec fn Table.has_a_back_off_in_every_loop(self) -> Bool {
  is_in_every_loop(@backing_off(), @waits())
}

pub spec fn Table.has_robots_of(self, other: Table) -> Bool {
  every robot: Robot { @has(robot) == other.has(robot) }
}

pub spec fn Table.has_back_offs_of(self, other: Table) -> Bool {
  every robot: Robot { @is_backing_off(robot) == other.is_backing_off(robot) }
}

pub spec fn Table.has_limits_of(self, other: Table) -> Bool {
  @ranges == other.ranges
    and @max_robots() == other.max_robots()
    and @max_pairs() == other.max_pairs()
}

// Whether just the robot's pairs are gone, and the events are one ending for each.
pub spec fn Table.has_ended(self, before: Table, events: [Event], robot: Robot) -> Bool {
  has_no_repeats(events)
    and (every pair: Pair {
      @pairs().has(pair) == (before.pairs().has(pair) and not pair.involves(robot))
    })
    and (every pair in before.pairs() {
      if pair.involves(robot) { events.has(:ended(pair)) }
    })
    and every event in events {
      event is :ended(pair) and before.pairs().has(pair) and pair.involves(robot)
    }
}

// Whether these pairs are the earlier ones, less those that ended, plus those that began. No event
// comes twice, and the endings come first.
pub spec fn Table.follows(self, before: Table, events: [Event]) -> Bool {
  has_no_repeats(events)
    and (every j in 0..events.size {
      every i in 0..j { events[i] is :ended(_) or events[j] is :began(_) }
    })
    and every pair: Pair {
      @pairs().has(pair)
        == (events.has(:began(pair)) or (before.pairs().has(pair) and not events.has(:ended(pair))))
    }
}

// Whether each ending is of an open pair that's now clear, and each beginning is of two robots that
// are now near and have no open pair.
pub spec fn Table.are_due(self, events: [Event], now: Int, positions: [Position]) -> Bool {
  every event in events {
    match event {
      :ended(pair) =>
        @pairs().has(pair) and not are_within(positions, pair.leader, pair.yielder, @ranges.clear)
      :began(pair) => pair.started == now
        and @has_both(pair)
        and not @open.has(pair.leader, pair.yielder)
        and are_within(positions, pair.leader, pair.yielder, @ranges.near)
    }
  }
}

pub spec fn Table.has_every_near_pair(self, positions: [Position]) -> Bool {
  every a: Robot {
    every b: Robot {
      if a != b and @has(a) and @has(b) and are_within(positions, a, b, @ranges.near) {
        @open.has(a, b)
      }
    }
  }
}

spec fn Table.has_both(self, pair: Pair) -> Bool { @has(pair.leader) and @has(pair.yielder) }

pub spec fn Table.is_first_from(self, robot: Robot, start: Int) -> Bool {
  @has(robot)
    and robot >= start
    and every other: Robot { not (@has(other) and start <= other < robot) }
}

pub spec fn is_decided_by(event: Event, goes_first: fn(Robot, Robot) -> Bool) -> Bool {
  if event is :began(pair) {
    (low, high) = (min(pair.leader, pair.yielder), max(pair.leader, pair.yielder))
    pair.leader == if goes_first(low, high) { low } else { high }
  }
}
