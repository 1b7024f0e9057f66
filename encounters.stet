// A table of nearby robot pairs, which reports when encounters begin and end, and keeps each
// right-of-way decision steady in between.

pub module

part src/proofs/table

import ./src/geometry { are_within, close_is_within_more }
import ./src/graph {
  Graph, among, are_mutual, are_those_in_rings, is_in_a_ring, paths_join, reaches_a_ring,
}
import ./src/grid { Grid, Meeting, are_the_new, is_apart }
import ./src/jam { are_the_stuck }
import ./src/lists { has_no_repeats }
import ./src/neighbors
import ./src/pairs { Pairs, no_pair }
import ./src/planner { Planner, is_a_plan, is_in_every_loop }
import ./src/rings { RingFinder }
import ./src/robots { Fleet }
import ./src/room { room_for }
import ./src/roster { Roster }

pub type Position = geometry.Position
pub type Distance = geometry.Distance
pub type Robot = robots.Robot
pub type Capacity = robots.Capacity
pub type Pair = pairs.Pair
pub type Rings = rings.Rings
pub type Decision = planner.Decision
pub type Leaders = neighbors.Leaders
pub type Yielders = neighbors.Yielders

// An encounter begins when two robots are `near` apart or less, and ends when they're more than
// `clear` apart. The margin between the two keeps it from flickering, so make it wider than the
// noise in your positions.
pub data Ranges { near: Distance, clear: Distance } where near < clear

pub type Event = began(Pair) | ended(Pair)

pub type Refusal =
  | number_too_large(Robot)
  | number_in_use(Robot)
  | unknown_robot(Robot)
  | no_position(Robot)
  | too_many_pairs

Refusal is Shown {
  fn text(self) -> Text {
    match self {
      :number_too_large(robot) => "robot {robot}'s number isn't below the table's max_robots"
      :number_in_use(robot) => "robot {robot} is already in the table"
      :unknown_robot(robot) => "robot {robot} isn't in the table"
      :no_position(robot) => "the positions end before robot {robot}'s"
      :too_many_pairs => "there would be more encounters than the table's max_pairs"
    }
  }
}

// What has been found since the last tick or removal. This goes by the calls, and not by whether a
// ring changed, so that a caller who forgets to search finds out before a deadlock.
type Found = nothing | rings | rings_and_stuck

pub type Table {
  pub readonly ranges: Ranges,
  fleet: Fleet,
  open: Pairs,
  grid: Grid,
  finder: RingFinder,
  stuck_robots: Roster,
  found: Found,
  planner: Planner,
  events: List<Event>,
  // The last plan, which the caller is lent. Nothing here reads it.
  decisions: List<Decision>,
  // Where a tick's endings are in the dense array, from the lowest place up.
  ending_places: List<u32>,
  // The robots of a tick's beginnings.
  meetings: List<Meeting>,
}
  // The index, the chains and the waits agree with the dense array.
  claim @open.is_valid(), @open.max_robots() == @fleet.capacity, @grid.near == @ranges.near
  // What the grid carries over is true, after every call and every refusal.
  claim @grid.fits(@fleet), @grid.tracks(@open, @ranges.clear)
  // No robot that has been removed is in an encounter.
  claim every pair in @open.all() { @fleet.has(pair.leader) and @fleet.has(pair.yielder) }
  // Nor is one backing off.
  claim every robot in @planner.backing.all() { @fleet.has(robot) }
  claim @planner.max_robots() == @fleet.capacity
  // What the searches build on is true of these pairs, whatever a caller does with what it's lent.
  claim @finder.agrees_with(@open)
  // What has been found is right.
  claim if @found is not :nothing { @finder.rings().are_right_for(@finder.graph) }
  claim if @found is :rings_and_stuck { are_the_stuck(@stuck_robots, @finder.graph) }
  // Only a plan or a removal changes who is backing off. A method that lends a part of the table to
  // edit can't have claims, so proved.stet covers those.
  claim every method except [tick, remove, plan, make_plan, withdraw] {
    @has_back_offs_of(old self)
  }
  // The ranges stay until they're set again.
  claim every method except [tick, remove, plan, set_ranges] { @ranges == old @ranges }

// Makes an empty table for robots whose numbers are below max_robots.
pub fn Table.new(ranges: Ranges, max_robots: Capacity, max_pairs: Capacity) -> Table {
  claim result.ranges == ranges, result.max_robots() == max_robots, result.max_pairs() == max_pairs
  claim result.pairs().is_empty(), every robot: Robot { not result.has(robot) }
  claim result.backing_off().is_empty()

  Table {
    ranges,
    fleet: Fleet.new(max_robots),
    open: Pairs.new(max_robots, max_pairs),
    grid: Grid.new(ranges.near, max_robots, max_pairs),
    finder: RingFinder.new(max_robots, max_pairs),
    stuck_robots: Roster.new(max_robots),
    found: :nothing,
    planner: Planner.new(max_robots),
    // One tick can end a full table of encounters and begin as many. Room that's filled with zeros
    // takes no memory until it's used.
    events: List.filled(2 * max_pairs, Event.began(no_pair)),
    decisions: room_for(max_robots, Decision.released(0), 8),
    ending_places: List.filled(max_pairs + 1, u32(0)),
    meetings: room_for(max_pairs, (u32(0), u32(0)), 8),
  }
}

// Raises either limit or both, and keeps every robot, encounter and back-off. It never lowers one.
// This is the only method that allocates.
pub fn Table.reserve(edit self, max_robots: Capacity = 0, max_pairs: Capacity = 0) {
  claim @max_robots() == max(max_robots, (old self).max_robots())
  claim @max_pairs() == max(max_pairs, (old self).max_pairs())
  claim @pairs() == (old self).pairs(), @has_robots_of(old self)

  if max_robots <= @max_robots() and max_pairs <= @max_pairs() { return }
  var larger = Table.new(@ranges, max(max_robots, @max_robots()), max(max_pairs, @max_pairs()))
  for robot in u32(0)..u32(@max_robots()) {
    invariant every other: Robot { larger.has(other) == (@has(other) and other < robot) }

    if @has(robot) { larger.fleet.add(robot) }
  }

  for pair in @pairs() { larger.begin(pair) }

  for at, robot in @backing_off() {
    invariant every other: Robot {
      larger.is_backing_off(other) == @backing_off()[..at].has(other)
    }

    larger.planner.backing.add(robot)
  }

  self = larger
}

// Sets the ranges that ticks go by from now on. Open encounters stay until a tick finds them past
// the new `clear`. Setting the ranges that the table already has costs nothing.
pub fn Table.set_ranges(edit self, ranges: Ranges) {
  claim identical(self, Table { ..old self, ranges, grid: @grid })
  claim if ranges == old @ranges { identical(self, old self) }

  if ranges == @ranges { return }
  @ranges = ranges

  // This is needed even if `near` is the same, since what the grid carries over rests on `clear`.
  @grid.start_over(ranges.near)
}

pub fn Table.max_robots(self) -> Size { @fleet.capacity }

pub fn Table.max_pairs(self) -> Size { @open.capacity() }

pub fn Table.has(self, robot: Robot) -> Bool { @fleet.has(robot) }

// Returns the open encounters, in no particular order.
pub fn Table.pairs(self) -> [Pair] { @open.all() }

// Returns two robots' encounter, whichever is named first.
pub fn Table.pair(self, a: Robot, b: Robot) -> Pair? {
  // It agrees with pairs().
  claim if result is some(pair) { @pairs().has(pair) and pair.joins(a, b) }
  claim every pair in @pairs() {
    if pair.joins(a, b) { result == pair }
  }

  @open.get(a, b)
}

// Whether the robot yields in any encounter.
pub inline fn Table.is_waiting(self, robot: Robot) -> Bool {
  claim result == any pair in @pairs() { pair.yielder == robot }

  @open.is_waiting(robot)
}

// Goes through the robots that this one waits on directly, in no particular order.
pub fn Table.leaders_of(self, robot: Robot) -> Leaders {
  claim every leader: Robot { result.has_left(leader) == @waits_on(robot, leader) }

  neighbors.leaders_of(@open, robot)
}

// Goes through the robots that wait directly on this one, in no particular order.
pub fn Table.yielders_to(self, robot: Robot) -> Yielders {
  claim every yielder: Robot { result.has_left(yielder) == @waits_on(yielder, robot) }

  neighbors.yielders_to(@open, robot)
}

// Finds the rings, passes them to `look`, and returns what that does. To read the table along with
// them, call find_rings and then rings.
pub fn Table.with_rings<T: Owned, E>(edit self, look: fn(Rings) -> T fails E) -> T fails E {
  @find_rings()
  look(@rings())
}

// Finds the rings of robots that all wait on one another. No tick does this search, so a caller
// that never asks doesn't pay for it. After any change it may go through the whole table.
pub inline fn Table.find_rings(edit self) {
  claim identical(self, Table { ..old self, finder: @finder, found: @found })
  claim @has_found_rings(), @has_found_stuck() == (old self).has_found_stuck()
  claim are_those_in_rings(@waits(), @finder.rings().all_robots())

  @finder.update(@open)
  if @found is :nothing { @found = :rings }
}

// Returns the rings, which have to have been found since the last tick, removal or reserve. It
// can't find them itself, since a method that edits the table could only lend them for editing.
pub fn Table.rings(self) -> read Rings {
  require @has_found_rings(), "call find_rings first, and again after a tick, a removal or reserve"
  claim result.are_right_for(@waits())

  @finder.rings()
}

// Whether the robot is in a ring, or waits on one, directly or through others. The first question
// after a change does the search, and the rest take constant time.
pub fn Table.is_stuck(edit self, robot: Robot) -> Bool {
  claim identical(self, Table {
    ..old self,
    finder: @finder,
    stuck_robots: @stuck_robots,
    found: @found,
  })

  claim result == reaches_a_ring(@waits(), robot), @has_found_stuck()

  @find_stuck()
  @stuck_robots.has(robot)
}

// Finds the stuck robots, and the rings too.
pub inline fn Table.find_stuck(edit self) {
  claim identical(self, Table {
    ..old self,
    finder: @finder,
    stuck_robots: @stuck_robots,
    found: @found,
  })

  claim @has_found_stuck()

  if @has_found_stuck() { return }
  @find_rings()
  jam.search(@finder.rings().all_robots(), @open, @finder.graph, edit @stuck_robots)
  @found = :rings_and_stuck
}

// Returns the robots that are stuck, in no particular order and in constant time. They have to have
// been found since the last tick, removal or reserve.
pub fn Table.stuck(self) -> [Robot] {
  require @has_found_stuck(), "call find_stuck first, and again after a tick, a removal or reserve"
  claim every robot: Robot { result.has(robot) == reaches_a_ring(@waits(), robot) }

  @stuck_robots.all()
}

inline fn Table.has_found_rings(self) -> Bool { @found is not :nothing }

inline fn Table.has_found_stuck(self) -> Bool { @found is :rings_and_stuck }

// Releases each robot that's backing off and that nobody waits on. Then, while some loop of waiting
// has no robot backing off, it chooses that loop's cheapest, or in a tie its highest number. It
// returns the releases, and then the choices in the order that they were made. They last until the
// table is next changed.
//
// cost(robot) is asked once for each robot that's in a ring and isn't backing off.
pub fn Table.plan(edit self, cost: fn(Robot) -> Int) -> edit [Decision] {
  count = @make_plan(cost)
  @decisions[..count]
}

// Does a plan's work, and returns the number of decisions.
fn Table.make_plan(edit self, cost: fn(Robot) -> Int) -> Size {
  claim identical(self, Table {
    ..old self,
    finder: @finder,
    found: @found,
    planner: @planner,
    decisions: @decisions,
  })

  claim @has_found_rings(), @has_found_stuck() == (old self).has_found_stuck()
  claim result <= @decisions.size, @has_planned(old self, @decisions[..result], cost)
  claim @has_a_back_off_in_every_loop()
  claim every robot in @backing_off() {
    any pair in @pairs() { pair.leader == robot }
  }

  @find_rings()
  @planner.plan(@finder.rings().all_robots(), @open, @finder.graph, cost, edit @decisions)
}

// Whether a plan has chosen the robot, and it hasn't been released or removed since.
pub fn Table.is_backing_off(self, robot: Robot) -> Bool {
  claim result == @backing_off().has(robot), if result { @has(robot) }

  @planner.backing.has(robot)
}

// Returns the robots that are backing off, in no particular order.
pub fn Table.backing_off(self) -> [Robot] { @planner.backing.all() }

// Adds a robot, which takes part from the next tick.
pub fn Table.add(edit self, robot: Robot) fails Refusal {
  claim fails == (robot >= (old self).max_robots() or (old self).has(robot))
  claim if robot >= (old self).max_robots() { fails :number_too_large(robot) }
  claim if (old self).has(robot) { fails :number_in_use(robot) }
  claim if fails { identical(self, old self) } else { @has(robot) }
  claim @pairs() == (old self).pairs(), @has_limits_of(old self)
  claim every other: Robot { other == robot or @has(other) == (old self).has(other) }

  if robot >= @max_robots() { fail :number_too_large(robot) }
  if @has(robot) { fail :number_in_use(robot) }
  @fleet.add(robot)
}

// Removes a robot and returns the endings of all its encounters, which no tick will repeat. It
// stops backing off, with no release, and its number is free. The events last until the table is
// next changed.
pub fn Table.remove(edit self, robot: Robot) -> edit [Event] fails Refusal {
  count = @withdraw(robot)
  @events[..count]
}

// Does a removal's work, and returns the number of events.
fn Table.withdraw(edit self, robot: Robot) -> Size fails Refusal {
  claim if (old self).has(robot) { succeeds } else { fails :unknown_robot(robot) }
  claim @has_limits_of(old self)
  claim if fails { identical(self, old self) } else { not @has(robot) }
  claim every other: Robot { other == robot or @has(other) == (old self).has(other) }
  claim every other: Robot {
    @is_backing_off(other) == (other != robot and (old self).is_backing_off(other))
  }

  // The robot's pairs are gone, the others stay as they were, and there's one ending for each.
  claim if succeeds { @has_ended(old self, @events[..result], robot) }

  if not @has(robot) { fail :unknown_robot(robot) }
  @found = :nothing
  var count = 0
  while @open.any_with(robot) is some(place) {
    invariant every pair in @open.all() { (old self).pairs().has(pair) }
    invariant every pair in (old self).pairs() {
      @open.all().has(pair) or @events[..count].has(:ended(pair))
    }

    invariant every event in @events[..count] {
      event is :ended(pair)
        and pair.involves(robot)
        and (old self).pairs().has(pair)
        and not @open.all().has(pair)
    }

    @events[count] = :ended(@open.all()[place])
    end(place, edit @open, edit @finder)
    count += 1
  }

  @planner.backing.remove(robot)
  @fleet.remove(robot)
  @grid.note_removal(@fleet, robot)
  proof @grid.agrees_after_a_removal(old @grid, @fleet, robot, old @open, @open, @ranges.clear)
  count
}

// Takes the robots' positions, with robot n's at positions[n], and returns the encounters that have
// ended and then those that have begun. The events last until the table is next changed.
//
// goes_first(a, b) says whether a has right of way over b. It's asked once for each new encounter,
// with the lower number first. `now` is stored as the encounter's start, in any unit that you like.
//
// A tick that's refused changes nothing and doesn't call goes_first. After :too_many_pairs, call
// reserve and repeat it.
pub fn Table.tick(
  edit self,
  now: Int,
  positions: [Position],
  goes_first: fn(Robot, Robot) -> Bool,
) -> edit [Event] fails Refusal {
  count = @advance(now, positions, goes_first)
  @note_tick()
  @events[..count]
}

// Does a tick's work, and returns the number of events. They're all listed before any is applied,
// so that a tick with too many pairs can be refused whole.
fn Table.advance(
  edit self,
  now: Int,
  positions: [Position],
  goes_first: fn(Robot, Robot) -> Bool,
) -> Size fails Refusal {
  // The lists of events, places and meetings are only scratch space. The grid is either as it was,
  // or starts over next time.
  claim if fails {
    identical(self, Table {
      ..old self,
      grid: @grid,
      events: @events,
      ending_places: @ending_places,
      meetings: @meetings,
    })
  }

  claim if fails { identical(@grid, old @grid) or not @grid.is_current }
  claim if fails { decide never called }
  claim (fails :no_position(_)) == any robot: Robot { @has(robot) and robot >= positions.size }
  claim if fails :no_position(robot) { @is_first_from(robot, positions.size) }
  claim succeeds or fails :no_position(_) or fails :too_many_pairs
  claim @has_robots_of(old self), @open.has_room_of(old @open)

  // The pairs change just as the events say, so no decision or start time is rewritten.
  claim if succeeds {
    result <= @events.size and @follows(old self, @events[..result])
  }

  claim if succeeds { (old self).are_due(@events[..result], now, positions) }

  // Right of way is what the rule said.
  claim if succeeds {
    every event in @events[..result] { is_decided_by(event, goes_first) }
  }

  // No beginning is late, and no ending is.
  claim if succeeds { @has_every_near_pair(positions) }
  claim if succeeds {
    every pair in @pairs() {
      are_within(positions, pair.leader, pair.yielder, @ranges.clear)
    }
  }

  (endings, beginnings) = @list_changes(positions)
  count = endings + beginnings
  decide(@meetings[..beginnings], now, goes_first, edit @events[endings..count])
  prove every at in endings..count { is_beginning_of(@events[at], @meetings[at - endings], now) }
  prove @are_due(@events[..count], now, positions)
  prove every (a, b) in @meetings[..beginnings] { are_within(positions, a, b, @ranges.clear) } by {
    close_is_within_more(positions[a], positions[b], @ranges.near, @ranges.clear)
  }

  @found = :nothing
  @apply(endings, count)
  prove every pair in @pairs() {
    are_within(positions, pair.leader, pair.yielder, @ranges.clear)
  }

  proof @opens_every_near_pair(
    old self,
    @events[..count],
    endings,
    @meetings[..beginnings],
    now,
    positions,
  )
  proof @grid.agrees_after_a_tick(@fleet, positions, @open, @ranges.clear)
  @grid.finish()
  count
}

// Lists the endings among the events, and the new pairs in `meetings`. It returns the number of
// each.
fn Table.list_changes(edit self, positions: [Position]) -> (Size, Size) fails Refusal {
  claim identical(self, Table {
    ..old self,
    grid: @grid,
    events: @events,
    ending_places: @ending_places,
    meetings: @meetings,
  })

  claim (fails :no_position(_)) == any robot: Robot { @has(robot) and robot >= positions.size }
  claim if fails :no_position(robot) { @is_first_from(robot, positions.size) }
  claim succeeds or fails :no_position(_) or fails :too_many_pairs
  claim if succeeds {
    @lists_endings(result.0)
      and (every event in @events[..result.0] {
        is_apart(pair_of(event), positions, @ranges.clear)
      })
      and result.1 <= @meetings.size
      and are_the_new(@meetings[..result.1], @fleet, positions, @ranges.near, @open)
  }

  claim if succeeds {
    @grid.is_ready(@fleet, positions) and every pair in @pairs() {
      if is_apart(pair, positions, @ranges.clear) { @events[..result.0].has(:ended(pair)) }
    }
  }

  claim if fails :no_position(_) { identical(@grid, old @grid) } else { not @grid.is_current }

  if positions.size < @max_robots() and @fleet.first_from(positions.size) is some(robot) {
    fail :no_position(robot)
  }

  survey = @grid.survey(@fleet, positions)
  endings = @grid.list_far(survey, @open, positions, @ranges.clear, edit @ending_places)
  write_endings(@ending_places[..endings], @open, edit @events)
  room = @max_pairs() - (@open.size - endings)
  beginnings = @grid.list_meetings(
    survey,
    @fleet,
    positions,
    @open,
    edit @meetings[..room],
  ) catch _ {
    fail Refusal.too_many_pairs
  }

  (endings, beginnings)
}

// Ends and begins the encounters in the list of events. As many new pairs as possible take the
// places of old ones, so that few have to be moved.
fn Table.apply(edit self, endings: Size, count: Size) {
  require endings <= count <= @events.size
  proved require @lists_endings(endings), every at in endings..count { @events[at] is :began(_) }
  proved require not @grid.is_current,
    @found is :nothing,
    every event in @events[endings..count] { @has_both(pair_of(event)) }
  claim @follows(old self, @events[..count]), @open.has_room_of(old @open)

  spec before = @pairs()
  proof @open.has_no_robots_twice()
  swaps = min(endings, count - endings)
  for at in reverse swaps..endings {
    invariant every place in @ending_places[..at] {
      place < @open.size and @pairs()[place] == before[place]
    }

    invariant every pair: Pair {
      @pairs().has(pair) == (before.has(pair) and not @events[at..endings].has(:ended(pair)))
    }

    end(@ending_places[at], edit @open, edit @finder)
  }

  for at in 0..swaps {
    invariant every place in @ending_places[at..swaps] {
      place < @open.size and @pairs()[place] == before[place]
    }

    invariant every i in 0..at {
      @ending_places[i] < @open.size and @events[endings + i] == :began(@pairs()[@ending_places[i]])
    }

    invariant every pair: Pair {
      @pairs().has(pair)
        == (@events[endings..endings + at].has(:began(pair))
          or (before.has(pair)
            and not @events[..at].has(:ended(pair))
            and not @events[swaps..endings].has(:ended(pair))))
    }

    proof @open.has_no_robots_twice()
    @swap(@ending_places[at], pair_of(@events[endings + at]))
  }

  proof @open.has_no_robots_twice()
  for at in endings + swaps..count {
    invariant every pair: Pair {
      @pairs().has(pair)
        == (@events[endings..at].has(:began(pair))
          or (before.has(pair) and not @events[..endings].has(:ended(pair))))
    }

    @begin(pair_of(@events[at]))
  }
}

fn Table.note_tick(edit self) {
  claim identical(self, Table { ..old self, open: @open })
  claim @open.has_pairs_of(old @open), @open.has_room_of(old @open)

  @open.note_tick()
  prove every a: Robot {
    every b: Robot { @open.waits_on(a, b) == (old @open).waits_on(a, b) }
  }

  prove every a: Robot {
    every b: Robot { @open.has(a, b) == (old @open).has(a, b) }
  }
}

inline fn Table.swap(edit self, place: u32, begun: Pair) {
  proved require not @grid.is_current, @found is :nothing, @has_both(begun)
  claim place < old @open.size,
    @pairs() == (old self).pairs().with_item_at(place, begun),
    @open.has_room_of(old @open)
  claim every pair: Pair {
    @pairs().has(pair)
      == (pair == begun or ((old self).pairs().has(pair) and pair != (old self).pairs()[place]))
  }

  proof @open.has_no_robots_twice()
  ended = @open.all()[place]
  @open.replace(place, begun)
  proof @open.lists_each_wait()
  proof @open.waits_after_a_swap(old @open, place, begun)
  @finder.note_ending(ended, @open)
  @finder.note_beginning(begun, @open)
}

fn Table.begin(edit self, pair: Pair) {
  proved require not @grid.is_current, @found is :nothing, @has_both(pair)
  claim @pairs() == (old self).pairs() + [pair], @open.has_room_of(old @open)
  claim not (old self).pairs().has(pair)

  @open.insert(pair)
  @finder.note_beginning(pair, @open)
}

// This doesn't take the table, whose claims don't hold partway through a removal.
fn end(place: u32, edit open: Pairs, edit finder: RingFinder) {
  proved require open.is_valid(), finder.agrees_with(open)
  claim open.is_valid(),
    place < old open.size,
    open.size == old open.size - 1,
    open.has_room_of(old open)
  claim every at, pair in open.all() {
    pair == (old open).all()[if at == place { open.size } else { at }]
  }

  claim every pair: Pair {
    open.all().has(pair) == ((old open).all().has(pair) and pair != (old open).all()[place])
  }

  claim finder.agrees_with(open)

  proof open.has_no_robots_twice()
  pair = open.all()[place]
  open.remove(place)
  finder.note_ending(pair, open)
}

inline fn pair_of(event: Event) -> Pair {
  match event {
    :began(pair) | :ended(pair) => pair
  }
}

// A branch on a rule like a coin toss would be mispredicted half the time.
inline fn reversed_if(pair: Pair, is_reversed: Bool) -> Pair {
  claim result
    == if is_reversed { Pair { ..pair, leader: pair.yielder, yielder: pair.leader } } else { pair }

  change = (pair.leader ^ pair.yielder) * u32(is_reversed)
  Pair { ..pair, leader: pair.leader ^ change, yielder: pair.yielder ^ change }
}

fn write_endings(places: [u32], open: Pairs, edit events: [Event]) {
  claim every at, place in places {
    at < events.size and place < open.size and events[at] == :ended(open.all()[place])
  }

  for at, place in places {
    pair = open.all()[place]
    open.prefetch(pair.leader, pair.yielder)
    events[at] = :ended(pair)
  }
}

// Asks who has right of way in each meeting, and writes its beginning.
fn decide(
  meetings: [Meeting],
  now: Int,
  goes_first: fn(Robot, Robot) -> Bool,
  edit events: [Event],
) {
  claim every at, meeting in meetings {
    at < events.size and is_beginning_of(events[at], meeting, now)
  }

  claim every at in 0..meetings.size { is_decided_by(events[at], goes_first) }

  for at, (a, b) in meetings {
    pair = Pair { leader: min(a, b), yielder: max(a, b), started: now }
    events[at] = :began(reversed_if(pair, not goes_first(pair.leader, pair.yielder)))
  }
}

// The claims above are written in these terms.

// Who waits on whom, for every claim about rings, stuck robots and plans.
pub spec fn Table.waits(self) -> Graph {
  claim every a: Robot {
    every b: Robot { result.has((a, b)) == @waits_on(a, b) }
  }

  @finder.graph
}

pub spec fn Table.waits_on(self, yielder: Robot, leader: Robot) -> Bool {
  any pair in @pairs() { pair.yielder == yielder and pair.leader == leader }
}

pub spec fn Table.has_planned(
  self,
  before: Table,
  decisions: [Decision],
  cost: fn(Robot) -> Int,
) -> Bool {
  is_a_plan(decisions, @waits(), before.backing_off(), @backing_off(), cost)
}

pub spec fn Table.has_a_back_off_in_every_loop(self) -> Bool {
  is_in_every_loop(@backing_off(), @waits())
}

pub spec fn Table.has_robots_of(self, other: Table) -> Bool {
  every robot: Robot { @has(robot) == other.has(robot) }
}

pub spec fn Table.has_back_offs_of(self, other: Table) -> Bool {
  every robot: Robot { @is_backing_off(robot) == other.is_backing_off(robot) }
}

pub spec fn Table.has_limits_of(self, other: Table) -> Bool {
  @ranges == other.ranges
    and @max_robots() == other.max_robots()
    and @max_pairs() == other.max_pairs()
}

// Whether just the robot's pairs are gone, and the events are one ending for each.
pub spec fn Table.has_ended(self, before: Table, events: [Event], robot: Robot) -> Bool {
  has_no_repeats(events)
    and (every pair: Pair {
      @pairs().has(pair) == (before.pairs().has(pair) and not pair.involves(robot))
    })
    and (every pair in before.pairs() {
      if pair.involves(robot) { events.has(:ended(pair)) }
    })
    and every event in events {
      event is :ended(pair) and before.pairs().has(pair) and pair.involves(robot)
    }
}

// Whether these pairs are the earlier ones, less those that ended, plus those that began. No event
// comes twice, and the endings come first.
pub spec fn Table.follows(self, before: Table, events: [Event]) -> Bool {
  has_no_repeats(events)
    and (every j in 0..events.size {
      every i in 0..j { events[i] is :ended(_) or events[j] is :began(_) }
    })
    and every pair: Pair {
      @pairs().has(pair)
        == (events.has(:began(pair)) or (before.pairs().has(pair) and not events.has(:ended(pair))))
    }
}

// Whether each ending is of an open pair that's now clear, and each beginning is of two robots that
// are now near and have no open pair.
pub spec fn Table.are_due(self, events: [Event], now: Int, positions: [Position]) -> Bool {
  every event in events {
    match event {
      :ended(pair) =>
        @pairs().has(pair) and not are_within(positions, pair.leader, pair.yielder, @ranges.clear)
      :began(pair) => pair.started == now
        and @has_both(pair)
        and not @open.has(pair.leader, pair.yielder)
        and are_within(positions, pair.leader, pair.yielder, @ranges.near)
    }
  }
}

pub spec fn Table.has_every_near_pair(self, positions: [Position]) -> Bool {
  every a: Robot {
    every b: Robot {
      if a != b and @has(a) and @has(b) and are_within(positions, a, b, @ranges.near) {
        @open.has(a, b)
      }
    }
  }
}

spec fn Table.has_both(self, pair: Pair) -> Bool { @has(pair.leader) and @has(pair.yielder) }

pub spec fn Table.is_first_from(self, robot: Robot, start: Int) -> Bool {
  @has(robot)
    and robot >= start
    and every other: Robot { not (@has(other) and start <= other < robot) }
}

pub spec fn is_decided_by(event: Event, goes_first: fn(Robot, Robot) -> Bool) -> Bool {
  if event is :began(pair) {
    (low, high) = (min(pair.leader, pair.yielder), max(pair.leader, pair.yielder))
    pair.leader == if goes_first(low, high) { low } else { high }
  }
}
