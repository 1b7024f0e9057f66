// The terms and lemmas that only the table's own helpers use.

part of encounters

spec fn Table.lists_endings(self, count: Int) -> Bool {
  0 <= count <= @ending_places.size
    and count <= @events.size
    and @open.are_places_in_order(@ending_places[..count])
    and every at in 0..count { @events[at] == :ended(@pairs()[@ending_places[at]]) }
}

spec fn is_beginning_of(event: Event, meeting: Meeting, now: Int) -> Bool {
  event is :began(pair) and pair.joins(meeting.0, meeting.1) and pair.started == now
}

proof fn Table.opens_every_near_pair(
  self,
  before: Table,
  events: [Event],
  endings: Size,
  meetings: [Meeting],
  now: Int,
  positions: [Position],
) {
  require @follows(before, events), before.are_due(events, now, positions), @ranges == before.ranges
  require are_the_new(meetings, @fleet, positions, @ranges.near, before.open),
    events.size == endings + meetings.size
  require every at in endings..events.size {
    is_beginning_of(events[at], meetings[at - endings], now)
  }

  claim @has_every_near_pair(positions)

  prove every at, (a, b) in meetings { @open.has(a, b) } by {
    prove is_beginning_of(events[endings + at], meetings[at], now)
    prove @pairs().has(pair_of(events[endings + at]))
  }

  prove every pair in before.pairs() {
    if are_within(positions, pair.leader, pair.yielder, @ranges.near) { @pairs().has(pair) }
  } by {
    close_is_within_more(
      positions[pair.leader],
      positions[pair.yielder],
      @ranges.near,
      @ranges.clear,
    )
  }
}

// The claims about pairs() mostly treat it as a set, which would let it list one pair twice.
pub proof fn Table.lists_each_encounter_once(self) {
  claim every i, first in @pairs() {
    every j, second in @pairs() {
      if first.joins(second.leader, second.yielder) { i == j }
    }
  }

  @open.has_no_robots_twice()
}

pub proof fn Table.pairs_are_of_two_robots(self) {
  claim every pair in @pairs() {
    pair.leader != pair.yielder and @has(pair.leader) and @has(pair.yielder)
  }
}

pub proof fn Table.has_a_back_off_in_every_triangle(self) {
  require @has_a_back_off_in_every_loop()
  claim every a: Robot {
    every b: Robot {
      every c: Robot {
        if @waits_on(a, b) and @waits_on(b, c) and @waits_on(c, a) {
          @is_backing_off(a) or @is_backing_off(b) or @is_backing_off(c)
        }
      }
    }
  } by {
    @open.lists_each_wait()
    waits = among(@waits(), SpecSet.of([a, b, c]))
    paths_join(waits, b, c, a)
    prove are_mutual(waits, a, b) and is_in_a_ring(waits, a)
  }
}
