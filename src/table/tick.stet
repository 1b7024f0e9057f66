// The workings of a tick, which lists what has changed, decides right of way, and then applies it.

part of encounters

// Does a tick's work, and returns the number of events. They're all listed before any is applied,
// so that a tick with too many pairs can be refused whole.
fn Table.advance(
  edit self,
  now: Int,
  positions: [Position],
  goes_first: fn(Robot, Robot) -> Bool,
) -> Size fails Refusal {
  // The lists of events, places and meetings are only scratch space. The grid is either as it was,
  // or starts over next time.
  claim if fails {
    identical(self, Table {
      ..old self,
      grid: @grid,
      events: @events,
      ending_places: @ending_places,
      meetings: @meetings,
    })
  }

  claim if fails { identical(@grid, old @grid) or not @grid.is_current }
  claim if fails { decide never called }
  claim (fails :no_position(_)) == any robot: Robot { @has(robot) and robot >= positions.size }
  claim if fails :no_position(robot) { @is_first_from(robot, positions.size) }
  claim succeeds or fails :no_position(_) or fails :too_many_pairs
  claim @has_robots_of(old self), @open.has_room_of(old @open)

  // The pairs change just as the events say, so no decision or start time is rewritten.
  claim if succeeds {
    result <= @events.size and @follows(old self, @events[..result])
  }

  claim if succeeds { (old self).are_due(@events[..result], now, positions) }

  // Right of way is what the rule said.
  claim if succeeds {
    every event in @events[..result] { is_decided_by(event, goes_first) }
  }

  // No beginning is late, and no ending is.
  claim if succeeds { @has_every_near_pair(positions) }
  claim if succeeds {
    every pair in @pairs() {
      are_within(positions, pair.leader, pair.yielder, @ranges.clear)
    }
  }

  (endings, beginnings) = @list_changes(positions)
  count = endings + beginnings
  decide(@meetings[..beginnings], now, goes_first, edit @events[endings..count])
  prove every at in endings..count { is_beginning_of(@events[at], @meetings[at - endings], now) }
  prove @are_due(@events[..count], now, positions)
  prove every (a, b) in @meetings[..beginnings] { are_within(positions, a, b, @ranges.clear) } by {
    close_is_within_more(positions[a], positions[b], @ranges.near, @ranges.clear)
  }

  @found = :nothing
  @apply(endings, count)
  prove every pair in @pairs() {
    are_within(positions, pair.leader, pair.yielder, @ranges.clear)
  }

  proof @opens_every_near_pair(
    old self,
    @events[..count],
    endings,
    @meetings[..beginnings],
    now,
    positions,
  )
  proof @grid.agrees_after_a_tick(@fleet, positions, @open, @ranges.clear)
  @grid.finish()
  count
}

// Lists the endings among the events, and the new pairs in `meetings`. It returns the number of
// each.
fn Table.list_changes(edit self, positions: [Position]) -> (Size, Size) fails Refusal {
  claim identical(self, Table {
    ..old self,
    grid: @grid,
    events: @events,
    ending_places: @ending_places,
    meetings: @meetings,
  })

  claim (fails :no_position(_)) == any robot: Robot { @has(robot) and robot >= positions.size }
  claim if fails :no_position(robot) { @is_first_from(robot, positions.size) }
  claim succeeds or fails :no_position(_) or fails :too_many_pairs
  claim if succeeds {
    @lists_endings(result.0)
      and (every event in @events[..result.0] {
        is_apart(pair_of(event), positions, @ranges.clear)
      })
      and result.1 <= @meetings.size
      and are_the_new(@meetings[..result.1], @fleet, positions, @ranges.near, @open)
  }

  claim if succeeds {
    @grid.is_ready(@fleet, positions) and every pair in @pairs() {
      if is_apart(pair, positions, @ranges.clear) { @events[..result.0].has(:ended(pair)) }
    }
  }

  claim if fails :no_position(_) { identical(@grid, old @grid) } else { not @grid.is_current }

  if positions.size < @max_robots() and @fleet.first_from(positions.size) is some(robot) {
    fail :no_position(robot)
  }

  survey = @grid.survey(@fleet, positions)
  endings = @grid.list_far(survey, @open, positions, @ranges.clear, edit @ending_places)
  write_endings(@ending_places[..endings], @open, edit @events)
  room = @max_pairs() - (@open.size - endings)
  beginnings = @grid.list_meetings(
    survey,
    @fleet,
    positions,
    @open,
    edit @meetings[..room],
  ) catch _ {
    fail Refusal.too_many_pairs
  }

  (endings, beginnings)
}

fn write_endings(places: [u32], open: Pairs, edit events: [Event]) {
  claim every at, place in places {
    at < events.size and place < open.size and events[at] == :ended(open.all()[place])
  }

  for at, place in places {
    pair = open.all()[place]
    open.prefetch(pair.leader, pair.yielder)
    events[at] = :ended(pair)
  }
}

// Asks who has right of way in each meeting, and writes its beginning.
fn decide(
  meetings: [Meeting],
  now: Int,
  goes_first: fn(Robot, Robot) -> Bool,
  edit events: [Event],
) {
  claim every at, meeting in meetings {
    at < events.size and is_beginning_of(events[at], meeting, now)
  }

  claim every at in 0..meetings.size { is_decided_by(events[at], goes_first) }

  for at, (a, b) in meetings {
    pair = Pair { leader: min(a, b), yielder: max(a, b), started: now }
    events[at] = :began(reversed_if(pair, not goes_first(pair.leader, pair.yielder)))
  }
}

// A branch on a rule like a coin toss would be mispredicted half the time.
inline fn reversed_if(pair: Pair, is_reversed: Bool) -> Pair {
  claim result
    == if is_reversed { Pair { ..pair, leader: pair.yielder, yielder: pair.leader } } else { pair }

  change = (pair.leader ^ pair.yielder) * u32(is_reversed)
  Pair { ..pair, leader: pair.leader ^ change, yielder: pair.yielder ^ change }
}

// Counts a tick. If the encounters have been few for long enough, it lays all of them out again,
// which takes time for each and changes their order.
fn Table.lay_out_if_due(edit self) {
  claim identical(self, Table { ..old self, open: @open })
  claim @open.has_pairs_of(old @open), @open.has_room_of(old @open)

  @open.lay_out_if_due()
  prove every a: Robot {
    every b: Robot { @open.waits_on(a, b) == (old @open).waits_on(a, b) }
  }

  prove every a: Robot {
    every b: Robot { @open.has(a, b) == (old @open).has(a, b) }
  }
}
