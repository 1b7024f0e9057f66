// Every way that a table's encounters begin and end: in a tick, a removal, or a move to more room.
// Each goes through `swap`, `begin` or `end`, which keep the ring finder in step with the pairs.

part of encounters

// Ends and begins the encounters in the list of events. As many new pairs as possible take the
// places of old ones, so that few have to be moved.
fn Table.apply(edit self, endings: Size, count: Size) {
  require endings <= count <= @events.size
  proved require @lists_endings(endings), every at in endings..count { @events[at] is :began(_) }
  proved require not @grid.is_current,
    @found is :nothing,
    every event in @events[endings..count] { @has_both(pair_of(event)) }
  claim @follows(old self, @events[..count]), @open.has_room_of(old @open)

  spec before = @pairs()
  proof @open.has_no_robots_twice()
  swaps = min(endings, count - endings)
  for at in reverse swaps..endings {
    invariant every place in @ending_places[..at] {
      place < @open.size and @pairs()[place] == before[place]
    }

    invariant every pair: Pair {
      @pairs().has(pair) == (before.has(pair) and not @events[at..endings].has(:ended(pair)))
    }

    end(@ending_places[at], edit @open, edit @finder)
  }

  for at in 0..swaps {
    invariant every place in @ending_places[at..swaps] {
      place < @open.size and @pairs()[place] == before[place]
    }

    invariant every i in 0..at {
      @ending_places[i] < @open.size and @events[endings + i] == :began(@pairs()[@ending_places[i]])
    }

    invariant every pair: Pair {
      @pairs().has(pair)
        == (@events[endings..endings + at].has(:began(pair))
          or (before.has(pair)
            and not @events[..at].has(:ended(pair))
            and not @events[swaps..endings].has(:ended(pair))))
    }

    proof @open.has_no_robots_twice()
    @swap(@ending_places[at], pair_of(@events[endings + at]))
  }

  proof @open.has_no_robots_twice()
  for at in endings + swaps..count {
    invariant every pair: Pair {
      @pairs().has(pair)
        == (@events[endings..at].has(:began(pair))
          or (before.has(pair) and not @events[..endings].has(:ended(pair))))
    }

    @begin(pair_of(@events[at]))
  }
}

// Does a removal's work, and returns the number of events.
fn Table.withdraw(edit self, robot: Robot) -> Size fails Refusal {
  claim if (old self).has(robot) { succeeds } else { fails :unknown_robot(robot) }
  claim @has_limits_of(old self)
  claim if fails { identical(self, old self) } else { not @has(robot) }
  claim every other: Robot { other == robot or @has(other) == (old self).has(other) }
  claim every other: Robot {
    @is_backing_off(other) == (other != robot and (old self).is_backing_off(other))
  }

  // The robot's pairs are gone, the others stay as they were, and there's one ending for each.
  claim if succeeds { @has_ended(old self, @events[..result], robot) }

  if not @has(robot) { fail :unknown_robot(robot) }
  @found = :nothing
  var count = 0
  while @open.any_with(robot) is some(place) {
    invariant every pair in @open.all() { (old self).pairs().has(pair) }
    invariant every pair in (old self).pairs() {
      @open.all().has(pair) or @events[..count].has(:ended(pair))
    }

    invariant every event in @events[..count] {
      event is :ended(pair)
        and pair.involves(robot)
        and (old self).pairs().has(pair)
        and not @open.all().has(pair)
    }

    @events[count] = :ended(@open.all()[place])
    end(place, edit @open, edit @finder)
    count += 1
  }

  @planner.backing.remove(robot)
  @fleet.remove(robot)
  @grid.note_removal(@fleet, robot)
  proof @grid.agrees_after_a_removal(old @grid, @fleet, robot, old @open, @open, @ranges.clear)
  count
}

// Returns a new table with this much room, and the same robots, encounters and back-offs.
fn Table.enlarged(self, max_robots: Capacity, max_pairs: Capacity) -> Table {
  var larger = Table.new(@ranges, max_robots, max_pairs)
  for robot in u32(0)..u32(@max_robots()) {
    invariant every other: Robot { larger.has(other) == (@has(other) and other < robot) }

    if @has(robot) { larger.fleet.add(robot) }
  }

  for pair in @pairs() { larger.begin(pair) }

  for at, robot in @backing_off() {
    invariant every other: Robot {
      larger.is_backing_off(other) == @backing_off()[..at].has(other)
    }

    larger.planner.backing.add(robot)
  }

  larger
}

inline fn Table.swap(edit self, place: u32, begun: Pair) {
  proved require not @grid.is_current, @found is :nothing, @has_both(begun)
  claim place < old @open.size,
    @pairs() == (old self).pairs().with_item_at(place, begun),
    @open.has_room_of(old @open)
  claim every pair: Pair {
    @pairs().has(pair)
      == (pair == begun or ((old self).pairs().has(pair) and pair != (old self).pairs()[place]))
  }

  proof @open.has_no_robots_twice()
  ended = @open.all()[place]
  @open.replace(place, begun)
  proof @open.waits_after_a_swap(old @open, place, begun)
  @finder.note_ending(ended, @open)
  @finder.note_beginning(begun, @open)
}

fn Table.begin(edit self, pair: Pair) {
  proved require not @grid.is_current, @found is :nothing, @has_both(pair)
  claim @pairs() == (old self).pairs() + [pair], @open.has_room_of(old @open)
  claim not (old self).pairs().has(pair)

  @open.insert(pair)
  @finder.note_beginning(pair, @open)
}

// This doesn't take the table, whose claims don't hold partway through a removal.
fn end(place: u32, edit open: Pairs, edit finder: RingFinder) {
  proved require open.is_valid(), finder.agrees_with(open)
  claim open.is_valid(),
    place < old open.size,
    open.size == old open.size - 1,
    open.has_room_of(old open)
  claim every at, pair in open.all() {
    pair == (old open).all()[if at == place { open.size } else { at }]
  }

  claim every pair: Pair {
    open.all().has(pair) == ((old open).all().has(pair) and pair != (old open).all()[place])
  }

  claim finder.agrees_with(open)

  proof open.has_no_robots_twice()
  pair = open.all()[place]
  open.remove(place)
  finder.note_ending(pair, open)
}

inline fn pair_of(event: Event) -> Pair {
  match event {
    :began(pair) | :ended(pair) => pair
  }
}
