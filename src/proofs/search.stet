// Why the search misses no two robots that are near.

part of grid

spec fn Grid.robot_at(self, at: Int) -> Robot { robot_of(@strips.entries.get(at) else 0) }

spec fn Grid.are_anchored_within(self, a: Robot, b: Robot, limit: Int) -> Bool {
  is_in_square(@anchors.of(a).point, @anchors.of(b).point, limit)
}

spec fn Grid.are_neighbors(self, a: Robot, b: Robot) -> Bool {
  a != b
    and @anchors.of(a).is_anchored
    and @anchors.of(b).is_anchored
    and @are_anchored_within(a, b, @strips.reach)
}

spec fn Grid.is_ordered(self) -> Bool {
  every a: Robot {
    every b: Robot {
      if @are_neighbors(a, b) { @strips.brings_together(a, b) }
    }
  }
}

// Whether one list of tiles has every two robots whose anchors are within reach.
spec fn Grid.is_listed(self) -> Bool {
  @is_ordered() and @tiles.rest is none and @tiles.covers_from(first_tile, @strips)
}

spec fn Grid.has_packed_all(self, fleet: Fleet, positions: [Position]) -> Bool {
  every robot: Robot {
    if fleet.has(robot) { @has_packed(robot, positions) }
  }
}

// Whether every robot has been seen in this tick, is within the slack of its anchor, and either has
// its place in the order or is a stray.
spec fn Grid.is_placed(self, fleet: Fleet, positions: [Position]) -> Bool {
  (every stray in @anchors.strays() { fleet.has(stray) }) and every robot: Robot {
    anchor = @anchors.of(robot)
    if fleet.has(robot) {
      anchor.is_seen
        and @has_packed(robot, positions)
        and is_in_square(positions[robot], anchor.point, @anchors.slack)
        and if anchor.is_steady { anchor.is_anchored } else { @anchors.strays().has(robot) }
    } else {
      not anchor.is_seen and not anchor.is_steady
    }
  }
}

// Whether the next tick would leave out two entries' robots, if they were near.
spec fn Grid.passes_over(self, at: Int, ahead: Int) -> Bool {
  (a, b) = (@robot_at(at), @robot_at(ahead))
  @tiles.knows(at, ahead)
    and at < @strips.size
    and ahead < @strips.size
    and @are_neighbors(a, b)
    and @anchors.of(a).is_seen
    and @anchors.of(b).is_seen
}

// Whether two entries are the meeting of robots that are near, and aren't strays.
spec fn Grid.is_wanted(self, at: Int, ahead: Int, positions: [Position]) -> Bool {
  (a, b) = (@robot_at(at), @robot_at(ahead))
  at < @strips.size
    and ahead < @strips.size
    and @strips.is_meeting(at, ahead, a, b)
    and a != b
    and @anchors.of(a).is_steady
    and @anchors.of(b).is_steady
    and are_within(positions, a, b, @near)
}

pub spec fn Grid.knows_only_open(self, positions: [Position], open: Pairs) -> Bool {
  every at: u32 {
    every ahead: u32 {
      if @tiles.knows(at, ahead) and @is_wanted(at, ahead, positions) {
        open.has(@robot_at(at), @robot_at(ahead))
      }
    }
  }
}

spec fn Grid.knows_only_near(self, positions: [Position]) -> Bool {
  every at: u32 {
    every ahead: u32 {
      if @passes_over(at, ahead) {
        are_within(positions, @robot_at(at), @robot_at(ahead), @near)
      }
    }
  }
}

spec fn Grid.has_tried(
  self,
  at: Int,
  ahead: Int,
  batch: Batch,
  meetings: [Meeting],
  open: Pairs,
  positions: [Position],
) -> Bool {
  not @is_wanted(at, ahead, positions)
    or batch.covers(meetings, open, @robot_at(at), @robot_at(ahead))
}

// Whether each hit in the tiles before `end` has been tried, or is waiting to be.
spec fn Grid.has_heard(
  self,
  tiles: Tiles,
  end: Int,
  limit: Int,
  hits: Hits,
  batch: Batch,
  meetings: [Meeting],
  open: Pairs,
  positions: [Position],
) -> Bool {
  every number in 0..end {
    every bit in 0..64 {
      if tiles.is_hit(number, bit, limit) {
        (at, ahead) = tiles.places(number, bit)
        tiles.has_hit(hits, number, bit) or @has_tried(at, ahead, batch, meetings, open, positions)
      }
    }
  }
}

spec fn Grid.has_found_steady(
  self,
  batch: Batch,
  meetings: [Meeting],
  open: Pairs,
  fleet: Fleet,
  positions: [Position],
) -> Bool {
  every a: Robot {
    every b: Robot {
      if a != b
          and @anchors.of(a).is_steady
          and @anchors.of(b).is_steady
          and are_near(fleet, positions, a, b, @near) {
        batch.covers(meetings, open, a, b)
      }
    }
  }
}

spec fn Grid.has_scanned(
  self,
  stray: Robot,
  other: Robot,
  batch: Batch,
  meetings: [Meeting],
  open: Pairs,
  fleet: Fleet,
  positions: [Position],
) -> Bool {
  if are_near(fleet, positions, stray, other, @near)
      and (@anchors.of(other).is_steady or stray < other) {
    batch.covers(meetings, open, stray, other)
  }
}

// Packing never rules out two robots that are near.
proof fn Grid.wanted_is_possible(self, at: u32, ahead: u32, fleet: Fleet, positions: [Position]) {
  require @is_placed(fleet, positions), @tiles.has_loaded(@strips, @anchors.packed)
  claim if @is_wanted(at, ahead, positions) {
    is_gap_within(@tiles.sorted, at, ahead, @packing.limits(@near).possible)
  }
}

// Neighbors are too close for their packed gap to wrap around, so a small one means that they're
// near.
proof fn Grid.knowledge_is_true(self, fleet: Fleet, positions: [Position], limit: Int) {
  require @is_placed(fleet, positions), @tiles.has_loaded(@strips, @anchors.packed)
  require @tiles.knows_only_within(limit), @packing.is_certain(limit, @near)
  claim @knows_only_near(positions)
}

// Robots that are near have anchors within reach, so the strips bring them together.
proof fn Grid.strips_miss_nothing(
  self,
  batch: Batch,
  meetings: [Meeting],
  open: Pairs,
  fleet: Fleet,
  positions: [Position],
) {
  require @is_placed(fleet, positions), @is_ordered(), @strips.size <= u32.max_value()
  require every at: u32 {
    every ahead: u32 {
      if @strips.looks_from(at, ahead) { @has_tried(at, ahead, batch, meetings, open, positions) }
    }
  }

  claim @has_found_steady(batch, meetings, open, fleet, positions)
}

// Once a tick's events have been applied, the grid is fit for the next one.
pub proof fn Grid.agrees_after_a_tick(
  self,
  fleet: Fleet,
  positions: [Position],
  open: Pairs,
  clear: Distance,
) {
  require @is_ready(fleet, positions), has_every_near_pair(open, fleet, positions, @near)
  require every pair in open.all() { are_near(fleet, positions, pair.leader, pair.yielder, clear) }
  claim not @is_reusable or @agrees_with(open, clear)
}

pub proof fn Grid.agrees_after_a_removal(
  self,
  before: Grid,
  fleet: Fleet,
  robot: Robot,
  was_open: Pairs,
  open: Pairs,
  clear: Int,
) {
  require before.tracks(was_open, clear), @has_dropped(before, fleet, robot)
  require every pair: Pair {
    open.all().has(pair) == (was_open.all().has(pair) and not pair.involves(robot))
  }

  require every pair in open.all() { fleet.has(pair.leader) and fleet.has(pair.yielder) }
  claim @tracks(open, clear)

  if not @is_current { return }
  prove @has_anchors_for(open, clear)
  prove every a: Robot {
    every b: Robot {
      if @are_neighbors(a, b) { before.are_neighbors(a, b) }
    }
  }

  prove every a: Robot {
    every b: Robot {
      if a != robot and b != robot and was_open.has(a, b) { open.has(a, b) }
    }
  }
}

spec fn has_compared(
  pairs: [Meeting],
  earlier: [Robot],
  b: Robot,
  positions: [Position],
  near: Int,
) -> Bool {
  every a in earlier {
    if are_within(positions, a, b, near) { pairs.has((a, b)) }
  }
}

// Whether `meetings` has just those of the pairs that aren't open.
spec fn are_unopened(meetings: [Meeting], pairs: [Meeting], open: Pairs) -> Bool {
  (every (a, b) in meetings { pairs.has((a, b)) and not open.has(a, b) })
    and every (a, b) in pairs { open.has(a, b) or meetings.has((a, b)) }
}

spec fn Batch.is_in_order(self, meetings: [Meeting], open: Pairs) -> Bool {
  @size <= batch_size
    and @listed <= meetings.size
    and every (a, b) in meetings[..@listed] { not open.has(a, b) }
}

// Whether two robots are in the list of meetings, or still waiting to be looked up.
spec fn Batch.has(self, meetings: [Meeting], a: Robot, b: Robot) -> Bool {
  (@size <= batch_size and @pairs[..@size].has((a, b)))
    or (@listed <= meetings.size and meetings[..@listed].has((a, b)))
}

spec fn Batch.is_sound(
  self,
  meetings: [Meeting],
  fleet: Fleet,
  positions: [Position],
  near: Int,
  open: Pairs,
) -> Bool {
  @is_in_order(meetings, open) and every a: Robot {
    every b: Robot {
      if @has(meetings, a, b) { are_near(fleet, positions, a, b, near) }
    }
  }
}

spec fn Batch.covers(self, meetings: [Meeting], open: Pairs, a: Robot, b: Robot) -> Bool {
  open.has(a, b) or @has(meetings, a, b) or @has(meetings, b, a)
}

spec fn Batch.keeps(
  self,
  meetings: [Meeting],
  before: Batch,
  earlier: [Meeting],
  open: Pairs,
) -> Bool {
  every a: Robot {
    every b: Robot {
      if before.covers(earlier, open, a, b) { @covers(meetings, open, a, b) }
    }
  }
}
