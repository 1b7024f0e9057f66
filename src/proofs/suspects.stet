// Why the suspects lead to every ring that may have changed since the last search.
//
// An inner edge is one within an old ring. A robot is in doubt if a suspect reaches it by those.
// The rings are still right for the others, so long as every loop among them is in one old ring.

part of rings

spec fn RingFinder.has_room(self) -> Bool {
  @suspects.size == @found.marks.size + 1
    and @suspect_count <= @found.marks.size
    and every at in 0..@suspect_count { @suspects[at] < @found.marks.size }
}

spec fn RingFinder.suspects_have(self, robot: Robot) -> Bool {
  robot < @found.marks.size
    and (@suspect_count == @found.marks.size
      or any at, suspect in @suspects { at < @suspect_count and suspect == robot })
}

spec fn RingFinder.is_at_rest(self) -> Bool {
  @has_room()
    and @unsettled.size <= idle
    and @ends.size < 1 << 29
    and has_spare_cuts(@cuts)
    and (every robot: Robot { @found.mark(robot) == idle or @found.mark(robot) >= unseen })
    and every a: Robot {
      every b: Robot {
        if @graph.has((a, b)) { a != b and @found.mark(a) != idle }
      }
    }
}

spec fn has_spare_cuts(cuts: [Cut]) -> Bool {
  cuts.size >= quick_cuts and every at in 0..quick_cuts { cuts[at].start == 0 }
}

spec fn RingFinder.inner(self) -> Graph {
  opaque

  claim every a: Robot {
    every b: Robot {
      result.has((a, b)) == (@graph.has((a, b)) and @found.unites(a, b))
    }
  }

  @graph.filter(edge => @found.unites(edge.0, edge.1))
}

spec fn RingFinder.doubts(self, robot: Robot) -> Bool {
  opaque

  any suspect: Robot {
    @suspects_have(suspect) and reaches(@inner(), suspect, robot)
  }
}

// The edges from robots that aren't in doubt.
spec fn RingFinder.trusted(self) -> Graph {
  opaque

  claim every a: Robot {
    every b: Robot {
      result.has((a, b)) == (@graph.has((a, b)) and not @doubts(a))
    }
  }

  @graph.filter(edge => not @doubts(edge.0))
}

// If a ring's robot isn't in doubt, all the others are still in that ring and reach it.
spec fn RingFinder.old_rings_hold(self) -> Bool {
  every a: Robot {
    every b: Robot { @ring_holds_for(a, b) }
  }
}

spec fn RingFinder.ring_holds_for(self, a: Robot, b: Robot) -> Bool {
  if @found.lists(@found.mark(a) - first_ring, b) and not @doubts(a) {
    @found.unites(a, b) and reaches(@inner(), b, a)
  }
}

spec fn RingFinder.has_no_new_loop(self) -> Bool {
  every a: Robot {
    every b: Robot { @is_no_new_loop(a, b) }
  }
}

spec fn RingFinder.is_no_new_loop(self, a: Robot, b: Robot) -> Bool {
  if @trusted().has((a, b)) and reaches(@trusted(), b, a) { @found.unites(a, b) }
}

proof fn RingFinder.doubt_spreads(self, a: Robot, b: Robot) {
  claim if @suspects_have(b) or (@doubts(a) and reaches(@inner(), a, b)) { @doubts(b) }

  prove every suspect: Robot {
    if reaches(@inner(), suspect, a) and reaches(@inner(), a, b) { reaches(@inner(), suspect, b) }
  } by {
    paths_join(@inner(), suspect, a, b)
  }
}

// An inner path to a robot that isn't in doubt passes none that is.
proof fn RingFinder.inner_paths_are_trusted(self, a: Robot, b: Robot) {
  require not @doubts(b), reaches(@inner(), a, b)
  claim reaches(@trusted(), a, b)

  set = all_numbers().filter(robot => @doubts(robot) or reaches(@trusted(), a, robot))
  prove every from: Robot {
    every to: Robot {
      if @inner().has((from, to)) and set.has(from) { set.has(to) }
    }
  } by {
    @doubt_spreads(from, to)
    paths_join(@trusted(), a, from, to)
  }

  paths_stay_in(@inner(), set, a, b)
}

// Whether only one robot's mark and the suspects have changed, and no suspect has been let off.
spec fn RingFinder.differs_at(self, before: RingFinder, robot: Robot) -> Bool {
  @found.size == before.found.size
    and identical(@found.members, before.found.members)
    and identical(@found.bounds, before.found.bounds)
    and @unsettled.size == before.unsettled.size
    and @ends.size == before.ends.size
    and identical(@cuts, before.cuts)
    and @has_room()
    and (every other: Robot {
      other == robot or @found.mark(other) == before.found.mark(other)
    })
    and every other: Robot {
      if before.suspects_have(other) { @suspects_have(other) }
    }
}

proof fn RingFinder.is_valid_after_a_beginning(
  self,
  before: RingFinder,
  yielder: Robot,
  leader: Robot,
) {
  require before.is_valid(), @differs_at(before, yielder), yielder != leader
  require identical(@graph, before.graph.with_key((yielder, leader)))
  require @found.mark(yielder) == max(before.found.mark(yielder), unseen)
  require @suspects_have(leader)
    or before.found.unites(yielder, leader)
    or before.found.mark(leader) == idle
    or every other: Robot { not before.graph.has((other, yielder)) }
  claim @is_valid()

  prove every a: Robot {
    every b: Robot {
      if reaches(before.inner(), a, b) { reaches(@inner(), a, b) }
    }
  } by {
    paths_carry_over(before.inner(), @inner(), a, b)
  }

  prove every robot: Robot {
    if before.doubts(robot) { @doubts(robot) }
  }

  prove if before.suspect_count > 0 {
    before.suspects_have(
      if before.suspect_count == before.found.marks.size { 0 } else { before.suspects[0] }
    )
  }

  prove every a: Robot {
    every b: Robot { @ring_holds_for(a, b) }
  }

  prove every a: Robot {
    every b: Robot { @is_no_new_loop(a, b) }
  } by {
    @beginning_closes_no_new_loop(before, yielder, leader, a, b)
  }
}

proof fn RingFinder.beginning_closes_no_new_loop(
  self,
  before: RingFinder,
  yielder: Robot,
  leader: Robot,
  a: Robot,
  b: Robot,
) {
  require before.is_at_rest(),
    before.found.is_in_order(),
    before.old_rings_hold(),
    before.is_no_new_loop(a, b)
  require identical(@graph, before.graph.with_key((yielder, leader))), yielder != leader
  require every robot: Robot {
    if before.doubts(robot) { @doubts(robot) }
  }

  require @found.unites(a, b) == before.found.unites(a, b)
  require @suspects_have(leader)
    or before.found.unites(yielder, leader)
    or before.found.mark(leader) == idle
    or every other: Robot { not before.graph.has((other, yielder)) }
  claim @is_no_new_loop(a, b)

  if not (@trusted().has((a, b)) and reaches(@trusted(), b, a)) { return }
  @doubt_spreads(leader, leader)
  rest = @trusted().without((yielder, leader))
  prove every from: Robot {
    every to: Robot {
      if reaches(rest, from, to) { reaches(before.trusted(), from, to) }
    }
  } by {
    paths_carry_over(rest, before.trusted(), from, to)
  }

  paths_split_at(@trusted(), rest, yielder, leader, b, a)
  is_the_edge = a == yielder and b == leader
  if reaches(rest, b, a) and not is_the_edge { return }

  // The loop has the new edge, so its leader is waiting and its yielder is waited on.
  paths_join(rest, leader, a, b)
  paths_join(rest, leader, b, yielder)
  paths_start_with_an_edge(rest, leader, yielder)
  paths_end_with_an_edge(rest, leader, yielder)
  prove before.found.unites(yielder, leader) and not before.doubts(leader)
  if is_the_edge { return }

  // It's within an old ring, which already had another way from one to the other.
  prove before.ring_holds_for(leader, yielder)
  before.inner_paths_are_trusted(yielder, leader)
  paths_join(before.trusted(), b, yielder, leader)
  paths_join(before.trusted(), b, leader, a)
}

proof fn RingFinder.is_valid_after_an_ending(
  self,
  before: RingFinder,
  yielder: Robot,
  leader: Robot,
) {
  require before.is_valid(),
    @differs_at(before, yielder),
    identical(@graph, before.graph.without((yielder, leader)))
  require @found.mark(yielder) == before.found.mark(yielder)
    or (@found.mark(yielder) == idle and every other: Robot { not @graph.has((yielder, other)) })
  require if before.found.unites(yielder, leader) { @suspects_have(leader) }
  claim @is_valid()

  prove @is_at_rest() and @found.is_in_order()
  prove every a: Robot {
    every b: Robot {
      if reaches(before.inner(), a, b) and @found.mark(b) == before.found.mark(b) {
        reaches(@inner(), a, b) or @doubts(b)
      }
    }
  } by {
    @inner_paths_last(before, yielder, leader, a, b)
  }

  prove every robot: Robot {
    if before.doubts(robot) and @found.mark(robot) == before.found.mark(robot) { @doubts(robot) }
  }

  prove every a: Robot {
    every b: Robot { @ring_holds_for(a, b) }
  }

  prove every a: Robot {
    every b: Robot { @is_no_new_loop(a, b) }
  } by {
    paths_carry_over(@trusted(), before.trusted(), b, a)
  }

  if @suspect_count > 0 { return }
  prove if before.suspect_count > 0 {
    before.suspects_have(
      if before.suspect_count == before.found.marks.size { 0 } else { before.suspects[0] }
    )
  }

  prove before.found.are_all_marked()
  if before.found.mark(yielder) >= first_ring { before.found.has_company(yielder) }
}

// An inner path either outlasts an ending, or leads on from its leader.
proof fn RingFinder.inner_paths_last(
  self,
  before: RingFinder,
  yielder: Robot,
  leader: Robot,
  a: Robot,
  b: Robot,
) {
  require identical(@graph, before.graph.without((yielder, leader)))
  require every other: Robot {
    other == yielder or @found.mark(other) == before.found.mark(other)
  }

  require @found.mark(yielder) == before.found.mark(yielder)
    or every other: Robot { not @graph.has((yielder, other)) }
  require if before.found.unites(yielder, leader) { @suspects_have(leader) }
  claim if reaches(before.inner(), a, b) and @found.mark(b) == before.found.mark(b) {
    reaches(@inner(), a, b) or @doubts(b)
  }

  set = all_numbers().filter(
    robot => @found.mark(robot) != before.found.mark(robot)
      or reaches(@inner(), a, robot)
      or @doubts(robot)
  )
  prove every from: Robot {
    every to: Robot {
      if before.inner().has((from, to)) and set.has(from) { set.has(to) }
    }
  } by {
    @doubt_spreads(from, to)
    paths_join(@inner(), a, from, to)
  }

  paths_stay_in(before.inner(), set, a, b)
}

proof fn Rings.has_company(self, robot: Robot) {
  require @is_in_order(), @are_all_marked(), @mark(robot) >= first_ring
  claim any other: Robot { other != robot and @unites(robot, other) }

  ring = Int(@mark(robot)) - first_ring
  prove @lists(ring, @members[@bound(ring)]) and @lists(ring, @members[@bound(ring) + 1])
}
