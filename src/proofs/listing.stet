// Why the old rings that a search keeps, and the new ones that it adds, are all the rings there
// are.

part of rings

// Whether each ring's robots either all have its mark, or all don't.
spec fn Rings.are_whole(self) -> Bool {
  every a: Robot {
    every b: Robot {
      if @lists(@mark(a) - first_ring, b) { @mark(b) == @mark(a) }
    }
  }
}

// Whether the marks are right for the robots that are unseen or in a ring.
spec fn Rings.are_right_where_unseen(self, graph: Graph) -> Bool {
  every a: Robot {
    every b: Robot {
      if a != b and @mark(a) >= unseen { are_mutual(graph, a, b) == @unites(a, b) }
    }
  }
}

// A robot that no search has reached isn't in doubt, so its ring is as it was.
proof fn RingFinder.leaves_whole_rings(self, searched: Rings) {
  require @is_valid(), identical(searched, Rings { ..@found, marks: searched.marks })
  require has_only_visited(searched.marks, @found.marks), done_is_closed(@graph, searched.marks)
  require every robot: Robot {
    searched.mark(robot) >= idle and if @suspects_have(robot) { is_done(searched.marks, robot) }
  }

  claim searched.is_in_order(), searched.are_whole(), searched.are_right_where_unseen(@graph)

  done = all_numbers().filter(robot => is_done(searched.marks, robot))
  prove is_closed(@graph, done) and is_closed(@inner(), done)
  prove every a: Robot {
    every b: Robot {
      if done.has(a) and reaches(@inner(), a, b) { done.has(b) }
    }
  } by {
    paths_stay_in(@inner(), done, a, b)
  }

  prove every robot: Robot {
    if @doubts(robot) { done.has(robot) }
  }

  prove searched.is_in_order()
  prove every a: Robot {
    every b: Robot {
      if searched.lists(searched.mark(a) - first_ring, b) {
        searched.mark(b) == searched.mark(a) and reaches(@graph, b, a)
      }
    }
  } by {
    paths_carry_over(@inner(), @graph, b, a)
  }

  prove every a: Robot {
    every b: Robot {
      if a != b and not done.has(a) and are_mutual(@graph, a, b) { @found.unites(a, b) }
    }
  } by {
    @trusted_loops_are_old(a, b)
  }
}

proof fn RingFinder.trusted_loops_are_old(self, a: Robot, b: Robot) {
  require @has_no_new_loop(), a != b, are_mutual(@graph, a, b)
  require every robot: Robot {
    if reaches(@graph, robot, a) { not @doubts(robot) }
  }

  claim @found.unites(a, b)

  set = all_numbers()
    .filter(robot => not reaches(@graph, robot, a) or robot == a or @found.unites(a, robot))
  prove every from: Robot {
    every to: Robot {
      if @graph.has((from, to)) and reaches(@graph, a, from) and reaches(@graph, to, a) {
        @found.unites(from, to)
      }
    }
  } by {
    paths_join(@graph, from, to, a)
    paths_keep_to(@graph, @trusted(), to, from, a)
  }

  reached = set.filter(robot => reaches(@graph, a, robot))

  paths_stay_in(@graph, reached, a, b)
}

// A path between two robots of a component only uses that component's edges.
proof fn paths_keep_to(graph: Graph, part_of_it: Graph, a: Robot, b: Robot, member: Robot) {
  require reaches(graph, member, a), reaches(graph, a, b), reaches(graph, b, member)
  require every from: Robot {
    every to: Robot {
      if graph.has((from, to))
          and are_mutual(graph, member, from)
          and are_mutual(graph, member, to) {
        part_of_it.has((from, to))
      }
    }
  }

  claim reaches(part_of_it, a, b)

  set = all_numbers().filter(
    robot => reaches(graph, member, robot)
      and (reaches(part_of_it, a, robot) or not reaches(graph, robot, member))
  )
  prove every from: Robot {
    every to: Robot {
      if graph.has((from, to)) and set.has(from) { set.has(to) }
    }
  } by {
    paths_join(graph, member, from, to)
    paths_join(graph, from, to, member)
    paths_join(part_of_it, a, from, to)
  }

  paths_stay_in(graph, set, a, b)
}

spec fn Rings.is_untouched(self, ring: Int) -> Bool {
  @members.get(@bound(ring)) is some(first) and @mark(first) == first_ring + ring
}

// Whether `kept` lists those of the first few rings that still have their marks, in order.
spec fn Rings.are_the_untouched(self, kept: [u32], end: Int) -> Bool {
  kept.size <= end
    and (every at, ring in kept {
      at <= ring < end
        and @is_untouched(ring)
        and every earlier in 0..at { kept[earlier] + (at - earlier) <= ring }
    })
    and (every at, ring in kept { ring + (kept.size - at) <= end })
    and every ring in 0..end {
      if @is_untouched(ring) {
        any number in kept { number == ring }
      }
    }
}

spec fn Rings.has_moved_members(
  self,
  before: Rings,
  from: Int,
  count: Int,
  to: Int,
  ring: Int,
) -> Bool {
  @members.size == before.members.size
    and @marks.size == before.marks.size
    and (count == 0 or (0 <= to <= from and from + count <= @members.size))
    and (every at, member in @members {
      member == before.members[if to <= at < to + count { at + from - to } else { at }]
    })
    and every robot: Robot {
      @mark(robot)
        == if any at, member in before.members { from <= at < from + count and member == robot } {
          first_ring + ring
        } else {
          Int(before.mark(robot))
        }
    }
}

// The first few kept rings have been moved down to end at `to`, and the later rings are as they
// were.
spec fn Rings.is_moving(self, before: Rings, kept: [u32], count: Int, to: Int) -> Bool {
  next = if 0 < count <= kept.size { kept[count - 1] + 1 } else { 0 }
  0 <= count <= kept.size
    and @members.size == before.members.size
    and @bounds.size == before.bounds.size
    and @bound(0) == 0
    and @bound(count) == to
    and to <= before.bound(next)
    and (next > count or to == before.bound(next))
    and (every ring in count + 1..@bounds.size { @bound(ring) == before.bound(ring) })
    and (every at in 0..@members.size { at < to or @members[at] == before.members[at] })
    and (every later in 0..count + 1 {
      every ring in 0..later { @bound(ring) + smallest_ring <= @bound(later) }
    })
    and to <= @members.size
    and (every later in 0..to {
      every at in 0..later { @members[at] != @members[later] }
    })
    and (every at in 0..to {
      ring = Int(@mark(@members[at])) - first_ring
      0 <= ring < count
        and @bound(ring) <= at < @bound(ring + 1)
        and before.mark(@members[at]) == first_ring + kept[ring]
    })
    and every robot: Robot {
      if first_ring <= before.mark(robot) < first_ring + next {
        any at in 0..to { @members[at] == robot }
      } else {
        @mark(robot) == before.mark(robot)
      }
    }
}

proof fn Rings.marks_are_untouched(self, kept: [u32]) {
  require @is_in_order(), @are_whole(), @are_the_untouched(kept, @size)
  claim every robot: Robot {
    if @mark(robot) >= first_ring {
      any ring in kept { first_ring + ring == @mark(robot) }
    }
  }
}

proof fn Rings.can_move(self, before: Rings, kept: [u32], number: Int, to: Int) {
  require before.is_in_order(),
    before.are_the_untouched(kept, before.size),
    @is_moving(before, kept, number, to),
    number < kept.size

  spec ring = kept[number]
  claim @bound(ring) == before.bound(ring), @bound(ring + 1) == before.bound(ring + 1)
  claim to <= @bound(ring),
    @bound(ring) + smallest_ring <= @bound(ring + 1) <= before.bound(before.size)
}

proof fn Rings.moves_on(self, was: Rings, before: Rings, kept: [u32], number: Int, to: Int) {
  require before.is_in_order(), before.are_whole(), before.are_the_untouched(kept, before.size)
  require was.is_moving(before, kept, number, to), number < kept.size

  spec ring = kept[number]
  spec from = before.bound(ring)
  spec size = before.bound(ring + 1) - from

  require @has_moved_members(was, from, size, to, number), @bounds.size == was.bounds.size
  require every at in 0..@bounds.size {
    @bound(at) == if at == number + 1 { to + size } else { was.bound(at) }
  }

  claim @is_moving(before, kept, number + 1, to + size)

  was.can_move(before, kept, number, to)
  before.marks_are_untouched(kept)

  prove every at in from..from + size {
    was.members[at] == before.members[at] and before.mark(before.members[at]) == first_ring + ring
  }

  prove every at in 0..to {
    @members[at] == was.members[at] and before.mark(@members[at]) < first_ring + ring
  }

  prove every at in to..to + size {
    @members[at] == before.members[at + from - to]
      and before.mark(@members[at]) == first_ring + ring
  }

  prove every robot: Robot {
    if before.mark(robot) == first_ring + ring {
      any at in 0..to + size { @members[at] == robot }
    }
  }
}

// Whether the same robots are together in rings, and now no other ring is listed.
spec fn Rings.has_kept(self, before: Rings) -> Bool {
  @is_in_order()
    and @are_all_marked()
    and @marks.size == before.marks.size
    and (every robot: Robot {
      if before.mark(robot) < first_ring {
        @mark(robot) == before.mark(robot)
      } else {
        @mark(robot) >= first_ring
      }
    })
    and every a: Robot {
      every b: Robot { @unites(a, b) == before.unites(a, b) }
    }
}

proof fn Rings.has_moved(self, before: Rings, kept: [u32], to: Int) {
  require before.is_in_order(), before.are_whole(), before.are_the_untouched(kept, before.size)
  require @is_moving(before, kept, kept.size, to), @marks.size == before.marks.size
  claim Rings { ..self, size: Size(kept.size) }.has_kept(before)

  after = Rings { ..self, size: Size(kept.size) }
  before.marks_are_untouched(kept)
  prove every robot: Robot {
    if before.mark(robot) >= first_ring {
      any at in 0..to { @members[at] == robot }
    } else {
      @mark(robot) == before.mark(robot)
    }
  }

  prove every robot: Robot {
    if before.mark(robot) >= first_ring {
      ring = Int(@mark(robot)) - first_ring
      after.lists(ring, robot) and before.mark(robot) == first_ring + kept[ring]
    }
  }

  prove after.is_in_order()
  prove after.are_all_marked()
}

proof fn Rings.keeps_the_truth(
  self,
  before: Rings,
  graph: Graph,
  done: Finished,
  finished: [Robot],
  ends: [u32],
) {
  require @has_kept(before),
    before.are_right_where_unseen(graph),
    done.is_valid(graph, before.marks, finished, ends)
  claim @are_right_where_unseen(graph),
    done.is_valid(graph, @marks, finished, ends),
    done.has_no_repeats(finished)
}

spec fn Finished.has_no_repeats(self, finished: [Robot]) -> Bool {
  @in_rings <= finished.size
    and (every later in 0..@in_rings {
      every at in 0..later { finished[at] != finished[later] }
    })
    and every robot: Robot {
      not (@has_in_a_ring(finished, robot) and @has_alone(finished, robot))
    }
}

spec fn Rings.has_added(
  self,
  before: Rings,
  done: Finished,
  finished: [Robot],
  ends: [u32],
) -> Bool {
  start = before.bound(before.size)
  @size == before.size + done.rings
    and @size < @bounds.size
    and @bounds.size == before.bounds.size
    and @members.size == before.members.size
    and start + done.in_rings <= @members.size
    and done.in_rings <= finished.size
    and (every ring in 0..@size + 1 {
      @bound(ring)
        == if ring <= before.size {
          before.bound(ring)
        } else {
          start + start_of(ends, ring - before.size)
        }
    })
    and (every at in 0..start + done.in_rings {
      @members[at] == if at < start { before.members[at] } else { finished[at - start] }
    })
    and every robot: Robot {
      @mark(robot)
        == if done.has_in_a_ring(finished, robot) {
          Int(before.mark(robot)) + first_ring + before.size - settled
        } else if done.has_alone(finished, robot) {
          Int(unseen)
        } else {
          Int(before.mark(robot))
        }
    }
}

proof fn Rings.adds_the_rest(
  self,
  kept: Rings,
  graph: Graph,
  done: Finished,
  finished: [Robot],
  ends: [u32],
) {
  require kept.is_in_order(), kept.are_all_marked(), kept.are_right_where_unseen(graph)
  require done.is_valid(graph, kept.marks, finished, ends), @has_added(kept, done, finished, ends)
  require every robot: Robot { kept.mark(robot) >= idle }
  require every a: Robot {
    every b: Robot {
      if graph.has((a, b)) { kept.mark(a) != idle }
    }
  }

  claim @are_those_of(graph),
    every robot: Robot {
      if kept.mark(robot) == idle { @mark(robot) == idle } else { @mark(robot) >= unseen }
    }

  start = kept.bound(kept.size)

  prove every at in 0..start { kept.mark(@members[at]) >= first_ring } by {
    kept.has_a_ring_at(at, kept.size)
  }
}

proof fn Rings.has_a_ring_at(self, at: Int, end: Int) {
  require @bound(0) == 0, 0 <= at < @bound(end), 0 <= end <= @size, at < @members.size
  claim any ring in 0..end { @lists(ring, @members[at]) }
  decreases end

  if at < @bound(end - 1) { @has_a_ring_at(at, end - 1) }
}

proof fn RingFinder.is_valid_when_exact(self) {
  require @is_at_rest(), @found.are_those_of(@graph)
  claim @is_valid()

  prove every a: Robot {
    every b: Robot { @ring_holds_for(a, b) }
  } by {
    paths_keep_to(@graph, @inner(), b, a, a)
  }
}

proof fn RingFinder.is_exact_without_suspects(self) {
  require @is_valid(), @suspect_count == 0
  claim @found.are_those_of(@graph)

  @leaves_whole_rings(@found)
}

proof fn Rings.answers_rightly(self, graph: Graph) {
  require @are_those_of(graph)
  claim @are_right_for(graph)

  prove every at, robot in @all_robots() { @mark(robot) >= first_ring } by {
    @has_a_ring_at(at, @size)
  }

  prove every robot: Robot { @is_right_about(robot, graph) } by {
    if @has(robot) { @has_company(robot) }
  }
}
