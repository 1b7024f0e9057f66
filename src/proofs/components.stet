// Why the search settles whole components, each a group of robots that all reach one another.

part of rings

spec fn is_done(marks: [u32], robot: Robot) -> Bool { idle <= mark_in(marks, robot) < unseen }

// No robot that's idle or settled waits on one that isn't.
spec fn done_is_closed(graph: Graph, marks: [u32]) -> Bool {
  every a: Robot {
    every b: Robot {
      if graph.has((a, b)) and is_done(marks, a) { is_done(marks, b) }
    }
  }
}

// Whether only the marks of unseen robots have changed, and those to a search's own marks.
spec fn has_only_visited(marks: [u32], before: [u32]) -> Bool {
  marks.size == before.size and every robot: Robot {
    mark = mark_in(marks, robot)
    mark == mark_in(before, robot)
      or (mark_in(before, robot) >= unseen and mark < unseen and mark != idle)
  }
}

spec fn RingFinder.is_between_walks(self, pairs: Pairs, done: Finished) -> Bool {
  @found.marks.size == pairs.max_robots()
    and @unsettled.size <= idle
    and @ends.size < 1 << 29
    and has_spare_cuts(@cuts)
    and (every robot: Robot { @found.mark(robot) >= idle })
    and done_is_closed(@graph, @found.marks)
    and done.is_valid(@graph, @found.marks, @finished, @ends)
}

spec fn has_saved(leader: Robot, marks: [u32], saved: [Robot], lowest: u32) -> Bool {
  lowest <= mark_in(marks, leader) and (mark_in(marks, leader) < unseen or saved.has(leader))
}

spec fn has_saved_only_leaders(
  robot: Robot,
  pairs: Pairs,
  marks: [u32],
  saved: [Robot],
  lowest: u32,
) -> Bool {
  (every leader in saved { pairs.waits_on(robot, leader) })
    and (lowest >= idle or any leader: Robot {
      (leader == robot or pairs.waits_on(robot, leader)) and mark_in(marks, leader) == lowest
    })
}

spec fn are_rising(cuts: [Cut], top: Int) -> Bool {
  quick_cuts <= top < cuts.size
    and cuts[quick_cuts].start == 0
    and has_spare_cuts(cuts)
    and every later in quick_cuts..top + 1 {
      every at in quick_cuts..later { cuts[at].start <= cuts[later].start }
    }
}

spec fn has_marked(marks: [u32], before: [u32], robots: [Robot], mark: u32) -> Bool {
  marks.size == before.size and every robot: Robot {
    mark_in(marks, robot) == if robots.has(robot) { mark } else { mark_in(before, robot) }
  }
}

spec fn has_settled(marks: [u32], before: [u32], robots: [Robot]) -> Bool {
  marks.size == before.size and every robot: Robot {
    if robots.has(robot) {
      settled <= mark_in(marks, robot) < unseen
    } else {
      mark_in(marks, robot) == mark_in(before, robot)
    }
  }
}

// The parts of a search's lists that are in use.
spec data Walk {
  marks: List<u32>,
  stack: List<Robot> = [],
  cuts: List<Cut> = [],
  pending: List<Robot> = [],
  // For each leader that's pending, where the robot that saved it is in the stack.
  savers: List<Int> = [],
}

spec fn Walk.is_in(
  self,
  marks: [u32],
  unsettled: [Robot],
  size: Int,
  cuts: [Cut],
  top: Int,
  pending: [Robot],
  count: Int,
) -> Bool {
  @marks == marks
    and 0 <= size <= unsettled.size
    and @stack == unsettled[..size]
    and quick_cuts <= top + 1 <= cuts.size
    and @cuts == cuts[quick_cuts..top + 1]
    and 0 <= count <= pending.size
    and @pending == pending[..count]
}

// `next` is the robot that's about to be visited.
spec fn Walk.is_valid(self, graph: Graph, next: Robot?) -> Bool {
  @has_shape() and @holds(graph, next)
}

spec fn Walk.has_shape(self) -> Bool {
  (every at, robot in @stack { at < idle and mark_in(@marks, robot) == at })
    and (every robot: Robot {
      if mark_in(@marks, robot) < idle { @stack.get(mark_in(@marks, robot)) == robot }
    })
    and (if @cuts.is_empty() { @stack.is_empty() } else { @cuts[0].start == 0 })
    and (every cut in @cuts { cut.start < @stack.size and cut.pending <= @pending.size })
    and every later in 0..@cuts.size {
      every at in 0..later {
        @cuts[at].start < @cuts[later].start and @cuts[at].pending <= @cuts[later].pending
      }
    }
}

spec fn Walk.holds(self, graph: Graph, next: Robot?) -> Bool {
  opaque

  done_is_closed(graph, @marks)
    and @has_savers(graph)
    and @has_paths(graph)
    and @has_followed(graph, next)
    and if next is some(robot) {
      mark_in(@marks, robot) >= unseen
        and every earlier in @stack { reaches(graph, earlier, robot) }
    }
}

// Whether no cut comes between two places in the stack.
spec fn Walk.is_uncut(self, from: Int, to: Int) -> Bool {
  every cut in @cuts { not (from < cut.start <= to) }
}

spec fn Walk.has_savers(self, graph: Graph) -> Bool {
  @savers.size == @pending.size and every at, saver in @savers {
    0 <= saver < @stack.size
      and graph.has((@stack[saver], @pending[at]))
      and every cut in @cuts { (cut.pending <= at) == (cut.start <= saver) }
  }
}

// Each robot in the stack reaches the later ones, and the earlier ones back to its cut.
spec fn Walk.has_paths(self, graph: Graph) -> Bool {
  every i in 0..@stack.size {
    every j in 0..@stack.size {
      if @is_uncut(j, i) { reaches(graph, @stack[i], @stack[j]) }
    }
  }
}

// Each edge from the stack is still to be followed, or is to a robot that's done, or goes back no
// further than its cut.
spec fn Walk.has_followed(self, graph: Graph, next: Robot?) -> Bool {
  every at, robot in @stack {
    every leader: Robot {
      if graph.has((robot, leader)) { @has_followed_to(at, leader, next) }
    }
  }
}

spec fn Walk.has_followed_to(self, from: Int, leader: Robot, next: Robot?) -> Bool {
  mark = mark_in(@marks, leader)
  if mark >= unseen {
    next == leader or any at, saver in @savers { saver == from and @pending.get(at) == leader }
  } else {
    mark >= idle or @is_uncut(mark, from)
  }
}

proof fn Walk.is_over(self, graph: Graph) {
  require @is_valid(graph, none), @cuts.is_empty()
  claim done_is_closed(graph, @marks), every robot: Robot { mark_in(@marks, robot) >= idle }
}

// The walk after a robot has been visited, which saves some leaders and leaves `cuts` of the cuts.
spec fn Walk.visited(self, robot: Robot, saved: [Robot], cuts: Int) -> Walk {
  all_cuts =
    @cuts + [Cut { start: u32.of(@stack.size) else 0, pending: u32.of(@pending.size) else 0 }]
  Walk {
    marks: if robot < @marks.size {
      @marks.with_item_at(robot, u32.of(@stack.size) else 0)
    } else {
      @marks
    },
    stack: @stack + [robot],
    cuts: all_cuts[..max(0, min(cuts, all_cuts.size))],
    pending: @pending + saved,
    savers: @savers + saved.map(_ => @stack.size),
  }
}

spec fn Walk.is_visit(
  self,
  graph: Graph,
  robot: Robot,
  saved: [Robot],
  cuts: Int,
  lowest: u32,
) -> Bool {
  after = @visited(robot, saved, cuts)
  robot < @marks.size
    and @stack.size < idle
    and @pending.size < 1 << 32
    and 1 <= cuts <= @cuts.size + 1
    and (every leader in saved { graph.has((robot, leader)) })
    and (every leader: Robot {
      if graph.has((robot, leader)) { has_saved(leader, after.marks, saved, lowest) }
    })
    and (lowest >= idle or any leader: Robot {
      (leader == robot or graph.has((robot, leader))) and mark_in(after.marks, leader) == lowest
    })
    and after.cuts[cuts - 1].start <= lowest
    and (cuts > @cuts.size or @stack.size > lowest)
    and every at in cuts..@cuts.size { @cuts[at].start > lowest }
}

proof fn Walk.visit_keeps_it_valid(
  self,
  graph: Graph,
  robot: Robot,
  saved: [Robot],
  cuts: Int,
  lowest: u32,
) {
  require @is_valid(graph, robot), @is_visit(graph, robot, saved, cuts, lowest)
  claim @visited(robot, saved, cuts).is_valid(graph, none), mark_in(@marks, robot) >= unseen

  after = @visited(robot, saved, cuts)
  size = @stack.size

  prove every i in 0..size + 1 {
    every j in 0..size + 1 {
      if after.is_uncut(j, i) { reaches(graph, after.stack[i], after.stack[j]) }
    }
  } by {
    if j < i and not (i < size and @is_uncut(j, i)) {
      // The cuts between them have gone, so the way back is through the new robot's lowest leader.
      prove lowest < size
      prove graph.has((robot, @stack[lowest])) and @is_uncut(j, lowest)
      paths_join(graph, after.stack[i], robot, @stack[lowest])
    }
  }

  prove every leader: Robot {
    if graph.has((robot, leader)) { after.has_followed_to(size, leader, none) }
  }
}

spec fn Walk.popped(self) -> Walk {
  Walk {
    ..self,
    pending: @pending[..max(@pending.size - 1, 0)],
    savers: @savers[..max(@savers.size - 1, 0)],
  }
}

proof fn Walk.popping_keeps_it_valid(self, graph: Graph) {
  require @is_valid(graph, none),
    not @cuts.is_empty(),
    @cuts[@cuts.size - 1].pending < @pending.size

  spec robot = @pending[@pending.size - 1]
  claim if mark_in(@marks, robot) >= unseen {
    @popped().is_valid(graph, robot)
  } else {
    @popped().is_valid(graph, none)
  }

  saver = @savers[@pending.size - 1]
  prove every at, earlier in @stack { reaches(graph, earlier, robot) } by {
    paths_join(graph, @stack[at], @stack[saver], robot)
  }
}

spec fn Walk.top(self) -> [Robot] { @stack[min(@cuts.last()?.start else 0, @stack.size)..] }

spec fn Walk.can_settle(self, graph: Graph) -> Bool {
  @is_valid(graph, none) and not @cuts.is_empty() and @cuts[@cuts.size - 1].pending == @pending.size
}

spec fn Walk.after_settling(self, marks: [u32]) -> Walk {
  Walk {
    ..self,
    marks,
    stack: @stack[..@stack.size - @top().size],
    cuts: @cuts[..max(@cuts.size - 1, 0)],
  }
}

// Whether the robots are unsettled, and are just those that the first is mutual with.
spec fn is_component(graph: Graph, robots: [Robot], marks: [u32]) -> Bool {
  (robots.size == 1 or robots.size >= smallest_ring)
    and (every later in 0..robots.size {
      every at in 0..later { robots[at] != robots[later] }
    })
    and every a in robots {
      mark_in(marks, a) < idle and every b: Robot { are_mutual(graph, a, b) == robots.has(b) }
    }
}

proof fn Walk.ends_with_a_component(self, graph: Graph) {
  require @can_settle(graph), has_no_short_loop(graph)
  claim is_component(graph, @top(), @marks)

  top = @top()
  start = @cuts[@cuts.size - 1].start
  prove every i in start..@stack.size {
    every j in start..@stack.size { @is_uncut(j, i) and reaches(graph, @stack[i], @stack[j]) }
  }

  // No edge leaves the top cut, except to robots that are done, and none of those leads back.
  done = all_numbers().filter(robot => is_done(@marks, robot))
  either = all_numbers().filter(robot => is_done(@marks, robot) or top.has(robot))
  prove is_closed(graph, done) and is_closed(graph, either)
  prove every a in top {
    every b: Robot { are_mutual(graph, a, b) == top.has(b) }
  } by {
    paths_stay_in(graph, either, a, b)
    paths_stay_in(graph, done, b, a)  // This is the way back.
  }

  if top.size == 2 { loops_have_a_third(graph, top[0], top[1]) }
}

// Two robots have only one pair, and a robot has none with itself.
spec fn has_no_short_loop(graph: Graph) -> Bool {
  every a: Robot {
    every b: Robot {
      if graph.has((a, b)) { not graph.has((b, a)) }
    }
  }
}

proof fn loops_have_a_third(graph: Graph, a: Robot, b: Robot) {
  require has_no_short_loop(graph), a != b, are_mutual(graph, a, b)
  claim any other: Robot { other != a and other != b and are_mutual(graph, a, other) }

  prove every next: Robot {
    if (graph.has((a, next)) and reaches(graph, next, b))
        or (graph.has((b, next)) and reaches(graph, next, a)) {
      are_mutual(graph, a, next)
    }
  } by {
    paths_join(graph, next, b, a)
  }
}

proof fn Walk.settling_keeps_it_valid(self, graph: Graph, marks: [u32]) {
  require @can_settle(graph), has_settled(marks, @marks, @top())
  claim @after_settling(marks).is_valid(graph, none)

  unfold @holds(graph, none)
}

// Where a new ring starts in `finished`.
spec fn start_of(ends: [u32], ring: Int) -> Int { ends.get(ring - 1) else 0 }

// Whether `finished` has each settled robot, by its component.
spec fn Finished.is_valid(
  self,
  graph: Graph,
  marks: [u32],
  finished: [Robot],
  ends: [u32],
) -> Bool {
  opaque

  @in_rings + @loners <= finished.size
    and @rings <= ends.size
    and @in_rings == start_of(ends, @rings)
    and (every later in 0..@rings + 1 {
      every ring in 0..later {
        start_of(ends, ring) + smallest_ring <= start_of(ends, later)
      }
    })
    and (every later in 0..@in_rings {
      every at in 0..later { finished[at] != finished[later] }
    })
    and (every at in 0..@in_rings {
      ring = Int(mark_in(marks, finished[at])) - settled
      0 <= ring < @rings
        and ring < 1 << 29
        and start_of(ends, ring) <= at < start_of(ends, ring + 1)
    })
    and (every at in 0..@in_rings {
      every other: Robot {
        are_mutual(graph, finished[at], other)
          == (@has_in_a_ring(finished, other)
            and mark_in(marks, other) == mark_in(marks, finished[at]))
      }
    })
    and (every at in finished.size - @loners..finished.size {
      mark_in(marks, finished[at]) == settled
        and not @has_in_a_ring(finished, finished[at])
        and every other: Robot {
          other == finished[at] or not are_mutual(graph, finished[at], other)
        }
    })
    and every robot: Robot {
      if settled <= mark_in(marks, robot) < unseen {
        @has_in_a_ring(finished, robot) or @has_alone(finished, robot)
      }
    }
}

spec fn Finished.has_in_a_ring(self, finished: [Robot], robot: Robot) -> Bool {
  any at, other in finished { at < @in_rings and other == robot }
}

spec fn Finished.has_alone(self, finished: [Robot], robot: Robot) -> Bool {
  any at, other in finished { at >= finished.size - @loners and other == robot }
}

proof fn Finished.adds_a_ring(
  self,
  was: Finished,
  graph: Graph,
  component: [Robot],
  marks: [u32],
  old_marks: [u32],
  finished: [Robot],
  old_finished: [Robot],
  ends: [u32],
  old_ends: [u32],
) {
  require was.is_valid(graph, old_marks, old_finished, old_ends),
    is_component(graph, component, old_marks),
    component.size != 1
  require @rings == was.rings + 1, @in_rings == was.in_rings + component.size, @loners == was.loners
  require @in_rings + @loners <= finished.size,
    finished.size == old_finished.size,
    was.rings < old_ends.size < 1 << 29,
    @in_rings < 1 << 32
  require every at, robot in finished {
    robot
      == if was.in_rings <= at < @in_rings {
        component[at - was.in_rings]
      } else {
        old_finished[at]
      }
  }

  require ends == old_ends.with_item_at(was.rings, u32(@in_rings)),
    has_marked(marks, old_marks, component, u32(settled + was.rings))
  claim @is_valid(graph, marks, finished, ends)
}
