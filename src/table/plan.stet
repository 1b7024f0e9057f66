// The workings of a plan, which finds the rings and hands them to the planner.

part of encounters

// Does a plan's work, and returns the number of decisions.
fn Table.make_plan(edit self, cost: fn(Robot) -> Int) -> Size {
  claim identical(self, Table {
    ..old self,
    finder: @finder,
    found: @found,
    planner: @planner,
    decisions: @decisions,
  })

  claim @has_found_rings(), @has_found_stuck() == (old self).has_found_stuck()
  claim result <= @decisions.size, @has_planned(old self, @decisions[..result], cost)
  claim @has_a_back_off_in_every_loop()
  claim every robot in @backing_off() {
    any pair in @pairs() { pair.leader == robot }
  }

  @find_rings()
  @planner.plan(@finder.rings().all_robots(), @open, @finder.graph, cost, edit @decisions)
}
