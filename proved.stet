// This file is only here for its proofs, and the package's users can't import it. A function that
// returns a part of the table can't have claims, so they're made about these calls of it.

import ./encounters { Position, Robot, Table }

// Everything that a control loop calls, with a rule that may give any answers.
pub fn run_one_cycle(
  edit table: Table,
  now: Int,
  positions: [Position],
  answers: [List<Bool>],
  a: Robot,
  b: Robot,
) {
  claim never allocates
  claim never frees

  table.add(a)
  _ = table.tick(now, positions, (c, d) => answers[c][d])
  _ = (table.has(a), table.is_waiting(a), table.pair(a, b), table.pairs())
  _ = (table.max_robots(), table.max_pairs())
  rings = table.rings()
  _ = (rings.has(a), rings.all_robots())
  if rings.find(a) is some(ring) { _ = rings.robots(ring) }
  _ = table.remove(b)
}
