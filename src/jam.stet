// Finds the stuck robots, which are in a ring or wait on one, directly or through others.

import ./neighbors { yielders_to }
import ./pairs { Pairs }
import ./rings { Rings }
import ./robots { Capacity, Robot }
import ./room { room_for_numbers }
import ./roster { Roster }

pub type Jam {
  // Whether the pairs are still those that were searched.
  pub readonly is_current: Bool,
  pub readonly found: Roster,
  // What a caller is lent. It could edit that, so this is only ever a copy.
  lent: List<Robot>,
}

pub fn Jam.new(max_robots: Capacity) -> Jam {
  Jam { is_current: false, found: Roster.new(max_robots), lent: room_for_numbers(max_robots) }
}

pub inline fn Jam.forget(edit self) { @is_current = false }

// Spreads out from the rings, to those that wait on them. The list is its own queue of work.
pub fn Jam.search(edit self, rings: Rings, pairs: Pairs) {
  @found.clear()
  for robot in rings.all_robots() { @found.add(robot) }
  var visited = 0
  while visited < @found.size {
    for yielder in yielders_to(pairs, @found.all()[visited]) { @found.add(yielder) }
    visited += 1
  }

  @is_current = true
}

pub fn Jam.lend(edit self) -> edit [Robot] {
  @lent[..@found.size].copy_from(@found.all())
  @lent[..@found.size]
}
