// Finds the rings of robots that all wait on one another.
//
// Each pair is an edge from its yielder to its leader, and a ring is a strongly connected component
// of more than one robot. The search is Gabow's path-based one, with its own stacks in place of
// recursion, since a queue can be as long as the fleet. It starts only where the rings may have
// changed, and the rings that it doesn't reach are kept.

part proofs/components, proofs/listing, proofs/suspects

import ./graph {
  Graph, all_numbers, are_mutual, is_closed, paths_carry_over, paths_end_with_an_edge, paths_join,
  paths_split_at, paths_start_with_an_edge, paths_stay_in, reaches,
}
import ./waits { slot_count }
import ./pairs { Pair, Pairs, is_graph_of }
import ./robots { Capacity, Robot }
import ./room { room_for, room_for_numbers }

// Each robot has a mark, which is one of these, from lowest to highest:
// - During a search, its position in `unsettled`.
// - `idle`, if it waits on nobody. No search needs to visit it.
// - During a search, `settled` and up, once its component is complete. The robots of the search's
//   new ring n have `settled` plus n, and a robot that's in none has just `settled`. When the
//   search ends, add_finished changes these to the next kind.
// - `unseen`, if it's in no ring, or `first_ring` plus its ring's number.
const idle: u32 = 1 << 30
const settled: u32 = idle + 1
const unseen: u32 = 1 << 31
const first_ring: u32 = unseen + 1

// Two robots have only one pair, so a ring takes at least three.
const smallest_ring = 3

// This many cuts can be merged without a branch. The stack of cuts begins with as many spare ones.
const quick_cuts = 4

// The rings at one moment. Loops that share a robot count as one ring, so no robot is in two.
pub type Rings {
  pub readonly size: Size,
  // Ring n is members[bounds[n]..bounds[n + 1]].
  members: List<Robot>,
  bounds: List<u32>,
  marks: List<u32>,
}

// Returns the robots of one ring. If it's a single loop, each waits on the next, and the last on
// the first.
pub fn Rings.robots(self, ring: Size) -> [Robot] {
  require ring < @size

  @members[@bounds[ring]..@bounds[ring + 1]]
}

// Returns the number of the robot's ring, which is below size, if it's in one.
pub fn Rings.find(self, robot: Robot) -> Size? {
  mark = try @marks.get(robot)
  if mark < first_ring { none } else { Int(mark - first_ring) }
}

pub fn Rings.has(self, robot: Robot) -> Bool { @find(robot) is not none }

// Returns every robot that's in a ring.
pub fn Rings.all_robots(self) -> [Robot] { @members[..@bounds[@size]] }

// Whether the last search put both robots in one ring, and both have been waiting ever since.
inline fn Rings.joins(self, pair: Pair) -> Bool {
  (@marks[pair.yielder] == @marks[pair.leader]) & (@marks[pair.leader] >= first_ring)
}

// It has to be told of every pair that begins or ends. The table's claim says that it has been, and
// each call here has a `proved require` for that, so no search runs on a finder that's out of step.
pub type RingFinder {
  found: Rings,
  // The robots that the next search starts from, some more than once. If the last place is in use,
  // there were too many to keep, and it starts from every robot.
  suspects: List<Robot>,
  suspect_count: Size,
  // The robots that have been reached, but whose component isn't complete.
  unsettled: List<Robot>,
  cuts: List<Cut>,
  // The leaders that are still to be followed.
  pending: List<Robot>,
  // The robots whose components are complete. The new rings are at the start, one after another,
  // and the robots that are in none are at the end.
  finished: List<Robot>,
  // Where each new ring ends, and the numbers of the old rings that are kept.
  ends: List<u32>,
  kept: List<u32>,
  // The pairs that it has been told of.
  pub readonly graph: ProofOnly<Graph>,
}

// A position in `unsettled` where a component may start. That component is complete when `pending`
// is back down to the size that it had then.
type Cut { start: u32, pending: u32 }

// How much of `finished` and `ends` a search has filled.
type Finished { rings: Size = 0, in_rings: Size = 0, loners: Size = 0 }

pub fn RingFinder.new(max_robots: Capacity, max_pairs: Capacity) -> RingFinder {
  claim result.is_valid(), result.max_robots() == max_robots, result.graph == SpecSet()

  max_rings = max_robots / smallest_ring
  RingFinder {
    found: Rings {
      size: 0,
      members: room_for_numbers(max_robots),
      bounds: room_for_numbers(max_rings + 1),
      marks: List.filled(max_robots, idle),
    },
    suspects: room_for_numbers(max_robots + 1),
    suspect_count: 0,
    unsettled: room_for_numbers(max_robots),
    cuts: room_for(max_robots + quick_cuts, Cut { start: 0, pending: 0 }, 8),
    pending: room_for_numbers(max_pairs + slot_count),
    finished: room_for_numbers(max_robots),
    ends: room_for_numbers(max_rings),
    kept: room_for_numbers(max_rings),
    graph: proof_only(SpecSet()),
  }
}

// Call this once the pair has been inserted. A new loop is closed by its newest pair, whose leader
// must by then be waiting, and whose yielder must be waited on.
pub inline fn RingFinder.note_beginning(edit self, pair: Pair, pairs: Pairs) {
  proved require pairs.is_valid(), @is_valid(), are_open(@graph, pairs)
  proved require pair.yielder != pair.leader, pair.yielder < pairs.max_robots()
  claim @is_valid(), @max_robots() == (old self).max_robots()
  claim identical(@graph, (old @graph).with_key((pair.yielder, pair.leader)))

  may_close = (@found.marks[pair.leader] != idle) & pairs.is_awaited(pair.yielder)
  edit mark = @found.marks[pair.yielder]
  mark = max(mark, unseen)
  @suspect(pair.leader, may_close & (not @found.joins(pair)))
  @graph = proof_only(@graph.with_key((pair.yielder, pair.leader)))
  proof @is_valid_after_a_beginning(old self, pair.yielder, pair.leader)
}

// Call this once the pair has been removed. If a ring loses some pairs, their leaders between them
// still reach all of its robots that aren't idle.
pub inline fn RingFinder.note_ending(edit self, pair: Pair, pairs: Pairs) {
  proved require pairs.is_valid(), @is_valid()
  proved require are_open(@graph.without((pair.yielder, pair.leader)), pairs)
  claim @is_valid(), @max_robots() == (old self).max_robots()
  claim identical(@graph, (old @graph).without((pair.yielder, pair.leader)))

  @suspect(pair.leader, @found.joins(pair))
  edit mark = @found.marks[pair.yielder]
  mark = max(mark * u32(pairs.is_waiting(pair.yielder)), idle)
  @graph = proof_only(@graph.without((pair.yielder, pair.leader)))
  proof @is_valid_after_an_ending(old self, pair.yielder, pair.leader)
}

inline fn RingFinder.suspect(edit self, robot: Robot, is_suspect: Bool) {
  proved require @has_room(), robot < @max_robots()
  claim @has_room(), if is_suspect { @suspects_have(robot) }
  claim every other: Robot {
    if (old self).suspects_have(other) { @suspects_have(other) }
  }

  @suspects[@suspect_count] = robot
  @suspect_count = min(@suspect_count + Int(is_suspect), @suspects.size - 1)
}

// Searches again, if the rings may have changed.
pub inline fn RingFinder.update(edit self, pairs: Pairs) {
  proved require pairs.is_valid(), @agrees_with(pairs)
  claim @agrees_with(pairs), @rings().are_right_for(@graph)

  if @suspect_count > 0 { @search(pairs) }
  proof @is_exact_without_suspects()
  proof @found.answers_rightly(@graph)
}

// Returns the rings as they were at the last update.
pub fn RingFinder.rings(self) -> read Rings { @found }

fn RingFinder.search(edit self, pairs: Pairs) {
  proved require pairs.is_valid(), @agrees_with(pairs)
  claim @agrees_with(pairs), @suspect_count == 0

  spec before = self
  if @suspect_count == @found.marks.size {
    for robot in 0..@suspect_count { @suspects[robot] = u32(robot) }
  }

  var done = Finished {}

  for at in 0..@suspect_count {
    invariant @is_between_walks(pairs, done), has_only_visited(@found.marks, before.found.marks)
    invariant every root in @suspects[..at] { is_done(@found.marks, root) }

    root = @suspects[at]
    if @found.marks[root] >= unseen { @search_from(root, pairs, edit done) }
  }

  @suspect_count = 0
  proof before.leaves_whole_rings(@found)
  spec searched = @found
  @found.keep_untouched(edit @kept)
  spec kept = @found
  proof kept.keeps_the_truth(searched, @graph, done, @finished, @ends)
  @found.add_finished(done, @finished, @ends)
  proof @found.adds_the_rest(kept, @graph, done, @finished, @ends)
  proof @is_valid_when_exact()
}

// Settles every robot that the root reaches.
inline fn RingFinder.search_from(edit self, root: Robot, pairs: Pairs, edit done: Finished) {
  spec graph = old @graph
  proved require pairs.is_valid(), is_graph_of(@graph, pairs)
  proved require @is_between_walks(pairs, done), @found.mark(root) >= unseen
  claim @found.marks.size == old @found.marks.size, @is_between_walks(pairs, done)
  claim is_done(@found.marks, root), has_only_visited(@found.marks, old @found.marks)

  edit marks = @found.marks[..pairs.waits.slots.size]
  var robot = root, size: u32 = 0, top = quick_cuts, pending = 0
  spec var walk = Walk { marks }
  proof pairs.lists_each_wait()

  loop {
    invariant walk.is_valid(graph, robot)
      and walk.is_in(marks, @unsettled, size, @cuts, top - 1, @pending, pending)
    invariant done.is_valid(graph, marks, @finished, @ends)
      and has_only_visited(marks, old @found.marks)
      and has_spare_cuts(@cuts)

    spec was = walk
    marks[robot] = size
    @unsettled[size] = robot
    @cuts[top] = Cut { start: size, pending: u32(pending) }
    size += 1
    (end, lowest) = save_leaders(robot, pairs, marks, edit @pending, pending)
    top = merge_cuts(@cuts, top, lowest)
    spec saved = @pending[pending..end]
    spec cuts_left = top + 1 - quick_cuts
    spec walk = was.visited(robot, saved, cuts_left)
    proof was.visit_keeps_it_valid(graph, robot, saved, cuts_left, lowest)
    pending = end
    loop {
      invariant walk.is_valid(graph, none)
        and walk.is_in(marks, @unsettled, size, @cuts, top, @pending, pending)
        and top >= quick_cuts
      invariant done.is_valid(graph, marks, @finished, @ends)
        and has_only_visited(marks, old @found.marks)
        and mark_in(marks, root) < unseen

      spec before = walk
      if @cuts[top].pending == pending {
        start = @cuts[top].start
        proof before.ends_with_a_component(graph)
        settle(@unsettled[start..size], edit marks, edit @finished, edit @ends, edit done, @graph)
        spec walk = before.after_settling(marks)
        proof before.settling_keeps_it_valid(graph, marks)
        if top == quick_cuts {
          proof walk.is_over(graph)
          return
        }

        (size, top) = (start, top - 1)
        continue
      }

      pending -= 1
      robot = @pending[pending]
      spec walk = before.popped()
      proof before.popping_keeps_it_valid(graph)
      if marks[robot] >= unseen { break }
    }

    top += 1
  }
}

// Saves a robot's unseen leaders after the first `start` that are pending. It returns how many are
// pending then, and the lowest mark of the robot and its leaders.
inline fn save_leaders(
  robot: Robot,
  pairs: Pairs,
  marks: [u32],
  edit pending: [Robot],
  start: Size,
) -> (Size, u32) {
  proved require pairs.is_valid(), mark_in(marks, robot) < unseen
  claim start <= result.0 <= pending.size, pending[..start] == (old pending)[..start]
  claim has_saved_only_leaders(robot, pairs, marks, pending[start..result.0], result.1)
  claim every leader: Robot {
    if pairs.waits_on(robot, leader) {
      has_saved(leader, marks, pending[start..result.0], result.1)
    }
  }

  proof pairs.lists_each_wait()
  (added, lowest_in_slots) =
    save_slots(robot, pairs.waits.slots, marks, edit pending[start..start + slot_count])
  proof pairs.waits.has_leaders_of(robot)
  var end = start + added, lowest = lowest_in_slots
  if pairs.waits.slots[robot][slot_count - 1] != robot {
    var next = pairs.waits.overflow.first(robot)
    while next is some(place) {
      invariant start <= end <= pending.size, pending[..start] == (old pending)[..start]
      invariant if next is some(at) { pairs.waits.overflow.owner(at) == robot }

      invariant every leader in pairs.waits.slots[robot] {
        has_saved(leader, marks, pending[start..end], lowest)
      }

      invariant every other: u32 {
        if pairs.waits.overflow.owner(other) == robot and pairs.waits.at(other) is some(wait) {
          pairs.waits.overflow.is_from(next, other)
            or has_saved(wait.leader, marks, pending[start..end], lowest)
        }
      }

      leader = pairs.all()[place].leader
      pending[end] = leader
      end += Int(marks[leader] >> 31)
      lowest = min(lowest, marks[leader])
      next = pairs.waits.overflow.after(place)
    }
  }

  (end, lowest)
}

// Does that for the leaders in its slots, without a branch.
inline fn save_slots(
  robot: Robot,
  slots: [[Robot; slot_count]],
  marks: [u32],
  edit room: [Robot],
) -> (Size, u32) {
  claim robot < slots.size, result.0 <= room.size, result.1 <= idle
  claim every leader in slots[robot] { has_saved(leader, marks, room[..result.0], result.1) }
  claim every leader in room[..result.0] {
    slots[robot].has(leader) and mark_in(marks, leader) >= unseen
  }

  claim result.1 == idle or any leader in slots[robot] { mark_in(marks, leader) == result.1 }

  var lowest = idle, added = 0
  for leader in slots[robot] {
    slots.prefetch(leader)
    mark = marks[leader]
    room[added] = leader
    added += Int(mark >> 31)
    lowest = min(lowest, mark)
  }

  (added, lowest)
}

// An unsettled leader closes a loop, so everything reached since then is in its component. This
// returns the top cut that's left.
inline fn merge_cuts(cuts: [Cut], top: Int, lowest: u32) -> Int {
  proved require are_rising(cuts, top)
  claim quick_cuts <= result <= top < cuts.size, cuts[result].start <= lowest
  claim every at in result + 1..top + 1 { cuts[at].start > lowest }

  last = cuts[top - quick_cuts..=top]
  var left = top
  for k in 1..=quick_cuts { left -= Int(last[k].start > lowest) }
  if last[0].start > lowest {
    while cuts[left].start > lowest { left -= 1 }
  }

  left
}

// Finishes a component, which is a ring unless it's a single robot.
inline fn settle(
  component: [Robot],
  edit marks: [u32],
  edit finished: [Robot],
  edit ends: [u32],
  edit done: Finished,
  graph: ProofOnly<Graph>,
) {
  require done.in_rings + done.loners + component.size <= finished.size
  proved require done.is_valid(graph, marks, finished, ends), ends.size < 1 << 29
  proved require is_component(graph, component, marks)
  claim done.is_valid(graph, marks, finished, ends), has_settled(marks, old marks, component)

  if component.size == 1 {
    done.loners += 1
    finished[finished.size - done.loners] = component[0]
    marks[component[0]] = settled

    return
  }

  mark = settled + u32(done.rings)
  mark_and_copy(
    component,
    mark,
    edit marks,
    edit finished[done.in_rings..done.in_rings + component.size],
  )
  done.in_rings += component.size
  ends[done.rings] = u32(done.in_rings)
  done.rings += 1
  proof done.adds_a_ring(
    old done,
    graph,
    component,
    marks,
    old marks,
    finished,
    old finished,
    ends,
    old ends,
  )
}

inline fn mark_and_copy(robots: [Robot], mark: u32, edit marks: [u32], edit to: [Robot]) {
  proved require to.size == robots.size
  claim to == robots, has_marked(marks, old marks, robots, mark)

  for at, robot in robots {
    marks[robot] = mark
    to[at] = robot
  }
}

// Drops the old rings that a search has been through, or that have an idle robot. Either way, all
// of a ring's robots have lost their marks, so it's enough to look at one.
fn Rings.keep_untouched(edit self, edit kept: [u32]) {
  proved require @is_in_order(), @are_whole()
  claim @has_kept(old self)

  spec before = self
  count = @list_untouched(edit kept)
  var to = 0
  for number, ring in kept[..count] {
    spec was = self
    start = Int(@bounds[ring])
    size = @bounds[ring + 1] - start
    proof @can_move(before, kept[..count], number, to)
    @move_ring(start, size, to, number)
    @bounds[number + 1] = u32(to + size)
    proof @moves_on(was, before, kept[..count], number, to)
    to += size
  }

  proof @has_moved(before, kept[..count], to)
  @size = count
}

inline fn Rings.list_untouched(self, edit kept: [u32]) -> Size {
  claim result <= kept.size, @are_the_untouched(kept[..result], @size)

  var count = 0
  for ring in 0..@size {
    kept[count] = u32(ring)
    count += Int(@marks[@members[@bounds[ring]]] == first_ring + u32(ring))
  }

  count
}

inline fn Rings.move_ring(edit self, from: Int, size: Int, to: Int, ring: Size) {
  proved require size >= smallest_ring, to <= from
  claim @marks.size == old @marks.size, @has_moved_members(old self, from, size, to, ring)

  for at in 0..smallest_ring { @move_member(from + at, to + at, ring) }

  for at in smallest_ring..size { @move_member(from + at, to + at, ring) }
}

inline fn Rings.move_member(edit self, from: Int, to: Int, ring: Size) {
  @members[to] = @members[from]
  @marks[@members[to]] = first_ring + u32(ring)
}

fn Rings.add_finished(edit self, done: Finished, finished: [Robot], ends: [u32]) {
  proved require done.has_no_repeats(finished)
  claim @marks.size == old @marks.size, @has_added(old self, done, finished, ends)

  loners = finished[finished.size - done.loners..]
  for at, robot in loners {
    invariant has_marked(@marks, old @marks, loners[..at], unseen)

    @marks[robot] = unseen
  }

  start = @bounds[@size]
  in_rings = finished[..done.in_rings]
  @members[start..start + in_rings.size].copy_from(in_rings)
  step = first_ring + u32(@size) - settled
  spec before = @marks
  for at, robot in in_rings {
    invariant every other: Robot {
      mark_in(@marks, other)
        == mark_in(before, other) + if in_rings[..at].has(other) { step } else { 0 }
    }

    @marks[robot] += step
  }

  for end in ends[..done.rings] {
    @size += 1
    @bounds[@size] = start + end
  }
}

// The claims above are written in these terms.

// Whether the rings are exactly the groups of robots that all wait on one another, each listed
// once.
pub spec fn Rings.are_right_for(self, graph: Graph) -> Bool {
  opaque

  @is_in_order()
    and (every robot: Robot { @is_right_about(robot, graph) })
    and every ring in 0..@size { @is_a_ring(ring) }
}

spec fn Rings.is_right_about(self, robot: Robot, graph: Graph) -> Bool {
  require @is_in_order()

  @has(robot) == (any other: Robot { other != robot and are_mutual(graph, robot, other) })
    and @all_robots().has(robot) == @has(robot)
    and if @find(robot) is some(ring) {
      ring < @size
        and every other: Robot { @robots(ring).has(other) == are_mutual(graph, robot, other) }
    }
}

spec fn Rings.is_a_ring(self, ring: Size) -> Bool {
  require @is_in_order(), ring < @size

  robots = @robots(ring)
  robots.size >= smallest_ring
    and every at, robot in robots { @find(robot) == ring and not robots[..at].has(robot) }
}

spec fn Rings.are_those_of(self, graph: Graph) -> Bool {
  @is_in_order() and @are_all_marked() and every a: Robot {
    every b: Robot {
      if a != b { are_mutual(graph, a, b) == @unites(a, b) }
    }
  }
}

spec fn Rings.mark(self, robot: Robot) -> u32 { mark_in(@marks, robot) }

spec fn mark_in(marks: [u32], robot: Robot) -> u32 { marks.get(robot) else idle }

spec fn Rings.unites(self, a: Robot, b: Robot) -> Bool {
  @mark(a) == @mark(b) and @mark(a) >= first_ring
}

spec fn Rings.bound(self, ring: Int) -> Int { @bounds.get(ring) else 0 }

spec fn Rings.lists(self, ring: Int, robot: Robot) -> Bool {
  0 <= ring < @size
    and any at, member in @members { @bound(ring) <= at < @bound(ring + 1) and member == robot }
}

// Each ring has at least three robots, none is listed twice, and one with a ring's mark is in it.
spec fn Rings.is_in_order(self) -> Bool {
  @size < @bounds.size <= 1 << 29
    and @bound(0) == 0
    and @bound(@size) <= @members.size
    and (every later in 0..@size + 1 {
      every ring in 0..later { @bound(ring) + smallest_ring <= @bound(later) }
    })
    and (every later in 0..@bound(@size) {
      every at in 0..later { @members[at] != @members[later] }
    })
    and every robot: Robot {
      if @mark(robot) >= first_ring { @lists(@mark(robot) - first_ring, robot) }
    }
}

spec fn Rings.are_all_marked(self) -> Bool {
  every ring in 0..@size {
    every robot: Robot {
      if @lists(ring, robot) { @mark(robot) == first_ring + ring }
    }
  }
}

pub spec fn RingFinder.max_robots(self) -> Int { @found.marks.size }

pub spec fn RingFinder.agrees_with(self, pairs: Pairs) -> Bool {
  @is_valid() and is_graph_of(@graph, pairs) and @max_robots() == pairs.max_robots()
}

// What holds between one call and the next, however many changes there have been since a search.
pub spec fn RingFinder.is_valid(self) -> Bool {
  opaque

  @is_at_rest()
    and @found.is_in_order()
    and (@suspect_count > 0 or @found.are_all_marked())
    and @old_rings_hold()
    and @has_no_new_loop()
}

// Whether each edge is an open pair.
pub spec fn are_open(graph: Graph, pairs: Pairs) -> Bool {
  every a: Robot {
    every b: Robot {
      if graph.has((a, b)) { pairs.waits_on(a, b) }
    }
  }
}
