// Finds the robots that have come near each other, without comparing every two.
//
// Four modules each do a part of that:
// - `packing` squeezes a position into 32 bits, so that 16 pairs can be compared at once. Packed
//   positions can make two robots seem near, so the real ones have the last word.
// - `strips` sorts the robots into one list, in which any two that may be near are close together.
//   It leaves some slack for robots to move, so one order lasts for several ticks.
// - `anchors` remembers where each robot was at that sort. One that has moved past the slack, or is
//   new, is a stray, and its place in the order can't be trusted.
// - `tiles` compares each entry of the list with the next few, by their packed positions. It
//   remembers which were near, so a pair that was already near in the last tick is passed over.
//
// A tick begins with `survey`, which packs the positions and finds the strays. `list_far` then
// finds the open pairs that are clear. `list_meetings` runs the tiles, compares each stray with the
// whole fleet, and sorts again if the order is wearing out. `finish` lets the next tick rely on it.

part proofs/search

import cpu/simd512
import ./anchors { Anchors, Survey }
import ./geometry { Distance, Position, are_within, is_in_square, is_within }
import ./packing { Packing, bits_where, squared_gap }
import ./pairs { Pair, Pairs }
import ./robots { Capacity, Fleet, Robot, block_size, bits_of }
import ./strips { Strips, are_ghosts, is_their_meeting, robot_of }
import ./tiles { Group, Hit, Hits, Tiles, first_tile, group_size, hits_per_batch, is_gap_within }

const batch_size = 128

// Sorting takes about as long as comparing this many strays with the whole fleet.
const scans_per_sort = 100

// The order is renewed ahead of time if more robots than this are about to stray.
const max_leaving = 8

// Removed robots stay in the order, in case their numbers come back, but for no more ticks than
// this. How many they are doesn't matter, since a few that were in a crowd can have most of the
// tiles.
const max_shrunken_ticks = 64

// In a fleet no larger than this, it's quicker to compare every two robots.
const max_handful = 6

pub type Grid {
  pub readonly near: Distance,
  // This is always max_handful, except in grid.tests, which lowers it to have small fleets sorted.
  handful: Size,
  packing: Packing,
  anchors: Anchors,
  // These two are only public so that a test in encounters.tests can count a tick's work.
  pub readonly strips: Strips,
  pub readonly tiles: Tiles,
  // Whether list_meetings has left the order and the tiles fit for the next tick.
  is_reusable: Bool,
  // Whether that's so, and its tick got to its end. If not, the next one starts over.
  pub readonly is_current: Bool,
  // How many times a robot that's adrift has been compared with the fleet, since the last sort.
  scans: Size,
  // How many robots were sorted then.
  sorted_robots: Size,
  // How many ticks since then have had fewer robots than that.
  shrunken_ticks: Size,
}
  claim @strips.reach == @near + 2 * @anchors.slack, @near + 4 * @anchors.slack <= @packing.range()

pub data TooManyPairs {}

pub type Meeting = (Robot, Robot)

// Near pairs are looked up in batches, so that the index can be fetched for many of them at a time.
type Batch {
  pairs: [Meeting; batch_size] = [(0, 0); batch_size],
  size: Size = 0,
  // How many of the pairs so far weren't open, and so are in the caller's list.
  listed: Size = 0,
  // How many more near pairs of ghosts there can be, if there aren't too many pairs.
  ghost_pairs_left: Int,
}

pub fn Grid.new(near: Distance, max_robots: Capacity, max_pairs: Capacity) -> Grid {
  claim result.near == near, not result.is_current, result.fits(Fleet.new(max_robots))

  slack = slack_for(near)
  Grid {
    near,
    handful: max_handful,
    packing: Packing.new(near),
    anchors: Anchors.new(u32(slack), max_robots),
    strips: Strips.new(near + 2 * slack, max_robots),
    tiles: Tiles.new(max_robots, max_pairs),
    is_reusable: false,
    is_current: false,
    scans: 0,
    sorted_robots: 0,
    shrunken_ticks: 0,
  }
}

// Tunes the grid as a new one would be for `near`, in the room that it has. The next tick relies on
// nothing from earlier ones.
pub fn Grid.start_over(edit self, near: Distance) {
  claim @near == near, not @is_current

  slack = slack_for(near)
  @near = near
  @packing = Packing.new(near)
  @anchors.set_slack(u32(slack))
  @strips.set_reach(near + 2 * slack)
  @is_current = false
}

// More slack means fewer sorts and more comparisons. No reach is wider than the floor.
fn slack_for(near: Distance) -> Int { min(near * 3 / 4, (Int(u32.max_value()) - near) / 2) }

// Call this once the robot has left the fleet.
pub fn Grid.note_removal(edit self, fleet: Fleet, robot: Robot) {
  claim @has_dropped(old self, fleet, robot)

  @anchors.note_removal(fleet, robot)
}

// Begins a tick. The next two functions take what this returns, and the same positions.
pub fn Grid.survey(edit self, fleet: Fleet, positions: [Position]) -> Survey {
  proved require @fits(fleet), fleet.is_below(positions.size)
  proved require not @is_current or @is_listed()
  claim @fits(fleet),
    not @is_current,
    @has_surveyed(old self, result, fleet, positions),
    @is_surveyed(result, fleet, positions)

  was_current = replace(edit @is_current, false)
  if fleet.size <= @handful { return Survey { starts_over: true } }
  survey = @anchors.survey(fleet, positions, @packing)
  Survey { ..survey, starts_over: survey.starts_over or not was_current }
}

// Lists the place of each pair that's farther apart than `clear`, in order, and returns how many
// there are. Unless the survey starts over, they all have to have been within it in the last tick.
// `places` needs room for one more than all the pairs.
pub fn Grid.list_far(
  self,
  survey: Survey,
  open: Pairs,
  positions: [Position],
  clear: Distance,
  edit places: [u32],
) -> Size {
  proved require open.is_valid(), @can_judge(survey, open, positions, clear)
  claim result <= places.size, open.are_places_in_order(places[..result])
  claim every place in places[..result] { is_apart(open.all()[place], positions, clear) }
  claim every place, pair in open.all() {
    if is_apart(pair, positions, clear) { places[..result].has(u32(place)) }
  }

  // Packed positions can only be trusted for pairs that can't have got far apart in one tick.
  farthest = clear + 4 * Int(@anchors.slack)
  var count = 0
  if survey.starts_over or survey.has_jumps or farthest > @packing.range() {
    for place, pair in open.all() {
      invariant every listed in places[..count] {
        listed < place and is_apart(open.all()[listed], positions, clear)
      }

      invariant every earlier in 0..place {
        if is_apart(open.all()[earlier], positions, clear) { places[..count].has(u32(earlier)) }
      }

      if is_far(pair, positions, clear) {
        places[count] = u32(place)
        count += 1
      }
    }
  } else {
    suspects = open.list_over(@packing.limits(clear).certain, @anchors.packed, edit places)
    spec over = places[..suspects]

    // A pair that's clear can't be hidden by a packed gap that has wrapped around.
    prove every place, pair in open.all() {
      if is_apart(pair, positions, clear) { over.has(u32(place)) }
    }

    for at in 0..suspects {
      invariant count <= at,
        places[at..suspects] == over[at..],
        open.are_places_in_order(places[..count])
      invariant every listed in places[..count] {
        listed <= over[at - 1] and is_apart(open.all()[listed], positions, clear)
      }

      invariant every earlier in over[..at] {
        if is_apart(open.all()[earlier], positions, clear) { places[..count].has(earlier) }
      }

      if is_far(open.all()[places[at]], positions, clear) {
        places[count] = places[at]
        count += 1
      }
    }
  }

  count
}

inline fn is_far(pair: Pair, positions: [Position], clear: Distance) -> Bool {
  claim result == is_apart(pair, positions, clear)

  not is_within(positions[pair.leader], positions[pair.yielder], clear)
}

// Lists the robots that are within `near` of each other and have no open pair, each two once, and
// returns how many there are.
//
// It fails if `meetings` is too short. It may also fail if more are near than `open` has room for,
// since a huge crowd's ghosts can come first, and they add no meeting however long they take.
pub fn Grid.list_meetings(
  edit self,
  survey: Survey,
  fleet: Fleet,
  positions: [Position],
  open: Pairs,
  edit meetings: [Meeting],
) -> Size fails TooManyPairs {
  proved require open.is_valid()
  proved require @fits(fleet),
    fleet.is_below(positions.size),
    @is_surveyed(survey, fleet, positions)
  proved require survey.starts_over or @knows_only_open(positions, open)
  claim @fits(fleet), @is_current == old @is_current
  claim if succeeds { @is_ready(fleet, positions) }
  claim if succeeds {
    result <= meetings.size and are_the_new(meetings[..result], fleet, positions, @near, open)
  }

  @is_reusable = false
  if fleet.size <= @handful {
    return compare_all(fleet, positions, @near, open, edit meetings)
  }

  if survey.starts_over {
    @sort(fleet, positions)
    @tiles.forget()
  } else {
    @tiles.load(@strips, @anchors.packed)
  }

  var batch = Batch { ghost_pairs_left: open.capacity() }
  fits = @tiles.are_complete()
  @search_strips(fleet, positions, edit batch, open, edit meetings)
  @scan_strays(fleet, positions, edit batch, open, edit meetings)
  batch.flush(open, edit meetings)
  prove are_the_new(meetings[..batch.listed], fleet, positions, @near, open)
  @is_reusable = fits
  if survey.starts_over { return batch.listed }

  // This is the cheap time to sort, since every pair that's near is known to have been reported.
  @scans += survey.adrift
  @shrunken_ticks += Int(fleet.size < @sorted_robots)
  if survey.leaving > max_leaving
      or @scans > scans_per_sort
      or @shrunken_ticks >= max_shrunken_ticks {
    @sort(fleet, positions)
    @tiles.remember(@packing.limits(@near))
    proof @knowledge_is_true(fleet, positions, @packing.limits(@near).certain)
    @is_reusable = @tiles.are_complete()
  }

  batch.listed
}

// Ends a tick, once its pairs have been opened and closed. The next one may then rely on it.
pub fn Grid.finish(edit self) { @is_current = @is_reusable }

fn compare_all(
  fleet: Fleet,
  positions: [Position],
  near: Distance,
  open: Pairs,
  edit meetings: [Meeting],
) -> Size fails TooManyPairs {
  proved require open.is_valid()
  claim if succeeds {
    result <= meetings.size and are_the_new(meetings[..result], fleet, positions, near, open)
  }

  var robots = [u32(0); max_handful]
  var pairs = [(u32(0), u32(0)); max_handful * (max_handful - 1) / 2], size = 0
  count = fleet.list(edit robots)
  for later in 0..count {
    invariant size <= pairs.size,
      every (a, b) in pairs[..size] { are_near(fleet, positions, a, b, near) }
    invariant every j in 0..later {
      has_compared(pairs[..size], robots[..j], robots[j], positions, near)
    }

    for earlier in 0..later {
      invariant every j in 0..later {
        has_compared(pairs[..size], robots[..j], robots[j], positions, near)
      }

      invariant has_compared(pairs[..size], robots[..earlier], robots[later], positions, near)

      (a, b) = (robots[earlier], robots[later])
      pairs[size] = (a, b)
      size += Int(is_within(positions[a], positions[b], near))
    }
  }

  list_unopened(pairs[..size], open, edit meetings, 0)
}

fn Grid.sort(edit self, fleet: Fleet, positions: [Position]) {
  proved require @fits(fleet), fleet.is_below(positions.size), @has_packed_all(fleet, positions)
  claim @fits(fleet), @is_placed(fleet, positions), @is_ordered()
  claim @tiles.covers_from(first_tile, @strips), @tiles.has_loaded(@strips, @anchors.packed)

  @anchors.reset(fleet, positions)
  @strips.sort(fleet, @anchors.points, edit @tiles.sorted)
  @tiles.list(@strips)
  @tiles.load(@strips, @anchors.packed)
  (@scans, @sorted_robots, @shrunken_ticks) = (0, fleet.size, 0)
}

// Adds the meetings of robots that aren't strays. A crowd may need several lists of tiles.
fn Grid.search_strips(
  edit self,
  fleet: Fleet,
  positions: [Position],
  edit batch: Batch,
  open: Pairs,
  edit meetings: [Meeting],
) fails TooManyPairs {
  proved require open.is_valid(), batch.is_sound(meetings, fleet, positions, @near, open)
  proved require @is_placed(fleet, positions), @is_ordered(), @knows_only_open(positions, open)
  proved require @tiles.covers_from(first_tile, @strips),
    @tiles.has_loaded(@strips, @anchors.packed)
  claim if succeeds { batch.is_sound(meetings, fleet, positions, @near, open) }
  claim if succeeds { @has_found_steady(batch, meetings, open, fleet, positions) }
  claim if succeeds and (old @tiles).rest is none {
    @tiles.rest is none and @tiles.covers_from(first_tile, @strips) and @knows_only_near(positions)
  }

  spec var first = first_tile
  loop {
    invariant batch.is_sound(meetings, fleet, positions, @near, open),
      @knows_only_open(positions, open)
    invariant @tiles.covers_from(first, @strips), @tiles.has_loaded(@strips, @anchors.packed)
    invariant if (old @tiles).rest is none { first == first_tile and @tiles.rest is none }
    invariant every at: u32 {
      every ahead: u32 {
        if @strips.looks_from(at, ahead) and first.is_after(at, ahead) {
          @has_tried(at, ahead, batch, meetings, open, positions)
        }
      }
    }

    @compare_tiles(fleet, positions, edit batch, open, edit meetings)
    if @tiles.are_complete() { break }
    spec first = @tiles.rest else first
    @tiles.list_more(@strips)
    @tiles.forget()
  }

  proof @strips_miss_nothing(batch, meetings, open, fleet, positions)
  proof @knowledge_is_true(fleet, positions, @packing.limits(@near).certain)
}

// Adds the meetings among the pairs that the tiles cover, apart from those that they knew of.
simd fn Grid.compare_tiles(
  edit self,
  fleet: Fleet,
  positions: [Position],
  edit batch: Batch,
  open: Pairs,
  edit meetings: [Meeting],
) fails TooManyPairs {
  proved require open.is_valid(), batch.is_sound(meetings, fleet, positions, @near, open)
  proved require @is_placed(fleet, positions),
    @tiles.has_loaded(@strips, @anchors.packed),
    @knows_only_open(positions, open)
  claim if succeeds {
    batch.is_sound(meetings, fleet, positions, @near, open)
      and batch.keeps(meetings, old batch, old meetings, open)
  }

  claim if succeeds {
    @tiles.has_list_of(old @tiles) and @tiles.knows_only_within(@packing.limits(@near).certain)
  }

  claim if succeeds {
    every at: u32 {
      every ahead: u32 {
        if @tiles.covers(at, ahead) { @has_tried(at, ahead, batch, meetings, open, positions) }
      }
    }
  }

  simd512.enable()
  limits = @packing.limits(@near)
  spec before = @tiles
  var group = Group.new(), hits = Hits.new()
  for turn in 0..@tiles.size.ceil_div(group_size) {
    invariant batch.is_sound(meetings, fleet, positions, @near, open),
      batch.keeps(meetings, old batch, old meetings, open)
    invariant @tiles.has_list_of(before),
      @tiles.has_compared(before, turn * group_size, limits.certain)
    invariant @has_heard(
      before,
      turn * group_size,
      limits.possible,
      hits,
      batch,
      meetings,
      open,
      positions,
    )

    start = turn * group_size
    changed = @tiles.compare_group(start, limits, edit group)
    prove every number in start..start + group_size {
      every bit in 0..64 {
        if before.is_hit(number, bit, limits.possible) {
          has_bit(changed, number - start) and has_bit(group.fresh[number - start], bit)
        }
      }
    }

    for k in bits_of(changed) {
      invariant @has_heard(
        before,
        start + _rest.position(),
        limits.possible,
        hits,
        batch,
        meetings,
        open,
        positions,
      )

      @tiles.add_hits(start + k, group.fresh[k], edit hits)
      prove @has_heard(
        before,
        start + k + 1,
        limits.possible,
        hits,
        batch,
        meetings,
        open,
        positions,
      )
      if hits.size >= hits_per_batch {
        @confirm(hits.all(), fleet, positions, edit batch, open, edit meetings)
        hits.clear()
      }
    }
  }

  @confirm(hits.all(), fleet, positions, edit batch, open, edit meetings)
  proof @tiles.bits_tell_all(before, limits.certain)
  prove every at: u32 {
    every ahead: u32 {
      if @tiles.covers(at, ahead) { @has_tried(at, ahead, batch, meetings, open, positions) }
    }
  } by {
    @wanted_is_possible(at, ahead, fleet, positions)
    before.hits_are_news(at, ahead, limits.possible)
  }
}

// Adds the hits that are true meetings of two robots that aren't strays.
fn Grid.confirm(
  self,
  hits: [Hit],
  fleet: Fleet,
  positions: [Position],
  edit batch: Batch,
  open: Pairs,
  edit meetings: [Meeting],
) fails TooManyPairs {
  proved require open.is_valid(), batch.is_sound(meetings, fleet, positions, @near, open)
  proved require every robot: Robot { fleet.has(robot) or not @anchors.of(robot).is_steady }
  claim if succeeds {
    batch.is_sound(meetings, fleet, positions, @near, open)
      and batch.keeps(meetings, old batch, old meetings, open)
  }

  claim if succeeds {
    every (at, ahead) in hits { @has_tried(at, ahead, batch, meetings, open, positions) }
  }

  for (at, ahead) in hits {
    invariant batch.is_sound(meetings, fleet, positions, @near, open),
      batch.keeps(meetings, old batch, old meetings, open)

    if ahead >= @strips.size { continue }
    (first, second) = (@strips.entries[at], @strips.entries[ahead])
    (a, b) = (robot_of(first), robot_of(second))
    if not (@anchors.is_steady(a) & @anchors.is_steady(b)) { continue }
    is_near = is_within(positions[a], positions[b], @near)
    batch.add_if(is_near & is_their_meeting(first, second), a, b, open, edit meetings)
    batch.ghost_pairs_left -= Int(is_near & are_ghosts(first, second))
  }

  if batch.ghost_pairs_left < 0 { fail TooManyPairs {} }
}

fn Grid.scan_strays(
  self,
  fleet: Fleet,
  positions: [Position],
  edit batch: Batch,
  open: Pairs,
  edit meetings: [Meeting],
) fails TooManyPairs {
  proved require open.is_valid(), batch.is_sound(meetings, fleet, positions, @near, open)
  proved require @is_placed(fleet, positions),
    @has_found_steady(batch, meetings, open, fleet, positions)
  claim if succeeds { batch.is_sound(meetings, fleet, positions, @near, open) }
  claim if succeeds {
    every a: Robot {
      every b: Robot {
        if a != b and are_near(fleet, positions, a, b, @near) { batch.covers(meetings, open, a, b) }
      }
    }
  }

  for done, stray in @anchors.strays() {
    invariant batch.is_sound(meetings, fleet, positions, @near, open),
      batch.keeps(meetings, old batch, old meetings, open)
    invariant every earlier in @anchors.strays()[..done] {
      every other: Robot {
        @has_scanned(earlier, other, batch, meetings, open, fleet, positions)
      }
    }

    @scan(stray, fleet, positions, edit batch, open, edit meetings)
  }
}

// Compares a stray with the whole fleet. Of two strays, the lower number reports the pair.
simd fn Grid.scan(
  self,
  stray: Robot,
  fleet: Fleet,
  positions: [Position],
  edit batch: Batch,
  open: Pairs,
  edit meetings: [Meeting],
) fails TooManyPairs {
  proved require open.is_valid(), batch.is_sound(meetings, fleet, positions, @near, open)
  proved require fleet.has(stray), @has_packed_all(fleet, positions)
  claim if succeeds {
    batch.is_sound(meetings, fleet, positions, @near, open)
      and batch.keeps(meetings, old batch, old meetings, open)
  }

  claim if succeeds {
    every other: Robot {
      @has_scanned(stray, other, batch, meetings, open, fleet, positions)
    }
  }

  simd512.enable()
  here = @anchors.packed[stray]
  possible = @packing.limits(@near).possible
  for turn, block in fleet.blocks() {
    invariant every other: Robot {
      if fleet.is_before(other, turn) {
        @has_scanned(stray, other, batch, meetings, open, fleet, positions)
      }
    }

    row = @anchors.packed.chunk(block, block_size)
    hits = bits_where(k => squared_gap(here, row[k]) <= possible) & fleet.bits[block]
    prove every other: Robot {
      if other / block_size == block and are_near(fleet, positions, stray, other, @near) {
        has_bit(hits, other % block_size)
      }
    }

    for k in bits_of(hits) {
      invariant batch.is_sound(meetings, fleet, positions, @near, open),
        batch.keeps(meetings, old batch, old meetings, open)
      invariant every other: Robot {
        if fleet.is_before_lane(other, turn, _rest.position()) {
          @has_scanned(stray, other, batch, meetings, open, fleet, positions)
        }
      }

      other = u32(Int(block) * block_size + k)
      is_near = is_within(positions[stray], positions[other], @near)
      batch.add_if(
        is_near & (@anchors.is_steady(other) | (stray < other)),
        stray,
        other,
        open,
        edit meetings,
      )
    }
  }
}

inline fn Batch.add_if(
  edit self,
  is_wanted: Bool,
  a: Robot,
  b: Robot,
  open: Pairs,
  edit meetings: [Meeting],
) fails TooManyPairs {
  proved require open.is_valid(), @is_in_order(meetings, open)
  claim if succeeds {
    @is_in_order(meetings, open) and @keeps(meetings, old self, old meetings, open)
  }

  claim if succeeds and is_wanted { @covers(meetings, open, a, b) }
  claim if succeeds {
    every c: Robot {
      every d: Robot {
        if @has(meetings, c, d) {
          (old self).has(old meetings, c, d) or (is_wanted and c == a and d == b)
        }
      }
    }
  }

  @pairs[@size] = (a, b)
  @size += Int(is_wanted)
  if @size == batch_size { @flush(open, edit meetings) }
}

fn Batch.flush(edit self, open: Pairs, edit meetings: [Meeting]) fails TooManyPairs {
  proved require open.is_valid(), @is_in_order(meetings, open)
  claim if succeeds { @size == 0 and @is_in_order(meetings, open) }
  claim if succeeds {
    every a: Robot {
      every b: Robot {
        @has(meetings, a, b) == ((old self).has(old meetings, a, b) and not open.has(a, b))
      }
    }
  }

  @listed = list_unopened(@pairs[..@size], open, edit meetings, @listed)
  @size = 0
}

// Adds the pairs that aren't open after the first `start` meetings, and returns the new number.
inline fn list_unopened(
  pairs: [Meeting],
  open: Pairs,
  edit meetings: [Meeting],
  start: Size,
) -> Size fails TooManyPairs {
  proved require open.is_valid(), start <= meetings.size
  claim if succeeds {
    start <= result <= meetings.size and meetings[..start] == (old meetings)[..start]
  }

  claim if succeeds { are_unopened(meetings[start..result], pairs, open) }

  var count = start
  for (a, b) in pairs { open.prefetch(a, b) }
  for at, (a, b) in pairs {
    invariant are_unopened(meetings[start..count], pairs[..at], open)

    if open.place_of(a, b) is not none { continue }
    if count == meetings.size { fail TooManyPairs {} }
    meetings[count] = (a, b)
    count += 1
  }

  count
}

// The claims above are written in these terms.

pub spec fn Grid.fits(self, fleet: Fleet) -> Bool { @anchors.fits(fleet) }

// What the next tick relies on, unless it starts over.
pub spec fn Grid.tracks(self, open: Pairs, clear: Int) -> Bool {
  not @is_current or @agrees_with(open, clear)
}

spec fn Grid.agrees_with(self, open: Pairs, clear: Int) -> Bool {
  @has_anchors_for(open, clear) and @is_listed() and every at: u32 {
    every ahead: u32 {
      if @passes_over(at, ahead) { open.has(@robot_at(at), @robot_at(ahead)) }
    }
  }
}

pub spec fn Grid.has_dropped(self, before: Grid, fleet: Fleet, robot: Robot) -> Bool {
  identical(self, Grid { ..before, anchors: @anchors })
    and @anchors.has_dropped(before.anchors, fleet, robot)
}

// Each pair's robots were in the last tick, and their anchors aren't much farther apart than
// `clear`.
spec fn Grid.has_anchors_for(self, open: Pairs, clear: Int) -> Bool {
  every pair in open.all() {
    @anchors.of(pair.leader).is_seen
      and @anchors.of(pair.yielder).is_seen
      and @are_anchored_within(pair.leader, pair.yielder, clear + 2 * @anchors.slack)
  }
}

pub spec fn Grid.has_surveyed(
  self,
  before: Grid,
  survey: Survey,
  fleet: Fleet,
  positions: [Position],
) -> Bool {
  survey.starts_over
    or (before.is_current
      and (every robot: Robot {
        @anchors.has_surveyed(
          before.anchors,
          robot,
          fleet.has(robot),
          positions.get(robot),
          @packing,
          survey,
        )
      })
      and every at: u32 {
        every ahead: u32 {
          if @tiles.knows(at, ahead) and @is_wanted(at, ahead, positions) {
            before.passes_over(at, ahead)
          }
        }
      })
}

pub spec fn Grid.is_surveyed(self, survey: Survey, fleet: Fleet, positions: [Position]) -> Bool {
  fleet.size <= @handful
    or (@has_packed_all(fleet, positions)
      and (survey.starts_over or (@is_placed(fleet, positions) and @is_listed())))
}

// Whether the packed positions can tell which pairs are clear, if the survey says that they can.
pub spec fn Grid.can_judge(
  self,
  survey: Survey,
  open: Pairs,
  positions: [Position],
  clear: Int,
) -> Bool {
  survey.starts_over or survey.has_jumps or every pair in open.all() {
    @has_packed(pair.leader, positions)
      and @has_packed(pair.yielder, positions)
      and is_in_square(positions[pair.leader], positions[pair.yielder], clear + 4 * @anchors.slack)
  }
}

spec fn Grid.has_packed(self, robot: Robot, positions: [Position]) -> Bool {
  robot < positions.size
    and robot < @anchors.packed.size
    and @anchors.packed[robot] == @packing.packed(positions[robot])
}

pub spec fn Grid.is_ready(self, fleet: Fleet, positions: [Position]) -> Bool {
  not @is_reusable
    or (@is_placed(fleet, positions) and @is_listed() and @knows_only_near(positions))
}

pub spec fn are_near(fleet: Fleet, positions: [Position], a: Robot, b: Robot, near: Int) -> Bool {
  fleet.has(a) and fleet.has(b) and are_within(positions, a, b, near)
}

pub spec fn is_apart(pair: Pair, positions: [Position], clear: Int) -> Bool {
  not are_within(positions, pair.leader, pair.yielder, clear)
}

pub spec fn has_every_near_pair(
  open: Pairs,
  fleet: Fleet,
  positions: [Position],
  near: Int,
) -> Bool {
  every a: Robot {
    every b: Robot {
      if a != b and are_near(fleet, positions, a, b, near) { open.has(a, b) }
    }
  }
}

// Whether the meetings are just the robots that are near each other, and have no open pair.
pub spec fn are_the_new(
  meetings: [Meeting],
  fleet: Fleet,
  positions: [Position],
  near: Int,
  open: Pairs,
) -> Bool {
  (every (a, b) in meetings {
    are_near(fleet, positions, a, b, near) and not open.has(a, b)
  })
    and every a: Robot {
      every b: Robot {
        if a != b and are_near(fleet, positions, a, b, near) {
          open.has(a, b) or meetings.has((a, b)) or meetings.has((b, a))
        }
      }
    }
}
