// Finds the robots that have come near each other, without comparing every two.
//
// The robots are sorted into strips, so each only has to be compared with the next few in the list.
// That's done a tile at a time, which compares a row of 16 entries with the same row moved along by
// each of four steps, and gives a bit for each pair. The order leaves some slack for robots to
// move, so it lasts for several ticks, and a pair whose bit was set in the last one is passed over.

import masks
import cpu/simd
import cpu/simd512
import ./anchors { Anchors, Survey }
import ./geometry { Distance, Position, is_within }
import ./packing { Limits, Packed, Packing, lanes, squared_gap }
import ./robots { Capacity, Fleet, Robot, block_size, each_bit }
import ./strips { Strips, is_their_meeting, robot_of, room_for_entries }

const tile_steps = 4
const batch_size = 128

// Sorting takes about as long as comparing this many strays with the whole fleet.
const scans_per_sort = 100

// The order is renewed ahead of time if more robots than this are about to stray.
const max_leaving = 8

pub type Grid {
  near: Distance,
  packing: Packing,
  anchors: Anchors,
  strips: Strips,
  // Each entry's packed position.
  sorted: List<Packed>,
  // For each tile, the pairs that were near in the last tick. If there are more tiles than this has
  // room for, the rest report all their pairs in every tick.
  known: List<u64>,
  // Whether the last tick got to its end, so that the order and `known` can be trusted.
  is_current: Bool,
  // How many times a robot that's adrift has been compared with the fleet, since the last sort.
  scans: Size,
}

// The pairs in a tile that may have come near. Bit 16 * step + lane is for the entries at
// row + lane and ahead + step + lane.
type Tile { row: u32, ahead: u32, hits: u64 }

type Batch { pairs: [(Robot, Robot); batch_size] = [(0, 0); batch_size], size: Size = 0 }

pub fn Grid.new(near: Distance, max_robots: Capacity, max_pairs: Capacity) -> Grid {
  slack = near / 2
  Grid {
    near,
    packing: Packing.new(near),
    anchors: Anchors.new(u32(slack), max_robots),
    strips: Strips.new(near + 2 * slack, max_robots),
    sorted: List.filled(room_for_entries(max_robots), u32(0)),
    known: List.filled((max_robots + max_pairs) / 2 + 1, u64(0)),
    is_current: false,
    scans: 0,
  }
}

// Call this once the robot has left the fleet.
pub fn Grid.note_removal(edit self, fleet: Fleet, robot: Robot) {
  @anchors.note_removal(fleet, robot)
}

// Gives visit the robots that are within `near` of each other, each two at most once. It may leave
// out two that were also near in the last call, if that succeeded and neither has been removed
// since. They come in batches, so that visit can fetch what it needs for many of them at a time.
pub fn Grid.each_near_batch<E>(
  edit self,
  fleet: Fleet,
  positions: [Position],
  visit: fn([(Robot, Robot)]) fails E,
) fails E {
  survey = @anchors.survey(fleet, positions, @packing)
  starts_over = not @is_current or survey.has_too_many_strays
  @is_current = false
  if starts_over { @sort(fleet, positions) } else { @gather() }
  var batch = Batch {}
  @sweep(not starts_over, positions, edit batch, visit)
  for stray in @anchors.strays() { @scan(stray, fleet, positions, edit batch, visit) }
  visit(batch.pairs[..batch.size])

  // This is the cheap time to sort, since every pair that's near is known to have been reported.
  if not starts_over {
    @scans += survey.adrift
    if survey.leaving > max_leaving or @scans > scans_per_sort {
      @sort(fleet, positions)
      @remember()
    }
  }

  @is_current = true
}

fn Grid.sort(edit self, fleet: Fleet, positions: [Position]) {
  @anchors.reset(fleet, positions)
  @strips.sort(fleet, @anchors.points, edit @sorted)
  @scans = 0
  @gather()
}

fn Grid.gather(edit self) {
  gather(@strips.entries, @anchors.packed, edit @sorted[..@strips.rows() * lanes])
}

simd fn gather(entries: [u32], packed: [Packed], edit sorted: [Packed]) {
  require packed.size <= 1 << 30

  simd512.enable()
  simd.enable_gathers()
  for row in 0..sorted.size / lanes {
    from = entries.chunk(row, lanes)
    edit to = sorted.chunk(row, lanes)
    var robots = [u32(0); lanes], found = [u32(0); lanes]
    for k in 0..lanes { robots[k] = robot_of(from[k]) }
    for k in 0..lanes { found[k] = packed[robots[k]] }
    for k in 0..lanes { to[k] = found[k] }
  }
}

// Gives visit each tile's number, its first two entries, and the squares of its pairs' gaps.
inline fn each_tile<E>(
  strips: Strips,
  sorted: [Packed],
  visit: fn(Int, Int, Int, [i32; 64]) fails E,
) fails E {
  var number = 0
  for at, depth in strips.depths[..strips.rows()] {
    row = at * lanes
    var own = [u32(0); lanes]
    for k in 0..lanes { own[k] = sorted.chunk(at, lanes)[k] }
    for ahead in row + 1..row + 1 + depth by tile_steps {
      others = sorted[ahead..ahead + lanes + tile_steps - 1]
      var gaps = [i32(0); 64]
      for step in 0..tile_steps {
        for k in 0..lanes {
          gaps[step * lanes + k] = squared_gap(own[k], others[step + k])
        }
      }

      visit(number, row, ahead, gaps)
      number += 1
    }
  }
}

// Notes the pairs that are near now, without reporting them.
simd fn Grid.remember(edit self) {
  simd512.enable()
  certain = @packing.limits(@near).certain
  each_tile(@strips, @sorted, (number, _, _, gaps) => {
    if number < @known.size { @known[number] = masks.bitmask_x64(k => gaps[k] <= certain) }
  })
}

// Finds the new pairs among the robots that aren't strays.
simd fn Grid.sweep<E>(
  edit self,
  trusts_known: Bool,
  positions: [Position],
  edit batch: Batch,
  visit: fn([(Robot, Robot)]) fails E,
) fails E {
  simd512.enable()
  limits = @packing.limits(@near)
  trust = if trusts_known { u64.max_value() } else { 0 }
  var tiles = [Tile { row: 0, ahead: 0, hits: 0 }; batch_size], count = 0
  each_tile(@strips, @sorted, (number, row, ahead, gaps) => {
    var hits = masks.bitmask_x64(k => gaps[k] <= limits.possible)
    if number < @known.size {
      hits &= ~(@known[number] & trust)
      @known[number] = masks.bitmask_x64(k => gaps[k] <= limits.certain)
    }

    tiles[count] = Tile { row: u32(row), ahead: u32(ahead), hits }
    count += Int(hits != 0)
    if count == batch_size {
      report(@strips, @anchors, @near, tiles, positions, edit batch, visit)
      count = 0
    }
  })

  report(@strips, @anchors, @near, tiles[..count], positions, edit batch, visit)
}

fn report<E>(
  strips: Strips,
  anchors: Anchors,
  near: Distance,
  tiles: [Tile],
  positions: [Position],
  edit batch: Batch,
  visit: fn([(Robot, Robot)]) fails E,
) fails E {
  for tile in tiles {
    each_bit(tile.hits, bit => {
      ahead = Int(tile.ahead) + bit / lanes + bit % lanes
      if ahead >= strips.size { return }
      (first, second) = (strips.entries[Int(tile.row) + bit % lanes], strips.entries[ahead])
      (a, b) = (robot_of(first), robot_of(second))
      if not (anchors.is_steady(a) & anchors.is_steady(b)) { return }
      is_near = is_within(positions[a], positions[b], near)
      batch.add_if(is_near & is_their_meeting(first, second), a, b, visit)
    })
  }
}

// Compares a stray with the whole fleet. Of two strays, the lower number reports the pair.
simd fn Grid.scan<E>(
  self,
  stray: Robot,
  fleet: Fleet,
  positions: [Position],
  edit batch: Batch,
  visit: fn([(Robot, Robot)]) fails E,
) fails E {
  simd512.enable()
  here = @anchors.packed[stray]
  possible = @packing.limits(@near).possible
  for block in fleet.blocks() {
    row = @anchors.packed.chunk(block, block_size)
    hits = masks.bitmask_x64(k => squared_gap(here, row[k]) <= possible) & fleet.bits[block]
    each_bit(hits, k => {
      other = u32(Int(block) * block_size + k)
      is_near = is_within(positions[stray], positions[other], @near)
      batch.add_if(is_near & (@anchors.is_steady(other) | (stray < other)), stray, other, visit)
    })
  }
}

inline fn Batch.add_if<E>(
  edit self,
  is_wanted: Bool,
  a: Robot,
  b: Robot,
  visit: fn([(Robot, Robot)]) fails E,
) fails E {
  @pairs[@size] = (a, b)
  @size += Int(is_wanted)
  if @size == batch_size {
    visit(@pairs)
    @size = 0
  }
}
