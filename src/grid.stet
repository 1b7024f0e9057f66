// Finds the robots that are near each other, without comparing every two.
//
// The robots are sorted into strips, so each only has to be compared with the next few in the list.
// That's done a tile at a time, which compares a row of 16 entries with the same row moved along by
// each of four steps, and gives a bit for each pair.

import masks
import cpu/simd
import cpu/simd512
import ./geometry { Distance, Position, is_within }
import ./packing { Packed, Packing, lanes, squared_gap }
import ./robots { Capacity, Fleet, Robot, block_size, blocks_for, each_bit }
import ./strips { Strips, is_their_meeting, robot_of, room_for_entries }

const tile_steps = 4
const batch_size = 128

const origin = Position { x: 0, y: 0 }

pub type Grid {
  near: Distance,
  packing: Packing,
  // These two are by robots' numbers.
  anchors: List<Position>,
  packed: List<Packed>,
  strips: Strips,
  // Each entry's packed position.
  sorted: List<Packed>,
}

// The pairs in a tile that may be near. Bit 16 * step + lane is for entries row + lane and
// ahead + step + lane.
type Tile { row: u32, ahead: u32, hits: u64 }

pub fn Grid.new(near: Distance, max_robots: Capacity) -> Grid {
  Grid {
    near,
    packing: Packing.new(near),
    anchors: List.filled(blocks_for(max_robots) * block_size, origin),
    packed: List.filled(blocks_for(max_robots) * block_size, u32(0)),
    strips: Strips.new(near, max_robots),
    sorted: List.filled(room_for_entries(max_robots), u32(0)),
  }
}

// Gives visit every two of the robots that are within `near` of each other, once. They come in
// batches, so that visit can fetch what it needs for many of them at a time.
pub fn Grid.each_near_batch<E>(
  edit self,
  fleet: Fleet,
  positions: [Position],
  visit: fn([(Robot, Robot)]) fails E,
) fails E {
  @anchor(fleet, positions)
  @strips.sort(fleet, @anchors, edit @sorted)
  gather(@strips.entries, @packed, edit @sorted[..@strips.rows() * lanes])
  @sweep(positions, visit)
}

// Gives visit each of the fleet's blocks, with a position for every number in it.
inline fn each_block(fleet: Fleet, positions: [Position], visit: fn(Int, [Position])) {
  var padded = [origin; block_size]
  for block in fleet.blocks() {
    start = Int(block) * block_size
    if start + block_size <= positions.size {
      visit(block, positions[start..start + block_size])
    } else {
      padded[..positions.size - start].copy_from(positions[start..])
      visit(block, padded)
    }
  }
}

simd fn Grid.anchor(edit self, fleet: Fleet, positions: [Position]) {
  simd512.enable()
  each_block(fleet, positions, (block, row) => {
    edit anchors = @anchors.chunk(block, block_size)
    edit packed = @packed.chunk(block, block_size)
    for k in 0..block_size {
      anchors[k] = row[k]
      packed[k] = @packing.pack(row[k])
    }
  })
}

simd fn gather(entries: [u32], packed: [Packed], edit sorted: [Packed]) {
  require packed.size <= 1 << 30

  simd512.enable()
  simd.enable_gathers()
  for row in 0..sorted.size / lanes {
    from = entries.chunk(row, lanes)
    edit to = sorted.chunk(row, lanes)
    var robots = [u32(0); lanes], found = [u32(0); lanes]
    for k in 0..lanes { robots[k] = robot_of(from[k]) }
    for k in 0..lanes { found[k] = packed[robots[k]] }
    for k in 0..lanes { to[k] = found[k] }
  }
}

simd fn Grid.sweep<E>(self, positions: [Position], visit: fn([(Robot, Robot)]) fails E) fails E {
  simd512.enable()
  limits = @packing.limits(@near)
  var tiles = [Tile { row: 0, ahead: 0, hits: 0 }; batch_size], count = 0
  for number, depth in @strips.depths[..@strips.rows()] {
    row = number * lanes
    own = @sorted[row..row + lanes]
    for ahead in row + 1..row + 1 + depth by tile_steps {
      others = @sorted[ahead..ahead + lanes + tile_steps - 1]
      var hits: u64 = 0
      for step in 0..tile_steps {
        hits |= u64(
          masks.bitmask_x16(k => squared_gap(own[k], others[step + k]) <= limits.possible)
        ) << (step * lanes)
      }

      tiles[count] = Tile { row: u32(row), ahead: u32(ahead), hits }
      count += Int(hits != 0)
      if count == batch_size {
        @report(tiles, positions, visit)
        count = 0
      }
    }
  }

  @report(tiles[..count], positions, visit)
}

fn Grid.report<E>(self, tiles: [Tile], positions: [Position], visit: fn([(Robot, Robot)]) fails E)
    fails E {
  var pairs = [(u32(0), u32(0)); batch_size], count = 0
  for tile in tiles {
    each_bit(tile.hits, bit => {
      ahead = Int(tile.ahead) + bit / lanes + bit % lanes
      if ahead >= @strips.size { return }
      (first, second) = (@strips.entries[Int(tile.row) + bit % lanes], @strips.entries[ahead])
      (a, b) = (robot_of(first), robot_of(second))
      pairs[count] = (a, b)
      count += Int(is_their_meeting(first, second) & is_within(positions[a], positions[b], @near))
      if count == batch_size {
        visit(pairs)
        count = 0
      }
    })
  }

  visit(pairs[..count])
}
