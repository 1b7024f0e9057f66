// Compares each entry of the strips with the next few, and remembers which were near.
//
// A tile compares a row of 16 entries with four later rows, each one entry further along than the
// last, and gives a bit for each pair. Most rows need one or two tiles, and a row in a crowd more.

import masks
import cpu/simd
import cpu/simd512
import ./packing { Limits, Packed, lanes, squared_gap }
import ./robots { Capacity, bits_of }
import ./room { room_for_numbers }
import ./strips { Strips, robot_of, room_for_entries }

const steps = 4
const tile_bytes = steps * lanes / 8

// Tiles are compared this many at a time, and the list of bits has room for a whole last group.
const group_size = 64

const batch_size = 128

// Bit 16 * step + lane is for the entries at row + lane and ahead + step + lane.
type Tile { row: u32, ahead: u32 }

const first_tile = Tile { row: 0, ahead: 1 }

pub type Tiles {
  // Each entry's packed position.
  pub sorted: List<Packed>,
  tiles: List<Tile>,
  size: Size,
  // Where the list stopped, if a crowd needs more tiles than it has room for.
  rest: Tile?,
  // The bits of the pairs that were near at the last look. They're kept as bytes, so that they can
  // be written 16 at a time and read 64 at a time.
  known: List<u8>,
}

pub fn Tiles.new(max_robots: Capacity, max_pairs: Capacity) -> Tiles {
  capacity = ((max_robots + max_pairs) / 2 + 1).round_up(group_size)
  Tiles {
    sorted: room_for_numbers(room_for_entries(max_robots)),
    tiles: List.filled(capacity, Tile { row: 0, ahead: 0 }),
    size: 0,
    rest: none,
    known: List.filled(capacity * tile_bytes, u8(0)),
  }
}

// Whether the list goes on to the end of the strips.
pub fn Tiles.are_complete(self) -> Bool { @rest is none }

pub fn Tiles.list(edit self, strips: Strips) { @list_from(first_tile, strips) }

// Replaces the list by the tiles that it had no room for.
pub fn Tiles.list_more(edit self, strips: Strips) {
  @list_from(@rest else panic("the list is incomplete"), strips)
}

fn Tiles.list_from(edit self, first: Tile, strips: Strips) {
  var size = 0, skipped = Int(first.ahead) - first.row - 1
  @rest = none
  for row in Int(first.row)..strips.size by lanes {
    for ahead in row + 1 + skipped..row + 1 + strips.depths[row / lanes] by steps {
      tile = Tile { row: u32(row), ahead: u32(ahead) }
      if size == @tiles.size {
        (@size, @rest) = (size, tile)
        return
      }

      @tiles[size] = tile
      size += 1
    }

    skipped = 0
  }

  @size = size
}

// Puts a tick's positions in the entries' order.
pub fn Tiles.load(edit self, strips: Strips, packed: [Packed]) {
  gather(strips.entries, packed, edit @sorted[..strips.rows() * lanes])
}

simd fn gather(entries: [u32], packed: [Packed], edit sorted: [Packed]) {
  require packed.size <= 1 << 30

  simd512.enable()
  simd.enable_gathers()
  for row in 0..sorted.size / lanes {
    from = entries.chunk(row, lanes)
    edit to = sorted.chunk(row, lanes)
    var robots = [u32(0); lanes], found = [u32(0); lanes]
    for k in 0..lanes { robots[k] = robot_of(from[k]) }
    for k in 0..lanes { found[k] = packed[robots[k]] }
    for k in 0..lanes { to[k] = found[k] }
  }
}

pub fn Tiles.forget(edit self) { @known[..@size * tile_bytes].fill(0) }

// Notes the pairs that are near now, without reporting them.
pub fn Tiles.remember(edit self, limits: Limits) {
  compare(@tiles[..@size], @sorted, limits.certain, edit @known[..@size * tile_bytes])
}

// Gives visit the places of the pairs of entries that may be near, and weren't known to be. The
// second of a pair may be past the last entry.
pub simd fn Tiles.each_new_batch<E>(edit self, limits: Limits, visit: fn([(u32, u32)]) fails E)
    fails E {
  simd512.enable()
  var possible = [u8(0); group_size * tile_bytes], new = [u64(0); group_size]
  var batch = [(u32(0), u32(0)); batch_size + 64], size = 0
  for start in 0..@size by group_size {
    group = @tiles[start..min(start + group_size, @size)]
    edit known = @known[start * tile_bytes..(start + group_size) * tile_bytes]
    compare(group, @sorted, limits.possible, edit possible[..group.size * tile_bytes])
    for k in 0..group_size {
      new[k] = possible.load_le64(k * tile_bytes) & ~known.load_le64(k * tile_bytes)
    }

    if limits.certain == limits.possible {
      known.copy_from(possible)
    } else {
      compare(group, @sorted, limits.certain, edit known[..group.size * tile_bytes])
    }

    for k in bits_of(masks.bitmask_x64(k => new[k] != 0) & (u64.max_value() >> (64 - group.size))) {
      for bit in bits_of(new[k]) {
        lane = u32(bit % lanes)
        batch[size] = (group[k].row + lane, group[k].ahead + u32(bit / lanes) + lane)
        size += 1
      }

      if size >= batch_size {
        visit(batch[..size])
        size = 0
      }
    }
  }

  visit(batch[..size])
}

// Sets the bits of the pairs whose squared gap is within the limit.
simd fn compare(tiles: [Tile], sorted: [Packed], limit: i32, edit bits: [u8]) {
  require bits.size == tiles.size * tile_bytes

  simd512.enable()
  for number, tile in tiles {
    own = sorted[tile.row..Int(tile.row) + lanes]
    others = sorted[tile.ahead..Int(tile.ahead) + lanes + steps - 1]
    for step in 0..steps {
      near = masks.bitmask_x16(k => squared_gap(own[k], others[step + k]) <= limit)
      bits.store_le16(number * tile_bytes + step * 2, near)
    }
  }
}
