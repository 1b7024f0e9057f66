// Compares each entry of the strips with the next few, and remembers which were near.
//
// A tile compares a row of 16 entries with four later rows, each one entry further along than the
// last, and gives a bit for each pair. Most rows need one or two tiles, and a row in a crowd more.

import masks
import cpu/simd
import cpu/simd512
import ./packing { Limits, Packed, gap_of, gathered, lanes, squared_gap }
import ./robots { Capacity, bits_of }
import ./room { room_for_numbers }
import ./strips { Strips, robot_of, room_for_entries }

const steps = 4
const tile_bytes = steps * lanes / 8

// Tiles are compared this many at a time, and the list of bits has room for a whole last group.
pub const group_size = 64

pub const hits_per_batch = 128

// Bit 16 * step + lane is for the entries at row + lane and ahead + step + lane.
pub type Tile { row: u32, ahead: u32 }

pub const first_tile = Tile { row: 0, ahead: 1 }

pub type Tiles {
  // Each entry's packed position.
  pub sorted: List<Packed>,
  tiles: List<Tile>,
  pub readonly size: Size,
  // Where the list stopped, if a crowd needs more tiles than it has room for.
  pub readonly rest: Tile?,
  // The bits of the pairs that were near at the last look. They're kept as bytes, so that they can
  // be written 16 at a time and read 64 at a time.
  known: List<u8>,
}
  claim @size <= @tiles.size, @known.size == @tiles.size * tile_bytes
  claim if @rest is some(tile) { tile.is_aligned() }

// The places of two entries. The second may be past the last entry.
pub type Hit = (u32, u32)

// There's room for a batch, and for all of the tile that completes it.
pub type Hits {
  list: [Hit; hits_per_batch + 64] = [(0, 0); hits_per_batch + 64],
  pub readonly size: Size = 0,
}
  claim @size <= @list.size

pub inline fn Hits.all(self) -> [Hit] { @list[..@size] }

pub inline fn Hits.clear(edit self) { @size = 0 }

pub inline fn Hits.new() -> Hits { Hits {} }

// The bits of one group of tiles, for the pairs that may be near, and for those that are news.
pub type Group { possible: [u8; group_size * tile_bytes], pub readonly fresh: [u64; group_size] }

pub inline fn Group.new() -> Group {
  Group { possible: [0; group_size * tile_bytes], fresh: [0; group_size] }
}

pub fn Tiles.new(max_robots: Capacity, max_pairs: Capacity) -> Tiles {
  capacity = ((max_robots + max_pairs) / 2 + 1).round_up(group_size)
  Tiles {
    sorted: room_for_numbers(room_for_entries(max_robots)),
    tiles: List.filled(capacity, Tile { row: 0, ahead: 0 }),
    size: 0,
    rest: none,
    known: List.filled(capacity * tile_bytes, u8(0)),
  }
}

// Whether the list goes on to the end of the strips.
pub fn Tiles.are_complete(self) -> Bool { @rest is none }

pub fn Tiles.list(edit self, strips: Strips) {
  claim @covers_from(first_tile, strips)

  @list_from(first_tile, strips)
}

// Replaces the list by the tiles that it had no room for.
pub fn Tiles.list_more(edit self, strips: Strips) {
  claim old @rest is some(first) and @covers_from(first, strips)

  @list_from(@rest else panic("the list is incomplete"), strips)
}

fn Tiles.list_from(edit self, first: Tile, strips: Strips) {
  proved require first.is_aligned()
  claim @covers_from(first, strips)

  (@size, @rest) = (0, none)
  var skipped = Int(first.ahead) - first.row - 1
  for number in Int(first.row) / lanes..strips.rows() {
    row = number * lanes
    var next = row + 1 + skipped
    while next <= row + strips.depths[number] {
      tile = Tile { row: u32(row), ahead: u32(next) }
      if @size == @tiles.size {
        @rest = tile
        return
      }

      @push(tile)
      next += steps
    }

    skipped = 0
  }
}

inline fn Tiles.push(edit self, tile: Tile) {
  claim every at: u32 {
    every ahead: u32 {
      if (old self).covers(at, ahead) or tile.covers(at, ahead) { @covers(at, ahead) }
    }
  }

  @tiles[@size] = tile
  @size += 1
}

// Puts a tick's positions in the entries' order.
pub fn Tiles.load(edit self, strips: Strips, packed: [Packed]) {
  claim @has_loaded(strips, packed)

  gather(strips.entries, packed, edit @sorted[..strips.rows() * lanes])
}

simd fn gather(entries: [u32], packed: [Packed], edit sorted: [Packed]) {
  require packed.size <= 1 << 30
  claim every at in 0..sorted.size / lanes * lanes { is_loaded(sorted, entries, packed, at) }

  simd512.enable()
  simd.enable_gathers()
  for row in 0..sorted.size / lanes {
    from = entries.chunk(row, lanes)
    var robots = [u32(0); lanes]
    for k in 0..lanes { robots[k] = robot_of(from[k]) }
    sorted.chunk(row, lanes).copy_from(gathered(packed, robots))
  }
}

pub fn Tiles.forget(edit self) {
  claim every at: u32 {
    every ahead: u32 { not @knows(at, ahead) }
  }

  @known[..@size * tile_bytes].fill(0)
}

// Notes the pairs that are near now, without reporting them.
pub fn Tiles.remember(edit self, limits: Limits) {
  claim @knows_only_within(limits.certain)

  compare(@tiles[..@size], @sorted, limits.certain, edit @known[..@size * tile_bytes])
}

// Compares the group of tiles from `start`, for the pairs that may be near and weren't known to be.
// It returns a bit for each tile that has any, and notes the pairs that are near now.
pub inline fn Tiles.compare_group(
  edit self,
  start: Size,
  limits: Limits,
  edit group: Group,
) -> u64 {
  require start < @size
  claim every k in 0..64 {
    if has_bit(result, k) { start + k < @size }
  }

  claim every number in 0..@size {
    every bit in 0..64 {
      if start <= number < start + group_size {
        (not (old self).is_hit(number, bit, limits.possible)
            or (has_bit(result, number - start) and has_bit(group.fresh[number - start], bit)))
          and (not @is_known(number, bit) or @is_near(number, bit, limits.certain))
      } else {
        @is_known(number, bit) == (old self).is_known(number, bit)
      }
    }
  }

  tiles = @tiles[start..min(start + group_size, @size)]
  edit known = @known[start * tile_bytes..(start + group_size) * tile_bytes]
  compare(tiles, @sorted, limits.possible, edit group.possible[..tiles.size * tile_bytes])
  subtract(group.possible, known, edit group.fresh)
  if limits.certain == limits.possible {
    known.copy_from(group.possible)
  } else {
    compare(tiles, @sorted, limits.certain, edit known[..tiles.size * tile_bytes])
  }

  masks.bitmask_x64(k => group.fresh[k] != 0) & (u64.max_value() >> (64 - tiles.size))
}

inline fn subtract(possible: [u8], known: [u8], edit fresh: [u64; group_size]) {
  claim every k in 0..group_size {
    every bit in 0..64 {
      has_bit(fresh[k], bit) == (is_set(possible, k, bit) and not is_set(known, k, bit))
    }
  }

  for k in 0..group_size { fresh[k] = bits_at(possible, k) & ~bits_at(known, k) }
}

inline fn bits_at(bytes: [u8], number: Size) -> u64 {
  claim every bit in 0..64 { has_bit(result, bit) == is_set(bytes, number, bit) }

  bytes.load_le64(number * tile_bytes)
}

// Adds the pairs for some of a tile's bits.
pub inline fn Tiles.add_hits(self, number: Size, bits: u64, edit hits: Hits) {
  claim (old hits).all().is_prefix_of(hits.all())
  claim every bit in 0..64 {
    if has_bit(bits, bit) { @has_hit(hits, number, bit) }
  }

  tile = @tiles[number]
  for bit in bits_of(bits) {
    invariant every earlier in 0.._rest.position() {
      if has_bit(bits, earlier) { @has_hit(hits, number, earlier) }
    }

    lane = u32(bit % lanes)
    hits.list[hits.size] = (tile.row + lane, tile.ahead + u32(bit / lanes) + lane)
    hits.size += 1
  }
}

// Sets the bits of the pairs whose squared gap is within the limit.
simd fn compare(tiles: [Tile], sorted: [Packed], limit: i32, edit bits: [u8]) {
  require bits.size == tiles.size * tile_bytes
  claim every number, tile in tiles {
    every bit in 0..64 {
      is_set(bits, number, bit) == tile.is_near(bit, sorted, limit)
    }
  }

  simd512.enable()
  for number, tile in tiles {
    tile.compare(sorted, limit, edit bits.chunk(number, tile_bytes))
  }
}

inline fn Tile.compare(self, sorted: [Packed], limit: i32, edit bits: [u8]) {
  claim every bit in 0..64 { is_set(bits, 0, bit) == @is_near(bit, sorted, limit) }

  own = sorted[@row..Int(@row) + lanes]
  others = sorted[@ahead..Int(@ahead) + lanes + steps - 1]
  for step in 0..steps {
    invariant every bit in 0..step * lanes { is_set(bits, 0, bit) == @is_near(bit, sorted, limit) }

    near = masks.bitmask_x16(k => squared_gap(own[k], others[step + k]) <= limit)

    bits.store_le16(step * 2, near)
  }
}

// The claims above are written in these terms.

// The places of the two entries that a bit is for.
spec fn Tile.places(self, bit: Int) -> (Int, Int) {
  (@row + bit % lanes, @ahead + bit / lanes + bit % lanes)
}

spec fn Tile.is_aligned(self) -> Bool { @row % lanes == 0 and @row < @ahead }

spec fn Tile.covers(self, at: Int, ahead: Int) -> Bool {
  0 <= at - @row < lanes and 0 <= ahead - @ahead - (at - @row) < steps
}

spec fn Tile.bit_for(self, at: Int, ahead: Int) -> Int {
  (ahead - @ahead - (at - @row)) * lanes + at - @row
}

// Whether two entries belong to a tile that's listed before this one.
pub spec fn Tile.is_after(self, at: Int, ahead: Int) -> Bool {
  comes_before(at, ahead, @row, @ahead)
}

spec fn comes_before(at: Int, ahead: Int, row: Int, next: Int) -> Bool {
  at < row or (at < row + lanes and ahead - (at - row) < next)
}

spec fn Tile.is_near(self, bit: Int, sorted: [Packed], limit: Int) -> Bool {
  (at, ahead) = @places(bit)
  is_gap_within(sorted, at, ahead, limit)
}

pub spec fn is_gap_within(sorted: [Packed], at: Int, ahead: Int, limit: Int) -> Bool {
  0 <= at < sorted.size and 0 <= ahead < sorted.size and gap_of(sorted[at], sorted[ahead]) <= limit
}

spec fn is_set(bytes: [u8], number: Int, bit: Int) -> Bool {
  at = number * tile_bytes + bit / 8
  0 <= at < bytes.size and has_bit(bytes[at], bit % 8)
}

spec fn is_loaded(sorted: [Packed], entries: [u32], packed: [Packed], at: Int) -> Bool {
  0 <= at < sorted.size and at < entries.size and packed.get(robot_of(entries[at])) == sorted[at]
}

pub spec fn Tiles.has_loaded(self, strips: Strips, packed: [Packed]) -> Bool {
  every at in 0..strips.size { is_loaded(@sorted, strips.entries, packed, at) }
}

pub spec fn Tiles.covers(self, at: Int, ahead: Int) -> Bool {
  any number in 0..@size { @tiles[number].covers(at, ahead) }
}

// Whether the list has every pair that the strips ask for, from one tile up to where it stopped.
pub spec fn Tiles.covers_from(self, first: Tile, strips: Strips) -> Bool {
  every at: u32 {
    every ahead: u32 {
      if strips.looks_from(at, ahead)
          and not first.is_after(at, ahead)
          and (if @rest is some(end) { end.is_after(at, ahead) }) {
        @covers(at, ahead)
      }
    }
  }
}

pub spec fn Tiles.is_known(self, number: Int, bit: Int) -> Bool { is_set(@known, number, bit) }

pub spec fn Tiles.is_near(self, number: Int, bit: Int, limit: Int) -> Bool {
  0 <= number < @size and @tiles[number].is_near(bit, @sorted, limit)
}

pub spec fn Tiles.is_hit(self, number: Int, bit: Int, limit: Int) -> Bool {
  @is_near(number, bit, limit) and not @is_known(number, bit)
}

pub spec fn Tiles.places(self, number: Int, bit: Int) -> (Int, Int) {
  if 0 <= number < @tiles.size { @tiles[number].places(bit) } else { (0, 0) }
}

pub spec fn Tiles.has_hit(self, hits: Hits, number: Int, bit: Int) -> Bool {
  (at, ahead) = @places(number, bit)
  any hit in hits.all() { hit.0 == at and hit.1 == ahead }
}

pub spec fn Tiles.knows(self, at: Int, ahead: Int) -> Bool {
  any number in 0..@size {
    @tiles[number].covers(at, ahead) and @is_known(number, @tiles[number].bit_for(at, ahead))
  }
}

pub spec fn Tiles.knows_only_within(self, limit: Int) -> Bool {
  every at: u32 {
    every ahead: u32 {
      if @knows(at, ahead) { is_gap_within(@sorted, at, ahead, limit) }
    }
  }
}

// Whether two have the same tiles and positions, whatever they know.
pub spec fn Tiles.has_list_of(self, other: Tiles) -> Bool {
  @tiles == other.tiles and @size == other.size and @rest == other.rest and @sorted == other.sorted
}

// Whether the tiles before `end` know only what's near now, and the rest know what they did.
pub spec fn Tiles.has_compared(self, before: Tiles, end: Int, limit: Int) -> Bool {
  every number in 0..@size {
    every bit in 0..64 {
      if number < end {
        not @is_known(number, bit) or @is_near(number, bit, limit)
      } else {
        @is_known(number, bit) == before.is_known(number, bit)
      }
    }
  }
}

pub proof fn Tiles.bits_tell_all(self, before: Tiles, limit: Int) {
  require @has_compared(before, @size, limit)
  claim @knows_only_within(limit)
}

pub proof fn Tiles.hits_are_news(self, at: Int, ahead: Int, limit: Int) {
  claim if @covers(at, ahead)
      and is_gap_within(@sorted, at, ahead, limit)
      and not @knows(at, ahead) {
    any number in 0..@size {
      any bit in 0..64 {
        @is_hit(number, bit, limit) and @places(number, bit) == (at, ahead)
      }
    }
  }

  prove every number in 0..@size {
    if @tiles[number].covers(at, ahead) {
      @places(number, @tiles[number].bit_for(at, ahead)) == (at, ahead)
    }
  }
}
