// Why the counting sort puts every entry in its bucket, and each looks as far as its neighbors.
//
// Both passes go through the same sequence, in which each block has its 64 numbers and then their
// ghosts. An id is a position in that sequence, and its key is its bucket, if it has an entry.

part of strips

const turn_size = 2 * block_size

spec data Progress { keys: List<u32?>, values: List<Entry> = [], starts: List<u32>, at: Int }

spec fn id_of(turn: Int, lane: Int, is_a_ghost: Bool) -> Int {
  turn * turn_size + lane + if is_a_ghost { block_size } else { 0 }
}

// The robot that has an id, and where it is.
spec fn owner_of(fleet: Fleet, positions: [Position], id: Int) -> (Robot, Position)? {
  block = try fleet.blocks().get(id / turn_size)
  robot = try u32.of(Int(block) * block_size + id % block_size)
  if fleet.has(robot) { (robot, try positions.get(robot)) } else { none }
}

spec fn Layout.key_at(self, fleet: Fleet, positions: [Position], id: Int) -> u32? {
  (_, position) = try owner_of(fleet, positions, id)
  @key(position, id % turn_size >= block_size)
}

spec fn Layout.value_at(self, fleet: Fleet, positions: [Position], id: Int) -> Entry {
  (robot, position) = owner_of(fleet, positions, id) else return 0
  @entry(robot, position) ^ if id % turn_size >= block_size { ghost_flags } else { 0 }
}

spec fn Layout.entry(self, robot: Robot, position: Position) -> Entry {
  robot | ((@strip(position, false) & 1) <<% 30)
}

spec fn Layout.keys(self, fleet: Fleet, positions: [Position]) -> [u32?] {
  opaque

  claim result.size == fleet.blocks().size * turn_size
  claim every id, key in result { key == @key_at(fleet, positions, id) }

  range_list(0, fleet.blocks().size * turn_size).map(id => @key_at(fleet, positions, id))
}

spec fn Layout.values(self, fleet: Fleet, positions: [Position]) -> [Entry] {
  opaque

  claim result.size == fleet.blocks().size * turn_size
  claim every id, value in result { value == @value_at(fleet, positions, id) }

  range_list(0, fleet.blocks().size * turn_size).map(id => @value_at(fleet, positions, id))
}

spec fn Layout.is_lane(
  self,
  entry: Entry,
  home: u32,
  below: u32,
  has_ghost: Bool,
  robot: Robot,
  position: Position,
) -> Bool {
  entry == @entry(robot, position)
    and @key(position, false) == home
    and @key(position, true) == if has_ghost { some(below) } else { none }
}

spec fn Layout.is_row(self, row: Row, block: u32, positions: [Position]) -> Bool {
  (block + 1) * block_size <= positions.size and every k in 0..block_size {
    @is_lane(
      row.entries[k],
      row.homes[k],
      row.below[k],
      has_bit(row.ghosts, k),
      block *% block_size +% u32(k),
      positions[block * block_size + k],
    )
  }
}

spec fn has_keys(keys: [u32?], start: Int, wanted: u64, buckets: [u32; block_size]) -> Bool {
  0 <= start <= keys.size - block_size and every id in start..start + block_size {
    keys[id] == if has_bit(wanted, id - start) { some(buckets[id - start]) } else { none }
  }
}

spec fn has_values(
  values: [Entry],
  start: Int,
  wanted: u64,
  entries: [Entry; block_size],
  flags: u32,
) -> Bool {
  0 <= start <= values.size - block_size and every id in start..start + block_size {
    if has_bit(wanted, id - start) { values[id] == entries[id - start] ^ flags }
  }
}

proof fn Layout.row_has_keys(self, fleet: Fleet, positions: [Position], turn: Int, row: Row) {
  require 0 <= turn < fleet.blocks().size, @is_row(row, fleet.blocks()[turn], positions)

  spec present = fleet.bits[fleet.blocks()[turn]]
  spec start = turn * turn_size
  claim has_keys(@keys(fleet, positions), start, present, row.homes)
  claim has_keys(@keys(fleet, positions), start + block_size, present & row.ghosts, row.below)
  claim has_values(@values(fleet, positions), start, present, row.entries, 0)
  claim has_values(
    @values(fleet, positions),
    start + block_size,
    present & row.ghosts,
    row.entries,
    ghost_flags,
  )

  block = fleet.blocks()[turn]
  prove every id in start..start + turn_size {
    owner_of(fleet, positions, id)
      == if has_bit(present, id % block_size) {
        some(
          (
            u32(block * block_size + id % block_size),
            positions[block * block_size + id % block_size],
          )
        )
      } else {
        none
      }
  }
}

// How many of the first few ids are in a bucket.
spec fn tally(keys: [u32?], bucket: Int, end: Int) -> Int {
  claim result >= 0
  decreases end

  if end <= 0 {
    0
  } else {
    tally(keys, bucket, end - 1) + Int(keys.get(end - 1) is some(some(key)) and key == bucket)
  }
}

proof fn tally_steps(keys: [u32?], from: Int, id: Int) {
  require 0 <= from <= id < keys.size, every earlier in from..id { keys[earlier] is none }
  claim every bucket: u32 { tally(keys, bucket, id) == tally(keys, bucket, from) }
  claim every bucket: u32 {
    tally(keys, bucket, id + 1) == tally(keys, bucket, from) + Int(keys[id] == bucket)
  }
}

proof fn tally_of_none(keys: [u32?], bucket: u32, end: Int) {
  require not keys.has(bucket)
  claim tally(keys, bucket, end) == 0
  decreases end

  if end > 0 { tally_of_none(keys, bucket, end - 1) }
}

proof fn tally_grows(keys: [u32?], bucket: u32, id: Int, end: Int) {
  require 0 <= id < end <= keys.size, keys[id] == bucket
  claim tally(keys, bucket, id) < tally(keys, bucket, end)
  decreases end

  if id + 1 < end { tally_grows(keys, bucket, id, end - 1) }
}

spec fn has_counted(counts: [u32], starts: [u32], keys: [u32?], end: Int) -> Bool {
  counts.size == starts.size and every bucket: u32 {
    if bucket < counts.size { counts[bucket] == starts[bucket] + tally(keys, bucket, end) }
  }
}

// Where an id's entry goes.
spec fn slot_of(keys: [u32?], starts: [u32], id: Int) -> Int {
  claim result >= 0

  if keys.get(id) is some(some(bucket)) {
    (starts.get(bucket) else 0) + tally(keys, bucket, id)
  } else {
    0
  }
}

spec fn has_distinct_slots(keys: [u32?], starts: [u32]) -> Bool {
  every later in 0..keys.size {
    every id in 0..later {
      keys[id] is none
        or keys[later] is none
        or slot_of(keys, starts, id) != slot_of(keys, starts, later)
    }
  }
}

spec fn has_placed(
  entries: [Entry],
  buckets: [u32],
  starts: [u32],
  keys: [u32?],
  values: [Entry],
  end: Int,
) -> Bool {
  every id, key in keys {
    if id < end and key is some(bucket) {
      slot = slot_of(keys, starts, id)
      id < values.size and entries.get(slot) == values[id] and buckets.get(slot) == bucket
    }
  }
}

// The list goes from bucket `first` to the end, and then on from the start.
spec fn comes_before(a: Int, b: Int, first: Int) -> Bool {
  if (a >= first) == (b >= first) { a < b } else { a >= first }
}

// Whether each bucket has room for its entries before the next one starts.
spec fn is_laid_out(keys: [u32?], starts: [u32], first: Int, size: Int) -> Bool {
  (every key in keys {
    if key is some(bucket) { bucket < starts.size }
  })
    and every a: u32 {
      if a < starts.size {
        starts[a] + tally(keys, a, keys.size) <= size and every b: u32 {
          if b < starts.size and comes_before(a, b, first) {
            starts[a] + tally(keys, a, keys.size) <= starts[b]
          }
        }
      }
    }
}

proof fn slots_are_in_their_buckets(keys: [u32?], starts: [u32], first: Int, size: Int) {
  require is_laid_out(keys, starts, first, size)
  claim has_distinct_slots(keys, starts),
    every id, key in keys { key is none or slot_of(keys, starts, id) < size }
}

proof fn Layout.keys_are_buckets(
  self,
  reach: Reach,
  low: Position,
  high: Position,
  fleet: Fleet,
  positions: [Position],
) {
  require @is_made_for(reach, low, high), is_around(fleet, positions, low, high)
  claim every key in @keys(fleet, positions) {
    if key is some(bucket) { @is_bucket(bucket) }
  }

  prove every id, key in @keys(fleet, positions) {
    if key is some(bucket) { @is_bucket(bucket) }
  } by {
    if owner_of(fleet, positions, id) is some((_, position)) {
      @has_a_bucket_for(reach, low, high, position, id % turn_size >= block_size)
    }
  }
}

spec fn is_around(fleet: Fleet, positions: [Position], low: Position, high: Position) -> Bool {
  every robot: Robot {
    if fleet.has(robot) {
      robot < positions.size and is_in_box(positions[robot], low, high)
    }
  }
}

spec fn Layout.is_deep_enough(self, depth: u32, ends: [u32], buckets: [u32], at: Int) -> Bool {
  0 <= at < buckets.size and ends.get(@last(buckets[at])) is some(end) and end <= at + 1 + depth
}

spec fn Strips.is_sorted(
  self,
  layout: Layout,
  keys: [u32?],
  values: [Entry],
  starts: [u32],
  first: Int,
  buckets: [u32],
) -> Bool {
  starts.size == layout.buckets
    and layout.buckets <= @ends.size
    and 0 < first <= starts.size
    and (layout.span == 1 or first == starts.size)
    and first <= 1 << 32
    and tally(keys, first - 1, keys.size) == 0
    and (every key in keys {
      if key is some(bucket) { layout.is_bucket(bucket) }
    })
    and is_laid_out(keys, starts, first, @size)
    and has_counted(@ends[..layout.buckets], starts, keys, keys.size)
    and has_placed(@entries, buckets, starts, keys, values, keys.size)
    and every at in 0..@size {
      at / lanes < @depths.size
        and layout.is_deep_enough(@depths[at / lanes], @ends[..layout.buckets], buckets, at)
    }
}

// If one entry's bucket sees another's, whichever comes first in the list looks as far as the
// other.
proof fn Strips.one_looks_at_the_other(
  self,
  layout: Layout,
  keys: [u32?],
  values: [Entry],
  starts: [u32],
  first: Int,
  buckets: [u32],
  a: Int,
  b: Int,
  from: u32,
  to: u32,
) {
  require @is_sorted(layout, keys, values, starts, first, buckets)
  require 0 <= a < keys.size,
    0 <= b < keys.size,
    a != b,
    keys[a] == from,
    keys[b] == to,
    layout.sees(from, to)

  spec at = slot_of(keys, starts, a)
  spec other = slot_of(keys, starts, b)
  claim @looks_from(at, other) or @looks_from(other, at)

  slots_are_in_their_buckets(keys, starts, first, @size)
  tally_grows(keys, from, a, keys.size)
  tally_grows(keys, to, b, keys.size)
}

proof fn Strips.neighbors_meet(
  self,
  layout: Layout,
  low: Position,
  high: Position,
  fleet: Fleet,
  positions: [Position],
  starts: [u32],
  first: Int,
  buckets: [u32],
  a: Robot,
  b: Robot,
) {
  spec keys = layout.keys(fleet, positions)
  spec values = layout.values(fleet, positions)

  require layout.is_made_for(@reach, low, high), is_around(fleet, positions, low, high)
  require @is_sorted(layout, keys, values, starts, first, buckets),
    a != b,
    fleet.has(a),
    fleet.has(b)
  require is_in_square(positions[a], positions[b], @reach), positions[a].x <= positions[b].x

  claim @brings_together(a, b), @brings_together(b, a)

  (here, there) = (positions[a], positions[b])
  layout.joins_neighbors(@reach, low, high, here, there)
  a_is_ghost = layout.joins(here, true, there, false)
  b_is_ghost = not a_is_ghost and layout.joins(here, false, there, true)
  id_a = id_of(fleet.turn_of(a), a % block_size, a_is_ghost)
  id_b = id_of(fleet.turn_of(b), b % block_size, b_is_ghost)
  layout.has_an_id(fleet, positions, a, a_is_ghost)
  layout.has_an_id(fleet, positions, b, b_is_ghost)
  entries_in_a_strip_meet(
    a,
    layout.strip(here, false),
    a_is_ghost,
    b,
    layout.strip(there, false),
    b_is_ghost,
  )
  @one_looks_at_the_other(
    layout,
    keys,
    values,
    starts,
    first,
    buckets,
    id_a,
    id_b,
    keys[id_a] else 0,
    keys[id_b] else 0,
  )
  (at, other) = (slot_of(keys, starts, id_a), slot_of(keys, starts, id_b))
  prove @entries.get(at) == values[id_a] and @entries.get(other) == values[id_b]
}

proof fn Layout.has_an_id(
  self,
  fleet: Fleet,
  positions: [Position],
  robot: Robot,
  is_a_ghost: Bool,
) {
  require fleet.has(robot), robot < positions.size

  spec id = id_of(fleet.turn_of(robot), robot % block_size, is_a_ghost)
  claim 0 <= id < @keys(fleet, positions).size,
    owner_of(fleet, positions, id) == (robot, positions[robot])
  claim @keys(fleet, positions)[id] == @key(positions[robot], is_a_ghost)
  claim @values(fleet, positions)[id]
    == @entry(robot, positions[robot]) ^ if is_a_ghost { ghost_flags } else { 0 }
}

proof fn entries_in_a_strip_meet(
  a: Robot,
  a_strip: u32,
  a_is_ghost: Bool,
  b: Robot,
  b_strip: u32,
  b_is_ghost: Bool,
) {
  require a < 1 << 30, b < 1 << 30, not (a_is_ghost and b_is_ghost)
  require a_strip -% u32(a_is_ghost) == b_strip -% u32(b_is_ghost)

  spec first = (a | ((a_strip & 1) <<% 30)) ^ if a_is_ghost { ghost_flags } else { 0 }
  spec second = (b | ((b_strip & 1) <<% 30)) ^ if b_is_ghost { ghost_flags } else { 0 }
  claim robot_of(first) == a, robot_of(second) == b
  claim is_their_meeting(first, second), is_their_meeting(second, first)
}
