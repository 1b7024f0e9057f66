// The open encounters, in a dense array. The index finds a pair by its two robots, and the chains
// and the waits find all of one robot's pairs.

import masks
import cpu/simd
import cpu/simd512
import ./chains { Chains }
import ./graph { Graph }
import ./index { Index, key_of, keys_identify_pairs }
import ./packing { Packed, gap_of, gathered, lanes, squared_gap }
import ./robots { Capacity, Robot, block_size, bits_of }
import ./waits { Wait, Waits }

// Two robots in an encounter. The leader has right of way, and the yielder waits for it.
pub data Pair { leader: Robot, yielder: Robot, started: Int }

// Fills the room that isn't in use.
pub const no_pair = Pair { leader: 0, yielder: 0, started: 0 }

// The pairs are laid out afresh once there have been few of them for this many ticks in a row. A
// crowd that comes back sooner still has its room in the index.
const max_thin_ticks = 64

pub type Pairs {
  items: List<Pair>,
  pub readonly size: Size,
  // The items' robots again, for vector code. These go on to a whole number of blocks.
  leaders: List<Robot>,
  yielders: List<Robot>,
  // This is only public so that a test in encounters.tests can see how large it is.
  pub readonly index: Index,
  pub readonly by_leader: Chains,
  pub readonly waits: Waits,
  // The most pairs that there have been since they were last laid out.
  peak: Size,
  // How many ticks in a row have left under three quarters of that.
  thin_ticks: Size,
}
  claim @size <= @items.size <= 1 << 30

pub fn Pairs.new(max_robots: Capacity, max_pairs: Capacity) -> Pairs {
  claim result.is_valid(),
    result.size == 0,
    result.capacity() == max_pairs,
    result.max_robots() == max_robots

  Pairs {
    items: List.filled(max_pairs, no_pair),
    size: 0,
    leaders: List.filled(max_pairs.round_up(block_size), u32(0)),
    yielders: List.filled(max_pairs.round_up(block_size), u32(0)),
    index: Index.new(max_pairs),
    by_leader: Chains.new(max_robots, max_pairs),
    waits: Waits.new(max_robots, max_pairs),
    peak: 0,
    thin_ticks: 0,
  }
}

pub fn Pairs.capacity(self) -> Size { @items.size }

pub fn Pairs.all(self) -> [Pair] { @items[..@size] }

inline fn key_at(items: [Pair], place: u32) -> u64 {
  key_of(items[place].leader, items[place].yielder)
}

pub inline fn Pairs.place_of(self, a: Robot, b: Robot) -> u32? {
  proved require @is_valid()
  claim if result is some(place) { place < @size and @all()[place].joins(a, b) }
  claim every place, pair in @all() {
    if pair.joins(a, b) { result is some(found) and found == place }
  }

  @index.get(key_of(a, b), place => key_at(@items, place))
}

// Starts to load the memory that place_of will read.
pub inline fn Pairs.prefetch(self, a: Robot, b: Robot) { @index.prefetch(key_of(a, b)) }

pub fn Pairs.get(self, a: Robot, b: Robot) -> Pair? {
  proved require @is_valid()
  claim if result is some(pair) { @all().has(pair) and pair.joins(a, b) }
  claim every pair in @all() {
    if pair.joins(a, b) { result == pair }
  }

  @items[try @place_of(a, b)]
}

pub inline fn Pairs.is_waiting(self, robot: Robot) -> Bool {
  claim if @is_valid() {
    result == any pair in @all() { pair.yielder == robot }
  }

  proof if @is_valid() { @lists_each_pair() }
  @waits.is_waiting(robot)
}

// Whether the robot leads in any pair.
pub inline fn Pairs.is_awaited(self, robot: Robot) -> Bool {
  claim if @is_valid() and robot < @max_robots() {
    result == any pair in @all() { pair.leader == robot }
  }

  not @by_leader.is_empty(robot)
}

// Returns the place of one of the robot's pairs, if it has any.
pub fn Pairs.any_with(self, robot: Robot) -> u32? {
  proved require @is_valid(), robot < @max_robots()
  claim if result is some(place) { place < @size and @all()[place].involves(robot) }
  claim if result is none {
    every pair in @all() { not pair.involves(robot) }
  }

  proof @lists_each_pair()
  if @by_leader.first(robot) is some(place) { return place }
  if @waits.is_waiting(robot) { @place_of(robot, @waits.slots[robot][0]) } else { none }
}

// Lists the places of the pairs whose squared gap is over the limit, in order, and returns how many
// there are. `places` needs room for one more.
pub simd fn Pairs.list_over(self, limit: i32, packed: [Packed], edit places: [u32]) -> Size {
  require packed.size <= 1 << 30
  proved require @is_valid()
  claim result <= places.size, @are_places_in_order(places[..result])
  claim every place, pair in @all() {
    if is_over(pair.leader, pair.yielder, limit, packed) { places[..result].has(u32(place)) }
  }

  simd512.enable()
  simd.enable_gathers()
  proof @lists_each_pair()
  var count = 0
  for block in 0..@size.ceil_div(block_size) {
    invariant count <= places.size, @are_places_in_order(places[..count])
    invariant every place in places[..count] { place < block * block_size }
    invariant every place, pair in @all() {
      if place < block * block_size and is_over(pair.leader, pair.yielder, limit, packed) {
        places[..count].has(u32(place))
      }
    }

    start = block * block_size
    over =
      @bits_over(start, limit, packed) & (u64.max_value() >> max(start + block_size - @size, 0))
    count = list_bits(over, start, edit places, count)
  }

  count
}

// Returns a bit for each pair in a block.
inline fn Pairs.bits_over(self, start: Size, limit: i32, packed: [Packed]) -> u64 {
  claim start + block_size <= @leaders.size, start + block_size <= @yielders.size
  claim every k in 0..block_size {
    has_bit(result, k) == is_over(@leaders[start + k], @yielders[start + k], limit, packed)
  }

  leaders = @leaders[start..start + block_size]
  yielders = @yielders[start..start + block_size]
  var over: u64 = 0
  for row in 0..block_size / lanes {
    invariant every k in 0..block_size {
      has_bit(over, k) == (k < row * lanes and is_over(leaders[k], yielders[k], limit, packed))
    }

    first = row * lanes
    at_leaders = gathered(packed, leaders[first..first + lanes])
    at_yielders = gathered(packed, yielders[first..first + lanes])
    over |= u64(masks.bitmask_x16(k => squared_gap(at_leaders[k], at_yielders[k]) > limit)) << first
  }

  over
}

// Adds `start` plus the position of each bit after the first `size` places, and returns the new
// size.
inline fn list_bits(bits: u64, start: Size, edit places: [u32], size: Size) -> Size {
  claim size <= result <= places.size, places[..size] == (old places)[..size]
  claim has_bits_below(places, size, result, bits, start, 64)

  // A block seldom has more than four, and those take no branch.
  var rest = bits, count = size
  for _ in 0..4 {
    invariant size <= count,
      count == size or count <= places.size,
      places[..min(size, places.size)] == (old places)[..min(size, places.size)]
    invariant every k in 0..64 {
      has_bit(rest, k) == (has_bit(bits, k) and k >= rest.trailing_zeros())
    }

    invariant has_bits_below(places, size, count, bits, start, rest.trailing_zeros())

    places[count] = u32(start + rest.trailing_zeros())
    count += Int(rest != 0)
    rest &= rest -% 1
  }

  for k in bits_of(rest) {
    invariant size <= count <= places.size, places[..size] == (old places)[..size]
    invariant _rest.word == rest, has_bits_below(places, size, count, bits, start, _rest.position())

    places[count] = u32(start + k)
    count += 1
  }

  count
}

pub inline fn Pairs.insert(edit self, pair: Pair) {
  require @size < @items.size
  proved require @is_valid()
  claim @is_valid(), @all() == (old self).all() + [pair]
  claim not (old self).has(pair.leader, pair.yielder)
  claim @has_room_of(old self)

  @index.make_room(@size + 1, @size, place => key_at(@items, place))
  @attach(u32(@size), pair)
  @size += 1
  @peak = max(@peak, @size)
}

// Removes a pair, and moves the last one into its place.
pub fn Pairs.remove(edit self, place: u32) {
  require place < @size
  proved require @is_valid()
  claim @is_valid(), @size == old @size - 1
  claim @has_room_of(old self)
  claim every at, pair in @all() {
    pair == (old self).all()[if at == place { @size } else { at }]
  }

  claim every pair: Pair {
    @all().has(pair) == ((old self).all().has(pair) and pair != (old self).all()[place])
  }

  proof @has_no_robots_twice()
  @detach(place)
  @size -= 1
  if place == @size { return }
  last = @items[@size]
  @store(place, last)
  @index.move(key_of(last.leader, last.yielder), u32(@size), place)
  @by_leader.move(u32(@size), place)
  @waits.move(last.yielder, last.leader, u32(@size), place)
}

// Does the work of a removal and an insertion, but moves no other pair.
pub inline fn Pairs.replace(edit self, place: u32, pair: Pair) {
  require place < @size
  proved require @is_valid()
  claim @is_valid(), @all() == (old self).all().with_item_at(place, pair)
  claim @has_room_of(old self)

  @detach(place)
  @attach(place, pair)
}

// Call this once after each tick, since it counts them. It may put the pairs in another order.
pub fn Pairs.lay_out_if_due(edit self) {
  proved require @is_valid()
  claim @is_valid(), @has_room_of(old self), @has_pairs_of(old self)

  @thin_ticks = if 4 * @size < 3 * @peak { @thin_ticks + 1 } else { 0 }
  if @thin_ticks >= max_thin_ticks { @lay_out() }
}

// When many pairs have gone, the rest are spread thinly over the index, and have been jumbled by
// moves into the gaps. Both make a tick miss the cache, so this inserts them again, by their
// leaders.
fn Pairs.lay_out(edit self) {
  proved require @is_valid()
  claim @is_valid(), @has_room_of(old self), @has_pairs_of(old self)

  for place in u32(0)..u32(@size) {
    invariant every other: u32 { @holds(other) == (place <= other < @size) }

    @detach(place)
  }

  sort_by_leader(edit @items[..@size], u64(@waits.slots.size).bit_width())
  proof permutation_has_same_items(@all(), (old self).all())
  @index.shrink()
  @index.make_room(@size, 0, place => key_at(@items, place))
  prove @has_pairs_of(old self)
  prove @is_coherent()
  for place in u32(0)..u32(@size) {
    invariant every other: u32 { @holds(other) == (other < place) }

    @attach(place, @items[place])
  }

  (@peak, @thin_ticks) = (@size, 0)
}

// Sorts in place by the lowest few bits of the leaders' numbers, from the highest of those down.
// sorted.sort_unstable would do, but Stet can't prove that it keeps every item of a list of
// records.
fn sort_by_leader(edit pairs: [Pair], bits: Size) {
  claim is_permutation(pairs, old pairs)
  decreases bits

  if pairs.size <= 1 or bits == 0 { return }
  var low = 0
  for at in 0..pairs.size {
    is_low = (pairs[at].leader >> (bits - 1)) & 1 == 0
    pairs.swap(at, low)
    low += Int(is_low)
  }

  // allow(deep-input): it goes one level down for each bit of a robot's number.
  sort_by_leader(edit pairs[..low], bits - 1)
  sort_by_leader(edit pairs[low..], bits - 1)
}

inline fn Pairs.attach(edit self, place: u32, pair: Pair) {
  require pair.leader != pair.yielder, pair.leader < @waits.slots.size
  proved require @is_coherent(), not @holds(place)
  claim @is_coherent(), @size == old @size, @items == (old @items).with_item_at(place, pair)
  claim every other: u32 { @holds(other) == (other == place or (old self).holds(other)) }

  @store(place, pair)
  @index.add(key_of(pair.leader, pair.yielder), place, other => key_at(@items, other))
  @by_leader.link(pair.leader, place)
  @waits.add(pair.yielder, pair.leader, place)
}

inline fn Pairs.detach(edit self, place: u32) {
  proved require @is_coherent(), @holds(place)
  claim @is_coherent(), @size == old @size, @items == old @items
  claim every other: u32 {
    @holds(other) == (other != place and (old self).holds(other))
  }

  pair = @items[place]
  @index.remove(key_at(@items, place), place, other => key_at(@items, other))
  @by_leader.unlink(place)
  @waits.remove(pair.yielder, pair.leader, place, other => @items[other].leader)
}

inline fn Pairs.store(edit self, place: u32, pair: Pair) {
  @items[place] = pair
  @leaders[place] = pair.leader
  @yielders[place] = pair.yielder
}

// The claims above are written in these terms.

// Whether the pair is of these two robots, whichever is named first.
pub spec fn Pair.joins(self, a: Robot, b: Robot) -> Bool {
  (@leader == a and @yielder == b) or (@leader == b and @yielder == a)
}

pub spec fn Pair.involves(self, robot: Robot) -> Bool { @leader == robot or @yielder == robot }

pub spec fn Pairs.has(self, a: Robot, b: Robot) -> Bool {
  any pair in @all() { pair.joins(a, b) }
}

pub spec fn Pairs.waits_on(self, yielder: Robot, leader: Robot) -> Bool {
  any pair in @all() { pair.yielder == yielder and pair.leader == leader }
}

// Whether the edges are just the open pairs.
pub spec fn is_graph_of(graph: Graph, pairs: Pairs) -> Bool {
  every a: Robot {
    every b: Robot { graph.has((a, b)) == pairs.waits_on(a, b) }
  }
}

pub spec fn Pairs.max_robots(self) -> Int { @waits.slots.size }

pub spec fn Pairs.has_room_of(self, other: Pairs) -> Bool {
  @max_robots() == other.max_robots() and @capacity() == other.capacity()
}

pub spec fn Pairs.has_pairs_of(self, other: Pairs) -> Bool {
  every pair: Pair { @all().has(pair) == other.all().has(pair) }
}

pub spec fn Pairs.are_places_in_order(self, places: [u32]) -> Bool {
  every j, place in places {
    place < @size and every i in 0..j { places[i] < place }
  }
}

pub spec fn is_over(a: Robot, b: Robot, limit: Int, packed: [Packed]) -> Bool {
  a < packed.size and b < packed.size and gap_of(packed[a], packed[b]) > limit
}

// Whether places[from..to] has `start` plus the position of each bit below `end`, in order.
spec fn has_bits_below(places: [u32], from: Int, to: Int, bits: u64, start: Int, end: Int) -> Bool {
  (every j in 0..places.size {
    if from <= j < to {
      has_bit(bits, places[j] - start)
        and places[j] < start + end
        and every i in 0..j { i < from or places[i] < places[j] }
    }
  })
    and every k in 0..end {
      if has_bit(bits, k) {
        any j in 0..places.size { from <= j < to and places[j] == start + k }
      }
    }
}

pub spec fn Pairs.is_valid(self) -> Bool {
  @is_coherent() and every place: u32 { @holds(place) == (place < @size) }
}

// Partway through a change, a place in the dense array may be empty.
spec fn Pairs.holds(self, place: u32) -> Bool { @index.key(place) is not none }

spec fn Pairs.is_coherent(self) -> Bool {
  @index.is_valid()
    and @by_leader.is_valid()
    and @waits.is_valid()
    and @items.size <= @leaders.size
    and @items.size <= @yielders.size
    and @by_leader.max_robots() == @max_robots()
    and @by_leader.max_pairs() == @items.size
    and @waits.overflow.max_pairs() == @items.size
    and every place: u32 {
      if @holds(place) {
        place < @items.size and @lists(place, @items[place])
      } else {
        @by_leader.owner(place) is none and @waits.at(place) is none
      }
    }
}

// Everything that's kept beside the dense array has this pair at this place.
pub spec fn Pairs.lists(self, place: u32, pair: Pair) -> Bool {
  @index.key(place) == key_of(pair.leader, pair.yielder)
    and pair.leader < @max_robots()
    and @leaders.get(place) == pair.leader
    and @yielders.get(place) == pair.yielder
    and @by_leader.owner(place) == pair.leader
    and @waits.at(place) == Wait { yielder: pair.yielder, leader: pair.leader }
}

pub proof fn Pairs.lists_each_pair(self) {
  require @is_valid()
  claim every place, pair in @all() { @lists(u32(place), pair) }
}

pub proof fn Pairs.has_no_robots_twice(self) {
  require @is_valid()
  claim every i, first in @all() {
    every j, second in @all() {
      if first.joins(second.leader, second.yielder) { i == j }
    }
  }

  @lists_each_pair()
}

pub proof fn Pairs.lists_each_wait(self) {
  require @is_valid()
  claim @waits.is_valid(), @waits.overflow.is_valid()
  claim every place: u32 {
    if @waits.at(place) is some(wait) {
      place < @size
        and @all()[place].yielder == wait.yielder
        and @all()[place].leader == wait.leader
    }
  }

  claim every a: Robot {
    every b: Robot { @waits_on(a, b) == @waits.has(a, b) }
  }

  claim every a: Robot {
    every b: Robot {
      if @waits_on(a, b) { a != b and not @waits_on(b, a) }
    }
  }

  @has_no_robots_twice()
}

pub proof fn Pairs.waits_after_a_swap(self, before: Pairs, place: u32, pair: Pair) {
  require before.is_valid(), place < before.size, @all() == before.all().with_item_at(place, pair)

  spec gone = before.all()[place]
  claim every a: Robot {
    every b: Robot {
      @waits_on(a, b)
        == ((a == pair.yielder and b == pair.leader)
          or (before.waits_on(a, b) and not (a == gone.yielder and b == gone.leader)))
    }
  }

  before.has_no_robots_twice()
}
