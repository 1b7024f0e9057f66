// Room for a worst case that seldom comes.

// The runtime writes out the zeros of a smaller list. A larger one usually gets fresh pages from
// the system, which take no memory until they're used. Don't raise this to make that certain, since
// Linux may in time fill all such room with huge pages.
const fresh_bytes = 128 * 1024

// Below this, there's too little to save.
const small_bytes = 8 * 1024

// Returns a list of `size` items, of which only the part that's used takes memory. `zero` has to be
// all zero bits for that, and is item_bytes long.
pub fn room_for<T: Plain>(size: Size, zero: T, item_bytes: Size) -> List<T> {
  require 0 < item_bytes <= 64
  claim result.size == size
  claim every item in result { identical(item, zero) }

  var room = List.filled(
    if size * item_bytes < small_bytes { size } else { max(size, fresh_bytes / item_bytes + 1) },
    zero,
  )
  room.truncate(size)
  room
}

pub fn room_for_numbers(size: Size) -> List<u32> { room_for(size, u32(0), 4) }
