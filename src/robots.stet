// Robots' numbers, and sets of them.

pub type Robot = u32

// How many robots or pairs there's room for. The limit lets every link between them be a u32.
pub type Capacity = Int where 0 <= it <= 1 << 30
