// A table of nearby robot pairs, which reports when encounters begin and end, and keeps each
// right-of-way decision steady in between.

pub module

import ./src/geometry

pub type Position = geometry.Position
pub type Distance = geometry.Distance
