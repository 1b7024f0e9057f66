type Watch { anchors: Anchors, fleet: Fleet, positions: List<Position> }

// Makes robots that are all anchored at the origin, with a slack of 10.
fn Watch.new(count: Size) -> Watch {
  var fleet = Fleet.new(count), anchors = Anchors.new(10, count)
  for robot in 0..count { fleet.add(u32(robot)) }
  positions = List.filled(count, origin)
  anchors.reset(fleet, positions)
  Watch { anchors, fleet, positions }
}

fn Watch.move(edit self, robot: Robot, x: i32, y: i32) -> Survey {
  @positions[robot] = Position { x, y }
  @anchors.survey(@fleet, @positions, Packing.new(20))
}

fn Watch.remove(edit self, robot: Robot) {
  @fleet.remove(robot)
  @anchors.note_removal(@fleet, robot)
}

test "a robot strays just past the slack, in a sparse block or a full one" {
  var watch = Watch.new(each(2, 30, 64))
  (x, y) = each((i32(1), i32(0)), (-1, 0), (0, 1), (0, -1))
  expect not watch.move(1, 10 * x, 10 * y).has_jumps and watch.anchors.strays().is_empty()
  expect watch.move(1, 11 * x, 11 * y).has_jumps and watch.anchors.strays() == [1]
}

test "a robot that's adrift only jumps if it moves far in one tick, even back to its old anchor" {
  var watch = Watch.new(2)
  expect watch.move(1, 500, 0).has_jumps
  expect not watch.move(1, 510, 0).has_jumps
  expect watch.move(1, 0, 0).has_jumps and watch.anchors.strays() == [1]
}

test "a number that comes back to its anchor is a stray for one tick" {
  var watch = Watch.new(2)
  watch.remove(1)
  watch.fleet.add(1)
  expect watch.move(1, 5, 5).adrift == 0 and watch.anchors.strays() == [1]
  expect watch.move(1, 5, 5).adrift == 0 and watch.anchors.strays().is_empty()
}

test "a robot that missed a sort has no place in the order, even if its whole block was away" {
  var watch = Watch.new(each(65, 66))
  watch.remove(64)
  watch.anchors.reset(watch.fleet, watch.positions)
  watch.fleet.add(64)
  for _ in 0..2 {
    expect watch.move(64, 0, 0).adrift == 1 and not watch.anchors.is_steady(64)
  }
}
