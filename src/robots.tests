type Number = u8 where it < 200

test "a fleet agrees with a Set" (toggles: [Number], start: u8) {
  var fleet = Fleet.new(200), model = Set<Robot>()
  for robot in toggles + toggles[..toggles.size / 2] {
    expect fleet.has(robot) == model.has(robot)
    if model.has(robot) {
      fleet.remove(robot)
      _ = model.swap_remove(robot)
    } else {
      fleet.add(robot)
      model.add(robot)
    }
  }

  var members = List.filled(200, u32(0))
  members.truncate(fleet.list(edit members))
  expect members.sorted() == model.keys().sorted() and fleet.size == model.size
  expect fleet.blocks().sorted() == Set.of(members.map(block_of)).keys().sorted()
  expect fleet.first_from(start) == members.filter(robot => robot >= start).min()
}
