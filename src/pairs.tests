type Few = u8 where it < 5

test "the array stays dense, and the index and chains follow a moved pair" (toggles: [(Few, Few)]) {
  var pairs = Pairs.new(5, 10), model = List<Pair>()
  for step, (a, b) in toggles {
    if a == b { continue }
    if model.find_where(pair => joins(pair, a, b)) is some(at) {
      _ = model.remove(at)
      pairs.remove(a, b)
    } else {
      pair = Pair { leader: a, yielder: b, started: step }
      model.push(pair)
      pairs.insert(pair)
    }

    expect pairs.all().sorted_by(pair => pair.started) == model
    for c in u32(0)..5 {
      expect chained(pairs, pairs.by_leader, c) == model.filter(pair => pair.leader == c)
      expect chained(pairs, pairs.by_yielder, c) == model.filter(pair => pair.yielder == c)
      for d in u32(0)..5 {
        expect pairs.get(c, d) == model.first_where(pair => joins(pair, c, d))
      }
    }
  }
}

fn joins(pair: Pair, a: Robot, b: Robot) -> Bool {
  (pair.leader == a and pair.yielder == b) or (pair.leader == b and pair.yielder == a)
}

fn chained(pairs: Pairs, chains: Chains, robot: Robot) -> List<Pair> {
  var found = List<Pair>(), next = chains.first(robot)
  while next is some(place) {
    found.push(pairs.all()[place])
    next = chains.after(place)
  }

  found.sorted_by(pair => pair.started)
}
