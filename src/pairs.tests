import random

type Few = u8 where it < 5

test "the array stays dense, and the index and chains follow a moved pair" (toggles: [(Few, Few)]) {
  var pairs = Pairs.new(5, 10), model = List<Pair>()
  for step, (a, b) in toggles {
    if a == b { continue }
    if model.find_where(pair => joins(pair, a, b)) is some(at) {
      _ = model.remove(at)
      pairs.remove(pairs.place_of(a, b) else panic("it's open"))
    } else {
      pair = Pair { leader: a, yielder: b, started: step }
      model.push(pair)
      pairs.insert(pair)
    }

    expect pairs.all().sorted_by(pair => pair.started) == model
    for c in u32(0)..5 {
      expect chained(pairs, pairs.by_leader, c) == model.filter(pair => pair.leader == c)
      expect awaited(pairs, c) == model.filter(pair => pair.yielder == c)
      for d in u32(0)..5 {
        expect pairs.get(c, d) == model.first_where(pair => joins(pair, c, d))
      }
    }
  }
}

test "pairs that are laid out afresh are all still found, and are in their leaders' order" (
  waits: [(u8, u8)],
) {
  var pairs = Pairs.new(256, waits.size)
  for started, (leader, yielder) in waits {
    if leader != yielder and pairs.get(leader, yielder) is none {
      pairs.insert(Pair { leader, yielder, started })
    }
  }

  before = copy pairs.all()
  pairs.lay_out()
  expect pairs.all().is_sorted_by(pair => pair.leader)
  expect pairs.all().sorted_by(pair => pair.started) == before
  expect before.all(pair => pairs.get(pair.yielder, pair.leader) == pair)
}

test "a robot with more leaders than slots keeps them all as they come and go" (seed: u32) {
  var rng = random.new(seed), pairs = Pairs.new(16, 28), model = List<Pair>()
  for step in 0..120 {
    pair = Pair { leader: u32(rng.between(2, 15)), yielder: u32(rng.below(2)), started: step }
    if model.find_where(other => joins(other, pair.leader, pair.yielder)) is some(at) {
      _ = model.remove(at)
      pairs.remove(pairs.place_of(pair.leader, pair.yielder) else panic("it's open"))
    } else if model.size > 0 and rng.chance(0.3) {
      place = rng.below(model.size)
      model.retain(other => other != pairs.all()[place])
      model.push(pair)
      pairs.replace(u32(place), pair)
    } else {
      model.push(pair)
      pairs.insert(pair)
    }

    for robot in u32(0)..2 {
      expect awaited(pairs, robot) == model.filter(other => other.yielder == robot)
      expect pairs.waits.is_waiting(robot) == model.any(other => other.yielder == robot)
    }
  }
}

// Returns the pairs that a robot yields in, from its slots and its chain.
fn awaited(pairs: Pairs, robot: Robot) -> List<Pair> {
  chain = chained(pairs, pairs.waits.overflow, robot)
  expect chain.is_empty() or not pairs.waits.slots[robot].has(robot)
  leaders = pairs.waits.slots[robot].filter(leader => leader != robot)
  in_slots = leaders.map(leader => pairs.get(robot, leader) else panic("a slot has no pair"))
  (in_slots + chain).sorted_by(pair => pair.started)
}

fn joins(pair: Pair, a: Robot, b: Robot) -> Bool {
  (pair.leader == a and pair.yielder == b) or (pair.leader == b and pair.yielder == a)
}

fn chained(pairs: Pairs, chains: Chains, robot: Robot) -> List<Pair> {
  var found = List<Pair>(), next = chains.first(robot)
  while next is some(place) {
    found.push(pairs.all()[place])
    next = chains.after(place)
  }

  found.sorted_by(pair => pair.started)
}
