import random

// Robot n costs costs[n], and is behind robot n - 1.
fn one_queue(costs: [Int]) -> Queues {
  var queues = Queues.new(costs.size)
  for robot, cost in costs { queues.add(u32(robot), cost) }
  for robot in u32(1)..u32(costs.size) { expect queues.extend(robot - 1, robot) is none }
  queues
}

test "a loop's cheapest robot is named, and not a cheaper one that's ahead of the loop" {
  var queues = one_queue([Int.min_value(), 5, -2, Int.max_value()])
  expect queues.any_last() == 3
  expect queues.extend(3, 1) == 2
}

test "the highest number is named in a tie" {
  var queues = one_queue([1, 1, 1, 2])
  expect queues.extend(3, 0) == 2
}

// Cuts a queue ahead of a robot, and returns the part from that robot on.
fn take_from(edit plain: List<List<Robot>>, robot: Robot) -> List<Robot> {
  edit queue = plain.first_where(robots => robots.has(robot)) else panic("it's in a queue")
  rest = queue.split_off(queue.find(robot) else panic("it's in this queue"))
  plain.retain(robots => not robots.is_empty())
  rest
}

test "queues agree with plain lists, as they're cut and joined" (seed: u32) {
  var rng = random.new(seed), queues = Queues.new(30), plain = List<List<Robot>>()
  costs = List.filled_by(30, _ => rng.between(-4, 4))
  for _ in 0..200 {
    robot = u32(rng.below(30))
    if not plain.any(queue => queue.has(robot)) {
      queues.add(robot, costs[robot])
      plain.push([robot])
    } else if rng.chance(0.1) {
      queues.remove(robot)
      rest = take_from(edit plain, robot)
      if rest.size > 1 { plain.push(rest[1..]) }
    } else {
      last = rng.choice(plain)?.last() else panic("no queue is empty")
      rest = take_from(edit plain, robot)
      if edit plain.first_where(queue => queue.has(last)) is some(queue) {
        expect queues.extend(last, robot) is none
        queue.extend(rest)
      } else {
        expect queues.extend(last, robot) == rest.min_by(other => (costs[other], -Int(other)))
        plain.push(rest)
      }
    }

    expect queues.has(robot) == plain.any(queue => queue.has(robot))
    end = queues.any_last()
    expect if plain.is_empty() { end is none } else { plain.any(queue => queue.last() == end) }
  }
}
