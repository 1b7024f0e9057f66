// Goes through the robots on the other side of one robot's pairs, without a scan of them all.

import ./pairs { Pairs }
import ./robots { Robot }
import ./waits { slot_count }

// The robots that one waits on. Those in its slots come first, and then those in its chain.
pub type Leaders { pairs: read Pairs, robot: Robot, slot: Size, place: u32? }
  claim @pairs.is_valid(), @slot >= slot_count or @robot < @pairs.max_robots()
  claim if @place is some(place) { @pairs.waits.overflow.owner(place) == @robot }

pub fn leaders_of(pairs: Pairs, robot: Robot) -> Leaders {
  proved require pairs.is_valid()
  claim every leader: Robot { result.has_left(leader) == pairs.waits_on(robot, leader) }

  proof pairs.lists_each_wait()
  proof if robot < pairs.max_robots() { pairs.waits.has_leaders_of(robot) }
  if robot >= pairs.waits.slots.size {
    return Leaders { pairs, robot, slot: slot_count, place: none }
  }

  Leaders { pairs, robot, slot: 0, place: pairs.waits.overflow.first(robot) }
}

pub Leaders is Iterator {
  fn next(edit self) -> Robot? {
    claim if result is some(robot) { (old self).has_left(robot) }
    claim every robot: Robot {
      @has_left(robot) == ((old self).has_left(robot) and result != robot)
    }

    claim if result is none {
      every robot: Robot { not @has_left(robot) }
    }

    proof @pairs.lists_each_wait()
    if @slot < slot_count and @pairs.waits.slots[@robot][@slot] != @robot {
      @slot += 1
      return @pairs.waits.slots[@robot][@slot - 1]
    }

    place = try @place
    @place = @pairs.waits.overflow.after(place)
    @pairs.all()[place].leader
  }
}

// The robots that wait on one.
pub type Yielders { pairs: read Pairs, robot: ProofOnly<Robot>, place: u32? }
  claim @pairs.is_valid(), if @place is some(place) { @pairs.by_leader.owner(place) == @robot }

pub fn yielders_to(pairs: Pairs, robot: Robot) -> Yielders {
  proved require pairs.is_valid()
  claim every yielder: Robot { result.has_left(yielder) == pairs.waits_on(yielder, robot) }

  Yielders {
    pairs,
    robot: proof_only(robot),
    place: if robot < pairs.waits.slots.size { pairs.by_leader.first(robot) } else { none },
  }
}

pub Yielders is Iterator {
  fn next(edit self) -> Robot? {
    claim if result is some(robot) { (old self).has_left(robot) }
    claim every robot: Robot {
      @has_left(robot) == ((old self).has_left(robot) and result != robot)
    }

    claim if result is none {
      every robot: Robot { not @has_left(robot) }
    }

    proof @pairs.has_no_robots_twice()
    place = try @place
    @place = @pairs.by_leader.after(place)
    @pairs.all()[place].yielder
  }
}

// The claims above are written in these terms.

// Whether the robot has yet to come.
pub spec fn Leaders.has_left(self, leader: Robot) -> Bool {
  (leader != @robot and @robot < @pairs.max_robots() and any slot in 0..slot_count {
    slot >= @slot and @pairs.waits.slots[@robot][slot] == leader
  })
    or any place: u32 {
      @pairs.waits.overflow.owner(place) == @robot
        and @pairs.waits.overflow.is_from(@place, place)
        and @pairs.waits.at(place) is some(wait)
        and wait.leader == leader
    }
}

pub spec fn Yielders.has_left(self, yielder: Robot) -> Bool {
  any place, pair in @pairs.all() {
    pair.leader == @robot
      and pair.yielder == yielder
      and @pairs.by_leader.is_from(@place, u32(place))
  }
}
