// Goes through the robots on the other side of one robot's pairs, without a scan of them all.

import ./pairs { Pairs }
import ./robots { Robot }
import ./waits { slot_count }

// The robots that one waits on. Those in its slots come first, and then those in its chain.
pub type Leaders { pairs: read Pairs, robot: Robot, slot: Size, place: u32? }

pub fn leaders_of(pairs: Pairs, robot: Robot) -> Leaders {
  if robot >= pairs.waits.slots.size {
    return Leaders { pairs, robot, slot: slot_count, place: none }
  }

  Leaders { pairs, robot, slot: 0, place: pairs.waits.overflow.first(robot) }
}

pub Leaders is Iterator {
  fn next(edit self) -> Robot? {
    if @slot < slot_count and @pairs.waits.slots[@robot][@slot] != @robot {
      @slot += 1
      return @pairs.waits.slots[@robot][@slot - 1]
    }

    place = try @place
    @place = @pairs.waits.overflow.after(place)
    @pairs.all()[place].leader
  }
}

// The robots that wait on one.
pub type Yielders { pairs: read Pairs, place: u32? }

pub fn yielders_to(pairs: Pairs, robot: Robot) -> Yielders {
  Yielders {
    pairs,
    place: if robot < pairs.waits.slots.size { pairs.by_leader.first(robot) } else { none },
  }
}

pub Yielders is Iterator {
  fn next(edit self) -> Robot? {
    place = try @place
    @place = @pairs.by_leader.after(place)
    @pairs.all()[place].yielder
  }
}
