// The checks that the test scripts share. A script is a program, so it can't use `expect`.

pub data WrongAnswer { what: Text }
pub data TooSlow { what: Text }

pub fn check(what: Str, is_right: Bool) {
  if not is_right { fail WrongAnswer { what } }
}

pub fn check_count(what: Str, found: Int, expected: Int) {
  if found != expected {
    fail WrongAnswer { what: "{what}: found {found}, not {expected}" }
  }
}

// The cost may be a time, or a percentage of another table's time.
pub fn check_speed<Cost: Ordered + Shown>(what: Str, cost: Cost, limit: Cost) {
  if cost > limit {
    fail TooSlow { what: "{what}: {cost} is over the limit of {limit}" }
  }
}
