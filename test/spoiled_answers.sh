#!/bin/sh
# Tries to spoil a table's answers through what it lends, and to read answers that are out of date.
# A line of the program below that ends with a name in brackets is part of that attempt. The program
# has to pass without any of them. Each attempt has to be refused by the compiler, stop the program
# for want of a search, or leave it passing.

set -eu
mkdir -p tmp
folder=$(mktemp -d tmp/spoiled_XXXXXX)
trap 'rm -r "$folder"' EXIT

cat > "$folder/attempts.txt" <<'END'
import encounters { Table }
import /support/checks { check }
import /support/fixtures { circular, lower_first, table_of, triangle }

fn check_deadlock(edit table: Table) {
  table.find_stuck()
  check("one ring", table.rings().size == 1 and table.rings().robots(0).sorted() == [0, 1, 2])
  check("all stuck", table.stuck().sorted() == [0, 1, 2])
  check("2 is chosen", table.plan(_ => 0) == [:chosen(2)])
}

fn assign_older_rings() {
  var table = table_of(3, 3)
  table.find_rings()
  older = copy table.rings()  // [older]
  _ = table.tick(0, triangle, circular)
  table.find_rings()
  table.rings() = older  // [older]
  _ = table.tick(1, triangle, circular)
  check_deadlock(edit table)
}

fn assign_smaller_rings() {
  var table = table_of(3, 3)
  var smaller = table_of(1, 1)  // [smaller]
  smaller.find_rings()  // [smaller]
  table.find_rings()
  table.rings() = smaller.rings()  // [smaller]
  check("three beginnings", table.tick(0, triangle, circular).size == 3)
  check_deadlock(edit table)
}

fn trade_rings() {
  var first = table_of(3, 3), second = table_of(3, 3)
  _ = first.tick(0, triangle, circular)
  _ = second.tick(0, triangle, lower_first)
  first.find_stuck()
  second.find_stuck()
  swap(edit first.rings(), edit second.rings())  // [traded]
  first.with_rings(rings => { rings = second.rings() })  // [in_a_closure]
  for edit robot in first.rings().robots(0) { robot = 0 }  // [one_ring]
  for edit robot in first.stuck() { robot = 0 }  // [stuck_list]
  check_deadlock(edit first)
  check("no ring", second.rings().size == 0)
  check("nobody stuck", second.stuck().is_empty())
  check("an empty plan", second.plan(_ => 0).is_empty())
}

fn read_old_answers() {
  var table = table_of(3, 3)
  table.find_stuck()
  rings = table.rings()  // [kept_rings]
  stuck = table.stuck()  // [kept_stuck]
  _ = table.tick(0, triangle, circular)
  check("rings that were kept", rings.size == 1)  // [kept_rings]
  check("stuck robots that were kept", stuck.size == 3)  // [kept_stuck]
  check("rings after a tick", table.rings().size == 1)  // [rings_after_a_tick]
  table.find_rings()
  check("stuck robots after a tick", table.stuck().size == 3)  // [stuck_after_a_tick]
  table.find_stuck()
  table.reserve(max_robots: 4)
  check("rings after reserve", table.rings().size == 1)  // [rings_after_reserve]
  check("stuck robots after reserve", table.stuck().size == 3)  // [stuck_after_reserve]
  table.find_stuck()
  _ = table.remove(0)
  check("stuck robots after a removal", table.stuck().is_empty())  // [stuck_after_a_removal]
  check("rings after a removal", table.rings().size == 0)  // [rings_after_a_removal]
}

fn main() {
  assign_older_rings()
  assign_smaller_rings()
  trade_rings()
  read_old_answers()
}
END

# Writes the program with just one attempt's lines.
write_program() {
  sed -e "s|  // \[$1\]\$||" -e '\|  // \[[a-z_]*\]$|d' "$folder/attempts.txt" > "$folder/main.stet"
}

write_program none
stet run "$folder/main.stet"

status=0
for attempt in $(sed -n 's|.*  // \[\([a-z_]*\)\]$|\1|p' "$folder/attempts.txt" | sort -u); do
  write_program "$attempt"
  if stet run "$folder/main.stet" > "$folder/output.txt" 2>&1; then
    echo "$attempt: did no harm"
  elif grep -Eq 'error: (not-a-place|immutable|borrow-conflict)' "$folder/output.txt"; then
    echo "$attempt: refused by the compiler"
  elif grep -q 'require @has_found_' "$folder/output.txt"; then
    echo "$attempt: stopped for want of a search"
  else
    echo "$attempt: FAILED"
    cat "$folder/output.txt"
    status=1
  fi
done

exit $status
