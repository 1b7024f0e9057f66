# Reviews

## 2027-01-09, of de168a1

I found no wrong answer, lost event, needless refusal or panic, unless a caller assigns to the rings. There's one small bug in speed.

### What I tried
All of it was from a separate program that imports the package, built natively on a machine with AVX-512.
- Both of README.md's examples, an empty table, and ranges at and past their limits.
- About 350,000 random runs (13.8 million ticks) of 3 to 200 robots, against a plain model of my own. They had ranges from 1 to 2^31 - 1 that changed midway, the floor's corners, heaps on one spot, jumps by powers of two, sparse and reused numbers, tied and extreme costs and times, and exactly enough room or one less. The rule and the costs changed their own state, which the proofs leave out. Events, refusals, rings, a loop's order, stuck robots and plans all agreed.
- 27,000 regular layouts of 100,000 robots, for time. The slowest took 32 ms for two ticks.
- Editing `ranges`, `pairs()`, `backing_off()` and a ring's robots, and keeping events past the next call. The compiler refuses each.

### Bug: ticks stay slower after a spell with much wider ranges
- **Input:** Make two tables for the 10,000 robots of bench/floor.stet, with near 1000, clear 1500 and room for 8 million pairs. In one, set near 10,000 and clear 10,500, tick once (361,857 pairs open), and set 1000 and 1500 again. Drive both through the same 13,000 ticks, in turns, and time the last 12,000.
- **Right answer:** The same time for both. TICKET.md and README.md say that after a change, later ticks are as quick as in a table that was made with those ranges.
- **What it did:** The changed table took 18 to 19% longer in each of three runs, such as 0.63 s against 0.53 s, though both ended with 8,708 pairs. Two unchanged tables were within 4% of each other.
- **How much it matters:** It was 7% after a near of 3000, and 22% after 20,000. The worst that I saw was 50%, with faster robots after a tick with 10 million pairs. After the ticket's own 1500 and 2000, I could measure no difference.

### For the owner to decide
These may be what you want, so I don't count them as bugs.
1. **Assigning to `rings()` can hide a deadlock.** README.md warns of it. I copied a new table's rings, let three robots wait on one another, and assigned the copy back. After another tick there was no ring, nobody was stuck, and the plan was empty. With a smaller table's rings, the next tick panicked. Is a warning enough?
2. **Every call of `stuck()` takes time for the whole list,** even when nothing has changed. A loop over it can't call `rings()`, and the compiler then suggests an index. With 999,999 robots in rings of three, reading `table.stuck()[i]` for each took 250 s, where a plain `for` took 0.1 s. With 9,999 it took 12 ms. Copying the list avoids that, but allocates. README.md only gives the cost of the first call.
3. **`rings()` after each removal takes time for all the rings.** Removing one robot of the first ring until none was left took 247 s for those 999,999 robots, and 39 ms for 9,999.
4. **A fleet that shrinks and then stands still keeps much of its old cost.** After a million parked robots were cut to 100, 12,000 ticks took 35 s, against 2 ms in a table of the same room that only ever had those 100. Cut from 10,000, they took 0.16 s.
5. **Positions chosen to defeat the hash slow every tick,** as README.md says. 100,000 robots with no two near took 0.44 s a tick, against 6 ms when they were shifted sideways by differing amounts. No regular layout did that, so it only matters if positions can come from someone hostile.
