# Reviews

## 2027-01-09, of de168a1

I found no wrong answer, lost event, needless refusal or panic, unless a caller assigns to the rings. There's one small bug in speed.

### What I tried
All of it was from a separate program that imports the package, built natively on a machine with AVX-512.
- Both of README.md's examples, an empty table, and ranges at and past their limits.
- About 350,000 random runs (13.8 million ticks) of 3 to 200 robots, against a plain model of my own. They had ranges from 1 to 2^31 - 1 that changed midway, the floor's corners, heaps on one spot, jumps by powers of two, sparse and reused numbers, tied and extreme costs and times, and exactly enough room or one less. The rule and the costs changed their own state, which the proofs leave out. Events, refusals, rings, a loop's order, stuck robots and plans all agreed.
- 27,000 regular layouts of 100,000 robots, for time. The slowest took 32 ms for two ticks.
- Editing `ranges`, `pairs()`, `backing_off()` and a ring's robots, and keeping events past the next call. The compiler refuses each.

### Bug: ticks stay slower after a spell with much wider ranges
- **Input:** Make two tables for the 10,000 robots of bench/floor.stet, with near 1000, clear 1500 and room for 8 million pairs. In one, set near 10,000 and clear 10,500, tick once (361,857 pairs open), and set 1000 and 1500 again. Drive both through the same 13,000 ticks, in turns, and time the last 12,000.
- **Right answer:** The same time for both. TICKET.md and README.md say that after a change, later ticks are as quick as in a table that was made with those ranges.
- **What it did:** The changed table took 18 to 19% longer in each of three runs, such as 0.63 s against 0.53 s, though both ended with 8,708 pairs. Two unchanged tables were within 4% of each other.
- **How much it matters:** It was 7% after a near of 3000, and 22% after 20,000. The worst that I saw was 50%, with faster robots after a tick with 10 million pairs. After the ticket's own 1500 and 2000, I could measure no difference.

### For the owner to decide
These may be what you want, so I don't count them as bugs.
1. **Assigning to `rings()` can hide a deadlock.** README.md warns of it. I copied a new table's rings, let three robots wait on one another, and assigned the copy back. After another tick there was no ring, nobody was stuck, and the plan was empty. With a smaller table's rings, the next tick panicked. Is a warning enough?
2. **Every call of `stuck()` takes time for the whole list,** even when nothing has changed. A loop over it can't call `rings()`, and the compiler then suggests an index. With 999,999 robots in rings of three, reading `table.stuck()[i]` for each took 250 s, where a plain `for` took 0.1 s. With 9,999 it took 12 ms. Copying the list avoids that, but allocates. README.md only gives the cost of the first call.
3. **`rings()` after each removal takes time for all the rings.** Removing one robot of the first ring until none was left took 247 s for those 999,999 robots, and 39 ms for 9,999.
4. **A fleet that shrinks and then stands still keeps much of its old cost.** After a million parked robots were cut to 100, 12,000 ticks took 35 s, against 2 ms in a table of the same room that only ever had those 100. Cut from 10,000, they took 0.16 s.
5. **Positions chosen to defeat the hash slow every tick,** as README.md says. 100,000 robots with no two near took 0.44 s a tick, against 6 ms when they were shifted sideways by differing amounts. No regular layout did that, so it only matters if positions can come from someone hostile.

## 2027-01-09, second review, of 49f5ebb

I looked where the review above didn't, and found no wrong answer, lost event, needless refusal or panic. There's one small bug, in what README.md promises about speed. The code hasn't changed, so the bug and the five questions above are still open.

### What I tried
- **Larger fleets against a model of my own.** 2,200 random runs (119,000 ticks) of 300 to 30,000 robots. They had grids, corridors, heaps, far outliers, clusters 65,536 apart, bursts of jumps and removals, changes of ranges, exactly enough room or one less, and a table replaced by its copy. Events, refusals, rings, a loop's order and stuck robots all agreed. Plans released the right robots and left no loop free.
- **Other builds.** With `--no-avx512`, those runs gave the same answers in the same order. So did 60 runs of up to 600 robots as JavaScript and as Wasm. I ran nothing on ARM, or on a processor without AVX2.
- **Overwriting what's lent:** the events, the stuck list and the plan, for 5,000 ticks. Every later answer matched an untouched table's. The compiler refuses a list of leaders that's kept past a removal, and a rule or a cost that reads the table.
- **72 plans for a million robots** in grids with 2 or 6 million pairs, with whirlpools, one-way streets, and costs that are tied, random or rise across the floor. The slowest took 2.3 s. Also heaps of 4,000 robots on one spot (8 million pairs), where a tick took under 2 s.
- **"No slower than today",** against the commits before the last two tickets. The busy floor and bench/odd_loads.stet gave the same sums, and times that I couldn't tell apart.
- **Shipping.** A program with README.md's second example passed `stet release` and printed what README.md shows. `stet prove deps` passed there too.

### Bug: `stuck()` and `plan` can take time for the whole fleet when nobody is stuck
- **Input:** A million robots stand 1000 apart in a line, with near 1000 and clear 1500, and each waits on the next. Tick, and call `rings()`. Then remove robot 1, add it again, tick with the same positions, and time one call of `stuck()`, or of `plan`. There's no ring, and nobody is stuck or backing off.
- **Right answer:** An empty list in next to no time, however long the line is. README.md says that the search for stuck robots takes "time that grows with the stuck robots and their pairs", and that "a plan only visits the robots that are in rings or backing off".
- **What it did:** The lists were empty, but either call took 18 to 22 ms, which is two or three times as long as the tick. With 10,000 robots it took 0.2 ms, so the time grows with the fleet.
- **How much it matters:** Little, unless someone budgets a control loop by those two sentences.

### For the owner to decide
These may be what you want, so I don't count them as bugs.
1. **Growing a table one step at a time takes minutes.** README.md says to call `reserve` and repeat a refused tick, but neither it nor the refusal says how much room to add. With 100,000 robots and 31,430 pairs, adding room for one more pair after each refusal took 137 s, where doubling took 0.1 s. Making room for each of 100,000 robots as it was added took 88 s, against 0.04 s. With 10,000 robots those took 1 s and 3 s. Should README.md say to double?
2. **Little room for pairs makes ticks slower, even if no pair is open.** A million parked robots 1050 apart in a grid, with near 1000, took 11 ms a tick with room for 100 pairs, and 4 ms with room for a million. For 10,000 robots it was 68 µs, against 24 µs with room for 10,000. README.md doesn't say that `max_pairs` affects speed.
3. **Rings that are kept past the next call are copied without a word.** README.md says to use or copy them first, but `rings = table.rings()`, then `plan`, then `rings.has(robot)` compiles. The answer is right, but the copy allocates, and grows with `max_robots`. With three robots in a table with room for a million, it took 0.6 ms each time, against 0.1 µs with `plan` first.
