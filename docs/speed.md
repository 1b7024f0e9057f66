# Speed

[README.md](../README.md) has the costs that every user should know, and this page has the detail.

## Ticks

These times are for one core of an Intel Xeon with AVX-512, with `near` at 1 m and a coin toss for right of way. With only AVX2, a tick takes a quarter to a half longer.

bench/busy_floor.stet runs ten minutes of a warehouse: 12,000 ticks of 10,000 robots, with about 8,600 pairs open and 400 events in each tick. It takes 0.85 s in all. A `tick` takes 37 µs, `find_rings` takes 26 µs, and asking `is_waiting` of every robot takes 0.2 µs. The program peaks at 2.6 MB, or about 5.5 MB once Linux has moved its unused room into huge pages.

bench/main.stet has robots driving across an open floor:

| Robots | Floor for each | Open pairs | `tick` | `find_rings` | `remove` |
|-:|-:|-:|-:|-:|-:|
| 100 | 10 m² | 30 | 0.5 µs | under 0.1 µs | under 0.1 µs |
| 100 | 1 m² | 210 | 1.3 µs | 1.2 µs | 0.1 µs |
| 10,000 | 10 m² | 2,100 | 30 µs | 1 µs | under 0.1 µs |
| 10,000 | 1 m² | 22,000 | 0.13 ms | 0.14 ms | 0.1 µs |
| 1,000,000 | 10 m² | 210,000 | 15 ms | 0.5 ms | 0.1 µs |
| 1,000,000 | 1 m² | 2,100,000 | 65 ms | 75 ms | 1 µs |

Those are averages. The table sorts its robots by position, and sorts them again when several have moved about three quarters of `near`, so that tick takes two or three times as long. If robots move that far in every tick, 10,000 of them take about 0.35 ms. Numbers that are close together are quicker than scattered ones. bench/odd_loads.stet times cases like these.

Robots that you remove go on costing time for up to 64 ticks, and the last of those sorts the rest again. From then on, a tick takes at most twice as long as in a table that only ever had the rest, and usually no longer. test/lingering_costs.sh compares the two.

`set_ranges` takes constant time. After a real change, the next tick sorts the robots afresh, which for a million that stand still takes about four times as long as usual. From 100 ticks after a change, ticks are as quick as in a table that was made with those ranges, however many encounters the old ones opened. test/changed_ranges.stet and test/lingering_costs.sh compare the two.

If the number of open encounters falls by over a quarter, for any reason, and stays down for 64 ticks, the last of those lays the rest out afresh. That tick takes about 0.1 µs longer for each that's still open, which is 1 ms for the busy floor, or a quarter of a second for 2 million.

The table's hashes are fixed, so someone who chooses positions or numbers to defeat them can make a tick slow, though not wrong.

## Rings, stuck robots and plans

Each of these begins with the search for rings, and whichever you call first after a tick or a removal pays for it.

- **The search for rings** takes O(`max_robots` + open pairs) at worst. It starts from each encounter since the last search that may have closed a loop or broken one, and visits everyone that those robots wait on, however indirectly. It also goes over every ring that it keeps. After a tick, one new encounter near the back of a long queue is enough to take it down the whole queue. After a removal, so is a broken ring that waited on that queue. If `max_robots` such changes have piled up, it starts from every number. The first search after `reserve` counts every encounter as new. Asking again takes constant time until the next tick or removal.
- **`find_stuck` and `is_stuck`** add time for all the stuck robots and their pairs, once after each tick or removal, however little it changed.
- **`plan`** adds time for each robot that's backing off, and O(p log p) for the p pairs of all the robots in rings, however the loops overlap. It does that on every call, even if nothing has changed.

For a million robots with up to 2 million pairs, allow these times, after a tick or a removal alike. A line in which each waits on the next has no ring, and can still take about 25 ms for any of the three, or 0.2 s if it's shuffled.

| | Search for rings | Added for the stuck robots | Added for a plan |
|-|-:|-:|-:|
| Neighbors have close numbers | 0.1 s | 0.1 s | 1 s |
| Numbers are shuffled | 0.2 s | 0.2 s | 2.5 s |

test/large_deadlocks.stet has a million robots in a line, triangles, a loop, a queue, a ladder and packed grids. A caller who asks for none of this pays for no search, and only for its room. The stuck robots and the plan take 72 bytes for each robot, when the table is made or enlarged. In a large table that takes no memory until it's used.
