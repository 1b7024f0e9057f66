# Notes

## Open questions about the spec
None.

## Rules that must always hold
1. Two robots that are near each other after a tick are in an encounter, and it lasts until they're clearly apart or one is removed.
2. Every encounter has one beginning and at most one ending, whichever robot is named first. Its right of way and start time stay fixed.
3. Removing a robot ends all its pairs, and no others, and drops its back-off with no release. A robot that takes its number inherits nothing.
4. A call that's refused changes no encounter or back-off, loses no event, and doesn't ask the rule for right of way.
5. Each tick goes by the ranges that were last set, which are the ones that are read back. Setting them begins and ends nothing by itself, and setting the same ones changes nothing at all, not even the order of later answers or their speed.
6. A robot is flagged exactly when it's in a ring of robots that all wait on one another. It's stuck exactly when it's in a ring or waits, however indirectly, on a robot in one.
7. After a plan, every loop of waiting has a robot backing off, and each choice was made for a loop that had none.
8. A chosen robot backs off until a plan finds nobody waiting on it, so each choice has at most one release. Backing off changes no encounter, and so no ring, nor who is waiting or stuck.
9. Nothing that the table returns lets a caller spoil its later answers, and out-of-date rings or stuck robots are never read as current.
10. Only making a table, or making it larger, allocates.
11. From 100 ticks after robots are removed, a tick takes at most twice as long as in a table that only ever had the rest. From 100 ticks after the ranges change, it's as quick as in a table that always had the new ones.

## Other rules
- "Persistent" means from one tick to the next. Nothing is saved to disk.
- Distance is the straight line between two positions at a tick. Robots that pass each other between ticks don't meet, and walls don't count.
- The time is only stored, so it may repeat or go back.
- A tick ignores the positions of numbers that aren't in the table. If it lacks both a position and room, it's refused for the position.
- A robot waits on another for as long as it yields to it in an open encounter, whether or not it has stopped.
- Loops of waiting that share a robot are one ring.
- The order among the pairs, the rings, the endings, the beginnings or a list of robots means nothing. The exception is a ring that's a single loop, whose list may start from any of its robots. Even a tick with no events may change the order, but the same calls always give the same one.
- A number that isn't in the table has no leaders or yielders, and is neither stuck nor backing off.
- A plan is never refused, and takes the loops in any order. A later choice may be in an earlier one's loop too, and both stand.
