# Notes

## Open questions about the spec
None.

## Rules that must always hold
1. Two robots that are near each other after a tick are in an encounter, and it lasts until they're clearly apart or one is removed.
2. Every encounter has one beginning and at most one ending, whichever robot is named first.
3. Right of way and the start time stay fixed during an encounter.
4. Removing a robot ends all its pairs, and no others, before its number can be reused.
5. A robot is flagged exactly when it's in a ring of robots that all wait on one another.
6. A call that's refused changes no encounter or back-off, and loses no event.
7. Only making a table, or making it larger, allocates.
8. A robot is called stuck exactly when it's in a ring or waits, however indirectly, on a robot in one.
9. After a plan, every loop of waiting has a robot backing off, and each choice was made for a loop that had none.
10. A robot backs off until a plan finds nobody waiting on it, or it's removed. Each choice has at most one release.
11. Backing off changes no encounter, right of way or ring, nor who is waiting or stuck.
12. Nothing that the table returns lets a caller spoil its later answers, and out-of-date rings or stuck robots are never read as current.
13. Each tick goes by the ranges that were last set, and those are the ones that are read back. Nothing else changes them.
14. Setting the ranges that a table already has changes nothing, not even the order of later answers or their speed.
15. From 100 ticks after robots are removed, a tick takes at most twice as long as in a table that only ever had the rest.
16. From 100 ticks after the ranges change, a tick is as quick as in a table that always had the new ones.

## Other rules
- The caller decides right of way. It passes a rule to each tick, and the table asks it once for each encounter.
- A robot waits on another for as long as it yields to it in an open encounter, whether or not it has stopped.
- The table breaks no ring itself, since right of way is fixed. It flags the ring, and a plan says who backs off, but the caller has to move a robot clear, or remove one.
- A tick that would leave more pairs than there's room for is refused whole. The caller can make room and repeat it.
- Setting the ranges begins and ends nothing by itself. The next tick ends an open encounter only if it's past the new clear, even if the new near wouldn't have begun it, and the rest keep their right of way and start time.
- Ranges outside the limits panic, as they do for a new table. Setting wider ones adds no room, so the next tick may be refused.
- "Persistent" means from one tick to the next. Nothing is saved to disk.
- The caller chooses robots' numbers. Adding one that's in use, or removing one that isn't, is refused.
- Every robot in the table needs a position in each tick, and a refusal names the lowest number that has none. Positions of other numbers are ignored.
- Distance is the straight line between two positions at a tick. Robots that pass each other between ticks don't meet, and walls don't count.
- The time is only stored, so it may repeat or go back.
- The rule for right of way is always given the lower number first, and isn't asked in a refused tick.
- Loops of waiting that share a robot are one ring. A robot that's only queued behind a ring isn't in it.
- A ring that's a single loop is listed in the order that its robots wait, from any one of them. Otherwise the order of pairs, rings, endings and beginnings means nothing, and even a tick with no events may change it, but the same calls always give the same order.
- A robot's leaders, those that yield to it, the stuck robots and those that are backing off are each listed once, in any order. A number that isn't in the table has no leaders or yielders, and is neither stuck nor backing off.
- A plan first releases, and then chooses. Each choice is the cheapest robot of a loop that has nobody backing off, and in a tie the highest number. Loops are taken in any order, but the same calls always give the same answers.
- A plan needn't choose as few robots as it could. A later choice may be in an earlier one's loop too, and both stand.
- A plan is never refused. It asks for a cost once for each robot that's in a ring and isn't backing off, and for no other.
- Removing a robot drops its back-off with no release, and a robot that takes its number starts free. Making the table larger keeps every back-off.
