# Notes

## Open questions about the spec
- **Who decides right of way?** The spec gives no rule, and a fixed ranking could never form a ring. So the caller passes a rule to each tick, and the table asks it once for each encounter.
- **When is a robot waiting?** The table sees only positions. It takes a robot to wait on another for as long as it yields to it in an open encounter, whether or not it has stopped.
- **Who breaks a ring?** Right of way is fixed, so the table only flags it. The caller has to move a robot clear, or remove one.
- **What if there are more pairs than room?** The table can't allocate in a tick, and a pair that was left out could collide. So it refuses the whole tick, and the caller can make room and repeat it.
- **May reading the rings take two calls?** It takes one, `rings()`, which searches and then lends the table's own rings. Stet can only lend those for editing, so a caller who assigns to them breaks rule 5. README.md warns of that. To rule it out, either one call would search and another read, or every `tick` and `remove` would pay for a search.

## Rules that must always hold
1. Two robots that are near each other after a tick are in an encounter, and it lasts until they're clearly apart or one is removed.
2. Every encounter has one beginning and at most one ending, whichever robot is named first.
3. Right of way and the start time stay fixed during an encounter.
4. Removing a robot ends all its pairs, and no others, before its number can be reused.
5. A robot is flagged exactly when it's in a ring of robots that all wait on one another.
6. A call that's refused changes no encounter and loses no event.
7. Only making a table, or making it larger, allocates.

## Other rules
- "Persistent" means from one tick to the next. Nothing is saved to disk.
- The caller chooses robots' numbers. Adding one that's in use, or removing one that isn't, is refused.
- Every robot in the table needs a position in each tick, and a refusal names the lowest number that has none. Positions of other numbers are ignored.
- Distance is the straight line between two positions at a tick. Robots that pass each other between ticks don't meet, and walls don't count.
- The time is only stored, so it may repeat or go back.
- The rule for right of way is always given the lower number first, and isn't asked in a refused tick.
- Loops of waiting that share a robot are one ring. A robot that's only queued behind a ring isn't in it.
- A ring that's a single loop is listed in the order that its robots wait, from any one of them. Otherwise the order of pairs, rings, endings and beginnings means nothing, but the same calls always give the same order.
