# Notes

## Open questions about the spec
- **Should relations stop tightening where the exact answer never settles?** Rule 9 says so, but
  ranges must stay as they are wherever all of the messages and limits can be true. The two clash if
  two separate loops of messages can only both be right because a third message was very slow. Each
  round then shows a little more of that delay, and makes the relations a little larger. README.md
  has an example. We keep the exact ranges. The alternative is for `intersect` to ignore a route
  that takes a message twice, which would widen some ranges from honest messages.

## Rules that must always hold
1. If my drift limit holds and my stamps are honest, the true reading is inside the range that I
   get, however the relation was reversed, chained or intersected, and in a network too.
2. More evidence never widens a range.
3. Two events are ordered only when their ranges don't overlap, and never in the wrong order.
4. Messages that contradict the limit are refused and named, each once, and change nothing.
5. Honest messages are never called a contradiction while the limit holds.
6. A range between two clocks is no wider than their messages and their limit make necessary. In a
   network, that counts every accepted message and every clock's limit.
7. No call panics or runs forever, whatever stamps it's given.
8. A long log doesn't make adding, converting or reversing much slower, in whatever order it comes.
   Of a network, this only asks that a day's 86,400 honest messages among 20 clocks are added, as
   they happen or as one batch in any order, with 100,000 conversions onto the reference and 1,000
   comparisons, in under a minute, however their speeds wander within their limits and however
   seldom the reference is heard. That doesn't cover adding them singly while delays fall all day,
   which a batch serves. A withdrawal or a change of limit may cost as much as that batch.
9. Combining relations again and again, with no new messages, doesn't keep making them larger, even
   if some stamps are bad.
10. A network's ranges, orders and refusals depend only on its clocks and the messages that it now
    holds, never on their order or on anything refused or withdrawn.
11. A network refuses a message exactly when no clocks that keep their limits could have produced
    both it and the accepted ones, however many devices that involves.
12. The reasons for an end of a range are accepted messages along one route, and the same clocks
    with only those messages give the same end.
13. A network's answers depend on each clock's present limit, never on one that it had before.
    Ranges, orders, reasons and refusals are as if the clock had joined with it.
14. Changing a limit loses no message, and changes no other clock's limit.
15. Converting and comparing only read a network.
16. A limit that held messages contradict is refused, and the old one stays.

Rules 2 to 5 and 7 hold for relations and networks alike.

## Other rules
- A clock's speed may wander anywhere within its limit, at any time.
- A contradiction names a set of messages that can't all be right, and blames none of them. The one
  that came last is refused, even if a bad one got in first.
- A chain doesn't remember its middle clock, and a relation can't withdraw a message. A network does
  both.
- A clock moves one tick at a time, so the caller scales the stamps of a coarse one.
- An exchange is given as its separate messages, so a request can be accepted and its reply refused.
- A drift of 100% or more can't be stated, since it would let a clock stop.
- Clock names are compared exactly. A relation's two must differ, so a chain can't end at its start.
- `chain` and `intersect` turn their argument around if it faces the other way.
- A chain's limit is the product of its links' limits, and applies to messages that are added to it.
- An intersection takes both limits to hold, and applies the tighter one to all of its evidence. If
  it has several contradictions, it reports one.
- If a contradiction's loop takes a message more than once, it's listed only where it first comes.
- `add_consistent` adds nothing if any of its messages is between the wrong clocks.
- In a network, each limit is against the reference, and no other is assumed.
- A network doesn't remember a message that it refused or that was withdrawn, even when a limit is
  loosened.
- A refused change of limit names held messages only, and blames none of them. If several loops
  contradict the limit, it reports one, whatever order the messages came in.
- Withdrawing a message that names an unknown clock, or one clock twice, fails as a wrong clock.
