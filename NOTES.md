# Notes

## Rules that must always hold
1. If my drift limit holds and my stamps are honest, the true reading is inside the range that I
   get, however the relation was reversed, chained or intersected, and in a network too.
2. More evidence never widens a range.
3. Two events are ordered only when their ranges don't overlap, and never in the wrong order.
4. A message that contradicts the limits is refused, and so is a new limit that held messages
   contradict. A refusal names the messages, each once, and changes nothing. A network refuses a
   message exactly when no clocks that keep their limits could have produced both it and the
   accepted ones, however many devices that involves.
5. Honest messages are never called a contradiction while the limit holds.
6. A range between two clocks is no wider than their messages and their limit make necessary. In a
   network, that counts every accepted message and every clock's limit.
7. No call panics or runs forever, whatever stamps it's given.
8. A long log doesn't make adding, converting or reversing much slower, in whatever order it comes.
   Of a network, this only asks that a day's 86,400 honest messages among 20 clocks are added, as
   they happen or as one batch in any order, with 100,000 conversions onto the reference and 1,000
   comparisons, in under a minute, however their speeds wander within their limits and however
   seldom the reference is heard. That doesn't cover adding them singly while delays fall all day,
   which a batch serves. A withdrawal or a change of limit may cost as much as that batch.
9. Combining relations again and again, with no new messages, doesn't keep making them larger, even
   if some stamps are bad. The exception is that where all of the messages and limits can be true,
   ranges stay exact, even if they never settle.
10. A network's ranges, orders and refusals depend only on its clocks' present limits and the
    messages that it now holds, never on their order or on anything refused or withdrawn. After a
    change of limit, those answers and the reasons are as if the clock had joined with it.
11. The reasons for an end of a range are accepted messages along one route, and the same clocks
    with only those messages give the same end.
12. Changing a limit loses no message, and changes no other clock's limit.
13. Converting and comparing only read a network.

Rules 2 to 5 and 7 hold for relations and networks alike.

## Other rules
- A contradiction blames none of the messages that it names. The one that came last is refused, even
  if a bad one got in first.
- If a contradiction's loop takes a message more than once, it's listed only where it first comes.
- If an intersection or a new limit has several contradictions, one is reported. For a limit, it's
  the same one whatever order the messages came in.
- An exchange is given as its separate messages, so a request can be accepted and its reply refused.
- Clock names are compared exactly. A relation's two must differ, so a chain can't end at its start.
- `chain` and `intersect` turn their argument around if it faces the other way.
- A chain's limit applies to messages that are added to it, and an intersection's applies to all of
  the evidence of both its parts.
- Withdrawing a message that names an unknown clock, or one clock twice, fails as a wrong clock.
