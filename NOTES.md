# Notes

## Open questions about the spec
- **May a clock's speed change?** We assume so: it may wander anywhere within the limit, at any
  time. Assuming a steady speed would give narrower ranges, which a warming crystal would escape.
- **Which exchange is to blame for a contradiction?** The stamps can't say, so we name a set of
  messages that can't all be right, and refuse the one that came last. If a bad message gets in
  first, it's the later, good ones that are refused, and each refusal names the bad one.
  Until the caller builds the relation again without it, its ranges and orders can be wrong. The
  alternative is to keep every message, so that one can be withdrawn or outvoted.
- **Should a chain remember its middle clock?** We assume not: it's a relation between its two ends,
  with the product of its links' limits. Say a and b were seen to keep pace, and b never drifts from
  c. The chain from a to c still accepts two direct messages that show c gaining 5% on a, if each is
  within its ranges and a's limit is 10% (tests/chaining.tests). Its ranges stay safe for honest
  stamps, but that contradiction only shows by chaining from b through a to c, and intersecting.
  It costs precision too. With a at 100 ppm and a slow link from b to c, both at 1 ppm, a quick
  exchange between a and c left a range 523 ms wide an hour later, where going through a gave 29 ms.
  The alternative is a network type that keeps every link, and tightens each through the others.
- **May a clock move several ticks at a time?** We assume not, so the caller has to scale the stamps
  of a coarse clock. One that doesn't can get wrong ranges, with no warning. The alternative is for
  a limit to take each clock's resolution, and widen ranges by it.

## Rules that must always hold
1. If my drift limit holds and my stamps are honest, the true reading is inside the range that I
   get, however the relation was reversed, chained or intersected.
2. More evidence never widens a range.
3. Two events are ordered only when their ranges don't overlap, and never in the wrong order.
4. Messages that contradict the limit are refused and named, and change nothing.
5. Honest messages are never called a contradiction while the limit holds.
6. A range between two clocks is no wider than their messages and their limit make necessary.
7. No call panics or runs forever, whatever stamps it's given.
8. A long log doesn't make adding, converting or reversing much slower, in whatever order it comes.
9. Combining relations again and again, with no new messages, doesn't keep making them larger.

## Other rules
- An exchange is given as its separate messages, so a request can be accepted and its reply refused.
- A drift of 100% or more can't be stated, since it would let a clock stop.
- Clock names are compared exactly. A relation's two must differ, so a chain can't end at its start.
- `chain` and `intersect` turn their argument around if it faces the other way.
- A chain's limit is the product of its links' limits, and applies to messages that are added to it.
- An intersection takes both limits to hold, and applies the tighter one to all of its evidence. If
  it has several contradictions, it reports one.
- `add_consistent` adds nothing if any of its messages is between the wrong clocks.
