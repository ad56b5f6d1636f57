# drift
Devices stamp events with their own clocks, which start at different times and run at slightly
different speeds. This package turns a reading on one device's clock into a guaranteed range on
another's, and says whether one event came before another, came after it, or is too close to tell.

You give it a limit on how fast the clocks drift apart, and the stamps of messages that the devices
have exchanged. If the limit holds and the stamps are honest, the true reading is always inside the
range. More messages can only narrow it, and messages that contradict the limit are refused and
named. Use a [relation](#relating-two-clocks) for two devices, and a
[network](#relating-many-clocks) for more.

Add the package to your project with `stet add DIR clocks/drift`, where DIR is this folder. That
takes a minute or two, since it repeats the proof that no check in the package can fail.

## Relating two clocks
A relation converts readings from its *source* clock to its *target*. Readings are any Ints.

```stet
import clocks/drift { Limit, Message, Relation }

fn main() {
  // Both clocks count milliseconds, and their speeds differ by at most 100 parts per million.
  var relation = Relation("phone", "server", Limit.ppm(100))
  relation.add(Message("phone", 1_000, "server", 50_012))  // Sent at 1,000, received at 50,012.
  relation.add(Message("server", 50_013, "phone", 1_020))

  Console.print("{relation.convert(61_000)}")              // 109986..=110020
  Console.print("{relation.compare(61_000, 110_021)}")     // before
  Console.print("{relation.compare(61_000, 110_020)}")     // too_close
  Console.print("{relation.reversed().convert(110_000)}")  // 60981..=61014

  relation.add(Message("server", 200_000, "phone", 61_000)) catch problem {
    // these messages contradict the drift limit:
    // server 200000 -> phone 61000, phone 1000 -> server 50012
    Console.print("{problem}")
  }
}
```

| Call | What it does |
|-|-|
| `Relation(source, target, limit)` | Starts a relation between two named clocks. |
| `add(message)` | Tightens it with a message that went either way, or fails with a `Contradiction`. Messages may come in any order. |
| `add_consistent(messages)` | Adds those that it can, and returns a `Contradiction` for each of the rest, with the refused message first. |
| `convert(reading)`, `convert_range(range)` | Returns a `Range` on the target, which includes its `earliest` and `latest`. |
| `earliest(reading)`, `latest(reading)` | Returns one end of that range, which only needs messages in one direction. |
| `compare(source_reading, target_reading)` | Returns `:before`, `:after` or `:too_close`. `Range.compare` does the same for two ranges on one clock. |
| `reversed()` | Swaps the source and the target. |
| `chain(next)` | Goes on from the target to a third clock. |
| `intersect(other)` | Combines two relations between the same clocks, or fails with a `Contradiction` or `DisjointLimits`. |

A conversion fails with `NoRange.unbounded` until a message has gone each way, and with
`NoRange.overflow` if the range doesn't fit in Ints. A call whose clock names don't match fails with
`WrongClock`. A relation can't withdraw a message. To see a chain of three clocks that tick at
different rates, run `stet run demo/main.stet`.

### Stating a limit
| Call | What it says |
|-|-|
| `Limit.ppm(n)`, `Limit.ppb(n)` | The target's speed, as the source measures it, is within n parts per million or billion of nominal. |
| `Limit.each_ppm(m, n)` | The source is within m ppm of true time, and the target within n. **Use this one for figures from data sheets.** |

If the clocks' ticks differ, give any limit their rates, as in
`Limit.ppm(50, source_hz: 32_768, target_hz: 1_000)`.

A drift below zero or of 100% or more, a rate below 1, or a `Range` that ends before it starts is a
panic in your code. Check figures from outside with `Ppm.of`, `Ppb.of` or `Hertz.of`.

## Relating many clocks
A network has a *reference* clock, and others that each have a limit against it. It takes messages
between any two of them, and *holds* those that it has accepted until you withdraw them. Every
answer uses every held message, so you never need to chain or intersect anything yourself.

```stet
import clocks/drift { Limit, Message, Network }

fn main() {
  // Every clock counts milliseconds, and each limit is against the hub.
  var network = Network("hub")
  network.join("base", Limit.ppm(1))
  network.add(Message("hub", 0, "base", 5_250))
  network.add(Message("base", 5_250, "hub", 500))
  Console.print("{network.convert("base", 3_606_000, "hub")}")  // 3600745..=3601255

  // A phone has a poor clock, but a quick exchange with each of them.
  network.join("phone", Limit.ppm(100))
  network.add(Message("hub", 1_000, "phone", 9_002))
  network.add(Message("phone", 9_002, "hub", 1_004))
  network.add(Message("phone", 9_010, "base", 6_012))
  network.add(Message("base", 6_012, "phone", 9_014))
  Console.print("{network.convert("base", 3_606_000, "hub")}")       // 3600990..=3601010
  Console.print("{network.compare("phone", 9_009, "base", 6_013)}")  // before

  // [base 6012 -> phone 9014, phone 9002 -> hub 1004]
  Console.print("{network.reasons_for_latest("base", 3_606_000, "hub")}")

  _ = network.withdraw(Message("phone", 9_002, "hub", 1_004))
  Console.print("{network.convert("base", 3_606_000, "hub")}")  // 3600990..=3601255
}
```
You can run this example with `stet run demo/network.stet`.

| Call | What it does |
|-|-|
| `Network(reference)` | Starts a network that has one named clock. |
| `join(clock, limit)` | Adds a clock, at any time. The limit's source is the reference, and no other limit is assumed. |
| `change_limit(clock, limit)` | Replaces a joined clock's limit with any other, for past and future readings, and keeps every message. Fails with a `Contradiction` if they rule it out. |
| `add(message)` | Tightens it, or fails with a `Contradiction`: the refused message, and then held ones in order around their loop. Adding a held message again changes nothing. |
| `add_consistent(messages)` | Adds those that it can, in turn, and returns a `Contradiction` for each of the rest. |
| `withdraw(message)` | Takes a message away, and returns whether it was there. Those that were refused aren't remembered, so add them again yourself. |
| `convert(source, reading, target)`, `convert_range(source, range, target)` | Returns the narrowest safe `Range` on the target. |
| `earliest(source, reading, target)`, `latest(…)` | Returns one end of that range. |
| `reasons_for_earliest(source, reading, target)`, `reasons_for_latest(…)` | Returns the messages that the end rests on, along a route from the target for the earliest, and from the source for the latest. |
| `compare(source, source_reading, target, target_reading)` | Returns `:before`, `:after` or `:too_close`. This can order events whose ranges on the reference overlap. |

The source and the target may be the same clock. An end fails with `NoRange.unbounded` until there's
a route of messages for it, and overflows as a relation's does. `WrongClock` is `:already_joined`
for a name that joins twice, `:not_joined` for one that hasn't joined, `:reference` for a change to
the reference's limit, and `:repeated` for a message from a clock to itself.

After `change_limit`, every answer is as if the clock had joined with its new limit, so a looser one
may widen ranges. Messages that the old limit refused aren't remembered, so add them again yourself.
If held messages contradict the new limit, the old one stays, and the `Contradiction` names one loop
of them, in order. They're all still held. Choose another limit, or withdraw a message that you
doubt and try again, though there may be more loops.

If two routes tie, a hash of their messages chooses which is named, and not the order that they came
in.

## What it assumes
- Each clock runs forward smoothly, and its reading is the number of whole ticks. Unwrap a counter
  that wraps, and give a clock a new name when it's reset or stepped.
- A tick is the step that the clock really takes. If it reports milliseconds but moves 16 at a time,
  divide its stamps by 16 and give its rate to match, or ranges can miss the true reading.
- The limit holds over every stretch of time. Within it, speeds may change as often as they like.
- The sender stamps a message no later than the receiver does. Delays may be long and lopsided.

A fault that looks like a slow message can't be noticed, so a relation that has accepted every
message is no proof that its limit holds. And a bad stamp that's accepted is believed: ranges can be
wrong, and good messages are refused. If many contradictions name one accepted message, withdraw it
from a network, or build a relation again without it.

**A batch in order of device can let a bad stamp in first, and so lose many good messages.** In one
day with ten receive stamps that were a second early, a batch in order of time refused just those
ten, and one in order of device refused 7,688. So put a batch in order of time if you can.

## What is proved, and what is only tested
**The main promise is proved.** If the [assumptions](#what-it-assumes) hold, the true reading is
inside the range, events are never put in the wrong order, and no contradiction is ever reported.
That's so however a relation was built, reversed, chained or intersected. In a network, a search
that isn't proved finds the route of messages behind each answer, so there the promise is **checked
on every call** by code that is proved. A wrong route would panic, and never give a wrong answer.

truth.stet describes the clocks that the proofs are about. The claims are in drift.stet, laws.stet,
limit.stet, range.stet and network.stet, and a network's check is in route.stet.

**These are proved of relations,** even if the stamps are wrong.
- A limit allows just the speeds that you stated. A chain's is the product of its links' limits, and
  an intersection's is the speeds that both allow.
- Adding more or intersecting never forgets an accepted message. After adding one, a relation rules
  out just what it did before, and what that message does under its limit. So a range between two
  clocks leaves out a reading exactly when one of their messages rules it out.
- A chain rules out just what its second link does, with the middle clock at the unrounded ends of
  the first link's range.
- An intersection is the widest relation that's no wider than either part, and has both limits.
  While no chain has more than three links, it fails only if there's no such relation. With longer
  ones, it can also fail by [the rule on loops](#tightening-relations-in-rounds).
- A relation and its reverse pair up the same readings, and agree on the order of events.
- Where a reading has a range, its event is ordered against exactly the readings outside that range.
  Two ranges are ordered exactly when they don't overlap.
- More evidence never widens a range, in that relation or in any that's made from it by reversing,
  chaining, intersecting or adding the same messages. Nor does it take a reading's range away, or
  undo the order of two events.
- A message between the right clocks is refused exactly when the relation already puts its arrival
  before its sending. That includes any that contradicts an accepted message under the relation's
  limit. A refused message changes nothing.
- No relation contradicts itself, so no range ends before it starts.
- If the limits hold, the messages that a `Contradiction` names can't all be honest. They're all
  messages that you gave, and none is named twice. From `add`, they're the refused one and then at
  most one for each link of the relation's longest chain, and from `intersect`, at most two for each
  link.
- `add_consistent` accepts and refuses just what `add` would, one message at a time. With a message
  between the wrong clocks, it fails and changes nothing.
- Calls end, and no index, sum or other check in a relation's own code can fail, apart from the two
  checks among the gaps below. An overflow is reported only when an end of the range doesn't fit in
  an Int.

**These are proved of networks.**
- A call fails with `WrongClock` exactly when its names are wrong. If it says that a clock has
  joined, hasn't joined or is the reference, that's so.
- An edit that fails changes nothing, and nor does adding a held message, withdrawing one that isn't
  held, or giving a clock the limit that it has.
- Changing a limit records the new one. Every message is still held, and every other clock keeps its
  limit.
- Adding or withdrawing a message leaves the others held. So does a batch, which adds only its own
  messages, and returns a contradiction for each that it doesn't add.
- On a single clock, readings convert to themselves, and are ordered as numbers.
- Calls end, and no index or sum in a network's own code can fail. It can still call `panic`.

**These are checked on every call to a network,** by proved code that would panic otherwise. A long
route has shortcuts, which the same code checks once, when they're made.
- A refused message's contradiction is that message and then held ones, in order around a loop. If
  the limits hold, they can't all be honest.
- A refused limit's contradiction is a loop of held messages. If that limit and the other clocks'
  hold, they can't all be honest. So with honest messages, and the other limits true, a true limit
  is accepted and the answers are then true, even if the old limit was wrong.
- Reasons are held messages, in order along a route between the two clocks.

**These are only tested of relations.**
- No narrower range would be safe, for one link or a chain of them. The test makes up clocks that
  keep their limits, fit every accepted message, and read each end of the range.
- Ranges and refusals match two plain models. One is of two clocks. The other is of chains that take
  direct messages, are intersected under tighter limits, and are chained again.
- A contradiction whose loop takes each message once lists them in order around it, and they're
  refused again by themselves.
- Relations stop growing when they're [tightened in rounds](#tightening-relations-in-rounds), with
  honest stamps or bad ones, apart from the exception there. The check of a loop gives up after four
  rounds of its own, so it could miss one.
- A `WrongClock` names the right clock, each failure has the right words, and a long log doesn't
  slow calls, in any order.

**These are only tested of networks.**
- The search uses each present limit and every held message that could matter, and misses no route.
  It works from its own copy of those, which the proofs don't cover. If it lost a message or kept an
  old limit, a range could be too wide, a contradiction could be missed, or a call could panic.
- Each range is the narrowest that's safe, every contradiction is found, and events are ordered
  exactly when one is outside the other's range. These are checked against a plain model of possible
  clocks.
- Ranges, orders and refusals don't depend on the order of messages, or on any that were refused or
  withdrawn. More messages never widen a range. A batch does what `add` would, one message at a
  time.
- After a change of limit, ranges, orders, reasons and refusals are as if the clock had joined with
  it. A limit is refused exactly when no clocks could keep it and have stamped the held messages.
- The reasons alone give the same end, and fail when it does. Ends are unbounded or overflow as
  those of relations do.
- No call panics. A network's calls of `panic`, which `stet add` counts, are each for a fault in the
  search.
- Each failure has the right words, and a day's messages are handled in time.

**The proofs have these gaps.**
- The clocks in them change speed at any number of moments. truth.stet argues that this covers speeds that
  vary smoothly.
- They rely on the claims of Stet's big integers, and don't cover a panic inside Stet's libraries.
  A greatest common divisor isn't proved, so each is checked on every call, and a wrong one would
  panic.
- They don't cover running out of memory, or the check that a relation has no more parts than any
  memory could hold.
- Nor do they cover running out of stack, so `stet add` lists three recursions as unproved guards.
  Each walks down a tree that's proved to stay balanced, which is a few dozen levels at most.
- A chain keeps its limit and its ranges, and not its middle clock. So messages that are added to
  it, or intersected with it, may be accepted although the links' messages together would refute
  them, and its ranges may then be wider than all of those allow. A network has neither gap.

## Speed
### Relations
The arithmetic is exact, and only the final range is rounded. A relation keeps just the messages
that tighten it somewhere, at about 1 KB each. bench/main.stet times a day of exchanges, one a
second, in which all 172,800 messages are kept. Adding one takes about 6 µs in order, oldest or
newest first, and 25 µs shuffled. A conversion takes about 3 µs. Those grow only slowly with more
messages, and copying or reversing a relation shares its evidence, so it's as quick as a conversion.

Chaining two such days takes a second, and intersecting that with a third takes five. A chain or an
intersection is a snapshot, so make it once and convert many readings, and make it again to take in
its parts' later messages.

### Networks
bench/network.stet times a day among 20 clocks of 2 to 100 ppm, up to four hops from the reference,
in which 30 pairs exchange once a minute. Those 86,400 messages take about 170 MB. The times are the
least and the most over delays of 0.2 to 200 ms, varied or steady, and clocks at the edge of their
limits.

| Job | Time |
|-|-|
| Adding them singly, as they happen | 1 to 2 s |
| Adding them as one batch, in any order | 0.2 to 3 s |
| Converting 100,000 readings onto the reference | 0.6 to 2 s |
| Comparing 1,000 pairs of events on other clocks, at most a second apart | 0.02 to 1.5 s |
| Withdrawing a message, which adds all the others again | 0.2 to 3 s |
| Changing a clock's limit, which adds them all again | 0.2 to 3 s |
| Joining a clock afterward | up to 0.5 s |

If the clocks' speeds wander and the reference is seldom heard, a route can have thousands of
messages. Adding such a day, converting and comparing take 2 to 8 s in all, or up to 20 s with one
batch. Joining 30,000 clocks that share a limit, with an exchange each, takes 0.3 s.

The following jobs are slower.
- **Adding singly or in small batches is slow while delays fall all day.** A message costs more the
  more of the past it tightens. With every delay falling steadily from 864 ms to none, each tightens
  all of it, and the day takes 90 s, whether singly or in batches of 600. Other such days took up to
  200 s. As one batch, it takes 3 s.
- **The reference's log is slow to add if it comes late.** If the other clocks' day is already held,
  its 14,400 messages take 50 s, singly or in batches of 600. As one batch, they take 2 s.
- **Converting between two clocks that aren't the reference** searches the messages around that
  time, and further when delays are long. That takes 1 to 60 ms. Comparisons that have to search
  most of the day take 20 ms each.
- **Converting onto a very loosely limited clock is slow if the reference is never heard.** One
  conversion took 2 s at 990,000 ppm, and 25 s at 999,999 ppm.
- **A long route is slow to list,** which reasons, contradictions and conversions onto other clocks
  all do. One of 1,500 messages takes 3 ms, and one of 43,000 takes 2 s.
- **A batch that has contradictions** is split until it finds them. In order of time or of device
  (by sender, then receiver, then time), that takes about 1 s with delays of 20 to 200 ms, and up to
  15 s with quick or steady ones. It has taken 27 s with each sender's receivers mixed together, and
  22 s on a wandering day, whose loops are long.
- **A limit that's refused** takes under 0.1 s if it's far out. If few messages contradict it, it
  can take twice as long as one that's accepted, and on a wandering day it has taken 25 s.
- **Many clocks are slow if each has a different limit,** since the exact numbers grow with each.
  For 1,000 of them with ten exchanges each, joining each just before its messages takes 63 s.
  Joining them all first takes 3 s. Those 20,000 messages need 1 GB.
- **A long line of clocks costs more,** since work grows with a route's length. Adding 20,000
  messages along a line of 500 clocks takes 1 s.

The scripts in slow/ time many more days, and take too long for `stet test --scripts`.

## Tightening relations in rounds
A network is the simpler way to use messages among many clocks. But you can also chain and intersect
their relations in rounds, and carry on after a contradiction. Two hundred rounds among five clocks
take 0.1 s, with a bad stamp or without.

With a bad stamp, a loop of messages can arrive before it left, so that a route looks tighter each
time that it goes around. So there's a rule on loops: **`intersect` fails if its result would rest
on a route that goes twice around messages that it can show aren't all right.** It checks the
longest such route each way, under the limits of all of the relations that went into the two, and
the `Contradiction` names the messages that the route repeats. No range is right until you leave the
bad message out. Checking a loop is slow if it passes many clocks: with bad stamps among 20 clocks,
a round that usually takes 0.1 s has taken 25 s.

Relations then stop growing within a few rounds, with one rare exception that needs no bad stamp.
Where all of the messages and limits can be true, ranges stay exact even if they never settle, so
**set a limit on your rounds.** Say that a never drifts from c, nor b from d, and the other pairs
are at 100 ppm. Let a 5 → b 7 mean that a sent a message at 5 and b received it at 7. By a 0 → b 0
and b 1,000,050 → a 1,000,000, b gained on a. By d 0 → c 0 and c 1,000,000 → d 999,950, d lost on c.
Both can only be so at different times, so a 0 → c 0 must have been very slow. Each round shows 48
more ticks of that delay, and adds two messages to a route.
