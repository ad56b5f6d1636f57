# drift
Turns a reading on one device's clock into a guaranteed range on another's. You give it a limit on
the clocks' drift, and the stamps of messages that they exchanged. It gives you a relation that you
can reverse, chain through a third clock, intersect with another, and tighten with more messages.

Add it to your project with `stet add DIR clocks/drift`, where DIR is this folder. That takes a
minute or two, since it repeats the proof that no check in the package can fail.

```stet
import clocks/drift { Limit, Message, Relation }

fn main() {
  // Both clocks count milliseconds, and their speeds differ by at most 100 parts per million.
  var relation = Relation("phone", "server", Limit.ppm(100))
  relation.add(Message("phone", 1_000, "server", 50_012))  // Sent at 1,000, received at 50,012.
  relation.add(Message("server", 50_013, "phone", 1_020))

  Console.print("{relation.convert(61_000)}")              // 109986..=110020
  Console.print("{relation.compare(61_000, 110_021)}")     // before
  Console.print("{relation.compare(61_000, 110_020)}")     // too_close
  Console.print("{relation.reversed().convert(110_000)}")  // 60981..=61014

  relation.add(Message("server", 200_000, "phone", 61_000)) catch problem {
    // these messages contradict the drift limit:
    // server 200000 -> phone 61000, phone 1000 -> server 50012
    Console.print("{problem}")
  }
}
```
demo/main.stet chains three clocks that tick at different rates.

## Calls
A relation converts from its *source* clock to its *target*. Readings are any Ints.

| Call | What it does |
|-|-|
| `Limit.ppm(n)`, `Limit.ppb(n)` | The target's speed, as the source measures it, is within n parts per million or billion of nominal. |
| `Limit.each_ppm(m, n)` | The source is within m ppm of true time, and the target within n. **Use this one for figures from data sheets.** |
| `Relation(source, target, limit)` | Starts a relation between two named clocks. |
| `add(message)` | Tightens it with a message that went either way, or fails with a `Contradiction`. Messages may come in any order. |
| `add_consistent(messages)` | Adds those that it can, and returns a `Contradiction` for each of the rest, with the refused message first. |
| `convert(reading)`, `convert_range(range)` | Returns a `Range` on the target, which includes its `earliest` and `latest`. |
| `earliest(reading)`, `latest(reading)` | Returns one end of that range, which only needs messages in one direction. |
| `compare(source_reading, target_reading)` | Returns `:before`, `:after` or `:too_close`. `Range.compare` does the same for two ranges on one clock. |
| `reversed()` | Swaps the source and the target. |
| `chain(next)` | Goes on from the target to a third clock. |
| `intersect(other)` | Combines two relations between the same clocks, or fails with a `Contradiction` or `DisjointLimits`. |

If the clocks' ticks differ, give any limit their rates, as in
`Limit.ppm(50, source_hz: 32_768, target_hz: 1_000)`. A conversion fails with `NoRange.unbounded`
until a message has gone each way, and with `NoRange.overflow` if the range doesn't fit in Ints.
Names that don't match fail with `WrongClock`.

A drift below zero or of 100% or more, a rate below 1, or a `Range` that ends before it starts is a
panic in your code. Check figures from outside with `Ppm.of`, `Ppb.of` or `Hertz.of`.

## What it assumes
- Each clock runs forward smoothly, and its reading is the number of whole ticks. Unwrap a counter
  that wraps, and give a clock a new name when it's reset or stepped.
- A tick is the step that the clock really takes. If it reports milliseconds but moves 16 at a time,
  divide its stamps by 16 and give its rate to match, or ranges can miss the true reading.
- The limit holds over every stretch of time. Within it, speeds may change as often as they like.
- The sender stamps a message no later than the receiver does. Delays may be long and lopsided.

A fault that looks like a slow message can't be noticed, so a relation that has accepted every
message is no proof that its limit holds. And a bad stamp that's accepted is believed: ranges can be
wrong, and good messages are refused. If many contradictions name one accepted message, build the
relation again without it.

## What's proved
truth.stet describes the clocks that the proofs are about, and the claims are in drift.stet,
laws.stet, limit.stet and range.stet.

**Answers are true.** Under those assumptions, the true reading is inside the range, however the
relation was built, reversed, chained or intersected. Events are never put in the wrong order, and
no contradiction is ever reported.

The rest holds even if the stamps are wrong.

**Ranges are exact.**
- A limit allows just the speeds that you stated. A chain's is the product of its links' limits, and
  an intersection's is the speeds that both allow.
- An accepted message is learned, and is never forgotten by adding more or by intersecting. The
  relation then rules out just what it did before, and what that message does under its limit. So a
  range between two clocks leaves out a reading exactly when one of their messages rules it out.
- A chain rules out just what its second link does, with the middle clock at the unrounded ends of
  the first link's range.
- An intersection is the widest relation that's no wider than either part, and has both limits. It
  fails only if there's no such relation.
- A relation and its reverse pair up the same readings, and agree on the order of events.
- Where a reading has a range, its event is ordered against exactly the readings outside that range.
  Two ranges are ordered exactly when they don't overlap.

**More evidence never widens a range,** in that relation or in any that's made from it by reversing,
chaining, intersecting or adding the same messages. Nor does it take a reading's range away, or undo
the order of two events.

**Contradictions are found and named.**
- A message between the right clocks is refused exactly when the relation already puts its arrival
  before its sending. That includes any that contradicts an accepted message under the relation's
  limit. A refused message changes nothing.
- No relation contradicts itself, so no range ends before it starts.
- If the limits hold, the messages that a `Contradiction` names can't all be honest. They're all
  messages that you gave. From `add`, they're the refused one and then at most one for each link of
  the relation's longest chain, and from `intersect`, at most two for each link.
- `add_consistent` accepts and refuses just what `add` would, one message at a time. With a message
  between the wrong clocks, it fails and changes nothing.

**Calls end,** and no index, sum or other check in this package can fail, apart from two below.
An overflow is reported only when an end of the range doesn't fit in an Int.

## Where the proofs stop
- The proofs' clocks change speed at any number of moments. That this covers speeds that vary
  smoothly is argued in truth.stet.
- They rely on the claims of Stet's big integers. Its greatest common divisor isn't proved, so each
  is checked on every call, and a wrong one would panic. Running out of memory isn't covered, and
  nor is the check that a relation has no more parts than any memory could hold.
- Nor is running out of stack, so `stet add` lists three recursions as unproved guards. Each walks
  down a tree that's proved to stay balanced, which is a few dozen levels at most.
- A chain keeps its limit and its ranges, and not its middle clock. So messages that are added to
  it, or intersected with it, may be accepted although the links' messages together would refute
  them, and its ranges may then be wider than all of those allow. NOTES.md has an example.

## What's only tested
- That no narrower range would be safe, for one link or a chain of them. The test makes up clocks
  that keep their limits, fit every accepted message, and read each end of the range.
- That ranges and refusals match two plain models. One is of two clocks. The other is of chains that
  take direct messages, are intersected under tighter limits, and are chained again.
- That a contradiction lists its messages in order around a loop, and that they're refused again by
  themselves.
- How long calls take: that a long log doesn't slow them, in any order, and that relations stop
  growing when they're tightened through each other again and again.
- The clock that a `WrongClock` names, and the text of each failure.

## Speed
The arithmetic is exact, and only the final range is rounded. A relation keeps just the messages
that tighten it somewhere, at about 1 KB each. bench/main.stet times a day of exchanges, one a
second, in which all 172,800 messages are kept. Adding one takes about 6 µs in order, oldest or
newest first, and 25 µs shuffled. A conversion takes about 3 µs. Those grow only slowly with more
messages, and copying or reversing a relation shares its evidence, so it's as quick as a conversion.

Chaining two such days takes a second, and intersecting that with a third takes five. A chain or an
intersection is a snapshot, so make it once and convert many readings, and make it again to take in
its parts' later messages.
