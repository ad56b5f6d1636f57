# drift
Turns a reading on one device's clock into a guaranteed range on another's. You give it a limit on
the clocks' drift, and the stamps of messages that they exchanged. It gives you a relation that you
can reverse, chain through a third clock, intersect with another, and tighten with more messages.

Add it to your project with `stet add DIR clocks/drift`, where DIR is this folder.

```stet
import clocks/drift { Limit, Message, Relation }

fn main() {
  // Both clocks count milliseconds, and their speeds differ by at most 100 parts per million.
  var relation = Relation("phone", "server", Limit.ppm(100))
  relation.add(Message("phone", 1_000, "server", 50_012))  // Sent at 1,000, received at 50,012.
  relation.add(Message("server", 50_013, "phone", 1_020))

  Console.print("{relation.convert(61_000)}")              // 109986..=110020
  Console.print("{relation.compare(61_000, 110_021)}")     // before
  Console.print("{relation.compare(61_000, 110_020)}")     // too_close
  Console.print("{relation.reversed().convert(110_000)}")  // 60981..=61014

  relation.add(Message("server", 200_000, "phone", 61_000)) catch problem {
    // these messages contradict the drift limit:
    // server 200000 -> phone 61000, phone 1000 -> server 50012
    Console.print("{problem}")
  }
}
```
demo/main.stet chains three clocks that tick at different rates.

## Calls
A relation converts from its *source* clock to its *target*. Readings are any Ints.

| Call | What it does |
|-|-|
| `Limit.ppm(n)`, `Limit.ppb(n)` | The target's speed, as the source measures it, is within n parts per million or billion of nominal. |
| `Limit.each_ppm(m, n)` | The source is within m ppm of true time, and the target within n. **Use this one for figures from data sheets.** |
| `Relation(source, target, limit)` | Starts a relation between two named clocks. |
| `add(message)` | Tightens it with a message that went either way, or fails with a `Contradiction`. Messages may come in any order. |
| `add_consistent(messages)` | Adds those that it can, and returns a `Contradiction` for each of the rest, with the refused message first. |
| `convert(reading)`, `convert_range(range)` | Returns a `Range` on the target, which includes its `earliest` and `latest`. |
| `earliest(reading)`, `latest(reading)` | Returns one end of that range, which only needs messages in one direction. |
| `compare(source_reading, target_reading)` | Returns `:before`, `:after` or `:too_close`. `Range.compare` does the same for two ranges on one clock. |
| `reversed()` | Swaps the source and the target. |
| `chain(next)` | Goes on from the target to a third clock. |
| `intersect(other)` | Combines two relations between the same clocks, or fails with a `Contradiction` or `DisjointLimits`. |

If the clocks' ticks differ, give any limit their rates, as in
`Limit.ppm(50, source_hz: 32_768, target_hz: 1_000)`. A conversion fails with `NoRange.unbounded`
until a message has gone each way, and with `NoRange.overflow` if the range doesn't fit in Ints.
Names that don't match fail with `WrongClock`.

## What it assumes
- Each clock runs forward smoothly, and its reading is the number of whole ticks. Unwrap a counter
  that wraps, and give a clock a new name when it's reset or stepped.
- The limit holds over every stretch of time. Within it, speeds may change as often as they like.
- The sender stamps a message no later than the receiver does. Delays may be long and lopsided.

A fault that looks like a slow message can't be noticed, so a relation that has accepted every
message is no proof that its limit holds.

## What's proved
These are proved for every call that returns. truth.stet describes the clocks that they're about,
and the claims are in drift.stet and laws.stet.
- Under those assumptions, the true reading is inside the range, however the relation was built,
  reversed, chained or intersected. Events are never put in the wrong order, and no contradiction is
  ever reported.
- Adding a message never widens a range, in that relation or in one that's reversed or chained from
  it. An intersection's ranges are no wider than either relation's.
- Where a reading has a range, its event is ordered against exactly the readings outside that range.
  Two ranges are ordered exactly when they don't overlap.
- A relation and its reverse pair up the same readings.
- A message between the right clocks is refused exactly when the relation already puts its arrival
  before its sending, and a refused message changes nothing.

## What's only tested
- Between two clocks, ranges are as narrow as the messages allow, and every contradiction is found.
  Both are compared with a plain model.
- Contradictions that run through a third clock are found, and the messages that one names conflict
  by themselves.
- Tightening a relation never widens an intersection that's then made from it.
- Calls end, don't panic, and report an overflow only when there is one. That a range doesn't end
  before it starts is checked on every call.

## Speed
The arithmetic is exact, and only the final range is rounded. A relation keeps just the messages
that tighten it somewhere, at about 1 KB each. bench/main.stet times a day of exchanges, one a
second, in which all 172,800 messages are kept. Adding one takes about 6 µs in order and 25 µs
shuffled, and a conversion about 3 µs. Chaining two such days takes a second, and intersecting that
with a third takes four. A chain or an intersection is a snapshot, so make it once and convert many
readings, and make it again to take in its parts' later messages.
