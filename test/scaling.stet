// Checks that each job takes about as long for each message or call, however long the log is.

import drift { Limit, Message, Relation }
import random
import ../bench/timing { exit_code, quickest_of, time_of }

const second = 1_000_000_000
const short = 5_000
const long = 200_000
const batches = 10
const batch_size = 200

// A longer log misses the processor's cache more often, and its searches take a few more steps.
const most_slowdown = 4

type Arrival = oldest_first | newest_first | shuffled | filling_gaps | from_both_ends
type Call = convert | compare | reverse | refuse | add_to_copy | add_while_reversed

fn main() -> u8 {
  var passed: List<Bool> = [keeps_pace("chain and intersect", nanos_to_combine)]
  for arrival in Arrival.all {
    passed.push(keeps_pace("add {arrival}", count => nanos_to_add(arrival, count)))
  }

  for call in Call.all {
    passed.push(keeps_pace("{call}", count => nanos_to_call(call, count)))
  }

  exit_code(passed)
}

fn keeps_pace<E>(job: Str, nanos_each: fn(Int) -> Int fails E) -> Bool fails E {
  (quick, slow) = (nanos_each(short), nanos_each(long))
  Console.print("{job}: {quick} ns each with a short log, and {slow} with a long one")
  slow <= most_slowdown * quick
}

fn nanos_to_add(arrival: Arrival, count: Int) -> Int {
  seconds = arrival.seconds(count)
  nanos(time_of(() => { _ = relate("a", "b", seconds) })) / count
}

fn nanos_to_combine(count: Int) -> Int {
  seconds = Arrival.oldest_first.seconds(count)
  (first, next) = (relate("a", "b", seconds), relate("b", "c", seconds))
  direct = relate("a", "c", seconds)
  nanos(time_of(() => { _ = first.chain(next).intersect(direct) })) / count
}

fn nanos_to_call(call: Call, count: Int) -> Int {
  var relation = relate("a", "b", Arrival.oldest_first.seconds(count))
  quickest = quickest_of(batches, batch => {
    for i in 0..batch_size { call.make(edit relation, count + batch * batch_size + i) }
  })

  nanos(quickest) / batch_size
}

fn Call.make(self, edit relation: Relation, seconds: Int) {
  now = seconds * second
  match self {
    :convert => _ = relation.latest(now)
    :compare => _ = relation.compare(now, now)
    :reverse => _ = relation.reversed().earliest(now)
    :refuse => _ = relation.add_consistent([Message("b", 2 * now, "a", now)])
    :add_to_copy => {
      var trial = copy relation
      trial.add(message_at(seconds, "a", "b"))
    }
    :add_while_reversed => {
      reversed = relation.reversed()
      relation.add(message_at(seconds, "a", "b"))
      _ = reversed.earliest(now)
    }
  }
}

// Returns the second at which each message was sent, in the order that they're added.
fn Arrival.seconds(self, count: Int) -> List<Int> {
  var seconds = List.filled_by(count, i => i), rng = random.new(1)
  match self {
    :oldest_first => {}
    :newest_first => seconds.reverse()
    :shuffled => rng.shuffle(edit seconds)
    :filling_gaps => seconds.sort_by(i => i % 2)
    :from_both_ends => seconds.sort_by(i => min(i, count - i))
  }

  seconds
}

fn relate(source: Str, target: Str, seconds: [Int]) -> Relation {
  var relation = Relation(source, target, Limit.ppm(100))
  for sent in seconds { relation.add(message_at(sent, source, target)) }
  relation
}

// The messages are equally quick, so a relation has to keep every one.
fn message_at(seconds: Int, sender: Str, receiver: Str) -> Message {
  Message(sender, seconds * second, receiver, seconds * second + 200_000)
}

fn nanos(taken: Duration) -> Int { taken.micros() * 1_000 }
