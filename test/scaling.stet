// Checks that each job takes about as long with a long log as with a short one.

import drift { Limit, Message, Relation }

const second = 1_000_000_000
const short = 20_000
const long = 400_000
const conversions = 2_000

// A longer log misses the processor's cache more often, and its searches take a few more steps.
const most_slowdown = 4

fn main() -> u8 {
  adds = keeps_pace("add newest first", nanos_to_add)
  reverses = keeps_pace("reverse and convert", nanos_to_reverse)
  if adds and reverses { 0 } else { 1 }
}

fn keeps_pace<E>(job: Str, nanos_each: fn(Int) -> Int fails E) -> Bool fails E {
  (quick, slow) = (nanos_each(short), nanos_each(long))
  Console.print("{job}: {quick} ns each with a short log, and {slow} with a long one")
  slow <= most_slowdown * quick
}

// The messages are a second apart and equally quick, so the relation has to keep every one.
fn nanos_to_add(count: Int) -> Int {
  var relation = Relation("a", "b", Limit.ppm(100))
  began = Clock.monotonic()
  for i in reverse 0..count {
    relation.add(Message("a", i * second, "b", i * second + 200_000))
  }

  (Clock.monotonic() - began).micros() * 1_000 / count
}

fn nanos_to_reverse(count: Int) -> Int {
  var relation = Relation("a", "b", Limit.ppm(100))
  for i in 0..count {
    relation.add(Message("a", i * second, "b", i * second + 200_000))
  }

  began = Clock.monotonic()
  for i in 0..conversions { _ = relation.reversed().earliest(i * second) }
  (Clock.monotonic() - began).micros() * 1_000 / conversions
}
