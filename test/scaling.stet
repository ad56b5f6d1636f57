// Checks that a long log takes about as long for each message as a short one.

import drift { Limit, Message, Relation }

const second = 1_000_000_000
const short = 20_000
const long = 400_000

// A longer log misses the processor's cache more often, and its searches take a few more steps.
const most_slowdown = 4

fn main() -> u8 {
  (quick, slow) = (micros_to_add(short), micros_to_add(long))
  Console.print("newest first: {quick * 1_000 / short} ns a message, then {slow * 1_000 / long}")
  if slow * short <= most_slowdown * quick * long { 0 } else { 1 }
}

// The messages are a second apart and equally quick, so the relation has to keep every one.
fn micros_to_add(count: Int) -> Int {
  var relation = Relation("a", "b", Limit.ppm(100))
  began = Clock.monotonic()
  for i in reverse 0..count {
    relation.add(Message("a", i * second, "b", i * second + 200_000))
  }

  (Clock.monotonic() - began).micros()
}
