// Checks that a large fleet joins a network in seconds.

import drift { Limit, Message, Network, Range }

const large = 30_000

type Joining = all_first | as_they_come

fn main() -> u8 {
  var passed = List<Bool>()
  for joining in Joining.all {
    taken = time_to_gather(large, joining)
    Console.print("{joining}: {taken.ms()} ms")
    passed.push(taken < 10s)
  }

  if passed.has(false) { 1 } else { 0 }
}

// Each clock has one exchange with the hub.
fn time_to_gather(count: Int, joining: Joining) -> Duration {
  began = Clock.monotonic()
  var network = Network("hub")
  if joining == :all_first {
    for number in 1..=count { network.join("c{number}", Limit.ppm(50)) }
  }

  for number in 1..=count {
    clock = "c{number}"
    if joining == :as_they_come { network.join(clock, Limit.ppm(50)) }
    network.add(Message("hub", 1_000, clock, 50_012))
    network.add(Message(clock, 50_013, "hub", 1_020))
  }

  for clock in ["c1", "c{count}"] {
    if network.convert("hub", 61_000, clock) != (Range { earliest: 109_989, latest: 110_017 }) {
      panic("every clock has the range that its exchange gives")
    }
  }

  Clock.monotonic() - began
}
