// Checks that a batch in order of device takes at most 15 s, whatever its delays and its fault.
// This takes a few minutes, so build it and run it by hand.

import drift { Limit }
import random
import ../bench/day { Day, Weather }
import ../bench/deadlines { sift }
import ../bench/jobs { empty_network }
import ../bench/timing { exit_code }

type Fault = wrong_rate | bad_stamps

fn main() -> u8 {
  var passed = List<Bool>(), rng = random.new(1)
  for _ in 0..2 {
    for weather in Weather.all {
      for fault in Fault.all { passed.push(is_in_time(weather, fault, edit rng)) }
    }
  }

  exit_code(passed)
}

fn is_in_time(weather: Weather, fault: Fault, edit rng: random.Rng) -> Bool {
  var log = Day(weather, edit rng)
  var network = empty_network(log)
  match fault {
    :wrong_rate => network.change_limit("c{rng.between(1, 20)}", Limit.ppm(50, 1_000, 1_001))
    :bad_stamps => log.spoil(List.filled_by(rng.between(1, 10), _ => rng.below(log.messages.size)))
  }

  sift("{weather}, {fault}", network, log.link_by_link()).is_in_time
}
