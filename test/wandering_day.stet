// Checks that a day of wandering clocks fits in a minute too, though the reference is heard once.

import random
import ../bench/day { Day, Wander }
import ../bench/deadlines { fits_either_way }
import ../bench/timing { exit_code }

fn main() -> u8 {
  // On the second of these, a best route takes a message from nearly every exchange.
  longest_routes = Wander { course: :seesaw, seconds: 2, links: :one_pair }
  var passed = List<Bool>(), rng = random.new(1)
  for wander in [Wander {}, longest_routes] {
    log = Day.wandering(wander, edit rng)
    passed.push(fits_either_way("{wander}", log, edit rng))
  }

  exit_code(passed)
}
