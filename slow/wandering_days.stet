// Checks that drawn days fit in a minute, however their clocks wander and the reference is heard.
// This takes several minutes, so build it and run it by hand.

import random
import ../bench/day { Day, Wander }
import ../bench/deadlines { fits_either_way }
import ../bench/timing { exit_code }

fn main() -> u8 {
  // This has the most routes that nearly tie, which are slow to settle.
  tied = Wander {
    course: :seesaw,
    seconds: 2,
    links: :one_pair,
    hub_hours: [0, 24],
    longest_delay: 50,
  }

  var passed = List<Bool>(), rng = random.new(1)
  for wander in [tied] + List.filled_by(12, _ => Wander.draw(edit rng)) {
    log = Day.wandering(wander, edit rng)
    passed.push(fits_either_way("{wander}", log, edit rng))
  }

  exit_code(passed)
}
