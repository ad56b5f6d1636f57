// Checks that drawn days fit in a minute, however their clocks wander and the reference is heard.
// This takes several minutes, so build it and run it by hand.

import random
import ../bench/day { Day, Wander }

fn main() -> u8 {
  var passed = List<Bool>(), rng = random.new(1)
  for _ in 0..12 {
    wander = Wander.draw(edit rng)
    passed.push(Day.wandering(wander, edit rng).fits_in_a_minute("{wander}", edit rng))
  }

  if passed.has(false) { 1 } else { 0 }
}
