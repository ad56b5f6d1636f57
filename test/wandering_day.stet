// Checks that a day of wandering clocks fits in a minute too, though the reference is heard once.

import random
import ../bench/day { Day }

fn main() -> u8 {
  var rng = random.new(1)
  log = Day.wandering(edit rng)
  (singly, batched) = (log.time_singly(edit rng), log.time_as_a_batch(edit rng))
  Console.print("singly: {singly.ms()} ms, as a batch: {batched.ms()} ms")
  if singly < 1m and batched < 1m { 0 } else { 1 }
}
