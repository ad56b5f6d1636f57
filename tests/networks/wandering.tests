// Checks a network's answers against what clocks whose speeds wander really read.

import drift { Limit, Message, Network }
import random
import ../wanderer { Wanderer }

const moments = 200

test "honest clocks are never refused, put in the wrong order or left out of a range" (seed: Int) {
  var rng = random.new(seed)
  var network = Network("hub")
  var clocks: List<Wanderer> = [Wanderer("hub", 3, 0, :nominal, moments, edit rng)]
  for name in ["a", "b", "c", "d", "e"] {
    (hertz, percent) = (rng.choice([1, 3, 1_000]) else never, rng.choice([0, 1, 60]) else never)
    clock = Wanderer(name, hertz, percent, :fastest, moments, edit rng)
    network.join(name, Limit.ppm(percent * 10_000, 3, hertz))

    // A very slow message each way gives it ranges to check.
    for (from, to) in [(clock, clocks[0]), (clocks[0], clock)] {
      network.add(Message(from.name, from.reading(0), to.name, to.reading(moments - 1)))
    }

    clocks.push(clock)
  }

  for _ in 0..150 {
    [from, to] = rng.sample(clocks, 2) else never
    now = rng.below(moments - 2)
    (sent, received) = (from.reading(now), to.reading(now + rng.below(3)))
    expect network.convert(from.name, sent, to.name).has(to.reading(now))
    expect network.compare(from.name, sent, to.name, received) != :after
    network.add(Message(from.name, sent, to.name, received))
  }
}
