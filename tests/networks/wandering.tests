// Checks a network's answers against what clocks whose speeds wander really read.

import drift { Limit, Message, Network }
import random

const moments = 200

// `positions` has the clock's position at each moment, in hundredths of a tick.
type Wanderer { name: Text, positions: List<Int> }

fn Wanderer.new(name: Str, hertz: Int, percent: Int, edit rng: random.Rng) -> Wanderer {
  var positions: List<Int> = [rng.between(-99_999, 99_999)], speed = 100 + percent
  for _ in 1..moments {
    // Speeds stay at the very edge of the limit, where a range has the least room to be wrong.
    if rng.chance(0.05) { speed = 200 - speed }
    positions.push(positions[positions.size - 1] + hertz * speed)
  }

  Wanderer { name, positions }
}

fn Wanderer.reading(self, moment: Int) -> Int { @positions[moment].floor_div(100) }

test "honest clocks are never refused, put in the wrong order or left out of a range" (seed: Int) {
  var rng = random.new(seed)
  var network = Network("hub"), clocks: List<Wanderer> = [Wanderer("hub", 3, 0, edit rng)]
  for name in ["a", "b", "c", "d", "e"] {
    (hertz, percent) = (rng.choice([1, 3, 1_000]) else never, rng.choice([0, 1, 60]) else never)
    clock = Wanderer(name, hertz, percent, edit rng)
    network.join(name, Limit.ppm(percent * 10_000, 3, hertz))

    // A very slow message each way gives it ranges to check.
    for (from, to) in [(clock, clocks[0]), (clocks[0], clock)] {
      network.add(Message(from.name, from.reading(0), to.name, to.reading(moments - 1)))
    }

    clocks.push(clock)
  }

  for _ in 0..150 {
    [from, to] = rng.sample(clocks, 2) else never
    now = rng.below(moments - 2)
    (sent, received) = (from.reading(now), to.reading(now + rng.below(3)))
    expect network.convert(from.name, sent, to.name).has(to.reading(now))
    expect network.compare(from.name, sent, to.name, received) != :after
    network.add(Message(from.name, sent, to.name, received))
  }
}
