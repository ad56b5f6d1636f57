// A true clock whose speed wanders, for the tests of relations and of networks.

import random

const parts_per_tick = 100

// Its speed is within `percent` of `hertz`. `positions` has its position at each moment, in parts.
pub data Wanderer { name: Text, hertz: Int, percent: Int, positions: List<Int> }

// The speed that it has until it first changes.
pub type Start = nominal | fastest

pub fn Wanderer.new(
  name: Str,
  hertz: Int,
  percent: Int,
  start: Start,
  moments: Int,
  edit rng: random.Rng,
) -> Wanderer {
  var positions: List<Int> = [rng.between(-99_999, 99_999)]
  var speed = if start == :fastest { 100 + percent } else { 100 }
  for _ in 1..moments {
    // Speeds stay at the very edge of the limit, where a range has the least room to be wrong.
    if rng.chance(0.1) {
      speed = if rng.chance(0.5) { 100 + percent } else { 100 - percent }
    }

    positions.push(positions[positions.size - 1] + hertz * speed)
  }

  Wanderer { name, hertz, percent, positions }
}

pub fn Wanderer.reading(self, moment: Int) -> Int { @positions[moment].floor_div(parts_per_tick) }
