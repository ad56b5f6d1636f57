// A plain model of a network. It only says whether clocks could have produced some messages, by
// trying to give every stamp a time.

import drift { Limit, Message }

pub type Tenths = Int where 0 <= it <= 9
pub type Rate = Int where 1 <= it <= 3

// The reference ticks twice a second.
pub data Crystal { drift: Tenths, hertz: Rate }

pub const reference_crystal = Crystal { drift: 0, hertz: 2 }

// Time is counted in such small parts that any tick is a whole number of thousands of them.
const parts_per_second: i128 = 232_792_560 * 6 * 1_000

pub fn Crystal.limit(self) -> Limit { Limit.ppm(@drift * 100_000, 2, @hertz) }

fn Crystal.tick(self, tenths: Int) -> i128 { parts_per_second * 10 / (@hertz * (10 + tenths)) }

// One position is reached at least `gap` later than another.
type Demand { before: Int, after: Int, gap: i128 }

pub fn are_possible(crystals: Map<Text, Crystal>, messages: [Message]) -> Bool {
  var positions = List<(Text, i128)>(), demands = List<Demand>()
  for message in messages {
    demands.push(Demand { before: positions.size, after: positions.size + 1, gap: 1 })
    positions.push((message.sender, message.sent))
    positions.push((message.receiver, i128(message.received) + 1))
  }

  for i, (clock, low) in positions {
    for j, (other, high) in positions {
      if clock != other or high < low { continue }
      (crystal, ticks) = (crystals[clock], high - low)
      demands.push(Demand { before: i, after: j, gap: ticks * crystal.tick(crystal.drift) })
      demands.push(Demand { before: j, after: i, gap: -ticks * crystal.tick(-crystal.drift) })
    }
  }

  // If the demands can be met, they are after one round for each position.
  var times = List.filled(positions.size, i128(0))
  for _ in 0..=positions.size {
    var has_moved = false
    for demand in demands {
      if times[demand.after] < times[demand.before] + demand.gap {
        times[demand.after] = times[demand.before] + demand.gap
        has_moved = true
      }
    }

    if not has_moved { return true }
  }

  false
}
