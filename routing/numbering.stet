// How a graph numbers its hops and their stops. Hop n goes from stop 2n to stop 2n + 1.

const most_hops = 1 << 56  // No list is longer.

pub type HopNumber = distinct Int where 0 <= it <= most_hops
pub type StopNumber = distinct Int where 0 <= it <= 2 * most_hops + 1

pub fn HopNumber.start(self) -> StopNumber { StopNumber(2 * Int(self)) }

pub fn HopNumber.end(self) -> StopNumber { StopNumber(2 * Int(self) + 1) }

pub fn StopNumber.hop_number(self) -> HopNumber { HopNumber(Int(self) / 2) }

pub fn StopNumber.is_end(self) -> Bool { Int(self) % 2 == 1 }

// Returns the stop at the other end of the same hop.
pub fn StopNumber.across(self) -> StopNumber { StopNumber(Int(self) ^ 1) }
