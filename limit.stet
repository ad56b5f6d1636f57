// Limits on how fast one clock, the target, may run against another, the source.

import ./geometry/fraction { Fraction }

const million = 1_000_000
const billion = 1_000_000_000

// A drift of 100% would let a clock stop, and a stopped clock bounds nothing.
pub type Ppm = Int where 0 <= it < million
pub type Ppb = Int where 0 <= it < billion

// A clock's nominal ticks per second. Only the ratio of two matters, so any unit of time will do.
pub type Hertz = Int where it > 0

// Over any stretch of time, the target advances at least `slowest` and at most `fastest` ticks for
// each tick of the source.
pub type Limit { internal readonly slowest: Fraction, internal readonly fastest: Fraction }
  where slowest.is_positive() and fastest.is_positive()

// The target's speed, as the source measures it, is within `drift` parts per million of nominal.
pub fn Limit.ppm(drift: Ppm, source_hz: Hertz = 1, target_hz: Hertz = 1) -> Limit {
  Limit.ppb(drift * 1_000, source_hz, target_hz)
}

// The same as `ppm`, in parts per billion.
pub fn Limit.ppb(drift: Ppb, source_hz: Hertz = 1, target_hz: Hertz = 1) -> Limit {
  source_ticks = i128(source_hz) * billion
  Limit {
    slowest: Fraction(i128(target_hz) * (billion - drift), source_ticks).reduced(),
    fastest: Fraction(i128(target_hz) * (billion + drift), source_ticks).reduced(),
  }
}

// Each clock is within its own tolerance of true time, as a crystal's data sheet gives it. Two such
// clocks can drift apart by slightly more than the sum of their tolerances.
pub fn Limit.each_ppm(
  source_drift: Ppm,
  target_drift: Ppm,
  source_hz: Hertz = 1,
  target_hz: Hertz = 1,
) -> Limit {
  Limit.ppm(source_drift, 1, source_hz).reversed().chain(Limit.ppm(target_drift, 1, target_hz))
}

// Returns the same limit, with the source and the target swapped.
pub fn Limit.reversed(self) -> Limit {
  Limit { slowest: @fastest.reciprocal(), fastest: @slowest.reciprocal() }
}

// Returns the limit from this one's source to the next one's target.
pub fn Limit.chain(self, next: Limit) -> Limit {
  Limit { slowest: @slowest.times(next.slowest), fastest: @fastest.times(next.fastest) }
}

// Returns the speeds that both limits allow, or none if there aren't any.
pub fn Limit.intersect(self, other: Limit) -> Limit? {
  slowest = if other.slowest.is_at_most(@slowest) { @slowest } else { other.slowest }
  fastest = if @fastest.is_at_most(other.fastest) { @fastest } else { other.fastest }
  if slowest.is_at_most(fastest) { Limit { slowest, fastest } } else { none }
}

// Returns true if the other limit allows every speed that this one does.
pub fn Limit.is_within(self, other: Limit) -> Bool {
  other.slowest.is_at_most(@slowest) and @fastest.is_at_most(other.fastest)
}
