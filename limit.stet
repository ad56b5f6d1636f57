// Limits on how fast one clock, the target, may run against another, the source.

import ./geometry/algebra
import ./geometry/fraction { Fraction }
import ./geometry/rational { Rational, bent, whole }
import ./truth { TrueClock }

const million = 1_000_000
const billion = 1_000_000_000

// A drift of 100% would let a clock stop, and a stopped clock bounds nothing.
pub type Ppm = Int where 0 <= it < million
pub type Ppb = Int where 0 <= it < billion

// A clock's nominal ticks per second. Only the ratio of two matters, so any unit of time will do.
pub type Hertz = Int where it > 0

// Over any stretch of time, the target advances at least `slowest` and at most `fastest` ticks for
// each tick of the source.
pub type Limit { internal readonly slowest: Fraction, internal readonly fastest: Fraction }
  where slowest.is_positive() and fastest.is_positive()

internal spec fn Limit.allows(self, source_ticks: Rational, target_ticks: Rational) -> Bool {
  opaque
  @slowest.value().times(source_ticks).is_at_most(target_ticks)
    and target_ticks.is_at_most(@fastest.value().times(source_ticks))
}

internal spec fn Limit.holds(self, source: TrueClock, target: TrueClock) -> Bool {
  opaque
  every start: Rational, end: Rational {
    if start.is_at_most(end) {
      @allows(source.advance(start, end), target.advance(start, end))
    }
  }
}

// Whether the limit is the nominal speed, give or take `parts` in every `per`.
internal spec fn Limit.strays_by(
  self,
  parts: Int,
  per: Int,
  source_hz: Int,
  target_hz: Int,
) -> Bool {
  require per > 0, source_hz > 0

  denominator = source_hz * per
  @slowest.value().equals(Rational { numerator: target_hz * (per - parts), denominator })
    and @fastest.value().equals(Rational { numerator: target_hz * (per + parts), denominator })
}

// The target's speed, as the source measures it, is within `drift` parts per million of nominal.
pub fn Limit.ppm(drift: Ppm, source_hz: Hertz = 1, target_hz: Hertz = 1) -> Limit {
  claim result.strays_by(drift, million, source_hz, target_hz)

  Limit.ppb(drift * 1_000, source_hz, target_hz)
}

// The same as `ppm`, in parts per billion.
pub fn Limit.ppb(drift: Ppb, source_hz: Hertz = 1, target_hz: Hertz = 1) -> Limit {
  claim result.strays_by(drift, billion, source_hz, target_hz)

  source_ticks = i128(source_hz) * billion
  Limit {
    slowest: Fraction(i128(target_hz) * (billion - drift), source_ticks).reduced(),
    fastest: Fraction(i128(target_hz) * (billion + drift), source_ticks).reduced(),
  }
}

// Each clock is within its own tolerance of true time, as a crystal's data sheet gives it. Two such
// clocks can drift apart by slightly more than the sum of their tolerances.
pub fn Limit.each_ppm(
  source_drift: Ppm,
  target_drift: Ppm,
  source_hz: Hertz = 1,
  target_hz: Hertz = 1,
) -> Limit {
  claim every time: TrueClock, a: TrueClock, b: TrueClock {
    if Limit.ppm(source_drift, 1, source_hz).holds(time, a)
        and Limit.ppm(target_drift, 1, target_hz).holds(time, b) {
      result.holds(a, b)
    }
  }

  Limit.ppm(source_drift, 1, source_hz).reversed().chain(Limit.ppm(target_drift, 1, target_hz))
}

// Returns the same limit, with the source and the target swapped.
internal fn Limit.reversed(self) -> Limit {
  claim every a: Rational, b: Rational { @allows(a, b) == result.allows(b, a) }
  claim every a: TrueClock, b: TrueClock {
    if @holds(a, b) { result.holds(b, a) }
  }

  Limit { slowest: @fastest.reciprocal(), fastest: @slowest.reciprocal() }
}

// Returns the limit from this one's source to the next one's target.
internal fn Limit.chain(self, next: Limit) -> Limit {
  claim every a: Rational, b: Rational, c: Rational {
    if @allows(a, b) and next.allows(b, c) { result.allows(a, c) }
  } by {
    algebra.multiplying_keeps_order(@slowest.value().times(a), b, next.slowest.value())
    algebra.multiplying_keeps_order(b, @fastest.value().times(a), next.fastest.value())
    prove result.slowest.value().times(a) == next.slowest.value().times(@slowest.value().times(a))
    prove result.fastest.value().times(a) == next.fastest.value().times(@fastest.value().times(a))
  }

  claim every a: TrueClock, b: TrueClock, c: TrueClock {
    if @holds(a, b) and next.holds(b, c) { result.holds(a, c) }
  }

  Limit { slowest: @slowest.times(next.slowest), fastest: @fastest.times(next.fastest) }
}

// Returns the speeds that both limits allow, or none if there aren't any.
internal fn Limit.intersect(self, other: Limit) -> Limit? {
  claim every a: Rational, b: Rational {
    if @allows(a, b) and other.allows(a, b) and result is some(both) { both.allows(a, b) }
  }

  claim every a: TrueClock, b: TrueClock {
    if @holds(a, b) and other.holds(a, b) { result is some(both) and both.holds(a, b) }
  } by {
    @overlaps(self, a, b)
    @overlaps(other, a, b)
  }

  slowest = if other.slowest.is_at_most(@slowest) { @slowest } else { other.slowest }
  fastest = if @fastest.is_at_most(other.fastest) { @fastest } else { other.fastest }
  if slowest.is_at_most(fastest) { Limit { slowest, fastest } } else { none }
}

// Returns true if the other limit allows every speed that this one does.
internal fn Limit.is_within(self, other: Limit) -> Bool {
  other.slowest.is_at_most(@slowest) and @fastest.is_at_most(other.fastest)
}

// Two limits that both hold have a speed in common, such as the one over the source's first tick.
proof fn Limit.overlaps(self, other: Limit, source: TrueClock, target: TrueClock) {
  require @holds(source, target), other.holds(source, target)
  claim @slowest.value().is_at_most(other.fastest.value())

  (start, end) = (source.time_of(whole(0)), source.time_of(whole(1)))
  prove source.position(start).is_below(source.position(end)) and start.is_at_most(end)
  tick = source.advance(start, end)
  prove @allows(tick, target.advance(start, end)) and other.allows(tick, target.advance(start, end))
  prove @slowest.value().times(tick).is_at_most(other.fastest.value().times(tick))
  algebra.multiplying_keeps_order(@slowest.value(), other.fastest.value(), tick)
}

// If the target was below y when the source was at x, it's always below the bent line from there.
internal proof fn Limit.confines(
  self,
  source: TrueClock,
  target: TrueClock,
  x: Rational,
  y: Rational,
  time: Rational,
) {
  require @holds(source, target), target.position(source.time_of(x)).is_below(y)
  claim target.position(time)
    .is_below(bent(x, y, @slowest.value(), @fastest.value(), source.position(time)))

  then = source.time_of(x)
  (source_then, target_then) = (source.position(then), target.position(then))
  (source_now, target_now) = (source.position(time), target.position(time))
  prove source_now.is_at_most(x) == time.is_at_most(then)
  if time.is_at_most(then) {
    prove @allows(source.advance(time, then), target.advance(time, then))
    algebra.under_line_behind(source_then, target_then, @slowest.value(), source_now, target_now)
    algebra.parallel_lines_keep_order(source_then, target_then, x, y, @slowest.value(), source_now)
  } else {
    prove @allows(source.advance(then, time), target.advance(then, time))
    algebra.under_line_ahead(source_then, target_then, @fastest.value(), source_now, target_now)
    algebra.parallel_lines_keep_order(source_then, target_then, x, y, @fastest.value(), source_now)
  }
}
