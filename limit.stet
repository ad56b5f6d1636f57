// Limits on how fast one clock, the target, may run against another, the source.

part limit_lemmas

import ./geometry/algebra
import ./geometry/fraction { Fraction }
import ./geometry/point {
  Point, equal_slopes_agree, higher_is_over, over_a_lower_line, over_by_climbing, over_its_line,
  point, slopes_multiply, swapping_turns_over,
}
import ./geometry/rational { Rational, bent, whole }
import ./message { Message }
import ./truth { TrueClock }

const million = 1_000_000
const billion = 1_000_000_000

// A drift of 100% would let a clock stop, and a stopped clock bounds nothing.
pub type Ppm = Int where 0 <= it < million
pub type Ppb = Int where 0 <= it < billion

// A clock's nominal ticks per second. Only the ratio of two matters, so any unit of time will do.
pub type Hertz = Int where it > 0

// Over any stretch of time, the target advances at least `slowest` and at most `fastest` ticks for
// each tick of the source.
pub type Limit { internal readonly slowest: Fraction, internal readonly fastest: Fraction }
  where slowest.is_positive() and fastest.is_positive()
  claim @slowest.value().is_at_most(@fastest.value())

internal spec fn Limit.allows(self, source_ticks: Rational, target_ticks: Rational) -> Bool {
  opaque
  @slowest.value().times(source_ticks).is_at_most(target_ticks)
    and target_ticks.is_at_most(@fastest.value().times(source_ticks))
}

internal spec fn Limit.holds(self, source: TrueClock, target: TrueClock) -> Bool {
  opaque
  every start: Rational, end: Rational {
    if start.is_at_most(end) {
      @allows(source.advance(start, end), target.advance(start, end))
    }
  }
}

// Whether a target that's below p's y when the source is at p's x must also be below q's y at q's
// x, at its slowest and at its fastest.
internal spec fn Limit.carries(self, p: Point, q: Point) -> Bool {
  opaque
  q.is_over(p, @slowest.value()) and q.is_over(p, @fastest.value())
}

// Whether a message from the source shows that one of its ticks ended before one of the target's
// began, since no speed within the limit would take the target there in time.
internal spec fn Limit.orders(self, message: Message, source_tick: Int, target_tick: Int) -> Bool {
  opaque
  available = whole(source_tick + 1 - message.sent)
  needed = whole(target_tick - (message.received + 1))
  @slowest.value().times(available).is_at_most(needed)
    and @fastest.value().times(available).is_at_most(needed)
}

internal spec fn Limit.orders_by_any(
  self,
  messages: [Message],
  source: Text,
  source_tick: Int,
  target_tick: Int,
) -> Bool {
  opaque
  any message in messages {
    message.sender == source and @orders(message, source_tick, target_tick)
  }
}

// Whether the other limit allows every speed that this one does.
internal spec fn Limit.is_inside(self, other: Limit) -> Bool {
  other.slowest.value().is_at_most(@slowest.value())
    and @fastest.value().is_at_most(other.fastest.value())
}

internal spec fn Limit.shares_a_speed(self, other: Limit) -> Bool {
  @slowest.value().is_at_most(other.fastest.value())
    and other.slowest.value().is_at_most(@fastest.value())
}

internal spec fn Limit.is_reverse_of(self, other: Limit) -> Bool {
  @slowest.value().equals(other.fastest.value().reciprocal())
    and @fastest.value().equals(other.slowest.value().reciprocal())
}

internal spec fn Limit.is_product_of(self, first: Limit, next: Limit) -> Bool {
  @slowest.value().equals(first.slowest.value().times(next.slowest.value()))
    and @fastest.value().equals(first.fastest.value().times(next.fastest.value()))
}

// Whether the limit is the nominal speed, give or take `parts` in every `per`.
internal spec fn Limit.strays_by(
  self,
  parts: Int,
  per: Int,
  source_hz: Int,
  target_hz: Int,
) -> Bool {
  require per > 0, source_hz > 0

  denominator = source_hz * per
  @slowest.value().equals(Rational { numerator: target_hz * (per - parts), denominator })
    and @fastest.value().equals(Rational { numerator: target_hz * (per + parts), denominator })
}

// The target's speed, as the source measures it, is within `drift` parts per million of nominal.
pub fn Limit.ppm(drift: Ppm, source_hz: Hertz = 1, target_hz: Hertz = 1) -> Limit {
  claim result.strays_by(drift, million, source_hz, target_hz)

  Limit.ppb(drift * 1_000, source_hz, target_hz)
}

// The same as `ppm`, in parts per billion.
pub fn Limit.ppb(drift: Ppb, source_hz: Hertz = 1, target_hz: Hertz = 1) -> Limit {
  claim result.strays_by(drift, billion, source_hz, target_hz)

  source_ticks = i128(source_hz) * billion
  Limit {
    slowest: Fraction(i128(target_hz) * (billion - drift), source_ticks).reduced(),
    fastest: Fraction(i128(target_hz) * (billion + drift), source_ticks).reduced(),
  }
}

// Each clock is within its own tolerance of true time, as a crystal's data sheet gives it. Two such
// clocks can drift apart by slightly more than the sum of their tolerances.
pub fn Limit.each_ppm(
  source_drift: Ppm,
  target_drift: Ppm,
  source_hz: Hertz = 1,
  target_hz: Hertz = 1,
) -> Limit {
  claim every time: TrueClock, a: TrueClock, b: TrueClock {
    if Limit.ppm(source_drift, 1, source_hz).holds(time, a)
        and Limit.ppm(target_drift, 1, target_hz).holds(time, b) {
      result.holds(a, b)
    }
  }

  // It's no looser than one clock being at its slowest while the other is at its fastest.
  spec slowest = actual_hertz(target_hz, -target_drift).over(actual_hertz(source_hz, source_drift))
  spec fastest = actual_hertz(target_hz, target_drift).over(actual_hertz(source_hz, -source_drift))
  claim result.slowest.value().equals(slowest) and result.fastest.value().equals(fastest)

  (source, target) = (Limit.ppm(source_drift, 1, source_hz), Limit.ppm(target_drift, 1, target_hz))
  proof algebra.equal_quotients(
    target.slowest.value(),
    source.fastest.value(),
    actual_hertz(target_hz, -target_drift),
    actual_hertz(source_hz, source_drift),
  )
  proof algebra.equal_quotients(
    target.fastest.value(),
    source.slowest.value(),
    actual_hertz(target_hz, target_drift),
    actual_hertz(source_hz, -source_drift),
  )
  source.reversed().chain(target)
}

// The ticks per second of a clock that's this many parts per million fast.
spec fn actual_hertz(nominal: Int, drift: Int) -> Rational {
  Rational { numerator: nominal * (million + drift), denominator: million }
}

// Returns the limit that any clock keeps against itself.
internal fn Limit.identity() -> Limit {
  claim every clock: TrueClock { result.holds(clock, clock) }

  Limit { slowest: Fraction(1), fastest: Fraction(1) }
}

// Returns the same limit, with the source and the target swapped.
internal fn Limit.reversed(self) -> Limit {
  claim result.is_reverse_of(self)
  claim result.slowest.value() == @fastest.value().reciprocal()
    and result.fastest.value() == @slowest.value().reciprocal()
  claim every a: Rational, b: Rational { @allows(a, b) == result.allows(b, a) } by {
    algebra.dividing_moves_a_factor(@slowest.value(), a, b)
    algebra.dividing_moves_a_factor(@fastest.value(), a, b)
  }

  claim every a: TrueClock, b: TrueClock {
    if @holds(a, b) { result.holds(b, a) }
  }

  Limit { slowest: @fastest.reciprocal(), fastest: @slowest.reciprocal() }
}

// Returns the limit from this one's source to the next one's target.
internal fn Limit.chain(self, next: Limit) -> Limit {
  claim result.is_product_of(self, next)
  claim every a: Rational, b: Rational, c: Rational {
    if @allows(a, b) and next.allows(b, c) { result.allows(a, c) }
  } by {
    algebra.multiplying_keeps_order(@slowest.value().times(a), b, next.slowest.value())
    algebra.scaling_in_turn(result.slowest.value(), @slowest.value(), next.slowest.value(), a)

    // The same at the fastest speeds.
    algebra.multiplying_keeps_order(b, @fastest.value().times(a), next.fastest.value())
    algebra.scaling_in_turn(result.fastest.value(), @fastest.value(), next.fastest.value(), a)
  }

  claim every a: TrueClock, b: TrueClock, c: TrueClock {
    if @holds(a, b) and next.holds(b, c) { result.holds(a, c) }
  }

  proof algebra.products_keep_order(
    @slowest.value(),
    @fastest.value(),
    next.slowest.value(),
    next.fastest.value(),
  )

  // Reducing keeps the numbers from growing when a chain is fed back into its own links.
  Limit {
    slowest: @slowest.times(next.slowest).reduced(),
    fastest: @fastest.times(next.fastest).reduced(),
  }
}

// Returns the speeds that both limits allow, or none if there aren't any.
internal fn Limit.intersect(self, other: Limit) -> Limit? {
  claim (result is not none) == @shares_a_speed(other)
  claim if result is some(both) { both.is_inside(self) and both.is_inside(other) }
  claim every limit: Limit {
    if limit.is_inside(self) and limit.is_inside(other) {
      result is some(both) and limit.is_inside(both)
    }
  }

  claim every a: Rational, b: Rational {
    if @allows(a, b) and other.allows(a, b) and result is some(both) { both.allows(a, b) }
  }

  claim every a: TrueClock, b: TrueClock {
    if @holds(a, b) and other.holds(a, b) { result is some(both) and both.holds(a, b) }
  } by {
    @overlaps(other, a, b)  // Neither limit's slowest speed is above the other's fastest.
  }

  slowest = if other.slowest.is_at_most(@slowest) { @slowest } else { other.slowest }
  fastest = if @fastest.is_at_most(other.fastest) { @fastest } else { other.fastest }
  if slowest.is_at_most(fastest) { Limit { slowest, fastest } } else { none }
}

// Returns true if the other limit allows every speed that this one does.
internal fn Limit.is_within(self, other: Limit) -> Bool {
  claim result == @is_inside(other)

  other.slowest.is_at_most(@slowest) and @fastest.is_at_most(other.fastest)
}
