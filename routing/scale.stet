// A unit of time so small that every clock's shortest and longest ticks are whole numbers of it.
// The search can then be exact with nothing but sums and comparisons.

import big { Integer }
import ../geometry/fraction { Fraction }
import ../limit { Limit }
import ./hop { Event, Position }

// A route has fewer than 2^57 hops, and each hair, or each walk in ticks, is at most 2^64. So this
// many bits hold the total of either, with room to spare.
const route_bits = 128

// A limit is made from two Int rates and a drift, so a tick takes fewer than 2^94 of the
// reference's.
const tick_bits = 94

// The reference's tick has this many `parts`. The horizon is far longer than the lag along any
// route.
pub type Scale { parts: Integer, ticks: List<Tick>, pub readonly horizon: Integer }

// How long one of a clock's ticks can take.
type Tick { shortest: Integer, longest: Integer }

// Takes each clock's limit against the reference, in the order of their numbers.
pub fn Scale.new(limits: [Limit]) -> Scale {
  var parts = one()
  for limit in limits { parts = parts.mul(fineness_for(limit, parts)) }
  ticks = limits.map(limit => Tick(limit, parts))
  Scale { parts, ticks, horizon: parts.shl(tick_bits + 2 * route_bits) }
}

// Takes the next clock's limit, and returns how many new parts it split each old one into.
pub fn Scale.admit(edit self, limit: Limit) -> Integer {
  fineness = fineness_for(limit, @parts)
  if fineness != one() {
    @parts = @parts.mul(fineness)
    @horizon = @horizon.mul(fineness)
    for edit tick in @ticks {
      tick = Tick { shortest: tick.shortest.mul(fineness), longest: tick.longest.mul(fineness) }
    }
  }

  @ticks.push(Tick(limit, @parts))
  fineness
}

// Returns the same time on a scale with this fineness. Its whole parts grow, and its hairs don't.
pub fn refined(time: Integer, fineness: Integer) -> Integer {
  nearest_parts = time.add(one().shl(route_bits - 1)).shr(route_bits)
  time.add(nearest_parts.mul(fineness.sub_int(1)).shl(route_bits))
}

// Returns the least factor that makes `parts` a multiple of the numerators of the limit's speeds.
fn fineness_for(limit: Limit, parts: Integer) -> Integer {
  factor = missing_factor(parts, limit.slowest)
  factor.mul(missing_factor(parts.mul(factor), limit.fastest))
}

fn missing_factor(number: Integer, speed: Fraction) -> Integer {
  require speed.is_positive()

  Fraction { numerator: number, denominator: speed.numerator }.reduced().denominator
}

fn Tick.new(limit: Limit, parts: Integer) -> Tick {
  // Each part is then longer than all the hairs of a route.
  reference_tick = parts.shl(route_bits)
  Tick {
    shortest: tick_at(limit.fastest, reference_tick),
    longest: tick_at(limit.slowest, reference_tick),
  }
}

fn tick_at(speed: Fraction, reference_tick: Integer) -> Integer {
  require speed.is_positive()

  speed.reciprocal().times(Fraction { numerator: reference_tick, denominator: one() }).floor()
}

fn one() -> Integer { Integer.from_int(1) }

fn Scale.tick(self, clock: Int) -> read Tick {
  @ticks.get(clock) else panic("every clock has a limit")
}

// Returns the most by which an event can come after its own clock is at a position. That's negative
// for a position that the clock has yet to reach.
pub fn Scale.lag(self, event: Event, position: Position) -> Integer {
  tick = @tick(event.clock)
  count = Integer.from_i128(event.position - position)
  if position < event.position { tick.longest.mul(count) } else { tick.shortest.mul(count) }
}

// Returns the fewest ticks that a clock must advance to make up for a lag. Both may be negative.
pub fn Scale.ticks_to_make_up(self, lag: Integer, clock: Int) -> Integer {
  tick = if lag.sign() > 0 { @tick(clock).shortest } else { @tick(clock).longest }
  lag.div_rounded(tick, :ceiling) else panic("a tick takes some time")
}
