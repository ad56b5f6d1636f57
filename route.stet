// What a route of messages shows. A network checks each route that its search finds by this.

import ./geometry/fraction { Fraction }
import ./geometry/algebra
import ./geometry/rational { Rational, whole, wholes_keep_order }
import ./limit { Limit }
import ./message { Message }
import ./routing/hop { Position }
import ./truth { TrueClock, World }

// When a clock reaches a position.
pub data Instant { clock: Text, position: Position }

pub fn Instant.start_of(clock: Str, reading: Int) -> Instant {
  Instant { clock, position: reading }
}

pub fn Instant.end_of(clock: Str, reading: Int) -> Instant {
  Instant { clock, position: i128(reading) + 1 }
}

pub spec fn Instant.time(self, world: World) -> Rational {
  world.clock(@clock).time_of(whole(@position))
}

// Each clock's limit against the reference.
pub type Limits = Map<Text, Limit>

pub spec fn are_kept(limits: Limits, reference: TrueClock, world: World) -> Bool {
  every name, limit in limits { limit.holds(reference, world.clock(name)) }
}

// Whether the messages go from one clock to another, each starting on the clock where the last
// ended.
pub spec fn leads(route: [Message], from: Text, to: Text) -> Bool {
  if route.is_empty() { return from == to }
  route[0].sender == from
    and route[route.size - 1].receiver == to
    and every i in 1..route.size { route[i - 1].receiver == route[i].sender }
}

// What some messages show: that one instant is less than `lag` of the reference's ticks after
// another.
pub data Leg { from: Instant, to: Instant, lag: Fraction }

pub spec fn Leg.holds(self, reference: TrueClock, world: World) -> Bool {
  opaque
  @from.on(reference, world).is_below(@to.on(reference, world).plus(@lag.value()))
}

// The same as `leads`, for at least one leg.
pub spec fn connect(legs: [Leg], from: Text, to: Text) -> Bool {
  legs.size > 0
    and legs[0].from.clock == from
    and legs[legs.size - 1].to.clock == to
    and every i in 1..legs.size { legs[i - 1].to.clock == legs[i].from.clock }
}

pub fn Leg.of(message: Message) -> Leg {
  claim result.from.clock == message.sender and result.to.clock == message.receiver
  claim every world: World, reference: TrueClock {
    if message.is_honest_in(world) { result.holds(reference, world) }
  }

  from = Instant.start_of(message.sender, message.sent)
  to = Instant.end_of(message.receiver, message.received)
  proof honest_messages_go_forward(message, from, to)
  Leg { from, to, lag: Fraction(0) }
}

// Returns one leg that goes along all of these, if each starts on the clock where the last ended.
pub fn joined(legs: [Leg], limits: Limits) -> Leg? {
  claim if result is some(all) {
    legs.size > 0
      and all.from == legs[0].from
      and all.to == legs[legs.size - 1].to
      and every i in 1..legs.size { legs[i - 1].to.clock == legs[i].from.clock }
  }

  claim every world: World, reference: TrueClock {
    if result is some(all)
        and are_kept(limits, reference, world)
        and (every leg in legs { leg.holds(reference, world) }) {
      all.holds(reference, world)
    }
  }

  var all = try legs.first()
  for index in 1..legs.size {
    // The legs so far have become one, which holds if they all do.
    invariant every world: World, reference: TrueClock {
      if are_kept(limits, reference, world)
          and (every leg in legs { leg.holds(reference, world) }) {
        all.holds(reference, world)
      }
    }

    next = legs[index]
    all.extend(next, lag_between(all.to, next.from, limits) else return none)
  }

  all
}

// Goes on by a walk along the clock where this leg ends, and then by the next leg.
fn Leg.extend(edit self, next: Leg, walk: Fraction) {
  claim @from == old @from and @to == next.to
  claim every world: World, reference: TrueClock {
    if (old self).holds(reference, world)
        and next.holds(reference, world)
        and (old @to).on(reference, world)
          .is_at_most(next.from.on(reference, world).plus(walk.value())) {
      @holds(reference, world)
    }
  }

  walked = @lag.plus(walk)
  proof lags_add_up(@to, next.from, @lag.value(), walk.value())
  proof lags_add_up(next.from, next.to, walked.value(), next.lag.value())
  (@to, @lag) = (next.to, walked.plus(next.lag))
}

// Returns the same leg with its lag in lowest terms, so that it's cheap to go along.
pub fn Leg.reduced(take self) -> Leg {
  claim every world: World, reference: TrueClock {
    if (old self).holds(reference, world) { result.holds(reference, world) }
  } by {
    algebra.adding_more(result.to.on(reference, world), (old @lag).value(), result.lag.value())
  }

  Leg { ..self, lag: @lag.reduced() }
}

// Returns true if the legs lead from one instant's clock to the other's, and show that the first
// came strictly before the second.
pub fn orders(legs: [Leg], first: Instant, second: Instant, limits: Limits) -> Bool {
  claim if result { connect(legs, first.clock, second.clock) }
  claim every world: World, reference: TrueClock {
    if result
        and are_kept(limits, reference, world)
        and (every leg in legs { leg.holds(reference, world) }) {
      first.time(world).is_below(second.time(world))
    }
  }

  joined(legs, limits) is some(leg) and leg.orders(first, second, limits)
}

// The same for a single leg.
fn Leg.orders(self, first: Instant, second: Instant, limits: Limits) -> Bool {
  claim if result { @from.clock == first.clock and @to.clock == second.clock }
  claim every world: World, reference: TrueClock {
    if result and are_kept(limits, reference, world) and @holds(reference, world) {
      first.time(world).is_below(second.time(world))
    }
  }

  before = lag_between(first, @from, limits) else return false
  after = lag_between(@to, second, limits) else return false
  total = before.plus(@lag).plus(after)
  if total.is_positive() { return false }

  prove every world: World, reference: TrueClock {
    if are_kept(limits, reference, world) and @holds(reference, world) {
      first.on(reference, world).is_below(second.on(reference, world))
    }
  } by {
    algebra.adding_in_turn_strictly(
      @from.on(reference, world),
      @to.on(reference, world),
      before.value(),
      @lag.value(),
    )
    lags_add_up(@to, second, before.value().plus(@lag.value()), after.value())
    algebra.adding_a_loss(second.on(reference, world), total.value())
  }

  true
}

// Returns the most of the reference's ticks by which one instant can come after another on the same
// clock.
fn lag_between(one: Instant, another: Instant, limits: Limits) -> Fraction? {
  claim if result is not none { one.clock == another.clock }
  claim every world: World, reference: TrueClock {
    if result is some(lag) and are_kept(limits, reference, world) {
      one.on(reference, world).is_at_most(another.on(reference, world).plus(lag.value()))
    }
  }

  if one.clock != another.clock { return none }
  limit = try limits.get(one.clock)
  ticks = Fraction(one.position).plus(Fraction(-another.position))
  speed = if ticks.is_positive() { limit.slowest } else { limit.fastest }
  lag = speed.reciprocal().times(ticks)
  prove every world: World, reference: TrueClock {
    if are_kept(limits, reference, world) {
      one.on(reference, world).is_at_most(another.on(reference, world).plus(lag.value()))
    }
  } by {
    (x, u) = (whole(one.position), whole(another.position))
    wholes_keep_order(one.position, another.position)
    prove lag.value()
      == x.minus(u).over(if u.is_below(x) { limit.slowest.value() } else { limit.fastest.value() })
    limit.bounds_lag(reference, world.clock(one.clock), x, u)
  }

  lag
}

// The reference's position at this instant.
spec fn Instant.on(self, reference: TrueClock, world: World) -> Rational {
  reference.position(@time(world))
}

proof fn lags_add_up(b: Instant, c: Instant, lag: Rational, next: Rational) {
  claim every world: World, reference: TrueClock {
    if b.on(reference, world).is_at_most(c.on(reference, world).plus(next)) {
      b.on(reference, world).plus(lag).is_at_most(c.on(reference, world).plus(lag.plus(next)))
    }
  } by {
    algebra.adding_in_turn(b.on(reference, world), c.on(reference, world), lag, next)
  }
}

pub proof fn honest_messages_go_forward(message: Message, departure: Instant, arrival: Instant) {
  require departure.clock == message.sender, departure.position == message.sent
  require arrival.clock == message.receiver, arrival.position == message.received + 1
  claim every world: World {
    if message.is_honest_in(world) { departure.time(world).is_below(arrival.time(world)) }
  }
}
