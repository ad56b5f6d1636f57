// What a route of messages shows. A network checks each route that its search finds by this.

import ./geometry/fraction { Fraction }
import ./geometry/algebra
import ./geometry/rational { Rational, whole, wholes_keep_order }
import ./limit { Limit }
import ./message { Message, are_honest_in }
import ./routing/hop { Position }
import ./truth { TrueClock, World }

// When a clock reaches a position.
pub data Instant { clock: Text, position: Position }

pub fn Instant.start_of(clock: Str, reading: Int) -> Instant {
  Instant { clock, position: reading }
}

pub fn Instant.end_of(clock: Str, reading: Int) -> Instant {
  Instant { clock, position: i128(reading) + 1 }
}

pub spec fn Instant.time(self, world: World) -> Rational {
  world.clock(@clock).time_of(whole(@position))
}

// Each clock's limit against the reference.
pub type Limits = Map<Text, Limit>

pub spec fn are_kept(limits: Limits, reference: TrueClock, world: World) -> Bool {
  every name, limit in limits { limit.holds(reference, world.clock(name)) }
}

// Whether the messages go from one clock to another, each starting on the clock where the last
// ended.
pub spec fn leads(route: [Message], from: Text, to: Text) -> Bool {
  if route.is_empty() { return from == to }
  route[0].sender == from
    and route[route.size - 1].receiver == to
    and every i in 1..route.size { route[i - 1].receiver == route[i].sender }
}

// Returns true if the messages lead from one instant's clock to the other's, and show that the
// first came strictly before the second.
pub fn orders(route: [Message], first: Instant, second: Instant, limits: Limits) -> Bool {
  claim if result { leads(route, first.clock, second.clock) }
  claim every world: World, reference: TrueClock {
    if result and are_kept(limits, reference, world) and are_honest_in(route, world) {
      first.time(world).is_below(second.time(world))
    }
  }

  // The first instant is no more than `lag` of the reference's ticks after the one that's reached.
  var lag = Fraction(0), reached = first
  for index, message in route {
    invariant leads(route[..index], first.clock, reached.clock)
    invariant every world: World, reference: TrueClock {
      if are_kept(limits, reference, world) and are_honest_in(route, world) {
        if index == 0 {
          reached == first and lag.value() == whole(0)
        } else {
          first.on(reference, world).is_below(reached.on(reference, world).plus(lag.value()))
        }
      }
    }

    departure = Instant.start_of(message.sender, message.sent)
    walk = lag_between(reached, departure, limits) else return false
    arrival = Instant.end_of(message.receiver, message.received)
    proof lags_add_up(reached, departure, lag.value(), walk.value())
    proof honesty_adds_no_lag(message, departure, arrival, lag.value().plus(walk.value()))
    (lag, reached) = (lag.plus(walk), arrival)
  }

  walk = lag_between(reached, second, limits) else return false
  total = lag.plus(walk)
  if route.is_empty() or total.is_positive() { return false }

  prove every world: World, reference: TrueClock {
    if are_kept(limits, reference, world) and are_honest_in(route, world) {
      first.on(reference, world).is_below(second.on(reference, world))
    }
  } by {
    lags_add_up(reached, second, lag.value(), walk.value())
    algebra.adding_a_loss(second.on(reference, world), total.value())
  }

  true
}

// Returns the most of the reference's ticks by which one instant can come after another on the same
// clock.
fn lag_between(one: Instant, another: Instant, limits: Limits) -> Fraction? {
  claim if result is not none { one.clock == another.clock }
  claim every world: World, reference: TrueClock {
    if result is some(lag) and are_kept(limits, reference, world) {
      one.on(reference, world).is_at_most(another.on(reference, world).plus(lag.value()))
    }
  }

  if one.clock != another.clock { return none }
  limit = try limits.get(one.clock)
  ticks = Fraction(one.position).plus(Fraction(-another.position))
  speed = if ticks.is_positive() { limit.slowest } else { limit.fastest }
  lag = speed.reciprocal().times(ticks)
  prove every world: World, reference: TrueClock {
    if are_kept(limits, reference, world) {
      one.on(reference, world).is_at_most(another.on(reference, world).plus(lag.value()))
    }
  } by {
    (x, u) = (whole(one.position), whole(another.position))
    wholes_keep_order(one.position, another.position)
    prove lag.value()
      == x.minus(u).over(if u.is_below(x) { limit.slowest.value() } else { limit.fastest.value() })
    limit.bounds_lag(reference, world.clock(one.clock), x, u)
  }

  lag
}

// The reference's position at this instant.
spec fn Instant.on(self, reference: TrueClock, world: World) -> Rational {
  reference.position(@time(world))
}

proof fn lags_add_up(b: Instant, c: Instant, lag: Rational, next: Rational) {
  claim every world: World, reference: TrueClock {
    if b.on(reference, world).is_at_most(c.on(reference, world).plus(next)) {
      b.on(reference, world).plus(lag).is_at_most(c.on(reference, world).plus(lag.plus(next)))
    }
  } by {
    algebra.adding_in_turn(b.on(reference, world), c.on(reference, world), lag, next)
  }
}

proof fn honesty_adds_no_lag(
  message: Message,
  departure: Instant,
  arrival: Instant,
  lag: Rational,
) {
  require departure.clock == message.sender, departure.position == message.sent
  require arrival.clock == message.receiver, arrival.position == message.received + 1
  claim every world: World, reference: TrueClock {
    if message.is_honest_in(world) {
      departure.on(reference, world).plus(lag).is_below(arrival.on(reference, world).plus(lag))
    }
  } by {
    honest_messages_go_forward(message, departure, arrival)
    algebra.sums_keep_order(departure.on(reference, world), arrival.on(reference, world), lag, lag)
  }
}

pub proof fn honest_messages_go_forward(message: Message, departure: Instant, arrival: Instant) {
  require departure.clock == message.sender, departure.position == message.sent
  require arrival.clock == message.receiver, arrival.position == message.received + 1
  claim every world: World {
    if message.is_honest_in(world) { departure.time(world).is_below(arrival.time(world)) }
  }
}
