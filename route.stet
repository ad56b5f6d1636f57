// What a route of messages shows. A network checks each route that its search finds by this.

import ./geometry/fraction { Fraction }
import ./limit { Limit }
import ./message { Message }
import ./routing/hop { Position }

// When a clock reaches a position.
pub data Instant { clock: Text, position: Position }

pub fn Instant.start_of(clock: Str, reading: Int) -> Instant {
  Instant { clock, position: reading }
}

pub fn Instant.end_of(clock: Str, reading: Int) -> Instant {
  Instant { clock, position: i128(reading) + 1 }
}

// Each clock's limit against the reference.
pub type Limits = Map<Text, Limit>

// Returns true if the messages lead from one instant's clock to the other's, and show that the
// first came strictly before the second.
pub fn orders(route: [Message], first: Instant, second: Instant, limits: Limits) -> Bool {
  // The first instant is no more than `lag` of the reference's ticks after the one that's reached.
  var lag = Fraction(0), reached = first
  for message in route {
    departure = Instant.start_of(message.sender, message.sent)
    lag = lag.plus(lag_between(reached, departure, limits) else return false)
    reached = Instant.end_of(message.receiver, message.received)
  }

  lag = lag.plus(lag_between(reached, second, limits) else return false)
  not route.is_empty() and not lag.is_positive()
}

// Returns the most of the reference's ticks by which one instant can come after another on the same
// clock.
fn lag_between(one: Instant, another: Instant, limits: Limits) -> Fraction? {
  if one.clock != another.clock { return none }
  limit = try limits.get(one.clock)
  ticks = Fraction(one.position).plus(Fraction(-another.position))
  speed = if ticks.is_positive() { limit.slowest } else { limit.fastest }
  speed.reciprocal().times(ticks)
}
