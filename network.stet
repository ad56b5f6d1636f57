// Many clocks, each with a limit against one reference, and the messages among them.
//
// A search in routing/ finds the route of messages that each answer rests on. It isn't proved, so
// each route is checked before it's believed.

import ./failures { Contradiction, WrongClock }
import ./limit { Limit }
import ./message { Message }
import ./route { Instant, Limits, orders }
import ./routing/hop { Hop }
import ./routing/router { Router }

// The router numbers the clocks in the order that they joined, and has a hop for each held message.
pub type Network {
  pub readonly reference: Text,
  limits: Limits,
  held: Set<Message>,
  router: Router,
}

// Returns a network that has just its reference clock.
pub fn Network.new(reference: Str) -> Network {
  var limits = Limits()
  limits[reference] = Limit.ppm(0)
  Network { reference, limits, held: Set(), router: Router(limits.values()) }
}

// Adds a clock. The limit's source is the reference, and its target is this clock.
pub fn Network.join(edit self, clock: Str, limit: Limit) fails WrongClock {
  if @limits.has(clock) { fail WrongClock.repeated(clock) }
  @limits[clock] = limit
  @router = @rebuilt_router()
}

// Tightens the network with a message between any two of its clocks. A message that's refused
// changes nothing, and is the first in its contradiction.
pub fn Network.add(edit self, message: Message) fails Contradiction | WrongClock {
  @check_clocks(message)
  if @held.has(message) { return }
  if @router.add(@hop_of(message)) is some(hops) {
    arrival = Instant.end_of(message.receiver, message.received)
    departure = Instant.start_of(message.sender, message.sent)
    fail Contradiction { messages: [message] + @checked(hops, arrival, departure) }
  }

  @held.add(message)
}

fn Network.rebuilt_router(self) -> Router {
  var router = Router(@limits.values())
  for message in @held {
    if router.add(@hop_of(message)) is not none { panic("held messages agree with each other") }
  }

  router
}

// Returns the messages of a route that the router says puts one instant before another.
fn Network.checked(self, hops: [Hop], first: Instant, second: Instant) -> List<Message> {
  messages = hops.map(hop => @message_of(hop))
  if messages.all(message => @held.has(message)) and orders(messages, first, second, @limits) {
    return messages
  }

  panic("a route is made of held messages, and shows what the router says")
}

fn Network.hop_of(self, message: Message) -> Hop {
  Hop(message, @number_of(message.sender), @number_of(message.receiver))
}

fn Network.message_of(self, hop: Hop) -> Message {
  sent = Int.of(hop.from.position) else panic("a hop starts where a tick does")
  received = Int.of(hop.to.position - 1) else panic("a hop ends where a tick does")
  Message(@name_of(hop.from.clock), sent, @name_of(hop.to.clock), received)
}

fn Network.number_of(self, clock: Str) -> Int {
  @limits.position(clock) else panic("names are checked first")
}

fn Network.name_of(self, number: Int) -> Str {
  if not 0 <= number < @limits.size { panic("the router only has the network's clocks") }
  @limits.key_at(number)
}

// Fails unless the message is between two different clocks of the network.
fn Network.check_clocks(self, message: Message) fails WrongClock {
  @check_clock(message.sender)
  @check_clock(message.receiver)
  if message.sender == message.receiver { fail WrongClock.repeated(message.sender) }
}

fn Network.check_clock(self, clock: Str) fails WrongClock {
  if not @limits.has(clock) { fail WrongClock.unrelated(clock) }
}
