// Many clocks, each with a limit against one reference, and the messages among them.
//
// A search in routing/ finds the route of messages that each answer rests on. It isn't proved, so
// each route is checked before it's believed.

import ./failures { Contradiction, NoRange, WrongClock }
import ./limit { Limit }
import ./message { Message }
import ./range { Order, Range }
import ./route { Instant, Limits, orders }
import ./routing/hop { Event, Hop }
import ./routing/router { Router }

// A batch is tried on a copy, which doesn't pay if the network holds this many times as much.
const batch_ratio = 64

// The router numbers the clocks in the order that they joined, and has a hop for each held message.
pub type Network {
  pub readonly reference: Text,
  limits: Limits,
  held: Set<Message>,
  router: Router,
}

// Returns a network that has just its reference clock.
pub fn Network.new(reference: Str) -> Network {
  var limits = Limits()
  limits[reference] = Limit.ppm(0)
  Network { reference, limits, held: Set(), router: Router(limits.values()) }
}

// Adds a clock. The limit's source is the reference, and its target is this clock.
pub fn Network.join(edit self, clock: Str, limit: Limit) fails WrongClock {
  if @limits.has(clock) { fail WrongClock.repeated(clock) }
  @limits[clock] = limit
  @router.admit(@limits.values())
}

// Tightens the network with a message between any two of its clocks. A message that's refused
// changes nothing, and is the first in its contradiction.
pub fn Network.add(edit self, message: Message) fails Contradiction | WrongClock {
  @check_clocks(message)
  if @held.has(message) { return }
  if @router.add(@hop_of(message)) is some(hops) {
    arrival = Instant.end_of(message.receiver, message.received)
    departure = Instant.start_of(message.sender, message.sent)
    fail Contradiction { messages: [message] + @checked(hops, arrival, departure) }
  }

  @held.add(message)
}

// Adds each message that agrees with those before it, and returns a contradiction for each that
// doesn't. If any message is between the wrong clocks, none is added.
pub fn Network.add_consistent(edit self, messages: [Message]) -> List<Contradiction>
    fails WrongClock {
  for message in messages { @check_clocks(message) }
  @add_in_halves(messages)
}

// Order only matters among messages that disagree, so this adds any stretch that agrees at once.
fn Network.add_in_halves(edit self, messages: [Message]) -> List<Contradiction> fails WrongClock {
  decreases messages.size

  if messages.size <= 1 + @held.size / batch_ratio { return @add_in_turn(messages) }

  fresh = Set.of(messages).difference(@held)
  if @router.with_all(@hops_of(fresh)) is some(router) {
    @router = router
    @held.add_all(fresh)
    return []
  }

  middle = messages.size / 2
  refused = @add_in_halves(messages[..middle])
  refused + @add_in_halves(messages[middle..])
}

fn Network.add_in_turn(edit self, messages: [Message]) -> List<Contradiction> fails WrongClock {
  var refused = List<Contradiction>()
  for message in messages {
    @add(message) catch Contradiction(found) { refused.push(found) }
  }

  refused
}

// Takes a message away, and returns whether it was there. This costs as much as adding all the
// rest.
pub fn Network.withdraw(edit self, message: Message) -> Bool fails WrongClock {
  @check_clocks(message)
  if not @held.swap_remove(message) { return false }
  @router = Router(@limits.values()).with_all(@hops_of(@held))
    else panic("held messages agree with each other")
  true
}

// Returns what the target could have read while the source showed this reading.
pub fn Network.convert(self, source: Str, reading: Int, target: Str) -> Range
    fails NoRange | WrongClock {
  @convert_range(source, Range.exactly(reading), target)
}

// Returns what the target could have read while the source showed any of these readings.
pub fn Network.convert_range(self, source: Str, readings: Range, target: Str) -> Range
    fails NoRange | WrongClock {
  earliest = @earliest(source, readings.earliest, target)
  latest = @latest(source, readings.latest, target)
  if latest < earliest { panic("held messages agree with each other") }
  Range { earliest, latest }
}

// Returns the start of a reading's range. This only needs a route from the target to the source.
pub fn Network.earliest(self, source: Str, reading: Int, target: Str) -> Int
    fails NoRange | WrongClock {
  @find_earliest(source, reading, target).reading
}

// Returns the end of a reading's range. This only needs a route from the source to the target.
pub fn Network.latest(self, source: Str, reading: Int, target: Str) -> Int
    fails NoRange | WrongClock {
  @find_latest(source, reading, target).reading
}

// Returns the messages that the start of a reading's range rests on, from the target to the source.
pub fn Network.reasons_for_earliest(self, source: Str, reading: Int, target: Str) -> List<Message>
    fails NoRange | WrongClock {
  @find_earliest(source, reading, target).reasons
}

// Returns the messages that the end of a reading's range rests on, from the source to the target.
pub fn Network.reasons_for_latest(self, source: Str, reading: Int, target: Str) -> List<Message>
    fails NoRange | WrongClock {
  @find_latest(source, reading, target).reasons
}

// Says when an event that the source stamped happened, compared with one that the target stamped.
pub fn Network.compare(
  self,
  source: Str,
  source_reading: Int,
  target: Str,
  target_reading: Int,
) -> Order fails WrongClock {
  if @is_before(source, source_reading, target, target_reading) { return :before }
  if @is_before(target, target_reading, source, source_reading) { return :after }
  :too_close
}

// Returns true if one clock's tick is known to end by the time that the other's begins.
fn Network.is_before(self, one: Str, reading: Int, other: Str, other_reading: Int) -> Bool
    fails WrongClock {
  first = Event.end_of(@number_of(one), reading)
  second = Event.start_of(@number_of(other), other_reading)
  if one == other { return reading < other_reading }
  hops = @router.route_that_orders(first, second) else return false
  _ = @checked(hops, Instant.end_of(one, reading), Instant.start_of(other, other_reading))
  true
}

// One end of a range.
type End { reading: Int, reasons: List<Message> }

fn Network.find_earliest(self, source: Str, reading: Int, target: Str) -> End
    fails NoRange | WrongClock {
  (from, to) = (@number_of(source), @number_of(target))
  if source == target { return End { reading, reasons: [] } }
  found = @router.earliest(from, reading, to)
  (first, second) = (Instant.start_of(target, found.reading), Instant.start_of(source, reading))
  End { reading: found.reading, reasons: @checked(found.route, first, second) }
}

fn Network.find_latest(self, source: Str, reading: Int, target: Str) -> End
    fails NoRange | WrongClock {
  (from, to) = (@number_of(source), @number_of(target))
  if source == target { return End { reading, reasons: [] } }
  found = @router.latest(from, reading, to)
  (first, second) = (Instant.end_of(source, reading), Instant.end_of(target, found.reading))
  End { reading: found.reading, reasons: @checked(found.route, first, second) }
}

// Returns the messages of a route that the router says puts one instant before another.
fn Network.checked(self, hops: [Hop], first: Instant, second: Instant) -> List<Message> {
  messages = hops.map(hop => @message_of(hop))
  if messages.all(message => @held.has(message)) and orders(messages, first, second, @limits) {
    return messages
  }

  panic("a route is made of held messages, and shows what the router says")
}

fn Network.hops_of(self, messages: Set<Message>) -> List<Hop> {
  messages.map(message => @hop_of(message))
}

fn Network.hop_of(self, message: Message) -> Hop {
  Hop(message, @number_of(message.sender), @number_of(message.receiver)) catch _ {
    panic("a message's clocks are checked first")
  }
}

fn Network.message_of(self, hop: Hop) -> Message {
  sent = Int.of(hop.from.position) else panic("a hop starts where a tick does")
  received = Int.of(hop.to.position - 1) else panic("a hop ends where a tick does")
  Message(@name_of(hop.from.clock), sent, @name_of(hop.to.clock), received)
}

fn Network.number_of(self, clock: Str) -> Int fails WrongClock {
  @limits.position(clock) else fail WrongClock.unrelated(clock)
}

fn Network.name_of(self, number: Int) -> Str {
  if not 0 <= number < @limits.size { panic("the router only has the network's clocks") }
  @limits.key_at(number)
}

// Fails unless the message is between two different clocks of the network.
fn Network.check_clocks(self, message: Message) fails WrongClock {
  if @number_of(message.sender) == @number_of(message.receiver) {
    fail WrongClock.repeated(message.sender)
  }
}
