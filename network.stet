// Many clocks, each with a limit against one reference, and the messages among them.
//
// This file has the public calls. A search in routing/ finds the route of messages that each answer
// rests on. It isn't proved, so network_routes.stet verifies each route before it's believed.

part network_batches, network_hops, network_routes

import ./failures { Contradiction, NoRange, WrongClock }
import ./geometry/rational { Rational, wholes_keep_order }
import ./limit { Limit }
import ./message { Message, are_honest_in }
import ./range { Order, Range }
import ./route {
  Instant, Leg, Limits, are_kept, connect, honest_messages_go_forward, joined, leads, orders,
}
import ./routing/hop { Event, Hop }
import ./routing/router { End, Router }
import ./routing/stage { ShortcutName, Stage }
import ./truth { World }

// The router numbers the clocks in the order that they joined, and has a hop for each held message
// that a best route could take.
pub type Network {
  pub readonly reference: Text,
  limits: Limits,
  held: Set<Message>,
  router: Router,
  shortcuts: Map<ShortcutName, Leg> = Map(),
}
  claim every world: World {
    if @is_true_in(world) {
      every _, leg in @shortcuts { leg.holds(world.clock(@reference), world) }
    }
  }

  claim every pub method {
    if fails WrongClock(wrong) { @bears_out(wrong) }
  }

  // No edit can forget to record the shortcuts that it makes, which a later route may take.
  claim every pub method {
    if (old @router).has_handed_out_shortcuts() { @router.has_handed_out_shortcuts() }
  }

// Whether what the failure says of its clock is true of this network.
spec fn Network.bears_out(self, wrong: WrongClock) -> Bool {
  match wrong {
    :repeated(clock) | :already_joined(clock) => @limits.has(clock)
    :not_joined(clock) => not @limits.has(clock)
    :reference(clock) => clock == @reference
    :unrelated(_) => false  // That's for relations.
  }
}

// Whether every clock keeps to its limit against the reference.
spec fn Network.keeps_limits_in(self, world: World) -> Bool {
  are_kept(@limits, world.clock(@reference), world)
}

// Whether they do, and every held message is honest too.
spec fn Network.is_true_in(self, world: World) -> Bool {
  @keeps_limits_in(world) and every message in @held { message.is_honest_in(world) }
}

// Whether every other clock keeps to its limit, and this one keeps to a limit given in place of its
// own.
spec fn Network.would_keep_limits_in(self, clock: Text, limit: Limit, world: World) -> Bool {
  every name, present in @limits {
    (if name == clock { limit } else { present }).holds(world.clock(@reference), world.clock(name))
  }
}

spec fn Network.has_both(self, one: Text, another: Text) -> Bool {
  @limits.has(one) and @limits.has(another)
}

spec fn Network.can_carry(self, message: Message) -> Bool {
  @has_both(message.sender, message.receiver) and message.sender != message.receiver
}

spec fn Network.has_clocks_of(self, other: Network) -> Bool {
  @reference == other.reference and identical(@limits, other.limits)
}

// Whether these are held messages, in order along a route between the two clocks.
spec fn Network.has_route(self, route: [Message], from: Text, to: Text) -> Bool {
  leads(route, from, to) and every message in route { @held.has(message) }
}

// Whether the contradiction's first message and a route back are a loop that no clocks within their
// limits could have stamped.
spec fn Network.is_refutation(self, found: Contradiction) -> Bool {
  found.messages.first() is some(refused)
    and @has_route(found.messages[1..], refused.receiver, refused.sender)
    and every world: World {
      if @keeps_limits_in(world) { found.is_real_in(world) }
    }
}

// Whether this is the older network after a batch, of which each message is now held or refuted.
spec fn Network.has_sifted(
  self,
  older: Network,
  batch: [Message],
  refused: [Contradiction],
) -> Bool {
  @has_clocks_of(older)
    and (every message in older.held { @held.has(message) })
    and (every message in @held { older.held.has(message) or batch.has(message) })
    and (every message in batch {
      @held.has(message) or any found in refused { found.messages.first() == message }
    })
    and every found in refused { @is_refutation(found) and batch.has(found.messages[0]) }
}

// Returns a network that has just its reference clock.
pub fn Network.new(reference: Str) -> Network {
  claim result.reference == reference and result.held.is_empty()
  claim every clock: Text { result.limits.has(clock) == (clock == reference) }
  claim every world: World { result.is_true_in(world) }

  var limits = Limits()
  limits[reference] = Limit.identity()
  Network { reference, limits, held: Set(), router: Router(limits.values()) }
}

// Adds a clock. The limit's source is the reference, and its target is this clock.
pub fn Network.join(edit self, clock: Str, limit: Limit) fails WrongClock {
  claim fails == (old @limits).has(clock)
  claim if fails WrongClock(wrong) { wrong == :already_joined(clock) }
  claim if fails { identical(self, old self) } else { @limits.get(clock) == limit }
  claim every other: Text {
    other == clock or @limits.get(other) == (old @limits).get(other)
  }

  claim @reference == old @reference and identical(@held, old @held)
  claim every world: World {
    if (old self).keeps_limits_in(world)
        and limit.holds(world.clock(@reference), world.clock(clock)) {
      @keeps_limits_in(world)
    }
  }

  if @limits.has(clock) { fail WrongClock.already_joined(clock) }
  @limits[clock] = limit
  @router.admit(limit)
}

// Gives a clock a new limit, as if it had joined with that. If held messages contradict it, this
// fails with a loop of them and changes nothing. It costs as much as adding them all again.
pub fn Network.change_limit(edit self, clock: Str, limit: Limit) fails Contradiction | WrongClock {
  claim (fails WrongClock) == (clock == @reference or not (old @limits).has(clock))
  claim if fails WrongClock(wrong) {
    wrong == if clock == @reference { :reference(clock) } else { :not_joined(clock) }
  }

  claim if fails { identical(self, old self) } else { @limits.get(clock) == limit }
  claim if clock != @reference and (old @limits).get(clock) == limit {
    succeeds and identical(self, old self)
  }

  // No message is lost, and no other clock's limit changes.
  claim @reference == old @reference and identical(@held, old @held)
  claim every other: Text {
    other == clock or @limits.get(other) == (old @limits).get(other)
  }

  claim if fails Contradiction(found) {
    found.messages.first() is some(first)
      and @held.has(first)
      and @has_route(found.messages[1..], first.receiver, first.sender)
      and every world: World {
        if @would_keep_limits_in(clock, limit, world) { found.is_real_in(world) }
      }
  }

  // A true limit is never refused by honest messages, and makes the answers true, even if the old
  // limit was wrong.
  claim every world: World {
    if not (fails WrongClock)
        and (old self).would_keep_limits_in(clock, limit, world)
        and (every message in old @held { message.is_honest_in(world) }) {
      succeeds and @is_true_in(world)
    }
  }

  if clock == @reference { fail WrongClock.reference(clock) }
  present = @limits.get(clock) else fail WrongClock.not_joined(clock)
  if limit == present { return }

  var limits = copy @limits
  limits[clock] = limit
  self = Network.holding(@reference, limits, copy @held)
}

// Tightens the network with a message between any two of its clocks. A message that's refused
// changes nothing, and is the first in its contradiction.
pub fn Network.add(edit self, message: Message) fails Contradiction | WrongClock {
  claim (fails WrongClock) == not (old self).can_carry(message)
  claim if fails or (old @held).has(message) { identical(self, old self) }
  claim @has_clocks_of(old self)
  claim every other: Message {
    @held.has(other) == ((old @held).has(other) or (succeeds and other == message))
  }

  claim if fails Contradiction(found) {
    not @held.has(message) and found.messages.first() == message and @is_refutation(found)
  }

  // Honest messages are never called a contradiction.
  claim every world: World {
    if (old self).is_true_in(world) and message.is_honest_in(world) {
      @is_true_in(world) and not (fails Contradiction)
    }
  }

  @reject_wrong_clocks(message)
  if @held.has(message) { return }
  if @router.add(@hop_of(message)).verdict is :refused(back) { fail @refutation(message, back) }
  @held.add(message)
  @record_new_shortcuts()
}

// Adds each message that agrees with those before it, and returns a contradiction for each that
// doesn't. If any message is between the wrong clocks, none is added.
pub fn Network.add_consistent(edit self, messages: [Message]) -> List<Contradiction>
    fails WrongClock {
  claim fails == any message in messages { not (old self).can_carry(message) }
  claim if fails { identical(self, old self) } else { @has_sifted(old self, messages, result) }
  claim every world: World {
    if succeeds and (old self).is_true_in(world) and are_honest_in(messages, world) {
      @is_true_in(world) and result.is_empty()
    }
  }

  for message in messages { @reject_wrong_clocks(message) }
  refused = @add_in_halves(messages)
  @record_new_shortcuts()
  prove every found in refused {
    every message in found.messages { @held.has(message) or messages.has(message) }
  }

  prove every world: World {
    if (old self).is_true_in(world) and are_honest_in(messages, world) and refused.size > 0 {
      not refused[0].is_real_in(world)
    }
  }

  refused
}

// Takes a message away, and returns whether it was there. This costs as much as adding all the
// rest.
pub fn Network.withdraw(edit self, message: Message) -> Bool fails WrongClock {
  claim fails == not (old self).can_carry(message)
  claim if succeeds { result == (old @held).has(message) }
  claim if fails or not (old @held).has(message) { identical(self, old self) }
  claim @has_clocks_of(old self)
  claim every other: Message {
    @held.has(other) == ((old @held).has(other) and (fails or other != message))
  }

  @reject_wrong_clocks(message)
  if not @held.has(message) { return false }

  var held = replace(edit @held, Set())
  held.swap_remove(message)
  self = Network.holding(@reference, @limits, held) catch _ {
    panic("held messages agree with each other")
  }

  true
}

// Returns what the target could have read while the source showed this reading.
pub fn Network.convert(self, source: Str, reading: Int, target: Str) -> Range
    fails NoRange | WrongClock {
  claim (fails WrongClock) == not @has_both(source, target)
  claim if source == target and @limits.has(source) {
    succeeds and result.earliest == reading and result.latest == reading
  }

  // The true reading is always inside the range.
  claim every world: World, time: Rational {
    if succeeds and @is_true_in(world) and world.clock(source).reads(time, reading) {
      world.clock(target).reads_within(time, result.earliest, result.latest)
    }
  }

  @convert_range(source, Range.exactly(reading), target)
}

// Returns what the target could have read while the source showed any of these readings.
pub fn Network.convert_range(self, source: Str, readings: Range, target: Str) -> Range
    fails NoRange | WrongClock {
  claim (fails WrongClock) == not @has_both(source, target)
  claim if source == target and @limits.has(source) { succeeds and result == readings }
  claim every world: World, time: Rational {
    if succeeds
        and @is_true_in(world)
        and world.clock(source).reads_within(time, readings.earliest, readings.latest) {
      world.clock(target).reads_within(time, result.earliest, result.latest)
    }
  }

  earliest = @earliest(source, readings.earliest, target)
  latest = @latest(source, readings.latest, target)
  if latest < earliest { panic("held messages agree with each other") }
  Range { earliest, latest }
}

// Returns the start of a reading's range. This only needs a route from the target to the source.
pub fn Network.earliest(self, source: Str, reading: Int, target: Str) -> Int
    fails NoRange | WrongClock {
  claim (fails WrongClock) == not @has_both(source, target)
  claim every world: World, time: Rational {
    if succeeds and @is_true_in(world) and world.clock(source).has_reached(time, reading) {
      world.clock(target).has_reached(time, result)
    }
  }

  @find_earliest(source, reading, target).reading
}

// Returns the end of a reading's range. This only needs a route from the source to the target.
pub fn Network.latest(self, source: Str, reading: Int, target: Str) -> Int
    fails NoRange | WrongClock {
  claim (fails WrongClock) == not @has_both(source, target)
  claim every world: World, time: Rational {
    if succeeds and @is_true_in(world) and not world.clock(source).has_reached(time, reading + 1) {
      not world.clock(target).has_reached(time, result + 1)
    }
  }

  @find_latest(source, reading, target).reading
}

// Returns the messages that the start of a reading's range rests on, from the target to the source.
pub fn Network.reasons_for_earliest(self, source: Str, reading: Int, target: Str) -> List<Message>
    fails NoRange | WrongClock {
  claim (fails WrongClock) == not @has_both(source, target)
  claim if succeeds {
    @has_route(result, target, source) and result.is_empty() == (source == target)
  }

  end = @find_earliest(source, reading, target)
  @reasons(end.route, Instant.start_of(target, end.reading), Instant.start_of(source, reading))
}

// Returns the messages that the end of a reading's range rests on, from the source to the target.
pub fn Network.reasons_for_latest(self, source: Str, reading: Int, target: Str) -> List<Message>
    fails NoRange | WrongClock {
  claim (fails WrongClock) == not @has_both(source, target)
  claim if succeeds {
    @has_route(result, source, target) and result.is_empty() == (source == target)
  }

  end = @find_latest(source, reading, target)
  @reasons(end.route, Instant.end_of(source, reading), Instant.end_of(target, end.reading))
}

// Says when an event that the source stamped happened, compared with one that the target stamped.
pub fn Network.compare(
  self,
  source: Str,
  source_reading: Int,
  target: Str,
  target_reading: Int,
) -> Order fails WrongClock {
  claim fails == not @has_both(source, target)
  claim if succeeds and source == target {
    (result == :before) == (source_reading < target_reading)
      and (result == :after) == (target_reading < source_reading)
  }

  // Events are never put in the wrong order.
  claim every world: World, ours: Rational, theirs: Rational {
    if succeeds
        and @is_true_in(world)
        and world.clock(source).reads(ours, source_reading)
        and world.clock(target).reads(theirs, target_reading) {
      match result {
        :before => ours.is_below(theirs)
        :after => theirs.is_below(ours)
        :too_close => true
      }
    }
  }

  if @is_before(source, source_reading, target, target_reading) { return :before }
  if @is_before(target, target_reading, source, source_reading) { return :after }
  :too_close
}

// Returns true if one clock's tick is known to end by the time that the other's begins.
fn Network.is_before(self, one: Str, reading: Int, other: Str, other_reading: Int) -> Bool
    fails WrongClock {
  claim fails == not @has_both(one, other)
  claim if succeeds and one == other { result == (reading < other_reading) }
  claim every world: World, ours: Rational, theirs: Rational {
    if succeeds
        and result
        and @is_true_in(world)
        and world.clock(one).reads(ours, reading)
        and world.clock(other).reads(theirs, other_reading) {
      ours.is_below(theirs)
    }
  } by {
    wholes_keep_order(reading + 1, other_reading)
  }

  first = Event.end_of(@number_of(one), reading)
  second = Event.start_of(@number_of(other), other_reading)
  if one == other { return reading < other_reading }
  route = @router.route_that_orders(first, second) else return false
  @verify_given_all_held(
    route,
    Instant.end_of(one, reading),
    Instant.start_of(other, other_reading),
  )
  true
}

fn Network.find_earliest(self, source: Str, reading: Int, target: Str) -> End
    fails NoRange | WrongClock {
  (from, to) = (@number_of(source), @number_of(target))
  if source == target { return End { reading, route: [] } }
  end = @router.earliest(from, reading, to)
  (first, second) = (Instant.start_of(target, end.reading), Instant.start_of(source, reading))
  @verify_given_all_held(end.route, first, second)
  end
}

fn Network.find_latest(self, source: Str, reading: Int, target: Str) -> End
    fails NoRange | WrongClock {
  (from, to) = (@number_of(source), @number_of(target))
  if source == target { return End { reading, route: [] } }
  end = @router.latest(from, reading, to)
  (first, second) = (Instant.end_of(source, reading), Instant.end_of(target, end.reading))
  @verify_given_all_held(end.route, first, second)
  end
}

fn Network.reasons(self, route: [Stage], first: Instant, second: Instant) -> List<Message> {
  if first.clock == second.clock { return [] }
  @sufficient_messages(@router.expanded(route), first, second)
}

// Fails unless the message is between two different clocks of the network.
fn Network.reject_wrong_clocks(self, message: Message) fails WrongClock {
  if @number_of(message.sender) == @number_of(message.receiver) {
    fail WrongClock.repeated(message.sender)
  }
}
