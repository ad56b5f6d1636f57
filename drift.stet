// Relations between drifting clocks.
//
// A relation is built from a limit on two clocks' drift, and the stamps of messages between them.
// It turns a reading on one clock into a range that holds the other's reading at the same instant.
// A network (network.stet) does the same among many clocks.

pub module

must only panic explicitly
must terminate

part laws

import ./bound {
  Bound, agreement_spreads_from_corners, chaining_keeps_agreement, extending_keeps_within,
  wider_bounds_agree, learning_keeps_agreement, chaining_keeps_within, corner_of, draws_on,
  end_of_tick, rests_on_honest,
}
import ./failures
import ./geometry/fraction { Fraction }
import ./geometry/rational { Rational, whole, wholes_keep_order }
import ./limit as limits
import ./loops { find_impossible_loop, most_links_exempt }
import ./message as stamped { are_honest_in }
import ./network
import ./pair_limits { PairLimits, merged, pairs_keep_to }
import ./range as ranges
import ./truth { World }

pub type Limit = limits.Limit
pub type Ppm = limits.Ppm
pub type Ppb = limits.Ppb
pub type Hertz = limits.Hertz
pub type Message = stamped.Message
pub type Range = ranges.Range
pub type Order = ranges.Order
pub type Network = network.Network

pub type Contradiction = failures.Contradiction
pub type DisjointLimits = failures.DisjointLimits
pub type WrongClock = failures.WrongClock
pub type NoRange = failures.NoRange

// What's known about two named clocks. It converts readings of the source to ranges on the target.
pub type Relation {
  pub readonly source: Text,
  pub readonly target: Text,
  forward: Bound,   // How far the target can have got, at each position of the source.
  backward: Bound,  // How far the source can have got, at each position of the target.

  // The limit of each relation that went into this one, for checking loops through other clocks.
  pair_limits: Frozen<PairLimits>,
}
  claim @source != @target
  claim @backward.limit.is_reverse_of(@forward.limit)

  // No instant is ruled out from both sides, so no range ends before it starts.
  claim @forward.agrees_with(@backward)

// Whether the clocks keep to the relation's limits and to all that it says of them, and its
// evidence is honest. The claims below show that this is so of every relation that's built from
// true limits and honest messages.
internal spec fn Relation.is_true_in(self, world: World) -> Bool {
  (source, target) = (world.clock(@source), world.clock(@target))
  @forward.holds(source, target)
    and @backward.holds(target, source)
    and pairs_keep_to(@pair_limits.value, world)
    and rests_on_honest(@forward.curve, world)
    and rests_on_honest(@backward.curve, world)
}

// Whether the clocks keep to the relation's limits, and to each part of it whose messages are
// honest. That's so of every relation that's built from true limits, whatever messages it was
// given.
internal spec fn Relation.is_justified_in(self, world: World) -> Bool {
  opaque
  (source, target) = (world.clock(@source), world.clock(@target))
  @forward.is_justified(source, target, world)
    and @backward.is_justified(target, source, world)
    and pairs_keep_to(@pair_limits.value, world)
}

// Whether all of the relation's evidence is among these messages, and reaches from one of its
// clocks to the other in no more than `links` of them.
internal spec fn Relation.draws_on(self, given: [Message], links: Int) -> Bool {
  opaque
  links >= 1 and draws_on(@forward.curve, given, links) and draws_on(@backward.curve, given, links)
}

// Whether this relation rules out all that the other does. laws.stet shows that its ranges are
// then no wider.
internal spec fn Relation.is_within(self, other: Relation) -> Bool {
  @source == other.source
    and @target == other.target
    and @forward.is_within(other.forward)
    and @backward.is_within(other.backward)
}

// Whether this relation rules out exactly what the older one does, and what each of these messages
// does under the same limit. laws.stet says what that is in ticks.
internal spec fn Relation.extends(self, older: Relation, messages: [Message]) -> Bool {
  opaque
  @source == older.source
    and @target == older.target
    and @forward.extends(older.forward, @source, messages)
    and @backward.extends(older.backward, @target, messages)
}

internal spec fn Relation.is_blank(self) -> Bool {
  @forward.curve is none and @backward.curve is none
}

// Whether the relation puts the start of the message's first stamp before the end of its second.
internal spec fn Relation.knows(self, message: Message) -> Bool {
  @bound_from(message.sender).excludes(message.point().x, message.point().y)
}

spec fn Relation.bound_from(self, clock: Text) -> Bound {
  if clock == @source { @forward } else { @backward }
}

spec fn Relation.bound_to(self, clock: Text) -> Bound {
  if clock == @source { @backward } else { @forward }
}

spec fn Relation.facing_like(self, other: Relation) -> Relation {
  if @source == other.source { self } else { @reversed() }
}

internal spec fn Relation.is_between(self, one: Text, another: Text) -> Bool {
  (one == @source and another == @target) or (one == @target and another == @source)
}

// Whether the source's tick is known to end before the target's begins.
internal spec fn Relation.puts_before(self, source_reading: Int, target_reading: Int) -> Bool {
  @forward.excludes(whole(source_reading + 1), whole(target_reading))
}

internal spec fn Relation.puts_after(self, source_reading: Int, target_reading: Int) -> Bool {
  @backward.excludes(whole(target_reading + 1), whole(source_reading))
}

// Whether a reading's range has a start, which no Int can hold.
spec fn Relation.starts_outside_ints(self, reading: Int) -> Bool {
  @backward.curve is not none
    and (@puts_after(reading, Int.max_value()) or not @puts_after(reading, Int.min_value() - 1))
}

spec fn Relation.ends_outside_ints(self, reading: Int) -> Bool {
  @forward.curve is not none
    and (@puts_before(reading, Int.min_value()) or not @puts_before(reading, Int.max_value() + 1))
}

// Whether the message would have had to arrive before it was sent.
internal spec fn Relation.puts_arrival_first(self, message: Message) -> Bool {
  if message.sender == @source {
    @puts_after(message.sent, message.received)
  } else {
    @puts_before(message.received, message.sent)
  }
}

// Returns a relation that has no evidence yet.
pub fn Relation.new(source: Str, target: Str, limit: Limit) -> Relation fails WrongClock {
  claim fails == (source == target)
  claim if succeeds { result.source == source and result.target == target }
  claim if succeeds { result.is_blank() and result.forward.limit == limit }
  claim every world: World {
    if succeeds and limit.holds(world.clock(source), world.clock(target)) {
      result.is_true_in(world) and result.is_justified_in(world)
    }
  }

  claim every given: List<Message> {
    if succeeds { result.draws_on(given, 1) }
  }

  if source == target { fail WrongClock.repeated(source) }
  var given = PairLimits()
  given[(source, target)] = limit
  (forward, backward) = (Bound(limit), Bound(limit.reversed()))
  Relation { source, target, forward, backward, pair_limits: Frozen.of(given) }
}

// Tightens the relation with a message that went either way between its clocks. A message that's
// refused changes nothing, and is the first in its contradiction.
pub fn Relation.add(edit self, message: Message) fails Contradiction | WrongClock {
  claim @is_within(old self)
  claim if succeeds { @knows(message) and @extends(old self, [message]) }
  claim if fails { identical(self, old self) }
  claim (fails WrongClock) == not @is_between(message.sender, message.receiver)
  claim if not (fails WrongClock) { fails == (old self).puts_arrival_first(message) }
  claim every world: World {
    if (old self).is_true_in(world) and message.is_honest_in(world) {
      @is_true_in(world) and not (fails Contradiction)
    }
  }

  // A contradiction names this message and one for each link, and they can't all be honest.
  claim if fails Contradiction(found) {
    found.messages.first() == message and found.names_each_once()
  }

  claim every world: World {
    if (old self).is_justified_in(world) {
      @is_justified_in(world) and if fails Contradiction(found) { found.is_real_in(world) }
    }
  }

  claim every given: List<Message>, links: Int {
    if (old self).draws_on(given, links) and given.has(message) {
      @draws_on(given, links)
        and if fails Contradiction(found) { found.is_drawn_from(given, 1 + links) }
    }
  }

  @reject_wrong_clocks(message.sender, message.receiver)
  if message.sender == @source {
    add_unless_refuted(message, edit @forward, @backward)
  } else {
    add_unless_refuted(message, edit @backward, @forward)
  }
}

// Adds each message that agrees with those before it, and returns a contradiction for each that
// doesn't. If any message is between the wrong clocks, none is added.
pub fn Relation.add_consistent(edit self, messages: [Message]) -> List<Contradiction>
    fails WrongClock {
  spec sifted = (old self).sift(messages)

  claim @is_within(old self)
  claim fails == any message in messages { not @is_between(message.sender, message.receiver) }
  claim if fails { identical(self, old self) }
  claim if succeeds {
    @extends(old self, sifted.accepted) and are_led_by(result, sifted.refused)
  }

  claim if succeeds {
    every found in result { found.names_each_once() }
  }

  claim every world: World {
    if succeeds and (old self).is_true_in(world) and are_honest_in(messages, world) {
      @is_true_in(world) and result.is_empty()
    }
  }

  claim every world: World {
    if succeeds and (old self).is_justified_in(world) {
      @is_justified_in(world) and every found in result { found.is_real_in(world) }
    }
  }

  claim every given: List<Message>, links: Int {
    if succeeds and (old self).draws_on(given, links) and are_among(messages, given) {
      @draws_on(given, links) and every found in result { found.is_drawn_from(given, 1 + links) }
    }
  }

  for message in messages { @reject_wrong_clocks(message.sender, message.receiver) }

  prove every message in messages { @is_between(message.sender, message.receiver) }

  var refused = List<Contradiction>()
  for index, message in messages {
    invariant @extends(old self, (old self).sift(messages[..index]).accepted)

    // Each message that `add` has refused so far has its contradiction, in order.
    invariant are_led_by(refused, (old self).sift(messages[..index]).refused)

    spec before = self
    spec accepted = (old self).sift(messages[..index]).accepted
    proof refusals_follow_messages(self, old self, accepted, message)
    @add(message) catch Contradiction(found) { refused.push(found) }
    proof if not before.puts_arrival_first(message) {
      extensions_add_up(old self, before, self, accepted, [message])
    }
  }

  refused
}

spec data Sifted { accepted: List<Message>, refused: List<Message> }

// What `add` would do with each of these messages in turn.
spec fn Relation.sift(self, messages: [Message]) -> Sifted {
  last = messages.last() else return Sifted { accepted: [], refused: [] }
  earlier = @sift(messages[..messages.size - 1])
  if @would_refuse(earlier.accepted, last) {
    Sifted { ..earlier, refused: earlier.refused + [last] }
  } else {
    Sifted { ..earlier, accepted: earlier.accepted + [last] }
  }
}

// Whether `add` would refuse a message after it had accepted these, as laws.stet shows.
spec fn Relation.would_refuse(self, accepted: [Message], message: Message) -> Bool {
  opaque
  @bound_to(message.sender)
    .would_exclude(message.receiver, accepted, message.point().y, message.point().x)
}

spec fn are_led_by(contradictions: [Contradiction], messages: [Message]) -> Bool {
  contradictions.size == messages.size
    and every i, found in contradictions { found.messages.first() == messages[i] }
}

spec fn are_among(messages: [Message], given: [Message]) -> Bool {
  every message in messages { given.has(message) }
}

fn add_unless_refuted(message: Message, edit bound: Bound, opposite: Bound) fails Contradiction {
  proved require opposite.limit.is_reverse_of(bound.limit), bound.agrees_with(opposite)
  claim bound.agrees_with(opposite) and opposite.agrees_with(bound)
  claim if succeeds { bound.excludes(message.point().x, message.point().y) }

  corner = corner_of(message)
  prove every given: List<Message> {
    if given.has(message) { stamped.is_drawn_from(corner.evidence, given, 1) }
  }

  if opposite.conflict_with(corner) is some(evidence) { fail contradiction_of(evidence) }
  bound.add(corner)
  proof learning_keeps_agreement(bound, old bound, opposite, corner.point())
}

// Returns what the target could have read while the source showed this reading.
pub fn Relation.convert(self, reading: Int) -> Range fails NoRange {
  claim if fails :unbounded { @forward.curve is none or @backward.curve is none }
  claim if fails :overflow { @starts_outside_ints(reading) or @ends_outside_ints(reading) }
  claim every other: Int {
    if succeeds {
      @puts_after(reading, other) == (other < result.earliest)
        and @puts_before(reading, other) == (result.latest < other)
    }
  }

  // The true reading is always inside the range.
  claim every world: World, time: Rational {
    if succeeds and @is_true_in(world) and world.clock(@source).reads(time, reading) {
      world.clock(@target).reads_within(time, result.earliest, result.latest)
    }
  }

  @convert_range(Range.exactly(reading))
}

// Returns what the target could have read while the source showed any of these readings.
pub fn Relation.convert_range(self, readings: Range) -> Range fails NoRange {
  claim if fails :unbounded { @forward.curve is none or @backward.curve is none }
  claim if fails :overflow {
    @starts_outside_ints(readings.earliest) or @ends_outside_ints(readings.latest)
  }

  claim every other: Int {
    if succeeds {
      @puts_after(readings.earliest, other) == (other < result.earliest)
        and @puts_before(readings.latest, other) == (result.latest < other)
    }
  }

  claim every world: World, time: Rational {
    if succeeds
        and @is_true_in(world)
        and world.clock(@source).reads_within(time, readings.earliest, readings.latest) {
      world.clock(@target).reads_within(time, result.earliest, result.latest)
    }
  }

  (earliest, latest) = (@earliest(readings.earliest), @latest(readings.latest))
  proof @leaves_room(readings, earliest, latest)
  Range { earliest, latest }
}

// Returns the start of a reading's range. This only needs a message from the target to the source.
pub fn Relation.earliest(self, reading: Int) -> Int fails NoRange {
  claim (fails :unbounded) == (@backward.curve is none)
  claim (fails :overflow) == @starts_outside_ints(reading)
  claim if succeeds {
    @puts_after(reading, result - 1) and not @puts_after(reading, result)
  }

  claim every other: Int {
    if succeeds { @puts_after(reading, other) == (other < result) }
  } by {
    if succeeds {
      wholes_keep_order(other + 1, result)
      wholes_keep_order(result + 1, other + 1)
    }
  }

  claim every world: World, time: Rational {
    if succeeds and @is_true_in(world) and world.clock(@source).has_reached(time, reading) {
      world.clock(@target).has_reached(time, result)
    }
  }

  curve = @backward.curve else fail NoRange.unbounded
  start = curve.solve(Fraction(reading)).floor()
  proof place_among_ints(start.value())
  start.to_int() else fail NoRange.overflow
}

// Returns the end of a reading's range. This only needs a message from the source to the target.
pub fn Relation.latest(self, reading: Int) -> Int fails NoRange {
  claim (fails :unbounded) == (@forward.curve is none)
  claim (fails :overflow) == @ends_outside_ints(reading)
  claim if succeeds {
    @puts_before(reading, result + 1) and not @puts_before(reading, result)
  }

  claim every other: Int {
    if succeeds { @puts_before(reading, other) == (result < other) }
  } by {
    if succeeds {
      wholes_keep_order(result + 1, other)
      wholes_keep_order(other, result)
    }
  }

  claim every world: World, time: Rational {
    if succeeds and @is_true_in(world) and not world.clock(@source).has_reached(time, reading + 1) {
      not world.clock(@target).has_reached(time, result + 1)
    }
  }

  curve = @forward.curve else fail NoRange.unbounded
  end = curve.at(end_of_tick(reading)).ceiling().sub_int(1)
  proof place_among_ints(end.value())
  end.to_int() else fail NoRange.overflow
}

// Says when an event that the source stamped happened, compared with one that the target stamped.
pub fn Relation.compare(self, source_reading: Int, target_reading: Int) -> Order {
  claim (result == :before) == @puts_before(source_reading, target_reading)
  claim (result == :after) == (result != :before and @puts_after(source_reading, target_reading))

  // Events are never put in the wrong order.
  claim every world: World, ours: Rational, theirs: Rational {
    if @is_true_in(world)
        and world.clock(@source).reads(ours, source_reading)
        and world.clock(@target).reads(theirs, target_reading) {
      match result {
        :before => ours.is_below(theirs)
        :after => theirs.is_below(ours)
        :too_close => true
      }
    }
  } by {
    (source, target) = (world.clock(@source), world.clock(@target))
    @forward.orders_times(source, target, whole(source_reading + 1), whole(target_reading))
    @backward.orders_times(target, source, whole(target_reading + 1), whole(source_reading))
  }

  if @forward.rules_out(end_of_tick(source_reading), Fraction(target_reading)) { return :before }
  if @backward.rules_out(end_of_tick(target_reading), Fraction(source_reading)) { return :after }
  :too_close
}

// Returns the relation from the target to the source. Nothing is lost.
pub fn Relation.reversed(self) -> Relation {
  claim result.source == @target and result.target == @source
  claim result.forward == @backward and result.backward == @forward
  claim every world: World { result.is_true_in(world) == @is_true_in(world) }
  claim every world: World { result.is_justified_in(world) == @is_justified_in(world) }
  claim every given: List<Message>, links: Int {
    result.draws_on(given, links) == @draws_on(given, links)
  }

  Relation { ..self, source: @target, target: @source, forward: @backward, backward: @forward }
}

// Extends this relation to a third clock. `next` relates that clock and this relation's target, in
// either direction.
pub fn Relation.chain(self, next: Relation) -> Relation fails WrongClock {
  claim succeeds
    == ((next.source == @target or next.target == @target)
      and not next.is_between(@source, @target))
  claim if succeeds {
    result.source == @source and next.is_between(@target, result.target)
  }

  // It rules out just what the next relation does, with the middle clock at either end of its
  // range.
  claim if succeeds {
    result.forward.is_chain_of(@forward, next.bound_from(@target))
      and result.backward.is_chain_of(next.bound_to(@target), @backward)
  }

  claim every world: World {
    if succeeds and @is_true_in(world) and next.is_true_in(world) { result.is_true_in(world) }
  }

  claim every world: World {
    if succeeds and @is_justified_in(world) and next.is_justified_in(world) {
      result.is_justified_in(world)
    }
  }

  claim every given: List<Message>, m: Int, n: Int {
    if succeeds and @draws_on(given, m) and next.draws_on(given, n) {
      result.draws_on(given, m + n)
    }
  }

  onward = next.starting_from(@target)
  if onward.target == @source { fail WrongClock.repeated(@source) }
  forward = @forward.chain(onward.forward)
  backward = onward.backward.chain(@backward)
  proof @forward.limit.products_reverse(
    onward.forward.limit, @backward.limit, onward.backward.limit,
  )
  proof chaining_keeps_agreement(
    @forward, onward.forward, forward, @backward, onward.backward, backward,
  )
  pair_limits = merged(@pair_limits, next.pair_limits)
  Relation { source: @source, target: onward.target, forward, backward, pair_limits }
}

// Combines two relations between the same clocks, in either direction. Both limits are taken to
// hold, so the tighter one applies to the evidence of both. The result has to agree with itself,
// and keep to the rule on loops (loops.stet).
pub fn Relation.intersect(self, other: Relation) -> Relation
    fails Contradiction | DisjointLimits | WrongClock {
  claim (fails WrongClock) == not @is_between(other.source, other.target)
  claim if not (fails WrongClock) {
    (fails DisjointLimits) == not @forward.limit.shares_a_speed(other.bound_from(@source).limit)
  }

  claim every limit: Limit {
    if succeeds
        and limit.is_inside(@forward.limit)
        and limit.is_inside(other.bound_from(@source).limit) {
      limit.is_inside(result.forward.limit)
    }
  }

  // It's the widest relation that's within both.
  claim if succeeds {
    result.is_within(self) and result.is_within(other.facing_like(self))
  }

  claim every common: Relation {
    if succeeds and common.is_within(self) and common.is_within(other.facing_like(self)) {
      common.is_within(result)
    }
  }

  // Unless a route is long enough to go twice around a loop, it fails only if there's none.
  claim every common: Relation, given: List<Message> {
    if common.is_within(self)
        and common.is_within(other.facing_like(self))
        and @draws_on(given, most_links_exempt)
        and other.draws_on(given, most_links_exempt) {
      succeeds
    }
  }

  claim every world: World {
    if @is_between(other.source, other.target) and @is_true_in(world) and other.is_true_in(world) {
      succeeds and result.is_true_in(world)
    }
  }

  // A contradiction names a message for each link there and back, and they can't all be honest.
  claim if fails Contradiction(found) { found.names_each_once() }
  claim every world: World {
    if @is_justified_in(world) and other.is_justified_in(world) {
      not (fails DisjointLimits)
        and (if succeeds { result.is_justified_in(world) })
        and if fails Contradiction(found) { found.is_real_in(world) }
    }
  }

  claim every given: List<Message>, links: Int {
    if @draws_on(given, links) and other.draws_on(given, links) {
      (if succeeds { result.draws_on(given, links) })
        and if fails Contradiction(found) { found.is_drawn_from(given, 2 * links) }
    }
  }

  @reject_wrong_clocks(other.source, other.target)
  aligned = other.starting_from(@source)
  limit = @forward.limit.intersect(aligned.forward.limit) else fail DisjointLimits {}
  reversed = limit.reversed()
  forward = @forward.intersect(aligned.forward, limit)
  backward = @backward.intersect(aligned.backward, reversed)
  prove every common: Relation {
    if common.is_within(self) and common.is_within(aligned) {
      common.forward.is_within(forward)
        and common.backward.is_within(backward)
        and forward.agrees_with(backward)
        and backward.agrees_with(forward)
    }
  } by {
    common.forward.limit.reverses_stay_inside(limit, common.backward.limit, reversed)
    wider_bounds_agree(common.forward, common.backward, forward, backward)
  }

  // The gap between the two bounds is narrowest at a corner of one of them.
  conflict = forward.find_conflict(backward) else backward.find_conflict(forward)
  if conflict is some(evidence) { fail contradiction_of(evidence) }
  proof agreement_spreads_from_corners(forward, backward)

  pair_limits = merged(@pair_limits, other.pair_limits)
  impossible_loop = find_impossible_loop(forward, pair_limits.value)
    else find_impossible_loop(backward, pair_limits.value)
  if impossible_loop is some(found) { fail found }
  Relation { source: @source, target: @target, forward, backward, pair_limits }
}

fn Relation.starting_from(self, clock: Str) -> Relation fails WrongClock {
  if clock == @source { return self }
  if clock == @target { return @reversed() }
  fail WrongClock.unrelated(clock)
}

// Fails unless these are the relation's two clocks, in either order.
fn Relation.reject_wrong_clocks(self, one: Str, another: Str) fails WrongClock {
  if one != @source and one != @target { fail WrongClock.unrelated(one) }
  if another != @source and another != @target { fail WrongClock.unrelated(another) }
  if one == another { fail WrongClock.repeated(one) }
}

// A route may take a message more than once, but it's only named the first time.
fn contradiction_of(evidence: stamped.Evidence) -> Contradiction {
  claim result.names_each_once()
  claim if evidence.first() is some(first) { result.messages.first() == first.value }
  claim every world: World {
    result.is_real_in(world) == not stamped.is_honest(evidence, world)
  }

  claim every given: List<Message>, most: Int {
    if stamped.is_drawn_from(evidence, given, most) { result.is_drawn_from(given, most) }
  }

  var messages = List<Message>()
  for message in evidence { messages.push_unique(message.value) }
  Contradiction { messages }
}
