// Relations between drifting clocks.
//
// A relation is built from a limit on two clocks' drift, and the stamps of messages between them.
// It turns a reading on one clock into a range that holds the other's reading at the same instant.

pub module

import ./bound { Bound, corner_of, end_of_tick }
import ./failures
import ./geometry/fraction { Fraction }
import ./limit as limits
import ./message as stamped
import ./range as ranges

pub type Limit = limits.Limit
pub type Ppm = limits.Ppm
pub type Ppb = limits.Ppb
pub type Hertz = limits.Hertz
pub type Message = stamped.Message
pub type Range = ranges.Range
pub type Order = ranges.Order

pub type Contradiction = failures.Contradiction
pub type DisjointLimits = failures.DisjointLimits
pub type WrongClock = failures.WrongClock
pub type NoRange = failures.NoRange

// What's known about two named clocks. It converts readings of the source to ranges on the target.
pub type Relation {
  pub readonly source: Text,
  pub readonly target: Text,
  forward: Bound,   // How far the target can have got, at each position of the source.
  backward: Bound,  // How far the source can have got, at each position of the target.
}

// Returns a relation that has no evidence yet.
pub fn Relation.new(source: Str, target: Str, limit: Limit) -> Relation fails WrongClock {
  if source == target { fail WrongClock.repeated(source) }
  Relation { source, target, forward: Bound(limit), backward: Bound(limit.reversed()) }
}

// Tightens the relation with a message that went either way between its clocks. A message that's
// refused changes nothing, and is the first in its contradiction.
pub fn Relation.add(edit self, message: Message) fails Contradiction | WrongClock {
  @check_clocks(message.sender, message.receiver)
  if message.sender == @source {
    add_unless_refuted(message, edit @forward, @backward)
  } else {
    add_unless_refuted(message, edit @backward, @forward)
  }
}

// Adds each message that agrees with those before it, and returns a contradiction for each that
// doesn't. If any message is between the wrong clocks, none is added.
pub fn Relation.add_consistent(edit self, messages: [Message]) -> List<Contradiction>
    fails WrongClock {
  for message in messages { @check_clocks(message.sender, message.receiver) }

  var refused = List<Contradiction>()
  for message in messages {
    @add(message) catch Contradiction(found) { refused.push(found) }
  }

  refused
}

fn add_unless_refuted(message: Message, edit bound: Bound, opposite: Bound) fails Contradiction {
  corner = corner_of(message)
  if opposite.conflict_with(corner) is some(evidence) { fail contradiction_of(evidence) }
  bound.add(corner)
}

// Returns what the target could have read while the source showed this reading.
pub fn Relation.convert(self, reading: Int) -> Range fails NoRange {
  @convert_range(Range.exactly(reading))
}

// Returns what the target could have read while the source showed any of these readings.
pub fn Relation.convert_range(self, readings: Range) -> Range fails NoRange {
  Range { earliest: @earliest(readings.earliest), latest: @latest(readings.latest) }
}

// Returns the start of a reading's range. This only needs a message from the target to the source.
pub fn Relation.earliest(self, reading: Int) -> Int fails NoRange {
  curve = @backward.curve else fail NoRange.unbounded
  curve.solve(Fraction(reading)).floor().to_int() else fail NoRange.overflow
}

// Returns the end of a reading's range. This only needs a message from the source to the target.
pub fn Relation.latest(self, reading: Int) -> Int fails NoRange {
  curve = @forward.curve else fail NoRange.unbounded
  curve.at(end_of_tick(reading)).ceiling().sub_int(1).to_int() else fail NoRange.overflow
}

// Says when an event that the source stamped happened, compared with one that the target stamped.
pub fn Relation.compare(self, source_reading: Int, target_reading: Int) -> Order {
  if @forward.rules_out(end_of_tick(source_reading), Fraction(target_reading)) { return :before }
  if @backward.rules_out(end_of_tick(target_reading), Fraction(source_reading)) { return :after }
  :too_close
}

// Returns the relation from the target to the source. Nothing is lost.
pub fn Relation.reversed(self) -> Relation {
  Relation { source: @target, target: @source, forward: @backward, backward: @forward }
}

// Extends this relation to a third clock. `next` relates that clock and this relation's target, in
// either direction.
pub fn Relation.chain(self, next: Relation) -> Relation fails WrongClock {
  onward = next.starting_from(@target)
  if onward.target == @source { fail WrongClock.repeated(@source) }
  Relation {
    source: @source,
    target: onward.target,
    forward: @forward.chain(onward.forward),
    backward: onward.backward.chain(@backward),
  }
}

// Combines two relations between the same clocks, in either direction. Both limits are taken to
// hold, so the tighter one applies to the evidence of both.
pub fn Relation.intersect(self, other: Relation) -> Relation
    fails Contradiction | DisjointLimits | WrongClock {
  @check_clocks(other.source, other.target)
  aligned = other.starting_from(@source)
  limit = @forward.limit.intersect(aligned.forward.limit) else fail DisjointLimits {}
  forward = @forward.intersect(aligned.forward, limit)
  backward = @backward.intersect(aligned.backward, limit.reversed())

  // The gap between the two bounds is narrowest at a corner of one of them.
  conflict = forward.find_conflict(backward) else backward.find_conflict(forward)
  if conflict is some(evidence) { fail contradiction_of(evidence) }
  Relation { source: @source, target: @target, forward, backward }
}

fn Relation.starting_from(self, clock: Str) -> Relation fails WrongClock {
  if clock == @source { return self }
  if clock == @target { return @reversed() }
  fail WrongClock.unrelated(clock)
}

// Fails unless these are the relation's two clocks, in either order.
fn Relation.check_clocks(self, one: Str, another: Str) fails WrongClock {
  if one != @source and one != @target { fail WrongClock.unrelated(one) }
  if another != @source and another != @target { fail WrongClock.unrelated(another) }
  if one == another { fail WrongClock.repeated(one) }
}

fn contradiction_of(evidence: stamped.Evidence) -> Contradiction {
  Contradiction { messages: evidence.map(message => message.value) }
}
