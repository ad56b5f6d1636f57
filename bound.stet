// How far one clock, the target, can have got at each position of another, the source.
//
// A clock's *position* is a fraction that grows smoothly, and its *reading* is that, rounded down.

import ./geometry/curve { Corner, Curve }
import ./geometry/fraction { Fraction }
import ./limit { Limit }
import ./message { Evidence, Message }

// Whenever the source is at x, the target is strictly below the curve at x. There's no curve until
// there's evidence, and its slopes are always within the limit.
pub type Bound { pub readonly limit: Limit, pub readonly curve: Curve? }

pub fn Bound.new(take limit: Limit) -> Bound { Bound { limit, curve: none } }

// Returns what a message shows: when the sender's clock reached `sent`, the receiver's hadn't yet
// ticked past `received`.
pub fn corner_of(take message: Message) -> Corner {
  Corner {
    x: Fraction(message.sent),
    y: end_of_tick(message.received),
    evidence: [Frozen.of(message)],
  }
}

// Returns the position at which a clock stops showing this reading.
pub fn end_of_tick(reading: Int) -> Fraction { Fraction(i128(reading) + 1) }

// Returns true if the target can't have reached y when the source is at x.
pub fn Bound.rules_out(self, x: Fraction, y: Fraction) -> Bool {
  @curve is some(curve) and curve.at(x).is_at_most(y)
}

// Learns that the target was below the corner's y when the source was at its x.
pub fn Bound.add(edit self, corner: Corner) {
  if @rules_out(corner.x, corner.y) { return }

  // The target is furthest on if it ran at its slowest up to the corner, and at its fastest since.
  bent = Curve.bent_at(corner, @limit.slowest, @limit.fastest)
  if edit @curve is some(curve) { curve.lower_around(corner.x, bent) } else { @curve = bent }
}

// Returns the bound from this one's source to the next one's target.
pub fn Bound.chain(self, next: Bound) -> Bound {
  limit = @limit.chain(next.limit)
  if @curve is some(first) and next.curve is some(second) {
    Bound { limit, curve: first.then(second) }
  } else {
    Bound(limit)
  }
}

// Returns what both bounds show, given a limit that's within both of theirs.
pub fn Bound.intersect(self, other: Bound, limit: Limit) -> Bound {
  Bound { limit, curve: lower_of(@curve_under(limit), other.curve_under(limit)) }
}

// Returns the curve that a tighter limit gives, under which each corner says more about the times
// around it.
fn Bound.curve_under(self, limit: Limit) -> Curve? {
  curve = try @curve
  if @limit.is_within(limit) { return curve }

  var tighter = Bound(limit)
  for corner in curve.corners() { tighter.add(corner) }
  lower_of(curve, tighter.curve)
}

fn lower_of(one: Curve?, another: Curve?) -> Curve? {
  if one is some(a) and another is some(b) { a.min(b) } else { one else another }
}

// Returns the evidence for a conflict at any corner of the opposite bound.
pub fn Bound.find_conflict(self, opposite: Bound) -> Evidence? {
  for corner in (try opposite.curve).corners() {
    if @conflict_with(corner) is some(evidence) { return evidence }
  }

  none
}

// Takes a corner of a bound in the opposite direction. If each says that its own source got there
// first, this returns the evidence for both.
pub fn Bound.conflict_with(self, opposite: Corner) -> Evidence? {
  curve = try @curve
  if not @rules_out(opposite.y, opposite.x) { return none }
  opposite.evidence + curve.evidence_at(opposite.y)
}
