// How far one clock, the target, can have got at each position of another, the source.
//
// A clock's *position* is a fraction that grows smoothly, and its *reading* is that, rounded down.

part bound_evidence, bound_lemmas

import ./geometry/algebra { products_keep_order }
import ./geometry/curve { Corner, Curve, is_joint }
import ./geometry/fraction { Fraction }
import ./geometry/point { Point, point }
import ./geometry/rational { Rational, bent, whole }
import ./limit { Limit }
import ./message { Evidence, Message, is_drawn_from, is_honest }
import ./truth { TrueClock, World }

// Whenever the source is at x, the target is strictly below the curve at x. There's no curve until
// there's evidence, and its slopes are always within the limit.
pub type Bound { pub readonly limit: Limit, pub readonly curve: Curve? }
  claim keeps_to(@curve, @limit) and fans_out(@curve, @limit)

// Whether the curve rules out all that the limit shows from the points that it rules out.
spec fn keeps_to(curve: Curve?, limit: Limit) -> Bool {
  opaque
  every p: Point, q: Point {
    if is_under(curve, p.x, p.y) and limit.carries(p, q) { is_under(curve, q.x, q.y) }
  }
}

// Whether the curve ends as one message's does, so that only its corners can say anything new.
spec fn fans_out(curve: Curve?, limit: Limit) -> Bool {
  curve is not some(known)
    or (known.first_slope().is_at_most(limit.slowest.value())
      and limit.fastest.value().is_at_most(known.last_slope()))
}

// Whether the bound says that the target can't have reached y when the source is at x.
pub spec fn Bound.excludes(self, x: Rational, y: Rational) -> Bool { is_under(@curve, x, y) }

spec fn is_under(curve: Curve?, x: Rational, y: Rational) -> Bool {
  curve is some(known) and known.height(x).is_at_most(y)
}

// Whether the clocks keep to the limit, and are never where the bound says that they can't be.
pub spec fn Bound.holds(self, source: TrueClock, target: TrueClock) -> Bool {
  @limit.holds(source, target) and stays_above(@curve, source, target)
}

spec fn stays_above(curve: Curve?, source: TrueClock, target: TrueClock) -> Bool {
  opaque
  every time: Rational {
    not is_under(curve, source.position(time), target.position(time))
  }
}

// Whether this bound rules out every speed and every point that the other does.
pub spec fn Bound.is_within(self, other: Bound) -> Bool {
  opaque

  claim every x: Rational {
    if result and other.curve is some(higher) {
      @curve is some(lower) and lower.height(x).is_at_most(higher.height(x))
    }
  }

  claim if result and other.curve is some(higher) { @excludes(whole(0), higher.height(whole(0))) }

  @limit.is_inside(other.limit) and every x: Rational, y: Rational {
    if other.excludes(x, y) { @excludes(x, y) }
  }
}

// Whether the bound would rule out a point, once it had those of the messages that its source sent.
pub spec fn Bound.would_exclude(
  self,
  source: Text,
  messages: [Message],
  x: Rational,
  y: Rational,
) -> Bool {
  @excludes(x, y) or any message in messages {
    message.sender == source and @limit.carries(message.point(), point(x, y))
  }
}

pub spec fn Bound.extends(self, older: Bound, source: Text, messages: [Message]) -> Bool {
  opaque
  @limit == older.limit and every x: Rational, y: Rational {
    @excludes(x, y) == older.would_exclude(source, messages, x, y)
  }
}

// Whether this bound and one in the opposite direction never both say that their source got
// somewhere first.
pub spec fn Bound.agrees_with(self, opposite: Bound) -> Bool {
  opaque
  every x: Rational, y: Rational { not (@excludes(x, y) and opposite.excludes(y, x)) }
}

// Whether they agree at each corner of the opposite one.
pub spec fn Bound.agrees_at_corners(self, opposite: Bound) -> Bool {
  opposite.curve is not some(curve) or every y: Rational {
    if curve.has_corner_at(y) { not @excludes(curve.height(y), y) }
  }
}

// Whether the target was below the corner's y when the source was at its x.
pub spec fn is_true(corner: Corner, source: TrueClock, target: TrueClock) -> Bool {
  target.position(source.time_of(corner.x.value())).is_below(corner.y.value())
}

pub fn Bound.new(take limit: Limit) -> Bound { Bound { limit, curve: none } }

// Returns what a message shows: when the sender's clock reached `sent`, the receiver's hadn't yet
// ticked past `received`.
pub fn corner_of(message: Message) -> Corner {
  claim result.point() == message.point()
  claim result.evidence.size == 1 and result.evidence[0].value == message
  claim every world: World {
    if message.is_honest_in(world) {
      is_true(result, world.clock(message.sender), world.clock(message.receiver))
    }
  }

  Corner {
    x: Fraction(message.sent),
    y: end_of_tick(message.received),
    evidence: [Frozen.of(message)],
  }
}

// Returns the position at which a clock stops showing this reading.
pub fn end_of_tick(reading: Int) -> Fraction { Fraction(i128(reading) + 1) }

// Returns true if the target can't have reached y when the source is at x.
pub fn Bound.rules_out(self, x: Fraction, y: Fraction) -> Bool {
  claim result == @excludes(x.value(), y.value())

  @curve is some(curve) and curve.at(x).is_at_most(y)
}

// Learns that the target was below the corner's y when the source was at its x.
pub fn Bound.add(edit self, corner: Corner) {
  claim @is_within(old self) and @limit == old @limit
  claim every x: Rational, y: Rational {
    @excludes(x, y) == ((old self).excludes(x, y) or @limit.carries(corner.point(), point(x, y)))
  }

  claim every a: TrueClock, b: TrueClock {
    if (old self).holds(a, b) and is_true(corner, a, b) { @holds(a, b) }
  }

  claim every a: TrueClock, b: TrueClock, world: World {
    if (old self).is_justified(a, b, world) and is_justified_corner(corner, a, b, world) {
      @is_justified(a, b, world)
    }
  }

  claim every world: World {
    if rests_on_honest(old @curve, world) and is_honest(corner.evidence, world) {
      rests_on_honest(@curve, world)
    }
  }

  claim every given: List<Message>, links: Int {
    if draws_on(old @curve, given, links) and is_drawn_from(corner.evidence, given, links) {
      draws_on(@curve, given, links)
    }
  }

  if @rules_out(corner.x, corner.y) { return }

  furthest = furthest_from(corner, @limit)
  spec added = furthest
  spec before = @curve
  if edit @curve is some(curve) {
    // No slope of the curve is outside the limit, so it's above `furthest` in just one stretch.
    proof dips_once(curve, @limit, corner.point(), furthest)
    curve.lower_around(corner.x, furthest)
  } else {
    @curve = furthest
  }

  prove every x: Rational, y: Rational {
    is_under(@curve, x, y) == (is_under(before, x, y) or is_under(some(added), x, y))
  }

  proof mixture_inherits(@curve, before, some(added))
  proof mixture_stays_above(@curve, before, some(added))
}

// The target is furthest on if it ran at its slowest up to the corner, and at its fastest since.
fn furthest_from(corner: Corner, limit: Limit) -> Curve {
  claim keeps_to(some(result), limit) and fans_out(some(result), limit)
  claim every t: Rational {
    result.height(t).equals(
      bent(corner.x.value(), corner.y.value(), limit.slowest.value(), limit.fastest.value(), t)
    )
  }

  claim every x: Rational, y: Rational {
    is_under(some(result), x, y) == limit.carries(corner.point(), point(x, y))
  }

  claim every a: TrueClock, b: TrueClock {
    if limit.holds(a, b) and is_true(corner, a, b) { stays_above(some(result), a, b) }
  }

  claim every a: TrueClock, b: TrueClock, world: World {
    if limit.holds(a, b) and is_justified_corner(corner, a, b, world) {
      is_justified(some(result), a, b, world)
    }
  } by {
    prove every x: Rational {
      if is_true(corner, a, b) {
        b.position(a.time_of(x)).is_below(result.height(a.position(a.time_of(x))))
      }
    }
  }

  claim every world: World {
    if is_honest(corner.evidence, world) { rests_on_honest(some(result), world) }
  }

  claim every given: List<Message>, links: Int {
    if is_drawn_from(corner.evidence, given, links) { draws_on(some(result), given, links) }
  }

  furthest = Curve.bent_at(corner, limit.slowest, limit.fastest)
  prove every q: Point {
    is_under(some(furthest), q.x, q.y) == limit.carries(corner.point(), q)
  } by {
    limit.carries_above_bend(corner.point(), q)
  }

  prove every a: TrueClock, b: TrueClock, time: Rational {
    if limit.holds(a, b) and is_true(corner, a, b) {
      b.position(time).is_below(furthest.height(a.position(time)))
    }
  } by {
    limit.confines(a, b, corner.x.value(), corner.y.value(), time)
  }

  furthest
}

// Whether this bound rules out just what the next one does, with the first's target at its
// furthest.
pub spec fn Bound.is_chain_of(self, first: Bound, next: Bound) -> Bool {
  opaque
  @limit.is_product_of(first.limit, next.limit) and every x: Rational, z: Rational {
    @excludes(x, z) == (first.curve is some(curve) and next.excludes(curve.height(x), z))
  }
}

// Returns the bound from this one's source to the next one's target.
pub fn Bound.chain(self, next: Bound) -> Bound {
  claim result.is_chain_of(self, next)
  claim every a: TrueClock, b: TrueClock, c: TrueClock {
    if @holds(a, b) and next.holds(b, c) { result.holds(a, c) }
  }

  claim every a: TrueClock, b: TrueClock, c: TrueClock, world: World {
    if @is_justified(a, b, world) and next.is_justified(b, c, world) {
      result.is_justified(a, c, world)
    }
  }

  claim every world: World {
    if rests_on_honest(@curve, world) and rests_on_honest(next.curve, world) {
      rests_on_honest(result.curve, world)
    }
  }

  claim every given: List<Message>, m: Int, n: Int {
    if draws_on(@curve, given, m) and draws_on(next.curve, given, n) {
      draws_on(result.curve, given, m + n)
    }
  }

  limit = @limit.chain(next.limit)
  if @curve is some(first) and next.curve is some(second) {
    composed = first.then(second)
    proof composition_inherits(first, second, composed)
    proof composition_keeps_to(self, next, limit, composed)
    proof products_keep_order(
      first.first_slope(),
      @limit.slowest.value(),
      second.first_slope(),
      next.limit.slowest.value(),
    )
    proof products_keep_order(
      @limit.fastest.value(),
      first.last_slope(),
      next.limit.fastest.value(),
      second.last_slope(),
    )
    Bound { limit, curve: composed }
  } else {
    Bound(limit)
  }
}

// Returns what both bounds show, given a limit that's within both of theirs.
pub fn Bound.intersect(self, other: Bound, limit: Limit) -> Bound {
  proved require limit.is_inside(@limit), limit.is_inside(other.limit)
  claim result.limit == limit
  claim result.is_within(self) and result.is_within(other)
  claim every common: Bound {
    if common.is_within(self) and common.is_within(other) and common.limit.is_inside(limit) {
      common.is_within(result)
    }
  }

  claim every a: TrueClock, b: TrueClock {
    if @holds(a, b) and other.holds(a, b) and limit.holds(a, b) { result.holds(a, b) }
  }

  claim every a: TrueClock, b: TrueClock, world: World {
    if @is_justified(a, b, world) and other.is_justified(a, b, world) and limit.holds(a, b) {
      result.is_justified(a, b, world)
    }
  }

  claim every world: World {
    if rests_on_honest(@curve, world) and rests_on_honest(other.curve, world) {
      rests_on_honest(result.curve, world)
    }
  }

  claim every given: List<Message>, links: Int {
    if draws_on(@curve, given, links) and draws_on(other.curve, given, links) {
      draws_on(result.curve, given, links)
    }
  }

  Bound { limit, curve: lower_of(@curve_under(limit), other.curve_under(limit)) }
}

// Returns the curve that a tighter limit gives, under which each corner says more about the times
// around it.
fn Bound.curve_under(self, limit: Limit) -> Curve? {
  proved require limit.is_inside(@limit)
  claim keeps_to(result, limit) and fans_out(result, limit)
  claim every inner: Bound {
    if inner.is_within(self) and inner.limit.is_inside(limit) { inner.covers(result) }
  }

  claim every x: Rational, y: Rational {
    if @excludes(x, y) { is_under(result, x, y) }
  }

  claim every a: TrueClock, b: TrueClock {
    if @holds(a, b) and limit.holds(a, b) { stays_above(result, a, b) }
  }

  claim @lends_evidence(result, limit)

  curve = try @curve
  if @limit.is_within(limit) {
    prove every p: Point, q: Point {
      if limit.carries(p, q) { @limit.carries(p, q) }
    } by {
      @limit.carries_further(limit, p, q)
    }

    return curve
  }

  var tighter = Bound(limit)
  corners = curve.corners()
  for index, corner in corners {
    invariant every inner: Bound {
      if inner.is_within(self) and inner.limit.is_inside(limit) { inner.covers(tighter.curve) }
    }

    invariant every done in corners[..index] { tighter.excludes(done.x.value(), done.y.value()) }

    proof @excluded_corner_is_true(corner)
    proof corner_inherits(curve, corner)
    proof @passes_on(corner.point(), limit)
    tighter.add(corner)
  }

  prove every x: Rational {
    if curve.has_corner_at(x) { tighter.excludes(x, curve.height(x)) }
  }

  prove every p: Point, q: Point {
    if @excludes(p.x, p.y) and limit.carries(p, q) {
      @excludes(q.x, q.y) or tighter.excludes(q.x, q.y)
    }
  } by {
    corners_are_enough(curve, tighter, p, q)
  }

  lower_of(curve, tighter.curve)
}

fn lower_of(one: Curve?, another: Curve?) -> Curve? {
  claim every x: Rational, y: Rational {
    is_under(result, x, y) == (is_under(one, x, y) or is_under(another, x, y))
  }

  claim every limit: Limit {
    if fans_out(one, limit) and fans_out(another, limit) { fans_out(result, limit) }
  }

  claim inherits(result, one, another) by { mixture_inherits(result, one, another) }

  if one is some(a) and another is some(b) { a.min(b) } else { one else another }
}

// Returns the evidence for a conflict at any corner of the opposite bound.
pub fn Bound.find_conflict(self, opposite: Bound) -> Evidence? {
  claim if result is none { @agrees_at_corners(opposite) } else { not @agrees_with(opposite) }
  claim every a: TrueClock, b: TrueClock {
    if @holds(a, b) and opposite.holds(b, a) { result is none }
  }

  claim every a: TrueClock, b: TrueClock, world: World {
    if @is_justified(a, b, world)
        and opposite.is_justified(b, a, world)
        and result is some(evidence) {
      not is_honest(evidence, world)
    }
  }

  claim every given: List<Message>, links: Int {
    if draws_on(@curve, given, links)
        and draws_on(opposite.curve, given, links)
        and result is some(evidence) {
      is_drawn_from(evidence, given, 2 * links)
    }
  }

  curve = try opposite.curve
  for corner in curve.corners() {
    proof corner_inherits(curve, corner)
    proof opposite.excluded_corner_is_true(corner)
    if @conflict_with(corner) is some(evidence) { return evidence }
  }

  none
}

// Takes a corner of a bound in the opposite direction. If each says that its own source got there
// first, this returns the evidence for both.
pub fn Bound.conflict_with(self, opposite: Corner) -> Evidence? {
  claim (result is not none) == @excludes(opposite.y.value(), opposite.x.value())
  claim every a: TrueClock, b: TrueClock {
    if @holds(a, b) and is_true(opposite, b, a) { result is none }
  } by {
    time = b.time_of(opposite.x.value())
    prove not @excludes(a.position(time), b.position(time))
  }

  claim if result is some(evidence) { opposite.evidence.is_prefix_of(evidence) }
  claim every a: TrueClock, b: TrueClock, world: World {
    if @is_justified(a, b, world)
        and is_justified_corner(opposite, b, a, world)
        and result is some(evidence) {
      not is_honest(evidence, world)
    }
  }

  claim every given: List<Message>, m: Int, n: Int {
    if is_drawn_from(opposite.evidence, given, m)
        and draws_on(@curve, given, n)
        and result is some(evidence) {
      is_drawn_from(evidence, given, m + n)
    }
  }

  curve = try @curve
  if not @rules_out(opposite.y, opposite.x) { return none }
  own = curve.evidence_at(opposite.y)
  proof conflict_is_real(curve, opposite, own)
  opposite.evidence + own
}
