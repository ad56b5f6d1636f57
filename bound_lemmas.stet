// Lemmas about bounds.

part of bound

pub proof fn chaining_keeps_within(
  first: Bound,
  wider_first: Bound,
  next: Bound,
  wider_next: Bound,
) {
  require first.is_within(wider_first), next.is_within(wider_next)
  claim every chained: Bound, wider: Bound {
    if chained.is_chain_of(first, next) and wider.is_chain_of(wider_first, wider_next) {
      chained.is_within(wider)
    }
  } by {
    first.limit.products_stay_inside(wider_first.limit, next.limit, wider_next.limit)
    prove chained.limit.is_inside(wider.limit)
    prove every x: Rational, z: Rational {
      if wider.excludes(x, z) { chained.excludes(x, z) }
    } by {
      (lower, higher) = (first.curve else never, wider_first.curve else never)
      prove next.excludes(higher.height(x), z) and lower.height(x).is_at_most(higher.height(x))
    }
  }
}

pub proof fn within_is_transitive(a: Bound, b: Bound, c: Bound) {
  about a.is_within(b), b.is_within(c)
  claim if a.is_within(b) and b.is_within(c) { a.is_within(c) }
}

// If a point is excluded, the source gets past its x before the target reaches its y.
pub proof fn Bound.orders_times(
  self,
  source: TrueClock,
  target: TrueClock,
  x: Rational,
  y: Rational,
) {
  claim every first: Rational, second: Rational {
    if @holds(source, target)
        and @excludes(x, y)
        and source.position(first).is_at_most(x)
        and y.is_at_most(target.position(second)) {
      first.is_below(second)
    }
  } by {
    prove not @excludes(source.position(first), target.position(first))
  }
}

proof fn Bound.excluded_corner_is_true(self, corner: Corner) {
  require @excludes(corner.x.value(), corner.y.value())
  claim every a: TrueClock, b: TrueClock {
    if @holds(a, b) { is_true(corner, a, b) }
  } by {
    time = a.time_of(corner.x.value())
    prove not @excludes(a.position(time), b.position(time))
  }
}

proof fn mixture_stays_above(mixture: Curve?, one: Curve?, another: Curve?) {
  require every x: Rational, y: Rational {
    if is_under(mixture, x, y) { is_under(one, x, y) or is_under(another, x, y) }
  }

  claim every a: TrueClock, b: TrueClock {
    if stays_above(one, a, b) and stays_above(another, a, b) { stays_above(mixture, a, b) }
  }
}

pub proof fn Bound.carries(self, p: Point, q: Point) {
  claim if @excludes(p.x, p.y) and @limit.carries(p, q) { @excludes(q.x, q.y) }
}

proof fn carried(curve: Curve?, limit: Limit, p: Point, q: Point) {
  require keeps_to(curve, limit)
  claim if is_under(curve, p.x, p.y) and limit.carries(p, q) { is_under(curve, q.x, q.y) }
}

// A curve that keeps to a limit is above the furthest one from a corner in just one stretch.
proof fn dips_once(curve: Curve, limit: Limit, corner: Point, furthest: Curve) {
  require keeps_to(some(curve), limit)
  require every t: Rational {
    furthest.height(t)
      .equals(bent(corner.x, corner.y, limit.slowest.value(), limit.fastest.value(), t))
  }

  claim furthest.dips_around(corner.x, curve)

  prove every far: Rational, near: Rational {
    if furthest.height(far).is_below(curve.height(far)) and near.lies_between(corner.x, far) {
      furthest.height(near).is_below(curve.height(near))
    }
  } by {
    limit.carries_outward(corner, furthest.point_at(near), furthest.point_at(far))
    carried(some(curve), limit, furthest.point_at(near), furthest.point_at(far))
  }
}

proof fn composition_keeps_to(first: Bound, next: Bound, limit: Limit, composed: Curve) {
  require limit.is_product_of(first.limit, next.limit)
  require first.curve is some(inner)
    and next.curve is some(outer)
    and every x: Rational { composed.height(x).equals(outer.height(inner.height(x))) }
  claim keeps_to(some(composed), limit)

  inner = first.curve else never
  prove every p: Point, q: Point {
    if is_under(some(composed), p.x, p.y) and limit.carries(p, q) {
      is_under(some(composed), q.x, q.y)
    }
  } by {
    (from, to) = (inner.point_at(p.x), inner.point_at(q.x))
    reach = point(
      q.x,
      bent(from.x, from.y, first.limit.slowest.value(), first.limit.fastest.value(), q.x),
    )
    first.limit.carries_above_bend(from, reach)
    first.carries(from, reach)
    limit.carries_through(first.limit, next.limit, from, to, p.y, q.y)
    next.carries(point(from.y, p.y), point(to.y, q.y))
    prove next.excludes(from.y, p.y) and next.excludes(to.y, q.y)
  }
}

// Under a tighter limit, whatever follows from a point on a curve follows from one of its corners.
proof fn corners_are_enough(curve: Curve, tighter: Bound, p: Point, q: Point) {
  spec limit = tighter.limit

  require fans_out(some(curve), limit), is_under(some(curve), p.x, p.y), limit.carries(p, q)
  require every x: Rational {
    if curve.has_corner_at(x) { tighter.excludes(x, curve.height(x)) }
  }

  claim is_under(some(curve), q.x, q.y) or tighter.excludes(q.x, q.y)

  limit.carries_upward(curve.point_at(p.x), p)
  slope = if p.x.is_at_most(q.x) { limit.fastest.value() } else { limit.slowest.value() }
  reached = curve.point_at(curve.slide(p.x, slope, q.x))
  prove q.is_over(curve.point_at(p.x), slope)
  limit.carries_toward(reached, q)
  prove limit.carries(reached, q)
  if reached.x == q.x { limit.carries_upward(reached, q) } else { tighter.carries(reached, q) }
}

// A bound that has learned a corner still agrees with an opposite one that allowed that corner.
pub proof fn learning_keeps_agreement(newer: Bound, older: Bound, opposite: Bound, corner: Point) {
  require opposite.limit.is_reverse_of(newer.limit), older.agrees_with(opposite)
  require not opposite.excludes(corner.y, corner.x)
  require every x: Rational, y: Rational {
    if newer.excludes(x, y) {
      older.excludes(x, y) or newer.limit.carries(corner, point(x, y))
    }
  }

  claim newer.agrees_with(opposite) and opposite.agrees_with(newer)

  prove every x: Rational, y: Rational {
    if newer.limit.carries(corner, point(x, y)) { not opposite.excludes(y, x) }
  } by {
    newer.limit.carries_back(opposite.limit, corner, point(x, y))

    // If the opposite bound ruled out this point, it would rule out the corner too.
    opposite.carries(point(y, x), corner.swapped())
  }
}

// The gap between two opposite bounds is narrowest at a corner of one of them.
pub proof fn agreement_spreads_from_corners(one: Bound, another: Bound) {
  require another.limit.is_reverse_of(one.limit)
  require one.agrees_at_corners(another), another.agrees_at_corners(one)
  claim one.agrees_with(another)

  if one.curve is some(there) and another.curve is some(back) {
    (slowest, fastest) = (one.limit.slowest.value(), one.limit.fastest.value())
    products_keep_order(there.first_slope(), fastest, back.first_slope(), fastest.reciprocal())
    products_keep_order(slowest, there.last_slope(), slowest.reciprocal(), back.last_slope())
    prove fastest.times(fastest.reciprocal()).equals(whole(1))
      and slowest.times(slowest.reciprocal()).equals(whole(1))
    prove every x: Rational { not there.falls_back(back, x) } by {
      if there.falls_back(back, x) {
        corner = there.falling_corner(back, x)
        prove another.excludes(there.height(corner), corner)
        prove one.excludes(back.height(there.height(corner)), there.height(corner))
      }
    }
  }
}

pub proof fn chaining_keeps_agreement(
  first: Bound,
  next: Bound,
  chained: Bound,
  first_back: Bound,
  next_back: Bound,
  chained_back: Bound,
) {
  require first.agrees_with(first_back), next.agrees_with(next_back)
  require chained.is_chain_of(first, next), chained_back.is_chain_of(next_back, first_back)
  claim chained.agrees_with(chained_back)

  if first.curve is some(there) and next_back.curve is some(back) {
    prove every x: Rational, z: Rational {
      not (chained.excludes(x, z) and chained_back.excludes(z, x))
    } by {
      prove not first_back.excludes(there.height(x), x)
      prove not next.excludes(back.height(z), z)
    }
  }
}

pub proof fn Bound.excludes_in_ticks(
  self,
  blank: Bound,
  source: Text,
  messages: [Message],
  source_tick: Int,
  target_tick: Int,
) {
  spec q = point(whole(source_tick + 1), whole(target_tick))

  require blank.curve is none, @extends(blank, source, messages)

  claim @excludes(q.x, q.y) == @limit.orders_by_any(messages, source, source_tick, target_tick)

  prove every message in messages {
    @limit.carries(message.point(), q) == @limit.orders(message, source_tick, target_tick)
  } by {
    @limit.carries_in_ticks(message, source_tick, target_tick)
  }
}

spec fn Bound.covers(self, curve: Curve?) -> Bool {
  every x: Rational, y: Rational {
    if is_under(curve, x, y) { @excludes(x, y) }
  }
}

// Any bound within this one and the limit knows all that the limit shows from an excluded point.
proof fn Bound.passes_on(self, p: Point, limit: Limit) {
  require @excludes(p.x, p.y)
  claim every inner: Bound, x: Rational, y: Rational {
    if inner.is_within(self) and inner.limit.is_inside(limit) and limit.carries(p, point(x, y)) {
      inner.excludes(x, y)
    }
  } by {
    inner.limit.carries_further(limit, p, point(x, y))
    inner.carries(p, point(x, y))
  }
}

pub proof fn extending_keeps_within(
  inner: Bound,
  extended: Bound,
  outer: Bound,
  outer_extended: Bound,
  source: Text,
  messages: [Message],
) {
  require inner.is_within(outer)
  require extended.extends(inner, source, messages), outer_extended.extends(outer, source, messages)
  claim extended.is_within(outer_extended)

  prove every p: Point, q: Point {
    if outer.limit.carries(p, q) { inner.limit.carries(p, q) }
  } by {
    inner.limit.carries_further(outer.limit, p, q)
  }
}

pub proof fn wider_bounds_agree(inner: Bound, inner_back: Bound, outer: Bound, outer_back: Bound) {
  require inner.is_within(outer), inner_back.is_within(outer_back), inner.agrees_with(inner_back)
  claim outer.agrees_with(outer_back) and outer_back.agrees_with(outer)
}
