// Laws of rational arithmetic, for the proofs about drift limits.

import ./rational { Rational, along }

pub proof fn multiplying_keeps_order(a: Rational, b: Rational, factor: Rational) {
  require factor.numerator > 0
  claim a.is_at_most(b) == factor.times(a).is_at_most(factor.times(b))

  ordered_alike(factor.times(a), factor.times(b), a, b, factor.numerator * factor.denominator)
}

pub proof fn dividing_moves_a_factor(factor: Rational, a: Rational, b: Rational) {
  require factor.numerator > 0
  claim factor.times(a).is_at_most(b) == a.is_at_most(b.over(factor))
  claim b.is_at_most(factor.times(a)) == b.over(factor).is_at_most(a)
}

pub proof fn products_keep_order(a: Rational, b: Rational, c: Rational, d: Rational) {
  require a.numerator > 0, d.numerator > 0, a.is_at_most(b), c.is_at_most(d)
  claim a.times(c).is_at_most(b.times(d))

  multiplying_keeps_order(c, d, a)  // a * c <= a * d
  multiplying_keeps_order(a, b, d)  // a * d <= b * d
}

pub proof fn scaling_in_turn(product: Rational, first: Rational, next: Rational, a: Rational) {
  require product.equals(first.times(next))
  claim product.times(a).equals(next.times(first.times(a)))
}

pub proof fn reciprocals_turn_order(a: Rational, b: Rational) {
  require a.numerator > 0, b.numerator > 0
  claim a.is_at_most(b) == b.reciprocal().is_at_most(a.reciprocal())
  claim b.is_at_most(a) == a.reciprocal().is_at_most(b.reciprocal())
}

pub proof fn reciprocals_multiply(a: Rational, b: Rational, under_a: Rational, under_b: Rational) {
  require a.numerator > 0, b.numerator > 0, under_a.numerator > 0, under_b.numerator > 0
  require under_a.equals(a.reciprocal()), under_b.equals(b.reciprocal())
  claim under_b.times(under_a).equals(a.times(b).reciprocal())
}

pub proof fn equal_quotients(a: Rational, b: Rational, c: Rational, d: Rational) {
  require a.numerator > 0, b.numerator > 0, c.numerator > 0, d.numerator > 0
  require a.equals(c), b.equals(d)
  claim a.over(b).equals(c.over(d))
}

// A point is at or under a line if it has climbed no more than the line has.
pub proof fn under_line_ahead(x: Rational, y: Rational, slope: Rational, u: Rational, v: Rational) {
  claim v.minus(y).is_at_most(slope.times(u.minus(x))) == v.is_at_most(along(x, y, slope, u))

  moving_a_term(v, y, slope.times(u.minus(x)))
}

// It's also at or under the line if it has at least as far to climb.
pub proof fn under_line_behind(
  x: Rational,
  y: Rational,
  slope: Rational,
  u: Rational,
  v: Rational,
) {
  claim slope.times(x.minus(u)).is_at_most(y.minus(v)) == v.is_at_most(along(x, y, slope, u))

  under_line_ahead(x, y, slope, u, v)
}

// Of two parallel lines, the one through the lower point is lower everywhere.
pub proof fn parallel_lines_keep_order(
  x: Rational,
  low: Rational,
  same_x: Rational,
  high: Rational,
  slope: Rational,
  u: Rational,
) {
  require x.equals(same_x), low.is_below(high), slope.numerator > 0
  claim along(x, low, slope, u).is_below(along(same_x, high, slope, u))

  climb = slope.times(u.minus(x))
  sums_keep_order(low, high, climb, slope.times(u.minus(same_x)))
}

pub proof fn sums_keep_order(a: Rational, b: Rational, c: Rational, d: Rational) {
  require a.is_below(b), c.is_at_most(d)
  claim a.plus(c).is_below(b.plus(d))

  ordered_alike(b.plus(c), a.plus(c), b, a, c.denominator * c.denominator)
  ordered_alike(b.plus(c), b.plus(d), c, d, b.denominator * b.denominator)
}

pub proof fn adding_in_turn(a: Rational, b: Rational, first: Rational, next: Rational) {
  require a.is_at_most(b.plus(next))
  claim a.plus(first).is_at_most(b.plus(first.plus(next)))

  factor = first.denominator * first.denominator
  ordered_alike(a.plus(first), b.plus(first.plus(next)), a, b.plus(next), factor)
}

pub proof fn adding_in_turn_strictly(a: Rational, b: Rational, first: Rational, next: Rational) {
  require a.is_below(b.plus(next))
  claim a.plus(first).is_below(b.plus(first.plus(next)))

  factor = first.denominator * first.denominator
  ordered_alike(b.plus(first.plus(next)), a.plus(first), b.plus(next), a, factor)
}

pub proof fn adding_more(a: Rational, less: Rational, more: Rational) {
  require less.is_at_most(more)
  claim a.plus(less).is_at_most(a.plus(more))
}

pub proof fn adding_a_loss(a: Rational, loss: Rational) {
  require loss.numerator <= 0
  claim a.plus(loss).is_at_most(a)
}

pub proof fn moving_a_term(a: Rational, b: Rational, c: Rational) {
  claim a.minus(b).is_at_most(c) == a.is_at_most(b.plus(c))
  claim c.is_at_most(a.minus(b)) == b.plus(c).is_at_most(a)
}

pub proof fn equal_differences(a: Rational, b: Rational, c: Rational, d: Rational) {
  require a.equals(c), b.equals(d)
  claim a.minus(b).equals(c.minus(d))
}

pub proof fn sign_of_difference(a: Rational, b: Rational) {
  claim (a.minus(b).numerator >= 0) == b.is_at_most(a)
  claim (a.minus(b).numerator <= 0) == a.is_at_most(b)
}

pub proof fn steeper_climbs_more(gentle: Rational, steep: Rational, run: Rational) {
  require gentle.is_at_most(steep)
  claim if run.numerator >= 0 { gentle.times(run).is_at_most(steep.times(run)) }
  claim if run.numerator <= 0 { steep.times(run).is_at_most(gentle.times(run)) }

  factor = run.numerator * run.denominator

  // The slopes' order carries over to a run forward, and turns around for one backward.
  if run.numerator > 0 {
    ordered_alike(gentle.times(run), steep.times(run), gentle, steep, factor)
  }

  if run.numerator < 0 {
    ordered_alike(steep.times(run), gentle.times(run), gentle, steep, -factor)
  }
}

// A whole number that has the sign of a - b.
pub spec fn excess(a: Rational, b: Rational) -> Int {
  a.numerator * b.denominator - b.numerator * a.denominator
}

pub proof fn ordered_alike(a: Rational, b: Rational, c: Rational, d: Rational, factor: Int) {
  require factor > 0, excess(a, b) == excess(c, d) * factor
  claim a.is_at_most(b) == c.is_at_most(d)
}
