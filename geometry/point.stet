// Points, and which side of a line they're on. None of this is built into a program.

import ./algebra { moving_a_term, ordered_alike }
import ./rational { Rational, along }

pub spec data Point { x: Rational, y: Rational }

pub spec fn point(x: Rational, y: Rational) -> Point { Point { x, y } }

// The same point, with the axes swapped.
pub spec fn Point.swapped(self) -> Point { point(@y, @x) }

// Where the line through this point that has this slope crosses the y axis.
pub spec fn Point.intercept(self, slope: Rational) -> Rational {
  opaque
  @y.minus(slope.times(@x))
}

// Whether this point is on or over the line through the other that has this slope.
pub spec fn Point.is_over(self, other: Point, slope: Rational) -> Bool {
  other.intercept(slope).is_at_most(@intercept(slope))
}

pub proof fn over_by_climbing(q: Point, p: Point, slope: Rational) {
  claim q.is_over(p, slope) == slope.times(q.x.minus(p.x)).is_at_most(q.y.minus(p.y))

  (needed, climbed) = (slope.times(q.x.minus(p.x)), q.y.minus(p.y))
  ordered_alike(p.intercept(slope), q.intercept(slope), needed, climbed, slope.denominator)
}

pub proof fn over_its_line(q: Point, p: Point, slope: Rational) {
  claim q.is_over(p, slope) == along(p.x, p.y, slope, q.x).is_at_most(q.y)
  claim p.is_over(q, slope) == q.y.is_at_most(along(p.x, p.y, slope, q.x))

  (needed, climbed) = (slope.times(q.x.minus(p.x)), q.y.minus(p.y))
  ordered_alike(q.intercept(slope), p.intercept(slope), climbed, needed, slope.denominator)
  moving_a_term(q.y, p.y, needed)
}

pub proof fn higher_is_over(q: Point, p: Point, slope: Rational) {
  require q.x.equals(p.x)
  claim q.is_over(p, slope) == p.y.is_at_most(q.y)

  over_its_line(q, p, slope)
}

// To the right of a point, a gentler line is lower. To its left, a steeper one is.
pub proof fn over_a_lower_line(q: Point, p: Point, gentle: Rational, steep: Rational) {
  require gentle.is_at_most(steep)
  claim if p.x.is_at_most(q.x) and q.is_over(p, steep) { q.is_over(p, gentle) }
  claim if q.x.is_at_most(p.x) and q.is_over(p, gentle) { q.is_over(p, steep) }

  over_by_climbing(q, p, gentle)
  over_by_climbing(q, p, steep)
  algebra.sign_of_difference(q.x, p.x)
  algebra.steeper_climbs_more(gentle, steep, q.x.minus(p.x))
}

pub proof fn equal_slopes_agree(q: Point, p: Point, one: Rational, another: Rational) {
  require one.equals(another)
  claim q.is_over(p, one) == q.is_over(p, another)

  over_a_lower_line(q, p, one, another)
  over_a_lower_line(q, p, another, one)
}

pub proof fn swapping_turns_over(q: Point, p: Point, slope: Rational) {
  require slope.numerator > 0
  claim q.is_over(p, slope) == p.swapped().is_over(q.swapped(), slope.reciprocal())

  over_by_climbing(q, p, slope)
  over_by_climbing(p.swapped(), q.swapped(), slope.reciprocal())
  (needed, climbed) = (slope.times(q.x.minus(p.x)), q.y.minus(p.y))
  ordered_alike(slope.reciprocal().times(p.y.minus(q.y)), p.x.minus(q.x), needed, climbed, 1)
}

// Takes each point's y on to a third axis, where p's reaches z and q's reaches w.
pub proof fn slopes_multiply(
  q: Point,
  p: Point,
  z: Rational,
  w: Rational,
  first: Rational,
  next: Rational,
) {
  require next.numerator > 0, p.is_over(q, first)
  require point(q.x, w).is_over(point(p.x, z), first.times(next))
  claim point(q.y, w).is_over(point(p.y, z), next)

  over_by_climbing(point(q.x, w), point(p.x, z), first.times(next))
  over_by_climbing(point(q.y, w), point(p.y, z), next)
  over_by_climbing(p, q, first)
  (run, rise) = (q.x.minus(p.x), q.y.minus(p.y))
  ordered_alike(first.times(p.x.minus(q.x)), p.y.minus(q.y), rise, first.times(run), 1)
  algebra.multiplying_keeps_order(rise, first.times(run), next)
  prove next.times(first.times(run)) == first.times(next).times(run)
}

// Whether the point is on the line y = slope * x + offset / slope.denominator.
pub spec fn Point.is_on(self, slope: Rational, offset: Int) -> Bool {
  @y.numerator == slope.numerator * @x.numerator + offset * @x.denominator
    and @y.denominator == slope.denominator * @x.denominator
}

pub proof fn on_one_line(p: Point, q: Point, slope: Rational, offset: Int) {
  require p.is_on(slope, offset), q.is_on(slope, offset)
  claim p.is_over(q, slope) and q.is_over(p, slope)

  intercept_is_offset(p, slope, offset)  // Each point's intercept is the line's own.
  intercept_is_offset(q, slope, offset)  // So the two have the same intercept.
}

proof fn intercept_is_offset(p: Point, slope: Rational, offset: Int) {
  require p.is_on(slope, offset)
  claim p.intercept(slope).equals(Rational { numerator: offset, denominator: slope.denominator })
}
