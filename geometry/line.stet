// Rising straight lines, with exact arithmetic.

import big { Integer }
import ./fraction { Fraction }
import ./point { Point, higher_is_over, on_one_line, over_a_lower_line, point }
import ./rational { Rational, along, whole }

// The line y = (rise * x + offset) / run.
pub type Line { rise: Integer, run: Integer, offset: Integer }
  where rise.sign() > 0 and run.sign() > 0

pub spec fn Line.height(self, x: Rational) -> Rational {
  opaque
  Rational {
    numerator: @rise.value() * x.numerator + @offset.value() * x.denominator,
    denominator: @run.value() * x.denominator,
  }
}

pub spec fn Line.solution(self, y: Rational) -> Rational {
  opaque

  claim @height(result).equals(y)

  Rational {
    numerator: @run.value() * y.numerator - @offset.value() * y.denominator,
    denominator: @rise.value() * y.denominator,
  }
}

pub spec fn Line.slope(self) -> Rational {
  Rational { numerator: @rise.value(), denominator: @run.value() }
}

pub proof fn Line.rises(self, x: Rational, y: Rational) {
  about @height(x), @height(y)
  claim x.is_at_most(y) == @height(x).is_at_most(@height(y))
}

pub fn Line.through(x: Fraction, y: Fraction, slope: Fraction) -> Line {
  require slope.is_positive()
  claim result.slope().equals(slope.value())
  claim every t: Rational {
    result.height(t) == along(x.value(), y.value(), slope.value(), t)
  }

  rise = slope.numerator.mul(y.denominator)
  run = slope.denominator.mul(x.denominator)
  Line {
    rise: rise.mul(x.denominator),
    run: run.mul(y.denominator),
    offset: run.mul(y.numerator).sub(rise.mul(x.numerator)),
  }
}

pub fn Line.at(self, x: Fraction) -> Fraction {
  claim result.value() == @height(x.value())

  Fraction {
    numerator: @rise.mul(x.numerator).add(@offset.mul(x.denominator)),
    denominator: @run.mul(x.denominator),
  }
}

// Returns the x at which the line reaches y.
pub fn Line.solve(self, y: Fraction) -> Fraction {
  claim @height(result.value()).equals(y.value())

  Fraction {
    numerator: @run.mul(y.numerator).sub(@offset.mul(y.denominator)),
    denominator: @rise.mul(y.denominator),
  }
}

// Returns the line that applies this one and then the next.
pub fn Line.then(self, next: Line) -> Line {
  claim every x: Rational { result.height(x) == next.height(@height(x)) }
  claim result.slope() == @slope().times(next.slope())

  Line {
    rise: @rise.mul(next.rise),
    run: @run.mul(next.run),
    offset: @offset.mul(next.rise).add(@run.mul(next.offset)),
  }
}

// How a line lies against another.
pub type Comparison = never_above | always_above | below_until(Fraction) | above_until(Fraction)

// Whether this is true at x, where the two lines have these heights.
pub spec fn Comparison.holds_at(self, x: Rational, own: Rational, other: Rational) -> Bool {
  match self {
    :never_above => own.is_at_most(other)
    :always_above => other.is_below(own)
    :below_until(crossing) => are_ordered_alike(own, other, x, crossing.value())
    :above_until(crossing) => are_ordered_alike(other, own, x, crossing.value())
  }
}

spec fn are_ordered_alike(a: Rational, b: Rational, c: Rational, d: Rational) -> Bool {
  a.is_at_most(b) == c.is_at_most(d) and b.is_at_most(a) == d.is_at_most(c)
}

pub fn Line.compare(self, other: Line) -> Comparison {
  claim every x: Rational { result.holds_at(x, @height(x), other.height(x)) }

  // This line is at or below the other wherever gain * x <= gap.
  gain = @rise.mul(other.run).sub(other.rise.mul(@run))
  gap = other.offset.mul(@run).sub(@offset.mul(other.run))
  prove every x: Rational {
    @height(x).is_at_most(other.height(x))
        == (gain.value() * x.numerator <= gap.value() * x.denominator)
      and other.height(x).is_at_most(@height(x))
        == (gain.value() * x.numerator >= gap.value() * x.denominator)
  } by {
    heights_compare(self, other, x, gain.value(), gap.value())
  }

  if gain.sign() > 0 {
    return :below_until(Fraction { numerator: gap, denominator: gain })
  }

  if gain.sign() < 0 {
    return :above_until(Fraction { numerator: gap.neg(), denominator: gain.neg() })
  }

  prove gain.value() == 0 and (gap.sign() >= 0) == (gap.value() >= 0)
  if gap.sign() >= 0 { :never_above } else { :always_above }
}

proof fn heights_compare(a: Line, b: Line, x: Rational, gain: Int, gap: Int) {
  require gain == a.rise.value() * b.run.value() - b.rise.value() * a.run.value()
  require gap == b.offset.value() * a.run.value() - a.offset.value() * b.run.value()
  claim a.height(x).is_at_most(b.height(x)) == (gain * x.numerator <= gap * x.denominator)
  claim b.height(x).is_at_most(a.height(x)) == (gain * x.numerator >= gap * x.denominator)

  p = a.height(x)
  q = b.height(x)
  prove p.numerator * q.denominator - q.numerator * p.denominator
    == (gain * x.numerator - gap * x.denominator) * x.denominator
}

// Two points on a line are on the same line at its slope.
pub proof fn Line.joins(self, p: Point, q: Point) {
  require p.y.equals(@height(p.x)), q.y.equals(@height(q.x))
  claim p.is_over(q, @slope())

  (exact_p, exact_q) = (point(p.x, @height(p.x)), point(q.x, @height(q.x)))
  higher_is_over(p, exact_p, @slope())
  higher_is_over(exact_q, q, @slope())
  on_one_line(exact_p, exact_q, @slope(), @offset.value())
}

// If two lines in turn take x back to where it was or further, they do so for all on one side of x.
pub proof fn Line.keeps_falling_back(self, next: Line, x: Rational, u: Rational) {
  spec slope = @slope().times(next.slope())

  require next.height(@height(x)).is_at_most(x)
  require (slope.is_at_most(whole(1)) and x.is_at_most(u))
    or (whole(1).is_at_most(slope) and u.is_at_most(x))

  claim next.height(@height(u)).is_at_most(u)

  (p, q) = (point(x, next.height(@height(x))), point(u, next.height(@height(u))))
  on_one_line(p, q, slope, @offset.value() * next.rise.value() + @run.value() * next.offset.value())
  if slope.is_at_most(whole(1)) { over_a_lower_line(p, q, slope, whole(1)) }
  if whole(1).is_at_most(slope) { over_a_lower_line(p, q, whole(1), slope) }
  higher_is_over(point(x, x), p, whole(1))
  on_one_line(point(u, u), point(x, x), whole(1), 0)
  higher_is_over(point(u, u), q, whole(1))
}
