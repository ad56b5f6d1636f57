// The numbers that claims talk about. None of this is built into a program.

pub spec data Rational { numerator: Int, denominator: Int } where denominator > 0

pub spec fn whole(n: Int) -> Rational { Rational { numerator: n, denominator: 1 } }

// This is opaque because most proofs only need the two laws of order below, and not its products.
pub spec fn Rational.is_at_most(self, other: Rational) -> Bool {
  opaque
  @numerator * other.denominator <= other.numerator * @denominator
}

pub spec fn Rational.is_below(self, other: Rational) -> Bool { not other.is_at_most(self) }

pub spec fn Rational.equals(self, other: Rational) -> Bool {
  @is_at_most(other) and other.is_at_most(self)
}

// Whether this is between the two, whichever of them is the greater.
pub spec fn Rational.lies_between(self, a: Rational, b: Rational) -> Bool {
  (a.is_at_most(self) and @is_at_most(b)) or (b.is_at_most(self) and @is_at_most(a))
}

pub spec fn lesser(a: Rational, b: Rational) -> Rational {
  if a.is_at_most(b) { a } else { b }
}

pub proof fn order_is_total(a: Rational, b: Rational) {
  about a.is_at_most(b)
  claim a.is_at_most(b) or b.is_at_most(a)
}

pub proof fn order_is_transitive(a: Rational, b: Rational, c: Rational) {
  about a.is_at_most(b), b.is_at_most(c)
  claim if a.is_at_most(b) and b.is_at_most(c) { a.is_at_most(c) }
}

pub proof fn wholes_keep_order(a: Int, b: Int) { claim whole(a).is_at_most(whole(b)) == (a <= b) }

pub spec fn Rational.plus(self, other: Rational) -> Rational {
  Rational {
    numerator: @numerator * other.denominator + other.numerator * @denominator,
    denominator: @denominator * other.denominator,
  }
}

pub spec fn Rational.minus(self, other: Rational) -> Rational {
  @plus(Rational { numerator: -other.numerator, denominator: other.denominator })
}

pub spec fn Rational.times(self, other: Rational) -> Rational {
  Rational {
    numerator: @numerator * other.numerator,
    denominator: @denominator * other.denominator,
  }
}

pub spec fn Rational.reciprocal(self) -> Rational {
  require @numerator > 0

  Rational { numerator: @denominator, denominator: @numerator }
}

pub spec fn Rational.over(self, other: Rational) -> Rational {
  require other.numerator > 0

  other.reciprocal().times(self)
}

// The height at t of the line through (x, y) that has this slope.
pub spec fn along(x: Rational, y: Rational, slope: Rational, t: Rational) -> Rational {
  opaque

  claim if t.equals(x) { result.equals(y) }

  y.plus(slope.times(t.minus(x)))
}

// The same for a line that changes its slope at (x, y).
pub spec fn bent(
  x: Rational,
  y: Rational,
  slope_before: Rational,
  slope_after: Rational,
  t: Rational,
) -> Rational {
  along(x, y, if t.is_at_most(x) { slope_before } else { slope_after }, t)
}
