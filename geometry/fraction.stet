// Exact fractions of any size.
//
// Nothing in a relation is rounded until a range is handed out. If it were, a new message could
// move a corner, have it round the other way, and so widen a range.

import big { Integer }

// A fraction needn't be in lowest terms, so compare two with `is_at_most`, and not with `==`.
pub data Fraction { numerator: Integer, denominator: Integer } where denominator.sign() > 0

pub fn Fraction.new(numerator: i128, denominator: i128 = 1) -> Fraction {
  require denominator > 0

  Fraction { numerator: Integer.from_i128(numerator), denominator: Integer.from_i128(denominator) }
}

pub fn Fraction.is_positive(self) -> Bool { @numerator.sign() > 0 }

pub fn Fraction.is_at_most(self, other: Fraction) -> Bool {
  @numerator.mul(other.denominator).compare(other.numerator.mul(@denominator)) <= 0
}

pub fn Fraction.times(self, other: Fraction) -> Fraction {
  Fraction {
    numerator: @numerator.mul(other.numerator),
    denominator: @denominator.mul(other.denominator),
  }
}

pub fn Fraction.reciprocal(self) -> Fraction {
  require @is_positive()

  Fraction { numerator: @denominator, denominator: @numerator }
}

pub fn Fraction.floor(self) -> Integer { @numerator.div_rounded(@denominator, :floor) else never }

pub fn Fraction.ceiling(self) -> Integer {
  @numerator.div_rounded(@denominator, :ceiling) else never
}

// Returns the same number in lowest terms.
pub fn Fraction.reduced(self) -> Fraction {
  common = @numerator.magnitude.gcd(@denominator.magnitude).to_integer()
  if @numerator.div_rem_floor(common) is some(top)
      and @denominator.div_rem_floor(common) is some(bottom)
      and top.remainder.is_zero()
      and bottom.remainder.is_zero() {
    return Fraction { numerator: top.quotient, denominator: bottom.quotient }
  }

  panic("a greatest common divisor divides both of its numbers")
}
