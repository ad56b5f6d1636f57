// Exact fractions of any size.
//
// Nothing in a relation is rounded until a range is handed out. If it were, a new message could
// move a corner, have it round the other way, and so widen a range.

import big { Integer }
import ./rational { Rational, whole }

// A fraction needn't be in lowest terms, so compare two with `is_at_most`, and not with `==`.
pub data Fraction { numerator: Integer, denominator: Integer } where denominator.sign() > 0

pub spec fn Fraction.value(self) -> Rational {
  Rational { numerator: @numerator.value(), denominator: @denominator.value() }
}

pub fn Fraction.new(numerator: i128, denominator: i128 = 1) -> Fraction {
  require denominator > 0
  claim result.value() == Rational { numerator, denominator }

  Fraction { numerator: Integer.from_i128(numerator), denominator: Integer.from_i128(denominator) }
}

pub fn Fraction.is_positive(self) -> Bool {
  claim result == (@value().numerator > 0)

  @numerator.sign() > 0
}

pub fn Fraction.is_at_most(self, other: Fraction) -> Bool {
  claim result == @value().is_at_most(other.value())

  @numerator.mul(other.denominator).compare(other.numerator.mul(@denominator)) <= 0
}

pub fn Fraction.plus(self, other: Fraction) -> Fraction {
  claim result.value() == @value().plus(other.value())

  Fraction {
    numerator: @numerator.mul(other.denominator).add(other.numerator.mul(@denominator)),
    denominator: @denominator.mul(other.denominator),
  }
}

pub fn Fraction.times(self, other: Fraction) -> Fraction {
  claim result.value() == @value().times(other.value())

  Fraction {
    numerator: @numerator.mul(other.numerator),
    denominator: @denominator.mul(other.denominator),
  }
}

pub fn Fraction.reciprocal(self) -> Fraction {
  require @is_positive()
  claim result.value()
    == Rational { numerator: @value().denominator, denominator: @value().numerator }

  Fraction { numerator: @denominator, denominator: @numerator }
}

pub fn Fraction.floor(self) -> Integer {
  claim whole(result.value()).is_at_most(@value())
  claim @value().is_below(whole(result.value() + 1))

  @numerator.div_rounded(@denominator, :floor) else never
}

pub fn Fraction.ceiling(self) -> Integer {
  claim whole(result.value() - 1).is_below(@value())
  claim @value().is_at_most(whole(result.value()))

  @numerator.div_rounded(@denominator, :ceiling) else never
}

// Returns the same number in lowest terms.
pub fn Fraction.reduced(self) -> Fraction {
  claim result.value().equals(@value())

  // The library doesn't prove its gcd, so the remainders are checked.
  common = @numerator.magnitude.gcd(@denominator.magnitude).to_integer()
  if @numerator.div_rem_floor(common) is some(top)
      and @denominator.div_rem_floor(common) is some(bottom)
      and top.remainder.is_zero()
      and bottom.remainder.is_zero() {
    return Fraction { numerator: top.quotient, denominator: bottom.quotient }
  }

  panic("a greatest common divisor divides both of its numbers")
}
