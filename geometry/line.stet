// Rising straight lines, with exact arithmetic.

import big { Integer }
import ./fraction { Fraction }

// The line y = (rise * x + offset) / run.
pub type Line { rise: Integer, run: Integer, offset: Integer }
  where rise.sign() > 0 and run.sign() > 0

pub fn Line.through(x: Fraction, y: Fraction, slope: Fraction) -> Line {
  require slope.is_positive()

  rise = slope.numerator.mul(y.denominator)
  run = slope.denominator.mul(x.denominator)
  Line {
    rise: rise.mul(x.denominator),
    run: run.mul(y.denominator),
    offset: run.mul(y.numerator).sub(rise.mul(x.numerator)),
  }
}

pub fn Line.at(self, x: Fraction) -> Fraction {
  Fraction {
    numerator: @rise.mul(x.numerator).add(@offset.mul(x.denominator)),
    denominator: @run.mul(x.denominator),
  }
}

// Returns the x at which the line reaches y.
pub fn Line.solve(self, y: Fraction) -> Fraction {
  Fraction {
    numerator: @run.mul(y.numerator).sub(@offset.mul(y.denominator)),
    denominator: @rise.mul(y.denominator),
  }
}

// Returns the line that applies this one and then the next.
pub fn Line.then(self, next: Line) -> Line {
  Line {
    rise: @rise.mul(next.rise),
    run: @run.mul(next.run),
    offset: @offset.mul(next.rise).add(@run.mul(next.offset)),
  }
}

// How a line lies against another.
pub type Comparison = never_above | always_above | below_until(Fraction) | above_until(Fraction)

pub fn Line.compare(self, other: Line) -> Comparison {
  // This line is at or below the other wherever gain * x <= gap.
  gain = @rise.mul(other.run).sub(other.rise.mul(@run))
  gap = other.offset.mul(@run).sub(@offset.mul(other.run))
  if gain.sign() > 0 {
    return :below_until(Fraction { numerator: gap, denominator: gain })
  }

  if gain.sign() < 0 {
    return :above_until(Fraction { numerator: gap.neg(), denominator: gain.neg() })
  }

  if gap.sign() >= 0 { :never_above } else { :always_above }
}
