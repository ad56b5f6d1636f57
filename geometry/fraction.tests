type Denominator = Int where it > 0

test "fractions compare by value" (a: Int, b: Denominator, c: Int, d: Denominator) {
  expect Fraction(a, b).is_at_most(Fraction(c, d)) == (i128(a) * d <= i128(c) * b)
}

test "rounding goes the same way on both sides of zero" {
  for (halves, floor, ceiling) in [(-4, -2, -2), (-3, -2, -1), (0, 0, 0), (3, 1, 2), (4, 2, 2)] {
    expect Fraction(halves, 2).floor().to_int() == floor
    expect Fraction(halves, 2).ceiling().to_int() == ceiling
  }
}

test "a fraction times its reciprocal reduces to one" (a: Denominator, b: Denominator) {
  expect Fraction(a, b).times(Fraction(a, b).reciprocal()).reduced() == Fraction(1)
}

expect Fraction(-6, 4).reduced() == Fraction(-3, 2)
expect Fraction(0, 7).reduced() == Fraction(0)
