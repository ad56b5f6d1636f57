type Positive = Int where it > 0

// Returns the line through (x, y) that climbs `rise` in every `run`.
fn sloping(x: Int, y: Int, rise: Positive, run: Positive) -> Line {
  Line.through(Fraction(x), Fraction(y), Fraction(rise, run))
}

test "a line goes through its point" (x: Int, y: Int, scale: Positive, rise: Positive) {
  line = Line.through(Fraction(x, scale), Fraction(y, 3), Fraction(rise, 7))
  expect line.at(Fraction(x, scale)).reduced() == Fraction(y, 3).reduced()
  expect line.solve(Fraction(y, 3)).reduced() == Fraction(x, scale).reduced()
}

test "a composed line applies one and then the other" (x: Int, a: Positive, b: Positive) {
  first = sloping(3, -8, a, 5)
  second = sloping(-2, 11, 7, b)
  expect first.then(second).at(Fraction(x)).reduced() == second.at(first.at(Fraction(x))).reduced()
}

test "the steeper of two lines is below until they cross" {
  steep = sloping(0, 0, 3, 1)
  gentle = sloping(0, 5, 1, 1)
  expect steep.compare(gentle) is :below_until(x) and x == Fraction(5, 2)
  expect gentle.compare(steep) is :above_until(same_x) and same_x == Fraction(5, 2)
}

test "parallel lines never cross" {
  expect sloping(0, 0, 1, 2).compare(sloping(0, 1, 2, 4)) is :never_above
  expect sloping(0, 0, 1, 2).compare(sloping(2, 1, 2, 4)) is :never_above
  expect sloping(0, 1, 1, 2).compare(sloping(0, 0, 2, 4)) is :always_above
}
