type Coordinate = Int where -12 <= it <= 12
type Halves = Int where 1 <= it <= 5

// A curve with one corner. Its numbers are small, so that corners and slopes often coincide.
type Bend { x: Coordinate, y: Coordinate, before: Halves, after: Halves }

fn Bend.curve(self) -> Curve {
  corner = Corner { x: Fraction(@x), y: Fraction(@y), evidence: [] }
  Curve.bent_at(corner, Fraction(@before, 2), Fraction(@after, 2))
}

fn Bend.halves_at(self, x: Int) -> Int {
  2 * @y + (x - @x) * if x < @x { @before } else { @after }
}

fn is_same(a: Fraction, b: Fraction) -> Bool { a.reduced() == b.reduced() }

test "a bent curve has one slope on each side, and solves back" (bend: Bend, x: Coordinate) {
  y = Fraction(bend.halves_at(x), 2)
  expect is_same(bend.curve().at(Fraction(x)), y)
  expect is_same(bend.curve().solve(y), Fraction(x))
}

test "lowering around each corner gives the lowest bend" (corners: [(Coordinate, Coordinate)]) {
  var bends: List<Bend> = [Bend { x: 0, y: 12, before: 1, after: 5 }]
  var curve = bends[0].curve()
  for (x, y) in corners {
    bend = Bend { x, y, before: 1, after: 5 }
    curve.lower_around(Fraction(x), bend.curve())
    bends.push(bend)
  }

  for x in -20..=20 {
    lowest = Fraction(bends.map(bend => bend.halves_at(x)).min() else never, 2)
    expect is_same(curve.at(Fraction(x)), lowest) and is_same(curve.solve(lowest), Fraction(x))
  }
}

test "a curve that's nowhere lower adds no pieces" {
  var curve = Bend { x: 0, y: 0, before: 1, after: 3 }.curve()
  curve.lower_around(Fraction(2), Bend { x: 2, y: 9, before: 1, after: 3 }.curve())
  expect curve.pieces.size == 2
}

test "curves compose and take minimums point by point" (a: Bend, b: Bend, c: Bend) {
  lower = a.curve().min(b.curve())
  composed = lower.then(c.curve())
  for x in -20..=20 {
    y = Fraction(min(a.halves_at(x), b.halves_at(x)), 2)
    expect is_same(lower.at(Fraction(x)), y)
    expect is_same(composed.at(Fraction(x)), c.curve().at(y))
  }
}

test "taking the same minimum again adds no pieces" (a: Bend, b: Bend) {
  lower = a.curve().min(b.curve())
  expect lower.min(a.curve()).min(b.curve()).pieces.size == lower.pieces.size
}
