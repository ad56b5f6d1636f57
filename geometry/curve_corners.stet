// Why it's enough to look at a curve's corners.

part of curve

pub spec fn Curve.point_at(self, x: Rational) -> Point { point(x, @height(x)) }

// Whether `corners` has a point at x.
pub spec fn Curve.has_corner_at(self, x: Rational) -> Bool {
  opaque
  any piece in @pieces.items() { piece.mark().equals(x) }
}

// Slides along the curve from x without rising over the line that has this slope. It ends at a
// corner, or else at `stop`, which it never passes.
pub spec fn Curve.slide(self, x: Rational, slope: Rational, stop: Rational) -> Rational {
  opaque

  require @first_slope().is_at_most(slope), slope.is_at_most(@last_slope())
  claim @point_at(x).is_over(@point_at(result), slope)
  claim result == stop or @has_corner_at(result)
  claim if x.is_at_most(stop) { result.is_at_most(stop) } else { stop.is_at_most(result) }

  index = @index_spanning(x)
  piece = @pieces.items()[index]
  @follows_its_piece(index)
  @ends_at_corners(index)

  is_stop_ahead = x.is_at_most(stop)
  goes_right = if is_stop_ahead {
    piece.line.slope().is_at_most(slope)
  } else {
    piece.line.slope().is_below(slope)
  }

  end = if goes_right { piece.to } else { piece.from }
  reached = if end is some(corner) and not (goes_right == is_stop_ahead and piece.spans(stop)) {
    corner.value()
  } else {
    stop
  }

  prove piece.spans(reached)
  prove if goes_right { x.is_at_most(reached) } else { reached.is_at_most(x) }
  (p, r) = (@point_at(x), @point_at(reached))
  piece.line.joins(p, r)
  if goes_right {
    over_a_lower_line(p, r, piece.line.slope(), slope)
  } else {
    over_a_lower_line(p, r, slope, piece.line.slope())
  }

  reached
}

// Whether applying this curve and then the other takes x back to where it was, or further.
pub spec fn Curve.falls_back(self, other: Curve, x: Rational) -> Bool {
  other.height(@height(x)).is_at_most(x)
}

// If two curves fall back anywhere, they do so at a corner of one of them, which this returns.
pub spec fn Curve.falling_corner(self, other: Curve, x: Rational) -> Rational {
  opaque

  require @falls_back(other, x)
  require @first_slope().times(other.first_slope()).is_at_most(whole(1))
  require whole(1).is_at_most(@last_slope().times(other.last_slope()))
  claim @falls_back(other, result)
  claim @has_corner_at(result) or other.has_corner_at(@height(result))

  (ours, theirs) = (@index_spanning(x), other.index_spanning(@height(x)))
  (first, next) = (@pieces.items()[ours], other.pieces.items()[theirs])
  @follows_its_piece(ours)
  @ends_at_corners(ours)
  other.follows_its_piece(theirs)
  other.ends_at_corners(theirs)

  // Both pieces are straight, so they keep falling back to one side of x, until one of them ends.
  slope = first.line.slope().times(next.line.slope())
  reached = if slope.is_at_most(whole(1)) and (first.to is not none or next.to is not none) {
    @first_end(first.to, next.to)
  } else if first.from is not none or next.from is not none {
    @last_start(first.from, next.from)
  } else {
    whole(0)
  }

  prove first.spans(reached) and next.spans(@height(reached))
  prove (slope.is_at_most(whole(1)) and x.is_at_most(reached))
    or (whole(1).is_at_most(slope) and reached.is_at_most(x))
  prove next.line.height(first.line.height(x)).is_at_most(x)
  first.line.keeps_falling_back(next.line, x, reached)
  prove next.line.height(first.line.height(reached)).is_at_most(reached)
  reached
}

// The leftmost x that's one of these ends, or that the curve takes to the other.
spec fn Curve.first_end(self, ours: Fraction?, theirs: Fraction?) -> Rational {
  require ours is not none or theirs is not none

  y = theirs else return (ours else never).value()
  x = ours else return @solution(y.value())
  lesser(x.value(), @solution(y.value()))
}

spec fn Curve.last_start(self, ours: Fraction?, theirs: Fraction?) -> Rational {
  require ours is not none or theirs is not none

  y = theirs else return (ours else never).value()
  x = ours else return @solution(y.value())
  if x.value().is_at_most(@solution(y.value())) { @solution(y.value()) } else { x.value() }
}

spec fn Curve.index_spanning(self, x: Rational) -> Int {
  opaque

  claim 0 <= result < @pieces.size and @pieces.items()[result].spans(x)

  has_no_gaps(@pieces.items(), none, none, x)
  @pieces.items().find_where(piece => piece.spans(x)) else never
}

// Each end of a piece is a corner, and a piece with no ends has one at zero.
proof fn Curve.ends_at_corners(self, index: Int) {
  spec piece = @pieces.items()[index]

  require 0 <= index < @pieces.size

  claim every x: Rational {
    if (piece.from is some(start) and start.value().equals(x)) or piece.mark().equals(x) {
      @has_corner_at(x)
    }
  }

  prove if piece.from is some(start) {
    index > 0 and @pieces.items()[index - 1].mark() == start.value()
  }
}
