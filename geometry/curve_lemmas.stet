// The terms and lemmas that only the proofs in curve.stet use.

part of curve

spec fn Curve.follows(self, piece: Piece) -> Bool {
  every x: Rational {
    if piece.spans(x) { piece.line.height(x).equals(@height(x)) }
  }
}

// Whether a piece that goes on forever does so at the curve's own slope.
spec fn Curve.has_end_slopes(self, piece: Piece) -> Bool {
  (piece.from is not none or piece.line.slope() == @first_slope())
    and (piece.to is not none or piece.line.slope() == @last_slope())
}

proof fn Curve.follows_its_piece(self, index: Int) {
  require 0 <= index < @pieces.size
  claim @follows(@pieces.items()[index].value) and @has_end_slopes(@pieces.items()[index].value)

  piece = @pieces.items()[index]
  prove every x: Rational {
    if piece.spans(x) { passes(@pieces.items(), x, piece.line.height(x)) }
  }
}

proof fn Curve.spans_its_end(self, index: Int) {
  spec piece = @pieces.items()[index]

  require 0 <= index < @pieces.size

  claim if piece.to is some(end) {
    piece.spans(end.value()) and piece.line.height(end.value()).equals(@height(end.value()))
  }

  @follows_its_piece(index)
}

// The x at which the curve reaches y, given that it hasn't done so before this piece.
spec fn Curve.solution_from(self, index: Int, y: Rational) -> Rational {
  opaque

  require 0 <= index < @pieces.size
  require @pieces.items()[index].from is not some(start) or @height(start.value()).is_at_most(y)
  decreases @pieces.size - index
  claim @height(result).equals(y)

  piece = @pieces.items()[index]
  if piece.to is some(end) and @height(end.value()).is_at_most(y) {
    return @solution_from(index + 1, y)
  }

  @follows_its_piece(index)
  prove if piece.from is some(x) { piece.line.height(x.value()).is_at_most(y) }
  prove if piece.to is some(x) { y.is_at_most(piece.line.height(x.value())) }
  piece.line.solution(y)
}

spec fn is_composition(pieces: [Frozen<Piece>], first: Curve, next: Curve) -> Bool {
  every x: Rational, y: Rational {
    if passes(pieces, x, y) { y.equals(next.height(first.height(x))) }
  }
}

spec fn has_composed_ends(pieces: [Frozen<Piece>], first: Curve, next: Curve) -> Bool {
  if pieces.is_empty() { return true }
  (left, right) = (pieces[0], pieces[pieces.size - 1])
  (left.from is not none or left.line.slope() == first.first_slope().times(next.first_slope()))
    and (right.to is not none or right.line.slope() == first.last_slope().times(next.last_slope()))
}

spec fn has_either_ends(pieces: [Frozen<Piece>], a: Curve, b: Curve) -> Bool {
  if pieces.is_empty() { return true }
  (left, right) = (pieces[0], pieces[pieces.size - 1])
  (left.from is not none
      or left.line.slope() == a.first_slope()
      or left.line.slope() == b.first_slope())
    and (right.to is not none
      or right.line.slope() == a.last_slope()
      or right.line.slope() == b.last_slope())
}

spec fn Curve.is_lower_at(self, end: Fraction?, other: Curve) -> Bool {
  end is not some(x) or @height(x.value()).is_at_most(other.height(x.value()))
}

// The height at x once the curve has been lowered to the other, from one end to another.
spec fn Curve.patched(self, from: Fraction?, to: Fraction?, other: Curve, x: Rational) -> Rational {
  if is_between(from, x, to) { lesser(@height(x), other.height(x)) } else { @height(x) }
}

// A lowered stretch joins up with the rest of the curve, provided that neither of its ends moved.
proof fn Curve.patch_fits(self, first: Int, last: Int, patch: [Frozen<Piece>], other: Curve) {
  spec from = @pieces.items()[first].from
  spec to = @pieces.items()[last].to
  spec spliced = @pieces.items()[..first] + patch + @pieces.items()[last + 1..]

  require 0 <= first <= last < @pieces.size
  require is_stretch(patch, from, to), is_minimum(patch, self, other)
  require @is_lower_at(from, other), @is_lower_at(to, other)

  claim is_stretch(spliced, none, none) and is_rising(spliced)
  claim every x: Rational, y: Rational {
    if passes(spliced, x, y) { y.equals(@patched(from, to, other, x)) }
  }

  splice_is_stretch(@pieces.items(), first, last, patch)
  prove every x: Rational, y: Rational {
    if passes(spliced, x, y) { y.equals(@patched(from, to, other, x)) }
  } by {
    splice_passes(@pieces.items(), first, last, patch, x, y)
  }

  prove every x: Rational, y: Rational, u: Rational, v: Rational {
    if passes(spliced, x, y) and passes(spliced, u, v) { x.is_at_most(u) == y.is_at_most(v) }
  }
}

// Past an end at which this curve is the lower, the other doesn't dip under it again.
proof fn Curve.patch_covers_dip(self, from: Fraction?, to: Fraction?, x: Rational, other: Curve) {
  require is_between(from, x, to), @is_lower_at(from, other), @is_lower_at(to, other)
  claim every t: Rational {
    if other.dips_around(x, self) and not is_between(from, t, to) {
      @height(t).is_at_most(other.height(t))
    }
  }
}

spec fn is_minimum(pieces: [Frozen<Piece>], a: Curve, b: Curve) -> Bool {
  every x: Rational, y: Rational {
    if passes(pieces, x, y) { y.equals(lesser(a.height(x), b.height(x))) }
  }
}

spec fn Curve.ends_by(self, index: Int, axis: Axis, point: Fraction) -> Bool {
  require 0 <= index < @pieces.size

  end = @pieces.items()[index].to else return false
  match axis {
    :horizontal => end.value().is_at_most(point.value())
    :vertical => @pieces.items()[index].line.height(end.value()).is_at_most(point.value())
  }
}
