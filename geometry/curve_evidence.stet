// Where the evidence for each part of a curve comes from.

part of curve

pub spec fn Curve.rests_on(self, x: Rational, evidence: Evidence) -> Bool {
  rests_on(@pieces.items(), x, evidence)
}

// Whether the curve has this height at x, on this evidence.
pub spec fn Curve.shows(self, x: Rational, y: Rational, evidence: Evidence) -> Bool {
  @rests_on(x, evidence) and @height(x).equals(y)
}

// Whether each part of the curve has its evidence from whichever of the two it follows.
pub spec fn Curve.is_mixture_of(self, a: Curve, b: Curve) -> Bool {
  opaque
  every x: Rational, evidence: Evidence {
    if @rests_on(x, evidence) {
      a.shows(x, @height(x), evidence) or b.shows(x, @height(x), evidence)
    }
  }
}

// Whether this is the first curve's evidence at x, and then the next one's at the height there.
pub spec fn is_joint(evidence: Evidence, first: Curve, next: Curve, x: Rational) -> Bool {
  opaque
  any start: Evidence, rest: Evidence {
    first.rests_on(x, start) and next.rests_on(first.height(x), rest) and evidence == start + rest
  }
}

spec fn has_joint_evidence(pieces: [Frozen<Piece>], first: Curve, next: Curve) -> Bool {
  every x: Rational, evidence: Evidence {
    if rests_on(pieces, x, evidence) { is_joint(evidence, first, next, x) }
  }
}

spec fn is_from_lower(evidence: Evidence, a: Curve, b: Curve, x: Rational) -> Bool {
  opaque
  lowest = lesser(a.height(x), b.height(x))
  a.shows(x, lowest, evidence) or b.shows(x, lowest, evidence)
}

spec fn has_lower_evidence(pieces: [Frozen<Piece>], a: Curve, b: Curve) -> Bool {
  every x: Rational, evidence: Evidence {
    if rests_on(pieces, x, evidence) { is_from_lower(evidence, a, b, x) }
  }
}

proof fn Curve.rests_on_its_piece(self, index: Int) {
  require 0 <= index < @pieces.size
  claim every x: Rational {
    if @pieces.items()[index].spans(x) { @rests_on(x, @pieces.items()[index].evidence) }
  }
}

// A piece that's composed of one from each curve is part of the composition.
proof fn composed_piece_fits(made: Piece, first: Curve, index: Int, next: Curve, at: Int) {
  require 0 <= index < first.pieces.size, 0 <= at < next.pieces.size
  require made.is_composed_of(first.pieces.items()[index].value, next.pieces.items()[at].value)
  claim every x: Rational, y: Rational {
    if made.passes(x, y) { y.equals(next.height(first.height(x))) }
  }

  claim every x: Rational {
    if made.spans(x) { is_joint(made.evidence, first, next, x) }
  }

  first.follows_its_piece(index)
  first.rests_on_its_piece(index)
  next.follows_its_piece(at)
  next.rests_on_its_piece(at)
}

// A piece that's the lower of one from each curve is part of the minimum.
proof fn lower_piece_fits(made: Piece, a: Curve, index: Int, b: Curve, at: Int) {
  require 0 <= index < a.pieces.size, 0 <= at < b.pieces.size
  require made.is_lower_of(a.pieces.items()[index].value, b.pieces.items()[at].value)
  claim every x: Rational, y: Rational {
    if made.passes(x, y) { y.equals(lesser(a.height(x), b.height(x))) }
  }

  claim every x: Rational {
    if made.spans(x) { is_from_lower(made.evidence, a, b, x) }
  } by {
    prove made.passes(x, made.line.height(x))
  }

  a.follows_its_piece(index)
  a.rests_on_its_piece(index)
  b.follows_its_piece(at)
  b.rests_on_its_piece(at)
}

// A lowered stretch has its own evidence, and the rest of the curve keeps what it had.
proof fn Curve.patch_keeps_evidence(
  self,
  first: Int,
  last: Int,
  patch: [Frozen<Piece>],
  other: Curve,
) {
  spec from = @pieces.items()[first].from
  spec to = @pieces.items()[last].to
  spec spliced = @pieces.items()[..first] + patch + @pieces.items()[last + 1..]

  require 0 <= first <= last < @pieces.size
  require is_stretch(patch, from, to), has_lower_evidence(patch, self, other)
  require @is_lower_at(from, other), @is_lower_at(to, other)

  claim every x: Rational, evidence: Evidence {
    if rests_on(spliced, x, evidence) {
      @shows(x, @patched(from, to, other, x), evidence)
        or other.shows(x, @patched(from, to, other, x), evidence)
    }
  } by {
    splice_rests_on(@pieces.items(), first, last, patch, x, evidence)
  }
}
