// A *stretch* is a list of pieces, each of which starts at the x where the one before it ends.

import ../message { Evidence }
import ./fraction { Fraction }
import ./piece { Piece, is_between }
import ./rational { Rational }

pub spec fn is_stretch(pieces: [Frozen<Piece>], from: Fraction?, to: Fraction?) -> Bool {
  pieces.size > 0
    and pieces[0].from == from
    and pieces[pieces.size - 1].to == to
    and (every piece in pieces { piece.is_proper() })
    and every i in 1..pieces.size {
      pieces[i].from is not none and pieces[i].from == pieces[i - 1].to
    }
}

// Whether a sweep that began at `start` has got to `reached`, and can go on.
pub spec fn has_swept(pieces: [Frozen<Piece>], start: Fraction?, reached: Fraction?) -> Bool {
  if pieces.is_empty() {
    reached == start
  } else {
    reached is not none and is_stretch(pieces, start, reached)
  }
}

// Whether (x, y) is on one of the pieces.
pub spec fn passes(pieces: [Frozen<Piece>], x: Rational, y: Rational) -> Bool {
  opaque
  any piece in pieces { piece.passes(x, y) }
}

// Whether this is the evidence of a piece at x.
pub spec fn rests_on(pieces: [Frozen<Piece>], x: Rational, evidence: Evidence) -> Bool {
  opaque
  any piece in pieces { piece.spans(x) and piece.evidence == evidence }
}

// Whether further right always means higher. That also makes two pieces agree where they meet.
pub spec fn is_rising(pieces: [Frozen<Piece>]) -> Bool {
  opaque
  every x: Rational, y: Rational, u: Rational, v: Rational {
    if passes(pieces, x, y) and passes(pieces, u, v) { x.is_at_most(u) == y.is_at_most(v) }
  }
}

// Adds a piece at the right. One that only continues the last is merged with it, so that a curve
// doesn't grow each time it meets another.
pub fn join(edit pieces: List<Frozen<Piece>>, take next: Piece) {
  spec start = if old pieces.is_empty() { old next.from } else { (old pieces)[0].from }

  proved require next.is_proper()
  proved require has_swept(pieces, start, next.from)
  claim is_stretch(pieces, start, old next.to)
  claim pieces[0].line == if old pieces.is_empty() { old next.line } else { (old pieces)[0].line }
  claim pieces[pieces.size - 1].line == old next.line
  claim every x: Rational, y: Rational {
    if passes(pieces, x, y) { passes(old pieces, x, y) or (old next).passes(x, y) }
  }

  claim every x: Rational, evidence: Evidence {
    if rests_on(pieces, x, evidence) {
      rests_on(old pieces, x, evidence) or ((old next).spans(x) and evidence == old next.evidence)
    }
  }

  if pieces.last() is some(last) and last.line == next.line and last.evidence == next.evidence {
    pieces[pieces.size - 1] = Frozen.of(Piece { ..next, from: last.from })
  } else {
    pieces.push(Frozen.of(next))
  }
}

pub proof fn has_no_gaps(pieces: [Frozen<Piece>], from: Fraction?, to: Fraction?, x: Rational) {
  require is_stretch(pieces, from, to), is_between(from, x, to)
  claim any piece in pieces { piece.spans(x) }

  last = pieces.size - 1
  if not pieces[last].spans(x) { has_no_gaps(pieces[..last], from, pieces[last].from, x) }
}

pub proof fn two_pieces_rise(pieces: [Frozen<Piece>], joint: Fraction) {
  require pieces.size == 2, pieces[0].to == joint, pieces[1].from == joint
  require pieces[0].line.height(joint.value()).equals(pieces[1].line.height(joint.value()))
  claim is_rising(pieces)

  prove every x: Rational, y: Rational {
    passes(pieces, x, y) == (pieces[0].passes(x, y) or pieces[1].passes(x, y))
  }
}

pub proof fn splice_is_stretch(
  pieces: [Frozen<Piece>],
  first: Int,
  last: Int,
  patch: [Frozen<Piece>],
) {
  require is_stretch(pieces, none, none), 0 <= first <= last < pieces.size
  require is_stretch(patch, pieces[first].from, pieces[last].to)
  claim is_stretch(pieces[..first] + patch + pieces[last + 1..], none, none)
}

// A point on a spliced stretch is on the patch, or on the original to one side of the patch.
pub proof fn splice_passes(
  pieces: [Frozen<Piece>],
  first: Int,
  last: Int,
  patch: [Frozen<Piece>],
  x: Rational,
  y: Rational,
) {
  spec from = pieces[first].from
  spec to = pieces[last].to
  spec is_outside =
    (from is not none and is_between(none, x, from)) or (to is not none and is_between(to, x, none))

  require is_stretch(pieces, none, none), 0 <= first <= last < pieces.size
  require is_stretch(patch, from, to), passes(pieces[..first] + patch + pieces[last + 1..], x, y)

  claim (passes(patch, x, y) and is_between(from, x, to)) or (passes(pieces, x, y) and is_outside)

  // Each of the three parts is a stretch of its own.
  if passes(patch, x, y) {
    stays_between_ends(patch, from, to, x, y)
  } else if passes(pieces[..first], x, y) {
    stays_between_ends(pieces[..first], none, from, x, y)
  } else {
    stays_between_ends(pieces[last + 1..], to, none, x, y)
  }
}

// The same for the evidence at x.
pub proof fn splice_rests_on(
  pieces: [Frozen<Piece>],
  first: Int,
  last: Int,
  patch: [Frozen<Piece>],
  x: Rational,
  evidence: Evidence,
) {
  spec from = pieces[first].from
  spec to = pieces[last].to
  spec is_outside =
    (from is not none and is_between(none, x, from)) or (to is not none and is_between(to, x, none))

  require is_stretch(pieces, none, none), 0 <= first <= last < pieces.size
  require is_stretch(patch, from, to),
    rests_on(pieces[..first] + patch + pieces[last + 1..], x, evidence)

  claim (rests_on(patch, x, evidence) and is_between(from, x, to))
    or (rests_on(pieces, x, evidence) and is_outside)

  // Each of the three parts is a stretch of its own.
  if rests_on(patch, x, evidence) {
    rests_between_ends(patch, from, to, x, evidence)
  } else if rests_on(pieces[..first], x, evidence) {
    rests_between_ends(pieces[..first], none, from, x, evidence)
  } else {
    rests_between_ends(pieces[last + 1..], to, none, x, evidence)
  }
}

proof fn rests_between_ends(
  pieces: [Frozen<Piece>],
  from: Fraction?,
  to: Fraction?,
  x: Rational,
  evidence: Evidence,
) {
  require is_stretch(pieces, from, to), rests_on(pieces, x, evidence)
  claim is_between(from, x, to)

  if pieces.first_where(piece => piece.spans(x)) is some(piece) {
    stays_between_ends(pieces, from, to, x, piece.line.height(x))
  }
}

proof fn stays_between_ends(
  pieces: [Frozen<Piece>],
  from: Fraction?,
  to: Fraction?,
  x: Rational,
  y: Rational,
) {
  require is_stretch(pieces, from, to), passes(pieces, x, y)
  claim is_between(from, x, to)

  if pieces.find_where(piece => piece.passes(x, y)) is some(i) {
    is_after_start(pieces, from, to, i, x)
    is_before_end(pieces, from, to, i, x)
  }
}

proof fn is_after_start(
  pieces: [Frozen<Piece>],
  from: Fraction?,
  to: Fraction?,
  i: Int,
  x: Rational,
) {
  require is_stretch(pieces, from, to), 0 <= i < pieces.size, is_between(pieces[i].from, x, none)
  claim is_between(from, x, none)

  if i > 0 { is_after_start(pieces, from, to, i - 1, x) }
}

proof fn is_before_end(
  pieces: [Frozen<Piece>],
  from: Fraction?,
  to: Fraction?,
  i: Int,
  x: Rational,
) {
  require is_stretch(pieces, from, to), 0 <= i < pieces.size, is_between(none, x, pieces[i].to)
  decreases pieces.size - i
  claim is_between(none, x, to)

  if i + 1 < pieces.size { is_before_end(pieces, from, to, i + 1, x) }
}
