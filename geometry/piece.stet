// The straight pieces that a curve is made of.

import ../message { Evidence }
import ./fraction { Fraction }
import ./line { Line }
import ./rational { Rational, lesser, whole }

// The part of a line from one x to another, including both. An end that's none goes on forever.
pub data Piece { from: Fraction?, to: Fraction?, line: Line, evidence: Evidence }

pub spec fn is_between(from: Fraction?, x: Rational, to: Fraction?) -> Bool {
  (from is not some(start) or start.value().is_at_most(x))
    and (to is not some(end) or x.is_at_most(end.value()))
}

pub spec fn Piece.spans(self, x: Rational) -> Bool { is_between(@from, x, @to) }

pub spec fn Piece.passes(self, x: Rational, y: Rational) -> Bool {
  @spans(x) and @line.height(x) == y
}

// Whether a sweep that has got to `from` is inside the piece.
pub spec fn Piece.spans_start(self, from: Fraction?) -> Bool {
  if from is some(x) { @spans(x.value()) } else { @from is none }
}

// Whether the piece's ends are in order.
pub spec fn Piece.is_proper(self) -> Bool { @spans_start(@from) }

// Whether the two pieces' lines have the same height where a sweep has got to.
pub spec fn Piece.meets(self, other: Piece, reached: Fraction?) -> Bool {
  reached is some(x) and @line.height(x.value()).equals(other.line.height(x.value()))
}

// Returns true if none of the piece is to the right of x.
pub fn Piece.ends_by(self, x: Fraction) -> Bool { @to is some(to) and to.is_at_most(x) }

pub spec fn Piece.mark(self) -> Rational {
  if (@to else @from) is some(end) { end.value() } else { whole(0) }
}

// Returns an x in the piece, which is one of its ends if it has any.
pub fn Piece.landmark(self) -> Fraction {
  claim result.value() == @mark()
  claim if @is_proper() { @spans(result.value()) }

  @to else @from else Fraction(0)
}

// The next piece in a sweep along another piece, and whether it reaches the end of that one.
pub data Step { piece: Piece, is_last: Bool }

pub spec fn Step.moves_along(self, swept: Piece, from: Fraction?) -> Bool {
  @piece.from == from
    and @piece.is_proper()
    and if @is_last {
      @piece.to == swept.to
    } else {
      @piece.to is some(x) and swept.spans(x.value())
    }
}

// Whether this piece is part of whichever of the two is lower, and has that one's evidence.
pub spec fn Piece.is_lower_of(self, a: Piece, b: Piece) -> Bool {
  opaque
  ((@line == a.line and @evidence == a.evidence) or (@line == b.line and @evidence == b.evidence))
    and every x: Rational, y: Rational {
      if @passes(x, y) {
        a.spans(x) and b.spans(x) and y.equals(lesser(a.line.height(x), b.line.height(x)))
      }
    }
}

// Returns whichever of two pieces is lower just after `from`, for as long as both go on and it
// stays the lower. A tie goes to this piece.
pub fn Piece.lower_step(self, other: Piece, from: Fraction?) -> Step {
  proved require @spans_start(from), other.spans_start(from)
  claim result.moves_along(self, from)
  claim result.piece.line == @line or result.piece.line == other.line
  claim if result.piece.to is none { other.to is none }
  claim result.is_last
    or result.piece.to == other.to
    or (other.spans_start(result.piece.to)
      and @meets(other, result.piece.to)
      and not @meets(other, from))
  claim result.piece.is_lower_of(self, other)

  (is_lower, crossing): (Bool, Fraction?) = match @line.compare(other.line) {
    :never_above => (true, none)
    :always_above => (false, none)
    :below_until(x) => if has_reached(from, x) { (false, none) } else { (true, some(x)) }
    :above_until(x) => if has_reached(from, x) { (true, none) } else { (false, some(x)) }
  }

  prove every x: Rational {
    if is_between(from, x, crossing) {
      if is_lower {
        @line.height(x).is_at_most(other.line.height(x))
      } else {
        other.line.height(x).is_at_most(@line.height(x))
      }
    }
  }

  lower = if is_lower { self } else { other }
  to = if crossing is some(x) and not other.ends_by(x) { crossing } else { other.to }
  @cut_to_fit(Piece { from, to, line: lower.line, evidence: lower.evidence })
}

fn has_reached(from: Fraction?, x: Fraction) -> Bool { from is some(start) and x.is_at_most(start) }

pub spec fn Piece.is_composed_of(self, first: Piece, next: Piece) -> Bool {
  opaque
  @evidence == first.evidence + next.evidence and every x: Rational, y: Rational {
    if @passes(x, y) { first.spans(x) and next.passes(first.line.height(x), y) }
  }
}

// Returns this piece and then the next applied in turn, from `from` for as long as both go on.
pub fn Piece.composed_step(self, next: Piece, from: Fraction?) -> Step {
  proved require @spans_start(from)
  proved require if from is some(x) {
    next.spans(@line.height(x.value()))
  } else {
    next.from is none
  }

  claim result.moves_along(self, from)
  claim result.piece.line.slope() == @line.slope().times(next.line.slope())
  claim if result.piece.to is none { next.to is none }
  claim result.is_last
    or (result.piece.to is some(x)
      and next.to is some(y)
      and @line.height(x.value()).equals(y.value()))
  claim result.piece.is_composed_of(self, next)

  to = next.to.map(y => @line.solve(y))
  @cut_to_fit(Piece { from, to, line: @line.then(next.line), evidence: @evidence + next.evidence })
}

// Makes a step of `next`, without whatever lies past this piece's end.
fn Piece.cut_to_fit(self, take next: Piece) -> Step {
  if next.to is some(to) and not @ends_by(to) { return Step { piece: next, is_last: false } }
  Step { piece: Piece { ..next, to: @to }, is_last: true }
}
