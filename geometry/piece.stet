// The straight pieces that a curve is made of.

import ../message { Evidence }
import ./fraction { Fraction }
import ./line { Line }

// The part of a line from one x to another, including both. An end that's none goes on forever.
pub data Piece { from: Fraction?, to: Fraction?, line: Line, evidence: Evidence }

// Returns true if none of the piece is to the right of x.
pub fn Piece.ends_by(self, x: Fraction) -> Bool { @to is some(to) and to.is_at_most(x) }

// Returns an x in the piece, which is one of its ends if it has any.
pub fn Piece.landmark(self) -> Fraction { @to else @from else Fraction(0) }

// The next piece in a sweep along another piece, and whether it reaches the end of that one.
pub data Step { piece: Piece, is_last: Bool }

// Returns whichever of two pieces is lower just after `from`, for as long as both go on and it
// stays the lower. A tie goes to this piece.
pub fn Piece.lower_step(self, other: Piece, from: Fraction?) -> Step {
  (is_lower, crossing): (Bool, Fraction?) = match @line.compare(other.line) {
    :never_above => (true, none)
    :always_above => (false, none)
    :below_until(x) => if has_reached(from, x) { (false, none) } else { (true, some(x)) }
    :above_until(x) => if has_reached(from, x) { (true, none) } else { (false, some(x)) }
  }

  lower = if is_lower { self } else { other }
  to = if crossing is some(x) and not other.ends_by(x) { crossing } else { other.to }
  @cut_to_fit(Piece { from, to, line: lower.line, evidence: lower.evidence })
}

fn has_reached(from: Fraction?, x: Fraction) -> Bool { from is some(start) and x.is_at_most(start) }

// Returns this piece and then the next applied in turn, from `from` for as long as both go on.
pub fn Piece.composed_step(self, next: Piece, from: Fraction?) -> Step {
  to = next.to.map(y => @line.solve(y))
  @cut_to_fit(Piece { from, to, line: @line.then(next.line), evidence: @evidence + next.evidence })
}

// Makes a step of `next`, without whatever lies past this piece's end.
fn Piece.cut_to_fit(self, take next: Piece) -> Step {
  if next.to is some(to) and not @ends_by(to) { return Step { piece: next, is_last: false } }
  Step { piece: Piece { ..next, to: @to }, is_last: true }
}
