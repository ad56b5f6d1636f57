// Unbroken, rising curves that are made of straight pieces.

import ../message { Evidence }
import ./fraction { Fraction }
import ./line { Line }
import ./piece { Piece }

// The pieces run from left to right, and cover every x. They're shared, so that a curve is cheap to
// copy and to splice.
pub type Curve { pieces: List<Frozen<Piece>> }

// A point on a curve, with the evidence for it.
pub data Corner { x: Fraction, y: Fraction, evidence: Evidence }

// Returns the curve that has one slope up to a corner, and another after it.
pub fn Curve.bent_at(corner: Corner, slope_before: Fraction, slope_after: Fraction) -> Curve {
  require slope_before.is_positive(), slope_after.is_positive()

  Corner { x, y, evidence } = corner
  before = Piece { from: none, to: x, line: Line.through(x, y, slope_before), evidence }
  after = Piece { from: x, to: none, line: Line.through(x, y, slope_after), evidence }
  Curve { pieces: [Frozen.of(before), Frozen.of(after)] }
}

pub fn Curve.at(self, x: Fraction) -> Fraction { @pieces[@index_at(x)].line.at(x) }

pub fn Curve.evidence_at(self, x: Fraction) -> Evidence { @pieces[@index_at(x)].evidence }

// Returns the x at which the curve reaches y.
pub fn Curve.solve(self, y: Fraction) -> Fraction {
  index = @pieces.partition_point(piece => piece.ends_by(piece.line.solve(y)))
  @pieces[index].line.solve(y)
}

// Returns a point on each piece, from left to right. Every bend is among them.
pub fn Curve.corners(self) -> List<Corner> { @pieces.map(piece => corner_on(piece.value)) }

fn corner_on(piece: Piece) -> Corner {
  // New lines are drawn through corners, so their numbers would keep growing if left unreduced.
  x = piece.landmark().reduced()
  Corner { x, y: piece.line.at(x).reduced(), evidence: piece.evidence }
}

// Returns the curve that applies this one and then the next.
pub fn Curve.then(self, next: Curve) -> Curve {
  var pieces = List<Frozen<Piece>>()
  for piece in @pieces {
    var from = piece.from
    loop {
      step = piece.composed_step(next.piece_after(from.map(x => piece.line.at(x))), from)
      from = step.piece.to
      join(edit pieces, step.piece)
      if step.is_last { break }
    }
  }

  Curve { pieces }
}

// Returns the curve that follows whichever of the two is lower.
pub fn Curve.min(self, other: Curve) -> Curve { Curve { pieces: lowered(@pieces, other) } }

// Lowers this curve to the other wherever that's lower. That must be in just one stretch, around x,
// since only the pieces there are visited.
pub fn Curve.lower_around(edit self, x: Fraction, other: Curve) {
  middle = @index_at(x)
  var first = middle, last = middle
  while other.is_below_end(@pieces[first].line, @pieces[first].from) { first -= 1 }
  while other.is_below_end(@pieces[last].line, @pieces[last].to) { last += 1 }
  @pieces.replace_range(first, last + 1, lowered(@pieces[first..=last], other))
}

fn Curve.is_below_end(self, line: Line, end: Fraction?) -> Bool {
  end is some(x) and not line.at(x).is_at_most(@at(x))
}

// Returns pieces that cover the same stretch as these, and follow the curve where that's lower.
fn lowered(pieces: [Frozen<Piece>], curve: Curve) -> List<Frozen<Piece>> {
  var out = List<Frozen<Piece>>()
  for piece in pieces {
    var from = piece.from
    loop {
      step = piece.lower_step(curve.piece_after(from), from)
      from = step.piece.to
      join(edit out, step.piece)
      if step.is_last { break }
    }
  }

  out
}

// Adds a piece at the right. One that only continues the last is merged with it, so that a curve
// doesn't grow each time it meets another.
fn join(edit pieces: List<Frozen<Piece>>, take next: Piece) {
  if pieces.last() is some(last) and last.line == next.line and last.evidence == next.evidence {
    pieces[pieces.size - 1] = Frozen.of(Piece { ..next, from: last.from })
  } else {
    pieces.push(Frozen.of(next))
  }
}

// Where two pieces meet, this chooses the one on the right.
fn Curve.index_at(self, x: Fraction) -> Int { @pieces.partition_point(piece => piece.ends_by(x)) }

fn Curve.piece_after(self, from: Fraction?) -> read Piece {
  @pieces[if from is some(x) { @index_at(x) } else { 0 }].value
}
