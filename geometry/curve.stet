// Unbroken, rising curves that are made of straight pieces.

part curve_corners, curve_evidence, curve_lemmas

import ../message { Evidence }
import ./fraction { Fraction }
import ./line { Line }
import ./piece { Piece, is_between }
import ./point { Point, over_a_lower_line, point }
import ./rational { Rational, bent, lesser, whole }
import ./sequence { Sequence }
import ./stretch {
  has_no_gaps, has_swept, is_rising, is_stretch, join, passes, rests_on, splice_rests_on,
  splice_is_stretch, splice_passes, two_pieces_rise,
}

// The pieces run from left to right, and cover every x. They're shared, so that a curve is cheap to
// copy and to splice.
pub type Curve { pieces: Sequence<Frozen<Piece>> }
  claim is_stretch(@pieces.items(), none, none) and is_rising(@pieces.items())

// A point on a curve, with the evidence for it.
pub data Corner { x: Fraction, y: Fraction, evidence: Evidence }

pub spec fn Corner.point(self) -> Point { point(@x.value(), @y.value()) }

pub spec fn Curve.height(self, x: Rational) -> Rational {
  opaque

  claim passes(@pieces.items(), x, result)

  has_no_gaps(@pieces.items(), none, none, x)
  index = @pieces.items().find_where(piece => piece.spans(x)) else never
  @pieces.items()[index].line.height(x)
}

pub spec fn Curve.solution(self, y: Rational) -> Rational {
  opaque

  claim @height(result).equals(y)

  @solution_from(0, y)
}

// The slopes at which the curve goes on forever, to the left and to the right.
pub spec fn Curve.first_slope(self) -> Rational { @pieces.items()[0].line.slope() }

pub spec fn Curve.last_slope(self) -> Rational { @pieces.items()[@pieces.size - 1].line.slope() }

// Whether each of the curve's ends has the slope that one of these two has there.
pub spec fn Curve.ends_like(self, a: Curve, b: Curve) -> Bool {
  (@first_slope() == a.first_slope() or @first_slope() == b.first_slope())
    and (@last_slope() == a.last_slope() or @last_slope() == b.last_slope())
}

// Whether this curve is below the other in just one stretch, which is around x.
pub spec fn Curve.dips_around(self, x: Rational, other: Curve) -> Bool {
  opaque
  every far: Rational, near: Rational {
    if @height(far).is_below(other.height(far)) and near.lies_between(x, far) {
      @height(near).is_below(other.height(near))
    }
  }
}

pub proof fn Curve.rises(self, x: Rational, u: Rational) {
  about @height(x), @height(u)
  claim x.is_at_most(u) == @height(x).is_at_most(@height(u))
}

// Returns the curve that has one slope up to a corner, and another after it.
pub fn Curve.bent_at(corner: Corner, slope_before: Fraction, slope_after: Fraction) -> Curve {
  require slope_before.is_positive(), slope_after.is_positive()
  claim result.first_slope().equals(slope_before.value())
  claim result.last_slope().equals(slope_after.value())
  claim every t: Rational, evidence: Evidence {
    if result.rests_on(t, evidence) { evidence == corner.evidence }
  }

  claim every t: Rational {
    result.height(t).equals(
      bent(corner.x.value(), corner.y.value(), slope_before.value(), slope_after.value(), t)
    )
  }

  Corner { x, y, evidence } = corner
  before = Piece { from: none, to: x, line: Line.through(x, y, slope_before), evidence }
  after = Piece { from: x, to: none, line: Line.through(x, y, slope_after), evidence }
  pieces: List<Frozen<Piece>> = [Frozen.of(before), Frozen.of(after)]
  proof two_pieces_rise(pieces, x)
  Curve { pieces: Sequence.of(pieces) }
}

pub fn Curve.at(self, x: Fraction) -> Fraction {
  claim result.value().equals(@height(x.value()))

  @pieces.at(@index_at(x)).line.at(x)
}

pub fn Curve.evidence_at(self, x: Fraction) -> Evidence {
  claim @rests_on(x.value(), result)

  @pieces.at(@index_at(x)).evidence
}

pub fn Curve.piece_count(self) -> Size { @pieces.size }

pub fn Curve.evidence_of(self, index: Int) -> read Evidence {
  require 0 <= index < @piece_count()
  claim any x: Rational { @rests_on(x, result) }

  prove @rests_on(@pieces.items()[index].mark(), @pieces.items()[index].evidence)
  @pieces.at(index).evidence
}

// Returns the x at which the curve reaches y.
pub fn Curve.solve(self, y: Fraction) -> Fraction {
  claim @height(result.value()).equals(y.value())

  index = @search(:vertical, y)
  proof @follows_its_piece(index)
  proof if index > 0 { @follows_its_piece(index - 1) }
  prove if @pieces.items()[index].from is some(x) { @height(x.value()).is_at_most(y.value()) }
  prove if @pieces.items()[index].from is some(x) {
    @pieces.items()[index].line.height(x.value()).is_at_most(y.value())
  }

  @pieces.at(index).line.solve(y)
}

// Returns a point on each piece, from left to right. Every bend is among them.
pub fn Curve.corners(self) -> List<Corner> {
  claim every corner in result { @rests_on(corner.x.value(), corner.evidence) }
  claim every corner in result { corner.y.value().equals(@height(corner.x.value())) }
  claim every x: Rational {
    if @has_corner_at(x) {
      any corner in result { corner.x.value().equals(x) }
    }
  }

  List.filled_by(@pieces.size, index => @corner(index))
}

fn Curve.corner(self, index: Int) -> Corner {
  require 0 <= index < @pieces.size
  claim result.x.value().equals(@pieces.items()[index].mark())
    and @rests_on(result.x.value(), result.evidence)
  claim result.y.value().equals(@height(result.x.value()))

  piece = @pieces.at(index)
  proof @follows_its_piece(index)

  // New lines are drawn through corners, so their numbers would keep growing if left unreduced.
  x = piece.landmark().reduced()
  Corner { x, y: piece.line.at(x).reduced(), evidence: piece.evidence }
}

// Returns the curve that applies this one and then the next.
pub fn Curve.then(self, next: Curve) -> Curve {
  claim every x: Rational { result.height(x).equals(next.height(@height(x))) }
  claim result.first_slope() == @first_slope().times(next.first_slope())
  claim result.last_slope() == @last_slope().times(next.last_slope())
  claim every x: Rational, evidence: Evidence {
    if result.rests_on(x, evidence) { is_joint(evidence, self, next, x) }
  }

  var pieces = List<Frozen<Piece>>()
  for index in 0..@pieces.size {
    invariant if index == 0 {
      pieces.is_empty()
    } else {
      is_stretch(pieces, none, @pieces.items()[index - 1].to)
    }

    // All that's been made so far is part of the composition.
    invariant is_composition(pieces, self, next) and has_composed_ends(pieces, self, next)
    invariant has_joint_evidence(pieces, self, next)  // Each piece has both curves' evidence.

    proof @follows_its_piece(index)
    piece = @pieces.at(index)
    var from = piece.from
    for at in next.index_after(from.map(x => piece.line.at(x)))..next.pieces.size {
      invariant 0 <= at < next.pieces.size
      invariant if from is some(x) {
        next.pieces.items()[at].spans(piece.line.height(x.value()))
      } else {
        at == 0
      }

      invariant piece.spans_start(from) and has_swept(pieces, none, from)
      invariant is_composition(pieces, self, next) and has_composed_ends(pieces, self, next)
      invariant has_joint_evidence(pieces, self, next)  // As in the outer loop.

      step = piece.composed_step(next.pieces.at(at), from)
      proof composed_piece_fits(step.piece, self, index, next, at)
      from = step.piece.to
      join(edit pieces, step.piece)
      if step.is_last { break }
    }
  }

  Curve { pieces: Sequence.of(pieces) }
}

// Returns the curve that follows whichever of the two is lower.
pub fn Curve.min(self, other: Curve) -> Curve {
  claim every x: Rational { result.height(x).equals(lesser(@height(x), other.height(x))) }
  claim result.ends_like(self, other) and result.is_mixture_of(self, other)

  Curve { pieces: Sequence.of(@lowered(0, @pieces.size - 1, other)) }
}

// Lowers this curve to the other wherever that's lower. That must be in just one stretch, around x,
// since only the pieces there are visited.
pub fn Curve.lower_around(edit self, x: Fraction, other: Curve) {
  claim every t: Rational {
    @height(t).equals((old self).height(t))
      or @height(t).equals(lesser((old self).height(t), other.height(t)))
  }

  claim every t: Rational {
    if other.dips_around(x.value(), old self) {
      @height(t).equals(lesser((old self).height(t), other.height(t)))
    }
  }

  claim @ends_like(old self, other) and @is_mixture_of(old self, other)

  middle = @index_at(x)
  var first = middle, last = middle
  loop {
    invariant 0 <= first <= middle and is_between(@pieces.items()[first].from, x.value(), none)
    decreases first

    piece = @pieces.at(first)
    if not other.is_below_end(piece.line, piece.from) { break }
    first -= 1
  }

  loop {
    invariant middle <= last < @pieces.size
      and is_between(none, x.value(), @pieces.items()[last].to)
    decreases @pieces.size - last

    piece = @pieces.at(last)
    if not other.is_below_end(piece.line, piece.to) { break }
    last += 1
  }

  proof @follows_its_piece(first)
  proof @spans_its_end(last)
  patch = @lowered(first, last, other)
  proof @patch_fits(first, last, patch, other)
  proof @patch_covers_dip(@pieces.items()[first].from, @pieces.items()[last].to, x.value(), other)
  proof @patch_keeps_evidence(first, last, patch, other)
  @pieces = @pieces.spliced(first, last + 1, patch)
}

fn Curve.is_below_end(self, line: Line, end: Fraction?) -> Bool {
  claim result == (end is some(x) and @height(x.value()).is_below(line.height(x.value())))

  end is some(x) and not line.at(x).is_at_most(@at(x))
}

// Returns the stretch from one piece to another, lowered to the other curve wherever that's lower.
fn Curve.lowered(self, first: Int, last: Int, other: Curve) -> List<Frozen<Piece>> {
  require 0 <= first <= last < @pieces.size
  claim is_stretch(result, @pieces.items()[first].from, @pieces.items()[last].to)
  claim is_minimum(result, self, other) and has_either_ends(result, self, other)
  claim has_lower_evidence(result, self, other)

  var pieces = List<Frozen<Piece>>()
  for index in first..last + 1 {
    invariant if index == first {
      pieces.is_empty()
    } else {
      is_stretch(pieces, @pieces.items()[first].from, @pieces.items()[index - 1].to)
    }

    invariant is_minimum(pieces, self, other) and has_either_ends(pieces, self, other)
    invariant has_lower_evidence(pieces, self, other)  // Each piece has the lower curve's.

    proof @follows_its_piece(index)
    piece = @pieces.at(index)
    var from = piece.from
    for at in other.index_after(from)..other.pieces.size {
      invariant 0 <= at < other.pieces.size and other.pieces.items()[at].spans_start(from)
      invariant piece.spans_start(from) and has_swept(pieces, @pieces.items()[first].from, from)
      invariant is_minimum(pieces, self, other) and has_either_ends(pieces, self, other)
      invariant has_lower_evidence(pieces, self, other)

      proof other.follows_its_piece(at)
      rival = other.pieces.at(at)
      var step = piece.lower_step(rival, from)
      proof lower_piece_fits(step.piece, self, index, other, at)
      if not step.is_last and step.piece.to != rival.to {
        // The two have crossed, which straight pieces do only once.
        from = step.piece.to
        join(edit pieces, step.piece)
        step = piece.lower_step(rival, from)
        proof lower_piece_fits(step.piece, self, index, other, at)
      }

      from = step.piece.to
      join(edit pieces, step.piece)
      if step.is_last { break }
    }
  }

  pieces
}

// Where two pieces meet, this chooses the one on the right.
fn Curve.index_at(self, x: Fraction) -> Int {
  claim 0 <= result < @pieces.size
    and @pieces.items()[result].spans(x.value())
    and @follows(@pieces.items()[result].value)

  index = @search(:horizontal, x)
  proof @follows_its_piece(index)
  index
}

fn Curve.index_after(self, from: Fraction?) -> Int {
  claim 0 <= result < @pieces.size and @pieces.items()[result].spans_start(from)

  if from is some(x) { @index_at(x) } else { 0 }
}

type Axis = horizontal | vertical

// Returns the index of the first piece that goes on past a point on one of the axes.
fn Curve.search(self, axis: Axis, point: Fraction) -> Int {
  claim 0 <= result < @pieces.size and not @ends_by(result, axis, point)
  claim result == 0 or @ends_by(result - 1, axis, point)

  var low = 0, high = @pieces.size - 1
  while low < high {
    invariant 0 <= low <= high < @pieces.size and not @ends_by(high, axis, point)
    invariant low == 0 or @ends_by(low - 1, axis, point)

    middle = (low + high) / 2
    piece = @pieces.at(middle)
    has_ended = match axis {
      :horizontal => piece.ends_by(point)
      :vertical => piece.ends_by(piece.line.solve(point))
    }

    if has_ended { low = middle + 1 } else { high = middle }
  }

  low
}
