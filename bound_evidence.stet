// What a bound's evidence shows, whether or not its messages are honest.

part of bound

// Whether the clocks keep to the limit, and to each part of the bound whose messages are honest.
pub spec fn Bound.is_justified(self, source: TrueClock, target: TrueClock, world: World) -> Bool {
  @limit.holds(source, target) and is_justified(@curve, source, target, world)
}

spec fn is_justified(curve: Curve?, source: TrueClock, target: TrueClock, world: World) -> Bool {
  opaque
  curve is not some(known) or every x: Rational, evidence: Evidence {
    if known.rests_on(x, evidence) and is_honest(evidence, world) {
      target.position(source.time_of(x)).is_below(known.height(x))
    }
  }
}

pub spec fn is_justified_corner(
  corner: Corner,
  source: TrueClock,
  target: TrueClock,
  world: World,
) -> Bool {
  not is_honest(corner.evidence, world) or is_true(corner, source, target)
}

// Whether each part of the curve rests on no more than `links` messages, which are all among these.
pub spec fn draws_on(curve: Curve?, given: [Message], links: Int) -> Bool {
  opaque
  curve is not some(known) or every x: Rational, evidence: Evidence {
    if known.rests_on(x, evidence) { is_drawn_from(evidence, given, links) }
  }
}

pub spec fn rests_on_honest(curve: Curve?, world: World) -> Bool {
  opaque
  curve is not some(known) or every x: Rational, evidence: Evidence {
    if known.rests_on(x, evidence) { is_honest(evidence, world) }
  }
}

// Whether `made` has every good property of evidence that both of these curves have.
spec fn inherits(made: Curve?, one: Curve?, another: Curve?) -> Bool {
  (every a: TrueClock, b: TrueClock, world: World {
    if is_justified(one, a, b, world) and is_justified(another, a, b, world) {
      is_justified(made, a, b, world)
    }
  })
    and (every world: World {
      if rests_on_honest(one, world) and rests_on_honest(another, world) {
        rests_on_honest(made, world)
      }
    })
    and every given: List<Message>, links: Int {
      if draws_on(one, given, links) and draws_on(another, given, links) {
        draws_on(made, given, links)
      }
    }
}

// The same for a curve that's drawn from this bound's, under a limit that holds too.
spec fn Bound.lends_evidence(self, made: Curve?, limit: Limit) -> Bool {
  (every a: TrueClock, b: TrueClock, world: World {
    if @is_justified(a, b, world) and limit.holds(a, b) { is_justified(made, a, b, world) }
  })
    and (every world: World {
      if rests_on_honest(@curve, world) { rests_on_honest(made, world) }
    })
    and every given: List<Message>, links: Int {
      if draws_on(@curve, given, links) { draws_on(made, given, links) }
    }
}

proof fn mixture_inherits(mixture: Curve?, one: Curve?, another: Curve?) {
  require mixture == one
    or mixture == another
    or (mixture is some(mixed)
      and one is some(a)
      and another is some(b)
      and mixed.is_mixture_of(a, b))
  claim inherits(mixture, one, another)
}

// A point on a curve has the evidence of that part of it.
proof fn corner_inherits(curve: Curve, corner: Corner) {
  require curve.shows(corner.x.value(), corner.y.value(), corner.evidence)
  claim every a: TrueClock, b: TrueClock, world: World {
    if is_justified(some(curve), a, b, world) { is_justified_corner(corner, a, b, world) }
  }

  claim every world: World {
    if rests_on_honest(some(curve), world) { is_honest(corner.evidence, world) }
  }

  claim every given: List<Message>, links: Int {
    if draws_on(some(curve), given, links) { is_drawn_from(corner.evidence, given, links) }
  }
}

proof fn composition_inherits(first: Curve, next: Curve, composed: Curve) {
  require every x: Rational { composed.height(x).equals(next.height(first.height(x))) }
  require every x: Rational, evidence: Evidence {
    if composed.rests_on(x, evidence) { is_joint(evidence, first, next, x) }
  }

  claim every a: TrueClock, b: TrueClock, c: TrueClock, world: World {
    if is_justified(some(first), a, b, world) and is_justified(some(next), b, c, world) {
      is_justified(some(composed), a, c, world)
    }
  } by {
    prove every x: Rational, start: Evidence, rest: Evidence {
      if first.rests_on(x, start)
          and next.rests_on(first.height(x), rest)
          and is_honest(start + rest, world) {
        c.position(a.time_of(x)).is_below(composed.height(x))
      }
    } by {
      prove is_honest(start, world) and is_honest(rest, world)
      prove b.position(a.time_of(x)).is_below(first.height(x))
      prove a.time_of(x).is_below(b.time_of(first.height(x)))
      prove c.position(b.time_of(first.height(x))).is_below(next.height(first.height(x)))
    }
  }

  claim every world: World {
    if rests_on_honest(some(first), world) and rests_on_honest(some(next), world) {
      rests_on_honest(some(composed), world)
    }
  }

  claim every given: List<Message>, m: Int, n: Int {
    if draws_on(some(first), given, m) and draws_on(some(next), given, n) {
      draws_on(some(composed), given, m + n)
    }
  }
}

// If a curve rules out an opposite corner, its evidence there can't be honest while that one is
// true.
proof fn conflict_is_real(curve: Curve, opposite: Corner, evidence: Evidence) {
  spec x = opposite.y.value()
  spec y = opposite.x.value()

  require curve.rests_on(x, evidence), curve.height(x).is_at_most(y)

  claim every a: TrueClock, b: TrueClock, world: World {
    if is_justified(some(curve), a, b, world) and is_honest(evidence, world) {
      not is_true(opposite, b, a)
    }
  } by {
    prove b.position(a.time_of(x)).is_below(b.position(b.time_of(y)))
  }
}
