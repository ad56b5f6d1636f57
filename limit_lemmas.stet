// Lemmas about limits.

part of limit

// Two limits that both hold have a speed in common, such as the one over the source's first tick.
proof fn Limit.overlaps(self, other: Limit, source: TrueClock, target: TrueClock) {
  require @holds(source, target), other.holds(source, target)
  claim @slowest.value().is_at_most(other.fastest.value())

  (start, end) = (source.time_of(whole(0)), source.time_of(whole(1)))
  prove source.position(start).is_below(source.position(end)) and start.is_at_most(end)
  tick = source.advance(start, end)
  prove @allows(tick, target.advance(start, end)) and other.allows(tick, target.advance(start, end))
  algebra.multiplying_keeps_order(@slowest.value(), other.fastest.value(), tick)
}

// If the target was below y when the source was at x, it's always below the bent line from there.
internal proof fn Limit.confines(
  self,
  source: TrueClock,
  target: TrueClock,
  x: Rational,
  y: Rational,
  time: Rational,
) {
  require @holds(source, target), target.position(source.time_of(x)).is_below(y)
  claim target.position(time)
    .is_below(bent(x, y, @slowest.value(), @fastest.value(), source.position(time)))

  then = source.time_of(x)
  (source_then, target_then) = (source.position(then), target.position(then))
  (source_now, target_now) = (source.position(time), target.position(time))
  prove source_now.is_at_most(x) == time.is_at_most(then)
  if time.is_at_most(then) {
    prove @allows(source.advance(time, then), target.advance(time, then))
    algebra.under_line_behind(source_then, target_then, @slowest.value(), source_now, target_now)
    algebra.parallel_lines_keep_order(source_then, target_then, x, y, @slowest.value(), source_now)
  } else {
    prove @allows(source.advance(then, time), target.advance(then, time))
    algebra.under_line_ahead(source_then, target_then, @fastest.value(), source_now, target_now)
    algebra.parallel_lines_keep_order(source_then, target_then, x, y, @fastest.value(), source_now)
  }
}

// While the target goes from u to x, forward or back, the source gains no more than it would with
// the target at its slowest going forward, or at its fastest going back.
internal proof fn Limit.bounds_lag(
  self,
  source: TrueClock,
  target: TrueClock,
  x: Rational,
  u: Rational,
) {
  spec speed = if u.is_below(x) { @slowest.value() } else { @fastest.value() }

  require @holds(source, target)

  claim source.position(target.time_of(x))
    .is_at_most(source.position(target.time_of(u)).plus(x.minus(u).over(speed)))

  (now, then) = (target.time_of(x), target.time_of(u))
  (source_now, source_then) = (source.position(now), source.position(then))
  if u.is_below(x) {
    prove @allows(source.advance(then, now), target.advance(then, now))
    algebra.equal_differences(target.position(now), target.position(then), x, u)
    algebra.dividing_moves_a_factor(speed, source_now.minus(source_then), x.minus(u))
  } else {
    prove @allows(source.advance(now, then), target.advance(now, then))
    algebra.equal_differences(target.position(then), target.position(now), u, x)
    algebra.ordered_alike(
      source_now.minus(source_then),
      x.minus(u).over(speed),
      u.minus(x),
      speed.times(source_then.minus(source_now)),
      1,
    )
  }

  algebra.moving_a_term(source_now, source_then, x.minus(u).over(speed))
}

// The points that p carries to are those on or above the bent line from there.
internal proof fn Limit.carries_above_bend(self, p: Point, q: Point) {
  claim @carries(p, q) == bent(p.x, p.y, @slowest.value(), @fastest.value(), q.x).is_at_most(q.y)

  over_its_line(q, p, @slowest.value())
  over_its_line(q, p, @fastest.value())
  over_a_lower_line(q, p, @slowest.value(), @fastest.value())
}

internal proof fn Limit.carries_upward(self, p: Point, q: Point) {
  require p.x.equals(q.x)
  claim @carries(p, q) == p.y.is_at_most(q.y)

  higher_is_over(q, p, @slowest.value())
  higher_is_over(q, p, @fastest.value())  // Straight up, the speed makes no difference.
}

internal proof fn Limit.carries_on(self, p: Point, q: Point, r: Point) {
  about @carries(p, q), @carries(q, r)
  claim if @carries(p, q) and @carries(q, r) { @carries(p, r) }
}

internal proof fn Limit.carries_further(self, looser: Limit, p: Point, q: Point) {
  require @is_inside(looser)
  claim if looser.carries(p, q) { @carries(p, q) }

  over_a_lower_line(q, p, looser.slowest.value(), @slowest.value())
  over_a_lower_line(q, p, @slowest.value(), @fastest.value())
  over_a_lower_line(q, p, @fastest.value(), looser.fastest.value())
}

internal proof fn Limit.carries_back(self, reversed: Limit, p: Point, q: Point) {
  require reversed.is_reverse_of(self)
  claim @carries(p, q) == reversed.carries(q.swapped(), p.swapped())

  swapping_turns_over(q, p, @slowest.value())
  swapping_turns_over(q, p, @fastest.value())
  equal_slopes_agree(
    p.swapped(),
    q.swapped(),
    reversed.fastest.value(),
    @slowest.value().reciprocal(),
  )

  // The same at the other end of the limit.
  equal_slopes_agree(
    p.swapped(),
    q.swapped(),
    reversed.slowest.value(),
    @fastest.value().reciprocal(),
  )
}

// A middle clock goes from p to q within the first limit. If the chain's limit carries z to w on
// the last clock, then so does the next one's.
internal proof fn Limit.carries_through(
  self,
  first: Limit,
  next: Limit,
  p: Point,
  q: Point,
  z: Rational,
  w: Rational,
) {
  require @is_product_of(first, next), @carries(point(p.x, z), point(q.x, w))
  require q.y.is_at_most(bent(p.x, p.y, first.slowest.value(), first.fastest.value(), q.x))
  require q.x.is_at_most(p.x) == q.y.is_at_most(p.y)
  claim next.carries(point(p.y, z), point(q.y, w))

  (start, end) = (point(p.x, z), point(q.x, w))
  if q.x.is_at_most(p.x) {
    over_its_line(q, p, first.slowest.value())
    equal_slopes_agree(
      end,
      start,
      @slowest.value(),
      first.slowest.value().times(next.slowest.value()),
    )
    slopes_multiply(q, p, z, w, first.slowest.value(), next.slowest.value())
  } else {
    over_its_line(q, p, first.fastest.value())

    // Going forward, it's the fastest speeds that multiply.
    equal_slopes_agree(
      end,
      start,
      @fastest.value(),
      first.fastest.value().times(next.fastest.value()),
    )
    slopes_multiply(q, p, z, w, first.fastest.value(), next.fastest.value())
  }

  over_a_lower_line(point(q.y, w), point(p.y, z), next.slowest.value(), next.fastest.value())
}

// Each point on the bent line from p carries to those that are further out.
internal proof fn Limit.carries_outward(self, p: Point, near: Point, far: Point) {
  require near.y.equals(bent(p.x, p.y, @slowest.value(), @fastest.value(), near.x))
  require far.y.equals(bent(p.x, p.y, @slowest.value(), @fastest.value(), far.x))
  require near.x.lies_between(p.x, far.x)
  claim @carries(near, far)

  slope = if far.x.is_at_most(p.x) { @slowest.value() } else { @fastest.value() }
  over_its_line(near, p, slope)
  over_its_line(far, p, slope)
  over_a_lower_line(far, near, @slowest.value(), @fastest.value())
}

// A point that q is over, at the speed that takes the target furthest, carries to q.
internal proof fn Limit.carries_toward(self, p: Point, q: Point) {
  claim if p.x.is_at_most(q.x) and q.is_over(p, @fastest.value()) { @carries(p, q) }
  claim if q.x.is_at_most(p.x) and q.is_over(p, @slowest.value()) { @carries(p, q) }

  over_a_lower_line(q, p, @slowest.value(), @fastest.value())
}

internal proof fn Limit.carries_in_ticks(
  self,
  message: Message,
  source_tick: Int,
  target_tick: Int,
) {
  spec q = point(whole(source_tick + 1), whole(target_tick))

  claim @carries(message.point(), q) == @orders(message, source_tick, target_tick)

  p = message.point()
  over_by_climbing(q, p, @slowest.value())
  over_by_climbing(q, p, @fastest.value())
}

internal proof fn Limit.products_stay_inside(self, looser: Limit, next: Limit, looser_next: Limit) {
  require @is_inside(looser), next.is_inside(looser_next)
  claim every product: Limit, looser_product: Limit {
    if product.is_product_of(self, next) and looser_product.is_product_of(looser, looser_next) {
      product.is_inside(looser_product)
    }
  }

  algebra.products_keep_order(
    looser.slowest.value(),
    @slowest.value(),
    looser_next.slowest.value(),
    next.slowest.value(),
  )
  algebra.products_keep_order(
    @fastest.value(),
    looser.fastest.value(),
    next.fastest.value(),
    looser_next.fastest.value(),
  )
}

internal proof fn Limit.reverses_stay_inside(
  self,
  other: Limit,
  reversed: Limit,
  other_reversed: Limit,
) {
  require reversed.is_reverse_of(self), other_reversed.is_reverse_of(other)
  claim reversed.is_inside(other_reversed) == @is_inside(other)

  algebra.reciprocals_turn_order(@slowest.value(), other.slowest.value())
  algebra.reciprocals_turn_order(@fastest.value(), other.fastest.value())
}

internal proof fn Limit.reversal_is_mutual(self, other: Limit) {
  about @is_reverse_of(other)
  claim @is_reverse_of(other) == other.is_reverse_of(self)
}

// Chaining the reverses of two limits gives the reverse of their chain.
internal proof fn Limit.products_reverse(self, next: Limit, back: Limit, next_back: Limit) {
  require back.is_reverse_of(self), next_back.is_reverse_of(next)
  claim every product: Limit, product_back: Limit {
    if product.is_product_of(self, next) and product_back.is_product_of(next_back, back) {
      product_back.is_reverse_of(product)
    }
  } by {
    algebra.reciprocals_multiply(
      @slowest.value(),
      next.slowest.value(),
      back.fastest.value(),
      next_back.fastest.value(),
    )
    algebra.reciprocals_multiply(
      @fastest.value(),
      next.fastest.value(),
      back.slowest.value(),
      next_back.slowest.value(),
    )
    algebra.reciprocals_turn_order(
      product.slowest.value(),
      @slowest.value().times(next.slowest.value()),
    )
    algebra.reciprocals_turn_order(
      product.fastest.value(),
      @fastest.value().times(next.fastest.value()),
    )
  }
}
