import ../message { Message }

fn hop(sender: Int, sent: Int, receiver: Int, received: Int) -> Hop {
  Hop(Message("{sender}", sent, "{receiver}", received), sender, receiver)
}

fn route_of(hops: [Hop]) -> Route { hops.map(taken => Stage.hop(taken)) }

fn locked_clocks(hops: [Hop]) -> Router {
  var router = Router(List.filled(4, Limit.ppm(0)))
  for added in hops { expect router.add(added).verdict == :accepted }
  router
}

test "a route may pass the reference, or go nowhere near it" (middle: Bool) {
  clock = if middle { 0 } else { 3 }
  route: List<Hop> = [hop(1, 100, clock, 200), hop(clock, 210, 2, 300)]
  router = locked_clocks(route)
  expect router.route_that_orders(Event.start_of(1, 100), Event.start_of(2, 292)) == route_of(route)
  expect router.route_that_orders(Event.start_of(1, 100), Event.start_of(2, 291)) is none
  expect router.route_that_orders(Event.start_of(2, 0), Event.start_of(1, 999)) is none
}

test "a loop is impossible even if its lag is exactly zero" {
  route: List<Hop> = [hop(1, 100, 2, 200), hop(2, 200, 3, 300)]
  var router = locked_clocks(route)
  expect router.add(hop(3, 300, 1, 97)).verdict == :refused(route_of(route))
  expect router.add(hop(3, 300, 1, 98)).verdict == :accepted
}

test "a route doesn't go all the way around a ring" {
  var router = locked_clocks([hop(0, 0, 1, 1), hop(1, 0, 2, 1), hop(2, 0, 0, 1)])
  expect router.add(hop(2, 500, 1, 0)).verdict == :refused(route_of([hop(1, 0, 2, 1)]))
}

test "hops that disagree are named in order around their loop" {
  ring: List<Hop> = [hop(1, 100, 2, 200), hop(2, 200, 3, 300), hop(3, 300, 1, 97)]
  expect locked_clocks([]).with_all_at_once(ring + [hop(0, 5, 1, 5)]) is none
  expect locked_clocks([]).first_loop(ring + [hop(0, 5, 1, 5)]) is some(found)
    and ring.find(found.hop) is some(at)
    and found.back == route_of(ring[at + 1..] + ring[..at])
}

// Returns hops among four clocks that tick alike. A few seem to arrive early, so some sets
// disagree.
fn drawn_hops(count: Int, edit rng: random.Rng) -> List<Hop> {
  List.filled_by(count, _ => {
    (pair, sent) = (rng.sample([0, 1, 2, 3], 2), rng.below(300))
    hop(pair[0], sent, pair[1], sent + rng.between(-6, 20))
  })
}

fn drifting_clocks(edit rng: random.Rng) -> Router {
  Router(
    [Limit.ppm(0)] + List.filled_by(3, _ => Limit.ppm(rng.choice([0, 10_000, 99_000]) else never))
  )
}

test "settling hops together fails just when adding them in turn does" (seed: Int) {
  var rng = random.new(seed)
  (router, hops) = (drifting_clocks(edit rng), drawn_hops(20, edit rng))
  expect (router.settled_with(hops) is none) == (router.first_loop(hops) is not none)
}

// A log in order of device, in which a few stamps are far too early. Some clocks never hear from
// the reference, and a hop may come twice.
fn spoiled_log(edit rng: random.Rng) -> List<Hop> {
  lowest = rng.below(2)
  var hops = List.filled_by(120, _ => {
    (pair, sent) = (rng.sample([0, 1, 2, 3][lowest..], 2), rng.below(9_000))
    hop(pair[0], sent, pair[1], sent + rng.below(20) - if rng.chance(0.03) { 300 } else { 0 })
  })

  hops.append(rng.sample(hops, 3))
  is_by_link = rng.chance(0.7)
  hops.sorted_by(drawn => {
    (-drawn.from.clock, if is_by_link { drawn.to.clock } else { 0 }, drawn.from.position)
  })
}

test "verdicts that are foreseen are those of adding each hop in turn" (seed: Int) {
  var rng = random.new(seed)
  var router = drifting_clocks(edit rng)
  hops = spoiled_log(edit rng)
  for at, next in hops {
    if at % 10 == 0 {
      var singly = copy router, together = copy router, verdicts = List<Verdict>()
      _ = together.add_foreseen(hops[at..], router.foresee(hops[at..]), edit verdicts)
      for ahead, verdict in verdicts { expect verdict == singly.add(hops[at + ahead]).verdict }
    }

    _ = router.add(next)
  }
}

test "a log that's added in turn gets the verdicts of adding each hop" (seed: Int) {
  var rng = random.new(seed)
  var singly = drifting_clocks(edit rng)
  var together = copy singly
  hops = spoiled_log(edit rng)
  expect together.add_in_turn(hops) == hops.map(next => singly.add(next).verdict)
}
