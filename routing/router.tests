import ../message { Message }

fn hop(sender: Int, sent: Int, receiver: Int, received: Int) -> Hop {
  Hop(Message("{sender}", sent, "{receiver}", received), sender, receiver)
}

fn locked_clocks(hops: [Hop]) -> Router {
  var router = Router(List.filled(4, Limit.ppm(0)))
  for added in hops { expect router.add(added) is none }
  router
}

test "a route may pass the reference, or go nowhere near it" (middle: Bool) {
  clock = if middle { 0 } else { 3 }
  route: List<Hop> = [hop(1, 100, clock, 200), hop(clock, 210, 2, 300)]
  router = locked_clocks(route)
  expect router.route_that_orders(Event.start_of(1, 100), Event.start_of(2, 292))
    == stages_of(route)
  expect router.route_that_orders(Event.start_of(1, 100), Event.start_of(2, 291)) is none
  expect router.route_that_orders(Event.start_of(2, 0), Event.start_of(1, 999)) is none
}

test "a loop is impossible even if its lag is exactly zero" {
  route: List<Hop> = [hop(1, 100, 2, 200), hop(2, 200, 3, 300)]
  var router = locked_clocks(route)
  expect router.add(hop(3, 300, 1, 97)) == route
  expect router.add(hop(3, 300, 1, 98)) is none
}

test "a route doesn't go all the way around a ring" {
  var router = locked_clocks([hop(0, 0, 1, 1), hop(1, 0, 2, 1), hop(2, 0, 0, 1)])
  expect router.add(hop(2, 500, 1, 0)) == [hop(1, 0, 2, 1)]
}

test "hops that disagree are named in order around their loop" {
  ring: List<Hop> = [hop(1, 100, 2, 200), hop(2, 200, 3, 300), hop(3, 300, 1, 97)]
  expect locked_clocks([]).with_all(ring + [hop(0, 5, 1, 5)]) fails ImpossibleLoop(found)
    and ring.find(found.hop) is some(at)
    and found.back == ring[at + 1..] + ring[..at]
}
