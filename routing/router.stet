// Finds the routes of messages that show one event to have come before another.

import big { Integer }
import ../limit { Limit }
import ./graph { Graph }
import ./hop { Event, Hop }
import ./scale { Scale }

// The backward graph has every hop mirrored, so its latest times are the earliest ones, negated.
pub type Router { forward: Graph, backward: Graph }

// Takes each clock's limit against the reference, in the order of their numbers.
pub fn Router.new(limits: [Limit]) -> Router {
  graph = Graph(Scale(limits))
  Router { forward: graph, backward: graph }
}

// Adds a hop, unless it closes an impossible loop. Then this returns the rest of the loop.
pub fn Router.add(edit self, hop: Hop) -> List<Hop>? {
  if @route_that_orders(hop.to, hop.from) is some(route) { return route }
  @forward.add(hop)
  @backward.add(hop.mirrored())
  none
}

// Returns a route which shows that the first event came before the second, on another clock.
pub fn Router.route_that_orders(self, first: Event, second: Event) -> List<Hop>? {
  find_route(@forward, @backward, first, second, Integer.from_int(0))
}

// Returns a route whose lag is less than `most`. That's the best by way of the reference, if that
// will do, and otherwise the best of all.
fn find_route(
  forward: Graph,
  backward: Graph,
  from: Event,
  to: Event,
  most: Integer,
) -> List<Hop>? {
  (start, mirrored_end) = (forward.place(from), backward.place(to.mirrored()))
  if start.time.add(mirrored_end.time).compare(most) < 0 {
    return joined(forward.route_from(start), mirrored(backward.route_from(mirrored_end)))
  }

  // Either graph can find the route, and the one that has less slack to spend has less to search.
  (end, mirrored_start) = (forward.place(to), backward.place(from.mirrored()))
  gain = most.add(end.time).sub(start.time)
  mirrored_gain = most.add(mirrored_start.time).sub(mirrored_end.time)
  if gain.compare(mirrored_gain) <= 0 { return forward.route_between(start, end, gain) }
  mirrored(try backward.route_between(mirrored_end, mirrored_start, mirrored_gain))
}

// Returns one route and then another. If they share a hop, this leaves out the loop from it back to
// itself, which only adds lag.
fn joined(first: [Hop], next: [Hop]) -> List<Hop> {
  for at, hop in first {
    if next.find(hop) is some(again) { return first[..at] + next[again..] }
  }

  first + next
}

fn mirrored(route: [Hop]) -> List<Hop> { route.reversed().map(hop => hop.mirrored()) }
