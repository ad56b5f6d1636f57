// Finds the routes of messages that show one event to have come before another.

import big { Integer }
import random
import ../failures { NoRange }
import ../limit { Limit }
import ./graph { Graph, follow }
import ./hop { Event, Hop, Stage }
import ./scale { Scale }

// The backward graph has every hop mirrored, so its latest times are the earliest ones, negated.
pub type Router { forward: Graph, backward: Graph }

// Takes each clock's limit against the reference, in the order of their numbers.
pub fn Router.new(limits: [Limit]) -> Router {
  graph = Graph(Scale(limits))
  Router { forward: graph, backward: graph }
}

// Takes the next clock's limit.
pub fn Router.admit(edit self, limit: Limit) {
  @forward.admit(limit)
  @backward.admit(limit)
}

// Adds a hop, unless it closes an impossible loop. Then this returns the rest of the loop.
pub fn Router.add(edit self, hop: Hop) -> List<Hop>? {
  claim if result is not none { identical(self, old self) }

  if @route_that_orders(hop.to, hop.from) is some(route) { return route }
  @forward.add(hop)
  @backward.add(hop.mirrored())
  none
}

// A hop, and a route back from its end that would arrive before it starts.
pub data ImpossibleLoop { hop: Hop, back: List<Hop> }

// Returns the router with all of these hops, or fails with the first loop that it finds.
pub fn Router.with_all(take self, take hops: List<Hop>) -> Router fails ImpossibleLoop {
  // In some orders, each hop moves most of the earlier ones. In a random order, few of them do.
  var rng = random.new(hops.size)
  rng.shuffle(edit hops)
  for hop in hops {
    if @add(hop) is some(back) { fail ImpossibleLoop { hop, back } }
  }

  self
}

// Returns a route which shows that the first event came before the second, on another clock.
pub fn Router.route_that_orders(self, first: Event, second: Event) -> List<Hop>? {
  find_route(@forward, @backward, first, second, zero())
}

// One end of a range, and the route that it rests on.
pub data End { reading: Int, route: List<Hop> }

// Returns the last reading that the target can show while another clock shows this one.
pub fn Router.latest(self, source: Int, reading: Int, target: Int) -> End fails NoRange {
  find_latest(@forward, @backward, Event.end_of(source, reading), target)
}

// The same for the first. In the mirror, the tick from n to n + 1 is the one from -n - 1 to -n.
pub fn Router.earliest(self, source: Int, reading: Int, target: Int) -> End fails NoRange {
  end = find_latest(@backward, @forward, Event.start_of(source, reading).mirrored(), target)
  End { reading: -1 - end.reading, route: mirrored(end.route) }
}

// Starts with any route, and asks for one that rules out another reading until there's none. Each
// is the best for its own reading, so this takes very few rounds.
fn find_latest(forward: Graph, backward: Graph, from: Event, target: Int) -> End fails NoRange {
  var route = find_route(forward, backward, from, Event.start_of(target, 0), forward.scale.horizon)
    else fail NoRange.unbounded
  var ruled_out = Event.end_of(target, Int.max_value())
  if latest_by(route, from, forward.scale) is none {
    route = find_route(forward, backward, from, ruled_out, zero()) else fail NoRange.overflow
  }

  loop {
    decreases ruled_out.position - Int.min_value()

    reading = latest_by(route, from, forward.scale) else fail NoRange.overflow
    if reading >= ruled_out.position { panic("each route rules out what it was found for") }
    ruled_out = Event.start_of(target, reading)
    route = find_route(forward, backward, from, ruled_out, zero())
      else return End { reading, route }
  }
}

// Returns the last reading that a route allows at its end, or none if that doesn't fit in an Int.
fn latest_by(route: [Hop], from: Event, scale: Scale) -> Int? {
  (lag, end) = follow(scale, from, route.map(hop => Stage.hop(hop)))
  scale.ticks_to_make_up(lag, end.clock).add(Integer.from_i128(end.position - 1)).to_int()
}

// Returns a route whose lag is less than `most`. That's the best by way of the reference, if that
// will do, and otherwise the best of all.
fn find_route(
  forward: Graph,
  backward: Graph,
  from: Event,
  to: Event,
  most: Integer,
) -> List<Hop>? {
  (start, mirrored_end) = (forward.place(from), backward.place(to.mirrored()))
  if start.time.add(mirrored_end.time).compare(most) < 0 {
    return joined(forward.route_from(start), mirrored(backward.route_from(mirrored_end)))
  }

  // Either graph can find the route, and the one that has less slack to spend has less to search.
  (end, mirrored_start) = (forward.place(to), backward.place(from.mirrored()))
  gain = most.add(end.time).sub(start.time)
  mirrored_gain = most.add(mirrored_start.time).sub(mirrored_end.time)
  if gain.compare(mirrored_gain) <= 0 { return forward.route_between(start, end, gain) }
  mirrored(try backward.route_between(mirrored_end, mirrored_start, mirrored_gain))
}

// Returns one route and then another. If they share a hop, this leaves out the loop from it back to
// itself, which only adds lag.
fn joined(first: [Hop], next: [Hop]) -> List<Hop> {
  for at, hop in first {
    if next.find(hop) is some(again) { return first[..at] + next[again..] }
  }

  first + next
}

fn mirrored(route: [Hop]) -> List<Hop> { route.reversed().map(hop => hop.mirrored()) }

fn zero() -> Integer { Integer.from_int(0) }
