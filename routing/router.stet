// Finds the routes of messages that show one event to have come before another.

part router_at_once, router_in_turn

import big { Integer }
import random
import ../failures { NoRange }
import ../limit { Limit }
import ./graph { Graph, Place }
import ./hop { Event, Hop, reference_clock }
import ./rivals { winners }
import ./scale { Scale }
import ./stage { Arrival, Route, ShortcutName, Stage, follow, mirrored, share_a_hop, without_loop }

// The backward graph has every hop mirrored, so its latest times are the earliest ones, negated.
pub type Router { forward: Graph, backward: Graph }

// Takes each clock's limit against the reference, in the order of their numbers.
pub fn Router.new(limits: [Limit]) -> Router {
  graph = Graph(Scale(limits))
  Router { forward: graph, backward: graph }
}

// Takes the next clock's limit.
pub fn Router.admit(edit self, limit: Limit) {
  @forward.admit(limit)
  @backward.admit(limit)
}

// A hop that's refused has the rest of its impossible loop, as an expanded route.
pub type Verdict = accepted | refused(Route)

// `moves` is how many stops the hop moved, which is a measure of what it cost.
pub data Outcome { verdict: Verdict, moves: Int }

// Adds a hop, unless it closes an impossible loop.
pub fn Router.add(edit self, hop: Hop) -> Outcome {
  claim if result.verdict is :refused(_) { identical(self, old self) }

  if @way_back(hop) is some(back) {
    return Outcome { verdict: :refused(@expanded(back)), moves: 0 }
  }

  Outcome { verdict: :accepted, moves: @insert(hop) }
}

// Returns a route from the hop's end that would arrive before the hop starts.
fn Router.way_back(self, hop: Hop) -> Route? { @route_that_orders(hop.to, hop.from) }

// Adds a hop that has no way back, and returns how many stops it moved.
fn Router.insert(edit self, hop: Hop) -> Int { @forward.add(hop) + @backward.add(hop.mirrored()) }

// Returns a route which shows that the first event came before the second, on another clock.
pub fn Router.route_that_orders(self, first: Event, second: Event) -> Route? {
  find_route(@forward, @backward, first, second, zero())
}

// Replaces a route's shortcuts by their hops. Do so before the next hop is added, which may change
// what they stand for.
pub fn Router.expanded(self, route: [Stage]) -> Route { expanded(@forward, @backward, route) }

// Returns each shortcut that's new since the last call, with the route that it stands for. Each
// comes after any that it takes.
pub fn Router.take_new_shortcuts(edit self) -> List<(ShortcutName, Route)> {
  claim @has_handed_out_shortcuts()

  var found = List<(ShortcutName, Route)>()
  for (first, route) in @forward.take_renewed() {
    found.push((ShortcutName { first, is_mirrored: false }, route))
  }

  for (first, route) in @backward.take_renewed() {
    found.push((ShortcutName { first, is_mirrored: true }, mirrored(route)))
  }

  found
}

pub spec fn Router.has_handed_out_shortcuts(self) -> Bool {
  @forward.has_handed_out_shortcuts() and @backward.has_handed_out_shortcuts()
}

// One end of a range, and the route that it rests on.
pub data End { reading: Int, route: Route }

// Returns the last reading that the target can show while another clock shows this one.
pub fn Router.latest(self, source: Int, reading: Int, target: Int) -> End fails NoRange {
  find_latest(@forward, @backward, Event.end_of(source, reading), target)
}

// The same for the first. In the mirror, the tick from n to n + 1 is the one from -n - 1 to -n.
pub fn Router.earliest(self, source: Int, reading: Int, target: Int) -> End fails NoRange {
  end = find_latest(@backward, @forward, Event.start_of(source, reading).mirrored(), target)
  End { reading: -1 - end.reading, route: mirrored(end.route) }
}

// Starts with any route, and asks for one that rules out another reading until there's none. Each
// is the best for its own reading, so this takes very few rounds.
fn find_latest(forward: Graph, backward: Graph, from: Event, target: Int) -> End fails NoRange {
  var route = find_route(forward, backward, from, Event.start_of(target, 0), forward.scale.horizon)
    else fail NoRange.unbounded

  // The reference doesn't drift, so one route to it is the best for every reading.
  if target == reference_clock {
    return End { reading: latest_by(route, from, forward.scale) else fail NoRange.overflow, route }
  }

  route = expanded(forward, backward, route)
  var ruled_out = Event.end_of(target, Int.max_value())
  if latest_by(route, from, forward.scale) is none {
    route = find_expanded_route(forward, backward, from, ruled_out) else fail NoRange.overflow
  }

  loop {
    decreases ruled_out.position - Int.min_value()

    reading = latest_by(route, from, forward.scale) else fail NoRange.overflow
    if reading >= ruled_out.position { panic("each route rules out what it was found for") }
    ruled_out = Event.start_of(target, reading)
    route = find_expanded_route(forward, backward, from, ruled_out)
      else return End { reading, route }
  }
}

// Returns the last reading that a route allows at its end, or none if that doesn't fit in an Int.
fn latest_by(route: [Stage], from: Event, scale: Scale) -> Int? {
  Arrival { end, lag } = follow(scale, from, route)
  scale.ticks_to_make_up(lag, end.clock).add(Integer.from_i128(end.position - 1)).to_int()
}

// Returns a route whose lag is less than `most`. That's the best by way of the reference, if that
// will do, and otherwise the best of all.
fn find_route(forward: Graph, backward: Graph, from: Event, to: Event, most: Integer) -> Route? {
  (start, mirrored_end) = (forward.place(from), backward.place(to.mirrored()))
  if by_reference(forward, backward, start, mirrored_end, most) is some(route) { return route }

  // Either graph can find the route, and the one that has less slack to spend has less to search.
  (end, mirrored_start) = (forward.place(to), backward.place(from.mirrored()))
  gain = most.add(end.time).sub(start.time)
  mirrored_gain = most.add(mirrored_start.time).sub(mirrored_end.time)
  if gain.compare(mirrored_gain) <= 0 { return forward.route_between(start, end, gain) }

  mirrored(try backward.route_between(mirrored_end, mirrored_start, mirrored_gain))
}

fn by_reference(
  forward: Graph,
  backward: Graph,
  start: Place,
  mirrored_end: Place,
  most: Integer,
) -> Route? {
  if start.time.add(mirrored_end.time).compare(most) >= 0 { return none }
  forward.route_from(start) + mirrored(backward.route_from(mirrored_end))
}

// Returns a route that orders two events. It's expanded, since a shortcut could hide a loop.
fn find_expanded_route(forward: Graph, backward: Graph, from: Event, to: Event) -> Route? {
  expanded(forward, backward, try find_route(forward, backward, from, to, zero()))
}

fn expanded(forward: Graph, backward: Graph, route: [Stage]) -> Route {
  var stages = Route()
  for stage in route {
    match stage {
      :hop(_) => stages.push(stage)
      :shortcut(by) if by.name.is_mirrored =>
        stages.append(mirrored(backward.expand_shortcut(by.name.first)))
      :shortcut(by) => stages.append(forward.expand_shortcut(by.name.first))
    }
  }

  without_loop(stages)
}

fn zero() -> Integer { Integer.from_int(0) }
