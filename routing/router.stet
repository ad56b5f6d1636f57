// Finds the routes of messages that show one event to have come before another.

part router_in_turn

import big { Integer }
import random
import ../failures { NoRange }
import ../limit { Limit }
import ./graph { Graph, Place }
import ./hop { Event, Hop }
import ./rivals { winners }
import ./scale { Scale }
import ./stage { Arrival, Route, ShortcutName, Stage, follow, mirrored, share_a_hop, without_loop }

// Once a batch has moved this many stops for each hop, it's quicker to settle the rest together. A
// day with short routes moves about ten.
const most_moves = 64

// The backward graph has every hop mirrored, so its latest times are the earliest ones, negated.
pub type Router { forward: Graph, backward: Graph }

// Takes each clock's limit against the reference, in the order of their numbers.
pub fn Router.new(limits: [Limit]) -> Router {
  graph = Graph(Scale(limits))
  Router { forward: graph, backward: graph }
}

// Takes the next clock's limit.
pub fn Router.admit(edit self, limit: Limit) {
  @forward.admit(limit)
  @backward.admit(limit)
}

// Adds a hop, unless it closes an impossible loop. Then this returns the rest of the loop,
// expanded.
pub fn Router.add(edit self, hop: Hop) -> Route? {
  claim if result is not none { identical(self, old self) }

  if @route_that_orders(hop.to, hop.from) is some(route) { return @expanded(route) }
  @insert(hop)
  none
}

// Adds a hop that closes no impossible loop, and returns how many stops it moved.
fn Router.insert(edit self, hop: Hop) -> ignorable Int {
  @forward.add(hop) + @backward.add(hop.mirrored())
}

// Returns the router with all of these hops, or none if they close an impossible loop.
pub fn Router.with_all(take self, given: [Hop]) -> Router? {
  hops = @worth_adding(given)
  var moves_left = most_moves * (@forward.hop_count() + hops.size)
  for at, hop in hops {
    if moves_left < 0 { return @settled_with(hops[at..]) }
    if @route_that_orders(hop.to, hop.from) is not none { return none }
    moves_left -= @insert(hop)
  }

  self
}

// A hop that beats many others tends to come early, so that a contradiction shows as soon as it
// would have with them.
fn Router.worth_adding(self, hops: [Hop]) -> List<Hop> {
  Set.of(shuffled(winners(hops, @forward.scale))).keys()
}

fn Router.settled_with(take self, hops: [Hop]) -> Router? {
  Router { forward, backward } = take self
  Router {
    forward: try forward.with_all(hops),
    backward: try backward.with_all(hops.map(hop => hop.mirrored())),
  }
}

// A hop, and an expanded route back from its end that would arrive before it starts.
pub data ImpossibleLoop { hop: Hop, back: Route }

// Adds the hops until one closes an impossible loop, and returns that.
pub fn Router.first_loop(take self, take hops: List<Hop>) -> ImpossibleLoop? {
  for hop in shuffled(hops) {
    if @add(hop) is some(back) { return ImpossibleLoop { hop, back } }
  }

  none
}

// In some orders, each hop moves most of the earlier ones. In a random order few of them do, unless
// routes are long.
fn shuffled(take hops: List<Hop>) -> List<Hop> {
  var rng = random.new(hops.size)
  rng.shuffle(edit hops)
  hops
}

// Returns a route which shows that the first event came before the second, on another clock.
pub fn Router.route_that_orders(self, first: Event, second: Event) -> Route? {
  find_route(@forward, @backward, first, second, zero())
}

// Replaces a route's shortcuts by their hops. Do so before the next hop is added, which may change
// what they stand for.
pub fn Router.expanded(self, route: [Stage]) -> Route { expanded(@forward, @backward, route) }

// Returns each shortcut that's new since the last call, with the route that it stands for. Each
// comes after any that it takes.
pub fn Router.take_new_shortcuts(edit self) -> List<(ShortcutName, Route)> {
  var found = List<(ShortcutName, Route)>()
  for (hop, route) in @forward.take_renewed() {
    found.push((ShortcutName { hop, is_mirrored: false }, route))
  }

  for (hop, route) in @backward.take_renewed() {
    found.push((ShortcutName { hop, is_mirrored: true }, mirrored(route)))
  }

  found
}

// One end of a range, and the route that it rests on.
pub data End { reading: Int, route: Route }

// Returns the last reading that the target can show while another clock shows this one.
pub fn Router.latest(self, source: Int, reading: Int, target: Int) -> End fails NoRange {
  find_latest(@forward, @backward, Event.end_of(source, reading), target)
}

// The same for the first. In the mirror, the tick from n to n + 1 is the one from -n - 1 to -n.
pub fn Router.earliest(self, source: Int, reading: Int, target: Int) -> End fails NoRange {
  end = find_latest(@backward, @forward, Event.start_of(source, reading).mirrored(), target)
  End { reading: -1 - end.reading, route: mirrored(end.route) }
}

// Starts with any route, and asks for one that rules out another reading until there's none. Each
// is the best for its own reading, so this takes very few rounds.
fn find_latest(forward: Graph, backward: Graph, from: Event, target: Int) -> End fails NoRange {
  var route = find_route(forward, backward, from, Event.start_of(target, 0), forward.scale.horizon)
    else fail NoRange.unbounded

  // The reference doesn't drift, so one route to it is the best for every reading.
  if target == 0 {
    return End { reading: latest_by(route, from, forward.scale) else fail NoRange.overflow, route }
  }

  route = expanded(forward, backward, route)
  var ruled_out = Event.end_of(target, Int.max_value())
  if latest_by(route, from, forward.scale) is none {
    route = find_expanded_route(forward, backward, from, ruled_out) else fail NoRange.overflow
  }

  loop {
    decreases ruled_out.position - Int.min_value()

    reading = latest_by(route, from, forward.scale) else fail NoRange.overflow
    if reading >= ruled_out.position { panic("each route rules out what it was found for") }
    ruled_out = Event.start_of(target, reading)
    route = find_expanded_route(forward, backward, from, ruled_out)
      else return End { reading, route }
  }
}

// Returns the last reading that a route allows at its end, or none if that doesn't fit in an Int.
fn latest_by(route: [Stage], from: Event, scale: Scale) -> Int? {
  Arrival { end, lag } = follow(scale, from, route)
  scale.ticks_to_make_up(lag, end.clock).add(Integer.from_i128(end.position - 1)).to_int()
}

// Returns a route whose lag is less than `most`. That's the best by way of the reference, if that
// will do, and otherwise the best of all.
fn find_route(forward: Graph, backward: Graph, from: Event, to: Event, most: Integer) -> Route? {
  (start, mirrored_end) = (forward.place(from), backward.place(to.mirrored()))
  if by_reference(forward, backward, start, mirrored_end, most) is some(route) { return route }

  // Either graph can find the route, and the one that has less slack to spend has less to search.
  (end, mirrored_start) = (forward.place(to), backward.place(from.mirrored()))
  gain = most.add(end.time).sub(start.time)
  mirrored_gain = most.add(mirrored_start.time).sub(mirrored_end.time)
  if gain.compare(mirrored_gain) <= 0 { return forward.route_between(start, end, gain) }

  mirrored(try backward.route_between(mirrored_end, mirrored_start, mirrored_gain))
}

fn by_reference(
  forward: Graph,
  backward: Graph,
  start: Place,
  mirrored_end: Place,
  most: Integer,
) -> Route? {
  if start.time.add(mirrored_end.time).compare(most) >= 0 { return none }
  forward.route_from(start) + mirrored(backward.route_from(mirrored_end))
}

// Returns a route that orders two events. It's expanded, since a shortcut could hide a loop.
fn find_expanded_route(forward: Graph, backward: Graph, from: Event, to: Event) -> Route? {
  expanded(forward, backward, try find_route(forward, backward, from, to, zero()))
}

fn expanded(forward: Graph, backward: Graph, route: [Stage]) -> Route {
  var stages = Route()
  for stage in route {
    match stage {
      :hop(_) => stages.push(stage)
      :shortcut(by) if by.name.is_mirrored =>
        stages.append(mirrored(backward.expand_shortcut(by.name.hop)))
      :shortcut(by) => stages.append(forward.expand_shortcut(by.name.hop))
    }
  }

  without_loop(stages)
}

fn zero() -> Integer { Integer.from_int(0) }
