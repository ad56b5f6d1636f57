// The latest time at which each event can have happened, by the reference clock.
//
// A *route* from one event to another walks along clocks, forward or back, and takes hops between
// them. Its *lag* is the most by which it lets the first event come after the second. An event's
// latest time is given by its best route to the reference, which the graph keeps for both ends of
// every hop. Those are its *stops*.
//
// A walk forward has a negative lag, but a step's *slack* is never negative. That's how much worse
// the step is than the best route from where it starts, so Dijkstra's search works on slacks.

part graph_search

import big { Integer }
import sorted { SortedSet }
import ../limit { Limit }
import ./hop { Event, Hop, Position }
import ./marks { Marks }
import ./scale { Scale, refined }

// Hop n goes from stop 2n to stop 2n + 1.
pub type Graph {
  pub readonly scale: Scale,
  timelines: Map<Int, Timeline>,
  hops: List<Hop>,
  stops: List<Stop>,
}

// A clock's stops, by position and then by number. One position, the origin, has a given latest
// time. On any clock but the reference that's past the horizon, so that it only counts until
// there's a real route. Clocks that have none still get times that agree with each other, and so
// slacks.
type Timeline { stops: SortedSet<(Position, Size)>, origin: Position, origin_time: Integer }

// The best route leaves the stop's clock by the hop `exit`, or else ends at the clock's origin.
type Stop { exit: Size?, steps_in: [Step?; 3] = [none, none, none] }

// A step between this stop and the one that's named.
type Step { stop: Size, slack: Integer }

// Where a step comes from. Only the end of a hop has one from across it.
type Side = earlier | later | across

fn Side.opposite(self) -> Side {
  match self {
    :earlier => :later
    :later => :earlier
    :across => :across
  }
}

// Any event, with its latest time and the stops that are next to it.
pub type Place { event: Event, pub readonly time: Integer, exit: Size?, neighbors: List<Neighbor> }

type Neighbor { side: Side, stop: Size, event: Event, time: Integer }

pub fn Graph.new(take scale: Scale) -> Graph {
  reference = Timeline { stops: SortedSet(), origin: 0, origin_time: Integer.from_int(0) }
  Graph { scale, timelines: Map.of_pairs([(0, reference)]), hops: [], stops: [] }
}

// Takes the next clock's limit, which may need a finer scale. The best routes stay the same.
pub fn Graph.admit(edit self, limit: Limit) {
  fineness = @scale.admit(limit)
  if fineness == Integer.from_int(1) { return }

  for _, edit timeline in @timelines {
    timeline.origin_time = refined(timeline.origin_time, fineness)
  }

  for edit stop in @stops {
    for edit step in stop.steps_in {
      if edit step is some(known) { known.slack = refined(known.slack, fineness) }
    }
  }
}

// The hop mustn't close a loop whose lag is negative.
pub fn Graph.add(edit self, hop: Hop) {
  departure = @stops.size
  (from, to) = (@place(hop.from), @place(hop.to))
  @hops.push(hop)
  @insert(from)
  @insert(to)

  slack = less_a_hair(to.time, hop).sub(from.time)
  @stop(departure + 1).steps_in[Int(Side.across)] = Step { stop: departure, slack }
  if slack.sign() < 0 { @tighten(departure, slack.neg()) }
}

pub fn Graph.place(self, event: Event) -> Place {
  var place = Place { event, time: @time_by(event, none), exit: none, neighbors: [] }
  timeline = @timelines.get(event.clock) else return place

  key = (event.position, @stops.size)
  var before = timeline.stops.iter().at_most(key).descending()
  var after = timeline.stops.iter().greater_than(key)
  for (side, entry) in [(Side.earlier, before.next()), (Side.later, after.next())] {
    (position, stop) = entry else continue
    beside = Event { ..event, position }
    exit = @stop(stop).exit
    neighbor = Neighbor { side, stop, event: beside, time: @time_by(beside, exit) }
    time = @scale.lag(event, position).add(neighbor.time)
    if time.compare(place.time) < 0 { (place.time, place.exit) = (time, exit) }
    place.neighbors.push(neighbor)
  }

  place
}

// Returns the hops of the best route from a place.
pub fn Graph.route_from(self, place: Place) -> List<Hop> { @route_by(place.exit) }

fn Graph.route_by(self, exit: Size?) -> List<Hop> {
  var route = List<Hop>(), next = exit
  for _ in 0..=@hops.size {
    number = next else return route
    route.push(@hop(number))
    next = @stop(2 * number + 1).exit
  }

  panic("a best route takes no hop twice")
}

// Returns the latest time that an event has by one exit. Times aren't stored, so that a message can
// move a long history earlier without any arithmetic on the stops that move together.
fn Graph.time_by(self, event: Event, exit: Size?) -> Integer {
  (lag, end) = follow(@scale, event, @route_by(exit))
  timeline = @timelines.get(end.clock) else return @scale.horizon.mul_int(2)
  lag.add(@scale.lag(end, timeline.origin)).add(timeline.origin_time)
}

// Returns the lag from an event to the end of a route's last hop, and the event there.
pub fn follow(scale: Scale, start: Event, route: [Hop]) -> (Integer, Event) {
  var lag = Integer.from_int(0), reached = start
  for hop in route {
    lag = less_a_hair(lag.add(scale.lag(reached, hop.from.position)), hop)
    reached = hop.to
  }

  (lag, reached)
}

fn less_a_hair(time: Integer, hop: Hop) -> Integer { time.sub(Integer.from_i128(hop.hair)) }

fn Graph.slack_to(self, place: Place, neighbor: Neighbor) -> Integer {
  @scale.lag(place.event, neighbor.event.position).add(neighbor.time).sub(place.time)
}

fn Graph.slack_from(self, neighbor: Neighbor, place: Place) -> Integer {
  @scale.lag(neighbor.event, place.event.position).add(place.time).sub(neighbor.time)
}

// Makes a stop of a place, which changes no latest time.
fn Graph.insert(edit self, place: Place) {
  number = @stops.size
  var stop = Stop { exit: place.exit }
  for neighbor in place.neighbors {
    inward = Step { stop: neighbor.stop, slack: @slack_from(neighbor, place) }
    outward = Step { stop: number, slack: @slack_to(place, neighbor) }
    stop.steps_in[Int(neighbor.side)] = inward
    @stop(neighbor.stop).steps_in[Int(neighbor.side.opposite())] = outward
  }

  @stops.push(stop)
  Event { clock, position } = place.event
  first = Timeline { stops: SortedSet(), origin: position, origin_time: place.time }
  _ = @timelines.get_or_insert(clock, first).stops.add((position, number))
}

// Makes a stop's latest time earlier by `gain`, along with each stop that has a better route by it.
fn Graph.tighten(edit self, start: Size, gain: Integer) {
  zero = Integer.from_int(0)
  var search = Search(self)
  search.offer(Visit { stop: start, side: :across, toward: none }, gain, zero)
  for _ in 0..@stops.size {
    if not search.advance(self, zero) { break }
  }

  for Visit { stop, side, toward } in search.visits {
    exit = if side != :across and toward is some(next) { @stop(next).exit } else { some(stop / 2) }
    @stop(stop).exit = exit
    @shift_slack(stop, search)
  }
}

// A stop's gain comes out of the slack of each step into it, and goes to each step out of it.
// Within a group, those cancel.
inline fn Graph.shift_slack(edit self, stop: Size, search: Search) {
  group = search.groups.get(stop) else panic("a stop that gains was visited")
  for side in Side.all {
    other = @beside(stop, side) else continue
    if search.groups.get(other) == group { continue }
    if edit @step(stop, side) is some(step) { step.slack = step.slack.sub(search.gain(group)) }
    if edit @step(other, side.opposite()) is some(step) {
      step.slack = step.slack.add(search.gain(group))
    }
  }
}

inline fn Graph.beside(self, stop: Size, side: Side) -> Size? {
  if side == :across { stop ^ 1 } else { @step(stop, side)?.stop }
}

// Returns the step into a stop from one side.
inline fn Graph.step(self, stop: Size, side: Side) -> edit Step? { @stop(stop).steps_in[Int(side)] }

fn Graph.stop(self, number: Int) -> edit Stop {
  @stops.get(number) else panic("stops are never removed")
}

fn Graph.hop(self, number: Int) -> Hop { @hops.get(number) else panic("hops are never removed") }
