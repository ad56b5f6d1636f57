// The latest time at which each event can have happened, by the reference clock.
//
// An event's latest time is given by its best route to the reference, which the graph keeps for
// both ends of every hop. Those are its *stops*. stage.stet says what routes and lags are.
//
// A walk forward has a negative lag, but a step's *slack* is never negative. That's how much worse
// the step is than the best route from where it starts, so Dijkstra's search works on slacks.

part graph_search, graph_settling, graph_shortcuts

import big { Integer }
import sorted { SortedSet }
import ../limit { Limit }
import ./hop { Event, Hop, Position, reference_clock }
import ./marks { Marks }
import ./numbering { HopNumber, StopNumber }
import ./scale { Scale, refined }
import ./stage { Arrival, Route, Shortcut, ShortcutName, Stage, follow, less_a_hair }

// The hops and the stops are in the order that numbering.stet gives them.
pub type Graph {
  pub readonly scale: Scale,
  timelines: Map<Int, Timeline>,
  hops: List<Hop>,
  stops: List<Stop>,
  spans: Map<HopNumber, Span> = Map(),
  renewed: Set<HopNumber> = Set(),  // The spans that have changed since they were last handed out.
}

// A clock's stops, by position and then by number. One position, the origin, has a given latest
// time. On any clock but the reference that's past the horizon, so that it only counts until
// there's a real route. Clocks that have none still get times that agree with each other, and so
// slacks.
type Timeline { stops: SortedSet<(Position, StopNumber)>, origin: Position, origin_time: Integer }

// The best route leaves the stop's clock by the hop `exit`, or else ends at the clock's origin.
type Stop { exit: HopNumber?, steps_in: [Step?; 3] = [none, none, none] }

// A step between this stop and the one that's named.
type Step { stop: StopNumber, slack: Integer }

// Where a step comes from. Only the end of a hop has one from across it.
type Side = earlier | later | across

fn Side.opposite(self) -> Side {
  match self {
    :earlier => :later
    :later => :earlier
    :across => :across
  }
}

// Any event, with its latest time and the stops that are next to it.
pub type Place {
  event: Event,
  pub readonly time: Integer,
  exit: HopNumber?,
  neighbors: List<Neighbor>,
}

type Neighbor { side: Side, stop: StopNumber, event: Event, time: Integer }

pub fn Graph.new(take scale: Scale) -> Graph {
  reference = Timeline { stops: SortedSet(), origin: 0, origin_time: Integer.from_int(0) }
  Graph { scale, timelines: Map.of_pairs([(reference_clock, reference)]), hops: [], stops: [] }
}

// Takes the next clock's limit, which may need a finer scale. The best routes stay the same.
pub fn Graph.admit(edit self, limit: Limit) {
  fineness = @scale.admit(limit)
  if fineness == Integer.from_int(1) { return }

  for _, edit timeline in @timelines {
    timeline.origin_time = refined(timeline.origin_time, fineness)
  }

  for _, edit span in @spans { span.lag = refined(span.lag, fineness) }
  for edit stop in @stops {
    for edit step in stop.steps_in {
      if edit step is some(known) { known.slack = refined(known.slack, fineness) }
    }
  }
}

pub fn Graph.hop_count(self) -> Size { @hops.size }

// Returns how many stops the hop moved earlier. It mustn't close a loop whose lag is negative.
pub fn Graph.add(edit self, hop: Hop) -> ignorable Size {
  (from, to) = (@place(hop.from), @place(hop.to))
  number = HopNumber(@hops.size)
  @hops.push(hop)
  @insert(from)
  @insert(to)
  @renew_shortcut(number)

  slack = less_a_hair(to.time, hop).sub(from.time)
  @set_step(number.end(), :across, Step { stop: number.start(), slack })
  if slack.sign() < 0 { @tighten(number.start(), slack.neg()) } else { 0 }
}

pub fn Graph.place(self, event: Event) -> Place {
  var place = Place { event, time: @time_by(event, none), exit: none, neighbors: [] }
  timeline = @timelines.get(event.clock) else return place

  key = (event.position, @next_stop())
  var before = timeline.stops.iter().at_most(key).descending()
  var after = timeline.stops.iter().greater_than(key)
  for (side, entry) in [(Side.earlier, before.next()), (Side.later, after.next())] {
    (position, stop) = entry else continue
    beside = Event { ..event, position }
    exit = @stop(stop).exit
    neighbor = Neighbor { side, stop, event: beside, time: @time_by(beside, exit) }
    time = @scale.lag(event, position).add(neighbor.time)
    if time.compare(place.time) < 0 { (place.time, place.exit) = (time, exit) }
    place.neighbors.push(neighbor)
  }

  place
}

// Returns the best route from a place.
pub fn Graph.route_from(self, place: Place) -> Route { @onward_by(place.exit).route }

fn Graph.exit_after(self, number: HopNumber) -> HopNumber? { @stop(number.end()).exit }

// Returns the latest time that an event has by one exit. Times aren't stored, so that a message can
// move a long history earlier without any arithmetic on the stops that move together.
fn Graph.time_by(self, event: Event, exit: HopNumber?) -> Integer {
  Arrival { end, lag } = follow(@scale, event, @onward_by(exit).route)
  timeline = @timelines.get(end.clock) else return @scale.horizon.mul_int(2)
  lag.add(@scale.lag(end, timeline.origin)).add(timeline.origin_time)
}

fn Graph.slack_to(self, place: Place, neighbor: Neighbor) -> Integer {
  @scale.lag(place.event, neighbor.event.position).add(neighbor.time).sub(place.time)
}

fn Graph.slack_from(self, neighbor: Neighbor, place: Place) -> Integer {
  @scale.lag(neighbor.event, place.event.position).add(place.time).sub(neighbor.time)
}

// Makes a stop of a place, which changes no latest time.
fn Graph.insert(edit self, place: Place) {
  number = @next_stop()
  var stop = Stop { exit: place.exit }
  for neighbor in place.neighbors {
    inward = Step { stop: neighbor.stop, slack: @slack_from(neighbor, place) }
    outward = Step { stop: number, slack: @slack_to(place, neighbor) }
    stop.steps_in[Int(neighbor.side)] = inward
    @set_step(neighbor.stop, neighbor.side.opposite(), outward)
  }

  @push_stop(stop, place.event, place.time)
}

// The time is only used if this is the clock's first stop, which becomes its origin.
fn Graph.push_stop(edit self, take stop: Stop, event: Event, time: Integer) {
  stop_number = @next_stop()
  first = Timeline { stops: SortedSet(), origin: event.position, origin_time: time }
  _ = @timelines.get_or_insert(event.clock, first).stops.add((event.position, stop_number))
  @stops.push(stop)
}

// Makes a stop's latest time earlier by `gain`, along with each stop that has a better route by it.
// Returns how many those are.
fn Graph.tighten(edit self, start: StopNumber, gain: Integer) -> Size {
  zero = Integer.from_int(0)
  var search = Search(self)
  search.offer(Visit { stop: start, side: :across, toward: none }, gain, zero)
  for _ in 0..@stops.size {
    if not search.advance(self, zero) { break }
  }

  var turns = List<Turn>()
  turns.reserve(search.visits.size)
  for group in search.groups {
    for at in group.start..group.end {
      visit = search.visit(at)
      turns.push(@turn(visit, turns))
      @shift_slack(visit.stop, group, search)
    }
  }

  search.visits.size
}

// A visited stop's exit, and the highest rank on its route up to the first exit that changed. A
// shortcut from a lower rank ends before that, and so is still right.
type Turn { exit: HopNumber?, highest: Rank }

// Points a stop toward where the search started, given the turns of the visits before it.
inline fn Graph.turn(edit self, visit: Visit, earlier: [Turn]) -> Turn {
  number = visit.stop.hop_number()
  var turn = Turn { exit: number, highest: 0 }
  if visit.toward is some(next) {
    turn = earlier.get(next) else panic("a visit is toward an earlier one")
    if visit.side == :across {
      turn = Turn { exit: number, highest: max(turn.highest, rank(number)) }
    }
  }

  if replace(edit @stop(visit.stop).exit, turn.exit) != turn.exit { turn.highest = 0 }
  if visit.stop.is_end() and turn.highest < rank(number) { @renew_shortcut(number) }
  turn
}

// A stop's gain comes out of the slack of each step into it, and goes to each step out of it.
// Within a group, those cancel.
inline fn Graph.shift_slack(edit self, stop: StopNumber, group: Group, search: Search) {
  for side in Side.all {
    other = @beside(stop, side) else continue
    if search.marks.get(other) is some(at) and group.start <= at < group.end { continue }
    if edit @step(stop, side) is some(step) { step.slack = step.slack.sub(group.gain) }
    if edit @step(other, side.opposite()) is some(step) { step.slack = step.slack.add(group.gain) }
  }
}

inline fn Graph.beside(self, stop: StopNumber, side: Side) -> StopNumber? {
  if side == :across { stop.across() } else { @step(stop, side)?.stop }
}

// Returns the step into a stop from one side.
inline fn Graph.step(self, stop: StopNumber, side: Side) -> edit Step? {
  @stop(stop).steps_in[Int(side)]
}

inline fn Graph.set_step(edit self, stop: StopNumber, side: Side, take step: Step) {
  @stop(stop).steps_in[Int(side)] = step
}

fn Graph.stop(self, number: StopNumber) -> edit Stop {
  @stops.get(Int(number)) else panic("stops are never removed")
}

fn Graph.hop(self, number: HopNumber) -> Hop {
  @hops.get(Int(number)) else panic("hops are never removed")
}

// Every stop that the graph has is below this.
fn Graph.next_stop(self) -> StopNumber { StopNumber(@stops.size) }
