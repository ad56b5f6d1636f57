// Dijkstra's search, which goes backward along steps. It starts with a gain, spends it on slack,
// and visits each stop that it can reach with some left, most first.

part of graph

// Stops that are joined by steps with no slack are visited as one group, and share its gain. A
// stop's mark is the number of its visit.
pub type Search { groups: List<Group>, visits: List<Visit>, marks: Marks, queue: Heap<Offer> }

// A group has the visits from `start` up to `end`.
type Group { start: Size, end: Size, gain: Integer }

// The stop is on this side of the one in visit number `toward`, which is next on the way to where
// the search started.
type Visit { stop: StopNumber, side: Side, toward: Size? }

type Offer { visit: Visit, gain: Integer }

// A route, and its lag less any credit for where it ends.
pub data Found { route: Route, cost: Integer }

// Returns the route with the least lag between places on two clocks, if the total of its slack is
// less than `gain`.
pub fn Graph.route_between(self, from: Place, to: Place, gain: Integer) -> Route? {
  if gain.sign() <= 0 { return none }

  var search = Search(self)
  search.start_at(self, to, gain)
  (route, _) = try search.most_gainful(self, from)
  route
}

// Starts a search for routes that end at any of these events, each of which has its own credit.
pub fn Graph.search_to(self, ends: [(Event, Integer)]) -> Search {
  var search = Search(self)
  for (event, credit) in ends {
    end = @place(event)
    search.start_at(self, end, @scale.horizon.add(end.time).add(credit))
  }

  search
}

// Returns the cheapest route from an event on another clock, in a search that `search_to` started.
// Each call goes on from where the last got to.
pub fn Search.cheapest_from(edit self, graph: Graph, event: Event) -> Found? {
  from = graph.place(event)
  (route, left) = try @most_gainful(graph, from)
  Found { route, cost: graph.scale.horizon.add(from.time).sub(left) }
}

fn Search.start_at(edit self, graph: Graph, end: Place, gain: Integer) {
  for next in end.neighbors {
    visit = Visit { stop: next.stop, side: next.side, toward: none }
    @offer(visit, gain, graph.slack_from(next, end))
  }
}

// Returns the route from a place that leaves the most gain, and that gain.
fn Search.most_gainful(edit self, graph: Graph, from: Place) -> (Route, Integer)? {
  first_steps =
    from.neighbors.map(next => Step { stop: next.stop, slack: graph.slack_to(from, next) })
  var best: Size? = none, most_left = Integer.from_int(0)
  for _ in 0..=graph.stops.size {
    for step in first_steps {
      number = @marks.get(step.stop) else continue
      left = @gain_at(number).sub(step.slack)
      if left.compare(most_left) > 0 { (best, most_left) = (number, left) }
    }

    if not @advance(graph, most_left) { break }
  }

  var route = Route(), next: Size? = try best
  for _ in 0..@visits.size {
    Visit { stop, side, toward } = @visit(next else break)
    if side == :across { route.push(:hop(graph.hop(stop.hop_number()))) }
    next = toward
  }

  (route, most_left)
}

fn Search.new(graph: Graph) -> Search {
  Search { groups: [], visits: [], marks: Marks(graph.stops.size), queue: Heap() }
}

fn Search.gain_at(self, visit: Size) -> read Integer {
  group = @groups.get(@groups.partition_point(earlier => earlier.end <= visit))
    else panic("every visit is in a group")
  group.gain
}

fn Search.visit(self, number: Int) -> Visit {
  @visits.get(number) else panic("visits are never removed")
}

fn Search.has_visited(self, stop: StopNumber) -> Bool { @marks.get(stop) is not none }

fn Search.offer(edit self, visit: Visit, gain: Integer, slack: Integer) {
  if slack.compare(gain) < 0 {
    @queue.push(Offer { visit, gain: gain.sub(slack) }, has_more_gain)
  }
}

fn has_more_gain(a: Offer, b: Offer) -> Bool { a.gain.compare(b.gain) > 0 }

// Visits the next group, or returns false if there's none whose gain is more than `least`.
fn Search.advance(edit self, graph: Graph, least: Integer) -> Bool {
  Offer { visit: first, gain } = @best_offer(least) else return false

  // A step that has slack waits until the group is whole, since most turn out to be inside it.
  var waiting = List<Visit>()
  start = @visits.size
  @record(first)
  for at in start..graph.stops.size {
    stop = @visits.get(at)?.stop else break
    for side in Side.all {
      step = graph.step(stop, side) else continue
      if @has_visited(step.stop) { continue }
      visit = Visit { stop: step.stop, side, toward: at }
      if step.slack.is_zero() { @record(visit) } else { waiting.push(visit) }
    }
  }

  for visit in waiting {
    if not @has_visited(visit.stop)
        and visit.toward is some(at)
        and graph.step(@visit(at).stop, visit.side) is some(step) {
      @offer(visit, gain, step.slack)
    }
  }

  @groups.push(Group { start, end: @visits.size, gain })
  true
}

inline fn Search.record(edit self, visit: Visit) {
  @marks.set(visit.stop, @visits.size)
  @visits.push(visit)
}

fn Search.best_offer(edit self, least: Integer) -> Offer? {
  for _ in 0..@queue.size {
    if (try @queue.peek()).gain.compare(least) <= 0 { break }
    offer = try @queue.pop(has_more_gain)
    if not @has_visited(offer.visit.stop) { return offer }
  }

  none
}
