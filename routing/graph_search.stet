// Dijkstra's search, which goes backward along steps. It starts with a gain, spends it on slack,
// and visits each stop that it can reach with some left, most first.

part of graph

// Stops that are joined by steps with no slack are visited as one group, and share its gain.
type Search { gains: List<Integer>, visits: List<Visit>, groups: Marks, queue: Heap<Offer> }

// The stop is on this side of `toward`, which is next on the way to where the search started.
type Visit { stop: Size, side: Side, toward: Size? }

type Offer { visit: Visit, gain: Integer }

// Returns the route with the least lag between places on two clocks, if the total of its slack is
// less than `gain`.
pub fn Graph.route_between(self, from: Place, to: Place, gain: Integer) -> List<Hop>? {
  if gain.sign() <= 0 { return none }

  var search = Search(self)
  for next in to.neighbors {
    visit = Visit { stop: next.stop, side: next.side, toward: none }
    search.offer(visit, gain, @slack_from(next, to))
  }

  first_steps = from.neighbors.map(next => Step { stop: next.stop, slack: @slack_to(from, next) })
  var best: Size? = none, most_left = Integer.from_int(0)
  for _ in 0..@stops.size {
    if not search.advance(self, most_left) { break }
    for step in first_steps {
      group = search.groups.get(step.stop) else continue
      left = search.gain(group).sub(step.slack)
      if left.compare(most_left) > 0 { (best, most_left) = (step.stop, left) }
    }
  }

  var route = List<Hop>(), next: Size? = try best
  for visit in reverse search.visits {
    if visit.stop != next { continue }
    if visit.side == :across { route.push(@hop(visit.stop / 2)) }
    next = visit.toward
  }

  route
}

fn Search.new(graph: Graph) -> Search {
  Search { gains: [], visits: [], groups: Marks(graph.stops.size), queue: Heap() }
}

fn Search.gain(self, group: Int) -> read Integer {
  @gains.get(group) else panic("every group has a gain")
}

fn Search.has_visited(self, stop: Size) -> Bool { @groups.get(stop) is not none }

fn Search.offer(edit self, visit: Visit, gain: Integer, slack: Integer) {
  if slack.compare(gain) < 0 {
    @queue.push(Offer { visit, gain: gain.sub(slack) }, has_more_gain)
  }
}

fn has_more_gain(a: Offer, b: Offer) -> Bool { a.gain.compare(b.gain) > 0 }

// Visits the next group, or returns false if there's none whose gain is more than `least`.
fn Search.advance(edit self, graph: Graph, least: Integer) -> Bool {
  Offer { visit: first, gain } = @best_offer() else return false
  if gain.compare(least) <= 0 { return false }

  // A step that has slack waits until the group is whole, since most turn out to be inside it.
  var waiting = List<Visit>()
  start = @visits.size
  @record(first)
  for at in start..graph.stops.size {
    stop = @visits.get(at)?.stop else break
    for side in Side.all {
      step = graph.step(stop, side) else continue
      if @has_visited(step.stop) { continue }
      visit = Visit { stop: step.stop, side, toward: stop }
      if step.slack.is_zero() { @record(visit) } else { waiting.push(visit) }
    }
  }

  for visit in waiting {
    if not @has_visited(visit.stop)
        and visit.toward is some(stop)
        and graph.step(stop, visit.side) is some(step) {
      @offer(visit, gain, step.slack)
    }
  }

  @gains.push(gain)
  true
}

inline fn Search.record(edit self, visit: Visit) {
  @groups.set(visit.stop, @gains.size)
  @visits.push(visit)
}

fn Search.best_offer(edit self) -> Offer? {
  while @queue.pop(has_more_gain) is some(offer) {
    if not @has_visited(offer.visit.stop) { return offer }
  }

  none
}
