// Dijkstra's search, which goes backward along steps. It starts with a gain, spends it on slack,
// and visits each stop that it can reach with some left, most first.

part of graph

// Stops that are joined by steps with no slack are visited as one group, and share its gain.
type Search { gains: List<Integer>, visits: Map<Int, Visit>, queue: Heap<Offer> }

// `toward` is the next stop on the way to the search's start.
type Visit { group: Int, toward: Int?, is_across: Bool }

type Offer { stop: Int, toward: Int?, is_across: Bool, gain: Integer }

// Returns the route with the least lag between places on two clocks, if the total of its slack is
// less than `gain`.
pub fn Graph.route_between(self, from: Place, to: Place, gain: Integer) -> List<Hop>? {
  var search = Search()
  for neighbor in to.neighbors {
    search.offer(neighbor.stop, none, gain.sub(@slack_from(neighbor, to)))
  }

  first_steps = from.neighbors.map(next => Step { stop: next.stop, slack: @slack_to(from, next) })
  var best: Int? = none, most_left = Integer.from_int(0)
  for _ in 0..@stops.size {
    if not search.advance(self, most_left) { break }
    for step in first_steps {
      visit = search.visits.get(step.stop) else continue
      left = search.gain(visit).sub(step.slack)
      if left.compare(most_left) > 0 { (best, most_left) = (step.stop, left) }
    }
  }

  var route = List<Hop>(), stop = try best
  for _ in 0..search.visits.size {
    visit = search.visits.get(stop) else break
    if visit.is_across { route.push(@hop(stop / 2)) }
    stop = visit.toward else return route
  }

  panic("each visit leads to an earlier one")
}

fn has_more_gain(a: Offer, b: Offer) -> Bool { a.gain.compare(b.gain) > 0 }

fn Search.new() -> Search { Search { gains: [], visits: Map(), queue: Heap() } }

fn Search.offer(edit self, stop: Int, toward: Int?, take gain: Integer, is_across: Bool = false) {
  if gain.sign() > 0 {
    @queue.push(Offer { stop, toward, is_across, gain }, has_more_gain)
  }
}

fn Search.gain(self, visit: Visit) -> read Integer {
  @gains.get(visit.group) else panic("every group has a gain")
}

// Visits the next group, or returns false if there's none whose gain is more than `least`.
fn Search.advance(edit self, graph: Graph, least: Integer) -> Bool {
  best = @best_offer() else return false
  if best.gain.compare(least) <= 0 { return false }

  (first, group) = (@visits.size, @gains.size)
  @visits[best.stop] = Visit { group, toward: best.toward, is_across: best.is_across }
  for at in first..graph.stops.size {
    if at >= @visits.size { break }
    stop = @visits.key_at(at)
    for side in Side.all {
      step = graph.stop(stop).steps_in[Int(side)] else continue
      if step.slack.is_zero() and not @visits.has(step.stop) {
        @visits[step.stop] = Visit { group, toward: stop, is_across: side == :across }
      }
    }
  }

  for at in first..@visits.size {
    stop = @visits.key_at(at)
    for side in Side.all {
      step = graph.stop(stop).steps_in[Int(side)] else continue
      if not @visits.has(step.stop) and step.slack.compare(best.gain) < 0 {
        @offer(step.stop, stop, best.gain.sub(step.slack), side == :across)
      }
    }
  }

  @gains.push(best.gain)
  true
}

fn Search.best_offer(edit self) -> Offer? {
  while @queue.pop(has_more_gain) is some(offer) {
    if not @visits.has(offer.stop) { return offer }
  }

  none
}
