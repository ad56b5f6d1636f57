// A plain model of any relation, however it was chained, tightened or intersected.
//
// It has no curves, and drops nothing. It keeps every *route* of messages from one clock to the
// other, and tries each for every question. A route is a few points that the target was below.
// Since a message says less the further one goes from it, the target was also below the line
// between any two of a route's points. So a tighter limit changes no route.

import drift { Message }
import ./ratio { Ratio }

pub data Speeds { slowest: Ratio, fastest: Ratio }

type Point { x: Ratio, y: Ratio }
type Route { messages: List<Message>, points: List<Point> }

// `there` has the routes from the source to the target, and `back` has the others.
pub type Model { source: Text, speeds: Speeds, there: List<Route>, back: List<Route> }

pub fn Speeds.reversed(self) -> Speeds {
  Speeds { slowest: Ratio(1).over(@fastest), fastest: Ratio(1).over(@slowest) }
}

// Returns how far the target can have got when the source is at x.
fn Speeds.furthest(self, points: [Point], x: Ratio) -> Ratio {
  var heights = List<Ratio>()
  for p in points {
    ticks = x.minus(p.x)
    heights.push(p.y.plus(ticks.times(@slowest).max(ticks.times(@fastest))))
    for q in points {
      if p.x.is_below(x) and x.is_below(q.x) {
        heights.push(p.y.plus(q.y.minus(p.y).times(ticks.over(q.x.minus(p.x)))))
      }
    }
  }

  lowest(heights) else never
}

// Returns how far the source must have got when the target is at y. That's the same question, with
// the clocks swapped and time running backward.
fn Speeds.nearest(self, points: [Point], y: Ratio) -> Ratio {
  mirrored = points.map(p => Point { x: p.y.negated(), y: p.x.negated() })
  @reversed().furthest(mirrored, y.negated()).negated()
}

fn lowest(ratios: [Ratio]) -> Ratio? {
  var least = try ratios.first()
  for ratio in ratios { least = least.min(ratio) }
  least
}

// Returns each route that goes on by one of the next.
fn joined(routes: [Route], speeds: Speeds, onward: [Route], next_speeds: Speeds) -> List<Route> {
  routes.flat_map(first => onward.map(next => {
    pushed = first.points.map(p => Point { x: p.x, y: next_speeds.furthest(next.points, p.y) })
    pulled = next.points.map(p => Point { x: speeds.nearest(first.points, p.x), y: p.y })
    Route { messages: first.messages + next.messages, points: pushed + pulled }
  }))
}

pub fn Model.new(source: Str, speeds: Speeds) -> Model {
  Model { source, speeds, there: [], back: [] }
}

pub fn Model.add(edit self, message: Message) {
  point = Point { x: Ratio(message.sent), y: Ratio(message.received + 1) }
  route = Route { messages: [message], points: [point] }
  if message.sender == @source { @there.push(route) } else { @back.push(route) }
}

// `next` starts at this model's target.
pub fn Model.chain(self, next: Model) -> Model {
  Model {
    source: @source,
    speeds: Speeds {
      slowest: @speeds.slowest.times(next.speeds.slowest),
      fastest: @speeds.fastest.times(next.speeds.fastest),
    },
    there: joined(@there, @speeds, next.there, next.speeds),
    back: joined(next.back, next.speeds.reversed(), @back, @speeds.reversed()),
  }
}

// `other` has the same source. Returns none if no speed suits both.
pub fn Model.intersect(self, other: Model) -> Model? {
  slowest = @speeds.slowest.max(other.speeds.slowest)
  fastest = @speeds.fastest.min(other.speeds.fastest)
  if fastest.is_below(slowest) { return none }
  speeds = Speeds { slowest, fastest }
  Model { source: @source, speeds, there: @there + other.there, back: @back + other.back }
}

pub fn Model.latest(self, reading: Int) -> Int? {
  ends = @there.map(route => @speeds.furthest(route.points, Ratio(reading + 1)))
  lowest(ends).map(end => end.ceiling() - 1)
}

pub fn Model.earliest(self, reading: Int) -> Int? {
  @back.map(route => @speeds.reversed().nearest(route.points, Ratio(reading)).floor()).max()
}

// Returns the messages of each round trip that would end before it began, from either clock.
pub fn Model.impossible_loops(self) -> List<List<Message>> {
  var loops = List<List<Message>>()
  for out in @there {
    for home in @back {
      if out.outruns(home, @speeds.reversed()) or home.outruns(out, @speeds) {
        loops.extend([out.messages + home.messages, home.messages + out.messages])
      }
    }
  }

  loops
}

fn Route.outruns(self, opposite: Route, its_speeds: Speeds) -> Bool {
  @points.any(p => not p.x.is_below(its_speeds.furthest(opposite.points, p.y)))
}
