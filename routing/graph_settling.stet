// Finds all of the best routes at once, for a batch that's slow to add a hop at a time.
//
// This is policy iteration. Each round works out every stop's time by its exit, and gives it a
// better exit if it can. A day takes a few dozen rounds, however long its routes are.

part of graph

// The latest time of each stop, once it's known.
type Times { by_stop: List<Integer?> }

fn Times.has(self, stop: Int) -> Bool { 0 <= stop < @by_stop.size and @by_stop[stop] is not none }

fn Times.at(self, stop: Int) -> read Integer {
  if not 0 <= stop < @by_stop.size { panic("each stop has a slot") }
  @by_stop[stop] else panic("times are found in order")
}

fn Times.set(edit self, stop: Int, take time: Integer) {
  if not 0 <= stop < @by_stop.size { panic("each stop has a slot") }
  @by_stop[stop] = time
}

// A step along a clock, from the stop `from` to the stop `to`. It comes in on this side of `to`.
type Walk { start: Event, from: Size, end: Position, to: Size, side: Side }

// Returns the graph with all of these hops, or none if they close a loop whose lag is negative.
pub fn Graph.with_all(take self, hops: [Hop]) -> Graph? {
  for hop in hops {
    @hops.push(hop)
    for event in [hop.from, hop.to] {
      @push_stop(Stop { exit: none }, event, @time_by(event, none))
    }
  }

  // Each round gets at least one more step of every best route right.
  walks = @walks()
  for _ in 0..=@stops.size {
    var times = try @times()
    if not @improve_exits(walks, edit times) {
      @set_slacks(walks, times)
      @renew_all_shortcuts()
      return self
    }
  }

  none
}

// Returns every walk between neighbors. Each starts where the next ends, so that a better time is
// passed along a whole clock in one round.
fn Graph.walks(self) -> List<Walk> {
  var walks = List<Walk>()
  for clock, timeline in @timelines {
    in_order = timeline.stops.iter().list()
    for (side, stops) in [(Side.later, in_order), (Side.earlier, in_order.reversed())] {
      for at in 1..stops.size {
        ((end, to), (position, from)) = (stops[at - 1], stops[at])
        walks.push(Walk { start: Event { clock, position }, from, end, to, side })
      }
    }
  }

  walks
}

// Returns none if the exits go around a loop. Each was an improvement, so its lag is negative.
fn Graph.times(self) -> Times? {
  var times = Times { by_stop: List.filled(@stops.size, none) }, waiting = List<Int>()
  for start in 0..@stops.size {
    // A stop has to wait for the one at the end of its exit.
    var stop = start
    for _ in 0..=@stops.size {
      if times.has(stop) { break }
      if waiting.size > @hops.size { return none }
      waiting.push(stop)
      stop = 2 * (@stop(stop).exit else break) + 1
    }

    for next in reverse waiting { times.set(next, @time_of(next, times)) }
    waiting.clear()
  }

  times
}

fn Graph.time_of(self, stop: Int, times: Times) -> Integer {
  event = if stop % 2 == 0 { @hop(stop / 2).from } else { @hop(stop / 2).to }
  exit = @stop(stop).exit else return @time_by(event, none)
  @scale.lag(event, @hop(exit).from.position).add(@time_across(exit, times))
}

// Returns the time that a hop's start has by way of the hop.
fn Graph.time_across(self, hop: Size, times: Times) -> Integer {
  less_a_hair(times.at(2 * hop + 1), @hop(hop))
}

fn Graph.time_along(self, walk: Walk, times: Times) -> Integer {
  @scale.lag(walk.start, walk.end).add(times.at(walk.to))
}

// Returns false if no stop has a better exit.
fn Graph.improve_exits(edit self, walks: [Walk], edit times: Times) -> Bool {
  var has_improved = false
  for hop in 0..@hops.size {
    if @try_exit(2 * hop, hop, @time_across(hop, times), edit times) { has_improved = true }
  }

  for walk in walks {
    exit = @stop(walk.to).exit
    if exit == @stop(walk.from).exit { continue }
    if @try_exit(walk.from, exit, @time_along(walk, times), edit times) { has_improved = true }
  }

  has_improved
}

fn Graph.try_exit(
  edit self,
  stop: Int,
  exit: Size?,
  take time: Integer,
  edit times: Times,
) -> Bool {
  if time.compare(times.at(stop)) >= 0 { return false }
  @stop(stop).exit = exit
  times.set(stop, time)
  true
}

fn Graph.set_slacks(edit self, walks: [Walk], times: Times) {
  for hop in 0..@hops.size {
    slack = @time_across(hop, times).sub(times.at(2 * hop))
    @stop(2 * hop + 1).steps_in[Int(Side.across)] = Step { stop: 2 * hop, slack }
  }

  for walk in walks {
    slack = @time_along(walk, times).sub(times.at(walk.from))
    @stop(walk.to).steps_in[Int(walk.side)] = Step { stop: walk.from, slack }
  }
}
