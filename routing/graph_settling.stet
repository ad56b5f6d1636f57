// Finds all of the best routes at once, for a batch that's slow to add a hop at a time.
//
// This is policy iteration. Each round works out every stop's time by its exit, and gives it a
// better exit if it can. A day takes a few dozen rounds, however long its routes are. If many
// routes nearly tie it takes a few hundred, but few stops move in most of those.

part of graph

// Each stop's latest time so far, and whether that has changed since the steps into it were tried.
type Times { by_stop: List<Integer>, has_moved: List<Bool> }

fn Times.at(self, stop: StopNumber) -> read Integer {
  @by_stop.get(Int(stop)) else panic("each stop has a time")
}

fn Times.set(edit self, stop: StopNumber, take time: Integer) {
  edit known = @by_stop.get(Int(stop)) else panic("each stop has a time")
  known = time
  flag(edit @has_moved, stop)
}

fn is_flagged(flags: [Bool], stop: StopNumber) -> Bool {
  flags.get(Int(stop)) else panic("each stop has a flag")
}

fn flag(edit flags: [Bool], stop: StopNumber) {
  edit flagged = flags.get(Int(stop)) else panic("each stop has a flag")
  flagged = true
}

// A step along a clock, from the stop `from` to the stop `to`. It comes in on this side of `to`.
type Walk { start: Event, from: StopNumber, end: Position, to: StopNumber, side: Side }

// Returns the graph with all of these hops, or none if they close a loop whose lag is negative.
pub fn Graph.settled_with(take self, hops: [Hop]) -> Graph? {
  for hop in hops {
    @hops.push(hop)
    for event in [hop.from, hop.to] {
      @push_stop(Stop { exit: none }, event, @time_by(event, none))
    }
  }

  // Each round gets at least one more step of every best route right.
  walks = @walks()
  var times = Times {
    by_stop: List.filled(@stops.size, Integer.from_int(0)),
    has_moved: List.filled(@stops.size, true),
  }

  for _ in 0..=@stops.size {
    if not @follow_exits(edit times) { return none }
    @improve_exits(walks, edit times)
    if not times.has_moved.has(true) {
      @set_slacks(walks, times)
      @renew_all_shortcuts()
      return self
    }
  }

  none
}

// Returns every walk between neighbors. Each starts where the next ends, so that a better time is
// passed along a whole clock in one round.
fn Graph.walks(self) -> List<Walk> {
  var walks = List<Walk>()
  for clock, timeline in @timelines {
    var rest = timeline.stops.iter()
    in_order =
      List.filled_by(timeline.stops.size(), _ => rest.next() else panic("a set has its size"))
    for (side, stops) in [(Side.later, in_order), (Side.earlier, in_order.reversed())] {
      for at in 1..stops.size {
        ((end, to), (position, from)) = (stops[at - 1], stops[at])
        walks.push(Walk { start: Event { clock, position }, from, end, to, side })
      }
    }
  }

  walks
}

// Works out the time of each stop whose route has changed. Returns false if the exits go around a
// loop. Each was an improvement, so its lag is negative.
fn Graph.follow_exits(self, edit times: Times) -> Bool {
  var is_done = List.filled(@stops.size, false), waiting = List<StopNumber>()
  for start in 0..@next_stop() {
    // A stop has to wait for the one at the end of its exit.
    var stop = start
    for _ in 0..=@stops.size {
      if is_flagged(is_done, stop) { break }
      if waiting.size > @hops.size { return false }
      waiting.push(stop)
      stop = (@stop(stop).exit else break).end()
    }

    var has_moved = is_flagged(times.has_moved, stop)
    for next in reverse waiting {
      has_moved = has_moved or is_flagged(times.has_moved, next)
      if has_moved { times.set(next, @time_of(next, times)) }
      flag(edit is_done, next)
    }

    waiting.clear()
  }

  true
}

fn Graph.time_of(self, stop: StopNumber, times: Times) -> Integer {
  hop = @hop(stop.hop_number())
  event = if stop.is_end() { hop.to } else { hop.from }
  exit = @stop(stop).exit else return @time_by(event, none)
  @scale.lag(event, @hop(exit).from.position).add(@time_across(exit, times))
}

// Returns the time that a hop's start has by way of the hop.
fn Graph.time_across(self, number: HopNumber, times: Times) -> Integer {
  less_a_hair(times.at(number.end()), @hop(number))
}

fn Graph.time_along(self, walk: Walk, times: Times) -> Integer {
  @scale.lag(walk.start, walk.end).add(times.at(walk.to))
}

// Tries each step into a stop that has moved. Afterward, those that have moved have a new exit.
fn Graph.improve_exits(edit self, walks: [Walk], edit times: Times) {
  had_moved = replace(edit times.has_moved, List.filled(@stops.size, false))
  for at in 0..@hops.size {
    number = HopNumber(at)
    if is_flagged(had_moved, number.end()) {
      @try_exit(number.start(), number, @time_across(number, times), edit times)
    }
  }

  for walk in walks {
    if not is_flagged(had_moved, walk.to) and not is_flagged(times.has_moved, walk.to) { continue }
    exit = @stop(walk.to).exit
    if exit != @stop(walk.from).exit {
      @try_exit(walk.from, exit, @time_along(walk, times), edit times)
    }
  }
}

fn Graph.try_exit(
  edit self,
  stop: StopNumber,
  exit: HopNumber?,
  take time: Integer,
  edit times: Times,
) {
  if time.compare(times.at(stop)) >= 0 { return }
  @stop(stop).exit = exit
  times.set(stop, time)
}

fn Graph.set_slacks(edit self, walks: [Walk], times: Times) {
  for at in 0..@hops.size {
    number = HopNumber(at)
    slack = @time_across(number, times).sub(times.at(number.start()))
    @set_step(number.end(), :across, Step { stop: number.start(), slack })
  }

  for walk in walks {
    slack = @time_along(walk, times).sub(times.at(walk.from))
    @set_step(walk.to, walk.side, Step { stop: walk.from, slack })
  }
}
