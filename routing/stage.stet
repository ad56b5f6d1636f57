// Routes as the search sees them.
//
// A *route* from one event to another walks along clocks, forward or back, and takes hops between
// them. Its *lag* is the most by which it lets the first event come after the second.

import big { Integer }
import ./hop { Event, Hop }
import ./numbering { HopNumber }
import ./scale { Scale }

// The walks are left out. A route is *expanded* if it has no shortcuts, and takes no hop twice.
pub type Route = List<Stage>

pub type Stage = hop(Hop) | shortcut(Shortcut)

// Stands for several hops of a route, and the walks between them.
pub data Shortcut { name: ShortcutName, from: Event, to: Event, lag: Integer }

// The number of the shortcut's first hop, in the graph that has it.
pub data ShortcutName { first: HopNumber, is_mirrored: Bool }

// Returns the hop that a stage of an expanded route is.
pub fn Stage.as_hop(self) -> Hop {
  :hop(hop) = self else panic("an expanded route has no shortcuts")
  hop
}

// Returns the same route, with time and every clock running backward.
pub fn mirrored(take route: Route) -> Route {
  route.reverse()
  for edit stage in route { stage = stage.mirrored() }
  route
}

fn Stage.mirrored(take self) -> Stage {
  match take self {
    :hop(hop) => :hop(hop.mirrored())
    :shortcut(Shortcut { name, from, to, lag }) => :shortcut(Shortcut {
      name: ShortcutName { ..name, is_mirrored: not name.is_mirrored },
      from: to.mirrored(),
      to: from.mirrored(),
      lag,
    })
  }
}

// The event at the end of a route's last stage, and the lag up to there.
pub data Arrival { end: Event, lag: Integer }

pub fn follow(scale: Scale, start: Event, route: [Stage]) -> Arrival {
  var lag = Integer.from_int(0), end = start
  for stage in route {
    (lag, end) = match stage {
      :hop(hop) => (less_a_hair(lag.add(scale.lag(end, hop.from.position)), hop), hop.to)
      :shortcut(by) => (lag.add(scale.lag(end, by.from.position)).add(by.lag), by.to)
    }
  }

  Arrival { end, lag }
}

pub fn less_a_hair(time: Integer, hop: Hop) -> Integer { time.sub(Integer.from_i128(hop.hair)) }

// Takes two expanded routes.
pub fn share_a_hop(one: [Stage], another: [Stage]) -> Bool {
  hops = Set.of(one.map(stage => stage.as_hop()))
  another.any(stage => hops.has(stage.as_hop()))
}

// Takes one expanded route and then another. If they share a hop, this leaves out the loop from it
// back to itself, which only adds lag.
pub fn without_loop(take route: Route) -> Route {
  var last_places = Map<Hop, Size>(), start: Size = 0, end: Size = 0
  for at, stage in reverse route {
    again = last_places.get_or_insert(stage.as_hop(), at)
    if at < again { (start, end) = (at, again) }
  }

  if start < end <= route.size { route.remove_range(start, end) }
  route
}
