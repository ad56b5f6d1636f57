// Shortcuts along best routes, so that even the longest takes only a few dozen stages.
//
// When clocks wander, a best route keeps hopping to whichever went furthest, and can take thousands
// of hops. So a few hops have a *rank*, and each of those has a shortcut to the next on its route
// that ranks as high. As in a skip list, a changed exit spoils few of the shortcuts behind it.

part of graph

// Most hops have none, which is 0.
type Rank = u32

// One hop in this many has a rank.
const rank_spacing = 8

// Keeping a shortcut up to date doesn't pay unless it takes this many hops.
const fewest_hops = 6

// The last hop that a shortcut takes, and its lag. The graph keeps it under its first hop.
type Span { last: HopNumber, lag: Integer }

// Ranks only have to look random, since no answer depends on them.
fn rank(number: HopNumber) -> Rank {
  spread = u32.wrap(Int(number)) *% 0x9E37_79B1
  mixed = (spread ^ (spread >> 15)) *% 0x85EB_CA6B
  if mixed <= u32.max_value() / rank_spacing { mixed } else { 0 }
}

// Some or all of a best route, and the last hop that it takes.
type Onward { route: Route, last: HopNumber? }

// Returns the best route by an exit, up to any hop that ranks as high as `top`.
fn Graph.onward_by(self, exit: HopNumber?, top: Rank? = none) -> Onward {
  var route = Route(), next = exit, last: HopNumber? = none
  for _ in 0..=@hops.size {
    number = next else return Onward { route, last }
    if top is some(too_high) and rank(number) >= too_high { return Onward { route, last } }

    var end = number
    if rank(number) > 0 and @spans.get(number) is some(span) {
      end = span.last
      name = ShortcutName { first: number, is_mirrored: false }
      (from, to) = (@hop(number).from, @hop(end).to)
      route.push(:shortcut(Shortcut { name, from, to, lag: span.lag }))
    } else {
      route.push(:hop(@hop(number)))
    }

    (next, last) = (@exit_after(end), end)
  }

  panic("a best route takes no hop twice")
}

// Returns the route that a hop's shortcut would stand for, and the last hop of it.
fn Graph.within_shortcut(self, first: HopNumber) -> (Route, HopNumber) {
  rest = @onward_by(@exit_after(first), rank(first))
  ([Stage.hop(@hop(first))] + rest.route, rest.last else first)
}

// The shortcuts further along the hop's route have to be right already.
fn Graph.renew_shortcut(edit self, first: HopNumber) {
  if rank(first) == 0 { return }

  if not @is_worth_a_shortcut(first) {
    if @spans.swap_remove(first) is not none { @renewed.swap_remove(first) }
    return
  }

  (route, last) = @within_shortcut(first)
  @spans[first] = Span { last, lag: follow(@scale, @hop(first).from, route).lag }
  @renewed.add(first)
}

// This is far quicker than making one, which a day of short routes would often do for nothing.
fn Graph.is_worth_a_shortcut(self, first: HopNumber) -> Bool {
  var number = first
  for _ in 1..fewest_hops {
    number = @exit_after(number) else return false
    if rank(number) >= rank(first) { return false }
  }

  true
}

// A shortcut only takes others of lower rank, so those are made first.
fn Graph.renew_all_shortcuts(edit self) {
  numbers = List.filled_by(@hops.size, at => HopNumber(at))
  for first in numbers.sorted_by(number => rank(number)) { @renew_shortcut(first) }
}

// Returns the first hop of each shortcut that's new since the last call, with what it stands for.
// Each comes after any that it takes.
pub fn Graph.take_renewed(edit self) -> List<(HopNumber, Route)> {
  numbers = replace(edit @renewed, Set()).keys().sorted_by(number => rank(number))
  numbers.map(first => {
    (route, _) = @within_shortcut(first)
    (first, route)
  })
}

pub spec fn Graph.has_handed_out_shortcuts(self) -> Bool { @renewed.is_empty() }

// Returns the expanded route that the shortcut from this hop stands for.
pub fn Graph.expand_shortcut(self, first: HopNumber) -> Route {
  span = @spans.get(first) else panic("a route's shortcuts are the graph's present ones")
  var route = Route(), number = first
  for _ in 0..@hops.size {
    route.push(:hop(@hop(number)))
    if number == span.last { return route }
    number = @exit_after(number) else break
  }

  panic("a shortcut follows the best route")
}
