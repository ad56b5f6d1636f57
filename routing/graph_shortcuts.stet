// Shortcuts along best routes, so that even the longest takes only a few dozen stages.
//
// When clocks wander, a best route keeps hopping to whichever went furthest, and can take thousands
// of hops. So a few hops have a *rank*, and each of those has a shortcut to the next on its route
// that ranks as high. As in a skip list, a changed exit spoils few of the shortcuts behind it.

part of graph

// Most hops have none, which is 0.
type Rank = u32

// One hop in this many has a rank.
const rank_spacing = 8

// Keeping a shortcut up to date doesn't pay unless it takes this many hops.
const fewest_hops = 6

// The last hop that a shortcut takes, and its lag. The graph keeps it under its first hop.
type Span { last: Size, lag: Integer }

// Ranks only have to look random, since no answer depends on them.
fn rank(hop: Size) -> Rank {
  spread = u32.wrap(hop) *% 0x9E37_79B1
  mixed = (spread ^ (spread >> 15)) *% 0x85EB_CA6B
  if mixed <= u32.max_value() / rank_spacing { mixed } else { 0 }
}

// Returns the best route by an exit, up to any hop that ranks as high as `top`, and its last hop.
fn Graph.stages_by(self, exit: Size?, top: Rank? = none) -> (Route, Size?) {
  var route = Route(), next = exit, last: Size? = none
  for _ in 0..=@hops.size {
    number = next else return (route, last)
    if top is some(too_high) and rank(number) >= too_high { return (route, last) }

    var end = number
    if rank(number) > 0 and @spans.get(number) is some(span) {
      end = span.last
      name = ShortcutName { hop: number, is_mirrored: false }
      (from, to) = (@hop(number).from, @hop(end).to)
      route.push(:shortcut(Shortcut { name, from, to, lag: span.lag }))
    } else {
      route.push(:hop(@hop(number)))
    }

    (next, last) = (@exit_after(end), end)
  }

  panic("a best route takes no hop twice")
}

// Returns the stages that a hop's shortcut would stand for, and the last hop of them.
fn Graph.stages_within(self, hop: Size) -> (Route, Size) {
  (rest, last) = @stages_by(@exit_after(hop), rank(hop))
  ([Stage.hop(@hop(hop))] + rest, last else hop)
}

// The shortcuts further along the hop's route have to be right already.
fn Graph.renew_shortcut(edit self, hop: Size) {
  if rank(hop) == 0 { return }

  if not @is_worth_a_shortcut(hop) {
    if @spans.swap_remove(hop) is not none { @renewed.swap_remove(hop) }
    return
  }

  (route, last) = @stages_within(hop)
  @spans[hop] = Span { last, lag: follow(@scale, @hop(hop).from, route).lag }
  @renewed.add(hop)
}

// This is far quicker than making one, which a day of short routes would often do for nothing.
fn Graph.is_worth_a_shortcut(self, first: Size) -> Bool {
  var hop = first
  for _ in 1..fewest_hops {
    hop = @exit_after(hop) else return false
    if rank(hop) >= rank(first) { return false }
  }

  true
}

// A shortcut only takes others of lower rank, so those are made first.
fn Graph.renew_all_shortcuts(edit self) {
  for hop in List.filled_by(@hops.size, hop => Size(hop)).sorted_by(hop => rank(hop)) {
    @renew_shortcut(hop)
  }
}

// Returns the first hop of each shortcut that's new since the last call, with what it stands for.
// Each comes after any that it takes.
pub fn Graph.take_renewed(edit self) -> List<(Size, Route)> {
  hops = replace(edit @renewed, Set()).keys().sorted_by(hop => rank(hop))
  hops.map(hop => (hop, @stages_within(hop).0))
}

pub spec fn Graph.has_handed_out_shortcuts(self) -> Bool { @renewed.is_empty() }

// Returns the expanded route that the shortcut from this hop stands for.
pub fn Graph.expand_shortcut(self, first: Size) -> Route {
  span = @spans.get(first) else panic("a route's shortcuts are the graph's present ones")
  var route = Route(), number = first
  for _ in 0..@hops.size {
    route.push(:hop(@hop(number)))
    if number == span.last { return route }
    number = @exit_after(number) else break
  }

  panic("a shortcut follows the best route")
}
