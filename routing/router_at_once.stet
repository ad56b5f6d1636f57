// Adds hops at once, in whatever order is quickest. That will do if they all agree.
//
// network_batches.stet says how this fits into the path of a batch.

part of router

// Once a batch has moved this many stops for each hop, it's quicker to settle the rest together. A
// day with short routes moves about ten.
const most_moves = 64

// Returns the router with all of these hops, or none if they close an impossible loop.
pub fn Router.with_all_at_once(take self, given: [Hop]) -> Router? {
  hops = @thinned_and_shuffled(given)
  var moves_left = most_moves * (@forward.hop_count() + hops.size)
  for at, hop in hops {
    if moves_left < 0 { return @settled_with(hops[at..]) }
    if @way_back(hop) is not none { return none }
    moves_left -= @insert(hop)
  }

  self
}

// Leaves out each hop that a rival beats. One that beats many others tends to come early, so that a
// contradiction shows as soon as it would have with them.
fn Router.thinned_and_shuffled(self, hops: [Hop]) -> List<Hop> {
  Set.of(shuffled(winners(hops, @forward.scale))).keys()
}

// In some orders, each hop moves most of the earlier ones. In a random order few of them do, unless
// routes are long.
fn shuffled(take hops: List<Hop>) -> List<Hop> {
  var rng = random.new(hops.size)
  rng.shuffle(edit hops)
  hops
}

fn Router.settled_with(take self, hops: [Hop]) -> Router? {
  Router { forward, backward } = take self
  Router {
    forward: try forward.settled_with(hops),
    backward: try backward.settled_with(hops.map(hop => hop.mirrored())),
  }
}

// A hop, and an expanded route back from its end that would arrive before it starts.
pub data ImpossibleLoop { hop: Hop, back: Route }

// Adds the hops until one closes an impossible loop, and returns that. Sorting them first keeps the
// loop that's found from depending on the order that they came in.
pub fn Router.first_loop(take self, hops: [Hop]) -> ImpossibleLoop? {
  for hop in shuffled(hops.sorted_by(hop => hop.hair)) {
    if @add(hop).verdict is :refused(back) { return ImpossibleLoop { hop, back } }
  }

  none
}
