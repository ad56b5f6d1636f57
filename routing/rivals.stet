// Most messages on a link tell nothing, since another near them was so much quicker. No best route
// takes such a hop, so leaving it out changes no answer.

import big { Integer }
import ./hop { Hop }
import ./scale { Scale }
import ./stage { Arrival, Stage, follow }

// Returns a hop for each of these, in no particular order. That's the hop itself, or a rival
// between the same clocks that beats it.
pub fn winners(hops: [Hop], scale: Scale) -> List<Hop> {
  in_order = hops.sorted_by(hop => (hop.from.clock, hop.to.clock, hop.from.position))
  swept(swept(in_order, scale).reversed(), scale)
}

// Puts each hop against the winner before it.
fn swept(take hops: List<Hop>, scale: Scale) -> List<Hop> {
  for at in 1..hops.size {
    if beats(hops[at - 1], hops[at], scale) { hops[at] = hops[at - 1] }
  }

  hops
}

// Returns true if walking to the rival, taking it and walking back has less lag than the hop has.
fn beats(rival: Hop, hop: Hop, scale: Scale) -> Bool {
  if not rival.shares_a_link(hop) { return false }

  Arrival { end, lag } = follow(scale, hop.from, [Stage.hop(rival)])
  lag.add(scale.lag(end, hop.to.position)).add(Integer.from_i128(hop.hair)).sign() < 0
}
