// The limits of all of the relations that went into one, which it keeps for checking loops.

import ./limit { Limit }
import ./truth { World }

// A source and a target.
pub type Pair = (Text, Text)

// The limits that some relations were made with.
pub type PairLimits = Map<Pair, Limit>

pub spec fn pairs_keep_to(limits: PairLimits, world: World) -> Bool {
  every pair, limit in limits { limit.holds(world.clock(pair.0), world.clock(pair.1)) }
}

// Returns the limits of both. The first is shared if the other adds nothing to it.
pub fn merged(take one: Frozen<PairLimits>, other: Frozen<PairLimits>) -> Frozen<PairLimits> {
  claim every world: World {
    if pairs_keep_to(old one.value, world) and pairs_keep_to(other.value, world) {
      pairs_keep_to(result.value, world)
    }
  }

  if one == other { return other }
  for pair, limit in other.value {
    var tighter = limit
    if one.value.get(pair) is some(known) {
      if known == limit or known.is_within(limit) { continue }
      tighter = known.intersect(limit) else continue
    }

    one.edit_value(limits => limits[pair] = tighter)
  }

  one
}
