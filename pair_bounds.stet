// Tests whether some messages among many clocks can all be honest, by keeping a bound for each pair
// of clocks and tightening those through each other.

import ./bound { Bound, corner_of }
import ./message { Message, are_honest_in }
import ./pair_limits { Pair, PairLimits, pairs_keep_to }
import ./truth { World }

// Each round tightens every pair of clocks through every other. Of 20,000 random meshes with bad
// stamps, none needed more than three.
const most_rounds = 4

// Returns true if the limits show that some of the messages are wrong. It may miss that they are.
pub fn cannot_all_be_honest(messages: [Message], limits: PairLimits) -> Bool {
  claim every world: World {
    if pairs_keep_to(limits, world) and are_honest_in(messages, world) { not result }
  }

  // The limits among the messages' own clocks usually settle it, and are far quicker to go through.
  own = Set.of(messages.flat_map(message => [message.sender, message.receiver]))
  var near = copy limits
  near.retain((pair, _) => own.has(pair.0) and own.has(pair.1))
  tightening_finds_conflict(messages, own, near)
    or (near.size < limits.size and tightening_finds_conflict(messages, own, limits))
}

// Returns true if tightening the clocks' bounds through each other, with just these messages, leads
// to a contradiction.
fn tightening_finds_conflict(messages: [Message], own: Set<Text>, limits: PairLimits) -> Bool {
  claim every world: World {
    if pairs_keep_to(limits, world) and are_honest_in(messages, world) { not result }
  }

  var bounds = PairBounds { by_pair: Map() }, clocks = copy own
  for (source, target), limit in limits {
    invariant bounds.follows_from(messages, limits)

    clocks.extend([source, target])
    if not bounds.learn(source, target, Bound(limit)) { return true }
    if not bounds.learn(target, source, Bound(limit.reversed())) { return true }
  }

  // Any other clock has only its limits to pass on, so it's gone through once and then left out.
  for other in clocks.difference(own) {
    invariant bounds.follows_from(messages, limits)

    clocks.swap_remove(other)
    if not bounds.tighten_through(other, clocks) { return true }
  }

  for _ in 0..most_rounds {
    invariant bounds.follows_from(messages, limits)

    before = copy bounds

    // A message that was added to a chain has no bound to go in until a round has made that chain.
    for message in messages {
      invariant bounds.follows_from(messages, limits)

      bounds.add(message)
    }

    for middle in clocks {
      invariant bounds.follows_from(messages, limits)

      if not bounds.tighten_through(middle, clocks) { return true }
    }

    if bounds == before { break }
  }

  false
}

// What some messages show so far of each pair of clocks.
type PairBounds { by_pair: Map<Pair, Bound> }

spec fn PairBounds.is_true_in(self, world: World) -> Bool {
  opaque
  every pair, bound in @by_pair { bound.holds(world.clock(pair.0), world.clock(pair.1)) }
}

spec fn PairBounds.follows_from(self, messages: [Message], limits: PairLimits) -> Bool {
  every world: World {
    if pairs_keep_to(limits, world) and are_honest_in(messages, world) { @is_true_in(world) }
  }
}

fn PairBounds.add(edit self, message: Message) {
  claim every world: World {
    if (old self).is_true_in(world) and message.is_honest_in(world) { @is_true_in(world) }
  }

  if edit @by_pair.get((message.sender, message.receiver)) is some(bound) {
    bound.add(corner_of(message))
  }
}

// Returns false if the bound's limit has no speed in common with the known one.
fn PairBounds.learn(edit self, source: Text, target: Text, take bound: Bound) -> Bool {
  claim every world: World {
    if (old self).is_true_in(world)
        and (old bound).holds(world.clock(source), world.clock(target)) {
      result and @is_true_in(world)
    }
  }

  if @by_pair.get((source, target)) is some(known) {
    limit = known.limit.intersect(bound.limit) else return false
    bound = known.intersect(bound, limit)
  }

  @by_pair[(source, target)] = bound
  true
}

// Returns false if it meets a contradiction.
fn PairBounds.tighten_through(edit self, middle: Text, clocks: Set<Text>) -> Bool {
  claim every world: World {
    if (old self).is_true_in(world) { result and @is_true_in(world) }
  }

  for source in clocks {
    for target in clocks {
      first = @by_pair.get((source, middle)) else break
      next = @by_pair.get((middle, target)) else continue
      if source == target {
        if first.find_conflict(next) is not none { return false }
      } else if not @learn(source, target, first.chain(next)) {
        return false
      }
    }
  }

  true
}
