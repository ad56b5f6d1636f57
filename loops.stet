// Stops a relation's routes from going around an impossible loop of messages.
//
// Such a loop arrives before it left, so a route looks tighter each time that it goes around. No
// contradiction need ever show, since the loop may touch neither of the relation's own clocks.

import ./bound { Bound, corner_of, draws_on, rests_on_honest }
import ./failures { Contradiction }
import ./limit { Limit }
import ./message { Evidence, Message, are_honest_in }
import ./truth { World }

// The shortest loop has two messages.
const shortest_double_loop = 4

// Each round tightens every pair of clocks through every other. Of 20,000 random meshes with bad
// stamps, none needed more than three.
const most_rounds = 4

// A source and a target.
type Pair = (Text, Text)

// The limits that some relations were made with.
pub type PairLimits = Map<Pair, Limit>

pub spec fn are_kept(limits: PairLimits, world: World) -> Bool {
  every pair, limit in limits { limit.holds(world.clock(pair.0), world.clock(pair.1)) }
}

// Returns the limits of both. The first is shared if the other adds nothing to it.
pub fn merged(take one: Frozen<PairLimits>, other: Frozen<PairLimits>) -> Frozen<PairLimits> {
  claim every world: World {
    if are_kept(old one.value, world) and are_kept(other.value, world) {
      are_kept(result.value, world)
    }
  }

  if one == other { return other }
  for pair, limit in other.value {
    var tighter = limit
    if one.value.get(pair) is some(known) {
      if known == limit or known.is_within(limit) { continue }
      tighter = known.intersect(limit) else continue
    }

    one.edit_value(limits => limits[pair] = tighter)
  }

  one
}

// Returns the messages that a route takes more than once, if the limits show that they can't all be
// honest. This is slow, so it only checks the longest route that goes twice around a loop. One
// that's running away soon is that.
pub fn find_impossible_loop(bound: Bound, limits: PairLimits) -> Contradiction? {
  claim if result is some(found) { found.names_each_once() }
  claim every world: World {
    if result is some(found) and are_kept(limits, world) {
      found.is_real_in(world) and not rests_on_honest(bound.curve, world)
    }
  }

  claim every given: List<Message>, links: Int {
    if result is some(found) and draws_on(bound.curve, given, links) {
      links >= shortest_double_loop and found.is_drawn_from(given, links)
    }
  }

  curve = try bound.curve
  var suspects = List<Message>(), longest = shortest_double_loop - 1
  for index in 0..curve.piece_count() {
    invariant longest >= shortest_double_loop - 1
    invariant suspects.is_empty() or are_taken_again(suspects, bound)

    evidence = curve.evidence_of(index)
    if evidence.size <= longest { continue }
    messages = taken_again(evidence)
    if has_loop(messages) { (suspects, longest) = (messages, evidence.size) }
  }

  if suspects.is_empty() or not are_impossible(suspects, limits) { return none }
  Contradiction { messages: suspects }
}

// Whether these messages are all on one of the bound's routes, which is long enough to repeat them.
spec fn are_taken_again(messages: List<Message>, bound: Bound) -> Bool {
  found = Contradiction { messages }
  found.names_each_once()
    and (every world: World {
      if rests_on_honest(bound.curve, world) { are_honest_in(messages, world) }
    })
    and every given: List<Message>, links: Int {
      if draws_on(bound.curve, given, links) {
        links >= shortest_double_loop and found.is_drawn_from(given, links)
      }
    }
}

fn taken_again(evidence: Evidence) -> List<Message> {
  claim result.size <= evidence.size and Contradiction { messages: result }.names_each_once()
  claim every message in result {
    any taken in evidence { taken.value == message }
  }

  var seen = Set<Message>(), again = Set<Message>()
  for message in evidence {
    if not seen.add(message.value) { again.add(message.value) }
  }

  again.keys()
}

// Drops each message that no other goes on from, until only loops and the ways into them are left.
fn has_loop(messages: [Message]) -> Bool {
  var left = copy messages
  for _ in 0..messages.size {
    senders = Set.of(left.map(message => message.sender))
    left.retain(message => senders.has(message.receiver))
  }

  not left.is_empty()
}

fn are_impossible(messages: [Message], limits: PairLimits) -> Bool {
  claim every world: World {
    if are_kept(limits, world) and are_honest_in(messages, world) { not result }
  }

  // The limits among the messages' own clocks usually settle it, and are far quicker to go through.
  own = Set.of(messages.flat_map(message => [message.sender, message.receiver]))
  var near = copy limits
  near.retain((pair, _) => own.has(pair.0) and own.has(pair.1))
  are_refuted(messages, own, near)
    or (near.size < limits.size and are_refuted(messages, own, limits))
}

// Returns true if tightening the clocks' bounds through each other, with just these messages, leads
// to a contradiction.
fn are_refuted(messages: [Message], own: Set<Text>, limits: PairLimits) -> Bool {
  claim every world: World {
    if are_kept(limits, world) and are_honest_in(messages, world) { not result }
  }

  var mesh = Mesh { bounds: Map() }, clocks = copy own
  for (source, target), limit in limits {
    invariant mesh.follows_from(messages, limits)

    clocks.extend([source, target])
    if not mesh.learn(source, target, Bound(limit)) { return true }
    if not mesh.learn(target, source, Bound(limit.reversed())) { return true }
  }

  // Any other clock has only its limits to pass on, so it's gone through once and then left out.
  for other in clocks.difference(own) {
    invariant mesh.follows_from(messages, limits)

    clocks.swap_remove(other)
    if not mesh.tighten_through(other, clocks) { return true }
  }

  for _ in 0..most_rounds {
    invariant mesh.follows_from(messages, limits)

    before = copy mesh

    // A message that was added to a chain has no bound to go in until a round has made that chain.
    for message in messages {
      invariant mesh.follows_from(messages, limits)

      mesh.add(message)
    }

    for middle in clocks {
      invariant mesh.follows_from(messages, limits)

      if not mesh.tighten_through(middle, clocks) { return true }
    }

    if mesh == before { break }
  }

  false
}

type Mesh { bounds: Map<Pair, Bound> }

spec fn Mesh.is_true_in(self, world: World) -> Bool {
  opaque
  every pair, bound in @bounds { bound.holds(world.clock(pair.0), world.clock(pair.1)) }
}

spec fn Mesh.follows_from(self, messages: [Message], limits: PairLimits) -> Bool {
  every world: World {
    if are_kept(limits, world) and are_honest_in(messages, world) { @is_true_in(world) }
  }
}

fn Mesh.add(edit self, message: Message) {
  claim every world: World {
    if (old self).is_true_in(world) and message.is_honest_in(world) { @is_true_in(world) }
  }

  if edit @bounds.get((message.sender, message.receiver)) is some(bound) {
    bound.add(corner_of(message))
  }
}

// Returns false if the bound's limit has no speed in common with the known one.
fn Mesh.learn(edit self, source: Text, target: Text, take bound: Bound) -> Bool {
  claim every world: World {
    if (old self).is_true_in(world)
        and (old bound).holds(world.clock(source), world.clock(target)) {
      result and @is_true_in(world)
    }
  }

  if @bounds.get((source, target)) is some(known) {
    limit = known.limit.intersect(bound.limit) else return false
    bound = known.intersect(bound, limit)
  }

  @bounds[(source, target)] = bound
  true
}

// Returns false if it meets a contradiction.
fn Mesh.tighten_through(edit self, middle: Text, clocks: Set<Text>) -> Bool {
  claim every world: World {
    if (old self).is_true_in(world) { result and @is_true_in(world) }
  }

  for source in clocks {
    for target in clocks {
      first = @bounds.get((source, middle)) else break
      next = @bounds.get((middle, target)) else continue
      if source == target {
        if first.find_conflict(next) is not none { return false }
      } else if not @learn(source, target, first.chain(next)) {
        return false
      }
    }
  }

  true
}
