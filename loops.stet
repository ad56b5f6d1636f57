// The rule on loops: an intersection mustn't rest on a route that goes twice around an impossible
// loop of messages.
//
// Such a loop arrives before it left, so a route looks tighter each time that it goes around. No
// contradiction need ever show, since the loop may touch neither of the relation's own clocks. This
// file finds the messages that a route repeats, and pair_bounds.stet tests them.

import ./bound { Bound, draws_on, rests_on_honest }
import ./failures { Contradiction }
import ./message { Evidence, Message, are_honest_in }
import ./pair_bounds { cannot_all_be_honest }
import ./pair_limits { PairLimits, pairs_keep_to }
import ./truth { World }

// The shortest loop has two messages.
const shortest_double_loop = 4

// Users are promised that the rule never applies to chains of up to this many links. It has its own
// figure, so that a change to the code can't weaken the promise.
pub const most_links_exempt = 3

claim most_links_exempt < shortest_double_loop

// Returns the messages that a route takes more than once, if the limits show that they can't all be
// honest. This is slow, so it only checks the longest route that goes twice around a loop. One
// that's running away soon is that.
pub fn find_impossible_loop(bound: Bound, limits: PairLimits) -> Contradiction? {
  claim if result is some(found) { found.names_each_once() }
  claim every world: World {
    if result is some(found) and pairs_keep_to(limits, world) {
      found.is_real_in(world) and not rests_on_honest(bound.curve, world)
    }
  }

  claim every given: List<Message>, links: Int {
    if result is some(found) and draws_on(bound.curve, given, links) {
      links >= shortest_double_loop and found.is_drawn_from(given, links)
    }
  }

  curve = try bound.curve
  var suspects = List<Message>(), longest = shortest_double_loop - 1
  for index in 0..curve.piece_count() {
    invariant longest >= shortest_double_loop - 1
    invariant suspects.is_empty() or lie_on_a_long_route(suspects, bound)

    evidence = curve.evidence_of(index)
    if evidence.size <= longest { continue }
    messages = repeated_messages(evidence)
    if has_loop(messages) { (suspects, longest) = (messages, evidence.size) }
  }

  if suspects.is_empty() or not cannot_all_be_honest(suspects, limits) { return none }
  Contradiction { messages: suspects }
}

// Whether these messages are all on one of the bound's routes, which is long enough to repeat them.
spec fn lie_on_a_long_route(messages: List<Message>, bound: Bound) -> Bool {
  found = Contradiction { messages }
  found.names_each_once()
    and (every world: World {
      if rests_on_honest(bound.curve, world) { are_honest_in(messages, world) }
    })
    and every given: List<Message>, links: Int {
      if draws_on(bound.curve, given, links) {
        links >= shortest_double_loop and found.is_drawn_from(given, links)
      }
    }
}

fn repeated_messages(evidence: Evidence) -> List<Message> {
  claim result.size <= evidence.size and Contradiction { messages: result }.names_each_once()
  claim every message in result {
    any taken in evidence { taken.value == message }
  }

  var seen = Set<Message>(), again = Set<Message>()
  for message in evidence {
    if not seen.add(message.value) { again.add(message.value) }
  }

  again.keys()
}

// Drops each message that no other goes on from, until only loops and the ways into them are left.
fn has_loop(messages: [Message]) -> Bool {
  var left = copy messages
  for _ in 0..messages.size {
    senders = Set.of(left.map(message => message.sender))
    left.retain(message => senders.has(message.receiver))
  }

  not left.is_empty()
}
