// The stamped messages that relations are built from.

import ./geometry/point { Point, point }
import ./geometry/rational { Rational, whole }
import ./truth { World }

// A message that went from one clock's device to another's. All that's assumed of it is that the
// sender read `sent` no later than the receiver read `received`.
pub data Message { sender: Text, sent: Int, receiver: Text, received: Int }

pub fn Message.new(sender: Str, sent: Int, receiver: Str, received: Int) -> Message {
  Message { sender, sent, receiver, received }
}

// When the sender's clock reached this point's x, the receiver's was below its y.
internal spec fn Message.point(self) -> Point { point(whole(@sent), whole(@received + 1)) }

// Whether the clocks really showed these stamps, in this order.
internal spec fn Message.is_honest_in(self, world: World) -> Bool {
  opaque
  any departure: Rational, arrival: Rational {
    departure.is_at_most(arrival)
      and world.clock(@sender).reads(departure, @sent)
      and world.clock(@receiver).reads(arrival, @received)
  }
}

internal spec fn are_honest_in(messages: [Message], world: World) -> Bool {
  every message in messages { message.is_honest_in(world) }
}

pub Message is Shown {
  fn text(self) -> Text { "{@sender} {@sent} -> {@receiver} {@received}" }
}

// The messages that some conclusion rests on.
pub type Evidence = List<Frozen<Message>>

internal spec fn is_honest(evidence: [Frozen<Message>], world: World) -> Bool {
  every message in evidence { message.value.is_honest_in(world) }
}

internal spec fn is_drawn_from(evidence: [Frozen<Message>], given: [Message], most: Int) -> Bool {
  evidence.size <= most and every message in evidence { given.has(message.value) }
}
