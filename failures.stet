// The ways in which a relation or a network can refuse a call.

import ./message { Message }
import ./truth { World }

// Messages whose stamps can't all be right if the limits hold.
pub data Contradiction { messages: List<Message> }

// Whether any of the messages has a stamp that its clock didn't show, or arrived before it was
// sent.
internal spec fn Contradiction.is_real_in(self, world: World) -> Bool {
  opaque
  any message in @messages { not message.is_honest_in(world) }
}

internal spec fn Contradiction.is_drawn_from(self, given: [Message], most: Int) -> Bool {
  opaque
  @messages.size <= most and every message in @messages { given.has(message) }
}

internal spec fn Contradiction.names_each_once(self) -> Bool {
  opaque
  every i in 0..@messages.size {
    every j in 0..i { @messages[j] != @messages[i] }
  }
}

// Two limits on the same clocks have no speed in common.
pub data DisjointLimits {}

// A call named a clock that it can't use.
pub type WrongClock =
  | repeated(Text)        // It's given for both ends of a message or a relation.
  | unrelated(Text)       // It's neither of a relation's clocks.
  | already_joined(Text)  // It can't join a network twice.
  | not_joined(Text)      // It isn't in the network.
  | reference(Text)       // It's the network's reference, which has no limit to change.

// Why a reading can't be converted.
pub type NoRange = unbounded | overflow

pub Contradiction is Shown {
  fn text(self) -> Text {
    listed = @messages.map(message => "{message}").join(", ")
    "these messages contradict the drift limit: {listed}"
  }
}

pub DisjointLimits is Shown {
  fn text(self) -> Text { "the two drift limits have no speed in common" }
}

pub WrongClock is Shown {
  fn text(self) -> Text {
    match self {
      :repeated(name) => "expected two different clocks, but both are {name}"
      :unrelated(name) => "the relation isn't about the clock {name}"
      :already_joined(name) => "the clock {name} is already in the network"
      :not_joined(name) => "the clock {name} hasn't joined the network"
      :reference(name) => "the clock {name} is the reference, which has no limit to change"
    }
  }
}

pub NoRange is Shown {
  fn text(self) -> Text {
    match self {
      :unbounded => "the range is unbounded until a message has gone each way"
      :overflow => "the range doesn't fit in 64 bits"
    }
  }
}
