// Messages as the search for routes sees them, with clocks as numbers.

import siphash { siphash }
import ../message { Message }

const reach: i128 = i128(Int.max_value()) + 1

// The start or the end of any tick.
pub type Position = i128 where -reach <= it <= reach

// Clocks are numbered in the order that they joined, so the reference comes first.
pub const reference_clock = 0

// The instant at which a clock reaches a position.
pub data Event { clock: Int, position: Position }

pub fn Event.start_of(clock: Int, reading: Int) -> Event { Event { clock, position: reading } }

pub fn Event.end_of(clock: Int, reading: Int) -> Event {
  Event { clock, position: i128(reading) + 1 }
}

// The same event, with time and every clock running backward.
pub fn Event.mirrored(self) -> Event { Event { ..self, position: -@position } }

// One event came strictly before another, which the search takes to mean by at least a hair. All
// hairs together are too short to change an answer. Each message has its own length of hair, so
// that routes don't tie, and the one that's found doesn't depend on the order of the messages.
pub data Hop { from: Event, to: Event, hair: u64 }

pub fn Hop.new(message: Message, sender: Int, receiver: Int) -> Hop {
  Hop {
    from: Event.start_of(sender, message.sent),
    to: Event.end_of(receiver, message.received),
    // A hair is never zero, or a loop that arrives just as it left would seem possible.
    hair: siphash([0; 16], "{message}") | 1,
  }
}

// Returns true if the two go the same way between the same clocks.
pub fn Hop.shares_a_link(self, other: Hop) -> Bool {
  @from.clock == other.from.clock and @to.clock == other.to.clock
}

pub fn Hop.mirrored(self) -> Hop { Hop { ..self, from: @to.mirrored(), to: @from.mirrored() } }
