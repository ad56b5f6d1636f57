// Translates between a network's messages and named clocks, and the search's hops and numbers.

part of network

fn Network.hops_of(self, messages: Set<Message>) -> List<Hop> {
  messages.map(message => @hop_of(message))
}

fn Network.hop_of(self, message: Message) -> Hop {
  Hop(message, @number_of(message.sender), @number_of(message.receiver)) catch _ {
    panic("a message's clocks are checked first")
  }
}

// Every hop that comes back from the search goes through this.
fn Network.held_message(self, hop: Hop) -> Message {
  claim @held.has(result)

  sent = Int.of(hop.from.position) else panic("a hop starts where a tick does")
  received = Int.of(hop.to.position - 1) else panic("a hop ends where a tick does")
  message = Message(@name_of(hop.from.clock), sent, @name_of(hop.to.clock), received)
  if not @held.has(message) { panic("a route is made of held messages") }
  message
}

fn Network.number_of(self, clock: Str) -> Int fails WrongClock {
  @limits.position(clock) else fail WrongClock.not_joined(clock)
}

fn Network.name_of(self, number: Int) -> Str {
  if not 0 <= number < @limits.size { panic("the router only has the network's clocks") }
  @limits.key_at(number)
}
