// Verifies the routes that the search finds, by the proved arithmetic in route.stet.
//
// Every route passes the same check, `verify`. What that shows depends on the legs that it's given.
// A shortcut's leg rests on held messages that aren't listed, which is enough for a range or an
// order. Reasons and contradictions have to stand by themselves, so their routes are expanded.

part of network

fn Network.verify(self, legs: [Leg], first: Instant, second: Instant) {
  claim connect(legs, first.clock, second.clock)
  claim every world: World {
    if @keeps_limits_in(world)
        and (every leg in legs { leg.holds(world.clock(@reference), world) }) {
      first.time(world).is_below(second.time(world))
    }
  }

  if not orders(legs, first, second, @limits) { panic("a route shows what the router says") }
}

// Verifies that a route puts one instant before another, given that all held messages are honest.
// With shortcuts, this is quick however long the route is.
fn Network.verify_given_all_held(self, route: [Stage], first: Instant, second: Instant) {
  claim every world: World {
    if @is_true_in(world) { first.time(world).is_below(second.time(world)) }
  }

  @verify(@legs_along(route), first, second)
}

// Returns the messages of an expanded route, and verifies that they put one instant before another
// even if no other message is honest.
fn Network.sufficient_messages(
  self,
  route: [Stage],
  first: Instant,
  second: Instant,
) -> List<Message> {
  claim @has_route(result, first.clock, second.clock)
  claim every world: World {
    if @keeps_limits_in(world) and are_honest_in(result, world) {
      first.time(world).is_below(second.time(world))
    }
  }

  messages = route.map(stage => @held_message(stage.as_hop()))
  @verify(messages.map(message => Leg.of(message)), first, second)
  messages
}

// Returns the loop of a message and an expanded route back, which the router says is impossible.
fn Network.refutation(self, message: Message, back: [Stage]) -> Contradiction {
  claim result.messages.first() == message and @is_refutation(result)

  arrival = Instant.end_of(message.receiver, message.received)
  departure = Instant.start_of(message.sender, message.sent)
  proof honest_messages_go_forward(message, departure, arrival)
  Contradiction { messages: [message] + @sufficient_messages(back, arrival, departure) }
}

// Works out once what each of the router's new shortcuts really shows, and keeps that as its leg.
fn Network.record_new_shortcuts(edit self) {
  for (name, route) in @router.take_new_shortcuts() {
    leg = joined(@legs_along(route), @limits) else panic("a route is unbroken")
    @shortcuts[name] = leg.reduced()
  }
}

fn Network.legs_along(self, route: [Stage]) -> List<Leg> {
  claim every world: World {
    if @is_true_in(world) {
      every leg in result { leg.holds(world.clock(@reference), world) }
    }
  }

  route.map(stage => @leg_of(stage))
}

fn Network.leg_of(self, stage: Stage) -> Leg {
  claim every world: World {
    if @is_true_in(world) { result.holds(world.clock(@reference), world) }
  }

  match stage {
    :hop(hop) => Leg.of(@held_message(hop))
    :shortcut(by) => @shortcuts.get(by.name) else panic("a shortcut is recorded before it's taken")
  }
}
