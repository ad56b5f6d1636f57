import drift { Limit, Message, Network }

// Returns a network whose reference is hub, with these clocks at plain limits in ppm.
pub fn hub_with(clocks: [(Str, Int)], messages: [Message] = []) -> Network {
  var network = Network("hub")
  for (name, drift) in clocks { network.join(name, Limit.ppm(drift)) }
  for message in messages { network.add(message) }
  network
}

pub const request = Message("hub", 1_000, "a", 50_012)
pub const reply = Message("a", 50_013, "hub", 1_020)

// The hub and one other clock, which have had one exchange.
pub fn two_clocks() -> Network { hub_with([("a", 100)], [request, reply]) }

// A good clock's slow exchange with the hub, and then a poor clock's quick one with each of them.
pub const by_phone: List<Message> = [
  Message("hub", 0, "base", 5_250),
  Message("base", 5_250, "hub", 500),
  Message("hub", 1_000, "phone", 9_002),
  Message("phone", 9_002, "hub", 1_004),
  Message("phone", 9_010, "base", 6_012),
  Message("base", 6_012, "phone", 9_014),
]

pub fn base_and_phone(messages: [Message]) -> Network {
  hub_with([("base", 1), ("phone", 100)], messages)
}
