import drift { Limit, Message, Network }

// Returns a network whose reference is hub, with these clocks at plain limits in ppm.
pub fn hub_with(clocks: [(Str, Int)], messages: [Message] = []) -> Network {
  var network = Network("hub")
  for (name, drift) in clocks { network.join(name, Limit.ppm(drift)) }
  for message in messages { network.add(message) }
  network
}
