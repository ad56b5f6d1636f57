// Checks that a network takes in a day's messages, and answers from them, in under a minute,
// even if a limit is changed afterward.

import drift { Network }
import random
import ../bench/day { Day, Weather }

fn main() -> u8 {
  singly = is_in_time("singly", :at_limit, (log, edit network) => {
    for message in log.messages { network.add(message) }
  })

  batched = is_in_time("as a batch", :slow, (log, edit network) => {
    if not network.add_consistent(log.link_by_link()).is_empty() {
      panic("honest messages are never refused")
    }

    log.change_limit(edit network, 1_000)
    log.offer_wrong_limit(edit network)
  })

  if singly and batched { 0 } else { 1 }
}

fn is_in_time<E>(way: Str, weather: Weather, add: fn(Day, edit Network) fails E) -> Bool {
  var rng = random.new(1)
  log = Day(weather, edit rng)
  began = Clock.monotonic()
  var network = log.empty_network()
  add(log, edit network)
  log.answer_from(network, edit rng)
  taken = Clock.monotonic() - began
  Console.print("{way}: {taken.ms()} ms")
  taken < 1m
}
