// Puts a day through a network, and panics at any answer that its true clocks show to be wrong.

import drift { Contradiction, Limit, Message, Network }
import random
import ./day { Crystal, Day, any_time }

pub fn empty_network(log: Day) -> Network {
  var network = Network("hub")
  for crystal in log.crystals[1..] { network.join(crystal.name, Limit.ppm(crystal.ppm)) }
  network
}

// Gives the first clock a limit that it keeps. It joined at 2 ppm, and relates others to the hub.
pub fn give_true_limit(log: Day, edit network: Network, ppm: Int) {
  network.change_limit(log.crystals[1].name, Limit.ppm(ppm))
}

// Offers a clock the limit that it joined with, but at a tick rate that's 1,000 ppm too fast.
pub fn offer_wrong_limit(log: Day, edit network: Network) {
  crystal = log.crystals[1]
  network.change_limit(crystal.name, Limit.ppm(crystal.ppm, 1_000, 1_001)) catch Contradiction(_) {
    return
  }

  panic("a day's messages refute a wrong tick rate")
}

pub fn add_singly(edit network: Network, messages: [Message]) {
  for message in messages { network.add(message) }
}

pub fn add_honest_batch(edit network: Network, messages: [Message]) {
  if not network.add_consistent(messages).is_empty() { panic("honest messages are never refused") }
}

// Asks as much as the rule on a network's speed promises.
pub fn convert_and_compare(log: Day, network: Network, edit rng: random.Rng) {
  convert_onto_hub(log, network, 100_000, edit rng)
  compare_close_events(log, network, 1_000, edit rng)
}

// Converts readings onto the reference, and checks each range.
pub fn convert_onto_hub(log: Day, network: Network, count: Int, edit rng: random.Rng) {
  for _ in 0..count {
    source = rng.choice(log.crystals[1..]) else never
    check_range(network, source, log.crystals[0], any_time(edit rng))
  }
}

pub fn convert_between_others(log: Day, network: Network, count: Int, edit rng: random.Rng) {
  for _ in 0..count {
    pair = rng.sample(log.crystals[1..], 2)
    check_range(network, pair[0], pair[1], any_time(edit rng))
  }
}

fn check_range(network: Network, source: Crystal, target: Crystal, time: Int) {
  range = network.convert(source.name, source.reading(time), target.name)
  if not range.has(target.reading(time)) { panic("the true reading is inside its range") }
}

// Compares events on other clocks that are at most a second apart, since others need no search.
pub fn compare_close_events(log: Day, network: Network, count: Int, edit rng: random.Rng) {
  for _ in 0..count {
    (pair, time) = (rng.sample(log.crystals[1..], 2), any_time(edit rng))
    (ours, theirs) = (pair[0].reading(time), pair[1].reading(time + rng.below(1 << rng.below(30))))
    if network.compare(pair[0].name, ours, pair[1].name, theirs) == :after {
      panic("events are never put in the wrong order")
    }
  }
}
