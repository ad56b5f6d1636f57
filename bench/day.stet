// A day of honest exchanges among 20 clocks and their reference, with stamps in nanoseconds.

part day_wandering

import drift { Contradiction, Limit, Message, Network }
import random

const millisecond = 1_000_000
const second = 1_000 * millisecond
const minute = 60 * second
const minutes = 1_440
const day = minutes * minute
const clock_count = 20
const pair_count = 30

// How long messages take, and how the clocks run.
pub type Weather =
  | quick     // From 0.2 to 5 ms.
  | slow      // From 20 to 200 ms.
  | steady    // Always 100 ms, so that no message makes another redundant.
  | at_limit  // Always 1 ms, with every clock at the very edge of its limit, so that routes tie.
  | draining  // Falling all day from 864 ms to none, so that each message tightens the whole past.

// A clock keeps each of its paces for one period, and the last from then on.
type Crystal { name: Text, ppm: Int, period: Int, paces: List<Pace> }

// `excess` is how fast the clock really runs, in parts per billion.
type Pace { start: Int, excess: Int }

// The reference is the first crystal. The messages are in the order that they arrived.
pub type Day { crystals: List<Crystal>, pub readonly messages: List<Message> }

fn Crystal.steady(name: Str, ppm: Int, pace: Pace) -> Crystal {
  Crystal { name, ppm, period: day, paces: [pace] }
}

fn hub() -> Crystal { Crystal.steady("hub", 0, Pace { start: 0, excess: 0 }) }

fn Crystal.reading(self, time: Int) -> Int {
  index = min(time / @period, @paces.size - 1)
  @paces[index].reading(time - index * @period)
}

fn Pace.reading(self, time: Int) -> Int {
  @start + time + Int((i128(time) * @excess).floor_div(1_000_000_000))
}

pub fn Day.new(weather: Weather, edit rng: random.Rng) -> Day {
  var crystals: List<Crystal> = [hub()]
  for number in 1..=clock_count {
    ppm = if number % 5 == 1 { 2 } else { rng.between(2, 100) }
    most = ppm * 1_000
    excess = if weather == :at_limit {
      most * (number % 2 * 2 - 1)
    } else {
      rng.between(-most, most)
    }

    crystals.push(Crystal.steady("c{number}", ppm, Pace { start: rng.below(1 << 60), excess }))
  }

  var arrivals = List<(Int, Message)>()
  for (client, server) in pairs(edit rng) {
    (a, b) = (crystals[client], crystals[server])
    for sent in rng.below(minute)..day by minute {
      arrivals.extend(exchange(a, b, sent, () => weather.delay(sent, edit rng)))
    }
  }

  Day.of(crystals, arrivals)
}

fn Day.of(take crystals: List<Crystal>, take arrivals: List<(Int, Message)>) -> Day {
  arrivals.sort_by_int(arrival => arrival.0)
  Day { crystals, messages: arrivals.map(arrival => arrival.1) }
}

// Returns a request and its reply, each with the time that it arrived.
fn exchange(a: Crystal, b: Crystal, sent: Int, delay: fn() -> Int) -> [(Int, Message); 2] {
  turned = sent + delay()
  back = turned + delay()
  [
    (turned, Message(a.name, a.reading(sent), b.name, b.reading(turned))),
    (back, Message(b.name, b.reading(turned), a.name, a.reading(back))),
  ]
}

// The clocks are in four rows of five, and each row is a hop further from the reference.
fn pairs(edit rng: random.Rng) -> List<(Int, Int)> {
  var found = List<(Int, Int)>()
  while found.size < pair_count {
    clock = if found.size < clock_count { found.size + 1 } else { rng.between(6, clock_count) }
    row = (clock - 1) / 5
    found.push_unique((clock, if row == 0 { 0 } else { 5 * row - rng.below(5) }))
  }

  found
}

fn Weather.delay(self, time: Int, edit rng: random.Rng) -> Int {
  match self {
    :quick => rng.between(millisecond / 5, 5 * millisecond)
    :slow => rng.between(20 * millisecond, 200 * millisecond)
    :steady => 100 * millisecond
    :at_limit => millisecond
    :draining => (day - time) / 100_000
  }
}

// The same messages, with all that went from one clock to another together.
pub fn Day.link_by_link(self) -> List<Message> {
  @messages.sorted_by(message => (message.sender[..], message.receiver[..]))
}

// Makes the messages at these places in the log seem to arrive a second early.
pub fn Day.spoil(edit self, places: [Int]) {
  for place in places { @messages[place].received -= second }
}

pub fn Day.empty_network(self) -> Network {
  var network = Network("hub")
  for crystal in @crystals[1..] { network.join(crystal.name, Limit.ppm(crystal.ppm)) }
  network
}

// Gives the first clock a limit that it keeps. It joined at 2 ppm, and relates others to the hub.
pub fn Day.change_limit(self, edit network: Network, ppm: Int) {
  network.change_limit(@crystals[1].name, Limit.ppm(ppm))
}

// Offers a clock the limit that it joined with, but at a tick rate that's 1,000 ppm too fast.
pub fn Day.offer_wrong_limit(self, edit network: Network) {
  crystal = @crystals[1]
  network.change_limit(crystal.name, Limit.ppm(crystal.ppm, 1_000, 1_001)) catch Contradiction(_) {
    return
  }

  panic("a day's messages refute a wrong tick rate")
}

// Does the promised job twice, with the messages added as they happen and as one batch, and prints
// how long each took.
pub fn Day.fits_in_a_minute(self, label: Str, edit rng: random.Rng) -> Bool {
  times = [false, true].map(is_batch => {
    began = Clock.monotonic()
    var network = @empty_network()
    if not is_batch {
      for message in @messages { network.add(message) }
    } else if not network.add_consistent(@messages).is_empty() {
      panic("honest messages are never refused")
    }

    @answer_from(network, edit rng)
    Clock.monotonic() - began
  })

  Console.print("{label}: {times[0].ms()} ms singly, and {times[1].ms()} ms as a batch")
  times.all(taken => taken < 1m)
}

// Returns the messages that were refused, or none if the batch took longer than the README says.
pub fn sift(label: Str, take network: Network, batch: [Message]) -> List<Message>? {
  began = Clock.monotonic()
  refused = network.add_consistent(batch).map(found => found.messages[0])
  taken = Clock.monotonic() - began
  Console.print("{label}: {refused.size} refused in {taken.ms()} ms")
  if taken <= 15s { refused } else { none }
}

pub fn Day.answer_from(self, network: Network, edit rng: random.Rng) {
  @convert_onto_hub(network, 100_000, edit rng)
  @compare(network, 1_000, edit rng)
}

// Converts readings onto the reference, and checks each range.
pub fn Day.convert_onto_hub(self, network: Network, count: Int, edit rng: random.Rng) {
  for _ in 0..count {
    source = rng.choice(@crystals[1..]) else never
    check_range(network, source, @crystals[0], rng.below(day))
  }
}

pub fn Day.convert_between_others(self, network: Network, count: Int, edit rng: random.Rng) {
  for _ in 0..count {
    pair = rng.sample(@crystals[1..], 2)
    check_range(network, pair[0], pair[1], rng.below(day))
  }
}

fn check_range(network: Network, source: Crystal, target: Crystal, time: Int) {
  range = network.convert(source.name, source.reading(time), target.name)
  if not range.has(target.reading(time)) { panic("the true reading is inside its range") }
}

// Compares events on other clocks that are at most a second apart, since others need no search.
pub fn Day.compare(self, network: Network, count: Int, edit rng: random.Rng) {
  for _ in 0..count {
    (pair, time) = (rng.sample(@crystals[1..], 2), rng.below(day))
    (ours, theirs) = (pair[0].reading(time), pair[1].reading(time + rng.below(1 << rng.below(30))))
    if network.compare(pair[0].name, ours, pair[1].name, theirs) == :after {
      panic("events are never put in the wrong order")
    }
  }
}
