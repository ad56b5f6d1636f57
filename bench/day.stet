// Draws a day of exchanges among 20 clocks and their reference, with stamps in nanoseconds. They're
// honest, unless `spoil` makes some arrive early. jobs.stet puts a day through a network.

part day_wandering

import drift { Message }
import random

const millisecond = 1_000_000
const second = 1_000 * millisecond
const minute = 60 * second
const minutes = 1_440
const day = minutes * minute
const clock_count = 20
const pair_count = 30

// How long messages take, and how the clocks run.
pub type Weather =
  | quick     // From 0.2 to 5 ms.
  | slow      // From 20 to 200 ms.
  | steady    // Always 100 ms, so that no message makes another redundant.
  | at_limit  // Always 1 ms, with every clock at the very edge of its limit, so that routes tie.
  | draining  // Falling all day from 864 ms to none, so that each message tightens the whole past.

// A clock keeps each of its paces for one period, and the last from then on.
pub type Crystal { pub readonly name: Text, pub readonly ppm: Int, period: Int, paces: List<Pace> }

// `excess` is how fast the clock really runs, in parts per billion.
type Pace { start: Int, excess: Int }

// The reference is the first crystal. The messages are in the order that they arrived.
pub type Day { pub readonly crystals: List<Crystal>, pub readonly messages: List<Message> }

fn Crystal.steady(name: Str, ppm: Int, pace: Pace) -> Crystal {
  Crystal { name, ppm, period: day, paces: [pace] }
}

fn hub() -> Crystal { Crystal.steady("hub", 0, Pace { start: 0, excess: 0 }) }

// Returns what the clock really shows, this many nanoseconds into the day.
pub fn Crystal.reading(self, time: Int) -> Int {
  index = min(time / @period, @paces.size - 1)
  @paces[index].reading(time - index * @period)
}

pub fn any_time(edit rng: random.Rng) -> Int { rng.below(day) }

fn Pace.reading(self, time: Int) -> Int {
  @start + time + Int((i128(time) * @excess).floor_div(1_000_000_000))
}

pub fn Day.new(weather: Weather, edit rng: random.Rng) -> Day {
  var crystals: List<Crystal> = [hub()]
  for number in 1..=clock_count {
    ppm = if number % 5 == 1 { 2 } else { rng.between(2, 100) }
    most = ppm * 1_000
    excess = if weather == :at_limit {
      most * (number % 2 * 2 - 1)
    } else {
      rng.between(-most, most)
    }

    crystals.push(Crystal.steady("c{number}", ppm, Pace { start: rng.below(1 << 60), excess }))
  }

  var arrivals = List<(Int, Message)>()
  for (client, server) in pairs(edit rng) {
    (a, b) = (crystals[client], crystals[server])
    for sent in rng.below(minute)..day by minute {
      arrivals.extend(exchange(a, b, sent, () => weather.delay(sent, edit rng)))
    }
  }

  Day.of(crystals, arrivals)
}

fn Day.of(take crystals: List<Crystal>, take arrivals: List<(Int, Message)>) -> Day {
  arrivals.sort_by_int(arrival => arrival.0)
  Day { crystals, messages: arrivals.map(arrival => arrival.1) }
}

// Returns a request and its reply, each with the time that it arrived.
fn exchange(a: Crystal, b: Crystal, sent: Int, delay: fn() -> Int) -> [(Int, Message); 2] {
  turned = sent + delay()
  back = turned + delay()
  [
    (turned, Message(a.name, a.reading(sent), b.name, b.reading(turned))),
    (back, Message(b.name, b.reading(turned), a.name, a.reading(back))),
  ]
}

// The clocks are in four rows of five, and each row is a hop further from the reference.
fn pairs(edit rng: random.Rng) -> List<(Int, Int)> {
  var found = List<(Int, Int)>()
  while found.size < pair_count {
    clock = if found.size < clock_count { found.size + 1 } else { rng.between(6, clock_count) }
    row = (clock - 1) / 5
    found.push_unique((clock, if row == 0 { 0 } else { 5 * row - rng.below(5) }))
  }

  found
}

fn Weather.delay(self, time: Int, edit rng: random.Rng) -> Int {
  match self {
    :quick => rng.between(millisecond / 5, 5 * millisecond)
    :slow => rng.between(20 * millisecond, 200 * millisecond)
    :steady => 100 * millisecond
    :at_limit => millisecond
    :draining => (day - time) / 100_000
  }
}

// The same messages, with all that went from one clock to another together.
pub fn Day.link_by_link(self) -> List<Message> {
  @messages.sorted_by(message => (message.sender[..], message.receiver[..]))
}

// Makes the messages at these places in the log seem to arrive a second early.
pub fn Day.spoil(edit self, places: [Int]) {
  for place in places { @messages[place].received -= second }
}
