// Runs a small network of clocks whose speeds wander, combines their relations at random, and
// checks every answer against what the clocks really read.

import drift { Limit, Message, Relation }
import random

const names: List<Text> = ["a", "b", "c", "d"]
const moments = 60
const parts_per_tick = 100

type Name = Int where 0 <= it < 4
type Instant = Int where 0 <= it < moments
type Delay = Int where 0 <= it <= 2

type Action = send(Name, Name, Instant, Delay) | route(Name, Name, Name)

// `positions` has the clock's position at each instant, in hundredths of a tick.
type Wanderer { hertz: Int, percent: Int, positions: List<Int> }

// `relations` has an entry for each pair of clocks, with the lower number first.
type Network { clocks: List<Wanderer>, relations: Map<(Int, Int), Relation> }

fn Wanderer.new(edit rng: random.Rng) -> Wanderer {
  hertz = rng.choice([1, 3, 1_000]) else never
  percent = rng.choice([0, 1, 10, 60]) else never
  var positions: List<Int> = [rng.between(-99_999, 99_999)], speed = 100
  for _ in 1..moments {
    // Speeds stay at the very edge of the limit, where a range has the least room to be wrong.
    if rng.chance(0.1) {
      speed = if rng.chance(0.5) { 100 + percent } else { 100 - percent }
    }

    positions.push(positions[positions.size - 1] + hertz * speed)
  }

  Wanderer { hertz, percent, positions }
}

fn Wanderer.reading(self, instant: Int) -> Int { @positions[instant].floor_div(parts_per_tick) }

// Every pair of clocks starts with a very slow message each way, so that it has ranges to check.
fn Network.new(seed: Int) -> Network {
  var rng = random.new(seed)
  var network = Network { clocks: names.map(_ => Wanderer(edit rng)), relations: Map() }
  for j, b in copy network.clocks {
    for i, a in copy network.clocks[..j] {
      limit = Limit.each_ppm(a.percent * 10_000, b.percent * 10_000, a.hertz, b.hertz)
      network.relations[(i, j)] = Relation(names[i], names[j], limit)
      network.send(i, j, 0, moments - 1)
      network.send(j, i, 0, moments - 1)
    }
  }

  network
}

fn Network.relation(self, i: Int, j: Int) -> edit Relation { @relations[(min(i, j), max(i, j))] }

fn Network.send(edit self, i: Int, j: Int, sent: Int, received: Int) {
  message = Message(names[i], @clocks[i].reading(sent), names[j], @clocks[j].reading(received))
  @relation(i, j).add(message)
}

// Tightens the relation between i and j, with i the lower, by what's known through a third clock.
fn Network.route(edit self, i: Int, via: Int, j: Int) {
  first = if i < via { @relation(i, via) } else { @relation(i, via).reversed() }
  chained = first.chain(@relation(via, j))
  expect_truthful(chained, @clocks[i], @clocks[j])

  combined = @relation(i, j).intersect(chained)
  expect_no_wider(combined, chained, @clocks[i])
  @relations[(i, j)] = combined
}

fn expect_truthful(relation: Relation, source: Wanderer, target: Wanderer) {
  for instant in 0..moments {
    expect relation.convert(source.reading(instant)).has(target.reading(instant))
    expect relation.compare(source.reading(instant), target.reading(instant)) == :too_close
  }
}

fn expect_no_wider(newer: Relation, older: Relation, source: Wanderer) {
  for instant in 0..moments by 5 {
    inner = newer.convert(source.reading(instant))
    outer = older.convert(source.reading(instant))
    expect outer.has(inner.earliest) and outer.has(inner.latest)
  }
}

test "honest clocks are never refused, and stay inside ranges that only narrow" (
  seed: Int,
  actions: [Action; 24],
) {
  var network = Network(seed)
  for action in actions {
    earlier = network.relations
    match action {
      :send(i, j, at, delay) => if i != j { network.send(i, j, at, min(at + delay, moments - 1)) }
      :route(i, via, j) => if i != j and via != i and via != j {
        network.route(min(i, j), via, max(i, j))
      }
    }

    for (i, j), relation in network.relations {
      expect_no_wider(relation, earlier[(i, j)], network.clocks[i])
    }
  }

  for (i, j), relation in network.relations {
    expect_truthful(relation, network.clocks[i], network.clocks[j])
    expect_truthful(relation.reversed(), network.clocks[j], network.clocks[i])
  }
}
