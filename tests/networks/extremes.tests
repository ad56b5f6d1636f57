// Gives networks the largest stamps, rates and drifts that there are.

import drift { Contradiction, Limit, Message, Network, NoRange, Relation }
import random

const names: List<Text> = ["hub", "a", "b", "c"]

fn any_limit(edit rng: random.Rng) -> Limit {
  rates = [1, 1, 1, 3, 48_000, Int.max_value()]
  (source_hz, target_hz) = (rng.choice(rates) else never, rng.choice(rates) else never)
  drift = rng.choice([0, 1, 100, 999_999]) else never
  match rng.below(3) {
    0 => Limit.ppm(drift, source_hz, target_hz)
    1 => Limit.ppb(drift * 1_000 + 999, source_hz, target_hz)
    else => Limit.each_ppm(drift, rng.choice([0, 999_999]) else never, source_hz, target_hz)
  }
}

fn any_reading(edit rng: random.Rng) -> Int {
  match rng.below(4) {
    0 => Int.min_value() + rng.below(3)
    1 => Int.max_value() - rng.below(3)
    2 => rng.between(-3, 3)
    else => Int.wrap(rng.next())
  }
}

fn any_message(clocks: [Text], edit rng: random.Rng) -> Message {
  pair = rng.sample(clocks, 2)
  Message(pair[0], any_reading(edit rng), pair[1], any_reading(edit rng))
}

// What a call returned, or how it failed.
fn outcome<T: Shown, E: Shown>(call: fn() -> T fails E) -> Text {
  "{call() catch problem { return "{problem}" }}"
}

fn expect_alike(network: Network, relation: Relation, edit rng: random.Rng) {
  (source, target, reading) = (relation.source, relation.target, any_reading(edit rng))
  expect outcome(() => network.earliest(source, reading, target))
    == outcome(() => relation.earliest(reading))
  expect outcome(() => network.latest(source, reading, target))
    == outcome(() => relation.latest(reading))
  expect outcome(() => network.convert(source, reading, target))
    == outcome(() => relation.convert(reading))

  other = any_reading(edit rng)
  expect network.compare(source, reading, target, other) == relation.compare(reading, other)
}

test "clocks that only hear from the reference answer as relations and their chain do" (seed: Int) {
  var rng = random.new(seed)
  var network = Network("hub"), relations = List<Relation>()
  for name in names[1..3] {
    limit = any_limit(edit rng)
    var relation = Relation("hub", name, limit)
    network.join(name, limit)
    messages = List.filled_by(rng.below(6), _ => any_message(["hub", name], edit rng))
    expect network.add_consistent(messages).map(found => found.messages[0])
      == relation.add_consistent(messages).map(found => found.messages[0])
    relations.push(relation)
  }

  for relation in relations + [relations[0].reversed().chain(relations[1])] {
    for _ in 0..3 {
      expect_alike(network, relation, edit rng)
      expect_alike(network, relation.reversed(), edit rng)
    }
  }
}

test "whatever the stamps, more messages only narrow a range" (seed: Int) {
  var rng = random.new(seed)
  var network = Network("hub")
  for name in names[1..] { network.join(name, any_limit(edit rng)) }
  for _ in 0..24 {
    older = copy network
    network.add(any_message(names, edit rng)) catch Contradiction(_) {}

    Message { sender, sent, receiver, .. } = any_message(names, edit rng)
    outer = older.convert(sender, sent, receiver) catch NoRange(_) { continue }
    inner = network.convert(sender, sent, receiver)
    expect outer.has(inner.earliest) and outer.has(inner.latest)
  }
}

fn joined(limits: Map<Text, Limit>) -> Network {
  var network = Network("hub")
  for name, limit in limits { network.join(name, limit) }
  network
}

test "whatever the stamps, a new limit is refused or answers as if the clock had joined with it" (
  seed: Int,
) {
  var rng = random.new(seed)
  var limits = Map.of(names[1..], name => (name, any_limit(edit rng)))
  var network = joined(limits), held = List<Message>()
  for _ in 0..12 {
    message = any_message(names, edit rng)
    if network.add_consistent([message]).is_empty() { held.push(message) }

    var wanted = copy limits
    (name, limit) = (names[rng.between(1, 3)], any_limit(edit rng))
    wanted[name] = limit
    if joined(wanted).add_consistent(held).is_empty() {
      network.change_limit(name, limit)
      limits = wanted
    } else {
      expect network.change_limit(name, limit) fails Contradiction(_)
    }

    var fresh = joined(limits)
    expect fresh.add_consistent(held).is_empty()
    Message { sender, sent, receiver, .. } = any_message(names, edit rng)
    expect outcome(() => network.earliest(sender, sent, receiver))
      == outcome(() => fresh.earliest(sender, sent, receiver))
    expect outcome(() => network.latest(sender, sent, receiver))
      == outcome(() => fresh.latest(sender, sent, receiver))
  }
}
