// Gives a network drawn messages, and checks each of its answers against the plain model.

import drift { Contradiction, Message, Network, NoRange }
import random
import ./plain { Crystal, are_possible, reference_crystal }

const names: List<Text> = ["hub", "a", "b", "c", "d"]

// Further than any of these messages can push a range.
const far = 1_000_000_000

type Modeled { network: Network, crystals: Map<Text, Crystal>, held: List<Message> }

fn Modeled.new() -> Modeled {
  crystals = Map.of_pairs([(names[0], reference_crystal)])
  Modeled { network: Network(names[0]), crystals, held: [] }
}

fn Modeled.join(edit self, crystal: Crystal) {
  name = names[@crystals.size]
  @network.join(name, crystal.limit())
  @crystals[name] = crystal
}

// Returns a message that's stamped near the nominal time, and may seem to arrive early. Its stamps
// are often the same as others', so that routes tie.
fn Modeled.draw(self, edit rng: random.Rng) -> Message {
  pair = rng.sample(@crystals.keys(), 2)
  second = rng.between(-3, 3) * (rng.choice([1, 10]) else never)
  (sent, received) = (second * @crystals[pair[0]].hertz, second * @crystals[pair[1]].hertz)
  Message(pair[0], sent, pair[1], received + rng.between(-4, 6))
}

fn Modeled.offer(edit self, message: Message) {
  if are_possible(@crystals, @held + [message]) {
    @network.add(message)
    @held.push_unique(message)
    return
  }

  expect @network.add(message) fails Contradiction(found)
    and found.messages[0] == message
    and @is_route(found.messages[1..], message.receiver, message.sender)
    and not are_possible(@crystals, found.messages)
}

fn Modeled.withdraw(edit self, message: Message) {
  expect @network.withdraw(message) == @held.has(message)
  @held.retain(other => other != message)
}

fn Modeled.change_limit(edit self, name: Str, crystal: Crystal) {
  var crystals = copy @crystals
  crystals[name] = crystal
  if are_possible(crystals, @held) {
    @network.change_limit(name, crystal.limit())
    @crystals = crystals
    return
  }

  expect @network.change_limit(name, crystal.limit()) fails Contradiction(found)
    and @is_route(found.messages, found.messages[0].sender, found.messages[0].sender)
    and not are_possible(crystals, found.messages)
}

// Returns one of the joined clocks, and a crystal for it that usually ticks at the same rate.
fn Modeled.draw_change(self, edit rng: random.Rng) -> (Text, Crystal) {
  name = names[rng.between(1, @crystals.size - 1)]
  hertz = if rng.chance(0.7) { @crystals[name].hertz } else { rng.between(1, 3) }
  (name, Crystal { drift: rng.between(0, 9), hertz })
}

fn Modeled.is_route(self, route: [Message], from: Str, to: Str) -> Bool {
  route.all(message => @held.has(message) and route.count(other => other == message) == 1)
    and route.map(message => message.sender) + [to]
      == [from] + route.map(message => message.receiver)
}

// Whether one clock could have shown its reading no later than the other showed its own.
fn Modeled.allows(self, one: Str, reading: Int, other: Str, other_reading: Int) -> Bool {
  are_possible(@crystals, @held + [Message(one, reading, other, other_reading)])
}

// Returns the same clocks with only these messages, and the clocks joined in the opposite order.
fn Modeled.with_only(self, messages: [Message]) -> Network {
  var network = Network(names[0])
  for name in reverse names[1..@crystals.size] { network.join(name, @crystals[name].limit()) }
  for message in messages { network.add(message) }
  network
}

fn Modeled.expect_latest(self, source: Str, reading: Int, target: Str) {
  if @allows(target, far, source, reading) {
    expect @network.latest(source, reading, target) fails NoRange.unbounded
    expect @network.compare(source, reading, target, far) != :before
    return
  }

  latest = @network.latest(source, reading, target)
  expect @allows(target, latest, source, reading)
  expect not @allows(target, latest + 1, source, reading)
  expect @network.compare(source, reading, target, latest) == :too_close
  expect @network.compare(source, reading, target, latest + 1) == :before

  reasons = @network.reasons_for_latest(source, reading, target)
  expect @is_route(reasons, source, target)
  expect @with_only(reasons).latest(source, reading, target) == latest
}

fn Modeled.expect_earliest(self, source: Str, reading: Int, target: Str) {
  if @allows(source, reading, target, -far) {
    expect @network.earliest(source, reading, target) fails NoRange.unbounded
    expect @network.compare(source, reading, target, -far) != :after
    return
  }

  earliest = @network.earliest(source, reading, target)
  expect @allows(source, reading, target, earliest)
  expect not @allows(source, reading, target, earliest - 1)
  expect @network.compare(source, reading, target, earliest) == :too_close
  expect @network.compare(source, reading, target, earliest - 1) == :after

  reasons = @network.reasons_for_earliest(source, reading, target)
  expect @is_route(reasons, target, source)
  expect @with_only(reasons).earliest(source, reading, target) == earliest
}

fn Modeled.expect_ends(self, edit rng: random.Rng) {
  (pair, reading) = (rng.sample(@crystals.keys(), 2), rng.between(-99, 99))
  @expect_latest(pair[0], reading, pair[1])
  @expect_earliest(pair[0], reading, pair[1])
}

// Returns a network that has been offered some messages after each clock joined.
fn grown(crystals: [Crystal; 4], edit rng: random.Rng) -> Modeled {
  var modeled = Modeled()
  for crystal in crystals {
    modeled.join(crystal)
    for _ in 0..rng.below(2 * modeled.crystals.size) { modeled.offer(modeled.draw(edit rng)) }
  }

  modeled
}

test "a network refuses, converts and orders just as possible clocks allow" (
  crystals: [Crystal; 4],
  seed: Int,
) {
  var rng = random.new(seed)
  var modeled = grown(crystals, edit rng)
  for _ in 0..8 {
    modeled.offer(modeled.draw(edit rng))
    if rng.chance(0.3) {
      modeled.withdraw(rng.choice(modeled.held + [modeled.draw(edit rng)]) else never)
    }

    modeled.expect_ends(edit rng)
  }
}

fn refusal(take network: Network, message: Message) -> Contradiction? {
  network.add(message) catch Contradiction(found) { return found }
  none
}

test "a refusal names the same messages, whatever order they came in" (
  crystals: [Crystal; 4],
  seed: Int,
) {
  var rng = random.new(seed)
  modeled = grown(crystals, edit rng)
  var messages = copy modeled.held
  rng.shuffle(edit messages)
  shuffled = modeled.with_only(messages)
  for _ in 0..20 {
    message = modeled.draw(edit rng)
    expect refusal(shuffled, message) == refusal(modeled.network, message)
  }
}

test "a batch is accepted and refused just as its messages would be in turn" (
  crystals: [Crystal; 4],
  seed: Int,
) {
  var rng = random.new(seed)
  var modeled = grown(crystals, edit rng)
  var batched = copy modeled.network
  batch = rng.sample(modeled.held + List.filled_by(12, _ => modeled.draw(edit rng)), 12)
  var refused = List<Contradiction>()
  for message in batch + batch[..3] {
    if refusal(modeled.network, message) is some(found) { refused.push(found) }
    modeled.offer(message)
  }

  expect batched.add_consistent(batch + batch[..3]) == refused
  modeled.network = batched
  for _ in 0..4 { modeled.expect_ends(edit rng) }
}

test "limits change just as possible clocks allow, between joins, messages and withdrawals" (
  crystals: [Crystal; 4],
  seed: Int,
) {
  var rng = random.new(seed)
  var modeled = Modeled()
  for crystal in crystals {
    modeled.join(crystal)
    for _ in 0..2 {
      for _ in 0..rng.below(modeled.crystals.size + 2) { modeled.offer(modeled.draw(edit rng)) }
      (name, changed) = modeled.draw_change(edit rng)
      modeled.change_limit(name, changed)
      if rng.chance(0.2) and rng.choice(modeled.held) is some(message) { modeled.withdraw(message) }
      modeled.expect_ends(edit rng)
    }
  }
}

fn refusal_of_limit(take network: Network, name: Str, crystal: Crystal) -> Contradiction? {
  network.change_limit(name, crystal.limit()) catch Contradiction(found) { return found }
  none
}

// Returns the reasons for each end of the range from a message's departure to its receiver.
fn reasons(network: Network, message: Message) -> (List<Message>?, List<Message>?) {
  Message { sender, sent, receiver, .. } = message
  (
    network.reasons_for_earliest(sender, sent, receiver) catch NoRange(_) { none },
    network.reasons_for_latest(sender, sent, receiver) catch NoRange(_) { none },
  )
}

test "reasons and refusals don't depend on earlier limits, or on the order of the messages" (
  crystals: [Crystal; 4],
  seed: Int,
) {
  var rng = random.new(seed)
  var modeled = grown(crystals, edit rng)
  for _ in 0..4 {
    (name, crystal) = modeled.draw_change(edit rng)
    expect refusal_of_limit(modeled.with_only(modeled.held.reversed()), name, crystal)
      == refusal_of_limit(modeled.network, name, crystal)

    modeled.change_limit(name, crystal)
    fresh = modeled.with_only(modeled.held)
    for _ in 0..5 {
      message = modeled.draw(edit rng)
      expect reasons(modeled.network, message) == reasons(fresh, message)
      expect refusal(modeled.network, message) == refusal(fresh, message)
    }
  }
}

// Clocks a and b swap edges of their limit between messages, and hub is only heard at the start. So
// the best routes take half of the messages each, and are long enough to have shortcuts.
fn seesaw(edit rng: random.Rng) -> List<Message> {
  var messages: List<Message> = [Message("hub", 0, "a", 0), Message("a", 0, "hub", 0)]
  var a = 0, b = 0
  for round in 0..40 {
    (a, b) = if round % 2 == 0 { (a + 900, b + 1_100) } else { (a + 1_100, b + 900) }
    messages.push(Message("a", a, "b", b + rng.below(9)))
    messages.push(Message("b", b, "a", a + rng.below(9)))
  }

  rng.shuffle(edit messages)
  messages
}

fn Modeled.expect_long_routes(self, edit rng: random.Rng) {
  reading = rng.between(35_000, 40_000)
  expect @network.reasons_for_latest("a", reading, "hub").size > 30
  @expect_latest("a", reading, "hub")
  @expect_earliest("b", reading, "hub")
  @expect_latest("hub", reading, "b")
}

test "long routes are as narrow as possible clocks allow, after every kind of edit" {
  set_time_limit(120s)
  var rng = random.new(each(0..3))
  var modeled = Modeled()
  for _ in 0..2 { modeled.join(Crystal { drift: 1, hertz: 2 }) }
  modeled.held = seesaw(edit rng)
  for message in modeled.held[..40] { modeled.network.add(message) }
  expect modeled.network.add_consistent(modeled.held[40..]).is_empty()
  modeled.expect_long_routes(edit rng)

  modeled.join(Crystal { drift: 7, hertz: 3 })
  modeled.expect_long_routes(edit rng)
  modeled.withdraw(modeled.network.reasons_for_latest("a", 40_000, "hub")[15])
  modeled.expect_long_routes(edit rng)
  modeled.change_limit("b", Crystal { drift: 2, hertz: 2 })
  modeled.expect_long_routes(edit rng)
}
