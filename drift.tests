// Tightens relations through each other in rounds, and checks whether they settle. These tests are
// here, and not in tests/, so that they can compare all that two relations hold.

import random
import ./bench/mesh as meshes { Mesh, five_clocks, names, six_messages }

type Drift = Int where 0 <= it < 4
type Rate = Int where 1 <= it <= 7
type Second = Int where 0 <= it <= 60
type Delay = Int where 0 <= it <= 3

// Half of the links don't drift, so that routes often tie.
const drifts: [Ppm; 4] = [0, 0, 100, 200_000]
const drift_choices: [[Ppm; 4]; 3] = [[100; 4], drifts, [2, 20, 50, 300]]
const pairs: [(Int, Int); 6] = [(0, 1), (0, 2), (0, 3), (1, 2), (1, 3), (2, 3)]

type Note { is_reply: Bool, sent: Second, delay: Delay }
type Link { drift: Drift, notes: [Note; 3] }

// Every clock runs at its nominal rate, so all of the messages are honest.
fn honest_mesh(rates: [Rate; 4], links: [Link; 6]) -> Mesh {
  var mesh = Mesh(4, (a, b) => {
    Limit.ppm(drifts[links[pairs.find((a, b)) else never].drift], rates[a], rates[b])
  })

  for i, (a, b) in pairs {
    for note in links[i].notes {
      (from, to) = if note.is_reply { (b, a) } else { (a, b) }
      arrived = note.sent + note.delay
      mesh.add(Message(names[from], note.sent * rates[from], names[to], arrived * rates[to]))
    }
  }

  mesh
}

// Tightens the mesh once, and checks that no contradiction names a message twice.
fn round(edit mesh: Mesh, is_chain_first: Bool = false) -> List<Contradiction> {
  refused = mesh.tighten(is_chain_first)
  for found in refused { expect Set.of(found.messages).size == found.messages.size }
  refused
}

// Comparing all that the relations hold shows any growth in their numbers, pieces or evidence.
test "a mesh with no new messages settles, and then holds no more than it did" (
  rates: [Rate; 4],
  links: [Link; 6],
  is_chain_first: Bool,
) {
  var mesh = honest_mesh(rates, links)
  for _ in 0..6 { expect round(edit mesh, is_chain_first).is_empty() }
  settled = mesh
  expect round(edit mesh, is_chain_first).is_empty()
  expect mesh == settled
}

test "five clocks settle although one stamp is bad" {
  messages = six_messages(99_000)
  var mesh = five_clocks(messages)
  expect Set.of(round(edit mesh)[0].messages) == Set.of(messages[..3])
  for _ in 2..200 { _ = round(edit mesh) }
  settled = mesh
  _ = round(edit mesh)
  expect mesh == settled
}

test "the same five clocks meet no contradiction if that stamp is honest" {
  var mesh = five_clocks(six_messages(100_000))
  for _ in 0..200 { expect round(edit mesh).is_empty() }
  expect mesh.between("a", "b").convert(500_000) == Range { earliest: 499_918, latest: 500_012 }
  expect mesh.between("a", "d").convert(500_000) == Range { earliest: 499_948, latest: 500_064 }
  expect mesh.between("d", "e").convert(500_000) == Range { earliest: 499_978, latest: 500_023 }
}

// Since b gained on a and d lost on c, which can't have been at once, the last message was slow.
test "a mesh that can be true stays exact, although it never settles" {
  var mesh = Mesh(4, (x, y) => Limit.ppm(if y - x == 2 { 0 } else { 100 }))
  mesh.add(Message("a", 0, "b", 0))
  mesh.add(Message("b", 1_000_050, "a", 1_000_000))
  mesh.add(Message("d", 0, "c", 0))
  mesh.add(Message("c", 1_000_000, "d", 999_950))
  mesh.add(Message("a", 0, "c", 0))

  var latest = List<Int>()
  for _ in 0..20 {
    expect round(edit mesh).is_empty()
    latest.push(mesh.between("a", "c").latest(0))
  }

  expect (latest[0], latest[9], latest[19]) == (1, -382, -862)
}

// A few messages arrive early, some by no more than the drift could nearly explain. With few
// messages, many relations are only bounded one way, so nothing contradicts a route that runs away.
fn lying_mesh(edit rng: random.Rng) -> Mesh {
  choices = rng.choice(drift_choices) else never
  var mesh = Mesh(rng.between(4, 6), (_, _) => Limit.ppm(rng.choice(choices) else never))
  bad_count = rng.between(1, 3)
  for index in 0..rng.between(5, 18) {
    (pair, sent) = (rng.sample(mesh.clocks, 2), rng.below(1_000_000))
    early = if index < bad_count { rng.choice([50, 200, 1_000, 100_000]) else never } else { 0 }
    arrived = sent + rng.below(10) - rng.between(0, early)
    mesh.add(Message(pair[0], sent, pair[1], arrived)) catch Contradiction(_) {}
  }

  mesh
}

test "a mesh settles whichever of its stamps are bad" {
  set_time_limit(120s)
  var rng = random.new(each(0..300))
  var mesh = lying_mesh(edit rng)
  is_chain_first = rng.chance(0.3)
  for _ in 0..12 {
    before = mesh
    _ = round(edit mesh, is_chain_first)
    if mesh == before { return }
  }

  panic("the mesh is still changing")
}
