// A mesh has a relation for each pair of its clocks, and tightens each through the others.
// drift.tests checks that meshes settle, and test/rounds.stet times one.

import drift { Contradiction, Limit, Message, Relation }

pub const names: List<Text> = ["a", "b", "c", "d", "e", "f"]

// Each relation goes from the earlier name to the later.
pub type Mesh { pub readonly clocks: List<Text>, relations: Map<(Text, Text), Relation> }

pub fn Mesh.new<E>(count: Int, limit_between: fn(Int, Int) -> Limit fails E) -> Mesh {
  clocks = copy names[..count]
  var relations = Map<(Text, Text), Relation>()
  for x, source in clocks {
    for y, target in clocks {
      if x < y {
        relations[(source, target)] = Relation(source, target, limit_between(x, y))
      }
    }
  }

  Mesh { clocks, relations }
}

pub fn Mesh.add(edit self, message: Message) {
  Message { sender, receiver, .. } = message
  pair = if sender < receiver { (sender, receiver) } else { (receiver, sender) }
  edit relation = @relations.get(pair) else never
  relation.add(message)
}

pub fn Mesh.between(self, source: Text, target: Text) -> Relation {
  if source < target {
    @relations[(source, target)]
  } else {
    @relations[(target, source)].reversed()
  }
}

// Makes one round. A relation stays as it was on a contradiction, and this returns those.
pub fn Mesh.tighten(edit self, is_chain_first: Bool = false) -> List<Contradiction> {
  var refused = List<Contradiction>()
  for (a, b) in @relations.keys() {
    for middle in @clocks {
      if middle == a or middle == b { continue }
      (direct, chained) = (@between(a, b), @between(a, middle).chain(@between(middle, b)))
      (first, second) = if is_chain_first { (chained, direct) } else { (direct, chained) }
      @relations[(a, b)] = first.intersect(second) catch Contradiction(found) {
        refused.push(found)
        continue
      }
    }
  }

  refused
}

// The first three go around a loop, and an honest third one arrives at 100,000.
pub fn six_messages(third_arrival: Int) -> List<Message> {
  [
    Message("a", 400_000, "b", 400_000),
    Message("c", 900_000, "a", 900_000),
    Message("b", 100_000, "c", third_arrival),
    Message("d", 400_000, "c", 400_000),
    Message("c", 300_000, "e", 300_000),
    Message("e", 700_000, "d", 700_000),
  ]
}

pub fn five_clocks(messages: [Message]) -> Mesh {
  var mesh = Mesh(5, (_, _) => Limit.ppm(100))
  for message in messages { mesh.add(message) }
  mesh
}
