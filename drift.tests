// A mesh has a relation for each pair of its clocks, and tightens each through the others.

type Drift = Int where 0 <= it < 4
type Rate = Int where 1 <= it <= 7
type Second = Int where 0 <= it <= 60
type Delay = Int where 0 <= it <= 3

// Half of the links don't drift, so that routes often tie.
const drifts: [Ppm; 4] = [0, 0, 100, 200_000]
const pairs: [(Int, Int); 6] = [(0, 1), (0, 2), (0, 3), (1, 2), (1, 3), (2, 3)]

type Note { is_reply: Bool, sent: Second, delay: Delay }
type Link { drift: Drift, notes: [Note; 3] }
type Mesh { relations: Map<(Int, Int), Relation> }

// Every clock runs at its nominal rate, so all of the messages are honest.
fn Mesh.new(rates: [Rate; 4], links: [Link; 6]) -> Mesh {
  var relations = Map<(Int, Int), Relation>()
  for i, (a, b) in pairs {
    var relation = Relation("{a}", "{b}", Limit.ppm(drifts[links[i].drift], rates[a], rates[b]))
    for note in links[i].notes {
      (from, to) = if note.is_reply { (b, a) } else { (a, b) }
      arrived = note.sent + note.delay
      relation.add(Message("{from}", note.sent * rates[from], "{to}", arrived * rates[to]))
    }

    relations[(a, b)] = relation
  }

  Mesh { relations }
}

fn Mesh.between(self, a: Int, b: Int) -> Relation {
  relation = @relations.get((min(a, b), max(a, b))) else never
  if a < b { relation } else { relation.reversed() }
}

fn Mesh.tighten(edit self, is_chain_first: Bool) {
  for (a, b) in pairs {
    for middle in 0..4 {
      if middle == a or middle == b { continue }
      (direct, chained) = (@between(a, b), @between(a, middle).chain(@between(middle, b)))
      @relations[(a, b)] = if is_chain_first {
        chained.intersect(direct)
      } else {
        direct.intersect(chained)
      }
    }
  }
}

// Comparing all that the relations hold shows any growth in their numbers, pieces or evidence.
test "a mesh with no new messages settles, and then holds no more than it did" (
  rates: [Rate; 4],
  links: [Link; 6],
  is_chain_first: Bool,
) {
  var mesh = Mesh(rates, links)
  for _ in 0..6 { mesh.tighten(is_chain_first) }
  settled = mesh
  mesh.tighten(is_chain_first)
  expect mesh == settled
}
