// Runs a few clocks whose speeds wander, combines their relations at random, and checks every
// answer against what the clocks really read.

import drift { Limit, Message, Relation }
import random
import ../wanderer { Wanderer }

const names: List<Text> = ["a", "b", "c", "d"]
const moments = 60

type Name = Int where 0 <= it < 4
type Instant = Int where 0 <= it < moments
type Delay = Int where 0 <= it <= 2

type Action = send(Name, Name, Instant, Delay) | route(Name, Name, Name)

// `relations` has an entry for each pair of clocks, with the lower number first.
type Group { clocks: List<Wanderer>, relations: Map<(Int, Int), Relation> }

fn any_clock(name: Str, edit rng: random.Rng) -> Wanderer {
  hertz = rng.choice([1, 3, 1_000]) else never
  percent = rng.choice([0, 1, 10, 60]) else never
  Wanderer(name, hertz, percent, :nominal, moments, edit rng)
}

// Every pair of clocks starts with a very slow message each way, so that it has ranges to check.
fn Group.new(seed: Int) -> Group {
  var rng = random.new(seed)
  var group = Group { clocks: names.map(name => any_clock(name, edit rng)), relations: Map() }
  for j, b in copy group.clocks {
    for i, a in copy group.clocks[..j] {
      limit = Limit.each_ppm(a.percent * 10_000, b.percent * 10_000, a.hertz, b.hertz)
      group.relations[(i, j)] = Relation(names[i], names[j], limit)
      group.send(i, j, 0, moments - 1)
      group.send(j, i, 0, moments - 1)
    }
  }

  group
}

fn Group.relation(self, i: Int, j: Int) -> edit Relation { @relations[(min(i, j), max(i, j))] }

fn Group.send(edit self, i: Int, j: Int, sent: Int, received: Int) {
  message = Message(names[i], @clocks[i].reading(sent), names[j], @clocks[j].reading(received))
  @relation(i, j).add(message)
}

// Tightens the relation between i and j, with i the lower, by what's known through a third clock.
fn Group.route(edit self, i: Int, via: Int, j: Int) {
  first = if i < via { @relation(i, via) } else { @relation(i, via).reversed() }
  chained = first.chain(@relation(via, j))
  expect_truthful(chained, @clocks[i], @clocks[j])

  combined = @relation(i, j).intersect(chained)
  expect_no_wider(combined, chained, @clocks[i])
  @relations[(i, j)] = combined
}

fn expect_truthful(relation: Relation, source: Wanderer, target: Wanderer) {
  for instant in 0..moments {
    expect relation.convert(source.reading(instant)).has(target.reading(instant))
    expect relation.compare(source.reading(instant), target.reading(instant)) == :too_close
  }
}

fn expect_no_wider(newer: Relation, older: Relation, source: Wanderer) {
  for instant in 0..moments by 5 {
    inner = newer.convert(source.reading(instant))
    outer = older.convert(source.reading(instant))
    expect outer.has(inner.earliest) and outer.has(inner.latest)
  }
}

test "honest clocks are never refused, and stay inside ranges that only narrow" (
  seed: Int,
  actions: [Action; 24],
) {
  var group = Group(seed)
  for action in actions {
    earlier = group.relations
    match action {
      :send(i, j, at, delay) => if i != j { group.send(i, j, at, min(at + delay, moments - 1)) }
      :route(i, via, j) => if i != j and via != i and via != j {
        group.route(min(i, j), via, max(i, j))
      }
    }

    for (i, j), relation in group.relations {
      expect_no_wider(relation, earlier[(i, j)], group.clocks[i])
    }
  }

  for (i, j), relation in group.relations {
    expect_truthful(relation, group.clocks[i], group.clocks[j])
    expect_truthful(relation.reversed(), group.clocks[j], group.clocks[i])
  }
}
