// Builds relations among four clocks, and compares each with the plain model in plain.tests.

import drift { Contradiction, DisjointLimits, Limit, Message, Relation }
import ./plain { Model, Speeds }
import ./ratio { Ratio }

// Each clock's nominal ticks per second.
const hertz: Map<Text, Int> = Map.of_pairs([("a", 2), ("b", 1), ("c", 3), ("d", 2)])

type Second = Int where -20 <= it <= 20
type Lag = Int where -4 <= it <= 9
type Tenths = Int where 0 <= it <= 6
type Skew = Int where -1 <= it <= 1

// A message that's stamped near the nominal time, and may seem to arrive early.
type Note { is_reply: Bool, sent: Second, lag: Lag }

// Two clocks' own limit and messages. `skew` moves the limit, so that two may overlap only in part.
type Link { drift: Tenths, skew: Skew, is_reversed: Bool, notes: [Note; 4] }

type Modeled { relation: Relation, model: Model }

fn Link.between(self, source: Str, target: Str) -> Modeled {
  (source_hz, target_hz) = (hertz[source] * 10, hertz[target] * (10 + @skew))
  speeds = Speeds {
    slowest: Ratio(target_hz * (10 - @drift), source_hz * 10),
    fastest: Ratio(target_hz * (10 + @drift), source_hz * 10),
  }

  relation = Relation(source, target, Limit.ppm(@drift * 100_000, source_hz, target_hz))
  var link = Modeled { relation, model: Model(source, speeds) }
  link.offer(@notes)
  link
}

// Adds each message, and checks that it's refused just when the model has an impossible loop.
fn Modeled.offer(edit self, notes: [Note]) {
  for note in notes {
    (source, target) = (@relation.source, @relation.target)
    (from, to) = if note.is_reply { (target, source) } else { (source, target) }
    message = Message(from, note.sent * hertz[from], to, note.sent * hertz[to] + note.lag)

    var model = @model
    model.add(message)
    loops = model.impossible_loops()
    if loops.is_empty() {
      @relation.add(message)
      @model = model
    } else {
      expect @relation.add(message) fails Contradiction(found)
        and loops.has(found.messages)
        and found.messages[0] == message
    }
  }

  @expect_same_ranges()
}

fn Modeled.chain(self, link: Link, target: Str) -> Modeled {
  next = link.between(@relation.target, target)
  relation =
    @relation.chain(if link.is_reversed { next.relation.reversed() } else { next.relation })
  chained = Modeled { relation, model: @model.chain(next.model) }
  chained.expect_same_ranges()
  chained
}

// Intersects with a direct link, unless the model finds that the two disagree.
fn Modeled.intersect(edit self, link: Link) {
  direct = link.between(@relation.source, @relation.target)
  other = if link.is_reversed { direct.relation.reversed() } else { direct.relation }
  model = @model.intersect(direct.model) else {
    expect @relation.intersect(other) fails DisjointLimits {}
    return
  }

  loops = model.impossible_loops()
  if loops.is_empty() {
    Modeled { relation: direct.relation.intersect(@relation), model }.expect_same_ranges()
    self = Modeled { relation: @relation.intersect(other), model }
    @expect_same_ranges()
  } else {
    expect @relation.intersect(other) fails Contradiction(found) and loops.has(found.messages)
    expect other.intersect(@relation) fails Contradiction(also) and loops.has(also.messages)
  }
}

fn Modeled.expect_same_ranges(self) {
  for reading in [-1_000, 1_000] + List.filled_by(19, i => 5 * i - 45) {
    expect (@relation.earliest(reading) catch :unbounded { none }) == @model.earliest(reading)
    expect (@relation.latest(reading) catch :unbounded { none }) == @model.latest(reading)
  }
}

test "a chain of three links is as narrow as its routes" (links: [Link; 3]) {
  _ = links[0].between("a", "b").chain(links[1], "c").chain(links[2], "d")
}

test "a chain takes and refuses direct messages as its routes do" (
  links: [Link; 2],
  notes: [Note; 6],
) {
  var chained = links[0].between("a", "b").chain(links[1], "c")
  chained.offer(notes)
}

test "a chain that's intersected applies the tighter limit to its routes" (
  links: [Link; 3],
  notes: [Note; 3],
) {
  var chained = links[0].between("a", "b").chain(links[1], "c")
  chained.intersect(links[2])
  chained.offer(notes)
}

test "an intersection that's chained and intersected again keeps all of its routes" (
  links: [Link; 5],
  notes: [Note; 2],
) {
  var to_c = links[0].between("a", "b").chain(links[1], "c")
  to_c.intersect(links[2])
  var to_d = to_c.chain(links[3], "d")
  to_d.offer(notes)
  to_d.intersect(links[4])
}
