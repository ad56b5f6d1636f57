// Compares a relation between two clocks with a plain model, which keeps every message and tries
// each of them for every question.

import drift { Contradiction, Limit, Message, Relation }

type Stamp = Int where -30 <= it <= 30
type Tenths = Int where 0 <= it <= 9
type Rate = Int where 1 <= it <= 3

type Speeds { drift: Tenths, a_hz: Rate, b_hz: Rate }

// A message's stamps on the clocks a and b.
type Stamps { is_from_a: Bool, a: Stamp, b: Stamp }

type Model { speeds: Speeds, kept: List<Stamps> = [] }

fn Speeds.relation(self) -> Relation {
  Relation("a", "b", Limit.ppm(@drift * 100_000, @a_hz, @b_hz))
}

// Returns true if b can advance more than `b_ticks` while a advances `a_ticks`.
fn Speeds.can_exceed(self, a_ticks: Int, b_ticks: Int) -> Bool {
  [10 - @drift, 10 + @drift].any(tenths => a_ticks * tenths * @b_hz > b_ticks * 10 * @a_hz)
}

// Returns true if this message lets the clocks be at exactly these positions at once.
fn Speeds.allows(self, message: Stamps, a: Int, b: Int) -> Bool {
  if message.is_from_a {
    @can_exceed(a - message.a, b - (message.b + 1))
  } else {
    @can_exceed(message.a + 1 - a, message.b - b)
  }
}

fn Speeds.agree(self, one: Stamps, another: Stamps) -> Bool {
  if one.is_from_a == another.is_from_a { return true }
  (request, reply) = if one.is_from_a { (one, another) } else { (another, one) }
  @allows(request, reply.a + 1, reply.b)
}

fn Model.can_read_together(self, a: Int, b: Int) -> Bool {
  @kept.all(message => {
    if message.is_from_a {
      @speeds.allows(message, a + 1, b)
    } else {
      @speeds.allows(message, a, b + 1)
    }
  })
}

fn Stamps.message(self) -> Message {
  if @is_from_a { Message("a", @a, "b", @b) } else { Message("b", @b, "a", @a) }
}

fn expect_same_answers(relation: Relation, model: Model) {
  has_both_ways = model.kept.any(m => m.is_from_a) and model.kept.any(m => not m.is_from_a)
  for a in -35..=35 {
    expect (relation.compare(a, 0) == :too_close) == model.can_read_together(a, 0)
    if not has_both_ways {
      expect relation.convert(a) fails :unbounded
      continue
    }

    range = relation.convert(a)
    for b in [range.earliest - 1, range.earliest, range.latest, range.latest + 1] {
      expect range.has(b) == model.can_read_together(a, b)
    }
  }
}

// Offers the messages to a relation and a model, and checks that both refuse the same ones.
fn build(speeds: Speeds, messages: [Stamps]) -> (Relation, Model) {
  var relation = speeds.relation(), model = Model { speeds }
  for stamps in messages {
    rivals = model.kept.filter(other => not speeds.agree(stamps, other))
    if rivals.is_empty() {
      relation.add(stamps.message())
      model.kept.push(stamps)
    } else {
      expect relation.add(stamps.message()) fails Contradiction(found)
        and rivals.any(rival => found.messages == [stamps.message(), rival.message()])
    }
  }

  (relation, model)
}

test "a relation refuses and converts just as the model does" (speeds: Speeds, messages: [Stamps]) {
  (relation, model) = build(speeds, messages)
  expect_same_answers(relation, model)
}

test "an intersection is the model of both sets of messages under the tighter limit" (
  speeds: Speeds,
  other_drift: Tenths,
  ours: [Stamps],
  theirs: [Stamps],
) {
  (one, our_model) = build(speeds, ours)
  (another, their_model) = build(Speeds { ..speeds, drift: other_drift }, theirs)
  tighter = Speeds { ..speeds, drift: min(speeds.drift, other_drift) }
  kept = our_model.kept + their_model.kept
  if kept.all(m => kept.all(n => tighter.agree(m, n))) {
    expect_same_answers(one.intersect(another.reversed()), Model { speeds: tighter, kept })
  } else {
    expect one.intersect(another) fails Contradiction(found)
      and kept.any(
        m => kept.any(n => not tighter.agree(m, n) and found.messages == [m.message(), n.message()])
      )
  }
}
