// Laws that compare several calls on relations.

part of drift

// More evidence never widens a range, since `add` and `intersect` give a relation that's within the
// one that they started from.
pub proof fn ranges_never_widen(newer: Relation, older: Relation, reading: Int) {
  require newer.is_within(older)
  claim if older.earliest(reading) returns was and newer.earliest(reading) returns now {
    was <= now
  }

  claim if older.latest(reading) returns was and newer.latest(reading) returns now { now <= was }
  claim if older.convert(reading) returns outer and newer.convert(reading) returns inner {
    outer.earliest <= inner.earliest and inner.latest <= outer.latest
  }

  // Nor does it take a range away, or leave one end unbounded again.
  claim if older.convert(reading) succeeds { not (newer.convert(reading) fails) }
  claim if older.earliest(reading) succeeds { not (newer.earliest(reading) fails :unbounded) }
  claim if older.latest(reading) succeeds { not (newer.latest(reading) fails :unbounded) }

  prove if newer.earliest(reading) returns now { not older.puts_after(reading, now) }
  prove if newer.latest(reading) returns now { not older.puts_before(reading, now) }

  // A range that's inside one that fits in Ints fits too.
  newer.leaves_a_reading(reading, Int.min_value())
  newer.leaves_a_reading(reading, Int.max_value() + 1)
  prove if older.earliest(reading) succeeds { newer.puts_after(reading, Int.min_value() - 1) }
  prove if older.latest(reading) succeeds { newer.puts_before(reading, Int.max_value() + 1) }
}

// Nor does it widen the range of several readings.
pub proof fn converted_ranges_never_widen(newer: Relation, older: Relation, readings: Range) {
  require newer.is_within(older)
  claim if older.convert_range(readings) returns outer
      and newer.convert_range(readings) returns inner {
    outer.earliest <= inner.earliest and inner.latest <= outer.latest
  }

  prove if newer.convert_range(readings) returns inner {
    not older.puts_after(readings.earliest, inner.earliest)
      and not older.puts_before(readings.latest, inner.latest)
  }
}

// Nor does it undo the order of two events.
pub proof fn orders_are_kept(newer: Relation, older: Relation, ours: Int, theirs: Int) {
  require newer.is_within(older)
  claim older.compare(ours, theirs) == :too_close
    or newer.compare(ours, theirs) == older.compare(ours, theirs)

  newer.orders_one_way(ours, theirs)
}

// No two events are each before the other, so a reversed relation gives the opposite order.
pub proof fn reversing_turns_order(relation: Relation, ours: Int, theirs: Int) {
  claim (relation.compare(ours, theirs) == :before)
    == (relation.reversed().compare(theirs, ours) == :after)
  claim (relation.compare(ours, theirs) == :after)
    == (relation.reversed().compare(theirs, ours) == :before)

  relation.orders_one_way(ours, theirs)
}

// Nor does it widen a range of anything that's reversed or chained from that relation.
pub proof fn evidence_carries_through(
  first: Relation,
  older_first: Relation,
  next: Relation,
  older_next: Relation,
) {
  require first.is_within(older_first), next.is_within(older_next)
  claim first.reversed().is_within(older_first.reversed())
  claim if first.chain(next) returns newer and older_first.chain(older_next) returns older {
    newer.is_within(older)
  }

  chaining_keeps_within(first.forward, older_first.forward, next.forward, older_next.forward)
  chaining_keeps_within(next.backward, older_next.backward, first.backward, older_first.backward)

  // `next` may face the other way.
  chaining_keeps_within(first.forward, older_first.forward, next.backward, older_next.backward)
  chaining_keeps_within(next.forward, older_next.forward, first.backward, older_first.backward)
}

// Nor of an intersection that's made from it.
pub proof fn evidence_carries_into_intersections(
  one: Relation,
  older_one: Relation,
  another: Relation,
  older_another: Relation,
) {
  require one.is_within(older_one), another.is_within(older_another)
  claim if one.intersect(another) returns newer
      and older_one.intersect(older_another) returns older {
    newer.is_within(older)
  }
}

// Nor of what that relation becomes with further messages.
pub proof fn evidence_outlasts_messages(
  newer: Relation,
  newer_extended: Relation,
  older: Relation,
  older_extended: Relation,
  messages: [Message],
) {
  require newer.is_within(older)
  require newer_extended.extends(newer, messages), older_extended.extends(older, messages)
  claim newer_extended.is_within(older_extended)

  extending_keeps_within(
    newer.forward, newer_extended.forward, older.forward, older_extended.forward, newer.source,
    messages,
  )
  extending_keeps_within(
    newer.backward, newer_extended.backward, older.backward, older_extended.backward, newer.target,
    messages,
  )
}

// A message that was accepted is never forgotten, and any reply that contradicts it is refused.
pub proof fn contradictions_are_found(
  newer: Relation,
  older: Relation,
  message: Message,
  reply: Message,
) {
  spec bound = newer.bound_from(message.sender)

  require older.knows(message), newer.is_within(older), reply.sender != message.sender
  require newer.is_between(message.sender, message.receiver),
    newer.is_between(reply.sender, reply.receiver)

  claim newer.knows(message)
  claim if bound.limit.orders(message, reply.received, reply.sent) {
    newer.puts_arrival_first(reply)
  }

  bound.limit.carries_in_ticks(message, reply.received, reply.sent)
  bound.carries(message.point(), reply.point().swapped())
}

// A relation extends the one that it started as by all of the messages that it has accepted since.
pub proof fn extensions_add_up(
  first: Relation,
  second: Relation,
  third: Relation,
  earlier: [Message],
  later: [Message],
) {
  require second.extends(first, earlier), third.extends(second, later)
  claim third.extends(first, earlier + later)
}

// What `add` refuses depends only on the first relation, and on the messages that it has accepted.
pub proof fn refusals_follow_messages(
  relation: Relation,
  first: Relation,
  accepted: [Message],
  message: Message,
) {
  require relation.extends(first, accepted), relation.is_between(message.sender, message.receiver)
  claim relation.puts_arrival_first(message) == first.would_refuse(accepted, message)
}

// A range between two clocks leaves out a reading exactly when one of their messages rules it out.
pub proof fn ranges_follow_messages(
  relation: Relation,
  blank: Relation,
  messages: [Message],
  ours: Int,
  theirs: Int,
) {
  spec is_before = relation.forward.limit.orders_by_any(messages, relation.source, ours, theirs)
  spec is_after = relation.backward.limit.orders_by_any(messages, relation.target, theirs, ours)

  require blank.is_blank(), relation.extends(blank, messages)

  claim if relation.convert(ours) returns range {
    (range.latest < theirs) == is_before and (theirs < range.earliest) == is_after
  }

  relation.forward.excludes_in_ticks(blank.forward, relation.source, messages, ours, theirs)
  relation.backward.excludes_in_ticks(blank.backward, relation.target, messages, theirs, ours)
}

// Two events are ordered exactly when one is outside the other's range.
pub proof fn order_follows_ranges(relation: Relation, ours: Int, theirs: Int) {
  claim if relation.convert(ours) returns range {
    relation.compare(ours, theirs) == range.compare(Range.exactly(theirs))
  }
}

// A relation and its reverse pair up the same readings.
pub proof fn reversing_loses_nothing(relation: Relation, ours: Int, theirs: Int) {
  claim if relation.convert(ours) returns there
      and relation.reversed().convert(theirs) returns back {
    there.has(theirs) == back.has(ours)
  }
}

proof fn Relation.orders_one_way(self, ours: Int, theirs: Int) {
  claim not (@puts_before(ours, theirs) and @puts_after(ours, theirs))

  wholes_keep_order(ours, ours + 1)
  wholes_keep_order(theirs, theirs + 1)
}

// No range ends before it starts.
proof fn Relation.leaves_room(self, readings: Range, earliest: Int, latest: Int) {
  require @backward.excludes(whole(earliest), whole(readings.earliest))
  require @forward.excludes(whole(readings.latest + 1), whole(latest + 1))
  claim earliest <= latest

  wholes_keep_order(readings.earliest, readings.latest + 1)
  wholes_keep_order(latest + 1, earliest)
  prove not @forward.excludes(whole(readings.earliest), whole(earliest))
}

// No relation rules out both the readings below a split, and all of the rest.
proof fn Relation.leaves_a_reading(self, ours: Int, split: Int) {
  claim not (@puts_after(ours, split - 1) and @puts_before(ours, split))

  wholes_keep_order(ours, ours + 1)
}

// How the tick from n to n + 1 lies against the ends of the Ints.
proof fn place_among_ints(n: Int) {
  spec low = whole(Int.min_value())
  spec high = whole(Int.max_value() + 1)

  claim if n < Int.min_value() { whole(n + 1).is_at_most(low) } else { low.is_at_most(whole(n)) }
  claim if n > Int.max_value() { high.is_at_most(whole(n)) } else { whole(n + 1).is_at_most(high) }
}
