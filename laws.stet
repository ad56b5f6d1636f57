// Laws that compare several calls on relations.

part of drift

// More evidence never widens a range, since `add` and `intersect` give a relation that's within the
// one that they started from.
pub proof fn ranges_never_widen(newer: Relation, older: Relation, reading: Int) {
  require newer.is_within(older)
  claim if older.earliest(reading) returns was and newer.earliest(reading) returns now {
    was <= now
  }

  claim if older.latest(reading) returns was and newer.latest(reading) returns now { now <= was }
  claim if older.convert(reading) returns outer and newer.convert(reading) returns inner {
    outer.earliest <= inner.earliest and inner.latest <= outer.latest
  }

  claim if older.convert(reading) succeeds { not (newer.convert(reading) fails :unbounded) }

  prove if newer.earliest(reading) returns now { not older.puts_after(reading, now) }
  prove if newer.latest(reading) returns now { not older.puts_before(reading, now) }
}

// Nor does it widen a range of anything that's reversed or chained from that relation.
pub proof fn evidence_carries_through(
  first: Relation,
  older_first: Relation,
  next: Relation,
  older_next: Relation,
) {
  require first.is_within(older_first), next.is_within(older_next)
  claim first.reversed().is_within(older_first.reversed())
  claim if first.chain(next) returns newer and older_first.chain(older_next) returns older {
    newer.is_within(older)
  }

  chaining_keeps_within(first.forward, older_first.forward, next.forward, older_next.forward)
  chaining_keeps_within(next.backward, older_next.backward, first.backward, older_first.backward)

  // `next` may face the other way.
  chaining_keeps_within(first.forward, older_first.forward, next.backward, older_next.backward)
  chaining_keeps_within(next.forward, older_next.forward, first.backward, older_first.backward)
}

// Two events are ordered exactly when one is outside the other's range.
pub proof fn order_follows_ranges(relation: Relation, ours: Int, theirs: Int) {
  claim if relation.convert(ours) returns range {
    relation.compare(ours, theirs) == range.compare(Range.exactly(theirs))
  }
}

// A relation and its reverse pair up the same readings.
pub proof fn reversing_loses_nothing(relation: Relation, ours: Int, theirs: Int) {
  claim if relation.convert(ours) returns there
      and relation.reversed().convert(theirs) returns back {
    there.has(theirs) == back.has(ours)
  }
}

// No range ends before it starts.
proof fn Relation.leaves_room(self, readings: Range, earliest: Int, latest: Int) {
  require @backward.excludes(whole(earliest), whole(readings.earliest))
  require @forward.excludes(whole(readings.latest + 1), whole(latest + 1))
  claim earliest <= latest

  wholes_keep_order(readings.earliest, readings.latest + 1)
  wholes_keep_order(latest + 1, earliest)
  prove not @forward.excludes(whole(readings.earliest), whole(earliest))
}

// How the tick from n to n + 1 lies against the ends of the Ints.
proof fn place_among_ints(n: Int) {
  spec low = whole(Int.min_value())
  spec high = whole(Int.max_value() + 1)

  claim if n < Int.min_value() { whole(n + 1).is_at_most(low) } else { low.is_at_most(whole(n)) }
  claim if n > Int.max_value() { high.is_at_most(whole(n)) } else { whole(n + 1).is_at_most(high) }
}
