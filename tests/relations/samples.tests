import drift { Limit, Message, Relation }

// A limit so loose that its effects can be worked out by hand.
pub fn ten_percent() -> Limit { Limit.ppm(100_000) }

// Returns the relation that one request and its reply give. The stamps are in the order of events.
pub fn round_trip(source: Str, target: Str, limit: Limit, stamps: [Int; 4]) -> Relation {
  var relation = Relation(source, target, limit)
  relation.add(Message(source, stamps[0], target, stamps[1]))
  relation.add(Message(target, stamps[2], source, stamps[3]))
  relation
}

pub fn a_to_b() -> Relation { round_trip("a", "b", ten_percent(), [100, 505, 510, 119]) }

pub fn b_to_c() -> Relation { round_trip("b", "c", ten_percent(), [1_000, 20, 25, 1_009]) }
