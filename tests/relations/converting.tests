import drift { Contradiction, Limit, Message, Relation, WrongClock }
import ../ranges { range }
import ./samples { a_to_b, round_trip, ten_percent }

test "a range grows with the distance from the evidence" {
  expect a_to_b().convert(110) == range(499, 518)
  expect a_to_b().convert(1_120) == range(1_410, 1_629)
  expect a_to_b().convert(-880) == range(-590, -376)
  expect a_to_b().convert_range(range(110, 1_120)) == range(499, 1_629)
}

test "a quicker message tightens a range, and a slower one leaves it alone" {
  var relation = a_to_b()
  relation.add(Message("a", 1_120, "b", 1_530))
  expect relation.convert(1_120) == range(1_410, 1_532)

  relation.add(Message("a", 1_121, "b", 9_999))
  expect relation.convert(1_120) == range(1_410, 1_532)
}

test "clocks that never drift may still tick out of step" {
  expect round_trip("a", "b", Limit.ppm(0), [0, 50, 50, 0]).convert(1_000) == range(1_049, 1_051)
}

test "a coarse tick covers many fine ones" {
  limit = Limit.ppm(0, source_hz: 1, target_hz: 1_000)
  expect round_trip("s", "ms", limit, [7, 7_000, 7_999, 7]).convert(9) == range(8_999, 10_000)
}

test "messages in one direction bound only one end" {
  var relation = Relation("a", "b", ten_percent())
  expect relation.latest(99) fails :unbounded

  relation.add(Message("a", 100, "b", 505))
  expect relation.latest(99) == 505
  expect relation.earliest(99) fails :unbounded
  expect relation.convert(99) fails :unbounded
}

test "stamps may be anywhere in 64 bits, and a range outside them is refused" {
  (low, high) = (Int.min_value(), Int.max_value())
  relation = round_trip("a", "b", Limit.ppm(0), [low, low, low, low])
  expect relation.convert(high - 1) == range(high - 2, high)
  expect relation.convert(high) fails :overflow
  expect relation.convert(low) fails :overflow
  expect round_trip("a", "b", Limit.ppm(0), [low, high, high, low]).earliest(low) == high - 1
}

test "a contradiction names both messages, and changes nothing" {
  var relation = a_to_b()
  too_fast = Message("b", 1_606, "a", 1_099)
  expect relation.add(too_fast) fails Contradiction(found)
    and found.messages == [too_fast, Message("a", 100, "b", 505)]
  expect relation.convert(1_099) == a_to_b().convert(1_099)

  relation.add(Message("b", 1_605, "a", 1_099))
  expect relation.convert(1_099) == range(1_603, 1_605)
}

test "a relation takes only messages between its own two clocks" {
  var relation = a_to_b()
  expect relation.add(Message("c", 0, "b", 0)) fails WrongClock.unrelated("c")
  expect relation.add(Message("a", 0, "c", 0)) fails WrongClock.unrelated("c")
  expect relation.add(Message("a", 0, "a", 0)) fails WrongClock.repeated("a")
  expect Relation("a", "a", ten_percent()) fails WrongClock.repeated("a")
}

test "a batch carries on past a contradiction" {
  var relation = a_to_b()
  too_slow = Message("a", 1_120, "b", 600)
  refused = relation.add_consistent([too_slow, Message("a", 1_120, "b", 1_530)])
  expect refused.map(found => "{found}")
    == ["these messages contradict the drift limit: a 1120 -> b 600, b 510 -> a 119"]
  expect relation.convert(1_120) == range(1_410, 1_532)
}

test "a batch with a stray message changes nothing" {
  var relation = a_to_b()
  batch = [Message("a", 1_120, "b", 1_530), Message("a", 0, "c", 0)]
  expect relation.add_consistent(batch) fails WrongClock.unrelated("c")
  expect relation.convert(1_120) == a_to_b().convert(1_120)
}

test "a reversed relation pairs the same readings" {
  relation = a_to_b()
  reversed = relation.reversed()
  expect (reversed.source, reversed.target) == ("b", "a")
  for a in 80..140 {
    for b in 470..550 {
      expect relation.convert(a).has(b) == reversed.convert(b).has(a)
    }
  }
}

test "a bad message that gets in first is believed, and named by each good one that it refuses" {
  bad = Message("a", 100, "b", 0)
  good = [Message("a", 100, "b", 505), Message("b", 510, "a", 119), Message("b", 610, "a", 219)]
  var relation = Relation("a", "b", ten_percent())
  refused = relation.add_consistent([bad] + good)
  expect refused.map(found => found.messages) == [[good[1], bad], [good[2], bad]]
  expect relation.latest(110) == 13

  var rebuilt = Relation("a", "b", ten_percent())
  expect rebuilt.add_consistent(good).is_empty() and rebuilt.convert(110) == range(499, 518)
}
