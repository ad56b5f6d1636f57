import drift { Contradiction, Limit, Message, Relation, WrongClock }
import ../ranges { range }
import ./samples { a_to_b, b_to_c, round_trip, ten_percent }

test "a chain converts from its first clock to its last" {
  chained = a_to_b().chain(b_to_c())
  expect (chained.source, chained.target) == ("a", "c")
  expect chained.convert(110) == range(-538, -413)
  expect a_to_b().chain(b_to_c().reversed()).convert(110) == range(-538, -413)
}

test "a chain is never wider than converting twice" (reading: i16) {
  twice = b_to_c().convert_range(a_to_b().convert(reading))
  once = a_to_b().chain(b_to_c()).convert(reading)
  expect twice.has(once.earliest) and twice.has(once.latest)
}

test "a chain doesn't round to the ticks of the clock in the middle" {
  to_seconds = round_trip("a", "s", Limit.ppm(0, 1_000, 1), [500, 6, 7, 501])
  from_seconds = round_trip("c", "s", Limit.ppm(0, 1_000, 1), [40, 6, 7, 41]).reversed()
  expect from_seconds.convert_range(to_seconds.convert(900)) == range(40, 1_041)
  expect to_seconds.chain(from_seconds).convert(900) == range(438, 442)
}

test "a longer chain is the same however it's put together" (reading: i16) {
  c_to_d = round_trip("c", "d", Limit.ppm(70_000, 3, 7), [-40, 0, 3, -31])
  expected = a_to_b().chain(b_to_c()).chain(c_to_d).convert(reading)
  expect a_to_b().chain(b_to_c().chain(c_to_d)).convert(reading) == expected
  expect c_to_d.reversed().chain(b_to_c()).chain(a_to_b()).reversed().convert(reading) == expected
}

test "a chain bounds only the ends that both of its links do" {
  var one_way = Relation("b", "c", ten_percent())
  one_way.add(Message("b", 1_000, "c", 20))
  expect a_to_b().chain(one_way).latest(110) == -413
  expect a_to_b().chain(one_way).earliest(110) fails :unbounded
}

test "a chain takes direct messages, and names the whole loop if one contradicts it" {
  var chained = a_to_b().chain(b_to_c())
  too_late = Message("c", 0, "a", 110)
  expect chained.add(too_late) fails Contradiction(found)
    and found.messages == [too_late, Message("a", 100, "b", 505), Message("b", 1_000, "c", 20)]

  chained.add(Message("c", -450, "a", 109))
  expect chained.convert(110) == range(-450, -413)
}

test "a chain judges direct messages by its own limit, and not by what its links have measured" {
  // b kept pace with a, and never drifts from c, so c can't have gained 50 ticks on a. But each is
  // within the chain's ranges, and the two are within its limit of each other.
  var paced = round_trip("a", "b", ten_percent(), [0, 0, 0, 0])
  _ = paced.add_consistent([Message("a", 1_000, "b", 1_000), Message("b", 1_000, "a", 1_000)])
  var chained = paced.chain(round_trip("b", "c", Limit.ppm(0), [0, 100, 0, 100]))
  chained.add(Message("a", 0, "c", 0))
  chained.add(Message("c", 1_050, "a", 1_000))
  expect chained.convert(1_000) == range(1_048, 1_102)

  // Going back through a finds the contradiction, since b and c have the tighter limit.
  var direct = Relation("a", "c", ten_percent())
  _ = direct.add_consistent([Message("a", 0, "c", 0), Message("c", 1_050, "a", 1_000)])
  expect paced.reversed()
    .chain(direct)
    .intersect(Relation("b", "c", Limit.ppm(0))) fails Contradiction(_)
}

test "a chain needs three clocks, with one in common" {
  expect a_to_b().chain(Relation("c", "d", ten_percent())) fails WrongClock.unrelated("b")
  expect a_to_b().chain(a_to_b().reversed()) fails WrongClock.repeated("a")
}
