import drift { Message, Range, Relation }
import ./samples { a_to_b, ten_percent }

test "events are ordered from the first tick outside the range" {
  expect a_to_b().compare(110, 498) == :after
  expect a_to_b().compare(110, 499) == :too_close
  expect a_to_b().compare(110, 518) == :too_close
  expect a_to_b().compare(110, 519) == :before
}

test "comparing two stamps agrees with comparing their ranges" (a: i16, b: i16) {
  expect a_to_b().compare(a, b) == a_to_b().convert(a).compare(Range.exactly(b))
}

test "one message orders what came before its sending and after its arrival" {
  var relation = Relation("a", "b", ten_percent())
  expect relation.compare(Int.min_value(), Int.max_value()) == :too_close

  relation.add(Message("a", 100, "b", 505))
  expect relation.compare(99, 506) == :before
  expect relation.reversed().compare(506, 99) == :after
  expect relation.compare(Int.max_value(), Int.min_value()) == :too_close
}

test "events can be ordered even where their ranges overflow" {
  expect a_to_b().compare(Int.max_value(), 0) == :after
  expect a_to_b().compare(Int.max_value(), Int.max_value()) == :too_close
}
