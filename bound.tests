// The target runs at 0.9 to 1.1 times the source's speed, and was below 500 when that was at 100.
fn after_one_message() -> Bound {
  var bound = Bound(Limit.ppm(100_000))
  bound.add(corner_of(Message("a", 100, "b", 499)))
  bound
}

expect not Bound(Limit.ppm(0)).rules_out(Fraction(Int.min_value()), Fraction(Int.max_value()))

test "a message bounds the target before it and after it" {
  bound = after_one_message()
  for (x, y) in [(0, 410), (100, 500), (200, 610)] {
    expect bound.rules_out(Fraction(x), Fraction(y))
    expect not bound.rules_out(Fraction(x), Fraction(y * 1_000 - 1, 1_000))
  }
}

test "a reply conflicts only if it would have arrived before it was sent" {
  bound = after_one_message()
  expect bound.conflict_with(corner_of(Message("b", 609, "a", 199))) is none

  evidence = bound.conflict_with(corner_of(Message("b", 610, "a", 199))) else never
  expect evidence.map(message => "{message.value}") == ["b 610 -> a 199", "a 100 -> b 499"]
}
