test "a hop's two stops are its own, and are across from each other" (number: HopNumber) {
  (start, end) = (number.start(), number.end())
  expect start.hop_number() == number and end.hop_number() == number
  expect end.is_end() and not start.is_end()
  expect start.across() == end and end.across() == start
}
