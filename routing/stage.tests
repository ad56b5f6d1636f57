import ../message { Message }

// Each number stands for a different hop.
fn route_of(numbers: [Int]) -> Route {
  numbers.map(number => Stage.hop(Hop(Message("1", number, "2", number), 1, 2)))
}

test "a loop is left out from the first hop that's taken twice" {
  expect without_loop(route_of([1, 2, 3])) == route_of([1, 2, 3])
  expect without_loop(route_of([1, 2, 3, 4, 3, 2, 5])) == route_of([1, 2, 5])
  expect without_loop(route_of([1, 2, 1])) == route_of([1])
}
