import drift { Contradiction, Limit, Message, NoRange, WrongClock }
import ./samples { hub_with }

test "a loop that has never heard from the reference is refused" {
  route: List<Message> = [Message("a", 100, "b", 200), Message("b", 200, "c", 300)]
  var network = hub_with([("a", 0), ("b", 0), ("c", 0)], route)
  early = Message("c", 300, "a", 97)
  expect network.add(early) fails Contradiction(found) and found.messages == [early] + route
  network.add(Message("c", 300, "a", 98))
}

test "a contradiction that a chain misses is refused" {
  var network = hub_with(
    [("a", 100_000), ("c", 0)],
    [
      Message("a", 0, "hub", 0),
      Message("hub", 0, "a", 0),
      Message("a", 10_000, "hub", 10_000),
      Message("hub", 10_000, "a", 10_000),
      Message("a", 0, "c", 0),
    ],
  )

  expect network.add(Message("c", 10_500, "a", 10_000)) fails Contradiction(found)
    and found.messages == [
      Message("c", 10_500, "a", 10_000),
      Message("a", 10_000, "hub", 10_000),
      Message("hub", 0, "a", 0),
      Message("a", 0, "c", 0),
    ]
}

test "messages still count after another clock joins" {
  accepted = Message("a", 9_000, "hub", 1_000)
  var network = hub_with([("a", 100)], [accepted])
  network.join("b", Limit.ppb(12_345))
  expect network.add(Message("hub", 2_000, "a", 7_002)) fails Contradiction(found)
    and found.messages[1..] == [accepted]
}

test "a name can't join twice, and a message needs two clocks that have joined" {
  var network = hub_with([("a", 100)])
  expect network.join("a", Limit.ppm(1)) fails :already_joined("a")
  expect network.join("hub", Limit.ppm(1)) fails :already_joined("hub")
  expect network.add(Message("a", 1, "a", 2)) fails WrongClock.repeated("a")
  expect network.add(Message("a", 1, "z", 2)) fails WrongClock.not_joined("z")
  expect network.add(Message("z", 1, "a", 2)) fails WrongClock.not_joined("z")
}

test "a batch with a wrong clock adds nothing" {
  var network = hub_with([("a", 100)])
  batch = [Message("a", 1, "hub", 2), Message("z", 1, "hub", 2)]
  expect network.add_consistent(batch) fails WrongClock.not_joined("z")
  expect network.latest("a", 1, "hub") fails NoRange.unbounded
}
