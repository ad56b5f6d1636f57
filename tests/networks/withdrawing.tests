import drift { Contradiction, Message, NoRange, WrongClock }
import ../ranges { range }
import ./samples { base_and_phone, by_phone, hub_with }

test "a message that was added twice is withdrawn at once, and its range widens" {
  var network = base_and_phone(by_phone)
  network.add(Message("phone", 9_002, "hub", 1_004))
  expect network.withdraw(Message("phone", 9_002, "hub", 1_004))
  expect network.convert("base", 3_606_000, "hub") == range(3_600_990, 3_601_255)
}

test "a bad stamp that got in first can be withdrawn" {
  bad = Message("a", 9_000, "hub", 1_000)
  (request, reply) = (Message("hub", 2_000, "a", 7_002), Message("a", 7_003, "hub", 2_005))
  var network = hub_with([("a", 100)], [bad])
  expect network.add_consistent([request, reply]) == [Contradiction { messages: [request, bad] }]

  expect network.withdraw(bad)
  expect not network.withdraw(bad)
  expect not network.withdraw(request)
  expect network.earliest("a", 8_000, "hub") fails NoRange.unbounded

  network.add(request)
  expect network.convert("a", 8_000, "hub") == range(2_996, 3_004)
}

test "a withdrawal needs two clocks that have joined" {
  var network = hub_with([("a", 100)])
  expect network.withdraw(Message("z", 1, "a", 2)) fails WrongClock.not_joined("z")
  expect network.withdraw(Message("a", 1, "a", 2)) fails WrongClock.repeated("a")
}
