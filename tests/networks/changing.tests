import drift { Contradiction, Limit, Message, Network, NoRange, WrongClock }
import ../ranges { range }
import ./samples { base_and_phone, by_phone, hub_with, reply, request, two_clocks }

test "a looser limit widens ranges, past and future, and changing it back restores them" {
  var network = two_clocks()
  network.change_limit("a", Limit.ppm(1_000))
  expect network.convert("hub", 61_000, "a") == range(109_932, 110_074)
  expect network.convert("hub", -59_000, "a") == range(-10_069, -9_927)

  for _ in 0..2 {
    network.change_limit("a", Limit.ppm(100))
    expect network.convert("hub", 61_000, "a") == range(109_986, 110_020)
    expect network.convert("hub", -59_000, "a") == range(-10_015, -9_981)
  }
}

test "a calibrated clock has narrower ranges, and orders more events" {
  var network = two_clocks()
  expect network.compare("hub", 61_000, "a", 110_015) == :too_close
  network.change_limit("a", Limit.ppm(10))
  expect network.convert("hub", 61_000, "a") == range(109_991, 110_014)
  expect network.compare("hub", 61_000, "a", 110_015) == :before
}

test "a refused message isn't remembered, but can be added under a looser limit" {
  var network = two_clocks()
  good = Message("hub", 61_000, "a", 109_950)
  expect network.add(good) fails Contradiction(_)
  network.change_limit("a", Limit.ppm(1_000))
  expect network.convert("hub", 61_000, "a") == range(109_932, 110_074)
  network.add(good)
  expect network.convert("hub", 61_000, "a") == range(109_932, 109_952)
}

test "later messages meet the new limit" {
  var network = two_clocks()
  later = Message("hub", 61_000, "a", 109_988)
  network.change_limit("a", Limit.ppm(10))
  expect network.add(later) fails Contradiction(found) and found.messages == [later, reply]
  network.change_limit("a", Limit.ppm(100))
  network.add(later)
  expect network.convert("hub", 61_000, "a") == range(109_986, 109_990)
}

test "other clocks follow the one that relates them" {
  var network = base_and_phone(by_phone)
  expect network.convert("base", 3_606_000, "hub") == range(3_600_990, 3_601_010)
  network.change_limit("phone", Limit.ppm(990_000))
  expect network.convert("base", 3_606_000, "hub") == range(3_600_986, 3_601_255)
  expect network.reasons_for_latest("base", 3_606_000, "hub")
    == [Message("base", 5_250, "hub", 500)]
}

test "a wrong tick rate can be put right" {
  var network = Network("hub")
  network.join("mic", Limit.ppm(50, 1_000, 44_100))
  network.add(Message("hub", 1_000, "mic", 48_100))
  network.add(Message("mic", 48_200, "hub", 1_005))
  expect network.convert("mic", 4_848_000, "hub") == range(109_835, 109_850)
  network.change_limit("mic", Limit.each_ppm(20, 50, 1_000, 48_000))
  expect network.convert("mic", 4_848_000, "hub") == range(100_990, 101_008)
}

test "the reference has no limit to change, and nor has a clock that hasn't joined" {
  var network = two_clocks()
  limit = Limit.ppm(each(10, 0))
  expect network.change_limit("hub", limit) fails WrongClock.reference("hub")
  expect network.change_limit("z", limit) fails WrongClock.not_joined("z")
  expect network.convert("hub", 61_000, "a") == range(109_986, 110_020)
  network.join("z", limit)
}

test "a limit that held messages contradict is refused, until one of them is withdrawn" {
  later = Message("hub", 61_000, "a", 109_988)
  var network = hub_with([("a", 100)], [request, reply, later])
  expect network.change_limit("a", Limit.ppm(10)) fails Contradiction(found)
    and found.messages.sorted_by(message => message.sent) == [reply, later]
  expect network.convert("hub", 61_000, "a") == range(109_986, 109_990)

  expect network.withdraw(later)
  expect network.convert("hub", 61_000, "a") == range(109_986, 110_020)
  network.change_limit("a", Limit.ppm(10))
  expect network.convert("hub", 61_000, "a") == range(109_991, 110_014)
}

test "a limit is refused by a loop that has never heard from the reference" {
  ring: List<Message> = [
    Message("a", 0, "b", 0),
    Message("b", 10_000, "c", 0),
    Message("c", 0, "a", 9_500),
  ]
  var network = hub_with([("a", 0), ("b", 100_000), ("c", 0)], ring)
  expect network.change_limit("b", Limit.ppm(100)) fails Contradiction(found)
    and ring.find(found.messages[0]) is some(at)
    and found.messages == ring[at..] + ring[..at]
}

test "a copy goes its own way" {
  original = two_clocks()
  var changed = copy original
  changed.change_limit("a", Limit.ppm(10))
  expect changed.withdraw(reply)
  changed.join("b", Limit.ppm(100))
  expect changed.latest("hub", 61_000, "a") == 110_014
  expect changed.earliest("hub", 61_000, "a") fails NoRange.unbounded

  expect original.convert("hub", 61_000, "a") == range(109_986, 110_020)
  expect original.convert("hub", 61_000, "b") fails WrongClock.not_joined("b")
}
