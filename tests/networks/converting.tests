import drift { Limit, Message, Network, NoRange, WrongClock }
import random
import ../ranges { range }
import ./samples { base_and_phone, by_phone, hub_with, two_clocks }

expect two_clocks().convert("hub", 61_000, "a") == range(109_986, 110_020)
expect two_clocks().convert("a", 110_000, "hub") == range(60_981, 61_014)

test "a poor clock helps two good ones" {
  var network = hub_with([("base", 1)], by_phone[..2])
  expect network.convert("base", 3_606_000, "hub") == range(3_600_745, 3_601_255)
  network.join("phone", Limit.ppm(100))
  for message in by_phone[2..] { network.add(message) }
  expect network.convert("base", 3_606_000, "hub") == range(3_600_990, 3_601_010)
}

test "it helps as much in any order" (seed: Int) {
  var messages = copy by_phone, rng = random.new(seed)
  rng.shuffle(edit messages)
  expect base_and_phone(messages).convert("base", 3_606_000, "hub") == range(3_600_990, 3_601_010)
}

test "each end's reasons are in order along its route" {
  network = base_and_phone(by_phone)
  expect network.reasons_for_latest("base", 3_606_000, "hub")
    == [Message("base", 6_012, "phone", 9_014), Message("phone", 9_002, "hub", 1_004)]
  expect network.reasons_for_earliest("base", 3_606_000, "hub")
    == [Message("hub", 1_000, "phone", 9_002), Message("phone", 9_010, "base", 6_012)]
}

test "clocks that have never heard from the reference have ranges on each other" {
  var network = hub_with([("a", 0), ("b", 0), ("c", 0)])
  network.add(Message("a", 100, "b", 200))
  network.add(Message("b", 200, "c", 300))
  expect network.latest("a", 100, "c") == 302
  expect network.earliest("a", 100, "c") fails NoRange.unbounded
  expect network.reasons_for_earliest("a", 100, "c") fails NoRange.unbounded

  network.add(Message("c", 300, "a", 98))
  expect network.convert("a", 100, "c") == range(301, 302)
  expect network.convert("a", 100, "hub") fails NoRange.unbounded
}

test "clocks may tick at different rates" {
  var network = Network("hub")
  network.join("mic", Limit.ppm(50, 1_000, 48_000))
  network.join("cam", Limit.ppm(20, 1_000, 90_000))
  network.add(Message("hub", 1_000, "mic", 48_100))
  network.add(Message("mic", 48_200, "hub", 1_005))
  network.add(Message("mic", 96_000, "cam", 180_090))
  network.add(Message("cam", 180_180, "mic", 96_200))

  expect network.convert("cam", 900_000, "hub") == range(9_996, 10_004)
  expect network.convert("cam", 900_000, "mic") == range(479_924, 480_132)
  expect network.convert("cam", 900_000, "cam") == range(900_000, 900_000)
  expect network.convert_range("cam", range(900_000, 990_000), "hub") == range(9_996, 11_004)
  expect network.convert("hub", 10_000, "cam") == range(899_619, 900_389)
  expect network.convert("hub", Int.max_value(), "cam") fails NoRange.overflow
  expect network.reasons_for_latest("hub", Int.max_value(), "cam") fails NoRange.overflow
}

test "on a single clock, a reading converts to itself for no reason" (reading: Int) {
  (network, clock) = (hub_with([("a", 100)]), each("hub", "a"))
  expect network.convert(clock, reading, clock) == range(reading, reading)
  expect network.reasons_for_earliest(clock, reading, clock).is_empty()
  expect network.reasons_for_latest(clock, reading, clock).is_empty()
}

test "a conversion needs clocks that have joined" {
  (source, target) = each(("z", "hub"), ("hub", "z"), ("z", "z"))
  expect two_clocks().convert(source, 1, target) fails WrongClock.not_joined("z")
  expect two_clocks().reasons_for_latest(source, 1, target) fails WrongClock.not_joined("z")
}
