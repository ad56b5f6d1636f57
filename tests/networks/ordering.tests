import drift { Message, WrongClock }
import ./samples { base_and_phone, by_phone, hub_with, two_clocks }

test "events are ordered just outside their ranges" {
  network = two_clocks()
  expect network.compare("hub", 61_000, "a", 110_021) == :before
  expect network.compare("hub", 61_000, "a", 110_020) == :too_close
  expect network.compare("hub", 61_000, "a", 109_986) == :too_close
  expect network.compare("hub", 61_000, "a", 109_985) == :after
}

test "events are ordered even if their ranges on the reference overlap" {
  network = base_and_phone(by_phone[..2] + by_phone[4..])
  expect network.compare("phone", 9_009, "base", 6_013) == :before
  on_hub = network.convert("phone", 9_009, "hub")
  expect on_hub.compare(network.convert("base", 6_013, "hub")) == :too_close
}

test "on a single clock, the smaller reading is before" {
  (network, clock) = (hub_with([("a", 100)]), each("hub", "a"))
  expect network.compare(clock, 4, clock, 5) == :before
  expect network.compare(clock, 5, clock, 5) == :too_close
  expect network.compare(clock, 6, clock, 5) == :after
}

test "a comparison needs clocks that have joined" {
  (source, target) = each(("z", "hub"), ("hub", "z"), ("z", "z"))
  expect hub_with([]).compare(source, 1, target, 2) fails WrongClock.not_joined("z")
}
