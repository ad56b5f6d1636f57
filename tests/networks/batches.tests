import drift { Limit, Message, Network }
import ../ranges { range }
import ./samples { hub_with, reply, request, two_clocks }

const slow_before = Message("hub", 0, "a", 11)
const quick = Message("hub", 100, "a", 100)
const slow_after = Message("hub", 200, "a", 211)

// The quick message beats the others, so a batch leaves them out of the search.
fn quick_between_slow() -> Network {
  var network = hub_with([("a", 100_000)])
  expect network.add_consistent([slow_before, quick, slow_after]).is_empty()
  network
}

test "slow messages count again when a quick one is withdrawn" {
  var network = quick_between_slow()
  expect network.latest("hub", 100, "a") == 102
  expect network.reasons_for_latest("hub", 100, "a") == [quick]

  expect network.withdraw(quick)
  expect network.latest("hub", 100, "a") == 122
  expect network.reasons_for_latest("hub", 100, "a") == [slow_after]
}

test "slow messages count again under a looser limit" {
  var network = quick_between_slow()
  expect network.latest("hub", 0, "a") == 11
  expect network.reasons_for_latest("hub", 0, "a") == [quick]

  network.change_limit("a", Limit.ppm(200_000))
  expect network.latest("hub", 0, "a") == 13
  expect network.reasons_for_latest("hub", 0, "a") == [slow_before]
}

test "a message that a batch repeats is refused each time, and a held one is passed over" {
  var network = two_clocks()
  early = Message("hub", 61_000, "a", 109_950)
  refused = network.add_consistent([early, request, early, Message("hub", 61_000, "a", 110_000)])
  expect refused.map(found => found.messages) == [[early, reply], [early, reply]]
  expect network.convert("hub", 61_000, "a") == range(109_986, 110_002)

  expect network.add_consistent([]).is_empty()
  expect network.convert("hub", 61_000, "a") == range(109_986, 110_002)
}
