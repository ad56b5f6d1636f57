// What a call says when it's given the wrong clock. Clock a has joined, and y and z haven't.

import drift { Limit, Message, NoRange, Relation, WrongClock }
import ../ranges { range }
import ./samples { hub_with, two_clocks }

test "joining twice says that the clock is already there" {
  var network = hub_with([("a", 100)])
  name = each("a", "hub")
  expect network.join(name, Limit.ppm(1)) fails WrongClock(wrong)
    and "{wrong}" == "the clock {name} is already in the network"
}

test "naming an unknown clock says that it hasn't joined" {
  var network = hub_with([("a", 100)])
  words = "the clock z hasn't joined the network"
  expect network.convert("z", 0, "a") fails WrongClock(source) and "{source}" == words
  expect network.add(Message("z", 0, "a", 0)) fails WrongClock(sender) and "{sender}" == words
  expect network.change_limit("z", Limit.ppm(1)) fails WrongClock(clock) and "{clock}" == words
}

test "the first clock that hasn't joined is the one that's named" {
  var network = two_clocks()
  expect network.convert("y", 0, "z") fails WrongClock.not_joined("y")
  expect network.reasons_for_earliest("y", 0, "z") fails WrongClock.not_joined("y")
  expect network.compare("y", 0, "z", 0) fails WrongClock.not_joined("y")
  expect network.add(Message("y", 0, "z", 0)) fails WrongClock.not_joined("y")
  expect network.withdraw(Message("y", 0, "z", 0)) fails WrongClock.not_joined("y")
  expect network.add(Message("z", 0, "z", 1)) fails WrongClock.not_joined("z")
  expect network.convert("a", 0, "z") fails WrongClock.not_joined("z")
}

test "names that differ only in case are different clocks" {
  var network = two_clocks()
  network.join("A", Limit.ppm(100))
  expect network.convert("hub", 61_000, "A") fails NoRange.unbounded
  expect network.convert("hub", 61_000, "a") == range(109_986, 110_020)
  expect network.convert("Hub", 61_000, "a") fails WrongClock(wrong)
    and "{wrong}" == "the clock Hub hasn't joined the network"
}

test "changing the reference's limit says that it has none" {
  var network = hub_with([("a", 100)])
  expect network.change_limit("hub", Limit.ppm(1)) fails WrongClock(wrong)
    and "{wrong}" == "the clock hub is the reference, which has no limit to change"
}

test "a message from a clock to itself says that it needs two" {
  var network = hub_with([("a", 100)])
  expect network.add(Message("a", 0, "a", 1)) fails WrongClock(wrong)
    and "{wrong}" == "expected two different clocks, but both are a"
}

test "a relation says that it isn't about a third clock" {
  var relation = Relation("a", "b", Limit.ppm(100))
  expect relation.add(Message("a", 0, "z", 0)) fails WrongClock(wrong)
    and "{wrong}" == "the relation isn't about the clock z"
}
