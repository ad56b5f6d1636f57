// A base station has a good clock and a slow link to the hub. A phone with a poor clock passes by,
// and has a quick exchange with each of them.

import drift { Limit, Message, Network }

fn main() {
  // Every clock counts milliseconds, and each limit is against the hub.
  var network = Network("hub")
  network.join("base", Limit.ppm(1))
  network.add(Message("hub", 0, "base", 5_250))
  network.add(Message("base", 5_250, "hub", 500))
  Console.print("{network.convert("base", 3_606_000, "hub")}")  // 3600745..=3601255

  network.join("phone", Limit.ppm(100))
  network.add(Message("hub", 1_000, "phone", 9_002))
  network.add(Message("phone", 9_002, "hub", 1_004))
  network.add(Message("phone", 9_010, "base", 6_012))
  network.add(Message("base", 6_012, "phone", 9_014))
  Console.print("{network.convert("base", 3_606_000, "hub")}")       // 3600990..=3601010
  Console.print("{network.compare("phone", 9_009, "base", 6_013)}")  // before

  // [base 6012 -> phone 9014, phone 9002 -> hub 1004]
  Console.print("{network.reasons_for_latest("base", 3_606_000, "hub")}")

  _ = network.withdraw(Message("phone", 9_002, "hub", 1_004))
  Console.print("{network.convert("base", 3_606_000, "hub")}")  // 3600990..=3601255
}
