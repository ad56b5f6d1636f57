// Checks that a large fleet joins a network in seconds, and that a clock costs about as much to
// join, hear from and ask about, however many came before it.

import drift { Limit, Message, Network, Range }
import random
import ../bench/timing { exit_code, quickest_of, time_of }

const large = 30_000
const batches = 10
const batch_size = 20

// A larger fleet misses the processor's cache more often.
const most_slowdown = 4

type Joining = all_first | as_they_come

fn main() -> u8 {
  var passed = List<Bool>()
  for seed in 1..=3 {
    (quick, slow) = (micros_to_grow(500, seed), micros_to_grow(5_000, seed))
    Console.print(
      "fleet {seed}: {quick} µs for a batch of clocks when small, and {slow} when large"
    )
    passed.push(slow <= most_slowdown * quick)
  }

  for joining in Joining.all {
    taken = time_of(() => gather(large, joining))
    Console.print("{joining}: {taken.ms()} ms")
    passed.push(taken < 10s)
  }

  exit_code(passed)
}

// Each clock has one exchange with the hub.
fn gather(count: Int, joining: Joining) {
  var network = Network("hub")
  if joining == :all_first {
    for number in 1..=count { network.join("c{number}", Limit.ppm(50)) }
  }

  for number in 1..=count {
    clock = "c{number}"
    if joining == :as_they_come { network.join(clock, Limit.ppm(50)) }
    network.add(Message("hub", 1_000, clock, 50_012))
    network.add(Message(clock, 50_013, "hub", 1_020))
  }

  for clock in ["c1", "c{count}"] {
    if network.convert("hub", 61_000, clock) != (Range { earliest: 109_989, latest: 110_017 }) {
      panic("every clock has the range that its exchange gives")
    }
  }
}

// Draws a fleet from a few models of clock, and times some more of them.
fn micros_to_grow(count: Int, seed: Int) -> Int {
  var rng = random.new(seed)
  models = List.filled_by(seed, _ => Limit.ppb(rng.between(1_000, 100_000)))
  var network = Network("hub"), names: List<Text> = ["hub"]
  for _ in 0..count { enroll(edit network, edit names, models, edit rng) }

  quickest = quickest_of(batches, _ => {
    for _ in 0..batch_size { enroll(edit network, edit names, models, edit rng) }
  })

  quickest.micros()
}

// Joins one more clock, which has an exchange with the hub or with one of the first few.
fn enroll(edit network: Network, edit names: List<Text>, models: [Limit], edit rng: random.Rng) {
  (clock, server) = ("c{names.size}", rng.choice(names.first_items(3)) else never)
  network.join(clock, rng.choice(models) else never)
  network.add(Message(server, 1_000, clock, 1_010))
  network.add(Message(clock, 1_010, server, 1_020))
  if not network.convert(clock, 61_000, "hub").has(61_000) { panic("the clocks all agree") }
  names.push(clock)
}
