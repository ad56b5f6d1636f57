// Times each operation on a network that holds a day of messages. Name some kinds of weather to try
// just those, since draining takes minutes.

import drift { Limit }
import random
import ./day { Day, Weather }
import ./timing { timed }

fn main() {
  wanted = Env.args()
  for weather in Weather.all {
    if wanted.is_empty() or wanted.any(name => name == weather.name) { time_a_day(weather) }
  }
}

fn time_a_day(weather: Weather) {
  Console.print("# {weather}")
  var rng = random.new(1)
  log = Day(weather, edit rng)
  var network = log.empty_network(), batched = log.empty_network()
  timed("add it singly", () => {
    for message in log.messages { network.add(message) }
  })

  timed("add it as a batch", () => { _ = batched.add_consistent(log.messages) })
  timed(
    "convert 100,000 onto the reference",
    () => log.convert_onto_hub(batched, 100_000, edit rng),
  )
  timed("convert 100 between others", () => log.convert_between_others(batched, 100, edit rng))
  timed("compare 1,000", () => log.compare(batched, 1_000, edit rng))
  timed("withdraw one", () => { _ = batched.withdraw(log.messages[0]) })
  for ppm in [990_000, 1_000, 2] {
    timed("change a limit to {ppm} ppm", () => log.change_limit(edit batched, ppm))
  }

  timed("refuse a limit", () => log.offer_wrong_limit(edit batched))
  timed("join a clock", () => batched.join("late", Limit.ppb(12_345)))
}
