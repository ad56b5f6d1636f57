// Times each operation on a network that holds a day of messages. Name some kinds of weather to try
// just those, since draining takes minutes.

import drift { Limit }
import random
import ./day { Day, Weather }
import ./jobs
import ./timing { timed }

fn main() {
  wanted = Env.args()
  for weather in Weather.all {
    if wanted.is_empty() or wanted.any(name => name == weather.name) { time_a_day(weather) }
  }
}

fn time_a_day(weather: Weather) {
  Console.print("# {weather}")
  var rng = random.new(1)
  log = Day(weather, edit rng)
  var network = jobs.empty_network(log), batched = jobs.empty_network(log)
  timed("add it singly", () => jobs.add_singly(edit network, log.messages))
  timed("add it as a batch", () => jobs.add_honest_batch(edit batched, log.messages))
  timed("convert 100,000 onto the reference", () => {
    jobs.convert_onto_hub(log, batched, 100_000, edit rng)
  })

  timed("convert 100 between others", () => {
    jobs.convert_between_others(log, batched, 100, edit rng)
  })

  timed("compare 1,000", () => jobs.compare_close_events(log, batched, 1_000, edit rng))
  timed("withdraw one", () => { _ = batched.withdraw(log.messages[0]) })
  for ppm in [990_000, 1_000, 2] {
    timed("change a limit to {ppm} ppm", () => jobs.give_true_limit(log, edit batched, ppm))
  }

  timed("refuse a limit", () => jobs.offer_wrong_limit(log, edit batched))
  timed("join a clock", () => batched.join("late", Limit.ppb(12_345)))
}
