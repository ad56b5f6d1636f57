// Checks that a day's batch takes at most 15 s when it has contradictions, in order of device or of
// time.

import drift { Limit }
import random
import ../bench/day { Day }
import ../bench/deadlines { sift }
import ../bench/jobs { empty_network }
import ../bench/timing { exit_code }

fn main() -> u8 {
  var rng = random.new(1)
  var log = Day(:slow, edit rng)
  var wrong_rate = empty_network(log)
  wrong_rate.change_limit("c7", Limit.ppm(50, 1_000, 1_001))
  rate_by_device = sift("a wrong rate, by device", wrong_rate, log.link_by_link())
  rate_by_time = sift("a wrong rate, by time", wrong_rate, log.messages)

  places = List.filled_by(10, i => 8_000 * (i + 1) - 1)
  log.spoil(places)
  stamps_by_device = sift("bad stamps, by device", empty_network(log), log.link_by_link())
  stamps_by_time = sift("bad stamps, by time", empty_network(log), log.messages)

  spoiled = places.map(place => log.messages[place])
  exit_code([
    rate_by_device.is_in_time and rate_by_device.refused.size == 4_310,
    rate_by_time.is_in_time and rate_by_time.refused.size == 4_306,
    stamps_by_device.is_in_time and stamps_by_device.refused.size == 7_688,
    stamps_by_time.is_in_time and stamps_by_time.refused == spoiled,
  ])
}
