// Checks that a day's batch takes at most 15 s when it has contradictions, in order of device or of
// time.

import drift { Limit }
import random
import ../bench/day { Day, sift }

fn main() -> u8 {
  var rng = random.new(1)
  var log = Day(:slow, edit rng)
  var wrong_rate = log.empty_network()
  wrong_rate.change_limit("c7", Limit.ppm(50, 1_000, 1_001))
  var passed: List<Bool> = [
    sift("a wrong rate, by device", wrong_rate, log.link_by_link())?.size == 4_310,
    sift("a wrong rate, by time", wrong_rate, log.messages)?.size == 4_306,
  ]

  places = List.filled_by(10, i => 8_000 * (i + 1) - 1)
  log.spoil(places)
  spoiled = places.map(place => log.messages[place])
  passed.push(sift("bad stamps, by device", log.empty_network(), log.link_by_link())?.size == 7_688)
  passed.push(sift("bad stamps, by time", log.empty_network(), log.messages) == spoiled)

  if passed.has(false) { 1 } else { 0 }
}
