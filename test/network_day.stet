// Checks that a network takes in a day's messages, and answers from them, in under a minute,
// even if a limit is changed afterward.

import random
import ../bench/day { Day }
import ../bench/deadlines { fits_in_a_minute }
import ../bench/jobs { add_honest_batch, add_singly, give_true_limit, offer_wrong_limit }
import ../bench/timing { exit_code }

fn main() -> u8 { exit_code([fits_singly(), fits_as_a_batch()]) }

fn fits_singly() -> Bool {
  var rng = random.new(1)
  log = Day(:at_limit, edit rng)
  fits_in_a_minute(
    "singly",
    log,
    edit rng,
    (edit network) => add_singly(edit network, log.messages),
  )
}

fn fits_as_a_batch() -> Bool {
  var rng = random.new(1)
  log = Day(:slow, edit rng)
  fits_in_a_minute("as a batch", log, edit rng, (edit network) => {
    add_honest_batch(edit network, log.link_by_link())
    give_true_limit(log, edit network, 1_000)
    offer_wrong_limit(log, edit network)
  })
}
