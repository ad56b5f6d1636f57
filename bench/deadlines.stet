// Times a day's jobs, prints what they took, and judges that by what users are promised.

import drift { Message, Network }
import random
import ./day { Day }
import ./jobs { add_honest_batch, add_singly, convert_and_compare, empty_network }
import ./timing { time_of }

// Times the whole promised job, in which `load` gives a new network the day's messages.
pub fn fits_in_a_minute<E>(
  label: Str,
  log: Day,
  edit rng: random.Rng,
  load: fn(edit Network) fails E,
) -> Bool {
  taken = time_of(() => {
    var network = empty_network(log)
    load(edit network)
    convert_and_compare(log, network, edit rng)
  })

  Console.print("{label}: {taken.ms()} ms")
  taken < 1m
}

// Does that job twice, with the messages added as they happen and as one batch.
pub fn fits_either_way(label: Str, log: Day, edit rng: random.Rng) -> Bool {
  singly = fits_in_a_minute("{label}, singly", log, edit rng, (edit network) => {
    add_singly(edit network, log.messages)
  })

  batched = fits_in_a_minute("{label}, as a batch", log, edit rng, (edit network) => {
    add_honest_batch(edit network, log.messages)
  })

  singly and batched
}

// The messages of a batch that were refused, and whether it was as quick as README.md says.
pub data Sifted { refused: List<Message>, is_in_time: Bool }

pub fn sift(label: Str, take network: Network, batch: [Message]) -> Sifted {
  var refused = List<Message>()
  taken = time_of(() => {
    refused = network.add_consistent(batch).map(found => found.messages[0])
  })

  Console.print("{label}: {refused.size} refused in {taken.ms()} ms")
  Sifted { refused, is_in_time: taken <= 15s }
}
