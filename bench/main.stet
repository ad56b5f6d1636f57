// Times each operation on a day of exchanges, one a second, with stamps in nanoseconds. The delays
// vary so little that no message makes another redundant, which is the slowest case.

import drift { Limit, Message, Relation }
import random
import ./timing { timed }

const seconds_per_day = 86_400
const second = 1_000_000_000
const start = 1_800_000_000 * second

fn main() {
  var rng = random.new(1)
  var messages = exchanges("a", "b", seconds_per_day, edit rng)
  a_to_b = timed("add a day in order", () => relate("a", "b", messages))
  rng.shuffle(edit messages)
  _ = timed("add a day shuffled", () => relate("a", "b", messages))
  _ = timed("convert each second of it", () => total_width(a_to_b))

  b_to_c = relate("b", "c", exchanges("b", "c", seconds_per_day, edit rng))
  a_to_c = relate("a", "c", exchanges("a", "c", seconds_per_day, edit rng))
  chained = timed("chain two days", () => a_to_b.chain(b_to_c))
  _ = timed("intersect that with a third", () => chained.intersect(a_to_c))
}

fn exchanges(client: Str, server: Str, count: Int, edit rng: random.Rng) -> List<Message> {
  var messages = List<Message>()
  for i in 0..count {
    now = start + i * second + rng.below(second / 2)
    messages.push(Message(client, now - rng.between(200_000, 210_000), server, now))
    messages.push(Message(server, now, client, now + rng.between(200_000, 210_000)))
  }

  messages
}

fn relate(source: Str, target: Str, messages: [Message]) -> Relation {
  var relation = Relation(source, target, Limit.each_ppm(50, 50))
  for message in messages { relation.add(message) }
  relation
}

fn total_width(relation: Relation) -> Int {
  var total = 0
  for i in 0..seconds_per_day {
    range = relation.convert(start + i * second)
    total += range.latest - range.earliest
  }

  total
}
