// Checks that 200 rounds among five clocks' relations take under a second, though one stamp is bad.

import drift { Contradiction, Limit, Message, Relation }

const clocks: List<Text> = ["a", "b", "c", "d", "e"]

const messages: List<Message> = [
  Message("a", 400_000, "b", 400_000),
  Message("c", 900_000, "a", 900_000),
  Message("b", 100_000, "c", 99_000),
  Message("d", 400_000, "c", 400_000),
  Message("c", 300_000, "e", 300_000),
  Message("e", 700_000, "d", 700_000),
]

fn main() -> u8 {
  pairs = clocks.flat_map(x => clocks.filter(y => x < y).map(y => (x, y)))
  var relations = Map<(Text, Text), Relation>()
  for (x, y) in pairs {
    var relation = Relation(x, y, Limit.ppm(100))
    for message in messages {
      if [x, y].has(message.sender) and [x, y].has(message.receiver) { relation.add(message) }
    }

    (relations[(x, y)], relations[(y, x)]) = (relation, relation.reversed())
  }

  began = Clock.monotonic()
  for _ in 0..200 {
    for (x, y) in pairs {
      for middle in clocks.filter(clock => clock != x and clock != y) {
        chained = relations[(x, middle)].chain(relations[(middle, y)])
        tighter = relations[(x, y)].intersect(chained) catch Contradiction(_) { continue }
        (relations[(x, y)], relations[(y, x)]) = (tighter, tighter.reversed())
      }
    }
  }

  taken = Clock.monotonic() - began
  Console.print("200 rounds: {taken.ms()} ms")
  if taken < 1s { 0 } else { 1 }
}
