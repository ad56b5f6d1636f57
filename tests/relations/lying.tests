// Gives three clocks arbitrary stamps and unrelated limits, so that contradictions are common.

import drift { Contradiction, Limit, Message, Relation }

const links: List<(Text, Text)> = [("a", "b"), ("b", "c"), ("a", "c")]

type Link = Int where 0 <= it < 3
type Stamp = Int where -40 <= it <= 40
type Lag = Int where -6 <= it <= 12
type Tenths = Int where 0 <= it <= 5

type Note { link: Link, is_reply: Bool, sent: Stamp, lag: Lag }

fn Note.message(self) -> Message {
  (first, second) = links[@link]
  (sender, receiver) = if @is_reply { (second, first) } else { (first, second) }
  Message(sender, @sent, receiver, @sent + @lag)
}

fn is_on(link: Link, message: Message) -> Bool {
  links[link] == (message.sender, message.receiver)
    or links[link] == (message.receiver, message.sender)
}

fn relate(link: Link, drifts: [Tenths; 3], messages: [Message]) -> Relation {
  var relation = Relation(links[link].0, links[link].1, Limit.ppm(drifts[link] * 100_000))
  for message in messages {
    if is_on(link, message) { relation.add(message) }
  }

  relation
}

// Returns all that the messages show about a and c.
fn combine(drifts: [Tenths; 3], messages: [Message]) -> Relation {
  relate(0, drifts, messages)
    .chain(relate(1, drifts, messages))
    .intersect(relate(2, drifts, messages))
}

// Returns the messages that agree with those before them, and checks the refusal of each other one.
fn consistent(drifts: [Tenths; 3], notes: [Note]) -> List<Message> {
  var kept: List<Message> = [Message("a", 0, "c", 500), Message("c", 0, "a", 500)]
  for note in notes {
    _ = combine(drifts, kept + [note.message()]) catch Contradiction(found) {
      expect found.messages.has(note.message())
      expect combine(drifts, found.messages) fails Contradiction(_)
      continue
    }

    kept.push(note.message())
  }

  kept
}

test "named messages conflict by themselves, and the others only narrow ranges" (
  drifts: [Tenths; 3],
  notes: [Note; 16],
) {
  kept = consistent(drifts, notes)
  older = combine(drifts, kept[..kept.size - 1])
  newer = combine(drifts, kept)

  // A contradiction that had been missed would show here as a range that ends before it starts.
  for reading in -60..=60 {
    (outer, inner) = (older.convert(reading), newer.convert(reading))
    expect outer.earliest <= inner.earliest <= inner.latest <= outer.latest
  }
}

test "the order in which evidence is combined doesn't matter" (
  drifts: [Tenths; 3],
  notes: [Note; 16],
) {
  kept = consistent(drifts, notes)
  expected = combine(drifts, kept)
  var relation = combine(drifts, kept.reversed().filter(message => not is_on(2, message)))
  expect relation.add_consistent(kept.filter(message => is_on(2, message))).is_empty()
  for reading in -60..=60 {
    expect relation.convert(reading) == expected.convert(reading)
  }
}
