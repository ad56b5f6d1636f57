import random
import ../message { Message }

type Clock = Int where 0 <= it < 4
type Tenths = Int where 0 <= it <= 9
type Reading = Int where -20 <= it <= 20
type Delay = Int where 0 <= it <= 6

// Every clock really shows the reference's time, so that no message is a contradiction.
type Note { sender: Clock, receiver: Clock, sent: Reading, delay: Delay }

// Bellman and Ford's search, for the latest time of an event that has a route to the reference.
fn plain_time(scale: Scale, hops: [Hop], event: Event) -> Integer? {
  var departures = List<(Event, Integer)>()
  for _ in 0..hops.size {
    departures = hops.filter_map(hop => {
      (hop.from, (try best_time(scale, departures, hop.to)).sub(Integer.from_i128(hop.hair)))
    })
  }

  best_time(scale, departures, event)
}

fn best_time(scale: Scale, departures: [(Event, Integer)], event: Event) -> Integer? {
  if event.clock == reference_clock { return scale.lag(event, 0) }
  var best: Integer? = none
  for (departure, time) in departures {
    if departure.clock != event.clock { continue }
    total = scale.lag(event, departure.position).add(time)
    if best is not some(least) or total.compare(least) < 0 { best = total }
  }

  best
}

fn graph_of(scale: Scale, notes: [Note]) -> Graph {
  var graph = Graph(scale)
  for note in notes {
    if note.sender == note.receiver { continue }
    message = Message("{note.sender}", note.sent, "{note.receiver}", note.sent + note.delay)
    graph.add(Hop(message, note.sender, note.receiver))
    for stop in graph.stops {
      expect stop.steps_in.all(step => step is not some(known) or known.slack.sign() >= 0)
    }
  }

  graph
}

test "latest times match a plain search, and no slack is negative" (
  drifts: [Tenths; 3],
  notes: [Note; 14],
  readings: [Reading; 4],
) {
  scale = Scale([Limit.ppm(0)] + drifts.map(tenths => Limit.ppm(tenths * 100_000)))
  graph = graph_of(scale, notes)
  for clock, reading in readings {
    event = Event.start_of(clock, reading)
    time = graph.place(event).time
    if plain_time(scale, graph.hops, event) is some(expected) {
      expect time == expected
    } else {
      expect time.compare(scale.horizon) > 0
    }
  }
}

test "a graph that's rescaled is the one that the finer scale would have made" (
  drifts: [Tenths; 4],
  notes: [Note; 14],
) {
  limits = [Limit.ppm(0)] + drifts.map(tenths => Limit.ppm(tenths * 100_000))
  var rescaled = graph_of(Scale(limits[..4]), notes)
  rescaled.admit(limits[4])
  expect rescaled.scale == Scale(limits)
  expect rescaled.stops == graph_of(Scale(limits), notes).stops
}

// Clocks 1 to 3 take turns to run slowest, so that best routes take a hop from most rounds. The
// reference is heard twice, and the hops are shuffled, so that routes keep changing as they're
// added.
fn relay(edit rng: random.Rng) -> List<Hop> {
  var hops = List<Hop>(), positions = [0; 4]
  contacts = [rng.below(20), rng.below(200)]
  for round in 0..200 {
    slowest = 1 + round % 3
    var pairs: List<(Int, Int)> = [(slowest, 1 + (round + 2) % 3), (slowest, 1 + (round + 1) % 3)]
    if contacts.has(round) { pairs.push((slowest, 0)) }
    for (sender, receiver) in pairs {
      received = positions[receiver] + rng.below(30)
      hops.push(
        Hop(Message("{sender}", positions[sender], "{receiver}", received), sender, receiver)
      )
    }

    for clock in 0..4 {
      positions[clock] += if clock == slowest { 900 } else { 1_000 }
    }
  }

  rng.shuffle(edit hops)
  hops
}

fn relay_scale() -> Scale { Scale([Limit.ppm(0)] + List.filled(3, Limit.ppm(100_000))) }

fn Graph.expect_true_shortcuts(self) {
  for first, span in @spans {
    expect follow(@scale, @hop(first).from, @expand_shortcut(first)).lag == span.lag
  }
}

test "shortcuts keep up with their routes, and with a finer scale" {
  var rng = random.new(each(0..10))
  var graph = Graph(relay_scale())
  for index, hop in relay(edit rng) {
    graph.add(hop)
    if index == 300 { graph.admit(Limit.ppb(12_345)) }
    if index % 8 == 0 { graph.expect_true_shortcuts() }
  }

  expect graph.spans.size > 5
}

test "hops that are settled together give the graph that adding each would" (
  drifts: [Tenths; 3],
  notes: [Note; 14],
  known: u8,
) {
  scale = Scale([Limit.ppm(0)] + drifts.map(tenths => Limit.ppm(tenths * 100_000)))
  expected = graph_of(scale, notes)
  begun = graph_of(scale, notes[..known % 14])
  settled = begun.settled_with(expected.hops[begun.hops.size..]) else never
  for stop in settled.stops {
    expect stop.steps_in.all(step => step is not some(known_step) or known_step.slack.sign() >= 0)
  }

  for hop in expected.hops {
    for event in [hop.from, hop.to] {
      expect settled.place(event).time == expected.place(event).time
    }
  }
}

test "long routes are settled too, and an impossible loop among them is found" {
  var rng = random.new(each(0..10))
  hops = relay(edit rng)
  var expected = Graph(relay_scale()), begun = Graph(relay_scale())
  for hop in hops { expected.add(hop) }
  for hop in hops[..150] { begun.add(hop) }
  settled = begun.settled_with(hops[150..]) else never
  expect settled.stops == expected.stops and settled.spans == expected.spans

  // This goes back the way that a hop came, and arrives just as it left.
  back = Hop { from: hops[200].to, to: hops[200].from, hair: 1 }
  expect begun.settled_with(hops[150..] + [back]) is none
}
