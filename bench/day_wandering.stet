// Days on which clocks at 50 ppm keep changing their speeds, and seldom hear from the reference.

part of day

const microsecond = 1_000

// How a clock takes its next speed.
pub type Course =
  | random  // Anywhere within 45 ppm.
  | edges   // At either edge of its limit.
  | seesaw  // At each edge in turn, and opposite to its neighbors.

// Who has the day's exchanges.
pub type Links =
  | ring      // Each clock with the next, and with the one opposite.
  | one_pair  // The first two, so that one route can take most of the messages.

// Each speed is kept for `seconds`, and the hub exchanges with the first clock at the given hours.
pub data Wander {
  course: Course = :random,
  seconds: Int = 60,
  links: Links = :ring,
  hub_hours: List<Int> = [0],
  // In microseconds. The shortest is 50, and routes tie if it's the same.
  longest_delay: Int = 200,
}

pub fn Wander.draw(edit rng: random.Rng) -> Wander {
  Wander {
    course: rng.choice(Course.all) else never,
    seconds: rng.choice([2, 10, 60, 600]) else never,
    links: rng.choice(Links.all) else never,
    hub_hours: List.filled_by(rng.between(1, 3), _ => rng.between(0, 24)),
    longest_delay: rng.choice([50, 200]) else never,
  }
}

pub fn Day.wandering(wander: Wander, edit rng: random.Rng) -> Day {
  crystals = [hub()] + List.filled_by(clock_count, i => wander.crystal(i + 1, edit rng))
  var arrivals = List<(Int, Message)>()
  for (client, server, sent) in wander.requests(edit rng) {
    arrivals.extend(exchange(crystals[client], crystals[server], sent, () => {
      rng.between(50 * microsecond, wander.longest_delay * microsecond)
    }))
  }

  Day.of(crystals, arrivals)
}

fn Wander.crystal(self, number: Int, edit rng: random.Rng) -> Crystal {
  period = @seconds * second
  var paces = List<Pace>(), start = rng.below(1 << 60)
  for index in 0..day / period {
    excess = match @course {
      :random => rng.between(-45_000, 45_000)
      :edges => if rng.chance(0.5) { 50_000 } else { -50_000 }
      :seesaw => if (number + index) % 2 == 0 { 50_000 } else { -50_000 }
    }

    pace = Pace { start, excess }
    paces.push(pace)
    start = pace.reading(period)
  }

  Crystal { name: "c{number}", ppm: 50, period, paces }
}

// Returns the client, the server and the time of each request.
fn Wander.requests(self, edit rng: random.Rng) -> List<(Int, Int, Int)> {
  var found = @hub_hours.map(hour => (0, 1, hour * 60 * minute))
  match @links {
    :ring => for index in 0..pair_count {
      (client, step) = (index % clock_count, if index < clock_count { 1 } else { clock_count / 2 })
      for sent in rng.below(minute)..day by minute {
        found.push((client + 1, (client + step) % clock_count + 1, sent))
      }
    }
    :one_pair => {
      for sent in 0..day by minute / pair_count { found.push((1, 2, sent)) }
      for server in 3..=clock_count { found.push((2, server, day)) }
    }
  }

  found
}
