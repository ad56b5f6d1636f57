const there = Message("a", 100, "b", 500)
const onward = Message("b", 411, "c", 900)

fn limits() -> Limits {
  Map.of_pairs([("a", Limit.ppm(0)), ("b", Limit.ppm(100_000)), ("c", Limit.ppm(0))])
}

fn shows(route: [Message], clock: Str, reading: Int) -> Bool {
  legs = route.map(message => Leg.of(message))
  orders(legs, Instant.start_of("a", 100), Instant.start_of(clock, reading), limits())
}

// Going back 90 ticks on b may take 100 of the reference's, and going on 110 takes at least 100.
expect shows([there, onward], "c", 1_001) and not shows([there, onward], "c", 1_000)
expect shows([there, Message("b", 611, "c", 900)], "c", 801)
expect not shows([there, Message("b", 611, "c", 900)], "c", 800)

// A route has to be unbroken, and to start and end on the right clocks.
expect not shows([there, Message("a", 411, "c", 900)], "c", 9_999)
expect not shows([onward], "c", 9_999) and not shows([there], "c", 9_999)
expect not shows([], "a", 100)
