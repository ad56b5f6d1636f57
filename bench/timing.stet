// What the benchmarks and the timed scripts share.

pub fn time_of<E>(work: fn() fails E) -> Duration fails E {
  began = Clock.monotonic()
  work()
  Clock.monotonic() - began
}

// Prints how long the work took, and returns its answer.
pub fn timed<T: Owned, E>(label: Str, work: fn() -> T fails E) -> T fails E {
  began = Clock.monotonic()
  answer = work()
  Console.print("{label}: {(Clock.monotonic() - began).ms()} ms")
  answer
}

// Times work that's so brief that one pause would swamp it. It's given the number of each try.
pub fn quickest_of<E>(tries: Int, work: fn(Int) fails E) -> Duration fails E {
  var quickest = time_of(() => work(0))
  for number in 1..tries { quickest = min(quickest, time_of(() => work(number))) }
  quickest
}

pub fn exit_code(passed: [Bool]) -> u8 {
  if passed.has(false) { 1 } else { 0 }
}
