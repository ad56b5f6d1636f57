// Ranges of readings on one clock, and the order of the events in them.

// Both ends are included.
pub data Range { earliest: Int, latest: Int } where earliest <= latest

// When one event happened, compared with another.
pub type Order = before | after | too_close

// Returns the range of an event that the clock stamped itself.
pub fn Range.exactly(reading: Int) -> Range { Range { earliest: reading, latest: reading } }

pub fn Range.has(self, reading: Int) -> Bool { @earliest <= reading <= @latest }

// Orders two events by their ranges, which must be on the same clock.
pub fn Range.compare(self, other: Range) -> Order {
  claim (result == :before) == (@latest < other.earliest)
  claim (result == :after) == (other.latest < @earliest)
  claim every reading: Int {
    if @has(reading) and other.has(reading) { result == :too_close }
  }

  if @latest < other.earliest { return :before }
  if other.latest < @earliest { return :after }
  :too_close
}

pub Range is Shown {
  fn text(self) -> Text { "{@earliest}..={@latest}" }
}
