// What clocks really do, for claims to compare a relation's answers with. None of this is built
// into a program.

import ./geometry/curve { Curve }
import ./geometry/rational { Rational, whole }

// Any clock that runs forward, and changes its speed any number of times. The curve takes a true
// time to the clock's position, in ticks. A clock whose speed varies smoothly matches one of these
// at every event that a program could ask about.
pub spec data TrueClock { progress: Curve }

pub spec fn TrueClock.position(self, time: Rational) -> Rational { @progress.height(time) }

pub spec fn TrueClock.time_of(self, position: Rational) -> Rational { @progress.solution(position) }

pub spec fn TrueClock.has_reached(self, time: Rational, reading: Int) -> Bool {
  whole(reading).is_at_most(@position(time))
}

// Whether the clock's reading, which is its position rounded down, is from `low` to `high`.
pub spec fn TrueClock.reads_within(self, time: Rational, low: Int, high: Int) -> Bool {
  @has_reached(time, low) and not @has_reached(time, high + 1)
}

pub spec fn TrueClock.reads(self, time: Rational, reading: Int) -> Bool {
  @reads_within(time, reading, reading)
}

// How many ticks the clock advances from one time to another.
pub spec fn TrueClock.advance(self, start: Rational, end: Rational) -> Rational {
  @position(end).minus(@position(start))
}

// The true clock that each name stands for.
pub spec data World { named: SpecMap<Text, TrueClock>, otherwise: TrueClock }

pub spec fn World.clock(self, name: Text) -> TrueClock {
  opaque
  @named.get(name) else @otherwise
}
